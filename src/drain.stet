// Chooses where each of a host's machines goes. It's one greedy pass, which tries no other order
// and moves nothing else to make room.
part proofs/drain

import json { Json }
import ./edits { Edited, Update }
import ./merge { Step }
import ./plan { Load, Model, Name, Plan, load_on }
import ./questions { Placing, Room, can_take, has_room, is_on }

// With no rack, the machines may go to any.
pub data Drain { host: Name, rack: Name? }
pub Drain is Json

// `no_room` has the machines that found no host, by name.
pub type Outcome<T> = drained(List<T>) | no_room(List<Name>)

// Whether the step moves one of the host's machines to a host that `hosts_for` would give.
spec fn is_move_off(view: Model, step: Step, wanted: Drain) -> Bool {
  step is :edited(edited)
    and edited.before == view.machines.get(edited.name)
    and is_on(view, edited.name, wanted.host)
    and edited.action is :update(update)
    and update.size is none
    and update.host is some(host)
    and can_take(view, host, Placing { machine: edited.name, rack: wanted.rack })
}

spec fn are_moves_off(view: Model, steps: [Step], wanted: Drain) -> Bool {
  every at, step in steps {
    is_move_off(merge.after_steps(view, steps[..at]), step, wanted)
  }
}

pub spec fn empties(view: Model, steps: [Step], wanted: Drain) -> Bool {
  are_moves_off(view, steps, wanted)
    and every name: Text { not is_on(merge.after_steps(view, steps), name, wanted.host) }
}

// Whether the machine's host is open, isn't overfilled, and has none that it's separated from.
pub spec fn is_safely_placed(view: Model, name: Text) -> Bool {
  view.machines.get(name) is some(machine)
    and view.hosts.get(machine.host) is some(host)
    and not host.closed
    and view.memory_on(machine.host) <= host.memory_mb
    and view.cpus_on(machine.host) <= host.cpus
    and not questions.is_blocked(view, name, machine.host)
}

// Whether the machine has left that host for a safe place, and is the size that it was.
pub spec fn has_left_safely(before: Model, after: Model, name: Text, host: Text) -> Bool {
  before.machines.get(name) is some(was)
    and after.machines.get(name) is some(now)
    and was.host == host
    and now.host != host
    and now.memory_mb == was.memory_mb
    and now.cpus == was.cpus
    and is_safely_placed(after, name)
}

pub proof fn draining_does_no_harm(view: Model, steps: [Step], wanted: Drain, name: Text) {
  spec after = merge.after_steps(view, steps)

  require empties(view, steps, wanted)

  claim if is_on(view, name, wanted.host) {
    has_left_safely(view, after, name, wanted.host)
  } else {
    after.machines.get(name) == view.machines.get(name)
  }

  stays_or_leaves_safely(view, steps, wanted, name)
}

// Returns a move for each of the host's machines.
pub fn moves(take start: Plan, wanted: Drain, seen: ProofOnly<Model>) -> Outcome<Step> {
  require start.hosts.has(wanted.host)
  proved require start.model() == seen
  claim if result is :drained(steps) { empties(seen, steps, wanted) }
  claim if result is :no_room(machines) {
    not machines.is_empty() and every name in machines { is_on(seen, name, wanted.host) }
  }

  (names, home_rack) = (largest_first(start, wanted.host), copy start.hosts[wanted.host].rack)
  var loads = start.loads(), view = start, steps = List<Step>(), stranded = List<Name>()
  for at, name in names {
    invariant view.model() == merge.after_steps(seen, steps) and view.model().has_loads(loads)

    // Each move so far is a safe one, and the machines that are left are those still to be tried.
    invariant are_moves_off(seen, steps, wanted)
    invariant every i in at..names.size { is_on(view.model(), names[i], wanted.host) }
    invariant every other: Text {
      if stranded.is_empty() and is_on(view.model(), other, wanted.host) {
        any i in at..names.size { names[i] == other }
      }
    }

    placing = Placing { machine: name, rack: wanted.rack }
    candidates = questions.hosts_for(view, loads, placing)
    proof questions.order_changes_no_answer(
      view.model(),
      merge.after_steps(seen, steps),
      :hosts_for(placing),
      :names(candidates),
    )
    if preferred(view, loads, home_rack, candidates) is some(host) {
      steps.push(move(edit view, edit loads, name, host))
    } else {
      stranded.push(name)
    }
  }

  if stranded.is_empty() { :drained(steps) } else { :no_room(stranded.sorted()) }
}

fn largest_first(view: Plan, host: Str) -> List<Name> {
  claim every name in result { is_on(view.model(), name, host) }
  claim every name: Text {
    if is_on(view.model(), name, host) {
      any it in result { it == name }
    }
  }

  claim every j in 0..result.size {
    every i in 0..j { result[i] != result[j] }
  }

  questions.machines_on(view, host).map(name => Name(name)).sorted_by(name => {
    machine = view.machines[name]
    (-machine.memory_mb, -machine.cpus, name[..])
  })
}

// The best is in the drained host's rack, then has the most memory to spare, then comes first.
fn preferred(view: Plan, loads: Map<Text, Load>, home_rack: Str, take hosts: Set<Text>) -> Text? {
  claim if result is some(name) { (old hosts).has(name) }

  hosts.into_list().min_by(name => {
    host = view.hosts[name]
    (host.rack != home_rack, load_on(loads, name).memory_mb - host.memory_mb, name[..])
  })
}

fn move(edit view: Plan, edit loads: Map<Text, Load>, name: Name, host: Str) -> Step {
  proved require view.model().has_loads(loads)
  claim result == :edited(Edited {
    name,
    before: (old view).machines.get(name),
    action: :update(Update { host }),
  })

  claim identical(view.model(), merge.after_step((old view).model(), result))
  claim every other: Text {
    load_on(loads, other).memory_mb == view.model().memory_on(other)
      and load_on(loads, other).cpus == view.model().cpus_on(other)
  } by {
    plan.one_machine_changes_load((old view).model(), view.model(), name, other)
  }

  before = copy view.machines[name]
  add_load(edit loads, before.host, -before.memory_mb, -before.cpus)
  add_load(edit loads, host, before.memory_mb, before.cpus)

  step: Step = :edited(Edited { name, before, action: :update(Update { host }) })
  merge.take_step(edit view, step)
  step
}

fn add_load(edit loads: Map<Text, Load>, host: Str, memory_mb: Int, cpus: Int) {
  was = load_on(loads, host)
  loads[host] = Load { memory_mb: was.memory_mb + memory_mb, cpus: was.cpus + cpus }
}
