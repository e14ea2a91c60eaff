// Drains a host in a draft: asks which machines it has, and then moves each of them elsewhere.
//
// Their hosts are chosen in one greedy pass, which tries no other order and moves nothing else to
// make room.
part proofs/drain

import error
import json { Json }
import server/saved_state { Tx }
import ./access
import ./drafts
import ./edits { Edited, Update }
import ./merge { Asked, Step }
import ./plan { Load, Model, Name, Plan, load_on }
import ./questions { OfHost, Placing, Question, Room, can_take, has_room, is_on }
import ./quotas
import ./state { Entry, State, appending_keeps_drafts_true, names_in, steps_in }

// With no rack, the machines may go to any.
pub data Drain { host: Name, rack: Name? }
pub Drain is Json

// `no_room` has the machines that found no host, by name.
pub type Outcome<T> = drained(List<T>) | no_room(List<Name>)

// Adds the drain's questions and moves to the draft, or else changes nothing.
pub fn drain_host(edit state: State, tx: Tx, id: Str, wanted: Drain) -> Outcome<(Int, Entry)> {
  spec earlier = (old state).entries(tx.user_id, id)
  claim if succeeds and result is :drained(made) {
    state.appends(old state, tx.user_id, id, made)
  } else {
    identical(state, old state)
  }

  claim if succeeds and result is :drained(made) {
    made.first() is some((_, first))
      and is_drain((old state).view(first.version, earlier), steps_in(made), wanted)
      and quotas.operator_has_room((old state).name_count(tx.user_id), names_in(made))
  }

  claim if (old state).has_true_drafts() { state.has_true_drafts() }

  loaded = drafts.load(state, access.writer_for(tx), id)
  view = loaded.view(state)
  spec seen = state.view(loaded.draft.version, earlier)
  Survey { asked, machine_count } = survey(view, wanted, proof_only(seen))
  name_count = asked.sum(step => step.name_count())
  quotas.check_questions(loaded.entries, asked.size)
  quotas.check_names(state, access.writer_for(tx), loaded.entries, name_count)
  quotas.check_edits(loaded.entries, machine_count)

  made = match drain_steps(view, asked, wanted, proof_only(seen)) {
    :drained(steps) => drafts.append_all(edit state, tx, id, steps)
    :no_room(machines) => return :no_room(machines)
  }

  prove every at, (_, entry) in made {
    merge.is_true_of((old state).view(entry.version, earlier + made[..at]), entry.step)
  } by {
    steps = steps_in(made)[..at]
    prove identical(steps_in(earlier + made[..at]), steps_in(earlier) + steps)
    merge.steps_follow_on((old state).snapshot(loaded.draft.version), steps_in(earlier), steps)
    drain_step_holds(seen, steps_in(made), wanted, at)
  }

  proof appending_keeps_drafts_true(old state, state, tx.user_id, id, made)
  :drained(made)
}

// The questions that a drain asks before it moves anything, and how many machines it has to move.
data Survey { asked: List<Step>, machine_count: Size }

fn survey(view: Plan, wanted: Drain, seen: ProofOnly<Model>) -> Survey {
  proved require view.model() == seen
  claim succeeds == view.hosts.has(wanted.host)
  claim if succeeds { answers_all(seen, result.asked, questions_of(wanted)) }

  if not view.hosts.has(wanted.host) {
    fail error.conflict("The draft doesn't have that host.", code: "unknown_host")
  }

  machines = answered(view, :machines_on(OfHost { host: wanted.host }), seen)
  machine_count = machines.name_count()
  if wanted.rack is none { return Survey { asked: [machines], machine_count } }

  // It asks for no room, so that it lists every host that a move could pick, and other people's
  // work on those hosts leaves it true.
  rack_hosts = answered(view, :hosts_with_room(Room { rack: wanted.rack }), seen)
  Survey { asked: [machines, rack_hosts], machine_count }
}

fn answered(view: Plan, question: Question, seen: ProofOnly<Model>) -> Step {
  proved require view.model() == seen
  claim is_true_answer(seen, result, question)

  answer = questions.answer(view, question)
  proof questions.order_changes_no_answer(view.model(), seen, question, answer)
  :asked(Asked { question, answer })
}

fn drain_steps(
  take view: Plan,
  take asked: List<Step>,
  wanted: Drain,
  seen: ProofOnly<Model>,
) -> Outcome<Step> {
  proved require view.model() == seen and answers_all(seen, asked, questions_of(wanted))
  claim if result is :drained(steps) {
    is_drain(seen, steps, wanted)
      and steps.sum(step => step.name_count()) == (old asked).sum(step => step.name_count())
  }

  match moves(view, wanted, seen) {
    :drained(steps) => :drained(asked + steps)
    :no_room(machines) => :no_room(machines)
  }
}

// Returns a move for each of the host's machines.
fn moves(take start: Plan, wanted: Drain, seen: ProofOnly<Model>) -> Outcome<Step> {
  require start.hosts.has(wanted.host)
  proved require start.model() == seen
  claim if result is :drained(steps) { empties(seen, steps, wanted) }
  claim if result is :no_room(machines) {
    not machines.is_empty() and every name in machines { is_on(seen, name, wanted.host) }
  }

  (names, home_rack) = (largest_first(start, wanted.host), copy start.hosts[wanted.host].rack)
  var loads = start.loads(), view = start, steps = List<Step>(), stranded = List<Name>()
  for at, name in names {
    invariant view.model() == merge.after_steps(seen, steps) and view.model().has_loads(loads)

    // Each move so far is a safe one, and the machines that are left are those still to be tried.
    invariant are_moves_off(seen, steps, wanted)
    invariant every i in at..names.size { is_on(view.model(), names[i], wanted.host) }
    invariant every other: Text {
      if stranded.is_empty() and is_on(view.model(), other, wanted.host) {
        any i in at..names.size { names[i] == other }
      }
    }

    placing = Placing { machine: name, rack: wanted.rack }
    candidates = questions.hosts_for(view, loads, placing)
    proof questions.order_changes_no_answer(
      view.model(),
      merge.after_steps(seen, steps),
      :hosts_for(placing),
      :names(candidates),
    )
    if preferred(view, loads, home_rack, candidates) is some(host) {
      steps.push(move(edit view, edit loads, name, host))
    } else {
      stranded.push(name)
    }
  }

  if stranded.is_empty() { :drained(steps) } else { :no_room(stranded.sorted()) }
}

fn largest_first(view: Plan, host: Str) -> List<Name> {
  claim every name in result { is_on(view.model(), name, host) }
  claim every name: Text {
    if is_on(view.model(), name, host) {
      any it in result { it == name }
    }
  }

  claim every j in 0..result.size {
    every i in 0..j { result[i] != result[j] }
  }

  questions.machines_on(view, host).map(name => Name(name)).sorted_by(name => {
    machine = view.machines[name]
    (-machine.memory_mb, -machine.cpus, name[..])
  })
}

// The best is in the drained host's rack, then has the most memory to spare, then comes first.
fn preferred(view: Plan, loads: Map<Text, Load>, home_rack: Str, take hosts: Set<Text>) -> Text? {
  claim if result is some(name) { (old hosts).has(name) }

  hosts.into_list().min_by(name => {
    host = view.hosts[name]
    (host.rack != home_rack, load_on(loads, name).memory_mb - host.memory_mb, name[..])
  })
}

fn move(edit view: Plan, edit loads: Map<Text, Load>, name: Name, host: Str) -> Step {
  proved require view.model().has_loads(loads)
  claim result == :edited(Edited {
    name,
    before: (old view).machines.get(name),
    action: :update(Update { host }),
  })

  claim identical(view.model(), merge.after_step((old view).model(), result))
  claim every other: Text {
    load_on(loads, other).memory_mb == view.model().memory_on(other)
      and load_on(loads, other).cpus == view.model().cpus_on(other)
  } by {
    plan.one_machine_changes_load((old view).model(), view.model(), name, other)
  }

  before = copy view.machines[name]
  add_load(edit loads, before.host, -before.memory_mb, -before.cpus)
  add_load(edit loads, host, before.memory_mb, before.cpus)

  step: Step = :edited(Edited { name, before, action: :update(Update { host }) })
  merge.take_step(edit view, step)
  step
}

fn add_load(edit loads: Map<Text, Load>, host: Str, memory_mb: Int, cpus: Int) {
  was = load_on(loads, host)
  loads[host] = Load { memory_mb: was.memory_mb + memory_mb, cpus: was.cpus + cpus }
}
