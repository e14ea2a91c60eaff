// Chooses where each of a host's machines goes. It's one greedy pass, which tries no other order
// and moves nothing else to make room.
import json { Json }
import ./edits { Edited, Update }
import ./merge { Step }
import ./plan { Load, Name, Plan, load_on }
import ./questions { Placing }

// With no rack, the machines may go to any.
pub data Drain { host: Name, rack: Name? }
pub Drain is Json

// `no_room` has the machines that found no host, by name.
pub type Outcome<T> = drained(List<T>) | no_room(List<Name>)

// Returns a move for each of the host's machines.
pub fn moves(take start: Plan, wanted: Drain) -> Outcome<Step> {
  require start.hosts.has(wanted.host)

  (names, home_rack) = (largest_first(start, wanted.host), copy start.hosts[wanted.host].rack)
  var loads = start.loads(), view = start, steps = List<Step>(), stranded = List<Name>()
  for name in names {
    candidates = questions.hosts_for(view, loads, Placing { machine: name, rack: wanted.rack })
    if preferred(view, loads, home_rack, candidates) is some(host) {
      steps.push(move(edit view, edit loads, name, host))
    } else {
      stranded.push(name)
    }
  }

  if stranded.is_empty() { :drained(steps) } else { :no_room(stranded.sorted()) }
}

fn largest_first(view: Plan, host: Str) -> List<Name> {
  questions.machines_on(view, host).map(name => Name(name)).sorted_by(name => {
    machine = view.machines[name]
    (-machine.memory_mb, -machine.cpus, name[..])
  })
}

// The best is in the drained host's rack, then has the most memory to spare, then comes first.
fn preferred(view: Plan, loads: Map<Text, Load>, home_rack: Str, take hosts: Set<Text>) -> Text? {
  hosts.into_list().min_by(name => {
    host = view.hosts[name]
    (host.rack != home_rack, load_on(loads, name).memory_mb - host.memory_mb, name[..])
  })
}

fn move(edit view: Plan, edit loads: Map<Text, Load>, name: Name, host: Str) -> Step {
  before = copy view.machines[name]
  add_load(edit loads, before.host, -before.memory_mb, -before.cpus)
  add_load(edit loads, host, before.memory_mb, before.cpus)

  step: Step = :edited(Edited { name, before, action: :update(Update { host }) })
  merge.take_step(edit view, step)
  step
}

fn add_load(edit loads: Map<Text, Load>, host: Str, memory_mb: Int, cpus: Int) {
  was = load_on(loads, host)
  loads[host] = Load { memory_mb: was.memory_mb + memory_mb, cpus: was.cpus + cpus }
}
