// The edits that an operator can ask for.
import json { Json }
import ./history { Diff }
import ./plan { Cpus, Machine, Megabytes, Name, Plan }

pub type Edit = add(Add) | move(Move) | resize(Resize) | remove(Remove)
pub data Add { machine: Name, host: Name, memory_mb: Megabytes, cpus: Cpus }
pub data Move { machine: Name, host: Name }
pub data Resize { machine: Name, memory_mb: Megabytes, cpus: Cpus }
pub data Remove { machine: Name }
pub Edit is Json { tag = :member("do") }

pub type Mistake = machine_exists | unknown_machine | unknown_host

// Returns what the edit would change in the operator's view. It doesn't look at capacities or
// rules, since a draft may break them on its way, as when two machines swap hosts.
pub fn diff_for(view: Plan, wanted: Edit) -> Diff<Machine> {
  // This is the answer that the edit relies on.
  claim if succeeds { result.before == view.machines.get(result.name) }

  match wanted {
    :add(Add { machine: name, host, memory_mb, cpus }) => {
      if view.machines.has(name) { fail Mistake.machine_exists }
      check_host(view, host)
      Diff { name, before: none, after: Machine { host, memory_mb, cpus } }
    }
    :move(Move { machine: name, host }) => {
      before = machine_in(view, name)
      check_host(view, host)
      Diff { name, before, after: Machine { ..before, host } }
    }
    :resize(Resize { machine: name, memory_mb, cpus }) => {
      before = machine_in(view, name)
      Diff { name, before, after: Machine { ..before, memory_mb, cpus } }
    }
    :remove(Remove { machine: name }) => Diff { name, before: machine_in(view, name), after: none }
  }
}

fn machine_in(view: Plan, name: Str) -> Machine {
  view.machines.get(name) else fail Mistake.unknown_machine
}

fn check_host(view: Plan, name: Str) {
  if not view.hosts.has(name) { fail Mistake.unknown_host }
}
