// The edits that an operator can ask for, and how a draft keeps them.
import json { Json }
import server/store
import ./history { Diff }
import ./plan { Cpus, Machine, Megabytes, Name, Plan }

pub type Edit = add(Add) | move(Move) | resize(Resize) | remove(Remove)
pub data Add { machine: Name, host: Name, memory_mb: Megabytes, cpus: Cpus }
pub data Move { machine: Name, host: Name }
pub data Resize { machine: Name, memory_mb: Megabytes, cpus: Cpus }
pub data Remove { machine: Name }
pub Edit is Json { tag = :member("do") }

pub type Mistake = machine_exists | unknown_machine | unknown_host

// What an edit does to its machine, whatever other people have made of that since.
pub type Action = put(Machine) | update(Update) | remove

// The parts of a machine to set, if it exists.
pub data Update { host: Text? = none, size: MachineSize? = none }
pub data MachineSize { memory_mb: Megabytes, cpus: Cpus }

pub fn Action.applied_to(self, machine: Machine?) -> Machine? {
  match self {
    :put(whole) => whole
    :update(update) => update.applied_to(try machine)
    :remove => none
  }
}

fn Update.applied_to(self, machine: Machine) -> Machine {
  size = @size else size_of(machine)
  Machine { host: @host else machine.host, memory_mb: size.memory_mb, cpus: size.cpus }
}

fn size_of(machine: Machine) -> MachineSize {
  MachineSize { memory_mb: machine.memory_mb, cpus: machine.cpus }
}

// Returns one action that does both.
pub fn Action.then(self, next: Action) -> Action {
  claim every machine: Machine? {
    result.applied_to(machine) == next.applied_to(@applied_to(machine))
  }

  :update(later) = next else return next
  match self {
    :put(whole) => :put(later.applied_to(whole))
    :update(first) =>
      :update(Update { host: later.host else first.host, size: later.size else first.size })
    :remove => :remove
  }
}

// An edit in a draft. `before` is the answer that it relies on.
pub data Edited { name: Name, before: Machine?, action: Action }

pub fn Edited.diff(self) -> Diff<Machine> {
  Diff { name: @name, before: @before, after: @action.applied_to(@before) }
}

// Whether it's an add that would replace a machine.
pub fn Edited.is_replacement(self) -> Bool { @action is :put(_) and @before is not none }

pub Edited is store.Row {
  version = 2

  // Version 1 didn't keep what was asked for, so its edits set just the parts that they changed.
  fn upgrade(take old: Diff<Machine>) -> Edited {
    action: Action = match (old.before, old.after) {
      (_, none) => :remove
      (none, some(after)) => :put(after)
      (some(before), some(after)) => :update(Update {
        host: if after.host != before.host { after.host } else { none },
        size: if size_of(after) != size_of(before) { size_of(after) } else { none },
      })
    }

    Edited { name: old.name, before: old.before, action }
  }
}

// Whether that's all that the edit asks for, of the machine that it names.
pub spec fn is_as_asked(wanted: Edit, name: Text, before: Machine?, after: Machine?) -> Bool {
  match wanted {
    :add(add) => name == add.machine
      and after is some(it)
      and it.host == add.host
      and it.memory_mb == add.memory_mb
      and it.cpus == add.cpus
    :move(move) => name == move.machine
      and after?.host == (if before is none { none } else { some(Text(move.host)) })
      and after?.memory_mb == before?.memory_mb
      and after?.cpus == before?.cpus
    :resize(resize) => name == resize.machine
      and after?.host == before?.host
      and if after is some(it) { it.memory_mb == resize.memory_mb and it.cpus == resize.cpus }
    :remove(remove) => name == remove.machine and after is none
  }
}

// Returns the edit as it's made in the operator's view. It doesn't look at capacities or rules,
// since a draft may break them on its way, as when two machines swap hosts.
pub fn make(view: Plan, wanted: Edit) -> Edited {
  // This is the answer that the edit relies on.
  claim if succeeds { result.before == view.machines.get(result.name) }

  // It does just what was asked, whatever other people make of the machine later.
  claim if succeeds {
    every machine: Machine? {
      is_as_asked(wanted, result.name, machine, result.action.applied_to(machine))
    }
  }

  match wanted {
    :add(Add { machine: name, host, memory_mb, cpus }) => {
      if view.machines.has(name) { fail Mistake.machine_exists }
      check_host(view, host)
      Edited { name, before: none, action: :put(Machine { host, memory_mb, cpus }) }
    }
    :move(Move { machine: name, host }) => {
      before = machine_in(view, name)
      check_host(view, host)
      Edited { name, before, action: :update(Update { host }) }
    }
    :resize(Resize { machine: name, memory_mb, cpus }) => {
      size = MachineSize { memory_mb, cpus }
      Edited { name, before: machine_in(view, name), action: :update(Update { size }) }
    }
    :remove(Remove { machine: name }) => Edited {
      name,
      before: machine_in(view, name),
      action: :remove,
    }
  }
}

fn machine_in(view: Plan, name: Str) -> Machine {
  view.machines.get(name) else fail Mistake.unknown_machine
}

fn check_host(view: Plan, name: Str) {
  if not view.hosts.has(name) { fail Mistake.unknown_host }
}
