// The placement plan, as a plain value.
import json { Json }

const name_bytes = ascii_set_where(c => c is 'a'..='z' | '0'..='9' | '-' | '_' | '.')

// Capitals are refused, so that "DB-1" can't slip past a rule about "db-1".
fn is_name(text: Str) -> Bool {
  first = text.get(0) else return false
  text.size <= 63 and first is 'a'..='z' | '0'..='9' and text.bytes.all(c => name_bytes.has(c))
}

// The name of a host, a rack, a machine or a rule.
pub type Name = Text
  where is_name(it),
    "must be 1 to 63 of a-z, 0-9, '-', '_' and '.', and start with a letter or a digit"

// The same words, for a name that a route checks itself. A `where` can't take them from a constant.
pub const name_rule: Literal =
  "must be 1 to 63 of a-z, 0-9, '-', '_' and '.', and start with a letter or a digit"

pub type Megabytes = Int where 0 <= it <= 1_000_000_000
pub type Cpus = Int where 0 <= it <= 1_000_000

// A closed host keeps the machines that it has, and takes no others.
pub data Host { rack: Name, closed: Bool = false, memory_mb: Megabytes, cpus: Cpus }
pub Host is Json

pub data Machine { host: Text, memory_mb: Megabytes, cpus: Cpus }
pub Machine is Json

// No two of these machines may share a host. They needn't exist yet.
pub data Rule { machines: List<Text> }
pub Rule is Json

pub data Plan {
  hosts: Map<Text, Host> = Map(),
  machines: Map<Text, Machine> = Map(),
  rules: Map<Text, Rule> = Map(),
}

// What the machines on one host take together.
pub data Load { memory_mb: Int = 0, cpus: Int = 0 }
pub Load is Json

// A plan as claims see it. It has no limit in size, so a claim can edit it.
pub spec data Model {
  hosts: SpecMap<Text, Host>,
  machines: SpecMap<Text, Machine>,
  rules: SpecMap<Text, Rule>,
}

pub spec fn Plan.model(self) -> Model {
  Model { hosts: SpecMap.of(@hosts), machines: SpecMap.of(@machines), rules: SpecMap.of(@rules) }
}

pub spec fn Model.memory_on(self, host: Text) -> Int { memory_in(@machines.entry_list(), host) }
pub spec fn Model.cpus_on(self, host: Text) -> Int { cpus_in(@machines.entry_list(), host) }

spec fn memory_in(machines: [MapEntry<Text, Machine>], host: Text) -> Int {
  machines.sum(entry => if entry.value.host == host { entry.value.memory_mb } else { 0 })
}

spec fn cpus_in(machines: [MapEntry<Text, Machine>], host: Text) -> Int {
  machines.sum(entry => if entry.value.host == host { entry.value.cpus } else { 0 })
}

// The store and a replayed draft list the same machines in different orders.
pub proof fn order_changes_no_load(a: Model, b: Model) {
  require a.machines == b.machines
  claim every host: Text {
    a.memory_on(host) == b.memory_on(host) and a.cpus_on(host) == b.cpus_on(host)
  } by {
    same_machines_same_load(a, b, host)
  }
}

pub spec fn if_on(host: Text, machine: Machine?) -> Machine? {
  if machine?.host == host { machine } else { none }
}

// A host's load only depends on its own machines.
pub proof fn same_machines_same_load(a: Model, b: Model, host: Text) {
  require every name: Text {
    if_on(host, a.machines.get(name)) == if_on(host, b.machines.get(name))
  }

  decreases a.machines.size() + b.machines.size()
  claim a.memory_on(host) == b.memory_on(host) and a.cpus_on(host) == b.cpus_on(host)

  if (a.machines.entry_list().first() else b.machines.entry_list().first()) is some(first) {
    same_machines_same_load(
      Model { ..a, machines: a.machines.without(first.key) },
      Model { ..b, machines: b.machines.without(first.key) },
      host,
    )
  }
}

// A change to one machine changes a host's load by just that machine's share.
pub proof fn one_machine_changes_load(a: Model, b: Model, name: Text, host: Text) {
  spec in_a = if_on(host, a.machines.get(name))
  spec in_b = if_on(host, b.machines.get(name))

  require every other: Text {
    other == name or a.machines.get(other) == b.machines.get(other)
  }

  claim a.memory_on(host) - (in_a?.memory_mb else 0) == b.memory_on(host) - (in_b?.memory_mb else 0)
  claim a.cpus_on(host) - (in_a?.cpus else 0) == b.cpus_on(host) - (in_b?.cpus else 0)

  same_machines_same_load(
    Model { ..a, machines: a.machines.without(name) },
    Model { ..b, machines: b.machines.without(name) },
    host,
  )
}

pub spec fn Model.has_loads(self, loads: Map<Text, Load>) -> Bool {
  every host: Text {
    load_on(loads, host).memory_mb == @memory_on(host)
      and load_on(loads, host).cpus == @cpus_on(host)
  }
}

// Returns the load on each host that has a machine, in one pass over the machines.
pub fn Plan.loads(self) -> Map<Text, Load> {
  claim @model().has_loads(result)

  var loads = Map<Text, Load>()
  for at in 0..@machines.size {
    invariant every host: Text {
      load_on(loads, host).memory_mb == memory_in(@machines.entry_list()[..at], host)
    }

    invariant every host: Text {
      load_on(loads, host).cpus == cpus_in(@machines.entry_list()[..at], host)
    }

    machine = @machines.value_at(at)
    edit load = loads.get_or_insert(machine.host, Load {})
    load.memory_mb += machine.memory_mb
    load.cpus += machine.cpus
  }

  loads
}

pub fn load_on(loads: Map<Text, Load>, host: Str) -> Load { loads.get(host) else Load {} }
