// The placement plan, as a plain value.
import json { Json }

const name_bytes = ascii_set_where(c => c is 'a'..='z' | '0'..='9' | '-' | '_' | '.')

// Capitals are refused, so that "DB-1" can't slip past a rule about "db-1".
fn is_name(text: Str) -> Bool {
  first = text.get(0) else return false
  text.size <= 63 and first is 'a'..='z' | '0'..='9' and text.bytes.all(c => name_bytes.has(c))
}

// The name of a host, a rack, a machine or a rule.
pub type Name = Text
  where is_name(it),
    "must be 1 to 63 of a-z, 0-9, '-', '_' and '.', and start with a letter or a digit"

pub type Megabytes = Int where 0 <= it <= 1_000_000_000
pub type Cpus = Int where 0 <= it <= 1_000_000

pub data Host { rack: Name, memory_mb: Megabytes, cpus: Cpus }
pub Host is Json

pub data Machine { host: Text, memory_mb: Megabytes, cpus: Cpus }
pub Machine is Json

// No two of these machines may share a host. They needn't exist yet.
pub data Rule { machines: List<Text> }
pub Rule is Json

pub data Plan {
  hosts: Map<Text, Host> = Map(),
  machines: Map<Text, Machine> = Map(),
  rules: Map<Text, Rule> = Map(),
}

// What the machines on one host take together.
pub data Load { memory_mb: Int = 0, cpus: Int = 0 }
pub Load is Json

// A plan as claims see it. Its machines have no limit in number, so a claim can edit them.
pub spec data Model {
  hosts: Map<Text, Host>,
  machines: SpecMap<Text, Machine>,
  rules: Map<Text, Rule>,
}

pub spec fn Plan.model(self) -> Model {
  Model { hosts: @hosts, machines: SpecMap.of(@machines), rules: @rules }
}

pub spec fn Model.memory_on(self, host: Text) -> Int { memory_in(@machines.entry_list(), host) }
pub spec fn Model.cpus_on(self, host: Text) -> Int { cpus_in(@machines.entry_list(), host) }

spec fn memory_in(machines: [MapEntry<Text, Machine>], host: Text) -> Int {
  machines.sum(entry => if entry.value.host == host { entry.value.memory_mb } else { 0 })
}

spec fn cpus_in(machines: [MapEntry<Text, Machine>], host: Text) -> Int {
  machines.sum(entry => if entry.value.host == host { entry.value.cpus } else { 0 })
}

// Returns the load on each host that has a machine, in one pass over the machines.
pub fn Plan.loads(self) -> Map<Text, Load> {
  claim every host: Text {
    load_on(result, host).memory_mb == @model().memory_on(host)
      and load_on(result, host).cpus == @model().cpus_on(host)
  }

  var loads = Map<Text, Load>()
  for at in 0..@machines.size {
    invariant every host: Text {
      load_on(loads, host).memory_mb == memory_in(@machines.entry_list()[..at], host)
    }

    invariant every host: Text {
      load_on(loads, host).cpus == cpus_in(@machines.entry_list()[..at], host)
    }

    machine = @machines.value_at(at)
    edit load = loads.get_or_insert(machine.host, Load {})
    load.memory_mb += machine.memory_mb
    load.cpus += machine.cpus
  }

  loads
}

pub fn load_on(loads: Map<Text, Load>, host: Str) -> Load { loads.get(host) else Load {} }
