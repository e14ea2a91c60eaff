// The plans, changes and histories that the tests of several modules build on.
import ./history { Change, Diff, Revision }
import ./plan { Host, Machine, Megabytes, Name, Plan, Rule }
import ./state { State }

pub fn host_in(rack: Name, memory_mb: Megabytes) -> Host { Host { rack, memory_mb, cpus: 8 } }

pub fn machine_on(host: Str, memory_mb: Megabytes) -> Machine {
  Machine { host, memory_mb, cpus: 1 }
}

// Of their 8 MB each, h1 has 2 to spare, h2 has 4, and h3 is empty.
pub fn sample_plan() -> Plan {
  Plan {
    hosts: Map.of_pairs([
      ("h1", host_in("a", 8)),
      ("h2", host_in("a", 8)),
      ("h3", host_in("b", 8)),
    ]),
    machines: Map.of_pairs([
      ("db1", machine_on("h1", 4)),
      ("db2", machine_on("h2", 4)),
      ("web", machine_on("h1", 2)),
    ]),
    rules: Map.of_pairs([("dbs", Rule { machines: ["db1", "db2", "db3"] })]),
  }
}

// It has room for the most machines that a plan may have, at up to 2 MB each.
pub fn roomy_host() -> Host { Host { rack: "a", memory_mb: 50_000, cpus: 50_000 } }

// A name of the greatest length. They're out of order, so that sorting them is real work.
pub fn long_name(number: Int) -> Name { (number * 7_919 % 100_003).zero_pad(63) }

pub fn new_host(name: Name, host: Host) -> Change {
  :host(Diff { name, before: none, after: host })
}

pub fn new_machine(name: Name, machine: Machine) -> Change {
  :machine(Diff { name, before: none, after: machine })
}

pub fn new_rule(name: Name, rule: Rule) -> Change {
  :rule(Diff { name, before: none, after: rule })
}

// Version N is made N seconds after the epoch, so that a test can open a draft between any two.
pub fn revision_of(version: Int, take changes: List<Change>) -> Revision {
  Revision { by: "bob", at: Moment.epoch() + 1s * version, draft: none, changes }
}

// Makes the next version, and checks none of the rules.
pub fn commit(edit state: State, take changes: List<Change>) {
  state.commit(revision_of(state.version() + 1, changes))
}

// Adds the machine, or replaces it, as the next version.
pub fn commit_machine(edit state: State, name: Name, host: Str, memory_mb: u8) {
  before = state.plan().machines.get(name)
  commit(edit state, [:machine(Diff { name, before, after: machine_on(host, memory_mb) })])
}
