// Small plans for the tests of several modules.
import ./history { Change, Revision }
import ./plan { Host, Machine, Megabytes, Name, Plan, Rule }
import ./state { State }

pub fn host_in(rack: Name, memory_mb: Megabytes) -> Host { Host { rack, memory_mb, cpus: 8 } }

pub fn machine_on(host: Str, memory_mb: Megabytes) -> Machine {
  Machine { host, memory_mb, cpus: 1 }
}

// Of their 8 MB each, h1 has 2 to spare, h2 has 4, and h3 is empty.
pub fn sample_plan() -> Plan {
  Plan {
    hosts: Map.of_pairs([
      ("h1", host_in("a", 8)),
      ("h2", host_in("a", 8)),
      ("h3", host_in("b", 8)),
    ]),
    machines: Map.of_pairs([
      ("db1", machine_on("h1", 4)),
      ("db2", machine_on("h2", 4)),
      ("web", machine_on("h1", 2)),
    ]),
    rules: Map.of_pairs([("dbs", Rule { machines: ["db1", "db2", "db3"] })]),
  }
}

pub fn commit(edit state: State, take changes: List<Change>) {
  state.commit(Revision { by: "bo", at: Moment.epoch(), draft: none, changes })
}
