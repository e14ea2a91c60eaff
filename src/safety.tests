import ./plan { Machine }
import ./samples { machine_on, sample_plan }

fn violation_with(name: Str, machine: Machine) -> Violation? {
  var plan = sample_plan()
  plan.machines[name] = machine
  find_violation(plan)
}

expect find_violation(Plan {}) is none
expect find_violation(sample_plan()) is none

test "a host may be filled exactly, in memory and in CPUs" {
  expect violation_with("new", Machine { host: "h1", memory_mb: 2, cpus: 6 }) is none
  expect violation_with("new", Machine { host: "h1", memory_mb: 3, cpus: 6 })
    is some(:overfilled(Overfilled { host: "h1", load: Load { memory_mb: 9, cpus: 8 }, .. }))
  expect violation_with("new", Machine { host: "h1", memory_mb: 2, cpus: 7 })
    is some(:overfilled(Overfilled { host: "h1", load: Load { memory_mb: 8, cpus: 9 }, .. }))
}

test "a machine needs a host, however small it is" {
  expect violation_with("new", Machine { host: "h9", memory_mb: 0, cpus: 0 })
    == :missing_host(MissingHost { machine: "new", host: "h9" })
}

test "a rule covers a machine that's added after it" {
  expect violation_with("db3", machine_on("h3", 1)) is none
  expect violation_with("db3", machine_on("h1", 1))
    == :together(Together { rule: "dbs", host: "h1", machines: ("db1", "db3") })
}
