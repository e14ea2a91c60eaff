import ./edits { Update }
import ./plan { Machine, Name, Rule }
import ./questions { Room }
import ./samples { host_in, machine_on, sample_plan }

fn room_in_rack_a(memory_mb: u8, found: List<Text>) -> Step {
  question: Question = :hosts_with_room(Room { rack: "a", memory_mb })
  :asked(Asked { question, answer: :names(Set.of(found)) })
}

fn moved(name: Name, from: Str, to: Str, memory_mb: u8) -> Step {
  :edited(Edited {
    name,
    before: machine_on(from, memory_mb),
    action: :update(Update { host: to }),
  })
}

// The sample plan, after someone else's merge.
fn plan_with(name: Str, machine: Machine?) -> Plan {
  var plan = sample_plan()
  history.set_entry(edit plan.machines, name, machine)
  plan
}

expect refusal(Plan {}, []) is none

test "a change to another machine matters only if it changes an answer" {
  steps = [room_in_rack_a(3, ["h2"]), moved("web", "h1", "h2", 2)]
  expect refusal(sample_plan(), steps) is none
  expect refusal(plan_with("other", machine_on("h2", 1)), steps) is none
  expect refusal(plan_with("other", machine_on("h2", 2)), steps) == :stale([0])
}

test "an answer that found nothing has to hold too" {
  steps = [room_in_rack_a(5, []), moved("web", "h1", "h3", 2)]
  expect refusal(sample_plan(), steps) is none
  expect refusal(plan_with("db2", none), steps) == :stale([0])

  var grown = sample_plan()
  grown.hosts["h4"] = host_in("a", 8)
  expect refusal(grown, steps) == :stale([0])
}

test "a question sees the edits before it, and not those after" {
  steps = [room_in_rack_a(4, ["h2"]), moved("web", "h1", "h2", 2), room_in_rack_a(4, ["h1"])]
  expect refusal(sample_plan(), steps) is none
}

test "an edit is stale once someone else has changed, removed or added its machine" {
  steps = [moved("web", "h1", "h3", 2), moved("web", "h3", "h2", 2)]
  expect refusal(plan_with("web", machine_on("h2", 2)), steps) == :stale([0])

  // The first move doesn't hide these from the second.
  expect refusal(plan_with("web", machine_on("h1", 1)), steps) == :stale([0, 1])
  expect refusal(plan_with("web", none), steps) == :stale([0, 1])

  added: Step = :edited(Edited { name: "new", before: none, action: :put(machine_on("h3", 1)) })
  expect refusal(plan_with("new", machine_on("h2", 1)), [added]) == :stale([0])
}

test "only the end has to be safe, so two machines can swap hosts" {
  steps = [moved("db1", "h1", "h2", 4), moved("db2", "h2", "h1", 4)]
  expect refusal(sample_plan(), steps[..1]) is some(:unsafe_plan(:together(_)))
  expect refusal(sample_plan(), steps) is none
}

test "a draft that asked nothing still has to fit the plan as it is now" {
  steps = [moved("web", "h1", "h2", 2)]
  expect refusal(plan_with("other", machine_on("h2", 3)), steps)
    is some(:unsafe_plan(:overfilled(_)))

  var stricter = sample_plan()
  stricter.rules["tiers"] = Rule { machines: ["db2", "web"] }
  expect refusal(stricter, steps) is some(:unsafe_plan(:together(_)))
}

test "a closed host may end up with just the names that it had" {
  var plan = sample_plan()
  plan.hosts["h1"].closed = true
  replaced: List<Step> = [
    :edited(Edited { name: "web", before: machine_on("h1", 2), action: :remove }),
    :edited(Edited { name: "web", before: none, action: :put(machine_on("h1", 3)) }),
  ]
  expect refusal(plan, replaced) is none

  // The first move would also overfill h1 and break a rule.
  visit = [moved("db2", "h2", "h1", 4), moved("db2", "h1", "h3", 4)]
  expect refusal(plan, visit) is none
  expect refusal(plan, visit[..1])
    == :unsafe_plan(:closed_host(safety.Arrival { machine: "db2", host: "h1" }))
}
