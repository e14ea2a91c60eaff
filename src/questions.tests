import ./plan { Rule }
import ./samples { sample_plan }

// Asks in JSON, so that these tests also fix how questions and answers are written.
fn ask(question: Str, plan: Plan = sample_plan()) -> Text {
  json.encode(answer(plan, json.decode_strict<Question>(question)))
}

test "hosts with room are found by rack, memory and CPUs" {
  expect ask(`{"ask":"hosts_with_room"}`) == `{"names":["h1","h2","h3"]}`
  expect ask(`{"ask":"hosts_with_room","rack":"a","memory_mb":2}`) == `{"names":["h1","h2"]}`
  expect ask(`{"ask":"hosts_with_room","rack":"a","memory_mb":3}`) == `{"names":["h2"]}`
  expect ask(`{"ask":"hosts_with_room","cpus":7}`) == `{"names":["h2","h3"]}`
  expect ask(`{"ask":"hosts_with_room","rack":"a","memory_mb":5}`) == `{"names":[]}`
  expect ask(`{"ask":"hosts_with_room","rack":"z"}`) == `{"names":[]}`
}

test "a closed host has no room, even for nothing" {
  var plan = sample_plan()
  plan.hosts["h3"].closed = true
  expect ask(`{"ask":"hosts_with_room"}`, plan) == `{"names":["h1","h2"]}`
}

test "a host is described with its load and its machines" {
  expect ask(`{"ask":"host","host":"h1"}`)
    == `{"host":{"capacity":{"rack":"a","closed":false,"memory_mb":8,"cpus":8},"load":{"memory_mb":6,"cpus":2}}}`
  expect ask(`{"ask":"host","host":"h9"}`) == `{"host":null}`
  expect ask(`{"ask":"machines_on","host":"h1"}`) == `{"names":["db1","web"]}`
  expect ask(`{"ask":"machines_on","host":"h3"}`) == `{"names":[]}`
}

test "a machine is described, if there is one" {
  expect ask(`{"ask":"machine","machine":"web"}`)
    == `{"machine":{"host":"h1","memory_mb":2,"cpus":1}}`
  expect ask(`{"ask":"machine","machine":"db3"}`) == `{"machine":null}`
}

test "a machine is separated from the others in all of its rules" {
  var plan = sample_plan()
  plan.rules["backups"] = Rule { machines: ["backup", "db1", "db2"] }
  expect ask(`{"ask":"separated_from","machine":"db1"}`, plan) == `{"names":["backup","db2","db3"]}`
  expect ask(`{"ask":"separated_from","machine":"web"}`, plan) == `{"names":[]}`
}

test "a machine's hosts are the others that are open, have room and keep its rules" {
  var plan = sample_plan()
  expect ask(`{"ask":"hosts_for","machine":"web"}`) == `{"names":["h2","h3"]}`
  expect ask(`{"ask":"hosts_for","machine":"web","rack":"a"}`) == `{"names":["h2"]}`
  expect ask(`{"ask":"hosts_for","machine":"web","rack":"z"}`) == `{"names":[]}`
  expect ask(`{"ask":"hosts_for","machine":"db1"}`) == `{"names":["h3"]}`
  expect ask(`{"ask":"hosts_for","machine":"db3"}`) == `{"names":[]}`

  plan.hosts["h2"].cpus = 1
  plan.hosts["h3"].closed = true
  expect ask(`{"ask":"hosts_for","machine":"web"}`, plan) == `{"names":[]}`
}
