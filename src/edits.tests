import ./samples { machine_on, sample_plan }

fn machine_after(wanted: Str) -> Machine? {
  make(sample_plan(), json.decode_strict<Edit>(wanted)).diff().after
}

test "each edit changes only what it names" {
  expect machine_after(`{"do":"add","machine":"new","host":"h3","memory_mb":3,"cpus":2}`)
    == Machine { host: "h3", memory_mb: 3, cpus: 2 }
  expect machine_after(`{"do":"move","machine":"web","host":"h3"}`)
    == Machine { host: "h3", memory_mb: 2, cpus: 1 }
  expect machine_after(`{"do":"resize","machine":"web","memory_mb":99,"cpus":2}`)
    == Machine { host: "h1", memory_mb: 99, cpus: 2 }
  expect machine_after(`{"do":"remove","machine":"web"}`) is none
}

test "an edit has to name what's there, and can't add over it" {
  expect machine_after(
    `{"do":"add","machine":"web","host":"h3","memory_mb":3,"cpus":2}`
  ) fails :machine_exists
  expect machine_after(
    `{"do":"add","machine":"new","host":"h9","memory_mb":3,"cpus":2}`
  ) fails :unknown_host
  expect machine_after(`{"do":"move","machine":"web","host":"h9"}`) fails :unknown_host
  expect machine_after(`{"do":"move","machine":"new","host":"h1"}`) fails :unknown_machine
  expect machine_after(
    `{"do":"resize","machine":"new","memory_mb":3,"cpus":2}`
  ) fails :unknown_machine
  expect machine_after(`{"do":"remove","machine":"new"}`) fails :unknown_machine
}

fn upgraded(before: Machine?, after: Machine?) -> Edited {
  Edited.upgrade(Diff { name: "web", before, after })
}

test "an edit that version 1 saved reads as it did" (before: Machine?, after: Machine?) {
  expect upgraded(before, after).diff() == Diff { name: "web", before, after }
}

test "an edit that version 1 saved sets just the parts that it changed" {
  (was, theirs) = (machine_on("h1", 2), Machine { host: "h3", memory_mb: 8, cpus: 4 })
  updates = [
    (machine_on("h2", 2), Machine { ..theirs, host: "h2" }),
    (machine_on("h1", 4), machine_on("h3", 4)),
    (was, theirs),                               // This may have been a move or a resize.
    (machine_on("h2", 4), machine_on("h2", 4)),  // Only a recheck could change both.
  ]
  for (after, expected) in updates {
    action = upgraded(was, after).action
    expect action.applied_to(theirs) == expected and action.applied_to(none) is none
  }

  expect upgraded(none, was).action == :put(was)
  expect upgraded(was, none).action == :remove and upgraded(none, none).action == :remove
}
