import ./samples { sample_plan }

fn machine_after(wanted: Str) -> Machine? {
  diff_for(sample_plan(), json.decode_strict<Edit>(wanted)).after
}

test "each edit changes only what it names" {
  expect machine_after(`{"do":"add","machine":"new","host":"h3","memory_mb":3,"cpus":2}`)
    == Machine { host: "h3", memory_mb: 3, cpus: 2 }
  expect machine_after(`{"do":"move","machine":"web","host":"h3"}`)
    == Machine { host: "h3", memory_mb: 2, cpus: 1 }
  expect machine_after(`{"do":"resize","machine":"web","memory_mb":99,"cpus":2}`)
    == Machine { host: "h1", memory_mb: 99, cpus: 2 }
  expect machine_after(`{"do":"remove","machine":"web"}`) is none
}

test "an edit has to name what's there, and can't add over it" {
  expect machine_after(
    `{"do":"add","machine":"web","host":"h3","memory_mb":3,"cpus":2}`
  ) fails :machine_exists
  expect machine_after(
    `{"do":"add","machine":"new","host":"h9","memory_mb":3,"cpus":2}`
  ) fails :unknown_host
  expect machine_after(`{"do":"move","machine":"web","host":"h9"}`) fails :unknown_host
  expect machine_after(`{"do":"move","machine":"new","host":"h1"}`) fails :unknown_machine
  expect machine_after(
    `{"do":"resize","machine":"new","memory_mb":3,"cpus":2}`
  ) fails :unknown_machine
  expect machine_after(`{"do":"remove","machine":"new"}`) fails :unknown_machine
}
