// Taking the new answer to a stale question or edit.
import server/scenarios { TestClient, kill, start }
import ./helpers {
  DraftClient, Team, add, in_plan, machine_json, merge_edits, move, open_draft, remove, resize,
  set_up_full_host, set_up_lone_machine, set_up_maintenance, with_server,
}

// Ann's draft adds x and moves it, and then Bob merges his own x.
fn refused_recheck_of_add(ann: TestClient, bob: TestClient) -> DraftClient {
  draft = open_draft(ann)
  _ = draft.change([add("x", "h4", 1024), move("x", "h2")])
  merge_edits(bob, [add("x", "h3", 512)])
  _ = draft.refresh()

  (before, refused) = (draft.show().body, draft.recheck(1))
  expect refused.status() == 409 and refused.text_at("error") == "machine_exists"
  expect refused.text_at("message").contains("withdraw")
  expect draft.show().body == before and draft.merge().json_at("stale_steps") == "[1]"
  draft
}

test "a refused draft merges once its operator has seen the new answer" with scenarios {
  with_server(() => {
    Team { ann, bob, .. } = set_up_full_host()
    draft = open_draft(ann)
    _ = draft.room("a", 8)
    _ = draft.change([move("web", "h3")])
    merge_edits(bob, [add("cache", "h2", 1)])

    // Neither a recheck nor a refresh is enough alone.
    expect draft.recheck(1).json_at("answer.names") == `["h2"]`
    expect draft.refresh().int_at("version") == 5
    expect draft.merge().text_at("explanations.0.cause.by") == "bob"

    expect draft.recheck(1).json_at("answer.names") == "[]"
    expect draft.merge().status() == 200
    expect ann.get("/plan").text_at("machines.web.host") == "h3"
  })
}

test "a stale question can be withdrawn, and a stale edit rechecked" with scenarios {
  with_server(() => {
    Team { ann, bob, .. } = set_up_full_host()
    draft = open_draft(ann)
    _ = draft.change([move("web", "h3")])
    _ = draft.ask(`{"ask":"machines_on","host":"h1"}`)
    merge_edits(bob, [move("web", "h2"), move("db1", "h2")])
    expect draft.merge().json_at("stale_steps") == "[1,2]"

    expect draft.withdraw(2).status() == 204
    expect draft.room("z", 1).int_at("step") == 3
    expect draft.withdraw(2).status() == 404 and draft.recheck(2).status() == 404

    _ = draft.refresh()
    expect draft.merge().json_at("stale_steps") == "[1]"
    expect draft.recheck(1).text_at("edited.before.host") == "h2"
    expect draft.merge().status() == 200
    expect ann.get("/plan").text_at("machines.web.host") == "h3"
  })
}

test "a rechecked move keeps someone else's resize" with scenarios {
  with_server(() => {
    Team { ann, bob, .. } = set_up_lone_machine()
    draft = open_draft(ann)
    _ = draft.change([move("web", "h2")])
    draft.fall_behind(bob, resize("web", 8192, 4))

    rechecked = draft.recheck(1)
    expect rechecked.json_at("edited.before") == machine_json("h1", 8192, 4)
    expect rechecked.json_at("edited.after") == machine_json("h2", 8192, 4)
    expect draft.merge().int_at("version") == 7
    expect in_plan(ann, "web") == machine_json("h2", 8192, 4)
  })
}

test "a rechecked resize keeps someone else's move" with scenarios {
  with_server(() => {
    Team { ann, bob, .. } = set_up_lone_machine()
    draft = open_draft(ann)
    _ = draft.change([resize("web", 4096, 2)])
    draft.fall_behind(bob, move("web", "h3"))

    _ = draft.recheck(1)
    expect draft.merge().int_at("version") == 7
    expect in_plan(ann, "web") == machine_json("h3", 4096, 2)
  })
}

test "a rechecked move has to fit at the machine's new size" with scenarios {
  with_server(() => {
    Team { ann, bob, .. } = set_up_lone_machine()
    draft = open_draft(ann)
    _ = draft.change([move("web", "small")])
    draft.fall_behind(bob, resize("web", 8192, 4))

    _ = draft.recheck(1)
    refused = draft.merge()
    expect refused.status() == 409 and refused.text_at("error") == "unsafe_plan"
    expect refused.text_at("violation.kind") == "overfilled"
    expect refused.text_at("violation.host") == "small"
    expect refused.json_at("violation.load") == `{"memory_mb":8192,"cpus":4}`

    _ = draft.change([move("web", "h2")])
    expect draft.merge().int_at("version") == 7
    expect in_plan(ann, "web") == machine_json("h2", 8192, 4)
  })
}

test "a rechecked move or resize doesn't bring back a removed machine" with scenarios {
  wanted = each(move("web", "h2"), resize("web", 4096, 2))
  with_server(() => {
    Team { ann, bob, .. } = set_up_lone_machine()
    draft = open_draft(ann)
    _ = draft.change([wanted, add("db", "h1", 1024, 1)])
    draft.fall_behind(bob, remove("web"))

    expect draft.recheck(1).json_at("edited") == `{"name":"web","before":null,"after":null}`
    expect draft.show().int_at("steps.size") == 2
    expect draft.merge().status() == 200
    expect bob.get("/plan").json_at("machines") == `{"db":{"host":"h1","memory_mb":1024,"cpus":1}}`
  })
}

test "the steps after a move see someone else's resize, and are stale too" with scenarios {
  with_server(() => {
    Team { ann, bob, .. } = set_up_lone_machine()
    draft = open_draft(ann)
    _ = draft.change([move("web", "h2")])
    _ = draft.ask(`{"ask":"host","host":"h2"}`)
    _ = draft.change([move("web", "h3")])
    merge_edits(bob, [resize("web", 8192, 4)])

    refused = draft.is_stale_at([1, 2, 3], by: "bob", version: 6)
    expect refused.json_at("explanations.1.was.host.load") == `{"memory_mb":2048,"cpus":2}`
    expect refused.json_at("explanations.1.now.host.load") == `{"memory_mb":8192,"cpus":4}`

    // The cause shows Bob's change as he made it, on h1.
    expect refused.json_at("explanations.1.cause.changes.0.after") == machine_json("h1", 8192, 4)

    _ = draft.refresh()
    _ = draft.recheck(1)
    _ = draft.is_stale_at([2, 3], by: "bob", version: 6)
    for step in [2, 3] { _ = draft.recheck(step) }
    expect draft.merge().int_at("version") == 7
    expect in_plan(ann, "web") == machine_json("h3", 8192, 4)
  })
}

test "a move to where the machine was is still a move, after a restart" with scenarios {
  with_server(() => {
    Team { ann, bob, .. } = set_up_lone_machine()
    draft = open_draft(ann)
    _ = draft.change([move("web", "h1")])
    draft.fall_behind(bob, move("web", "h3"))

    kill()
    start([])
    _ = draft.recheck(1)
    expect draft.merge().int_at("version") == 7
    expect in_plan(ann, "web") == machine_json("h1", 2048, 2)
  })
}

test "an add isn't rechecked over someone else's machine, and can be withdrawn" with scenarios {
  with_server(() => {
    Team { ann, bob, .. } = set_up_maintenance()
    draft = refused_recheck_of_add(ann, bob)
    for step in [2, 1] { expect draft.withdraw(step).status() == 204 }
    _ = draft.change([add("y", "h4", 1024)])
    expect draft.merge().status() == 200
    expect in_plan(ann, "x") == machine_json("h3", 512, 1)
  })
}

test "an add isn't rechecked over a machine that's just the same" with scenarios {
  with_server(() => {
    Team { ann, bob, .. } = set_up_maintenance()
    draft = open_draft(ann)
    _ = draft.change([add("x", "h4", 1024)])
    merge_edits(bob, [add("x", "h4", 1024)])
    _ = draft.refresh()

    refused = draft.recheck(1)
    expect refused.status() == 409 and refused.text_at("error") == "machine_exists"
  })
}

test "an add that couldn't be rechecked merges, once the other machine is gone" with scenarios {
  with_server(() => {
    Team { ann, bob, .. } = set_up_maintenance()
    draft = refused_recheck_of_add(ann, bob)
    merge_edits(bob, [remove("x")])
    expect draft.merge().status() == 200
    expect in_plan(ann, "x") == machine_json("h2", 1024, 1)
  })
}

test "an add is rechecked if its draft has first removed the machine of that name" with scenarios {
  with_server(() => {
    Team { ann, bob, .. } = set_up_maintenance()
    draft = open_draft(ann)
    _ = draft.change([remove("web"), add("web", "h4", 1024)])
    merge_edits(bob, [resize("web", 512, 1)])
    _ = draft.refresh()
    for step in [1, 2] { expect draft.recheck(step).status() == 200 }
    expect draft.merge().status() == 200
    expect in_plan(ann, "web") == machine_json("h4", 1024, 1)
  })
}
