// Closing a host, and what that does to answers and merges.
import tasks
import server/scenarios { kill, start }
import ./helpers {
  Team, add, merge_edits, move, open_draft, put_host, resize, set_closed, set_up_hosts,
  set_up_maintenance, with_server,
}

test "only an administrator closes a host, and it stays closed until they reopen it"
    with scenarios {
  with_server(() => {
    Team { root, ann, .. } = set_up_maintenance()
    expect ann.get("/plan").json_at("hosts.h1.closed") == "false"
    expect set_closed(ann, "h1", true).status() == 403
    expect set_closed(root, "h9", true).status() == 404
    for body in ["\{}", `{"closed":null}`, `{"closed":"true"}`] {
      expect root.put("/hosts/h1/closed", body).status() == 400
    }

    expect set_closed(root, "h1", true).int_at("version") == 7
    closing = ann.get("/history?after=6")
    expect closing.text_at("revisions.0.by") == "root"
    expect closing.json_at("revisions.0.changes.0.before.closed") == "false"
    expect closing.json_at("revisions.0.changes.0.after")
      == `{"rack":"a","closed":true,"memory_mb":8192,"cpus":8}`

    expect put_host(root, "h1", "a", 1).json_at("violation.capacity.closed") == "true"
    expect put_host(root, "h1", "a", 16384).status() == 200
    reopening = `{"rack":"a","closed":false,"memory_mb":8192,"cpus":8}`
    expect root.put("/hosts/h1", reopening).status() == 400
    expect open_draft(ann).room("a", 1).json_at("answer.names") == `["h2","h3"]`

    expect set_closed(root, "h1", false).int_at("version") == 9
    expect open_draft(ann).room("a", 1).json_at("answer.names") == `["h1","h2","h3"]`
  })
}

test "a closed host that's removed and added again is open" with scenarios {
  with_server(() => {
    root = set_up_hosts(4).root
    expect set_closed(root, "h4", true).status() == 200 and root.delete("/hosts/h4").status() == 200
    _ = put_host(root, "h4", "b", 8192)
    expect root.get("/plan").json_at("hosts.h4.closed") == "false"
  })
}

test "a closed host takes no machine, even from an older draft, but keeps its own" with scenarios {
  with_server(() => {
    Team { root, ann, bob } = set_up_maintenance()
    his = open_draft(bob)
    _ = his.change([add("late", "h1", 1024)])
    _ = set_closed(root, "h1", true)
    _ = put_host(root, "h1", "a", 16384)

    kill()
    start([])
    expect bob.get("/plan").json_at("hosts.h1")
      == `{"rack":"a","closed":true,"memory_mb":16384,"cpus":8}`
    refused = his.merge()
    expect refused.status() == 409 and refused.text_at("error") == "unsafe_plan"
    expect refused.json_at("violation") == `{"kind":"closed_host","machine":"late","host":"h1"}`

    merge_edits(ann, [move("web", "h2"), move("web", "h1"), resize("cache", 2048, 1)])
    expect set_closed(ann, "h1", false).status() == 403
    _ = set_closed(root, "h1", false)
    expect his.merge().status() == 200
  })
}

test "a merge that races the closing of its host is accepted only if it comes first"
    with scenarios {
  with_server(() => {
    Team { root, ann, .. } = set_up_maintenance()
    draft = open_draft(ann)
    _ = draft.change([move("web", "h4")])
    replies = simulate(only: [], () => tasks.map_index(2, i => match i {
      0 => set_closed(root, "h4", true)
      else => draft.merge()
    }))

    closed_first = replies[0].int_at("version") == 7
    expect replies[1].status() == if closed_first { 409 } else { 200 }
    expect ann.get("/plan").text_at("machines.web.host") == if closed_first { "h1" } else { "h4" }
  })
}

test "closing a host makes answers stale, as does adding a machine that had no hosts"
    with scenarios {
  with_server(() => {
    Team { root, ann, bob } = set_up_maintenance()
    draft = open_draft(ann)
    expect draft.hosts_for("db") == `["h3","h4"]`
    expect draft.room("a", 4096).json_at("answer.names") == `["h2","h3"]`
    _ = draft.ask(`{"ask":"host","host":"h3"}`)
    expect draft.hosts_for("ghost") == "[]"

    _ = set_closed(root, "h3", true)
    when_closed = draft.merge()
    expect when_closed.json_at("stale_steps") == "[1,2,3]"
    for i in 0..3 {
      expect when_closed.int_at("explanations.{i}.cause.version") == 7
    }

    _ = set_closed(root, "h3", false)
    merge_edits(bob, [add("ghost", "h4", 1024)])
    kill()
    start([])
    with_ghost = draft.merge()
    expect with_ghost.json_at("stale_steps") == "[4]"
    expect with_ghost.json_at("explanations.0.now.names") == `["h1","h2","h3"]`
  })
}
