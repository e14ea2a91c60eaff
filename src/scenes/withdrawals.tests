// Withdrawing a step, unless a later one relied on it.
import json
import tasks
import server/scenarios { kill, start }
import ./helpers {
  DraftClient, Team, add, merge_edits, move, open_draft, remove, resize, set_up_hosts, with_server,
}

test "a stale edit can be withdrawn, and never reaches the history" with scenarios {
  with_server(() => {
    Team { ann, bob, .. } = set_up_hosts(2)
    draft = open_draft(ann)
    _ = draft.change([add("web", "h1", 1024), add("db", "h1", 1024)])
    merge_edits(bob, [add("web", "h2", 1024)])
    expect draft.merge().json_at("stale_steps") == "[1]"

    expect DraftClient { ..draft, client: bob }.withdraw(1).status() == 404
    expect draft.withdraw(1).status() == 204 and draft.withdraw(1).status() == 404
    expect draft.merge().int_at("version") == 4

    plan = ann.get("/plan")
    expect plan.text_at("machines.web.host") == "h2" and plan.text_at("machines.db.host") == "h1"
    hers = ann.get("/history?after=3")
    expect hers.int_at("revisions.0.changes.size") == 1
    expect hers.text_at("revisions.0.changes.0.name") == "db"
  })
}

test "an edit is withdrawn only after the steps that relied on it" with scenarios {
  with_server(() => {
    draft = open_draft(set_up_hosts(2).ann)
    _ = draft.change([add("web", "h1", 1024)])
    _ = draft.ask(`{"ask":"machines_on","host":"h1"}`)
    third = draft.ask(`{"ask":"machines_on","host":"h2"}`)
    _ = draft.change([resize("web", 2048, 1)])
    fifth = draft.ask(`{"ask":"hosts_with_room","memory_mb":1024}`)
    draft.refuses_to_withdraw(1, "[2,4]")
    for step in [4, 2, 1] { expect draft.withdraw(step).status() == 204 }

    kill()
    start([])
    expect draft.show().json_at("steps") == "[{third.body},{fifth.body}]"
    expect draft.room("a", 1).int_at("step") == 6
  })
}

test "whether a question relied on an edit is judged at the version that answered it"
    with scenarios {
  with_server(() => {
    Team { ann, bob, .. } = set_up_hosts(2)
    merge_edits(bob, [add("web", "h1", 1024)])
    draft = open_draft(ann)
    _ = draft.change([move("web", "h2")])
    expect draft.ask(`{"ask":"hosts_with_room","memory_mb":8192}`).json_at("answer.names")
      == `["h1"]`
    merge_edits(bob, [remove("web")])
    _ = draft.refresh()
    draft.refuses_to_withdraw(1, "[2]")

    expect draft.recheck(2).json_at("answer.names") == `["h1","h2"]`
    expect draft.withdraw(1).status() == 204 and draft.merge().status() == 200
  })
}

test "a full draft that's unsafe can be mended" with scenarios {
  with_server(() => {
    draft = open_draft(set_up_hosts(2).ann)
    _ = draft.change([add("big", "h1", 9000)] + List.filled_by(999, i => add("m{i}", "h1", 1, 0)))
    expect draft.merge().text_at("error") == "unsafe_plan"
    expect draft.change([move("big", "h2")]).text_at("error") == "too_many_edits"

    expect draft.withdraw(1).status() == 204
    expect draft.change([add("big", "h2", 8192)]).int_at("steps.0.step") == 1001
    expect draft.merge().status() == 200
    expect json.parse(draft.client.get("/plan").body).at("machines").entries().count() == 1_000
  })
}

test "a withdrawal that races a question leaves its answer true" with scenarios {
  with_server(() => {
    draft = open_draft(set_up_hosts(2).ann)
    _ = draft.change([add("web", "h1", 1024)])
    replies = simulate(only: [], () => tasks.map_index(2, i => match i {
      0 => draft.withdraw(1)
      else => draft.ask(`{"ask":"machines_on","host":"h1"}`)
    }))

    saw_web = replies[1].json_at("answer.names") == `["web"]`
    expect replies[0].status() == if saw_web { 409 } else { 204 }
    expect draft.merge().status() == 200
  })
}
