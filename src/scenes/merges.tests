// Merging a draft, and what a refusal says.
import tasks
import server/scenarios
import ./helpers {
  DraftClient, Team, add, merge_edits, move, open_draft, put_host, resize, set_up_full_host,
  set_up_maintenance, with_server,
}

test "a draft merges past another whose edits left its answers alone" with scenarios {
  with_server(() => {
    Team { ann, bob, .. } = set_up_full_host()
    draft = open_draft(ann)
    expect draft.room("a", 4).json_at("answer.names") == `["h2"]`
    _ = draft.change([move("web", "h2")])
    merge_edits(bob, [add("cache", "h2", 4)])

    expect draft.merge().int_at("version") == 6
    plan = bob.get("/plan")
    expect plan.text_at("machines.web.host") == "h2" and plan.text_at("machines.cache.host") == "h2"
    expect "/drafts/{bob.get("/history?after=5").text_at("revisions.0.draft")}" == draft.path
    expect draft.show().status() == 404 and draft.merge().status() == 404
  })
}

test "a draft that found nothing is refused once there's something, and keeps its edits"
    with scenarios {
  with_server(() => {
    Team { root, ann, .. } = set_up_full_host()
    draft = open_draft(ann)
    expect draft.room("c", 4).json_at("answer.names") == "[]"
    _ = draft.change([move("web", "h3")])
    _ = put_host(root, "h4", "c", 8)

    (steps, plan) = (draft.show().body, ann.get("/plan").body)
    refused = draft.merge()
    expect refused.status() == 409 and refused.json_at("stale_steps") == "[1]"
    expect draft.show().body == steps and ann.get("/plan").body == plan
  })
}

test "neither a merge nor an administrator can make the plan unsafe" with scenarios {
  with_server(() => {
    Team { root, ann, .. } = set_up_full_host()
    expect put_host(root, "h1", "a", 7).text_at("violation.kind") == "overfilled"
    expect root.delete("/hosts/h1").text_at("violation.kind") == "missing_host"
    expect root.put("/rules/r", `{"machines":["db1","web"]}`).text_at("violation.kind")
      == "together"

    draft = open_draft(ann)
    _ = draft.change([add("db2", "h2", 1), add("db3", "h2", 1)])
    _ = root.put("/rules/dbs", `{"machines":["db2","db3"]}`)
    refused = draft.merge()
    expect refused.status() == 409
      and refused.json_at("violation")
        == `{"kind":"together","rule":"dbs","host":"h2","machines":["db2","db3"]}`

    _ = draft.change([move("db3", "h3")])
    expect draft.merge().status() == 200
  })
}

test "a refusal names the question, and the merge that changed its answer" with scenarios {
  with_server(() => {
    Team { root, ann, bob } = set_up_full_host()
    draft = open_draft(ann)
    _ = draft.room("b", 4)
    _ = draft.room("a", 4)
    _ = draft.change([move("web", "h2")])
    merge_edits(bob, [add("log", "h3", 1), add("cache", "h2", 5)])
    merge_edits(root, [add("mail", "h2", 1)])

    refused = draft.merge()
    expect refused.text_at("message") == "The answer at step 2 was changed by bob, in version 5."
    expect refused.json_at("stale_steps") == "[2]"
    expect refused.json_at("explanations.0.question")
      == `{"ask":"hosts_with_room","rack":"a","memory_mb":4,"cpus":0}`
    expect refused.json_at("explanations.0.was.names") == `["h2"]`
    expect refused.json_at("explanations.0.now.names") == "[]"
    expect refused.json_at("explanations.0.cause.undoes") == "null"
    expect refused.int_at("explanations.0.cause.changes.size") == 1
    expect refused.text_at("explanations.0.cause.changes.0.name") == "cache"
  })
}

test "every stale step is listed, and the first 20 are explained" with scenarios {
  with_server(() => {
    Team { ann, bob, .. } = set_up_full_host()
    draft = open_draft(ann)
    for _ in 0..21 { _ = draft.room("a", 8) }
    merge_edits(bob, [move("web", "h2")])

    refused = draft.merge()
    expect refused.int_at("stale_steps.size") == 21 and refused.int_at("explanations.size") == 20
  })
}

test "a machine's hosts change when one that it's separated from moves" with scenarios {
  with_server(() => {
    Team { ann, bob, .. } = set_up_maintenance()
    draft = open_draft(ann)
    _ = draft.hosts_for("db")
    merge_edits(bob, [move("db2", "h3")])
    merge_edits(bob, [add("late", "h4", 1024)])
    draft.is_refused_for("db2", `["h2","h4"]`, version: 7)
  })
}

test "a machine's hosts change when a rule separates it from another" with scenarios {
  with_server(() => {
    Team { root, ann, .. } = set_up_maintenance()
    draft = open_draft(ann)
    _ = draft.hosts_for("db")
    _ = root.put("/rules/logs", `{"machines":["db","log"]}`)
    draft.is_refused_for("logs", `["h4"]`, version: 7)
  })
}

test "a machine's hosts change when it moves" with scenarios {
  with_server(() => {
    Team { ann, bob, .. } = set_up_maintenance()
    draft = open_draft(ann)
    _ = draft.hosts_for("db")
    merge_edits(bob, [move("db", "h4"), resize("log", 1024, 1)])
    draft.is_refused_for("db", `["h1","h3"]`, version: 7)
  })
}

// Each draft alone is fine, and both together would fit, so only the answers keep them apart.
test "of two drafts that each counted on an empty host, one merges" with scenarios {
  with_server(() => {
    Team { ann, bob, .. } = set_up_full_host()
    drafts = [open_draft(ann), open_draft(bob)]
    for i, draft in drafts {
      _ = draft.ask(`{"ask":"machines_on","host":"h2"}`)
      _ = draft.change([add("new{i}", "h2", 1)])
    }

    statuses = simulate(only: [], () => tasks.map_index(2, i => drafts[i].merge().status()))
    expect statuses.has(200) and statuses.has(409)
  })
}

test "whatever fails, a merge is whole, and a draft that isn't merged is kept" with scenarios {
  with_server(() => {
    Team { ann, bob, .. } = set_up_full_host()
    drafts = [ann, bob].map(client => open_draft(client))
    for i, draft in drafts {
      _ = draft.change([add("big{i}", "h2", 5), add("small{i}", "h3", 1)])
    }

    steps = drafts.map(draft => draft.show().body)
    merge_once = drafts.map(draft => DraftClient {
      ..draft,
      client: draft.client.with_header("idempotency-key", "k"),
    })

    first_tries = simulate(() => tasks.map_index(2, i => merge_once[i].merge()))
    plan = ann.get("/plan")
    for i, draft in drafts {
      is_merged = plan.contains("big{i}")
      expect plan.contains("small{i}") == is_merged
      expect is_merged or first_tries[i].end is not :status(200)
      expect if is_merged { draft.show().status() == 404 } else { draft.show().body == steps[i] }
    }

    // Only one fits, and a retry tells each operator whether it was theirs.
    statuses = merge_once.map(draft => draft.merge().status())
    expect statuses.has(200) and statuses.has(409)
    expect ann.get("/plan").int_at("version") == 5
  })
}
