// Taking back a merge.
import tasks
import server/scenarios { Reply, TestClient, anonymous, kill, start }
import ./helpers {
  Team, add, history_of, in_plan, machine_json, merge_edits, move, move_json, open_draft, remove,
  resize, set_closed, set_up_maintenance, sign_up, undo_version, with_server,
}

// The undo gets 409 with that error, and changes neither the plan nor its version.
fn refused_undo(client: TestClient, version: Int, error: Str) -> Reply {
  (plan, refused) = (client.get("/plan").body, undo_version(client, version))
  expect refused.status() == 409 and refused.text_at("error") == error
  expect client.get("/plan").body == plan
  refused
}

test "a drain is undone once its host is reopened" with scenarios {
  with_server(() => {
    Team { root, ann, .. } = set_up_maintenance()
    _ = set_closed(root, "h1", true)
    draft = open_draft(ann)
    expect draft.drain("h1").status() == 201 and draft.merge().int_at("version") == 8
    drain = history_of(ann, 8).json_at("revisions.0")
    expect refused_undo(ann, 8, "unsafe_plan").text_at("violation.kind") == "closed_host"

    _ = set_closed(root, "h1", false)
    undone = undo_version(ann, 8)
    expect undone.status() == 200 and undone.body == `{"version":10}`
    made = history_of(ann, 10)
    expect made.text_at("revisions.0.by") == "ann" and made.json_at("revisions.0.draft") == "null"
    expect made.int_at("revisions.0.undoes") == 8
    moves = [("cache", "h2", 1024), ("web", "h2", 2048), ("db", "h3", 4096)].map(
      ((name, from, memory_mb)) => move_json(name, from, "h1", memory_mb)
    )
    expect made.json_at("revisions.0.changes") == "[{moves.join(",")}]"

    expect history_of(ann, 8).json_at("revisions.0") == drain
    expect history_of(ann, 8).json_at("revisions.0.undoes") == "null"
  })
}

test "anyone's merge is undone past later work, and so is the undo, after a restart"
    with scenarios {
  with_server(() => {
    Team { root, ann, bob } = set_up_maintenance()
    merge_edits(ann, [add("new", "h4", 1024), resize("web", 1024, 2), remove("log")])
    merge_edits(bob, [add("late", "h4", 1024)])
    machines = ann.get("/plan").json_at("machines")

    expect undo_version(bob, 7).int_at("version") == 9
    plan = ann.get("/plan")
    expect not plan.contains(`"new"`) and plan.text_at("machines.late.host") == "h4"
    expect plan.json_at("machines.web") == machine_json("h1", 2048, 1)
    expect plan.json_at("machines.log") == machine_json("h3", 2048, 1)

    kill()
    start([])
    expect undo_version(root, 9).int_at("version") == 10
    expect ann.get("/plan").json_at("machines") == machines
    expect history_of(ann, 9).int_at("revisions.0.undoes") == 7
  })
}

test "an undo has to fit the plan as it is now" with scenarios {
  (his_edit, kind) = each((add("big", "h1", 4096), "overfilled"), (move("db2", "h1"), "together"))
  with_server(() => {
    Team { ann, bob, .. } = set_up_maintenance()
    merge_edits(ann, [remove("db")])
    merge_edits(bob, [his_edit])
    expect refused_undo(ann, 7, "unsafe_plan").text_at("violation.kind") == kind
  })
}

test "an undo doesn't put a machine on a host that's gone" with scenarios {
  with_server(() => {
    Team { root, ann, .. } = set_up_maintenance()
    merge_edits(ann, [move("log", "h4")])
    _ = root.delete("/hosts/h3")
    expect refused_undo(ann, 7, "unsafe_plan").text_at("violation.kind") == "missing_host"
  })
}

test "an undo never overwrites a later change, and names who made it" with scenarios {
  his_edit = each(resize("web", 4096, 2), move("web", "h3"), remove("web"))
  with_server(() => {
    Team { ann, bob, .. } = set_up_maintenance()
    merge_edits(ann, [move("web", "h2"), move("web", "h4"), move("cache", "h4")])
    merge_edits(bob, [add("late", "h4", 1024), his_edit])

    refused = refused_undo(ann, 7, "stale_answer")
    expect refused.json_at("stale_steps") == "[2]"
    expect refused.text_at("message") == "The answer at step 2 was changed by bob, in version 8."
    expect refused.json_at("explanations.0.question") == `{"ask":"machine","machine":"web"}`
    expect refused.json_at("explanations.0.was.machine") == machine_json("h4", 2048, 1)
    expect refused.int_at("explanations.0.cause.changes.size") == 1

    // Once his is undone, hers can be, but only once.
    expect undo_version(ann, 8).status() == 200 and undo_version(ann, 7).int_at("version") == 10
    expect in_plan(ann, "web") == machine_json("h1", 2048, 1)
    expect refused_undo(ann, 7, "stale_answer").int_at("explanations.0.cause.undoes") == 7
  })
}

test "the undo of a remove doesn't replace a new machine of that name" with scenarios {
  with_server(() => {
    Team { ann, bob, .. } = set_up_maintenance()
    merge_edits(ann, [remove("log")])
    merge_edits(bob, [add("log", "h4", 1024)])
    expect refused_undo(ann, 7, "stale_answer").json_at("explanations.0.was") == `{"machine":null}`
  })
}

test "an undo makes just the answers that it changes stale, and is their cause" with scenarios {
  with_server(() => {
    Team { ann, bob, .. } = set_up_maintenance()
    merge_edits(ann, [move("web", "h4")])
    (first, second) = (open_draft(bob), open_draft(bob))
    _ = first.ask(`{"ask":"machines_on","host":"h4"}`)
    _ = second.ask(`{"ask":"machine","machine":"log"}`)
    expect undo_version(ann, 7).int_at("version") == 8

    refused = first.merge()
    expect refused.json_at("stale_steps") == "[1]"
    expect refused.int_at("explanations.0.cause.version") == 8
    expect refused.text_at("explanations.0.cause.by") == "ann"
    expect refused.int_at("explanations.0.cause.undoes") == 7
    expect refused.json_at("explanations.0.cause.changes")
      == "[{move_json("web", "h4", "h1", 2048)}]"
    expect second.merge().status() == 200
  })
}

test "only a merge is undone, even an empty one, and not by a newcomer" with scenarios {
  with_server(() => {
    Team { root, ann, .. } = set_up_maintenance()
    for client in [root, ann] {
      for version in [1, 6] { _ = refused_undo(client, version, "not_a_merge") }
    }

    for version in ["0", "7", "-1", "five", "9".repeat(20)] {
      expect ann.post("/history/{version}/undo", "").status() == 404
    }

    expect undo_version(sign_up("newcomer"), 5).status() == 403
    expect undo_version(anonymous(), 5).status() == 401

    expect open_draft(ann).merge().int_at("version") == 7
    for version in [7, 8] {
      expect undo_version(ann, version).int_at("version") == version + 1
      expect history_of(ann, version + 1).json_at("revisions.0.changes") == "[]"
    }
  })
}

test "an undo needs no room for a draft, and leaves its operator's alone" with scenarios {
  with_server(() => {
    ann = set_up_maintenance().ann
    for _ in 0..20 { _ = open_draft(ann) }
    (drafts, before) = (ann.get("/drafts").body, ann.get("/plan"))
    expect undo_version(ann, 5).int_at("version") == 7

    plan = ann.get("/plan")
    expect plan.json_at("machines") == "\{}"
    for part in ["hosts", "rules"] { expect plan.json_at(part) == before.json_at(part) }
    expect ann.get("/drafts").body == drafts
  })
}

test "of two undos and a merge that edit one machine at once, one is made" with scenarios {
  with_server(() => {
    Team { root, ann, bob } = set_up_maintenance()
    merge_edits(ann, [move("web", "h4")])
    his = open_draft(bob)
    _ = his.change([move("web", "h3")])
    replies = simulate(only: [], () => tasks.map_index(3, i => match i {
      0 => his.merge()
      1 => undo_version(ann, 7)
      else => undo_version(root, 7)
    }))

    expect replies.map(reply => reply.status()).sorted() == [200, 409, 409]
    plan = ann.get("/plan")
    expect plan.int_at("version") == 8
    expect plan.text_at("machines.web.host") == if replies[0].status() == 200 { "h3" } else { "h1" }
  })
}

test "whatever fails, an undo is whole, and a retry makes it just once" with scenarios {
  with_server(() => {
    ann = set_up_maintenance().ann
    (machines, once) =
      (ann.get("/plan").json_at("machines"), ann.with_header("idempotency-key", "k"))
    first_try = simulate(() => undo_version(once, 5))

    plan = ann.get("/plan")
    is_undone = plan.int_at("version") == 7
    expect plan.json_at("machines") == if is_undone { "\{}" } else { machines }
    expect is_undone or first_try.end is not :status(200)
    expect undo_version(once, 5).int_at("version") == 7 and ann.get("/plan").int_at("version") == 7
  })
}
