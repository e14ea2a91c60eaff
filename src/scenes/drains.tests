// Moving every machine off a host.
import json
import server/scenarios { Reply }
import ./helpers {
  DraftClient, Team, add, merge_edits, move, open_draft, put_host, set_closed, set_up_hosts,
  set_up_maintenance, with_server,
}

// Returns a line for each step that a drain made.
fn drained(reply: Reply) -> List<Text> {
  expect reply.status() == 201
  json.parse(reply.body).at("steps").items().map(step => {
    (number, edited) = (step.at("step").int(), step.at("edited"))
    name =
      edited.at("name").opt_text() else return "{number} {step.at("answer").at("names").json()}"
    "{number} {name} to {edited.at("after").at("host").text()}"
  })
}

test "a host is closed, drained and removed" with scenarios {
  with_server(() => {
    Team { root, ann, .. } = set_up_maintenance()
    _ = set_closed(root, "h1", true)
    draft = open_draft(ann)
    reply = draft.drain("h1")
    expect drained(reply)
      == [`1 ["cache","db","web"]`, "2 db to h3", "3 web to h2", "4 cache to h2"]
    expect reply.json_at("steps.0.question") == `{"ask":"machines_on","host":"h1"}`
    expect draft.show().json_at("steps") == reply.json_at("steps")
    expect drained(open_draft(ann).drain("h1", "b"))
      == [`1 ["cache","db","web"]`, `2 ["h4"]`, "3 db to h4", "4 web to h4", "5 cache to h4"]

    expect draft.merge().status() == 200 and root.delete("/hosts/h1").status() == 200
  })
}

test "a drain names all that found no room in its snapshot, and changes nothing" with scenarios {
  with_server(() => {
    Team { root, ann, .. } = set_up_maintenance()
    for host in ["h3", "h4"] { _ = set_closed(root, host, true) }

    // Web and cache share a host, so they can't be separated.
    expect root.put("/rules/r", `{"machines":["web","cache"]}`).text_at("violation.kind")
      == "together"
    expect open_draft(ann).drain("h1").json_at("machines") == `["db"]`
    expect root.put("/rules/r", `{"machines":["db2","cache"]}`).status() == 200

    draft = open_draft(ann)
    refused = draft.drain("h1")
    expect refused.status() == 409 and refused.text_at("error") == "no_room"
    expect refused.json_at("machines") == `["cache","db"]` and draft.show().json_at("steps") == "[]"

    _ = set_closed(root, "h4", false)
    expect draft.drain("h1").body == refused.body
    _ = draft.refresh()
    expect drained(draft.drain("h1"))
      == [`1 ["cache","db","web"]`, "2 db to h4", "3 web to h2", "4 cache to h4"]
  })
}

test "a drain parts separated machines that its draft had put together" with scenarios {
  with_server(() => {
    draft = open_draft(set_up_maintenance().ann)
    _ = draft.change([move("db2", "h1"), move("web", "h3")])
    expect draft.drain("h1", "b").json_at("machines") == `["db2"]`
    expect draft.drain("h1").status() == 201 and draft.merge().status() == 200
  })
}

test "a drain breaks ties by CPUs and names, and makes ordinary steps" with scenarios {
  with_server(() => {
    Team { root, ann, bob } = set_up_hosts(4)
    merge_edits(root, [add("y", "h1", 1024), add("x", "h1", 1024), add("z", "h1", 1024, 2)])
    (hers, his) = (open_draft(ann), open_draft(bob))
    expect drained(hers.drain("h1")) == [`1 ["x","y","z"]`, "2 z to h2", "3 x to h3", "4 y to h2"]
    expect drained(hers.drain("h4")) == ["5 []"]
    unknown = hers.drain("h9")
    expect unknown.status() == 409 and unknown.text_at("error") == "unknown_host"
    expect DraftClient { ..hers, client: bob }.drain("h1").status() == 404

    _ = his.change(List.filled_by(998, i => add("m{i}", "h4", 1024)))
    expect his.drain("h1").text_at("error") == "too_many_edits"
    expect his.show().int_at("steps.size") == 998

    expect hers.withdraw(3).status() == 204 and hers.merge().status() == 200
    expect ann.get("/plan").text_at("machines.x.host") == "h1"
  })
}

test "a drain is refused for its host, then for a quota, and then for room" with scenarios {
  with_server(() => {
    draft = open_draft(set_up_maintenance().ann)
    _ = draft.change(List.filled(997, move("log", "h3")))
    expect draft.drain("h1", "z").text_at("error") == "no_room"
    _ = draft.change([move("log", "h3")])
    expect draft.drain("h1", "z").text_at("error") == "too_many_edits"
    for _ in 0..200 { expect draft.drain("h4").status() == 201 }
    expect draft.drain("h1", "z").text_at("error") == "too_many_questions"
    expect draft.drain("h9", "z").text_at("error") == "unknown_host"
  })
}

test "a drain is stale once its host has another machine, and can be finished" with scenarios {
  with_server(() => {
    Team { ann, bob, .. } = set_up_maintenance()
    draft = open_draft(ann)
    _ = draft.drain("h1")
    merge_edits(bob, [add("late", "h1", 1024)])
    expect draft.merge().json_at("stale_steps") == "[1]"

    _ = draft.refresh()
    _ = draft.recheck(1)
    expect drained(draft.drain("h1")) == [`5 ["late"]`, "6 late to h2"]
    expect draft.merge().status() == 200
  })
}

test "work on a drain's destination matters only if the merge would be unsafe" with scenarios {
  (host, memory_mb) = each(("h2", 1024), ("h3", 4096))
  with_server(() => {
    Team { ann, bob, .. } = set_up_maintenance()
    draft = open_draft(ann)
    _ = draft.drain("h1")
    merge_edits(bob, [add("late", host, memory_mb)])
    merged = draft.merge()
    expect if host == "h2" {
      merged.status() == 200
    } else {
      merged.text_at("violation.kind") == "overfilled"
    }
  })
}

test "a drain into a rack is refused once its destination leaves that rack" with scenarios {
  with_server(() => {
    Team { root, ann, .. } = set_up_maintenance()
    draft = open_draft(ann)
    reply = draft.drain("h1", "b")
    expect put_host(root, "h4", "c", 8192).int_at("version") == 7

    refused = draft.merge()
    expect refused.status() == 409 and refused.json_at("stale_steps") == "[2]"
    expect refused.json_at("explanations.0.was.names") == `["h4"]`
    expect refused.json_at("explanations.0.now.names") == "[]"
    expect refused.text_at("message") == "The answer at step 2 was changed by root, in version 7."
    expect reply.json_at("steps.1.question")
      == `{"ask":"hosts_with_room","rack":"b","memory_mb":0,"cpus":0}`
  })
}

test "a drain into its host's own rack is stale once that host is closed" with scenarios {
  with_server(() => {
    Team { root, ann, .. } = set_up_maintenance()
    draft = open_draft(ann)
    expect drained(draft.drain("h1", "a"))[1..]
      == [`2 ["h1","h2","h3"]`, "3 db to h3", "4 web to h2", "5 cache to h2"]
    expect set_closed(root, "h1", true).int_at("version") == 7

    refused = draft.is_stale_at([2], by: "root", version: 7)
    expect refused.json_at("explanations.0.now.names") == `["h2","h3"]`

    _ = draft.refresh()
    _ = draft.recheck(2)
    expect draft.merge().int_at("version") == 8
  })
}

test "a drain into a rack merges past other work there" with scenarios {
  with_server(() => {
    Team { ann, bob, .. } = set_up_maintenance()
    draft = open_draft(ann)
    _ = draft.drain("h1", "b")
    merge_edits(bob, [add("late", "h4", 1024)])
    expect draft.merge().status() == 200
  })
}

test "a drain into a rack asks two questions, even of an empty host" with scenarios {
  with_server(() => {
    draft = open_draft(set_up_maintenance().ann)
    expect drained(draft.drain("h4", "a")) == ["1 []", `2 ["h1","h2","h3"]`]

    for _ in 2..199 { _ = draft.room("a", 1) }
    before = draft.show().body
    expect draft.drain("h1", "b").text_at("error") == "too_many_questions"
    expect draft.show().body == before and draft.drain("h1").int_at("steps.size") == 4
  })
}
