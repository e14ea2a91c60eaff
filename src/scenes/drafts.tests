// Opening a draft, and asking and editing in it.
import json
import server/scenarios { kill, start }
import ./helpers {
  DraftClient, add, log_in, move, open_draft, operator, put_host, set_up_maintenance, with_server,
}

test "a draft answers from its snapshot, and remembers what it was asked" with scenarios {
  with_server(() => {
    root = log_in("root")
    _ = put_host(root, "h1", "a", 8)
    draft = open_draft(operator(root, "ann"))
    _ = put_host(root, "h1", "a", 2)
    _ = put_host(root, "h2", "a", 8)
    expect draft.room("a", 8).json_at("answer") == `{"names":["h1"]}`
    expect draft.ask(`{"ask":"host","host":"h2"}`).json_at("answer") == `{"host":null}`
    expect draft.ask(`{"ask":"hosts_with_room","memory":8}`).status() == 400

    kill()
    start([])
    shown = draft.show()
    expect shown.int_at("version") == 1 and shown.int_at("steps.size") == 2
    expect shown.json_at("steps.1")
      == `{"step":2,"version":1,"question":{"ask":"host","host":"h2"},"answer":{"host":null}}`
  })
}

test "edits show only in their own draft, and a batch is made whole or not at all" with scenarios {
  with_server(() => {
    root = log_in("root")
    for host in ["h1", "h2"] { _ = put_host(root, host, "a", 8) }
    (draft, other) = (open_draft(root), open_draft(root))
    expect draft.change([add("web", "h1", 6), move("web", "h2")]).int_at("steps.size") == 2
    expect draft.room("a", 4).json_at("answer.names") == `["h1"]`
    expect other.room("a", 4).json_at("answer.names") == `["h1","h2"]`
    expect root.get("/plan").json_at("machines") == "\{}"

    refused = draft.change([move("web", "h1"), move("web", "h9")])
    expect refused.text_at("error") == "unknown_host" and refused.contains("edits[1]")
    expect draft.show().int_at("steps.size") == 3

    expect draft.change(List.filled(999, move("web", "h1"))).text_at("error") == "too_many_edits"
    expect draft.change(List.filled(998, move("web", "h1"))).status() == 201
  })
}

test "a list of edits may be empty, and a refused one names its mistake and uses no step's number"
    with scenarios {
  with_server(() => {
    draft = open_draft(set_up_maintenance().ann)
    empty = draft.change([])
    expect empty.status() == 201 and empty.json_at("steps") == "[]"

    add_x = add("x", "h4", 1024)
    for (mistake, error) in [
      (add("db", "h9", 1024), "machine_exists"),
      (move("ghost", "h9"), "unknown_machine"),
      (add_x, "machine_exists"),
    ] {
      refused = draft.change([add_x, mistake])
      expect refused.status() == 409 and refused.text_at("error") == error
      expect refused.text_at("message").contains("edits[1]")
    }

    added = draft.change([add_x])
    expect added.status() == 201 and added.int_at("steps.0.step") == 1
  })
}

test "a question that's retried with its key is asked just once, even after a restart"
    with scenarios {
  with_server(() => {
    draft = open_draft(set_up_maintenance().ann)
    keyed = DraftClient { ..draft, client: draft.client.with_header("idempotency-key", "k1") }
    first = keyed.ask(`{"ask":"machines_on","host":"h1"}`)

    kill()
    start([])
    again = keyed.ask(`{"ask":"machines_on","host":"h1"}`)
    expect again.status() == 201 and again.body == first.body
    expect draft.show().int_at("steps.size") == 1

    other = keyed.ask(`{"ask":"machines_on","host":"h2"}`)
    expect other.status() == 409 and other.text_at("error") == "key_reused"
  })
}

test "a retry whose reply was over 1 MiB is told that it's already done" with scenarios {
  set_time_limit(120s)
  with_server(() => {
    root = log_in("root")
    for rule in 0..330 {
      machines = List.filled_by(49, i => (rule * 49 + i).zero_pad(63)) + ["db"]
      _ = root.put("/rules/r{rule}", json.object().put("machines", machines).finish())
    }

    draft = open_draft(root)
    keyed = DraftClient { ..draft, client: root.with_header("idempotency-key", "k1") }
    question = `{"ask":"separated_from","machine":"db"}`
    expect keyed.ask(question).body.size > 1 << 20
    again = keyed.ask(question)
    expect again.status() == 409 and again.text_at("error") == "already_done"
    expect draft.show().int_at("steps.size") == 1
  })
}

test "drafts are listed in the order that they were opened" with scenarios {
  with_server(() => {
    root = log_in("root")
    paths = List.filled_by(8, _ => open_draft(root).path)
    listed = root.get("/drafts")
    expect List.filled_by(8, i => "/drafts/{listed.text_at("drafts.{i}.id")}") == paths
  })
}

test "drafts and questions have quotas" with scenarios {
  with_server(() => {
    ann = operator(log_in("root"), "ann")
    drafts = List.filled_by(20, _ => open_draft(ann))
    expect ann.post("/drafts", "").text_at("error") == "too_many_drafts"
    for _ in 0..200 { expect drafts[0].room("a", 1).status() == 201 }
    expect drafts[0].room("a", 1).text_at("error") == "too_many_questions"
  })
}
