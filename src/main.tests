// These scenes are about the whole server: that no route breaks a rule, or gives a draft away.
// Those about one subject are in scenes/, as are the helpers that they all share.
import json
import tasks
import server/access_test { Customer }
import server/request_search
import server/scenarios { TestClient, anonymous, stored_rows }
import server/two_worlds
import ./scenes/helpers {
  DraftClient, Team, add, change_password, log_in, merge_edits, move, open_draft, operator,
  put_host, remove, resize, set_closed, set_up_full_host, undo_version, with_server,
}

// Each operator is a customer here, with a draft that's private, and a plan that's shared. The
// set-up sends each request that the two tests below couldn't make up.
fn set_up_customer(name: Str) -> Customer {
  root = log_in("root")
  _ = change_password(operator(root, name), "{name} password", "{name} password")
  (owner, spare) = (log_in(name), log_in(name))
  for host in ["h1", "h2", "spare"] { _ = put_host(root, host, "a", 8) }
  _ = root.put("/rules/dbs", `{"machines":["db1","db2"]}`)
  _ = set_closed(root, "spare", true)

  draft = open_draft(owner)
  _ = draft.ask(json.object().put("ask", "machine").put("machine", "{name}-secret").finish())
  _ = draft.room("a", 4)
  _ = draft.change([add("db1", "h1", 4), add("db2", "h2", 4), move("db1", "spare")])
  _ = draft.change([resize("db2", 2, 1), remove("db2")])
  _ = draft.recheck(1)
  _ = draft.drain("spare")

  merge_edits(owner, [])
  _ = undo_version(owner, owner.get("/plan").int_at("version"))
  Customer {
    people: [owner],
    staff: [root],
    staff_only: ["/hosts/*", "/rules/*", "/members", "/members/*"],
    leavers: [(spare, spare.new_request("POST", "/logout", ""))],
  }
}

// Bob and the administrator work on the machines and the host that Ann's draft is about.
fn work_beside(draft: DraftClient, root: TestClient) {
  expect root.delete("/hosts/h2").status() == 200 and put_host(root, "h2", "a", 8).status() == 200
  _ = draft.room("a", 8)
  _ = draft.ask(`{"ask":"machine","machine":"secret"}`)
  expect draft.change([add("secret", "h2", 8), move("web", "h3")]).status() == 201
  _ = put_host(root, "h4", "a", 8)
  expect draft.merge().text_at("error") == "stale_answer"
  _ = draft.refresh()
  expect draft.recheck(1).status() == 200 and draft.withdraw(2).status() == 204
  merged = draft.merge().int_at("version")
  expect undo_version(root, 4).text_at("error") == "stale_answer"
  expect undo_version(root, merged).status() == 200
  expect undo_version(draft.client, merged + 1).status() == 200
  _ = open_draft(draft.client).room("a", 1)
  _ = set_closed(root, "h1", true)
  expect open_draft(draft.client).drain("h1").status() == 201
  for client in [draft.client, root] {
    expect change_password(client, "ann password", "a new secret").status() == 403
  }
}

test "the health check needs no token" with scenarios {
  with_server(() => { expect anonymous().get("/healthz").status() == 200 })
}

test "each route keeps operators' drafts apart" with scenarios {
  set_time_limit(5m)
  access_test.run(with_server, set_up_customer, [
    :shared_reply("GET /plan"),
    :shared_reply("GET /history"),
    :shared_input("POST /history/:version/undo", "version"),
  ])
}

test "no sequence of requests breaks a rule" (seed: request_search.Seed) with scenarios {
  set_time_limit(5m)
  request_search.run(with_server, seed, set_up_customer)
}

test "nobody else sees or discards a draft, even an administrator" with scenarios {
  with_server(() => {
    root = log_in("root")
    draft = open_draft(operator(root, "ann"))
    _ = draft.room("a", 1)
    expect root.get("/drafts").int_at("drafts.size") == 0
    expect root.get(draft.path).status() == 404 and root.delete(draft.path).status() == 404

    expect draft.client.get("/drafts").int_at("drafts.size") == 1
    expect draft.client.delete(draft.path).status() == 204
    expect draft.show().status() == 404 and stored_rows("steps").is_empty()
  })
}

test "nobody else can tell that Ann has a draft" with scenarios {
  set_time_limit(5m)
  two_worlds.run(with_server, worlds => {
    Team { root, ann, bob } = set_up_full_host()
    _ = worlds.secretly(owner: ann, outsiders: [bob, root, anonymous()], () => {
      draft = open_draft(ann)
      _ = draft.room("a", 8)
      draft.change([add("secret", "h2", 8), move("web", "h2")])
    })

    work_beside(open_draft(bob), root)
  })
}

test "nobody else can tell what Ann's draft asks or edits, or that it was refused" with scenarios {
  set_time_limit(5m)
  two_worlds.run(with_server, worlds => {
    Team { root, ann, bob } = set_up_full_host()
    (hers, his) = (open_draft(ann), open_draft(bob))
    _ = worlds.secretly_either(
      owner: ann,
      outsiders: [bob, root, anonymous()],
      () => hers.ask(`{"ask":"machines_on","host":"h2"}`),
      () => {
        _ = hers.change([add("secret", "h2", 9), move("web", "h2")])
        hers.merge()
      },
    )

    work_beside(his, root)
  })
}

// The two worlds above never open drafts at the same moment, so they can't see this.
test "a draft's id doesn't count the drafts that others opened in that millisecond" with scenarios {
  with_server(() => {
    Team { root, ann, bob } = set_up_full_host()
    opened = tasks.map_index(6, i => [root, ann, bob][i % 3].post("/drafts", ""))
    expect Set.of(opened.map(reply => reply.text_at("id"))).size == 6

    starts = opened.map(reply => (reply.text_at("opened_at"), Text(reply.text_at("id")[..14])))
    times = Set.of(starts.map(start => start.0))
    expect times.size < 6 and Set.of(starts).size == times.size
  })
}
