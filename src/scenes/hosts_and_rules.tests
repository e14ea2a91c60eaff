// An administrator's changes to hosts and rules, and the history that lists them.
import json
import server/scenarios { TestClient, anonymous, kill, start }
import ./helpers { Team, log_in, operator, put_host, set_closed, set_up_maintenance, with_server }

fn listed_versions(client: TestClient, query: Str) -> List<Int> {
  page = client.get("/history?{query}")
  expect page.status() == 200 and page.int_at("version") == 6
  json.parse(page.body).at("revisions").items().map(it => it.at("version").int())
}

test "only an administrator sets a host, and it survives a crash" with scenarios {
  with_server(() => {
    root = log_in("root")
    expect put_host(anonymous(), "h1", "a", 8).status() == 401
    expect put_host(operator(root, "ann"), "h1", "a", 8).status() == 403
    expect put_host(root, "h1", "a", 8).int_at("version") == 1

    kill()
    start([])
    expect root.get("/plan").int_at("hosts.h1.memory_mb") == 8
  })
}

test "hosts and rules are set and removed, and the history has each change" with scenarios {
  with_server(() => {
    root = log_in("root")
    _ = put_host(root, "h1", "a", 8)
    _ = put_host(root, "h1", "a", 16)
    expect root.put("/rules/dbs", `{"machines":["db2","db1"]}`).int_at("version") == 3
    expect root.get("/plan").json_at("rules") == `{"dbs":{"machines":["db1","db2"]}}`
    for machines in [`["db1"]`, `["db1","db1"]`, `["db1","DB2"]`] {
      expect root.put("/rules/dbs", "\{\"machines\":{machines}}").status() == 400
    }

    for path in ["/rules/dbs", "/hosts/h1"] {
      expect root.delete(path).status() == 200
      expect root.delete(path).status() == 404
    }

    expect root.get("/plan").body == `{"version":5,"hosts":{},"machines":{},"rules":{}}`
    page = root.get("/history?after=1&limit=2")
    expect page.int_at("revisions.size") == 2 and page.int_at("revisions.0.version") == 2
    expect page.text_at("revisions.0.by") == "root" and page.json_at("revisions.0.undoes") == "null"
    expect page.text_at("revisions.0.changes.0.kind") == "host"
    expect page.int_at("revisions.0.changes.0.before.memory_mb") == 8
    expect page.int_at("revisions.0.changes.0.after.memory_mb") == 16
  })
}

test "a page of the history has 1 to 100 versions, and may start anywhere" with scenarios {
  with_server(() => {
    ann = set_up_maintenance().ann
    for limit in [0, 101] {
      refused = ann.get("/history?limit={limit}")
      expect refused.status() == 400 and refused.text_at("field") == "limit"
    }

    expect listed_versions(ann, "limit=100") == [1, 2, 3, 4, 5, 6]
    for after in [6, 99] { expect listed_versions(ann, "after={after}").is_empty() }
    expect listed_versions(ann, "after=-1&limit=1") == [1]
  })
}

test "a bad name or capacity is refused" with scenarios {
  with_server(() => {
    root = log_in("root")
    for name in ["H1", "-h", "h".repeat(64)] { expect put_host(root, name, "a", 8).status() == 400 }
    expect put_host(root, "h1", "", 8).status() == 400
    expect put_host(root, "h1", "a", -1).status() == 400
    expect put_host(root, "h1", "a", 1_000_000_001).status() == 400
  })
}

test "a bad name for a new host or rule is told what a name may be, once access is checked"
    with scenarios {
  with_server(() => {
    Team { root, ann, .. } = set_up_maintenance()
    refusals = ["H1", "-h", "h".repeat(64)].map(name => put_host(root, name, "a", 8))
      + [root.put("/rules/My%20rule", `{"machines":["a","b"]}`), put_host(root, "H1", "A", 8)]
    for refused in refusals {
      expect refused.status() == 400 and refused.text_at("error") == "bad_request"
      expect refused.text_at("field") == "name"
      expect refused.text_at("message")
        == "name: must be 1 to 63 of a-z, 0-9, '-', '_' and '.', and start with a letter or a digit"
    }

    expect put_host(root, "h1", "A", 8).body == refusals[0].body.replace("name", "rack")
    expect root.get("/plan").int_at("version") == 6
    expect put_host(ann, "H1", "a", 8).status() == 403
    expect put_host(anonymous(), "H1", "a", 8).status() == 401
    for path in ["/hosts/H1", "/rules/R1"] { expect root.delete(path).status() == 404 }
    expect set_closed(root, "H1", true).status() == 404
  })
}

test "a rule and a host may be as large as their limits, and no larger" with scenarios {
  with_server(() => {
    root = set_up_maintenance().root
    [largest_rule, too_long] = [50, 51].map(count => {
      machines = List.filled_by(count, i => "m{i}")
      root.put("/rules/r", json.object().put("machines", machines).finish())
    }) else panic("there are two")

    expect largest_rule.status() == 200
    expect too_long.status() == 400 and too_long.text_at("field") == "machines"

    path = "/hosts/{"h".repeat(63)}"
    expect root.put(path, `{"rack":"a","memory_mb":1000000000,"cpus":1000000}`).status() == 200
    too_many = root.put(path, `{"rack":"a","memory_mb":1000000000,"cpus":1000001}`)
    expect too_many.status() == 400 and too_many.text_at("field") == "cpus"
  })
}
