// What the scenes share. A scene runs the real server on a simulated network, disk and clock.
import json
import server/scenarios { Reply, TestClient, anonymous, as_user }
import /src/main

// The server and its members

pub fn with_server(scenario: fn()) {
  scenarios.run(main.main, settings: ["ADMIN_NAME=root", "ADMIN_PASSWORD=root password"], scenario)
}

fn enter(path: Str, name: Str) -> TestClient {
  as_user(name).with_login(anonymous().post(path, "name={name}&password={name}+password", :form))
}

pub fn sign_up(name: Str) -> TestClient { enter("/join", name) }

pub fn log_in(name: Str) -> TestClient { enter("/login", name) }

pub fn try_password(path: Str, name: Str, password: Str) -> Reply {
  anonymous().post(path, json.object().put("name", name).put("password", password).finish())
}

pub fn change_password(client: TestClient, old_password: Str, new_password: Str) -> Reply {
  body = json.object().put("old_password", old_password).put("new_password", new_password)
  client.post("/password", body.finish())
}

pub fn set_role(client: TestClient, name: Str, role: Str) -> Reply {
  client.put("/members/{name}/role", json.object().put("role", role).finish())
}

pub fn operator(root: TestClient, name: Str) -> TestClient {
  client = sign_up(name)
  expect set_role(root, name, "operator").status() == 204
  client
}

// Returns the name and the role of each member who's listed.
pub fn listed_members(client: TestClient) -> List<(Text, Text)> {
  reply = client.get("/members")
  expect reply.status() == 200
  json.parse(reply.body)
    .at("members")
    .items()
    .map(it => (it.at("name").text(), it.at("role").text()))
}

// The plan and its history

pub fn put_host(client: TestClient, name: Str, rack: Str, memory_mb: Int) -> Reply {
  host = json.object().put("rack", rack).put("memory_mb", memory_mb).put("cpus", 8)
  client.put("/hosts/{name}", host.finish())
}

pub fn set_closed(client: TestClient, host: Str, closed: Bool) -> Reply {
  client.put("/hosts/{host}/closed", json.object().put("closed", closed).finish())
}

pub fn undo_version(client: TestClient, version: Int) -> Reply {
  client.post("/history/{version}/undo", "")
}

pub fn history_of(client: TestClient, version: Int) -> Reply {
  client.get("/history?after={version - 1}&limit=1")
}

pub fn machine_json(host: Str, memory_mb: Int, cpus: Int) -> Text {
  json.object().put("host", host).put("memory_mb", memory_mb).put("cpus", cpus).finish()
}

// The history's JSON for a move of a machine that has one CPU.
pub fn move_json(name: Str, from: Str, to: Str, memory_mb: Int) -> Text {
  (before, after) = (machine_json(from, memory_mb, 1), machine_json(to, memory_mb, 1))
  "\{\"kind\":\"machine\",\"name\":\"{name}\",\"before\":{before},\"after\":{after}}"
}

// Edits, as JSON

pub fn add(machine: Str, host: Str, memory_mb: Int, cpus: Int = 1) -> Text {
  named = json.object().put("do", "add").put("machine", machine).put("host", host)
  named.put("memory_mb", memory_mb).put("cpus", cpus).finish()
}

pub fn move(machine: Str, host: Str) -> Text {
  json.object().put("do", "move").put("machine", machine).put("host", host).finish()
}

pub fn resize(machine: Str, memory_mb: Int, cpus: Int) -> Text {
  named = json.object().put("do", "resize").put("machine", machine)
  named.put("memory_mb", memory_mb).put("cpus", cpus).finish()
}

pub fn remove(machine: Str) -> Text {
  json.object().put("do", "remove").put("machine", machine).finish()
}

// Requests about a draft

// One of an operator's drafts.
pub data DraftClient { client: TestClient, path: Text }

pub fn open_draft(client: TestClient) -> DraftClient {
  id = client.post("/drafts", "").text_at("id")
  DraftClient { client, path: "/drafts/{id}" }
}

pub fn DraftClient.show(self) -> Reply { @client.get(@path) }

pub fn DraftClient.ask(self, question: Str) -> Reply { @client.post("{@path}/questions", question) }

pub fn DraftClient.room(self, rack: Str, memory_mb: Int) -> Reply {
  @ask(
    json.object()
      .put("ask", "hosts_with_room")
      .put("rack", rack)
      .put("memory_mb", memory_mb)
      .finish()
  )
}

pub fn DraftClient.hosts_for(self, machine: Str) -> Text {
  question = json.object().put("ask", "hosts_for").put("machine", machine)
  @ask(question.finish()).json_at("answer.names")
}

pub fn DraftClient.change(self, edits: [Text]) -> Reply {
  @client.post("{@path}/edits", "\{\"edits\":[{edits.join(",")}]}")
}

pub fn DraftClient.drain(self, host: Str, rack: Str? = none) -> Reply {
  var body = json.object().put("host", host)
  if rack is some(name) { body = body.put("rack", name) }
  @client.post("{@path}/drain", body.finish())
}

pub fn DraftClient.merge(self) -> Reply { @client.post("{@path}/merge", "") }

pub fn DraftClient.refresh(self) -> Reply { @client.post("{@path}/refresh", "") }

pub fn DraftClient.recheck(self, step: Int) -> Reply {
  @client.post("{@path}/steps/{step}/recheck", "")
}

pub fn DraftClient.withdraw(self, step: Int) -> Reply { @client.delete("{@path}/steps/{step}") }

pub fn merge_edits(client: TestClient, edits: [Text]) {
  draft = open_draft(client)
  expect draft.change(edits).status() == 201 and draft.merge().status() == 200
}

// Checks on a draft

pub fn DraftClient.merged_machine(self, name: Str) -> Text {
  expect @merge().int_at("version") == 7
  @client.get("/plan").json_at("machines.{name}")
}

pub fn DraftClient.refused_for_version_6(self, stale_steps: [Int]) -> Reply {
  refused = @merge()
  expect refused.status() == 409 and refused.text_at("error") == "stale_answer"
  expect refused.json_at("stale_steps") == json.encode(copy stale_steps)
  for i in 0..stale_steps.size {
    expect refused.int_at("explanations.{i}.cause.version") == 6
    expect refused.text_at("explanations.{i}.cause.by") == "bo"
  }

  refused
}

// The draft's one answer has become `now` in version 7, by a change to the machine or rule `name`.
pub fn DraftClient.is_refused_for(self, name: Str, now: Str) {
  refused = @merge()
  expect refused.json_at("explanations.0.now.names") == now
  expect refused.int_at("explanations.0.cause.version") == 7
  expect refused.int_at("explanations.0.cause.changes.size") == 1
  expect refused.text_at("explanations.0.cause.changes.0.name") == name
}

// Bo merges an edit that makes the draft's first step stale, and the draft is refreshed.
pub fn DraftClient.fall_behind(self, bo: TestClient, his_edit: Text) {
  merge_edits(bo, [his_edit])
  _ = @refused_for_version_6([1])
  expect @refresh().int_at("version") == 6
}

pub fn DraftClient.refuses_to_withdraw(self, step: Int, relying: Str) {
  (before, refused) = (@show().body, @withdraw(step))
  expect refused.status() == 409 and refused.text_at("error") == "relied_on"
  expect refused.json_at("steps") == relying and @show().body == before
}

// Plans to start from

pub data Team { root: TestClient, ann: TestClient, bo: TestClient }

// Makes version 4 of a plan in which h1 and h2 are in rack a, and h3 is in rack b. Each has 8 MB,
// and only h1 has machines, which fill it.
pub fn set_up_team() -> Team {
  root = log_in("root")
  for (host, rack) in [("h1", "a"), ("h2", "a"), ("h3", "b")] { _ = put_host(root, host, rack, 8) }
  merge_edits(root, [add("db1", "h1", 4), add("web", "h1", 4)])
  Team { root, ann: operator(root, "ann"), bo: operator(root, "bo") }
}

// Makes version 5 of a plan whose only machine is web, on h1 with 2048 MB and 2 CPUs. Returns a
// draft of Ann's, and Bo.
pub fn set_up_web() -> (DraftClient, TestClient) {
  root = log_in("root")
  for (name, memory_mb) in [("h1", 16384), ("h2", 16384), ("h3", 16384), ("small", 4096)] {
    host = json.object().put("rack", "a").put("memory_mb", memory_mb).put("cpus", 16)
    _ = root.put("/hosts/{name}", host.finish())
  }

  merge_edits(root, [add("web", "h1", 2048, 2)])
  (open_draft(operator(root, "ann")), operator(root, "bo"))
}

// Makes a plan with h1 and h2, each of 8192 MB. Returns Ann and Bob.
pub fn set_up_two_hosts() -> (TestClient, TestClient) {
  root = log_in("root")
  for host in ["h1", "h2"] { _ = put_host(root, host, "a", 8192) }
  (operator(root, "ann"), operator(root, "bob"))
}

// Makes a plan with h1, h2 and h3 in rack a, and h4 in rack b, each of 8192 MB.
pub fn set_up_four_hosts() -> Team {
  root = log_in("root")
  for host in ["h1", "h2", "h3"] { _ = put_host(root, host, "a", 8192) }
  _ = put_host(root, "h4", "b", 8192)
  Team { root, ann: operator(root, "ann"), bo: operator(root, "bo") }
}

// Makes version 6 of that plan, in which h1 has three machines and h4 has none.
pub fn set_up_maintenance() -> Team {
  team = set_up_four_hosts()
  merge_edits(team.bo, [
    add("db", "h1", 4096),
    add("web", "h1", 2048),
    add("cache", "h1", 1024),
    add("db2", "h2", 1024),
    add("log", "h3", 2048),
  ])
  expect team.root.put("/rules/dbs", `{"machines":["db","db2"]}`).int_at("version") == 6
  team
}
