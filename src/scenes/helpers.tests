// What the scenes share. A scene runs the real server on a simulated network, disk and clock.
import json
import server/scenarios { Reply, TestClient, anonymous, as_user }
import /src/main

// The server and its members

pub fn with_server(scenario: fn()) {
  scenarios.run(main.main, settings: ["ADMIN_NAME=root", "ADMIN_PASSWORD=root password"], scenario)
}

fn enter(path: Str, name: Str) -> TestClient {
  as_user(name).with_login(anonymous().post(path, "name={name}&password={name}+password", :form))
}

pub fn sign_up(name: Str) -> TestClient { enter("/join", name) }

pub fn log_in(name: Str) -> TestClient { enter("/login", name) }

pub fn try_password(path: Str, name: Str, password: Str) -> Reply {
  anonymous().post(path, json.object().put("name", name).put("password", password).finish())
}

pub fn change_password(client: TestClient, old_password: Str, new_password: Str) -> Reply {
  body = json.object().put("old_password", old_password).put("new_password", new_password)
  client.post("/password", body.finish())
}

pub fn set_role(client: TestClient, name: Str, role: Str) -> Reply {
  client.put("/members/{name}/role", json.object().put("role", role).finish())
}

pub fn operator(root: TestClient, name: Str) -> TestClient {
  client = sign_up(name)
  expect set_role(root, name, "operator").status() == 204
  client
}

// Returns the name and the role of each member who's listed.
pub fn listed_members(client: TestClient) -> List<(Text, Text)> {
  reply = client.get("/members")
  expect reply.status() == 200
  json.parse(reply.body)
    .at("members")
    .items()
    .map(it => (it.at("name").text(), it.at("role").text()))
}

// The plan and its history

pub fn put_host(client: TestClient, name: Str, rack: Str, memory_mb: Int) -> Reply {
  host = json.object().put("rack", rack).put("memory_mb", memory_mb).put("cpus", 8)
  client.put("/hosts/{name}", host.finish())
}

pub fn set_closed(client: TestClient, host: Str, closed: Bool) -> Reply {
  client.put("/hosts/{host}/closed", json.object().put("closed", closed).finish())
}

pub fn undo_version(client: TestClient, version: Int) -> Reply {
  client.post("/history/{version}/undo", "")
}

pub fn history_of(client: TestClient, version: Int) -> Reply {
  client.get("/history?after={version - 1}&limit=1")
}

// Returns the machine's JSON in the merged plan.
pub fn in_plan(client: TestClient, machine: Str) -> Text {
  client.get("/plan").json_at("machines.{machine}")
}

pub fn machine_json(host: Str, memory_mb: Int, cpus: Int) -> Text {
  json.object().put("host", host).put("memory_mb", memory_mb).put("cpus", cpus).finish()
}

// The history's JSON for a move of a machine that has one CPU.
pub fn move_json(name: Str, from: Str, to: Str, memory_mb: Int) -> Text {
  (before, after) = (machine_json(from, memory_mb, 1), machine_json(to, memory_mb, 1))
  "\{\"kind\":\"machine\",\"name\":\"{name}\",\"before\":{before},\"after\":{after}}"
}

// Edits, as JSON

pub fn add(machine: Str, host: Str, memory_mb: Int, cpus: Int = 1) -> Text {
  named = json.object().put("do", "add").put("machine", machine).put("host", host)
  named.put("memory_mb", memory_mb).put("cpus", cpus).finish()
}

pub fn move(machine: Str, host: Str) -> Text {
  json.object().put("do", "move").put("machine", machine).put("host", host).finish()
}

pub fn resize(machine: Str, memory_mb: Int, cpus: Int) -> Text {
  named = json.object().put("do", "resize").put("machine", machine)
  named.put("memory_mb", memory_mb).put("cpus", cpus).finish()
}

pub fn remove(machine: Str) -> Text {
  json.object().put("do", "remove").put("machine", machine).finish()
}

// Requests about a draft

// One of an operator's drafts.
pub data DraftClient { client: TestClient, path: Text }

pub fn open_draft(client: TestClient) -> DraftClient {
  id = client.post("/drafts", "").text_at("id")
  DraftClient { client, path: "/drafts/{id}" }
}

pub fn DraftClient.show(self) -> Reply { @client.get(@path) }

pub fn DraftClient.ask(self, question: Str) -> Reply { @client.post("{@path}/questions", question) }

pub fn DraftClient.room(self, rack: Str, memory_mb: Int) -> Reply {
  @ask(
    json.object()
      .put("ask", "hosts_with_room")
      .put("rack", rack)
      .put("memory_mb", memory_mb)
      .finish()
  )
}

pub fn DraftClient.hosts_for(self, machine: Str) -> Text {
  question = json.object().put("ask", "hosts_for").put("machine", machine)
  @ask(question.finish()).json_at("answer.names")
}

pub fn DraftClient.change(self, edits: [Text]) -> Reply {
  @client.post("{@path}/edits", "\{\"edits\":[{edits.join(",")}]}")
}

pub fn DraftClient.drain(self, host: Str, rack: Str? = none) -> Reply {
  var body = json.object().put("host", host)
  if rack is some(name) { body = body.put("rack", name) }
  @client.post("{@path}/drain", body.finish())
}

pub fn DraftClient.merge(self) -> Reply { @client.post("{@path}/merge", "") }

pub fn DraftClient.refresh(self) -> Reply { @client.post("{@path}/refresh", "") }

pub fn DraftClient.recheck(self, step: Int) -> Reply {
  @client.post("{@path}/steps/{step}/recheck", "")
}

pub fn DraftClient.withdraw(self, step: Int) -> Reply { @client.delete("{@path}/steps/{step}") }

pub fn merge_edits(client: TestClient, edits: [Text]) {
  draft = open_draft(client)
  expect draft.change(edits).status() == 201 and draft.merge().status() == 200
}

// Checks on a draft

// The merge is refused for just those steps, which that member made stale in that version.
pub fn DraftClient.is_stale_at(self, stale_steps: [Int], by: Str, version: Int) -> Reply {
  refused = @merge()
  expect refused.status() == 409 and refused.text_at("error") == "stale_answer"
  expect refused.json_at("stale_steps") == json.encode(copy stale_steps)
  for i in 0..stale_steps.size {
    expect refused.int_at("explanations.{i}.cause.version") == version
    expect refused.text_at("explanations.{i}.cause.by") == by
  }

  refused
}

// The first stale answer has become `now` in that version, by a change to that machine or rule.
pub fn DraftClient.is_refused_for(self, name: Str, now: Str, version: Int) {
  refused = @merge()
  expect refused.json_at("explanations.0.now.names") == now
  expect refused.int_at("explanations.0.cause.version") == version
  expect refused.int_at("explanations.0.cause.changes.size") == 1
  expect refused.text_at("explanations.0.cause.changes.0.name") == name
}

// Bob merges an edit that makes the draft's first step stale, and the draft is refreshed.
pub fn DraftClient.fall_behind(self, bob: TestClient, his_edit: Text) {
  his_version = bob.get("/plan").int_at("version") + 1
  merge_edits(bob, [his_edit])
  _ = @is_stale_at([1], by: "bob", version: his_version)
  expect @refresh().int_at("version") == his_version
}

pub fn DraftClient.refuses_to_withdraw(self, step: Int, relying: Str) {
  (before, refused) = (@show().body, @withdraw(step))
  expect refused.status() == 409 and refused.text_at("error") == "relied_on"
  expect refused.json_at("steps") == relying and @show().body == before
}

// Plans to start from

pub data Team { root: TestClient, ann: TestClient, bob: TestClient }

// Adds the operators, and then each host as a version, from its name, rack and memory.
pub fn set_up(hosts: [(Str, Str, Int)]) -> Team {
  root = log_in("root")
  team = Team { root, ann: operator(root, "ann"), bob: operator(root, "bob") }
  for (name, rack, memory_mb) in hosts {
    expect put_host(root, name, rack, memory_mb).status() == 200
  }

  team
}

// Makes version 4 of a plan whose hosts have 8 MB each. Only h1 has machines, which fill it.
pub fn set_up_full_host() -> Team {
  team = set_up([("h1", "a", 8), ("h2", "a", 8), ("h3", "b", 8)])
  merge_edits(team.root, [add("db1", "h1", 4), add("web", "h1", 4)])
  team
}

// Makes a plan with the first few of these hosts, and no machines.
pub fn set_up_hosts(count: Size) -> Team {
  hosts = [("h1", "a", 8192), ("h2", "a", 8192), ("h3", "a", 8192), ("h4", "b", 8192)]
  set_up(hosts[..count])
}

// Makes version 6 of a plan with all four, in which h1 has three machines and h4 has none.
pub fn set_up_maintenance() -> Team {
  team = set_up_hosts(4)
  merge_edits(team.bob, [
    add("db", "h1", 4096),
    add("web", "h1", 2048),
    add("cache", "h1", 1024),
    add("db2", "h2", 1024),
    add("log", "h3", 2048),
  ])
  expect team.root.put("/rules/dbs", `{"machines":["db","db2"]}`).int_at("version") == 6
  team
}

// Makes version 5 of a plan whose only machine is web, on h1 with 2048 MB and 2 CPUs.
pub fn set_up_lone_machine() -> Team {
  team = set_up([("h1", "a", 16384), ("h2", "a", 16384), ("h3", "a", 16384), ("small", "a", 4096)])
  merge_edits(team.root, [add("web", "h1", 2048, 2)])
  team
}
