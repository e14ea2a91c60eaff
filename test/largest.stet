// Runs the built server at all of its quotas at once, with the longest names, and then kills it.
// It's given the program's path in PROGRAM, a free port in PORT, and its address in URL.
import exec
import json
import settings
import web

const host_count = 2_000
const rule_count = 500
const rule_size = 50
const machine_count = 20_000
const edits_per_draft = 1_000
const questions_per_draft = 200

fn start() -> exec.Child {
  program = settings.program("PROGRAM") else panic("PROGRAM isn't set")
  options = exec.Start {
    output: :pipe,
    settings: [
      exec.EnvVar { name: "ADMIN_NAME", value: "root" },
      exec.EnvVar { name: "ADMIN_PASSWORD", value: "a long password" },
    ],
    overrides: exec.any_environment(),
  }

  :started(server) = exec.start(program, options) else panic("the server didn't start")
  if Exec.stream(server, :output)?.next() is none { panic("the server didn't start") }
  server
}

// Sends a request, which has to get that status, and reports it if it's slow.
fn call(api: web.Client, method: Str, path: Url, body: Str, status: Int) -> json.Doc {
  began = Clock.monotonic()
  request = web.Request {
    method,
    body: if body == "" { :empty } else { :bytes("application/json", body) },
    max_body: 128 << 20,
  }

  :response(reply) = api.send(path, request) else panic("{method} {Str(path)} got no reply")
  if reply.status != status { panic("{method} {Str(path)} got {reply.status}") }
  took = Clock.monotonic() - began
  if took > 150ms {
    Console.print("{method} {Str(path)}: {took}, {reply.body.size} bytes")
  }

  json.parse(if status == 204 { "null".bytes } else { reply.body })
}

fn name(kind: Str, number: Int) -> Text { "{kind}{number.zero_pad(62)}" }

fn put_host(api: web.Client, number: Int, memory_mb: Int, status: Int) {
  host = json.object().put("rack", name("r", 0)).put("memory_mb", memory_mb).put("cpus", 1_000_000)
  _ = call(api, "PUT", "/hosts/{name("h", number)}", host.finish(), status)
}

// Machine 0 is in every rule. The others have odd numbers, so none of them is on its host.
fn put_rule(api: web.Client, number: Int, status: Int) {
  others = List.filled_by(rule_size - 1, i => name("m", (number * rule_size + i) * 2 + 1))
  rule = json.object().put("machines", others + [name("m", 0)])
  _ = call(api, "PUT", "/rules/{name("s", number)}", rule.finish(), status)
}

fn open_draft(api: web.Client) -> Text { call(api, "POST", "/drafts", "", 201).at("id").text() }

// Adds, moves or resizes as many machines as a draft may. A move is to where the machine was added.
fn fill_draft(api: web.Client, id: Str, action: Str, first: Int, memory_mb: Int) {
  edits = List.filled_by(edits_per_draft, i => {
    var one = json.object().put("do", action).put("machine", name("m", first + i))
    if action != "move" { one = one.put("memory_mb", memory_mb).put("cpus", 1) }
    if action != "resize" { one = one.put("host", name("h", (first + i) % host_count)) }
    one.finish()
  })

  _ = call(api, "POST", "/drafts/{id}/edits", "\{\"edits\":[{edits.join(",")}]}", 201)
}

fn merge_full_draft(api: web.Client, action: Str, first: Int, memory_mb: Int) {
  id = open_draft(api)
  fill_draft(api, id, action, first, memory_mb)
  _ = call(api, "POST", "/drafts/{id}/merge", "", 200)
}

// Opens a draft with the most questions and edits. Half of the questions find every host.
fn largest_draft(api: web.Client, action: Str = "resize", first: Int = 0) -> Text {
  id = open_draft(api)
  fill_draft(api, id, action, first, 3)
  for i in 0..questions_per_draft {
    question = json.object()
      .put("ask", "hosts_with_room")
      .put("memory_mb", if i % 2 == 0 { 500 } else { 2_000 })
    _ = call(api, "POST", "/drafts/{id}/questions", question.finish(), 201)
  }

  id
}

fn main() {
  url = settings.url("URL") else panic("URL isn't set")
  var api = web.Client { site: web.site(url) }, server = start()
  login = call(api, "POST", "/login", `{"name":"root","password":"a long password"}`, 200)
  api.auth = web.bearer_from_secret(login.at("token").text(), url)

  for number in 0..host_count { put_host(api, number, 1_000, 200) }
  for number in 0..rule_count { put_rule(api, number, 200) }
  for first in 0..machine_count by edits_per_draft { merge_full_draft(api, "add", first, 1) }
  put_host(api, host_count, 1_000, 409)
  put_rule(api, rule_count, 409)

  // The cause is then buried under 50,000 other changes. They're all to the machines that `moved`
  // moves, and leave them as it found them, so its moves hold and hide none of those changes.
  merge_full_draft(api, "resize", edits_per_draft, 3)
  (stale, moved) = (largest_draft(api), largest_draft(api, "move", edits_per_draft))
  put_host(api, 7, 100, 200)
  for round in 0..50 {
    merge_full_draft(api, "resize", edits_per_draft, 2 + round % 2)
  }

  for id in [stale, moved] {
    refusal = call(api, "POST", "/drafts/{id}/merge", "", 409)
    if refusal.at("explanations").item(19).at("cause").at("changes").item(0).at("name").text()
        != name("h", 7) {
      panic("the wrong change was blamed")
    }
  }

  _ = call(api, "GET", "/drafts/{stale}", "", 200)
  _ = call(api, "POST", "/drafts/{stale}/steps/1001/recheck", "", 200)

  // There's then room for one more question, but not for any more names.
  _ = call(api, "DELETE", "/drafts/{stale}/steps/1002", "", 204)
  _ = call(api, "POST", "/drafts/{stale}/questions", `{"ask":"hosts_with_room"}`, 409)
  _ = call(api, "POST", "/drafts/{stale}/questions", `{"ask":"hosts_with_room","rack":"none"}`, 201)

  // Every question is asked again without the edit, and none of them relied on it.
  _ = call(api, "DELETE", "/drafts/{stale}/steps/1", "", 204)

  // Those two drafts have all of one operator's names, so the rest is another's work.
  _ = call(api, "POST", "/drafts/{open_draft(api)}/questions", `{"ask":"hosts_with_room"}`, 409)
  joined = call(api, "POST", "/join", `{"name":"ann","password":"another password"}`, 200)
  _ = call(api, "PUT", "/members/ann/role", `{"role":"operator"}`, 204)
  ann = web.Client {
    site: web.site(url),
    auth: web.bearer_from_secret(joined.at("token").text(), url),
  }

  // These have the longest answers that there can be.
  widest = open_draft(ann)
  for _ in 0..8 {
    question = json.object().put("ask", "separated_from").put("machine", name("m", 0))
    _ = call(ann, "POST", "/drafts/{widest}/questions", question.finish(), 201)
  }

  _ = call(api, "DELETE", "/rules/{name("s", 0)}", "", 200)
  _ = call(ann, "POST", "/drafts/{widest}/merge", "", 409)

  _ = call(api, "GET", "/history?after=2500&limit=100", "", 200)
  _ = call(ann, "POST", "/drafts/{largest_draft(ann)}/merge", "", 200)
  plan = call(api, "GET", "/plan", "", 200)

  // The plan and the refused draft are really on the disk.
  _ = exec.stop(server, :kill, 0s)
  server = start()
  if call(api, "GET", "/plan", "", 200).root().json() != plan.root().json() {
    panic("the plan is lost")
  }

  _ = call(api, "POST", "/drafts/{stale}/merge", "", 409)
  _ = call(api, "POST", "/drafts/{stale}/refresh", "", 200)

  if exec.stop(server, :term, 10s) is not :exited(0) { panic("the server didn't stop cleanly") }
}
