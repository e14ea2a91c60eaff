// What the scripts that run the built server at its quotas share. They're given the program's path
// in PROGRAM, a free port in PORT, and its address in URL.
import exec
import json
import settings
import web

pub const host_count = 2_000
pub const rule_count = 500
pub const rule_size = 50
pub const machine_count = 20_000
pub const edits_per_draft = 1_000
pub const questions_per_draft = 200

pub fn start() -> exec.Child {
  program = settings.program("PROGRAM") else panic("PROGRAM isn't set")
  options = exec.Start {
    output: :pipe,
    settings: [
      exec.EnvVar { name: "ADMIN_NAME", value: "root" },
      exec.EnvVar { name: "ADMIN_PASSWORD", value: "a long password" },
    ],
    overrides: exec.any_environment(),
  }

  :started(server) = exec.start(program, options) else panic("the server didn't start")
  if Exec.stream(server, :output)?.next() is none { panic("the server didn't start") }
  server
}

// Sends a request, which has to get that status, and reports it if it's slow.
pub fn call(api: web.Client, method: Str, path: Url, body: Str, status: Int) -> json.Doc {
  began = Clock.monotonic()
  request = web.Request {
    method,
    body: if body == "" { :empty } else { :bytes("application/json", body) },
    max_body: 128 << 20,
  }

  :response(reply) = api.send(path, request) else panic("{method} {Str(path)} got no reply")
  if reply.status != status { panic("{method} {Str(path)} got {reply.status}") }
  took = Clock.monotonic() - began
  if took > 150ms {
    Console.print("{method} {Str(path)}: {took}, {reply.body.size} bytes")
  }

  json.parse(if status == 204 { "null".bytes } else { reply.body })
}

pub fn name(kind: Str, number: Int) -> Text { "{kind}{number.zero_pad(62)}" }

pub fn put_host(api: web.Client, number: Int, memory_mb: Int, status: Int) {
  host = json.object().put("rack", name("r", 0)).put("memory_mb", memory_mb).put("cpus", 1_000_000)
  _ = call(api, "PUT", "/hosts/{name("h", number)}", host.finish(), status)
}

// Machine 0 is in every rule. The others have odd numbers, so none of them is on its host.
pub fn put_rule(api: web.Client, number: Int, status: Int) {
  others = List.filled_by(rule_size - 1, i => name("m", (number * rule_size + i) * 2 + 1))
  rule = json.object().put("machines", others + [name("m", 0)])
  _ = call(api, "PUT", "/rules/{name("s", number)}", rule.finish(), status)
}

pub fn open_draft(api: web.Client) -> Text { call(api, "POST", "/drafts", "", 201).at("id").text() }

// Adds, moves or resizes as many machines as a draft may. A move is to where the machine was added.
pub fn fill_draft(api: web.Client, id: Str, action: Str, first: Int, memory_mb: Int) {
  edits = List.filled_by(edits_per_draft, i => {
    var one = json.object().put("do", action).put("machine", name("m", first + i))
    if action != "move" { one = one.put("memory_mb", memory_mb).put("cpus", 1) }
    if action != "resize" { one = one.put("host", name("h", (first + i) % host_count)) }
    one.finish()
  })

  _ = call(api, "POST", "/drafts/{id}/edits", "\{\"edits\":[{edits.join(",")}]}", 201)
}

pub fn merge_full_draft(api: web.Client, action: Str, first: Int, memory_mb: Int) {
  id = open_draft(api)
  fill_draft(api, id, action, first, memory_mb)
  _ = call(api, "POST", "/drafts/{id}/merge", "", 200)
}

pub fn undo_version(api: web.Client, version: Int, status: Int) -> json.Doc {
  call(api, "POST", "/history/{version}/undo", "", status)
}

pub fn log_in_as_root() -> web.Client {
  url = settings.url("URL") else panic("URL isn't set")
  var api = web.Client { site: web.site(url) }
  login = call(api, "POST", "/login", `{"name":"root","password":"a long password"}`, 200)
  api.auth = web.bearer_from_secret(login.at("token").text(), url)
  api
}

pub fn fill_plan(api: web.Client) {
  for number in 0..host_count { put_host(api, number, 1_000, 200) }
  for number in 0..rule_count { put_rule(api, number, 200) }
  for first in 0..machine_count by edits_per_draft { merge_full_draft(api, "add", first, 1) }
}
