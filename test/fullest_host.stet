// In a full plan, gathers as many machines on host 0 as a draft may move, and then closes and
// drains it. A full draft that had asked where the machine in every rule could go is then refused.
// The drain is undone too, as is a remove that would go over the quota of machines.
import exec
import json
import web
import ./helpers/quotas {
  call, edits_per_draft, fill_draft, fill_plan, host_count, log_in_as_root, machine_count, name,
  open_draft, put_host, questions_per_draft, start, undo_version,
}

fn machines(api: web.Client) -> Text { call(api, "GET", "/plan", "", 200).at("machines").json() }

// Sends a new draft one request, and returns the version that its merge makes.
fn merge_after(api: web.Client, route: Str, body: Str) -> Int {
  id = open_draft(api)
  _ = call(api, "POST", "/drafts/{id}/{route}", body, 201)
  call(api, "POST", "/drafts/{id}/merge", "", 200).at("version").int()
}

// Undoes the closed host's drain, and then one of the open host, and leaves it drained.
fn undo_drains(api: web.Client, first_drain: Int, gathered: Str) {
  if undo_version(api, first_drain, 409).at("violation").at("kind").text() != "closed_host" {
    panic("the closed host wasn't named")
  }

  _ = call(api, "PUT", "/hosts/{name("h", 0)}/closed", `{"closed":false}`, 200)
  _ = undo_version(api, first_drain, 200)

  // This rack has every host.
  into_rack = json.object().put("host", name("h", 0)).put("rack", name("r", 0))
  second_drain = merge_after(api, "drain", into_rack.finish())
  undone = undo_version(api, second_drain, 200).at("version").int()
  if machines(api) != gathered { panic("the machines aren't all back") }
  _ = undo_version(api, undone, 200)
}

fn undo_over_quota(api: web.Client) {
  remove = json.object().put("do", "remove").put("machine", name("m", 1)).finish()
  add = json.object().put("do", "add").put("machine", "late").put("host", name("h", 1))
  removal = merge_after(api, "edits", "\{\"edits\":[{remove}]}")
  _ = merge_after(api, "edits", "\{\"edits\":[{add.put("memory_mb", 1).put("cpus", 1).finish()}]}")

  full = machines(api)
  if undo_version(api, removal, 409).at("error").text() != "conflict" or machines(api) != full {
    panic("an undo got past the quota")
  }
}

fn main() {
  server = start()
  api = log_in_as_root()
  fill_plan(api)

  put_host(api, 0, 10_000, 200)
  gathering = open_draft(api)
  moves = List.filled_by(edits_per_draft - machine_count / host_count, i => {
    json.object()
      .put("do", "move")
      .put("machine", name("m", 2 + 2 * i))
      .put("host", name("h", 0))
      .finish()
  })

  _ = call(api, "POST", "/drafts/{gathering}/edits", "\{\"edits\":[{moves.join(",")}]}", 201)
  _ = call(api, "POST", "/drafts/{gathering}/merge", "", 200)
  _ = call(api, "PUT", "/hosts/{name("h", 0)}/closed", `{"closed":true}`, 200)

  (asking, draining) = (open_draft(api), open_draft(api))
  fill_draft(api, asking, "resize", 0, 4)
  for i in 0..questions_per_draft {
    // A few find nothing, or there would be too many names.
    rack = name("r", if i < 195 { 0 } else { 1 })
    question =
      json.object().put("ask", "hosts_for").put("machine", name("m", 0)).put("rack", rack).finish()
    _ = call(api, "POST", "/drafts/{asking}/questions", question, 201)
  }

  nowhere = json.object().put("host", name("h", 0)).put("rack", "none").finish()
  anywhere = json.object().put("host", name("h", 0)).finish()
  refused = call(api, "POST", "/drafts/{draining}/drain", nowhere, 409)
  drained = call(api, "POST", "/drafts/{draining}/drain", anywhere, 201)
  if refused.at("machines").items().count() != 1_000
      or drained.at("steps").items().count() != 1_001 {
    panic("a drain missed a machine")
  }

  gathered = machines(api)
  drain = call(api, "POST", "/drafts/{draining}/merge", "", 200).at("version").int()
  undo_drains(api, drain, gathered)
  _ = call(api, "DELETE", "/hosts/{name("h", 0)}", "", 200)
  if call(api, "POST", "/drafts/{asking}/merge", "", 409).at("explanations").items().count() != 20 {
    panic("`hosts_for` wasn't explained")
  }

  _ = call(api, "DELETE", "/drafts/{asking}/steps/1", "", 204)
  undo_over_quota(api)
  if exec.stop(server, :term, 10s) is not :exited(0) { panic("the server didn't stop cleanly") }
}
