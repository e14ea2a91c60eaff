// In a full plan, gathers as many machines on host 0 as a draft may move, and then closes and
// drains it. A full draft that had asked where the machine in every rule could go is then refused.
import exec
import json
import ./helpers/quotas {
  call, edits_per_draft, fill_draft, fill_plan, host_count, log_in_as_root, machine_count, name,
  open_draft, put_host, questions_per_draft, start,
}

fn main() {
  server = start()
  api = log_in_as_root()
  fill_plan(api)

  put_host(api, 0, 10_000, 200)
  gathering = open_draft(api)
  moves = List.filled_by(edits_per_draft - machine_count / host_count, i => {
    json.object()
      .put("do", "move")
      .put("machine", name("m", 2 + 2 * i))
      .put("host", name("h", 0))
      .finish()
  })

  _ = call(api, "POST", "/drafts/{gathering}/edits", "\{\"edits\":[{moves.join(",")}]}", 201)
  _ = call(api, "POST", "/drafts/{gathering}/merge", "", 200)
  _ = call(api, "PUT", "/hosts/{name("h", 0)}/closed", `{"closed":true}`, 200)

  (asking, draining) = (open_draft(api), open_draft(api))
  fill_draft(api, asking, "resize", 0, 4)
  for i in 0..questions_per_draft {
    // A few find nothing, or there would be too many names.
    rack = name("r", if i < 195 { 0 } else { 1 })
    question =
      json.object().put("ask", "hosts_for").put("machine", name("m", 0)).put("rack", rack).finish()
    _ = call(api, "POST", "/drafts/{asking}/questions", question, 201)
  }

  nowhere = json.object().put("host", name("h", 0)).put("rack", "none").finish()
  anywhere = json.object().put("host", name("h", 0)).finish()
  refused = call(api, "POST", "/drafts/{draining}/drain", nowhere, 409)
  drained = call(api, "POST", "/drafts/{draining}/drain", anywhere, 201)
  if refused.at("machines").items().count() != 1_000
      or drained.at("steps").items().count() != 1_001 {
    panic("a drain missed a machine")
  }

  _ = call(api, "POST", "/drafts/{draining}/merge", "", 200)
  _ = call(api, "DELETE", "/hosts/{name("h", 0)}", "", 200)
  if call(api, "POST", "/drafts/{asking}/merge", "", 409).at("explanations").items().count() != 20 {
    panic("`hosts_for` wasn't explained")
  }

  _ = call(api, "DELETE", "/drafts/{asking}/steps/1", "", 204)
  if exec.stop(server, :term, 10s) is not :exited(0) { panic("the server didn't stop cleanly") }
}
