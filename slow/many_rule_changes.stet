// Has the built server refuse merges and an undo from behind many changes to the largest rules. It
// takes a few minutes and over 1 GB, so the gate doesn't run it. README.md says how to.
import exec
import json
import tasks
import web
import /test/helpers/quotas {
  call, log_in_as_root, name, open_draft, rule_size, start, undo_version,
}

fn make_edits(api: web.Client, action: Str, more_fields: Str) -> Text {
  id = open_draft(api)
  edits = List.filled_by(20, i => {
    "\{\"do\":\"{action}\",\"machine\":\"web-{i.zero_pad(2)}\"{more_fields}}"
  })

  _ = call(api, "POST", "/drafts/{id}/edits", "\{\"edits\":[{edits.join(",")}]}", 201)
  id
}

fn merge(api: web.Client, id: Str, status: Int) -> json.Doc {
  call(api, "POST", "/drafts/{id}/merge", "", status)
}

// Returns the last version that it made.
fn set_rule(api: web.Client, number: Int, machines: List<Text>, times: Int) -> Int {
  body = json.object().put("machines", machines).finish()
  var version = 0
  for _ in 0..times {
    version = call(api, "PUT", "/rules/r{number}", body, 200).at("version").int()
  }

  version
}

fn check_refusal(refusal: json.Doc, cause: Int, least_explained: Int) {
  explanations = refusal.at("explanations")
  if refusal.at("stale_steps").decode<List<Int>>() != List.filled_by(20, i => i + 1)
      or explanations.items().count() < least_explained
      or explanations.item(0).at("cause").at("version").int() != cause
      or explanations.item(0).at("cause").at("by").text() != "root" {
    panic("a refusal wasn't explained")
  }
}

fn behind_other_machines_rules(api: web.Client) {
  for number in [1, 2] {
    _ = call(api, "PUT", "/hosts/h{number}", `{"rack":"a","memory_mb":1000000,"cpus":1000}`, 200)
  }

  _ = merge(api, make_edits(api, "add", `,"host":"h1","memory_mb":1,"cpus":1`), 200)
  _ = merge(api, make_edits(api, "move", `,"host":"h2"`), 200)
  stale = make_edits(api, "remove", "")
  _ = merge(api, make_edits(api, "resize", `,"memory_mb":2,"cpus":1`), 200)

  for (more_changes, least_explained) in [(1_000, 20), (149_000, 1), (100_000, 1)] {
    _ = tasks.map_index(10, number => {
      machines = List.filled_by(rule_size, i => "db-{number}-{i.zero_pad(2)}")
      set_rule(api, number, machines, more_changes / 10)
    })

    check_refusal(undo_version(api, 4, 409), 5, least_explained)
    check_refusal(merge(api, stale, 409), 5, least_explained)
  }
}

fn behind_their_own_rule(api: web.Client) {
  var machines = List.filled_by(rule_size, i => name("m", i))
  _ = set_rule(api, 0, machines, 1)
  stale = open_draft(api)
  for machine in machines.last_items(20) {
    question = json.object().put("ask", "separated_from").put("machine", machine)
    _ = call(api, "POST", "/drafts/{stale}/questions", question.finish(), 201)
  }

  machines[29] = name("n", 0)
  cause = set_rule(api, 0, machines, 1)
  _ = tasks.map_index(10, _ => set_rule(api, 0, machines, 12_000))
  check_refusal(merge(api, stale, 409), cause, 1)
}

fn main() {
  server = start()
  api = log_in_as_root()
  behind_other_machines_rules(api)
  behind_their_own_rule(api)
  if exec.stop(server, :term, 60s) is not :exited(0) { panic("the server didn't stop cleanly") }
}
