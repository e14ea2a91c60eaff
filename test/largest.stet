// Runs the built server at all of its quotas at once, with the longest names, and then kills it.
import exec
import json
import settings
import web
import ./helpers/quotas {
  call, edits_per_draft, fill_draft, fill_plan, host_count, log_in_as_root, merge_full_draft, name,
  open_draft, put_host, put_rule, questions_per_draft, rule_count, start, undo_version,
}

// Opens a draft with the most questions and edits. Half of the questions find every host.
fn largest_draft(api: web.Client, action: Str = "resize", first: Int = 0) -> Text {
  id = open_draft(api)
  fill_draft(api, id, action, first, 3)
  for i in 0..questions_per_draft {
    question = json.object()
      .put("ask", "hosts_with_room")
      .put("memory_mb", if i % 2 == 0 { 500 } else { 2_000 })
    _ = call(api, "POST", "/drafts/{id}/questions", question.finish(), 201)
  }

  id
}

fn main() {
  url = settings.url("URL") else panic("URL isn't set")
  var server = start()
  api = log_in_as_root()

  fill_plan(api)
  put_host(api, host_count, 1_000, 409)
  put_rule(api, rule_count, 409)

  // The cause is then buried under 50,000 other changes. They're all to the machines that `moved`
  // moves, and leave them as it found them, so its moves hold and hide none of those changes.
  merge_full_draft(api, "resize", edits_per_draft, 3)
  (stale, moved) = (largest_draft(api), largest_draft(api, "move", edits_per_draft))
  put_host(api, 7, 100, 200)
  for round in 0..50 {
    merge_full_draft(api, "resize", edits_per_draft, 2 + round % 2)
  }

  for id in [stale, moved] {
    refusal = call(api, "POST", "/drafts/{id}/merge", "", 409)
    if refusal.at("explanations").item(19).at("cause").at("changes").item(0).at("name").text()
        != name("h", 7) {
      panic("the wrong change was blamed")
    }
  }

  // So is the change that stops the merge that added those machines from being undone.
  too_late = undo_version(api, host_count + rule_count + 2, 409)
  if too_late.at("stale_steps").items().count() != edits_per_draft
      or too_late.at("explanations").item(19).at("cause").at("version").int() != 2_521 {
    panic("a stale undo wasn't explained")
  }

  _ = call(api, "GET", "/drafts/{stale}", "", 200)
  _ = call(api, "POST", "/drafts/{stale}/steps/1001/recheck", "", 200)

  // There's then room for one more question, but not for any more names.
  _ = call(api, "DELETE", "/drafts/{stale}/steps/1002", "", 204)
  _ = call(api, "POST", "/drafts/{stale}/questions", `{"ask":"hosts_with_room"}`, 409)
  _ = call(api, "POST", "/drafts/{stale}/questions", `{"ask":"hosts_with_room","rack":"none"}`, 201)

  // Every question is asked again without the edit, and none of them relied on it.
  _ = call(api, "DELETE", "/drafts/{stale}/steps/1", "", 204)

  // Those two drafts have all of one operator's names, so the rest is another's work.
  _ = call(api, "POST", "/drafts/{open_draft(api)}/questions", `{"ask":"hosts_with_room"}`, 409)
  joined = call(api, "POST", "/join", `{"name":"ann","password":"another password"}`, 200)
  _ = call(api, "PUT", "/members/ann/role", `{"role":"operator"}`, 204)
  ann = web.Client {
    site: web.site(url),
    auth: web.bearer_from_secret(joined.at("token").text(), url),
  }

  // These have the longest answers that there can be.
  widest = open_draft(ann)
  for _ in 0..8 {
    question = json.object().put("ask", "separated_from").put("machine", name("m", 0))
    _ = call(ann, "POST", "/drafts/{widest}/questions", question.finish(), 201)
  }

  _ = call(api, "DELETE", "/rules/{name("s", 0)}", "", 200)
  _ = call(ann, "POST", "/drafts/{widest}/merge", "", 409)

  _ = call(api, "GET", "/history?after=2500&limit=100", "", 200)
  _ = call(ann, "POST", "/drafts/{largest_draft(ann)}/merge", "", 200)
  plan = call(api, "GET", "/plan", "", 200)

  // The plan and the refused draft are really on the disk.
  _ = exec.stop(server, :kill, 0s)
  server = start()
  if call(api, "GET", "/plan", "", 200).root().json() != plan.root().json() {
    panic("the plan is lost")
  }

  _ = call(api, "POST", "/drafts/{stale}/merge", "", 409)
  _ = call(api, "POST", "/drafts/{stale}/refresh", "", 200)

  if exec.stop(server, :term, 10s) is not :exited(0) { panic("the server didn't stop cleanly") }
}
