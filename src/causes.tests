import json
import ./edits { Update }
import ./plan { Machine, Name }
import ./questions { Question }
import ./samples { host_in, machine_on, new_machine, new_rule, sample_plan }

fn changed(name: Name, before: Machine?, after: Machine?) -> Change {
  :machine(Diff { name, before, after })
}

fn added(name: Name, host: Str, memory_mb: u8) -> Change {
  new_machine(name, machine_on(host, memory_mb))
}

fn removed(name: Name, host: Str, memory_mb: u8) -> Change {
  changed(name, machine_on(host, memory_mb), none)
}

// Asks about the sample plan, makes each change as a revision, and returns the position of the one
// that's blamed.
fn blamed(question_json: Str, changes: [Change], earlier: [Step] = []) -> Int? {
  var plan = sample_plan(), view = sample_plan()
  for step in earlier { merge.take_step(edit view, step) }
  question = json.decode<Question>(question_json)
  asked = Asked { question, answer: questions.answer(view, question) }

  for change in changes { history.apply(edit plan, change) }
  var trace = try start(plan, earlier, asked)
  for at in reverse 0..changes.size {
    if not trace.rewind([changes[at]]).is_empty() and trace.is_old_answer_right() { return at }
  }

  none
}

const room_for_3 = `{"ask":"hosts_with_room","rack":"a","memory_mb":3}`

test "the change that took the room is blamed, and not those before or after it" {
  expect blamed(room_for_3, [added("x", "h2", 1), added("y", "h2", 1), added("z", "h2", 1)]) == 1
}

test "a change that was reversed isn't blamed" {
  expect blamed(room_for_3, [added("x", "h2", 2), removed("x", "h2", 2), added("y", "h2", 2)]) == 2
  expect blamed(`{"ask":"host","host":"h3"}`, [
    added("x", "h3", 1),
    added("y", "h3", 1),
    removed("y", "h3", 1),
  ]) == 0
}

test "the move that left a host is blamed, and not a later one" {
  (on_h1, on_h2, on_h3) = (machine_on("h1", 2), machine_on("h2", 2), machine_on("h3", 2))
  moves = [changed("web", on_h1, on_h2), changed("web", on_h2, on_h3)]
  expect blamed(`{"ask":"machines_on","host":"h1"}`, moves) == 0
  expect blamed(`{"ask":"machine","machine":"web"}`, moves) == 0
}

test "an administrator's change can be the cause" {
  reracked: Change = :host(Diff { name: "h3", before: host_in("b", 8), after: host_in("a", 8) })
  expect blamed(room_for_3, [reracked, added("x", "h3", 1)]) == 0

  rule = Rule { machines: ["db1", "web"] }
  rules = [new_rule("r1", rule), new_rule("r2", rule)]
  expect blamed(`{"ask":"separated_from","machine":"web"}`, rules) == 0
}

test "a change that the draft's own edit hides isn't blamed" {
  own: Step = :edited(Edited { name: "x", before: none, action: :put(machine_on("h2", 1)) })
  expect blamed(room_for_3, [added("y", "h2", 1), added("x", "h2", 1)], [own]) == 0
}

test "the draft's own move hides someone else's move, but not their resize or removal" {
  (on_h1, on_h2, grown) = (machine_on("h1", 2), machine_on("h2", 2), machine_on("h2", 3))
  own: Step = :edited(Edited { name: "web", before: on_h1, action: :update(Update { host: "h3" }) })
  changes = [
    changed("web", on_h1, on_h2),
    changed("web", on_h2, grown),
    changed("web", grown, none),
  ]
  expect blamed(`{"ask":"host","host":"h3"}`, changes, [own]) == 1
  expect blamed(`{"ask":"machine","machine":"web"}`, changes, [own]) == 1
  expect blamed(`{"ask":"machines_on","host":"h3"}`, changes, [own]) == 2
}

test "a host is blocked from when it first had a separated machine, under any rule" {
  rule = Rule { machines: ["db2", "web", "x"] }
  changes: List<Change> = [
    added("x", "h2", 1),
    new_rule("r1", rule),
    new_rule("r2", rule),
    :rule(Diff { name: "r1", before: rule, after: none }),
    removed("db2", "h2", 4),
  ]
  hosts_for_web = `{"ask":"hosts_for","machine":"web"}`
  expect blamed(hosts_for_web, changes) == 1
  expect blamed(hosts_for_web, changes + [removed("x", "h2", 1), added("x", "h2", 1)]) == 6
}
