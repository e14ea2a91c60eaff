// A refusal is worked out inside the store's change, where it holds up every other writer, and is
// stopped if it takes 5 s. These tests give it the plans and histories that make the most work.
import json
import tasks
import ./history { Change, Diff }
import ./plan { Machine, Name, Rule }
import ./samples { host_in }
import ./state { Draft }

fn commit(edit state: State, take changes: List<Change>) {
  state.commit(Revision { by: "bo", at: Moment.epoch(), draft: none, changes })
}

// Returns a draft that has asked the question that many times, of the plan as it is now.
fn draft_asking(state: State, question_json: Str, times: Size) -> Loaded {
  question = json.decode<Question>(question_json)
  step: Step = :asked(Asked { question, answer: questions.answer(state.plan(), question) })
  entries = List.filled_by(times, at => (at + 1, Entry { version: state.version(), step }))
  Loaded { id: "d", draft: Draft { opened_at: Moment.epoch(), version: state.version() }, entries }
}

// Returns the version that's blamed for each step that's explained.
fn blamed_in_time(state: State, loaded: Loaded) -> List<Int> {
  refusal = tasks.isolated(limits: tasks.Limits { cpu: :total(5s) }, () => {
    some(:stale(positions)) = merge.refusal(state.plan(), loaded.steps()) else panic("it's stale")
    copy reply(state, loaded, positions).bytes() else panic("a refusal has a body")
  })

  report = json.parse(refusal)
  expect report.at("stale_steps").items().count() == loaded.entries.size
  report.at("explanations").items().map(it => it.at("cause").at("version").int())
}

test "a draft is told its cause, though 500 rules have since separated one pair" {
  set_time_limit(120s)
  var state = State()
  draft = draft_asking(state, `{"ask":"separated_from","machine":"db"}`, 20)
  for number in 0..500 {
    machines: List<Text> = ["backup", "db"]
    rule = Rule { machines: machines + List.filled_by(48, i => "vm-{number}-{i}") }
    commit(edit state, [:rule(Diff { name: "r{number}", before: none, after: rule })])
  }

  expect blamed_in_time(state, draft) == List.filled(20, 1)
}
