// A refusal is worked out inside the store's change, where it holds up every other writer, and is
// stopped if it takes 5 s. These tests give it the plans and histories that make the most work.
import json
import tasks
import ./drafts { Loaded }
import ./history { Change, Diff }
import ./plan { Host, Machine, Name, Rule }
import ./samples { commit, long_name, machine_on, new_host, new_machine, new_rule, roomy_host }
import ./state { Draft }

// Returns a draft that has asked the question that many times, of the plan as it is now.
fn draft_asking(state: State, question_json: Str, times: Size) -> Loaded {
  question = json.decode<Question>(question_json)
  step: Step = :asked(Asked { question, answer: questions.answer(state.plan(), question) })
  entries = List.filled_by(times, at => (at + 1, Entry { version: state.version(), step }))
  Loaded { id: "d", draft: Draft { opened_at: Moment.epoch(), version: state.version() }, entries }
}

// Returns the version that's blamed for each step that's explained.
fn blamed_within(limit: Duration, state: State, loaded: Loaded) -> List<Int> {
  refusal = tasks.isolated(limits: tasks.Limits { cpu: :total(limit) }, () => {
    some(:stale(positions)) = merge.refusal(state.plan(), loaded.steps()) else panic("it's stale")
    copy reply(state, loaded.attempt(), positions).bytes() else panic("a refusal has a body")
  })

  report = json.parse(refusal)
  expect report.at("stale_steps").items().count() == loaded.entries.size
  report.at("explanations").items().map(it => it.at("cause").at("version").int())
}

test "a draft is told its cause, though 500 rules have since separated one pair" {
  set_time_limit(120s)
  var state = State()
  draft = draft_asking(state, `{"ask":"separated_from","machine":"db"}`, 20)
  for number in 0..500 {
    machines: List<Text> = ["backup", "db"]
    rule = Rule { machines: machines + List.filled_by(48, i => "vm-{number}-{i}") }
    commit(edit state, [new_rule("r{number}", rule)])
  }

  expect blamed_within(5s, state, draft) == List.filled(20, 1)
}

fn on_big(memory_mb: u8) -> Machine { machine_on("big", memory_mb) }

// In each round, the size goes from 1 to 2, or back.
fn resized(name: Name, round: Size) -> Change {
  (before, after) = if round % 2 == 0 { (on_big(1), on_big(2)) } else { (on_big(2), on_big(1)) }
  :machine(Diff { name, before, after })
}

fn rule_with(shared: List<Text>, number: Int) -> Rule {
  Rule { machines: shared + List.filled_by(50 - shared.size, i => long_name(number * 50 + i)) }
}

// It has the most machines, all on one host, and the most rules, which all name db.
fn fill_plan(edit state: State, pair: List<Text>) {
  commit(
    edit state,
    [new_host("big", roomy_host()), new_host("empty", roomy_host()), new_machine("db", on_big(1))]
      + List.filled_by(19_999, i => new_machine(long_name(i), on_big(1)))
      + List.filled_by(500, i => new_rule("r{i}", rule_with(pair, i))),
  )
}

const questions_about_db: List<Text> = [
  `{"ask":"hosts_with_room"}`,
  `{"ask":"host","host":"big"}`,
  `{"ask":"machines_on","host":"big"}`,
  `{"ask":"machine","machine":"db"}`,
  `{"ask":"separated_from","machine":"db"}`,
  `{"ask":"hosts_for","machine":"db"}`,
]

test "whatever is in dispute, going back one version doesn't cost a look at the whole plan" {
  set_time_limit(120s)
  var state = State()
  draft = draft_asking(state, each(questions_about_db), 1)
  fill_plan(edit state, ["0", "db"])

  // Each version touches the host, the machine and the pair that come first in the answers.
  rule = rule_with(["0", "db"], 0)
  for round in 0..5_000 {
    commit(edit state, [
      resized("db", round),
      resized(long_name(0), round),
      :rule(Diff { name: "r0", before: rule, after: rule }),
    ])
  }

  expect blamed_within(500ms, state, draft) == [1]
}

test "a draft with the most questions is refused in time, however long their answers have grown" {
  set_time_limit(120s)
  var state = State()
  draft = draft_asking(state, each(questions_about_db), 200)
  fill_plan(edit state, ["db"])
  expect blamed_within(2500ms, state, draft) == List.filled(20, 1)
}

test "a draft that's a million changes behind is told its first causes in time" {
  set_time_limit(120s)
  var state = State()
  draft = draft_asking(state, `{"ask":"machine","machine":"m0"}`, 20)
  commit(
    edit state,
    [new_host("big", roomy_host())] + List.filled_by(1_000, i => new_machine("m{i}", on_big(1))),
  )
  for round in 0..1_000 {
    commit(edit state, List.filled_by(1_000, i => resized("m{i}", round)))
  }

  expect blamed_within(1s, state, draft) == List.filled(4, 1)
}

// Returns a draft that found no host for a machine that's in every rule. Version 2 then opens the
// host that has all of the other machines.
fn draft_with_no_hosts(edit state: State) -> Loaded {
  open = roomy_host()
  closed = Host { ..open, closed: true }
  commit(
    edit state,
    [new_host("home", roomy_host()), new_host("big", closed)]
      + [new_machine("db", machine_on("home", 1))]
      + List.filled_by(19_999, i => new_machine(long_name(50_000 + i), on_big(1)))
      + List.filled_by(500, i => new_rule("r{i}", rule_with(["db"], i))),
  )

  draft = draft_asking(state, `{"ask":"hosts_for","machine":"db"}`, 20)
  commit(edit state, [:host(Diff { name: "big", before: closed, after: open })])
  draft
}

test "`hosts_for` is explained in time, after 50,000 moves to and from the host in dispute" {
  set_time_limit(120s)
  var state = State()
  draft = draft_with_no_hosts(edit state)
  places = [on_big(1), machine_on("home", 1)]
  for round in 0..50 {
    commit(edit state, List.filled_by(1_000, i => :machine(Diff {
      name: long_name(50_000 + i),
      before: places[round % 2],
      after: places[1 - round % 2],
    })))
  }

  expect blamed_within(5s, state, draft) == List.filled(20, 2)
}

test "`hosts_for` is explained in time, after its machine's rules are rewritten 500 times" {
  set_time_limit(120s)
  var state = State()
  draft = draft_with_no_hosts(edit state)
  rules = [rule_with(["db"], 0), rule_with(["db"], 500)]
  for round in 0..500 {
    commit(edit state, [
      :rule(Diff { name: "r0", before: rules[round % 2], after: rules[1 - round % 2] }),
    ])
  }

  expect blamed_within(5s, state, draft) == List.filled(20, 2)
}

test "a change to a rule counts as 50 if `hosts_for` has to be traced" {
  (question, explained) = each((questions_about_db[3], 20), (questions_about_db[5], 9))
  var state = State()
  draft = draft_asking(state, question, 20)
  commit(edit state, [
    new_host("big", roomy_host()),
    new_host("empty", roomy_host()),
    new_machine("db", on_big(1)),
  ])
  rule = Rule { machines: ["a", "b"] }
  for _ in 0..5_000 {
    commit(edit state, [new_rule("r", rule)])
    commit(edit state, [:rule(Diff { name: "r", before: rule, after: none })])
  }

  expect blamed_within(5s, state, draft) == List.filled(explained, 1)
}

// Sets the rule to the list that it already has, that many times.
fn set_again(edit state: State, name: Name, rule: Rule, times: Int) {
  for _ in 0..times {
    commit(edit state, [:rule(Diff { name, before: rule, after: rule })])
  }
}

test "a draft is told its first causes in time, after many changes to other machines' rules" {
  set_time_limit(120s)
  var state = State()
  draft = draft_asking(state, `{"ask":"machine","machine":"web-00"}`, 20)
  rule = Rule { machines: List.filled_by(50, i => "db-0-{i.zero_pad(2)}") }
  commit(edit state, [
    new_host("big", roomy_host()),
    new_machine("web-00", on_big(1)),
    new_rule("r0", rule),
  ])

  set_again(edit state, "r0", rule, 1_000)
  expect blamed_within(5s, state, draft) == List.filled(20, 1)
  set_again(edit state, "r0", rule, 149_000)
  expect blamed_within(5s, state, draft) == [1]
}

test "whatever was asked, a change to a large rule counts as its names" {
  set_time_limit(120s)
  var state = State()
  draft = draft_asking(state, each(questions_about_db), 20)
  rule = rule_with(["db"], 0)
  commit(edit state, [
    new_host("big", roomy_host()),
    new_host("empty", roomy_host()),
    new_machine("db", on_big(1)),
    new_rule("r0", rule),
  ])

  set_again(edit state, "r0", rule, 10_000)
  expect blamed_within(5s, state, draft) == List.filled(9, 1)
}
