// A withdrawal is judged inside the store's change, where it holds up every other writer, and is
// stopped if it takes 5 s. This test gives it the draft that makes the most work.
import tasks
import ./edits { Edited }
import ./history { Diff }
import ./merge { Asked }
import ./plan { Machine, Rule }
import ./questions { OfHost }
import ./samples { commit, long_name, machine_on, new_host, new_machine, new_rule, roomy_host }

fn machine_of(number: Int, memory_mb: u8) -> Machine {
  machine_on(long_name(number % 2_000), memory_mb)
}

// It has the most hosts, machines and rules.
fn full_plan() -> State {
  var state = State()
  rule = Rule { machines: List.filled_by(50, i => Text(long_name(i))) }
  commit(
    edit state,
    List.filled_by(2_000, i => new_host(long_name(i), roomy_host()))
      + List.filled_by(500, i => new_rule(long_name(i), rule))
      + List.filled_by(20_000, i => new_machine(long_name(i), machine_of(i, 1))),
  )

  state
}

test "a full draft is judged in time, with each answer from its own version of a long history" {
  set_time_limit(120s)
  var state = full_plan()
  var entries = List.filled_by(1_000, i => {
    edited = Edited { name: long_name(i), before: machine_of(i, 1), action: :remove }
    (i + 1, Entry { version: state.version(), step: :edited(edited) })
  })

  // Every other question is about the host of the first machine that's removed.
  for round in 0..200 {
    (was, now): (u8, u8) = if round % 2 == 0 { (1, 2) } else { (2, 1) }
    commit(edit state, List.filled_by(2_000, i => :machine(Diff {
      name: long_name(2_000 + i),
      before: machine_of(i, was),
      after: machine_of(i, now),
    })))

    var view = state.plan()
    for (_, entry) in entries { merge.take_step(edit view, entry.step) }
    question: questions.Question = :host(OfHost { host: long_name(round % 2) })
    step: Step = :asked(Asked { question, answer: questions.answer(view, question) })
    entries.push((1_001 + round, Entry { version: state.version(), step }))
  }

  relying = tasks.isolated(
    limits: tasks.Limits { cpu: :total(2500ms) },
    () => steps_relying_on(state, entries, 0),
  )

  expect relying == List.filled_by(100, i => 1_001 + 2 * i)
}
