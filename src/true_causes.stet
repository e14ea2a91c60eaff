// What it means for an explanation to be right. None of this is built into the program.
part of stale_report

// Whether the answer is right about that name at that version, once the earlier steps are taken.
spec fn is_right_at(state: State, version: Int, earlier: [Step], asked: Asked, name: Text) -> Bool {
  view = merge.after_steps(state.snapshot(version), earlier)
  is_right_about(view, asked.question, asked.answer, name)
}

// Whether the answer was right about that name just before the cause, and has been wrong ever
// since.
spec fn went_wrong_at(state: State, cause: Int, earlier: [Step], asked: Asked, name: Text) -> Bool {
  is_right_at(state, cause - 1, earlier, asked, name) and every version in cause..=state.version() {
    not is_right_at(state, version, earlier, asked, name)
  }
}

// Whether it says who really made that version, and when, and lists only changes that they made.
pub spec fn is_from_history(state: State, cause: RevisionReply) -> Bool {
  state.revisions.row(cause.version) is some(made)
    and cause.by == made.by
    and cause.at == made.at
    and cause.draft == made.draft
    and cause.undoes == made.undoes
    and not cause.changes.is_empty()
    and every change in cause.changes { made.changes.has(change) }
}

// Whether it has that step's question, its old answer, and the true answer now.
spec fn describes(state: State, earlier: [Step], step: Step, it: Explanation) -> Bool {
  it.question == step.question_and_answer().question
    and it.was == step.question_and_answer().answer
    and is_true(merge.after_steps(state.model(), earlier), it.question, it.now)
    and is_from_history(state, it.cause)
}

// Whether the cause came after the answer, and is where it went wrong about something.
spec fn is_cause(state: State, earlier: [Step], entry: Entry, cause: Int) -> Bool {
  cause > entry.version and any name: Text {
    went_wrong_at(state, cause, earlier, entry.step.question_and_answer(), name)
  }
}

// Whether each of those steps was true of its snapshot, and doesn't hold now.
pub spec fn are_stale(state: State, entries: [(Int, Entry)], positions: [Int]) -> Bool {
  state.has_true_history() and every at in positions {
    0 <= at < entries.size
      and state.is_true_entry(entries[..at], entries[at].1)
      and not merge.step_holds(state.model(), steps_in(entries), at)
  }
}

spec fn explains(state: State, entries: [(Int, Entry)], at: Int, it: Explanation) -> Bool {
  (number, entry) = entries.get(at) else return false
  earlier = steps_in(entries[..at])
  it.step == number
    and describes(state, earlier, entry.step, it)
    and is_cause(state, earlier, entry, it.cause.version)
}
