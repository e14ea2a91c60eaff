// Which of a draft's later steps relied on an edit, and so stop it from being withdrawn.
//
// A draft's answers may come from as many versions of the plan. So the search goes back through the
// history just once, and stops at each of those versions to ask its questions again.
import ./merge { Step }
import ./plan { Plan }
import ./state { Entry, State, steps_in }
import ./questions

// Whether the step at `later` relied on the one at `at`. Nothing relies on a question.
pub spec fn relied_on(state: State, entries: [(Int, Entry)], at: Int, later: Int) -> Bool {
  if not 0 <= at < later < entries.size { return false }
  :edited(edited) = entries[at].1.step else return false
  entry = entries[later].1
  match entry.step {
    :edited(other) => other.name == edited.name
    :asked(_) => not merge.is_true_of(
      state.view(entry.version, entries[..at] + entries[at + 1..later]),
      entry.step,
    )
  }
}

// Returns the numbers of the steps that relied on the one at that position, in the draft's order.
pub fn steps_relying_on(state: State, entries: [(Int, Entry)], at: Size) -> List<Int> {
  require at < entries.size

  :edited(edited) = entries[at].1.step else return []
  changed = changed_answers(state, entries, at)
  var numbers = List<Int>()
  for later in at + 1..entries.size {
    (number, entry) = entries[later]
    has_relied = match entry.step {
      :edited(other) => other.name == edited.name
      :asked(_) => changed.has(later)
    }

    if has_relied { numbers.push(number) }
  }

  numbers
}

// Returns the positions of the later questions that would have had other answers without that step.
fn changed_answers(state: State, entries: [(Int, Entry)], skipped: Size) -> Set<Int> {
  var versions = Set<Int>()
  for (_, entry) in entries[skipped + 1..] {
    if entry.step is :asked(_) { versions.add(entry.version) }
  }

  var snapshot = state.plan(), version = state.version(), changed = Set<Int>()
  for earlier in reverse versions.keys().sorted() {
    state.rewind(edit snapshot, version, earlier)
    version = earlier
    changed.add_all(changed_at(snapshot, version, entries, skipped))
  }

  changed
}

// The same for just the questions that were answered at that version.
fn changed_at(snapshot: Plan, version: Int, entries: [(Int, Entry)], skipped: Size) -> Set<Int> {
  var view = copy snapshot, changed = Set<Int>()
  for at, (_, entry) in entries {
    if at > skipped and entry.version == version and entry.step is :asked(asked) {
      if not questions.holds(view, asked.question, asked.answer) { changed.add(at) }
    }

    if at != skipped { merge.take_step(edit view, entry.step) }
  }

  changed
}
