// Which of a draft's later steps relied on an edit, and so stop it from being withdrawn.
//
// Each of a draft's answers may come from a different version of the plan. So the search goes back
// through the history just once, and stops at each of those versions to ask its questions again.
import ./merge { Step }
import ./plan { Model, Plan }
import ./state { Entry, State, steps_in }
import ./questions

// Whether the step at `later` relied on the one at `at`. Nothing relies on a question.
pub spec fn relied_on(state: State, entries: [(Int, Entry)], at: Int, later: Int) -> Bool {
  if not 0 <= at < later < entries.size { return false }
  :edited(edited) = entries[at].1.step else return false
  entry = entries[later].1
  match entry.step {
    :edited(other) => other.name == edited.name
    :asked(_) => not is_true_without(state.snapshot(entry.version), entries, at, later)
  }
}

// Whether the answer at `later` is true of that snapshot, after the earlier steps but for that one.
spec fn is_true_without(
  snapshot: Model,
  entries: [(Int, Entry)],
  skipped: Int,
  later: Int,
) -> Bool {
  (_, entry) = entries.get(later) else return true
  merge.is_true_of(merge.after_steps(snapshot, steps_before(entries, later, skipped)), entry.step)
}

spec fn steps_before(entries: [(Int, Entry)], end: Int, skipped: Int) -> [Step] {
  if not 0 <= end <= entries.size { return [] }
  steps = steps_in(entries[..end])
  if 0 <= skipped < end { steps[..skipped] + steps[skipped + 1..] } else { steps }
}

// The numbers of those among the first `end` steps that relied on the one at `at`, in order.
pub spec fn relying_numbers(state: State, entries: [(Int, Entry)], at: Int, end: Int) -> [Int] {
  decreases end
  claim result.is_empty() == every later in 0..end { not relied_on(state, entries, at, later) }

  if end <= 0 { return [] }
  earlier = relying_numbers(state, entries, at, end - 1)
  if relied_on(state, entries, at, end - 1) { earlier + [entries[end - 1].0] } else { earlier }
}

// Returns the numbers of the steps that relied on the one at that position, in the draft's order.
pub fn steps_relying_on(state: State, entries: [(Int, Entry)], at: Size) -> List<Int> {
  require at < entries.size
  claim identical(result, relying_numbers(state, entries, at, entries.size))

  :edited(edited) = entries[at].1.step else return []
  changed = changed_answers(state, entries, at)
  var numbers = List<Int>()
  for later in at + 1..entries.size {
    invariant identical(numbers, relying_numbers(state, entries, at, later))

    (number, entry) = entries[later]
    has_relied = match entry.step {
      :edited(other) => other.name == edited.name
      :asked(_) => changed.has(later)
    }

    if has_relied { numbers.push(number) }
  }

  numbers
}

// Returns the positions of the later questions that would have had other answers without that step.
fn changed_answers(state: State, entries: [(Int, Entry)], skipped: Size) -> Set<Int> {
  claim every at in skipped + 1..entries.size {
    if entries[at].1.step is :asked(_) {
      result.has(at)
        == not is_true_without(state.snapshot(entries[at].1.version), entries, skipped, at)
    }
  }

  versions = versions_asked_after(entries, skipped)
  var snapshot = state.plan(), version = state.version(), changed = Set<Int>()
  for done, earlier in reverse versions {
    invariant snapshot.model() == state.snapshot(version)
    invariant every at in skipped + 1..entries.size {
      if entries[at].1.step is :asked(_) {
        changed.has(at)
          == ((any i in done..versions.size { versions[i] == entries[at].1.version })
            and not is_true_without(state.snapshot(entries[at].1.version), entries, skipped, at))
      }
    }

    state.rewind(edit snapshot, version, earlier)
    version = earlier
    proof order_changes_no_reliance(snapshot.model(), state.snapshot(version), entries, skipped)
    changed.add_all(changed_at(snapshot, version, entries, skipped))
  }

  changed
}

// Returns each version that answered a question after that step, from the oldest.
fn versions_asked_after(entries: [(Int, Entry)], skipped: Size) -> List<Int> {
  claim every at in skipped + 1..entries.size {
    if entries[at].1.step is :asked(_) { result.has(entries[at].1.version) }
  }

  var versions = Set<Int>()
  for at, (_, entry) in entries {
    invariant every i in skipped + 1..at {
      if entries[i].1.step is :asked(_) { versions.has(entries[i].1.version) }
    }

    if at > skipped and entry.step is :asked(_) { versions.add(entry.version) }
  }

  versions.keys().sorted()
}

// Like `changed_answers`, for just the questions that were answered at that version.
fn changed_at(snapshot: Plan, version: Int, entries: [(Int, Entry)], skipped: Size) -> Set<Int> {
  claim every at in skipped + 1..entries.size {
    if entries[at].1.step is :asked(_) {
      result.has(at)
        == (entries[at].1.version == version
          and not is_true_without(snapshot.model(), entries, skipped, at))
    }
  }

  var view = copy snapshot, changed = Set<Int>()
  for at, (_, entry) in entries {
    invariant identical(
      view.model(),
      merge.after_steps(snapshot.model(), steps_before(entries, at, skipped)),
    )
    invariant every i: Int {
      changed.has(i)
        == (skipped < i < at
          and entries[i].1.step is :asked(_)
          and entries[i].1.version == version
          and not is_true_without(snapshot.model(), entries, skipped, i))
    }

    prove identical(
      steps_before(entries, at + 1, skipped),
      steps_before(entries, at, skipped) + if at == skipped { [] } else { [entry.step] },
    )
    if at > skipped and entry.version == version and entry.step is :asked(asked) {
      if not questions.holds(view, asked.question, asked.answer) { changed.add(at) }
    }

    if at != skipped { merge.take_step(edit view, entry.step) }
  }

  changed
}

proof fn order_changes_no_reliance(a: Model, b: Model, entries: [(Int, Entry)], skipped: Size) {
  require a == b
  claim every at in 0..entries.size {
    is_true_without(a, entries, skipped, at) == is_true_without(b, entries, skipped, at)
  } by {
    steps = steps_before(entries, at, skipped)
    merge.order_changes_no_view(a, b, steps)
    merge.order_changes_no_truth(
      merge.after_steps(a, steps),
      merge.after_steps(b, steps),
      entries[at].1.step,
    )
  }
}
