// Lemmas that say why each kind of change keeps the history and the drafts' answers true.
part of state

proof fn revision_keeps_history(before: State, after: State, changes: [Change]) {
  require history.follow_from(before.model(), changes)
  require after.model() == history.with_changes(before.model(), changes)
  require after.version() == before.version() + 1
  require after.revisions.row(after.version()) is some(it) and identical(it.changes, changes)
  require every number: Int {
    number == after.version()
      or identical(after.revisions.row(number), before.revisions.row(number))
  }

  claim after.keeps_snapshots_of(before)
  claim if before.has_true_history() { after.has_true_history() }

  prove every version in 0..=before.version() {
    after.snapshot(version) == before.snapshot(version)
  } by {
    history.revision_keeps_snapshot(
      before.model(),
      before.revisions.contents(),
      after.model(),
      after.revisions.contents(),
      changes,
      version,
    )
  }

  if before.has_true_history() {
    history.rewinding_restores(before.model(), after.model(), changes)
    prove every version in 1..=before.version() { after.has_true_revision(version) } by {
      if Int.of(version) is some(number) and before.revisions.row(number) is some(earlier) {
        history.order_changes_no_rewinding(
          after.snapshot(version),
          before.snapshot(version),
          earlier.changes,
        )
      }
    }
  }
}

proof fn revision_keeps_drafts_true(before: State, after: State) {
  require after.keeps_snapshots_of(before)
  require identical(after.drafts, before.drafts), identical(after.steps, before.steps)
  claim if before.has_true_drafts() { after.has_true_drafts() }

  if before.has_true_drafts() {
    prove every key: (Text, Text) { after.has_true_draft(key.0, key.1) } by {
      revision_keeps_draft_true(before, after, key.0, key.1)
    }
  }
}

proof fn revision_keeps_draft_true(before: State, after: State, owner: Text, id: Text) {
  require after.keeps_snapshots_of(before), before.has_true_draft(owner, id)
  require identical(after.drafts, before.drafts), identical(after.steps, before.steps)
  claim after.has_true_draft(owner, id)

  entries = before.entries(owner, id)
  prove every at in 0..entries.size { after.is_true_entry(entries[..at], entries[at].1) } by {
    (earlier, entry) = (entries[..at], entries[at].1)
    merge.order_changes_no_view(
      after.snapshot(entry.version),
      before.snapshot(entry.version),
      steps_in(earlier),
    )
    merge.order_changes_no_truth(
      after.view(entry.version, earlier),
      before.view(entry.version, earlier),
      entry.step,
    )
  }
}

// A change to one draft can only make that draft untrue.
pub proof fn other_drafts_stay_true(before: State, after: State, owner: Text, id: Text) {
  require after.changes_only_draft(before, owner, id)
  claim if before.has_true_drafts() {
    before.is_numbered()
      and before.has_true_draft(owner, id)
      and if after.is_numbered() and after.has_true_draft(owner, id) { after.has_true_drafts() }
  }

  if before.has_true_drafts() {
    prove every key: (Text, Text) { key == (owner, id) or after.has_true_draft(key.0, key.1) } by {
      if key != (owner, id) {
        entries_are(after, key.0, key.1, before.entries(key.0, key.1))
      }
    }
  }
}

pub proof fn appending_keeps_drafts_true(
  before: State,
  after: State,
  owner: Text,
  id: Text,
  added: [(Int, Entry)],
) {
  require after.appends(before, owner, id, added)
  require every at, (_, entry) in added {
    merge.is_true_of(
      before.view(entry.version, before.entries(owner, id) + added[..at]),
      entry.step,
    )
  }

  claim if before.has_true_drafts() { after.has_true_drafts() }

  other_drafts_stay_true(before, after, owner, id)
}

// The step at that position is replaced by the same request with a true answer.
pub proof fn recheck_keeps_drafts_true(
  before: State,
  after: State,
  owner: Text,
  id: Text,
  at: Size,
  entry: Entry,
) {
  spec was = before.entries(owner, id)

  require at < was.size, after.changes_only_step(before, owner, id, was[at].0)
  require identical(after.entry(owner, id, was[at].0), some(entry))
  require merge.is_same_request(was[at].1.step, entry.step)
  require entry.version == before.draft(owner, id)?.version
  require merge.is_true_of(before.view(entry.version, was[..at]), entry.step)

  claim if before.has_true_drafts() { after.has_true_drafts() }

  other_drafts_stay_true(before, after, owner, id)
  if before.has_true_drafts() {
    now = was[..at] + [(was[at].0, entry)] + was[at + 1..]
    entries_are(after, owner, id, now)
    prove every i in 0..now.size { after.is_true_entry(now[..i], now[i].1) } by {
      prove before.is_true_entry(was[..i], was[i].1)
      merge.answers_change_no_view(
        before.snapshot(now[i].1.version),
        steps_in(now[..i]),
        steps_in(was[..i]),
      )
    }
  }
}

// The step at that position is taken out, and no later one relied on it.
pub proof fn withdrawal_keeps_drafts_true(
  before: State,
  after: State,
  owner: Text,
  id: Text,
  at: Size,
) {
  spec was = before.entries(owner, id)

  require at < was.size, after.changes_only_step(before, owner, id, was[at].0)
  require after.steps.row((owner, id, was[at].0)) is none
  require every later in 0..was.size { not reliance.relied_on(before, was, at, later) }

  claim if before.has_true_drafts() { after.has_true_drafts() }

  other_drafts_stay_true(before, after, owner, id)
  if before.has_true_drafts() {
    now = was[..at] + was[at + 1..]
    entries_are(after, owner, id, now)
    prove every i in 0..now.size { after.is_true_entry(now[..i], now[i].1) } by {
      if i < at {
        // The steps before it are as they were.
        prove identical(now[..i], was[..i]) and before.is_true_entry(was[..i], was[i].1)
      } else {
        steps = steps_in(was[..i + 1])
        prove identical(steps_in(now[..i]), steps[..at] + steps[at + 1..])
        prove before.is_true_entry(was[..i + 1], was[i + 1].1)
        prove not reliance.relied_on(before, was, at, i + 1)
        snapshot = before.snapshot(now[i].1.version)
        if steps[at] is :asked(_) {
          merge.question_changes_no_view(snapshot, steps, at)
        } else if now[i].1.step is :edited(later) {
          merge.edit_changes_no_other_machine(snapshot, steps, at, later.name)
        }
      }
    }
  }
}
