// What a new revision leaves of the versions before it.
part of state

proof fn revision_keeps_history(before: State, after: State, changes: [Change]) {
  require history.follow_from(before.model(), changes)
  require after.model() == history.with_changes(before.model(), changes)
  require after.version() == before.version() + 1
  require after.revisions.row(after.version()) is some(it) and identical(it.changes, changes)
  require every number: Int {
    number == after.version()
      or identical(after.revisions.row(number), before.revisions.row(number))
  }

  claim after.keeps_snapshots_of(before)
  claim if before.has_true_history() { after.has_true_history() }

  prove every version in 0..=before.version() {
    after.snapshot(version) == before.snapshot(version)
  } by {
    history.revision_keeps_snapshot(
      before.model(),
      before.revisions.contents(),
      after.model(),
      after.revisions.contents(),
      changes,
      version,
    )
  }

  if before.has_true_history() {
    history.undoing_restores(before.model(), after.model(), changes)
    prove every version in 1..=before.version() { after.has_true_revision(version) } by {
      prove before.has_true_revision(version)
      if Int.of(version) is some(number) and before.revisions.row(number) is some(earlier) {
        history.order_changes_no_undoing(
          after.snapshot(version),
          before.snapshot(version),
          earlier.changes,
        )
      }
    }
  }
}
