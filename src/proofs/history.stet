// Lemmas about making and rewinding changes. Plans are `==` if they only differ in their order.
part of history

pub proof fn order_changes_no_result(a: Model, b: Model, changes: [Change]) {
  require a == b
  claim with_changes(a, changes) == with_changes(b, changes)
  claim follow_from(a, changes) == follow_from(b, changes)

  if not changes.is_empty() { order_changes_no_result(a, b, changes[..changes.size - 1]) }
}

pub proof fn order_changes_no_rewinding(a: Model, b: Model, changes: [Change]) {
  require a == b
  claim without_changes(a, changes) == without_changes(b, changes)
  claim lead_to(a, changes) == lead_to(b, changes)

  if changes.last() is some(last) {
    order_changes_no_rewinding(
      without_change(a, last),
      without_change(b, last),
      changes[..changes.size - 1],
    )
  }
}

pub proof fn rewinding_restores(before: Model, after: Model, changes: [Change]) {
  require follow_from(before, changes), after == with_changes(before, changes)
  claim without_changes(after, changes) == before and lead_to(after, changes)

  if changes.last() is some(last) {
    rewinding_restores(before, without_change(after, last), changes[..changes.size - 1])
  }
}

// A new revision leaves every earlier version as it was.
pub proof fn revision_keeps_snapshot(
  before: Model,
  old_revisions: SpecMap<Int, Revision>,
  after: Model,
  revisions: SpecMap<Int, Revision>,
  changes: [Change],
  version: Int,
) {
  require follow_from(before, changes), after == with_changes(before, changes)
  require revisions.size() == old_revisions.size() + 1, 0 <= version <= old_revisions.size()
  require Int.of(revisions.size()) is some(latest)
    and revisions.get(latest) is some(it)
    and identical(it.changes, changes)
  require every number: Int {
    number == revisions.size() or identical(revisions.get(number), old_revisions.get(number))
  }

  decreases old_revisions.size() - version
  claim snapshot(after, revisions, version) == snapshot(before, old_revisions, version)

  if version == old_revisions.size() {
    rewinding_restores(before, after, changes)
  } else {
    revision_keeps_snapshot(before, old_revisions, after, revisions, changes, version + 1)
    if Int.of(version + 1) is some(next) and revisions.get(next) is some(revision) {
      order_changes_no_rewinding(
        snapshot(after, revisions, next),
        snapshot(before, old_revisions, next),
        revision.changes,
      )
    }
  }
}

// Rewinding changes gives each machine that they edit one value in any plan, and keeps the rest.
pub proof fn rewinding_sets_edited_machines(a: Model, b: Model, changes: [Change]) {
  claim every name: Text {
    if is_machine_edited(changes, name) {
      without_changes(a, changes).machines.get(name)
        == without_changes(b, changes).machines.get(name)
    } else {
      without_changes(a, changes).machines.get(name) == a.machines.get(name)
        and without_changes(b, changes).machines.get(name) == b.machines.get(name)
    }
  }

  if changes.last() is some(last) {
    rewinding_sets_edited_machines(
      without_change(a, last),
      without_change(b, last),
      changes[..changes.size - 1],
    )
  }
}

// Changes that lead to one plan lead to just those others that agree with it about their machines.
pub proof fn changes_fix_edited_machines(a: Model, b: Model, changes: [Change]) {
  require lead_to(b, changes), every change in changes { change is :machine(_) }
  claim if lead_to(a, changes) { agree_on_machines(a, b, changes) }
  claim if agree_on_machines(a, b, changes) { lead_to(a, changes) }

  if changes.last() is some(last) {
    changes_fix_edited_machines(
      without_change(a, last),
      without_change(b, last),
      changes[..changes.size - 1],
    )
  }
}
