// Why merging an undo's steps is the same as going back through the merge's changes.
part of undo

spec fn reverses(step: Step, change: Change) -> Bool {
  change is :machine(diff)
    and step is :edited(edited)
    and edited.name == diff.name
    and edited.before == diff.after
    and edited.action == putting_back(diff.before)
}

spec fn reverse_all(steps: [Step], changes: [Change]) -> Bool {
  steps.size == changes.size
    and every at in 0..steps.size { reverses(steps[at], changes[changes.size - 1 - at]) }
}

// After that many steps, the plan is where the rest of the changes are rewound from.
proof fn steps_go_back(plan: Model, steps: [Step], changes: [Change], count: Int) {
  spec view = merge.after_steps(plan, steps[..count])
  spec rest = changes[..changes.size - count]

  require reverse_all(steps, changes), 0 <= count <= steps.size
  decreases count

  claim identical(history.without_changes(view, rest), history.without_changes(plan, changes))
  claim history.lead_to(plan, changes)
    == (history.lead_to(view, rest) and every at in 0..count { merge.step_holds(plan, steps, at) })

  if count > 0 { steps_go_back(plan, steps, changes, count - 1) }
}

proof fn steps_undo_version(state: State, version: Int, steps: [Step]) {
  spec changes = state.changes_in(version)

  require 1 <= version <= state.version(), reverse_all(steps, changes)
  require every change in changes { change is :machine(_) }

  claim state.is_restored_in(merge.after_steps(state.model(), steps), version)
  claim identical(
    merge.after_steps(state.model(), steps),
    history.without_changes(state.model(), changes),
  )
  claim if state.has_true_history() {
    merge.all_hold(state.snapshot(version), steps)
      and merge.all_hold(state.model(), steps) == state.is_as_left_by(version)
  }

  steps_go_back(state.model(), steps, changes, steps.size)
  steps_go_back(state.snapshot(version), steps, changes, steps.size)
  history.rewinding_sets_edited_machines(state.model(), state.snapshot(version), changes)
  if state.has_true_history() {
    history.changes_fix_edited_machines(state.model(), state.snapshot(version), changes)
  }
}
