// Takes back a merge.
//
// An undo is merged like a draft that was opened just after that merge, and put back what each of
// its edits replaced. So it's stale if one of those machines isn't as the merge left it.
part proofs/undo

import error
import server/http { Response }
import ./edits { Action, Edited }
import ./history { Change }
import ./merge { Refusal, Step }
import ./plan { Machine, Model }
import ./replies
import ./safety
import ./stale_report { Attempt }
import ./state { Entry, State, steps_in }

fn putting_back(machine: Machine?) -> Action {
  if machine is some(whole) { :put(whole) } else { :remove }
}

// Returns an edit that reverses each change, last first, or none if one is to a host or a rule.
fn steps_undoing(changes: [Change]) -> List<Step>? {
  claim (result is not none) == every change in changes { change is :machine(_) }
  claim if result is some(steps) { reverse_all(steps, changes) }

  var steps = List<Step>()
  for at, change in reverse changes {
    invariant reverse_all(steps, changes[at..])
    invariant every later in at..changes.size { changes[later] is :machine(_) }

    :machine(diff) = change else return none
    action = putting_back(diff.before)
    steps.push(:edited(Edited { name: diff.name, before: diff.after, action }))
  }

  steps
}

// The `entries` are the undo's steps, numbered from 1.
pub data Refused { refusal: Refusal, entries: List<(Int, Entry)> }

spec fn may_undo(state: State, version: Int) -> Bool {
  restored = history.without_changes(state.model(), state.changes_in(version))
  state.is_as_left_by(version)
    and safety.is_safe(restored)
    and safety.respects_closed_hosts(state.model(), restored)
}

// Undoes that version as the plan's next, or returns why not.
pub fn submit(edit state: State, version: Int, by: Str, at: Moment) -> Refused? {
  claim succeeds == (old state).has_merge(version)
  claim if succeeds and (old state).has_true_history() {
    (result is none) == may_undo(old state, version)
  }

  claim if succeeds and result is none {
    state.is_undo_into(old state)
      and state.revisions.row(state.version()) is some(made)
      and made.undoes == version
      and made.draft is none
      and made.by == by
  } else {
    identical(state, old state)
  }

  // So each stale step is told its true cause.
  claim if succeeds and result is some(refused) and refused.refusal is :stale(positions) {
    not positions.is_empty()
      and if state.has_true_history() { stale_report.are_stale(state, refused.entries, positions) }
  }

  if not 1 <= version <= state.version() { fail error.not_found() }
  merged = state.revisions.get(version) else panic("every version has its revision")
  steps = steps_undoing(merged.changes)
    else fail error.conflict("That version changed a host or a rule.", code: "not_a_merge")

  proof steps_undo_version(state, version, steps)
  refusal = try state.merge(steps, by, at, draft: none, undoes: version)
  entries = List.filled_by(steps.size, i => (i + 1, Entry { version, step: steps[i] }))
  prove identical(steps_in(entries), steps)
  prove every i in 0..steps.size { identical(steps_in(entries[..i]), steps[..i]) }
  Refused { refusal, entries }
}

// A refusal is a 409, so the store saves nothing.
pub fn reply(edit state: State, version: Int, by: Str, at: Moment) -> Response {
  refused = submit(edit state, version, by, at) else return replies.version(state.version())
  match refused.refusal {
    :stale(positions) => stale_report.reply(state, Attempt { entries: refused.entries }, positions)
    :unsafe_plan(violation) => replies.unsafe_plan(violation)
  }
}
