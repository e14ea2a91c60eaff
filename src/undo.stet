// Takes back a merge.
//
// An undo is merged like a draft that was opened just after that merge, and put back what each of
// its edits replaced. So it's stale if one of those machines isn't as the merge left it.
import error
import server/http { Response }
import ./edits { Action, Edited }
import ./history { Change }
import ./merge { Refusal, Step }
import ./replies
import ./stale_report
import ./state { Entry, State }

// Returns an edit that reverses each change, last first, or none if one is to a host or a rule.
fn steps_undoing(changes: [Change]) -> List<Step>? {
  var steps = List<Step>()
  for change in reverse changes {
    :machine(diff) = change else return none
    action: Action = if diff.before is some(machine) { :put(machine) } else { :remove }
    steps.push(:edited(Edited { name: diff.name, before: diff.after, action }))
  }

  steps
}

// The `entries` are the undo's steps, numbered from 1.
pub data Refused { refusal: Refusal, entries: List<(Int, Entry)>, merged_at: Moment }

// Undoes that version as the plan's next, or returns why not.
pub fn submit(edit state: State, version: Int, by: Str, at: Moment) -> Refused? {
  merged = error.found(state.revisions.get(version))
  steps = steps_undoing(merged.changes)
    else fail error.conflict("That version changed a host or a rule.", code: "not_a_merge")

  refusal = try state.merge(steps, by, at, draft: none, undoes: version)
  entries = List.filled_by(steps.size, i => (i + 1, Entry { version, step: steps[i] }))
  Refused { refusal, entries, merged_at: merged.at }
}

// A refusal is a 409, so the store saves nothing.
pub fn reply(edit state: State, version: Int, by: Str, at: Moment) -> Response {
  refused = submit(edit state, version, by, at) else return replies.version(state.version())
  match refused.refusal {
    :stale(positions) => stale_report.reply(state, refused.entries, refused.merged_at, positions)
    :unsafe_plan(violation) => replies.unsafe_plan(violation)
  }
}
