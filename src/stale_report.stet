// The reply that tells an operator which of their answers changed, and why.
import json { Json }
import server/http { Response }
import ./causes { Trace }
import ./drafts { Loaded }
import ./history { Revision }
import ./questions { Answer, Question }
import ./replies { RevisionReply }
import ./state { Entry, State }

// Tracing reads the history, and an answer can be long, so later steps are only listed by number.
const max_explained = 20

// The cause has only those of its revision's changes that mattered.
data Explanation { step: Int, question: Question, was: Answer, now: Answer, cause: RevisionReply }

data StaleReply is Json {
  error: Text,
  message: Text,
  stale_steps: List<Int>,
  explanations: List<Explanation>,
}

// `positions` are those of the stale steps, among the draft's entries.
pub fn reply(state: State, loaded: Loaded, positions: [Int]) -> Response {
  (plan, steps) = (state.plan(), loaded.steps())
  explanations = positions.first_items(max_explained).map(at => {
    (number, entry) = loaded.entries[at]
    asked = entry.step.relied_on()
    var trace = causes.start(plan, steps[..at], asked) else panic("only a stale answer is traced")
    cause = find_cause(state, edit trace, entry.version, loaded.draft.opened_at)
    Explanation {
      step: number,
      question: asked.question,
      was: asked.answer,
      now: trace.answer_now,
      cause,
    }
  })

  first = explanations[0]
  message = "The answer at step {first.step} was changed by {first.cause.by}, in version {first.cause.version}."
  stale_steps = positions.map(at => loaded.entries[at].0)
  http.json(409, json.encode(StaleReply {
    error: "stale_answer",
    message,
    stale_steps,
    explanations,
  }))
}

// An answer is right at the version that gave it, unless it was saved when an edit set the whole
// machine, and so missed other people's changes to the draft's own machines. The search then goes
// further back through just those, as far as when the draft was opened. If undoing them never makes
// it right, the latest is the cause.
fn find_cause(
  state: State,
  edit trace: Trace,
  answered_at: Int,
  opened_at: Moment,
) -> RevisionReply {
  var latest_missed: RevisionReply? = none
  for row in state.revisions.all().reversed() {
    revision = row.value()
    is_before_draft = row.key() <= answered_at and revision.at < opened_at
    if is_before_draft and latest_missed is not none { break }
    changes = if row.key() > answered_at {
      trace.undo(revision.changes)
    } else {
      trace.undo(revision.changes.filter(change => trace.is_to_own_machine(change)))
    }

    if changes.is_empty() { continue }
    cause = replies.revision(row.key(), Revision { ..revision, changes })
    if trace.is_old_answer_right() { return cause }
    if latest_missed is none and changes.any(change => trace.is_to_own_machine(change)) {
      latest_missed = cause
    }
  }

  latest_missed else panic("an answer is only stale because of a change")
}
