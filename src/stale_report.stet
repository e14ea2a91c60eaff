// The reply that tells an operator which of their answers changed, and why.
import json { Json }
import server/http { Response }
import ./causes { Trace }
import ./drafts { Loaded }
import ./questions { Answer, Question }
import ./replies { RevisionReply }
import ./state { Entry, State }

// Tracing reads the history, and an answer can be long, so later steps are only listed by number.
const max_explained = 20

// The cause has only those of its revision's changes that mattered.
data Explanation { step: Int, question: Question, was: Answer, now: Answer, cause: RevisionReply }

data StaleReply is Json {
  error: Text,
  message: Text,
  stale_steps: List<Int>,
  explanations: List<Explanation>,
}

// `positions` are those of the stale steps, among the draft's entries.
pub fn reply(state: State, loaded: Loaded, positions: [Int]) -> Response {
  (plan, steps) = (state.plan(), loaded.steps())
  explanations = positions.first_items(max_explained).map(at => {
    (number, entry) = loaded.entries[at]
    asked = entry.step.relied_on()
    var trace = Trace(plan, steps[..at], asked)
    cause = find_cause(state, edit trace, entry.version)
    Explanation {
      step: number,
      question: asked.question,
      was: asked.answer,
      now: trace.answer_now,
      cause,
    }
  })

  first = explanations[0]
  message = "The answer at step {first.step} was changed by {first.cause.by}, in version {first.cause.version}."
  stale_steps = positions.map(at => loaded.entries[at].0)
  http.json(409, json.encode(StaleReply {
    error: "stale_answer",
    message,
    stale_steps,
    explanations,
  }))
}

fn find_cause(state: State, edit trace: Trace, answered_at: Int) -> RevisionReply {
  for row in state.revisions.all().after(answered_at).reversed() {
    changes = trace.undo(row.value().changes) else continue
    return RevisionReply { ..replies.revision(row.key(), row.value()), changes }
  }

  panic("an answer was right at the version that gave it")
}
