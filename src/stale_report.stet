// The reply that tells an operator which of their answers changed, and why.
part true_causes

import json { Json }
import server/http { Response }
import ./causes { Trace }
import ./explanation_budget
import ./first_release_causes
import ./history { Revision }
import ./merge { Asked, Step }
import ./plan { Plan }
import ./questions { Answer, Question, is_right_about, is_true }
import ./replies { RevisionReply }
import ./state { Entry, State, steps_in }

// The cause has only those of its revision's changes that mattered.
data Explanation { step: Int, question: Question, was: Answer, now: Answer, cause: RevisionReply }

data StaleReply is Json {
  error: Text,
  message: Text,
  stale_steps: List<Int>,
  explanations: List<Explanation>,
}

// The steps of a merge or an undo that was refused. An undo has no draft, and so no `opened_at`.
pub data Attempt { entries: [(Int, Entry)], opened_at: Moment? = none }

// `positions` are those of the stale steps, among the attempt's entries.
pub fn reply(state: State, attempt: Attempt, positions: [Int]) -> Response {
  // So neither the search nor `explanations[0]` can panic, in a store that this release began.
  proved require not positions.is_empty()
  proved require if state.has_true_history() and state.has_true_drafts() {
    are_stale(state, attempt.entries, positions)
  }

  count = explanation_budget.steps_to_explain(state, attempt.entries, positions)
  explanations = explain_all(state, attempt, positions.first_items(count))
    else panic("every stale step has a cause, as `explain_all` claims")

  first = explanations[0]
  message = "The answer at step {first.step} was changed by {first.cause.by}, in version {first.cause.version}."
  stale_steps = positions.map(at => attempt.entries[at].0)
  http.json(409, json.encode(StaleReply {
    error: "stale_answer",
    message,
    stale_steps,
    explanations,
  }))
}

fn explain_all(state: State, attempt: Attempt, positions: [Int]) -> List<Explanation>? {
  claim if are_stale(state, attempt.entries, positions) {
    result is some(all)
      and all.size == positions.size
      and every i, it in all { explains(state, attempt.entries, positions[i], it) }
  }

  (plan, steps) = (state.plan(), attempt.entries.map(((_, entry)) => entry.step))
  var all = List<Explanation>()
  for at in positions {
    earlier = steps[..at]
    prove identical(earlier, steps_in(attempt.entries[..at]))
    all.push(try explain(state, plan, attempt, at, earlier))
  }

  all
}

// Explains the step at that position. `earlier` has the steps before it.
fn explain(state: State, plan: Plan, attempt: Attempt, at: Int, earlier: [Step]) -> Explanation? {
  require 0 <= at < attempt.entries.size
  proved require plan.model() == state.model()
  spec stale = attempt.entries[at].1
  spec now = merge.after_steps(state.model(), earlier)
  claim if result is some(it) {
    it.step == attempt.entries[at].0 and describes(state, earlier, stale.step, it)
  }

  // An answer that was true of its snapshot, and is stale, always has a cause.
  claim if state.has_true_history()
      and 0 <= stale.version
      and merge.is_true_of(merge.after_steps(state.snapshot(stale.version), earlier), stale.step)
      and not merge.is_true_of(now, stale.step) {
    result is some(it) and is_cause(state, earlier, stale, it.cause.version)
  }

  (number, entry) = attempt.entries[at]
  asked = entry.step.question_and_answer()
  proof merge.order_changes_no_view(plan.model(), state.model(), earlier)
  var trace = try causes.start(plan, earlier, asked)
  proof causes.order_changes_no_focus(trace, plan.model(), state.model())
  proof causes.focus_settles_it(trace, plan.model(), state.model())
  proof questions.order_changes_no_answer(
    merge.after_steps(plan.model(), earlier),
    now,
    asked.question,
    trace.answer_now,
  )

  var latest_missed: RevisionReply? = none
  found = find_cause(state, edit trace, entry.version, proof_only(earlier), (so_far, passed) => {
    invariant if latest_missed is some(missed) { is_from_history(state, missed) }

    first_release_causes.note_missed(edit latest_missed, so_far, passed)
  })

  cause = found else try first_release_causes.find_cause(
    state,
    edit trace,
    entry.version,
    try attempt.opened_at,
    latest_missed,
  )

  Explanation {
    step: number,
    question: asked.question,
    was: asked.answer,
    now: trace.answer_now,
    cause,
  }
}

// Goes back through the versions since the answer, until it's right again. `on_passing` is shown
// each one that bore on the answer but isn't its cause.
fn find_cause(
  state: State,
  edit trace: Trace,
  answered_at: Int,
  earlier: ProofOnly<List<Step>>,
  on_passing: fn(Trace, RevisionReply),
) -> RevisionReply? {
  spec asked = (old trace).asked
  spec name = (old trace).disputed()
  spec went_wrong = state.has_true_history()
    and (old trace).has_edits_of(earlier)
    and (old trace).is_at(state.model())
    and not is_right_at(state, state.version(), earlier, asked, name)
    and 0 <= answered_at
    and is_right_at(state, answered_at, earlier, asked, name)
  claim trace.is_same_search(old trace)
  claim if result is some(cause) { is_from_history(state, cause) }
  claim if went_wrong {
    result is some(cause)
      and cause.version > answered_at
      and went_wrong_at(state, cause.version, earlier, asked, name)
  }

  for before in reverse answered_at..state.version() {
    invariant trace.is_same_search(old trace)
    invariant if went_wrong {
      before > answered_at
        and trace.is_at(state.snapshot(before))
        and every later in before..=state.version() {
          not is_right_at(state, later, earlier, asked, name)
        }
    }

    version = before + 1
    prove if went_wrong { state.has_true_revision(version) }
    revision = try state.revisions.get(version)
    changes = trace.rewind(revision.changes)
    proof if went_wrong and changes.is_empty() {
      causes.focus_settles_it(trace, state.snapshot(before), state.snapshot(version))
    }

    if changes.is_empty() { continue }
    suspect = replies.revision(version, Revision { ..revision, changes })
    if trace.is_old_answer_right() { return suspect }
    on_passing(trace, suspect)
  }

  none
}
