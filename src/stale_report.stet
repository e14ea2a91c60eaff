// The reply that tells an operator which of their answers changed, and why.
part true_causes

import json { Json }
import server/http { Response }
import ./causes { Trace }
import ./explanation_budget
import ./history { Revision }
import ./merge { Asked, Step }
import ./plan { Plan }
import ./questions { Answer, Question, is_right_about, is_true }
import ./replies { RevisionReply }
import ./state { Entry, State, steps_in }

// The cause has only those of its revision's changes that mattered.
data Explanation { step: Int, question: Question, was: Answer, now: Answer, cause: RevisionReply }

data StaleReply is Json {
  error: Text,
  message: Text,
  stale_steps: List<Int>,
  explanations: List<Explanation>,
}

// `positions` are those of the stale steps, among the entries of a draft that was opened then.
pub fn reply(
  state: State,
  entries: [(Int, Entry)],
  opened_at: Moment,
  positions: [Int],
) -> Response {
  // So neither the search nor `explanations[0]` can panic, in a store that this release began.
  proved require not positions.is_empty()
  proved require if state.has_true_history() and state.has_true_drafts() {
    are_stale(state, entries, positions)
  }

  count = explanation_budget.steps_to_explain(state, entries, positions)
  explanations = explain_all(state, entries, opened_at, positions.first_items(count))
    else panic("every stale step has a cause, as `explain_all` claims")

  first = explanations[0]
  message = "The answer at step {first.step} was changed by {first.cause.by}, in version {first.cause.version}."
  stale_steps = positions.map(at => entries[at].0)
  http.json(409, json.encode(StaleReply {
    error: "stale_answer",
    message,
    stale_steps,
    explanations,
  }))
}

fn explain_all(
  state: State,
  entries: [(Int, Entry)],
  opened_at: Moment,
  positions: [Int],
) -> List<Explanation>? {
  claim if are_stale(state, entries, positions) {
    result is some(all)
      and all.size == positions.size
      and every i, it in all { explains(state, entries, positions[i], it) }
  }

  (plan, steps) = (state.plan(), entries.map(((_, entry)) => entry.step))
  var all = List<Explanation>()
  for at in positions {
    (number, entry) = entries[at]
    prove identical(steps[..at], steps_in(entries[..at]))
    all.push(try explain(state, plan, steps[..at], number, entry, opened_at))
  }

  all
}

// `earlier` has the draft's steps before this one.
fn explain(
  state: State,
  plan: Plan,
  earlier: [Step],
  number: Int,
  entry: Entry,
  opened_at: Moment,
) -> Explanation? {
  proved require plan.model() == state.model()
  spec now = merge.after_steps(state.model(), earlier)
  claim if result is some(it) {
    it.step == number and describes(state, earlier, entry.step, it)
  }

  // An answer that was true of its snapshot, and is stale, always has a cause.
  claim if state.has_true_history()
      and 0 <= entry.version
      and merge.is_true_of(merge.after_steps(state.snapshot(entry.version), earlier), entry.step)
      and not merge.is_true_of(now, entry.step) {
    result is some(it) and is_cause(state, earlier, entry, it.cause.version)
  }

  relied_on = entry.step.relied_on()
  proof merge.order_changes_no_view(plan.model(), state.model(), earlier)
  var trace = try causes.start(plan, earlier, relied_on)
  proof causes.order_changes_no_focus(trace, plan.model(), state.model())
  proof causes.focus_settles_it(trace, plan.model(), state.model())
  proof questions.order_changes_no_answer(
    merge.after_steps(plan.model(), earlier),
    now,
    relied_on.question,
    trace.answer_now,
  )
  cause = try find_cause(state, edit trace, entry.version, opened_at, proof_only(earlier))
  Explanation {
    step: number,
    question: relied_on.question,
    was: relied_on.answer,
    now: trace.answer_now,
    cause,
  }
}

// An answer is right at the version that gave it, unless it was saved when an edit set the whole
// machine, and so missed other people's changes to the draft's own machines. The search then goes
// further back through just those, as far as when the draft was opened. If undoing them never makes
// it right, the latest is the cause.
fn find_cause(
  state: State,
  edit trace: Trace,
  answered_at: Int,
  opened_at: Moment,
  earlier: ProofOnly<List<Step>>,
) -> RevisionReply? {
  spec asked = (old trace).asked
  spec name = (old trace).disputed()
  spec went_wrong = state.has_true_history()
    and (old trace).has_edits_of(earlier)
    and (old trace).is_at(state.model())
    and not is_right_at(state, state.version(), earlier, asked, name)
    and 0 <= answered_at
    and is_right_at(state, answered_at, earlier, asked, name)
  claim trace.is_same_search(old trace)
  claim if result is some(cause) { is_from_history(state, cause) }
  claim if went_wrong {
    result is some(cause)
      and cause.version > answered_at
      and went_wrong_at(state, cause.version, earlier, asked, name)
  }

  var latest_missed: RevisionReply? = none
  for before in reverse 0..state.version() {
    invariant trace.is_same_search(old trace)
    invariant if went_wrong {
      before > answered_at
        and trace.is_at(state.snapshot(before))
        and every later in before..=state.version() {
          not is_right_at(state, later, earlier, asked, name)
        }
    }

    version = before + 1
    prove if went_wrong { state.has_true_revision(version) }
    revision = try state.revisions.get(version)
    is_before_draft = version <= answered_at and revision.at < opened_at
    if is_before_draft and latest_missed is not none { break }
    changes = if version > answered_at {
      trace.undo(revision.changes)
    } else {
      trace.undo(revision.changes.filter(change => trace.is_to_own_machine(change)))
    }

    proof if went_wrong and changes.is_empty() {
      causes.focus_settles_it(trace, state.snapshot(before), state.snapshot(version))
    }

    if changes.is_empty() { continue }
    cause = replies.revision(version, Revision { ..revision, changes })
    if trace.is_old_answer_right() { return cause }
    if latest_missed is none and changes.any(change => trace.is_to_own_machine(change)) {
      latest_missed = cause
    }
  }

  latest_missed
}
