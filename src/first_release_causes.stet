// Finds a cause for an answer that was already wrong at the version that gave it.
//
// Only the first release saved those. Its edits set the whole machine, so its answers missed other
// people's changes to the machines that the draft had edited.
import ./causes { Trace }
import ./history { Revision }
import ./replies { RevisionReply }
import ./stale_report { is_from_history }
import ./state { State }

// The ordinary search calls this for each version that it passes, newest first, so that the
// fallback needn't read those versions again.
pub fn note_missed(edit latest_missed: RevisionReply?, trace: Trace, passed: RevisionReply) {
  if latest_missed is none and passed.changes.any(change => trace.is_to_own_machine(change)) {
    latest_missed = passed
  }
}

// Goes on from where the ordinary search gave up, through just the changes that the answer could
// have missed, as far as when the draft was opened. If rewinding them never makes it right, the
// latest is the cause.
pub fn find_cause(
  state: State,
  edit trace: Trace,
  answered_at: Int,
  opened_at: Moment,
  take latest_missed: RevisionReply?,
) -> RevisionReply? {
  proved require if latest_missed is some(missed) { is_from_history(state, missed) }
  claim trace.is_same_search(old trace)
  claim if result is some(cause) { is_from_history(state, cause) }

  for version in reverse 1..=answered_at {
    revision = try state.revisions.get(version)
    if revision.at < opened_at and latest_missed is not none { break }
    changes = trace.rewind(revision.changes.filter(change => trace.is_to_own_machine(change)))
    if changes.is_empty() { continue }

    suspect = replies.revision(version, Revision { ..revision, changes })
    if trace.is_old_answer_right() { return suspect }
    if latest_missed is none { latest_missed = suspect }
  }

  latest_missed
}
