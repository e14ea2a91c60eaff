// How much an operator's drafts may hold. Each check fails with a 409 if there's no room. The
// plan's own quotas are in `State.rules`, since every change to the plan has to pass them.
import error
import ./access { Viewer }
import ./state { Entry, State, names_in }

const max_drafts = 20      // for each operator
const max_questions = 200  // in each draft
const max_edits = 1_000    // in each draft

// Every request about a draft reads all of its answers, so they have to fit in a request's memory.
const max_draft_names = 200_000

// The store keeps every draft in memory, and once that's full nobody can write.
const max_operator_names = 400_000

pub fn check_drafts(state: State, viewer: Viewer) {
  if viewer.draft_ids(state).size >= max_drafts {
    fail error.conflict("An operator may have {max_drafts} drafts.", code: "too_many_drafts")
  }
}

pub fn check_questions(entries: [(Int, Entry)], more_questions: Size) {
  if entries.count(((_, entry)) => entry.step is :asked(_)) + more_questions > max_questions {
    fail error.conflict("A draft may have {max_questions} questions.", code: "too_many_questions")
  }
}

pub fn check_edits(entries: [(Int, Entry)], more_edits: Size) {
  if entries.count(((_, entry)) => entry.step is :edited(_)) + more_edits > max_edits {
    fail error.conflict("A draft may have {max_edits} edits.", code: "too_many_edits")
  }
}

// Whether the operator may have that many more names. Drafts that an earlier release saved can be
// over the quota already, and may still do whatever adds none.
pub spec fn operator_has_room(operator_names: Int, more_names: Int) -> Bool {
  more_names <= 0 or operator_names + more_names <= 400_000
}

// The names that an answer lists count toward both its draft's quota and its operator's.
pub fn check_names(state: State, viewer: Viewer, entries: [(Int, Entry)], more_names: Int) {
  check_draft_names(entries, more_names)
  check_operator_names(state, viewer, more_names)
}

fn check_draft_names(entries: [(Int, Entry)], more_names: Int) {
  claim succeeds == (names_in(entries) + more_names <= 200_000)

  if entries.sum(((_, entry)) => entry.step.name_count()) + more_names > max_draft_names {
    fail error.conflict(
      "A draft's answers may list {max_draft_names} names.",
      code: "too_many_names",
    )
  }
}

fn check_operator_names(state: State, viewer: Viewer, more_names: Int) {
  claim succeeds == operator_has_room(state.name_count(viewer.owner()), more_names)

  if more_names > 0 and viewer.name_count(state) + more_names > max_operator_names {
    fail error.conflict(
      "The answers in all of an operator's drafts may list {max_operator_names} names together.",
      code: "too_many_names",
    )
  }
}
