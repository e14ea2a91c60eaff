// Proves that no reply depends on another operator's draft. Nothing calls this code.
//
// Each function makes one request of two stores, which may differ in any way in other people's
// drafts, and claims that the outcomes are the same. Add one for each new route.
//
// After a write the stores still look alike, so it has copied nothing for a later reply to show.
// `administer`, `undo_merge`, `make_edits`, `drain_host` and `submit` leave that out, since the
// claims of the functions that they call say what's stored.
import error
import server/saved_state { Tx }
import ./access { Viewer }
import ./draft_replies
import ./drain { Drain }
import ./edits { Edit }
import ./history { Change }
import ./plan_routes { PageSize }
import ./questions { Question }
import ./state { State, entries_are, ids_are }
import ./undo

// A refusal could give a secret away too, so it's caught and compared.
type Outcome<T> = replied(T) | refused(error.Error)

fn outcome<T>(reply: fn() -> T fails error.Error) -> Outcome<T> {
  :replied(reply() catch refusal { return :refused(refusal) })
}

pub fn plan(a: State, b: State, user: Text) -> ProofOnly<Bool> fails nothing {
  proved require a.looks_like(b, user)
  claim result

  replies = (plan_routes.plan_reply(a), plan_routes.plan_reply(b))
  proof_only(identical(replies.0, replies.1))
}

pub fn revisions(a: State, b: State, user: Text, after: Int, limit: PageSize) -> ProofOnly<Bool>
    fails nothing {
  proved require a.looks_like(b, user)
  claim result

  replies = (plan_routes.history_reply(a, after, limit), plan_routes.history_reply(b, after, limit))
  proof_only(identical(replies.0, replies.1))
}

pub fn administer(edit a: State, edit b: State, tx: Tx, change: Change, by: Str) -> ProofOnly<Bool>
    fails nothing {
  proved require a.looks_like(b, tx.user_id)
  proved require change is not :machine(_) and history.starts_from(a.model(), change)
  claim result

  from_a = a.administer(change, by, tx.now)
  from_b = b.administer(change, by, tx.now)
  proof_only(identical(from_a, from_b))
}

pub fn undo_merge(edit a: State, edit b: State, tx: Tx, version: Int, by: Str) -> ProofOnly<Bool>
    fails nothing {
  proved require a.looks_like(b, tx.user_id)
  claim result

  from_a = outcome(() => undo.reply(edit a, version, by, tx.now))
  from_b = outcome(() => undo.reply(edit b, version, by, tx.now))
  proof_only(identical(from_a, from_b))
}

pub fn list(a: State, b: State, viewer: Viewer) -> ProofOnly<Bool> fails nothing {
  proved require a.looks_like(b, viewer.owner())
  claim result

  proof ids_are(b, viewer.owner(), a.draft_ids(viewer.owner()))
  from_a = outcome(() => draft_replies.list(a, viewer))
  from_b = outcome(() => draft_replies.list(b, viewer))
  proof_only(identical(from_a, from_b))
}

pub fn show(a: State, b: State, viewer: Viewer, id: Str) -> ProofOnly<Bool> fails nothing {
  proved require a.looks_like(b, viewer.owner())
  claim result

  proof entries_are(b, viewer.owner(), id, a.entries(viewer.owner(), id))
  from_a = outcome(() => draft_replies.show(a, viewer, id))
  from_b = outcome(() => draft_replies.show(b, viewer, id))
  proof_only(identical(from_a, from_b))
}

pub fn open(edit a: State, edit b: State, tx: Tx, id: Str) -> ProofOnly<Bool> fails nothing {
  proved require a.looks_like(b, tx.user_id)
  claim result

  proof ids_are(b, tx.user_id, a.draft_ids(tx.user_id))
  from_a = outcome(() => draft_replies.open(edit a, tx, id))
  from_b = outcome(() => draft_replies.open(edit b, tx, id))
  proof_only(identical(from_a, from_b) and a.looks_like(b, tx.user_id))
}

pub fn discard(edit a: State, edit b: State, tx: Tx, id: Str) -> ProofOnly<Bool> fails nothing {
  proved require a.looks_like(b, tx.user_id)
  claim result

  from_a = outcome(() => draft_replies.discard(edit a, tx, id))
  from_b = outcome(() => draft_replies.discard(edit b, tx, id))
  proof_only(identical(from_a, from_b) and a.looks_like(b, tx.user_id))
}

proof fn others_names_dont_count(a: State, b: State, user: Text) {
  require a.looks_like(b, user)
  claim a.name_count(user) == b.name_count(user)

  ids_are(b, user, a.draft_ids(user))
  prove every id in a.draft_ids(user) { identical(a.entries(user, id), b.entries(user, id)) } by {
    entries_are(b, user, id, a.entries(user, id))
  }
}

pub fn ask(edit a: State, edit b: State, tx: Tx, id: Str, question: Question) -> ProofOnly<Bool>
    fails nothing {
  proved require a.looks_like(b, tx.user_id)
  claim result

  proof entries_are(b, tx.user_id, id, a.entries(tx.user_id, id))
  proof others_names_dont_count(a, b, tx.user_id)
  from_a = outcome(() => draft_replies.ask(edit a, tx, id, question))
  from_b = outcome(() => draft_replies.ask(edit b, tx, id, question))
  proof_only(identical(from_a, from_b) and a.looks_like(b, tx.user_id))
}

pub fn make_edits(edit a: State, edit b: State, tx: Tx, id: Str, wanted: [Edit]) -> ProofOnly<Bool>
    fails nothing {
  proved require a.looks_like(b, tx.user_id)
  claim result

  proof entries_are(b, tx.user_id, id, a.entries(tx.user_id, id))
  from_a = outcome(() => draft_replies.make_edits(edit a, tx, id, wanted))
  from_b = outcome(() => draft_replies.make_edits(edit b, tx, id, wanted))
  proof_only(identical(from_a, from_b))
}

pub fn drain_host(edit a: State, edit b: State, tx: Tx, id: Str, wanted: Drain) -> ProofOnly<Bool>
    fails nothing {
  proved require a.looks_like(b, tx.user_id)
  claim result

  proof entries_are(b, tx.user_id, id, a.entries(tx.user_id, id))
  proof others_names_dont_count(a, b, tx.user_id)
  from_a = outcome(() => draft_replies.drain_host(edit a, tx, id, wanted))
  from_b = outcome(() => draft_replies.drain_host(edit b, tx, id, wanted))
  proof_only(identical(from_a, from_b))
}

pub fn submit(edit a: State, edit b: State, tx: Tx, id: Str, by: Str) -> ProofOnly<Bool>
    fails nothing {
  proved require a.looks_like(b, tx.user_id)
  claim result

  proof entries_are(b, tx.user_id, id, a.entries(tx.user_id, id))
  from_a = outcome(() => draft_replies.submit(edit a, tx, id, by))
  from_b = outcome(() => draft_replies.submit(edit b, tx, id, by))
  proof_only(identical(from_a, from_b))
}

pub fn refresh(edit a: State, edit b: State, tx: Tx, id: Str) -> ProofOnly<Bool> fails nothing {
  proved require a.looks_like(b, tx.user_id)
  claim result

  from_a = outcome(() => draft_replies.refresh(edit a, tx, id))
  from_b = outcome(() => draft_replies.refresh(edit b, tx, id))
  proof_only(identical(from_a, from_b) and a.looks_like(b, tx.user_id))
}

pub fn recheck(edit a: State, edit b: State, tx: Tx, id: Str, step: Int) -> ProofOnly<Bool>
    fails nothing {
  proved require a.looks_like(b, tx.user_id)
  claim result

  proof entries_are(b, tx.user_id, id, a.entries(tx.user_id, id))
  proof others_names_dont_count(a, b, tx.user_id)
  from_a = outcome(() => draft_replies.recheck(edit a, tx, id, step))
  from_b = outcome(() => draft_replies.recheck(edit b, tx, id, step))
  proof_only(identical(from_a, from_b) and a.looks_like(b, tx.user_id))
}

pub fn withdraw(edit a: State, edit b: State, tx: Tx, id: Str, step: Int) -> ProofOnly<Bool>
    fails nothing {
  proved require a.looks_like(b, tx.user_id)
  claim result

  proof entries_are(b, tx.user_id, id, a.entries(tx.user_id, id))
  from_a = outcome(() => draft_replies.withdraw(edit a, tx, id, step))
  from_b = outcome(() => draft_replies.withdraw(edit b, tx, id, step))
  proof_only(identical(from_a, from_b) and a.looks_like(b, tx.user_id))
}
