// What an operator can do with a draft, but for the drain, which is in drain.stet. Each function is
// part of one change to the store.
import codec
import error
import server/private_rows { Private }
import server/saved_state { Tx }
import ./access { Viewer }
import ./edits { Edit, Mistake }
import ./merge { Asked, Refusal, Step }
import ./plan { Machine, Model, Plan }
import ./questions { Question, is_true }
import ./quotas
import ./reliance
import ./stale_report { Attempt }
import ./state {
  Draft, Entry, State, entries_are, steps_in, other_drafts_stay_true, appending_keeps_drafts_true,
  recheck_keeps_drafts_true, withdrawal_keeps_drafts_true,
}

// A draft, as read from its rows.
pub data Loaded { id: Text, draft: Draft, entries: List<(Int, Entry)> }

pub spec fn Loaded.is_stored(self, state: State, owner: Text) -> Bool {
  identical(state.draft(owner, @id), some(@draft))
    and identical(@entries, state.entries(owner, @id))
}

pub fn load(state: State, viewer: Viewer, id: Str) -> Loaded {
  claim succeeds == (state.draft(viewer.owner(), id) is not none)
  claim if succeeds { result.id == id and result.is_stored(state, viewer.owner()) }

  Loaded { id, draft: viewer.draft(state, id), entries: viewer.entries(state, id) }
}

pub fn Loaded.steps(self) -> List<Step> {
  claim identical(result, steps_in(@entries))

  @entries.map(((_, entry)) => entry.step)
}

pub fn Loaded.attempt(self) -> Attempt {
  Attempt { entries: @entries, opened_at: @draft.opened_at }
}

// The plan as the operator saw it after that many steps: their snapshot, with their edits.
fn Loaded.view_after(self, step_count: Size, state: State) -> Plan {
  require step_count <= @entries.size
  claim result.model() == state.view(@draft.version, @entries[..step_count])

  var view = state.plan_at(@draft.version)
  for at in 0..step_count {
    invariant view.model() == state.view(@draft.version, @entries[..at])

    prove identical(steps_in(@entries[..at + 1])[..at], steps_in(@entries[..at]))
    merge.take_step(edit view, @entries[at].1.step)
  }

  view
}

pub fn Loaded.view(self, state: State) -> Plan { @view_after(@entries.size, state) }

fn Loaded.position(self, number: Int) -> Size {
  error.found(@entries.find_where(entry => entry.0 == number))
}

// It starts with the time, so that drafts are listed in order. `tx.new_id()` also counts the ids
// that were made at that time, which would tell an operator of other people's drafts.
pub fn new_id(now: Moment) -> Text { now.micros().hex(14) + codec.hex(Random.bytes(9)) }

pub fn open(edit state: State, tx: Tx, id: Str) -> Loaded {
  claim state.changes_only_draft(old state, tx.user_id, id)
    and identical(state.steps, old state.steps)
  claim if succeeds {
    result.id == id and result.draft.version == state.version() and result.entries.is_empty()
  }

  claim if (old state).is_numbered() {
    state.is_numbered() and if succeeds { result.is_stored(state, tx.user_id) }
  }

  claim if (old state).has_true_drafts() { state.has_true_drafts() } by {
    other_drafts_stay_true(old state, state, tx.user_id, id)
    entries_are(state, tx.user_id, id, (old state).entries(tx.user_id, id))
  }

  quotas.check_drafts(state, access.writer_for(tx))
  draft = Draft { opened_at: tx.now, version: state.version() }
  state.drafts.insert((tx.user_id, id), Private(tx.user_id, draft))
  Loaded { id, draft, entries: [] }
}

pub fn discard(edit state: State, tx: Tx, id: Str) {
  claim succeeds == ((old state).draft(tx.user_id, id) is not none)
  claim if succeeds { state.has_no_draft(tx.user_id, id) }
  claim state.changes_only_draft(old state, tx.user_id, id)
  claim if (old state).has_true_drafts() { state.has_true_drafts() } by {
    other_drafts_stay_true(old state, state, tx.user_id, id)
  }

  _ = access.writer_for(tx).draft(state, id)
  state.drafts.remove((tx.user_id, id))
  _ = state.steps.remove_range(:under((tx.user_id, id)))
}

// Merges the draft and removes it, or returns why not, with the draft that was refused.
pub fn submit(edit state: State, tx: Tx, id: Str, by: Str) -> (Refusal, Loaded)? {
  spec plan = (old state).model()
  spec steps = steps_in((old state).entries(tx.user_id, id))
  claim succeeds == ((old state).draft(tx.user_id, id) is not none)
  claim if succeeds { (result is none) == merge.may_merge(plan, steps) }
  claim if succeeds and result is none {
    state.is_merge_into(old state, tx.user_id)
      and state.revisions.row(state.version()) is some(made)
      and made.draft == Text(id)
      and made.by == by
  } else {
    // A refused draft keeps all of its edits, and everything else.
    identical(state, old state)
  }

  claim if succeeds and result is some((refusal, loaded)) {
    loaded.id == id
      and loaded.is_stored(state, tx.user_id)
      and merge.names_stale_steps(refusal, plan, steps)
  }

  claim state.keeps_other_drafts(old state, tx.user_id, id)
  claim if (old state).has_true_drafts() { state.has_true_drafts() }

  loaded = load(state, access.writer_for(tx), id)
  if state.merge(loaded.steps(), by, tx.now, draft: id, undoes: none) is some(refusal) {
    return (refusal, loaded)
  }

  discard(edit state, tx, id)
  none
}

// Answers the question, and remembers the answer.
pub fn ask(edit state: State, tx: Tx, id: Str, question: Question) -> (Int, Entry) {
  claim if succeeds {
    state.appends(old state, tx.user_id, id, [result])
  } else {
    identical(state, old state)
  }

  claim if succeeds {
    result.1.step is :asked(asked)
      and asked.question == question
      and is_true(
        (old state).view(result.1.version, (old state).entries(tx.user_id, id)),
        question,
        asked.answer,
      )
  }

  claim if succeeds {
    quotas.operator_has_room((old state).name_count(tx.user_id), result.1.step.name_count())
  }

  claim if (old state).has_true_drafts() { state.has_true_drafts() } by {
    if succeeds {
      appending_keeps_drafts_true(old state, state, tx.user_id, id, [result])
    }
  }

  loaded = load(state, access.writer_for(tx), id)
  quotas.check_questions(loaded.entries, 1)

  view = loaded.view(state)
  answer = questions.answer(view, question)
  proof questions.order_changes_no_answer(
    view.model(),
    state.view(loaded.draft.version, loaded.entries),
    question,
    answer,
  )
  step: Step = :asked(Asked { question, answer })
  quotas.check_names(state, access.writer_for(tx), loaded.entries, step.name_count())
  append(edit state, tx, id, step)
}

// Whether the step does just what was asked, and relies on what its machine is in the view.
pub spec fn records(step: Step, wanted: Edit, view: Model) -> Bool {
  step is :edited(edited)
    and edited.before == view.machines.get(edited.name)
    and every machine: Machine? {
      edits.is_as_asked(wanted, edited.name, machine, edited.action.applied_to(machine))
    }
}

// Makes the edits in order, or fails at the first that can't be made.
pub fn make_edits(edit state: State, tx: Tx, id: Str, wanted: [Edit]) -> List<(Int, Entry)> {
  spec earlier = (old state).entries(tx.user_id, id)
  claim if succeeds {
    result.size == wanted.size and state.appends(old state, tx.user_id, id, result)
  } else {
    identical(state, old state)
  }

  claim if succeeds {
    every at, (_, entry) in result {
      records(entry.step, wanted[at], (old state).view(entry.version, earlier + result[..at]))
    }
  }

  claim if succeeds and (old state).has_true_drafts() { state.has_true_drafts() } by {
    appending_keeps_drafts_true(old state, state, tx.user_id, id, result)
  }

  loaded = load(state, access.writer_for(tx), id)
  quotas.check_edits(loaded.entries, wanted.size)

  spec view = state.view(loaded.draft.version, earlier)
  steps = steps_for(loaded.view(state), wanted, proof_only(view))
  made = append_all(edit state, tx, id, steps)
  prove every at in 0..made.size {
    identical(
      state.view(loaded.draft.version, earlier + made[..at]),
      merge.after_steps(view, steps[..at]),
    )
  } by {
    // The new edits carry on from the view that the earlier steps left.
    merge.steps_follow_on(state.snapshot(loaded.draft.version), steps_in(earlier), steps[..at])
  }

  made
}

fn steps_for(take start: Plan, wanted: [Edit], seen: ProofOnly<Model>) -> List<Step> {
  proved require start.model() == seen
  claim if succeeds {
    result.size == wanted.size and every at, step in result {
      records(step, wanted[at], merge.after_steps(seen, result[..at]))
    }
  }

  var view = start, steps = List<Step>()
  for at, one in wanted {
    invariant steps.size == at and view.model() == merge.after_steps(seen, steps)

    edited = edits.make(view, one) catch mistake { fail mistake_error(mistake, at) }
    step: Step = :edited(edited)
    merge.take_step(edit view, step)
    steps.push(step)
  }

  steps
}

fn mistake_error(mistake: Mistake, at: Int) -> error.Error {
  match mistake {
    :machine_exists =>
      error.conflict("The draft already has the machine in edits[{at}].", code: "machine_exists")
    :unknown_machine =>
      error.conflict("The draft doesn't have the machine in edits[{at}].", code: "unknown_machine")
    :unknown_host =>
      error.conflict("The draft doesn't have the host in edits[{at}].", code: "unknown_host")
  }
}

// Moves the snapshot to the plan as it is now. The steps keep their answers, so a stale one still
// stops the merge until the operator rechecks or withdraws it.
pub fn refresh(edit state: State, tx: Tx, id: Str) {
  claim succeeds == ((old state).draft(tx.user_id, id) is not none)
  claim state.changes_only_draft(old state, tx.user_id, id)
    and identical(state.steps, old state.steps)
  claim if (old state).draft(tx.user_id, id) is some(was) {
    state.draft(tx.user_id, id) == Draft { ..was, version: state.version() }
  }

  claim if (old state).has_true_drafts() { state.has_true_drafts() }

  draft = Draft { ..access.writer_for(tx).draft(state, id), version: state.version() }
  state.drafts.put((tx.user_id, id), Private(tx.user_id, draft))
}

// Replaces the answer that a step relies on with the snapshot's, unless it's an add of a machine
// that's there.
pub fn recheck(edit state: State, tx: Tx, id: Str, number: Int) -> Entry {
  spec entries = (old state).entries(tx.user_id, id)
  claim if succeeds {
    state.changes_only_step(old state, tx.user_id, id, number)
  } else {
    identical(state, old state)
  }

  claim if succeeds {
    identical(state.entry(tx.user_id, id, number), some(result))
      and result.version == state.draft(tx.user_id, id)?.version
      and (old state).entry(tx.user_id, id, number) is some(was)
      and merge.is_same_request(was.step, result.step)
      and quotas.operator_has_room(
        (old state).name_count(tx.user_id),
        result.step.name_count() - was.step.name_count(),
      )
  }

  // An add only ever puts its machine where the snapshot has none, after the earlier edits.
  claim if succeeds and result.step is :edited(edited) and edited.action is :put(_) {
    edited.before is none
  }

  // Its answer is the snapshot's, with just the edits that come before it.
  claim if succeeds {
    every at, item in entries {
      if item.0 == number {
        merge.is_true_of((old state).view(result.version, entries[..at]), result.step)
      }
    }
  }

  claim if (old state).has_true_drafts() { state.has_true_drafts() }

  loaded = load(state, access.writer_for(tx), id)
  at = loaded.position(number)
  earlier = loaded.entries[at].1.step
  view = loaded.view_after(at, state)
  step = earlier.rechecked(view)
  if step is :edited(edited) and edited.is_replacement() {
    fail error.conflict(
      "There's now a machine of the name that this step adds, so withdraw the step.",
      code: "machine_exists",
    )
  }

  proof merge.order_changes_no_truth(
    view.model(),
    state.view(loaded.draft.version, entries[..at]),
    step,
  )
  more_names = step.name_count() - earlier.name_count()
  quotas.check_names(state, access.writer_for(tx), loaded.entries, more_names)

  entry = Entry { version: loaded.draft.version, step }
  state.steps.put((tx.user_id, id, number), Private(tx.user_id, entry))
  proof recheck_keeps_drafts_true(old state, state, tx.user_id, id, at, entry)
  entry
}

// Forgets a question or an edit. If later steps relied on it, returns their numbers instead.
pub fn withdraw(edit state: State, tx: Tx, id: Str, number: Int) -> List<Int> {
  spec entries = (old state).entries(tx.user_id, id)
  claim succeeds
    == ((old state).draft(tx.user_id, id) is not none
      and (old state).entry(tx.user_id, id, number) is not none)
  claim if succeeds {
    every at, item in entries {
      if item.0 == number {
        identical(result, reliance.relying_numbers(old state, entries, at, entries.size))
      }
    }
  }

  claim if succeeds and result.is_empty() {
    state.changes_only_step(old state, tx.user_id, id, number)
      and state.steps.row((tx.user_id, id, number)) is none
  } else {
    identical(state, old state)
  }

  claim if (old state).has_true_drafts() { state.has_true_drafts() }

  loaded = load(state, access.writer_for(tx), id)
  at = loaded.position(number)
  relying = reliance.steps_relying_on(state, loaded.entries, at)
  if not relying.is_empty() { return relying }

  state.steps.remove((tx.user_id, id, number))
  proof withdrawal_keeps_drafts_true(old state, state, tx.user_id, id, at)
  []
}

// Adds the steps at the draft's end. It's for the caller to check the quotas.
pub fn append_all(edit state: State, tx: Tx, id: Str, steps: [Step]) -> List<(Int, Entry)> {
  proved require state.draft(tx.user_id, id) is not none
  claim succeeds and state.appends(old state, tx.user_id, id, result)
  claim if succeeds { identical(steps_in(result), steps) }

  var made = List<(Int, Entry)>()
  for at, step in steps {
    invariant identical(steps_in(made), steps[..at])
      and state.appends(old state, tx.user_id, id, made)

    made.push(append(edit state, tx, id, copy step))
  }

  made
}

fn append(edit state: State, tx: Tx, id: Str, take step: Step) -> (Int, Entry) {
  claim if succeeds {
    identical(result.1.step, old step) and state.appends(old state, tx.user_id, id, [result])
  } else {
    identical(state, old state)
  } by {
    if succeeds and (old state).is_numbered() {
      entries_are(state, tx.user_id, id, (old state).entries(tx.user_id, id) + [result])
    }
  }

  var draft = access.writer_for(tx).draft(state, id)
  draft.last_step += 1
  entry = Entry { version: draft.version, step }
  state.steps.insert((tx.user_id, id, draft.last_step), Private(tx.user_id, entry))
  state.drafts.put((tx.user_id, id), Private(tx.user_id, draft))
  (draft.last_step, entry)
}
