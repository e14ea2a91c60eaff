// What each route for a draft does and replies, as a function of the stored data and the operator.
import json { Json }
import server/http { Response }
import server/saved_state { Tx }
import ./access { Viewer }
import ./drafts { Loaded }
import ./drain { Drain }
import ./edits { Edit }
import ./plan { Name }
import ./questions { Question }
import ./replies { StepReply }
import ./stale_report
import ./state { Entry, State }

data Summary is Json { id: Text, opened_at: Moment, version: Int }
pub data DraftsReply { drafts: List<Summary> }
pub DraftsReply is Json

pub fn list(state: State, viewer: Viewer) -> DraftsReply {
  summaries = viewer.draft_ids(state).map(id => {
    draft = viewer.draft(state, id)
    Summary { id, opened_at: draft.opened_at, version: draft.version }
  })

  DraftsReply { drafts: summaries }
}

pub data DraftReply { id: Text, opened_at: Moment, version: Int, steps: List<StepReply> }
pub DraftReply is Json

fn draft_reply(loaded: Loaded) -> DraftReply {
  steps = loaded.entries.map(((number, entry)) => replies.step(number, entry))
  DraftReply {
    id: loaded.id,
    opened_at: loaded.draft.opened_at,
    version: loaded.draft.version,
    steps,
  }
}

pub fn show(state: State, viewer: Viewer, id: Str) -> DraftReply {
  draft_reply(drafts.load(state, viewer, id))
}

pub fn open(edit state: State, tx: Tx, id: Str) -> Response {
  http.json_of(201, draft_reply(drafts.open(edit state, tx, id)))
}

pub fn discard(edit state: State, tx: Tx, id: Str) -> Response {
  drafts.discard(edit state, tx, id)
  http.empty(204)
}

pub fn ask(edit state: State, tx: Tx, id: Str, question: Question) -> Response {
  (number, entry) = drafts.ask(edit state, tx, id, question)
  http.json_of(201, replies.step(number, entry))
}

data StepsReply is Json { steps: List<StepReply> }

fn steps_reply(made: [(Int, Entry)]) -> Response {
  http.json_of(201, StepsReply {
    steps: made.map(((number, entry)) => replies.step(number, entry)),
  })
}

pub fn make_edits(edit state: State, tx: Tx, id: Str, wanted: [Edit]) -> Response {
  steps_reply(drafts.make_edits(edit state, tx, id, wanted))
}

data NoRoomReply is Json { error: Text, message: Text, machines: List<Name> }

pub fn drain_host(edit state: State, tx: Tx, id: Str, wanted: Drain) -> Response {
  match drain.drain_host(edit state, tx, id, wanted) {
    :drained(made) => steps_reply(made)
    :no_room(machines) => {
      message = "No host was found for {machines.size} of the machines on {wanted.host}."
      http.json(409, json.encode(NoRoomReply { error: "no_room", message, machines }))
    }
  }
}

// A refusal is a 409, so the store saves nothing.
pub fn submit(edit state: State, tx: Tx, id: Str, by: Str) -> Response {
  match drafts.submit(edit state, tx, id, by) {
    some((:stale(positions), loaded)) => stale_report.reply(state, loaded.attempt(), positions)
    some((:unsafe_plan(violation), _)) => replies.unsafe_plan(violation)
    none => replies.version(state.version())
  }
}

pub fn refresh(edit state: State, tx: Tx, id: Str) -> Response {
  drafts.refresh(edit state, tx, id)
  replies.version(state.version())
}

pub fn recheck(edit state: State, tx: Tx, id: Str, step: Int) -> Response {
  http.json_of(200, replies.step(step, drafts.recheck(edit state, tx, id, step)))
}

data ReliedOnReply is Json { error: Text, message: Text, steps: List<Int> }

pub fn withdraw(edit state: State, tx: Tx, id: Str, step: Int) -> Response {
  steps = drafts.withdraw(edit state, tx, id, step)
  if steps.is_empty() { return http.empty(204) }

  message = "Later steps relied on step {step}. Withdraw them first, from the last."
  http.json(409, json.encode(ReliedOnReply { error: "relied_on", message, steps }))
}
