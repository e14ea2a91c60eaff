// The routes for an operator's own drafts.
import json { Json }
import server/http { Request, Response }
import server/verbs { Verbs }
import ./access
import ./accounts { Operator }
import ./drafts { Loaded }
import ./edits { Edit }
import ./questions { Question }
import ./replies { StepReply }
import ./stale_report
import ./state { database }

pub fn add_routes(edit router: http.Router<Text>) {
  router.read("GET /drafts", list)
  router.write("POST /drafts", open)
  router.read("GET /drafts/:id", show)
  router.write("DELETE /drafts/:id", discard)
  router.write("POST /drafts/:id/merge", merge_draft)
  router.write("POST /drafts/:id/refresh", refresh)
  router.write("POST /drafts/:id/steps/:step/recheck", recheck)
  router.write("DELETE /drafts/:id/steps/:step", withdraw)

  // allow(mass-assignment): the operator chooses all of a question.
  router.write("POST /drafts/:id/questions", ask)
  router.with(http.Options { max_body: 1 << 20 }, group => {
    group.write("POST /drafts/:id/edits", make_edits)
  })
}

data Summary is Json { id: Text, opened_at: Moment, version: Int }
data DraftsReply is Json { drafts: List<Summary> }

fn list(operator: Operator, request: Request) -> DraftsReply {
  database.read(request, state => {
    viewer = access.viewer_for(operator.caller)
    summaries = state.drafts.all().under(viewer.owner()).keys().map(((_, id)) => {
      draft = viewer.draft(state, id)
      Summary { id, opened_at: draft.opened_at, version: draft.version }
    })

    DraftsReply { drafts: summaries }
  })
}

data DraftReply is Json { id: Text, opened_at: Moment, version: Int, steps: List<StepReply> }

fn draft_reply(loaded: Loaded) -> DraftReply {
  steps = loaded.entries.map(((number, entry)) => replies.step(number, entry))
  DraftReply {
    id: loaded.id,
    opened_at: loaded.draft.opened_at,
    version: loaded.draft.version,
    steps,
  }
}

fn open(operator: Operator, request: Request) -> Response {
  database.write(request, operator.caller, (state, tx) => {
    http.json_of(201, draft_reply(drafts.open(edit state, tx, drafts.new_id(tx.now))))
  })
}

fn show(operator: Operator, request: Request, id: Str) -> DraftReply {
  database.read(
    request,
    state => draft_reply(drafts.load(state, access.viewer_for(operator.caller), id)),
  )
}

fn discard(operator: Operator, request: Request, id: Str) -> Response {
  database.write(request, operator.caller, (state, tx) => {
    drafts.discard(edit state, tx, id)
    http.empty(204)
  })
}

fn ask(operator: Operator, request: Request, id: Str, question: Question) -> Response {
  database.write(request, operator.caller, (state, tx) => {
    (number, entry) = drafts.ask(edit state, tx, id, question)
    http.json_of(201, replies.step(number, entry))
  })
}

data NewEdits is Json { edits: List<Edit> }
data StepsReply is Json { steps: List<StepReply> }

fn make_edits(operator: Operator, request: Request, id: Str, new: NewEdits) -> Response {
  database.write(request, operator.caller, (state, tx) => {
    made = drafts.make_edits(edit state, tx, id, new.edits)
    http.json_of(201, StepsReply {
      steps: made.map(((number, entry)) => replies.step(number, entry)),
    })
  })
}

// The check and the merge are one change, so no other merge can come between them. A refusal is a
// 409, so the store saves nothing.
fn merge_draft(operator: Operator, request: Request, id: Str) -> Response {
  database.write(request, operator.caller, (state, tx) => {
    match drafts.submit(edit state, tx, id, accounts.author(tx)) {
      some((:stale(positions), loaded)) => stale_report.reply(state, loaded, positions)
      some((:unsafe_plan(violation), _)) => replies.unsafe_plan(violation)
      none => replies.version(state.version())
    }
  })
}

fn refresh(operator: Operator, request: Request, id: Str) -> Response {
  database.write(request, operator.caller, (state, tx) => {
    drafts.refresh(edit state, tx, id)
    replies.version(state.version())
  })
}

fn recheck(operator: Operator, request: Request, id: Str, step: Int) -> Response {
  database.write(request, operator.caller, (state, tx) => {
    http.json_of(200, replies.step(step, drafts.recheck(edit state, tx, id, step)))
  })
}

fn withdraw(operator: Operator, request: Request, id: Str, step: Int) -> Response {
  database.write(request, operator.caller, (state, tx) => {
    drafts.withdraw(edit state, tx, id, step)
    http.empty(204)
  })
}
