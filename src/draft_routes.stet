// The routes for an operator's own drafts.
import json { Json }
import server/http { Request, Response }
import server/verbs { Verbs }
import ./access
import ./accounts { Operator }
import ./draft_replies
import ./drafts
import ./drain { Drain }
import ./edits { Edit }
import ./questions { Question }
import ./state { database }

pub fn add_routes(edit router: http.Router<Text>) {
  router.read("GET /drafts", list)
  router.write("POST /drafts", open)
  router.read("GET /drafts/:id", show)
  router.write("DELETE /drafts/:id", discard)
  router.write("POST /drafts/:id/drain", drain_host)
  router.write("POST /drafts/:id/merge", merge_draft)
  router.write("POST /drafts/:id/refresh", refresh)
  router.write("POST /drafts/:id/steps/:step/recheck", recheck)
  router.write("DELETE /drafts/:id/steps/:step", withdraw)

  // allow(mass-assignment): the operator chooses all of a question.
  router.write("POST /drafts/:id/questions", ask)
  router.with(http.Options { max_body: 1 << 20 }, group => {
    group.write("POST /drafts/:id/edits", make_edits)
  })
}

fn list(operator: Operator, request: Request) -> draft_replies.DraftsReply {
  database.read(request, state => draft_replies.list(state, access.viewer_for(operator.caller)))
}

fn show(operator: Operator, request: Request, id: Str) -> draft_replies.DraftReply {
  database.read(request, state => draft_replies.show(state, access.viewer_for(operator.caller), id))
}

fn open(operator: Operator, request: Request) -> Response {
  database.write(
    request,
    operator.caller,
    (state, tx) => draft_replies.open(edit state, tx, drafts.new_id(tx.now)),
  )
}

fn discard(operator: Operator, request: Request, id: Str) -> Response {
  database.write(request, operator.caller, (state, tx) => draft_replies.discard(edit state, tx, id))
}

fn ask(operator: Operator, request: Request, id: Str, question: Question) -> Response {
  database.write(
    request,
    operator.caller,
    (state, tx) => draft_replies.ask(edit state, tx, id, question),
  )
}

data NewEdits is Json { edits: List<Edit> }

fn make_edits(operator: Operator, request: Request, id: Str, new: NewEdits) -> Response {
  database.write(
    request,
    operator.caller,
    (state, tx) => draft_replies.make_edits(edit state, tx, id, new.edits),
  )
}

fn drain_host(operator: Operator, request: Request, id: Str, wanted: Drain) -> Response {
  database.write(
    request,
    operator.caller,
    (state, tx) => draft_replies.drain_host(edit state, tx, id, wanted),
  )
}

// The check and the merge are one change, so no other merge can come between them.
fn merge_draft(operator: Operator, request: Request, id: Str) -> Response {
  database.write(
    request,
    operator.caller,
    (state, tx) => draft_replies.submit(edit state, tx, id, accounts.author(tx)),
  )
}

fn refresh(operator: Operator, request: Request, id: Str) -> Response {
  database.write(request, operator.caller, (state, tx) => draft_replies.refresh(edit state, tx, id))
}

fn recheck(operator: Operator, request: Request, id: Str, step: Int) -> Response {
  database.write(
    request,
    operator.caller,
    (state, tx) => draft_replies.recheck(edit state, tx, id, step),
  )
}

fn withdraw(operator: Operator, request: Request, id: Str, step: Int) -> Response {
  database.write(
    request,
    operator.caller,
    (state, tx) => draft_replies.withdraw(edit state, tx, id, step),
  )
}
