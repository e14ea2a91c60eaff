// The routes for the merged plan. Operators read it and undo merges, and administrators set its
// hosts and rules.
import error
import json { Json }
import server/http { Later, Request, Response, Staff }
import server/verbs { Verbs }
import ./accounts { Operator, Role }
import ./history { Change, Diff, Revision }
import ./plan { Cpus, Host, Machine, Megabytes, Name, Plan, Rule, name_rule }
import ./replies
import ./state { State, database }
import ./undo

pub fn add_routes(edit router: http.Router<Text>) {
  router.read("GET /plan", show_plan)
  router.read("GET /history", list_revisions)
  router.write("PUT /hosts/:name", put_host)
  router.write("PUT /hosts/:name/closed", put_closed)
  router.write("DELETE /hosts/:name", delete_host)
  router.write("PUT /rules/:name", put_rule)
  router.write("DELETE /rules/:name", delete_rule)

  // An undo is a merge, and gets as long as a draft's does.
  router.with(http.Options { cpu: 5s }, group => {
    group.write("POST /history/:version/undo", undo_merge)
  })
}

pub data PlanReply {
  version: Int,
  hosts: Map<Text, Host>,
  machines: Map<Text, Machine>,
  rules: Map<Text, Rule>,
}

pub PlanReply is Json

fn show_plan(_: Operator, request: Request) -> PlanReply {
  database.read(request, state => plan_reply(state))
}

pub fn plan_reply(state: State) -> PlanReply {
  Plan { hosts, machines, rules } = state.plan()
  PlanReply { version: state.version(), hosts, machines, rules }
}

pub type PageSize = Int where 1 <= it <= 100
data Wanted is http.Query { after: Int = 0, limit: PageSize = 20 }
pub data HistoryReply { version: Int, revisions: List<replies.RevisionReply> }
pub HistoryReply is Json

fn list_revisions(_: Operator, request: Request, wanted: Wanted) -> HistoryReply {
  database.read(request, state => history_reply(state, wanted.after, wanted.limit))
}

pub fn history_reply(state: State, after: Int, limit: PageSize) -> HistoryReply {
  rows = state.revisions.all().after(after).limit(limit)
  revisions = rows.map(row => replies.revision(row.key(), row.value()))
  HistoryReply { version: state.version(), revisions }
}

fn undo_merge(operator: Operator, request: Request, version: Int) -> Response {
  database.write(
    request,
    operator.caller,
    (state, tx) => undo.reply(edit state, version, accounts.author(tx), tx.now),
  )
}

// A path that doesn't fit its type gets 404, which is no help to someone who's choosing a name.
fn new_name(name: Str) -> Name { error.check_field("name", Name.of(name), name_rule) }

data Capacity is Json { rack: Name, memory_mb: Megabytes, cpus: Cpus }

fn put_host(caller: Staff<Text>, request: Request, name: Str, body: Later<Capacity>) -> Response {
  (host_name, new) = (new_name(name), body.read())
  administer(caller, request, plan => {
    before = plan.hosts.get(host_name)
    closed = before?.closed else false
    after = Host { rack: new.rack, closed, memory_mb: new.memory_mb, cpus: new.cpus }
    :host(Diff { name: host_name, before, after })
  })
}

data Closing is Json { closed: Bool }

fn put_closed(caller: Staff<Text>, request: Request, name: Name, new: Closing) -> Response {
  administer(caller, request, plan => {
    before = error.found(plan.hosts.get(name))
    :host(Diff { name, before, after: Host { ..before, closed: new.closed } })
  })
}

fn delete_host(caller: Staff<Text>, request: Request, name: Name) -> Response {
  administer(caller, request, plan => {
    :host(Diff { name, before: error.found(plan.hosts.get(name)), after: none })
  })
}

type Separated = List<Name>
  where 2 <= it.size <= 50 and Set.of(it).size == it.size, "must be 2 to 50 different names"

data NewRule is Json { machines: Separated }

fn put_rule(caller: Staff<Text>, request: Request, name: Str, body: Later<NewRule>) -> Response {
  (rule_name, new) = (new_name(name), body.read())
  rule = Rule { machines: new.machines.map(machine => Text(machine)).sorted() }
  administer(caller, request, plan => :rule(Diff {
    name: rule_name,
    before: plan.rules.get(rule_name),
    after: rule,
  }))
}

fn delete_rule(caller: Staff<Text>, request: Request, name: Name) -> Response {
  administer(caller, request, plan => {
    :rule(Diff { name, before: error.found(plan.rules.get(name)), after: none })
  })
}

fn administer(
  caller: Staff<Text>,
  request: Request,
  change_for: pure fn(Plan) -> Change fails error.Error,
) -> Response {
  database.write(request, caller, (state, tx) => {
    // `Staff` has checked this already, but only a test inside the change is known to its proof.
    if tx.role < Role.administrator.rank { fail error.forbidden() }

    change = change_for(state.plan())
    if state.administer(change, accounts.author(tx), tx.now) is some(violation) {
      return replies.unsafe_plan(violation)
    }

    replies.version(state.version())
  })
}
