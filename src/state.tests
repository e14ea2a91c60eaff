// These tests break each rule in `State.rules` on purpose. The routes never do, so nothing else
// would notice if a rule were weakened or removed.
import server/members
import ./edits { Edited }
import ./history { Diff }
import ./samples { commit, machine_on, new_host, new_machine, new_rule, revision_of }

// Returns the rule that stops Ann, in that role, from making the edit.
fn broken_rule(before: State, role: Role, make_edit: fn(edit State)) -> Text? {
  var after = copy before, tx = saved_state.fake_tx("ann", Moment.epoch(), role.rank)
  make_edit(edit after)
  saved_state.run_rules(before, after, edit tx)
  failure = try tx.broken_rule
  copy Str(failure.text())
}

const small_host = Host { rack: "a", memory_mb: 8, cpus: 8 }
const apart = Rule { machines: ["db1", "db2"] }

fn one_host() -> State {
  var state = State {}
  commit(edit state, [new_host("h1", small_host)])
  state
}

fn broken_by(role: Role, changes: List<Change>) -> Text? {
  broken_rule(one_host(), role, state => commit(edit state, changes))
}

test "only an administrator changes a host or a rule" {
  change = each(new_host("h2", small_host), new_rule("dbs", apart))
  expect broken_by(:administrator, [change]) is none
  expect broken_by(:operator, [change]) == "only an administrator changes a host or a rule"
}

test "an unsafe plan isn't saved" {
  expect broken_by(:operator, [new_machine("db1", machine_on("h1", 8))]) is none
  expect broken_by(:administrator, [new_machine("db1", machine_on("h1", 9))]) == "the plan is safe"
  expect broken_by(:administrator, [
    new_machine("db1", machine_on("h1", 1)),
    new_machine("db2", machine_on("h1", 1)),
    new_rule("dbs", apart),
  ]) == "the plan is safe"
}

test "no machine arrives on a closed host" {
  var closed = one_host()
  after = Host { ..small_host, closed: true }
  closing: Change = :host(Diff { name: "h1", before: small_host, after })
  commit(edit closed, [new_machine("db1", machine_on("h1", 1)), closing])
  expect broken_rule(closed, :operator, state => commit(edit state, [])) is none
  expect broken_rule(closed, :operator, state => commit(edit state, [
    new_machine("web", machine_on("h1", 1)),
  ])) == "no machine arrives on a closed host"
}

test "the history is fixed, and has every change" {
  expect broken_rule(
    one_host(),
    :administrator,
    state => state.revisions.put(1, revision_of(1, [])),
  ) == "the history is fixed"
  expect broken_rule(one_host(), :operator, state => state.machines.put("db1", machine_on("h1", 1)))
    == "snapshots don't change"
  expect broken_by(:administrator, [new_host("h1", small_host)]) == "snapshots don't change"
}

test "each version of the plan can be had again" {
  var state = one_host()
  first = state.plan()
  removal: Change = :machine(Diff { name: "db1", before: machine_on("h1", 1), after: none })
  commit(edit state, [new_machine("db1", machine_on("h1", 1)), new_rule("dbs", apart), removal])
  expect state.version() == 2 and state.plan().rules.has("dbs")
  expect state.plan_at(2) == state.plan()
    and state.plan_at(1) == first
    and state.plan_at(0) == Plan {}
}

test "the plan has quotas" {
  excess = each(0, 1)
  tiny = Machine { host: "h1", memory_mb: 0, cpus: 0 }
  hosts =
    broken_by(:administrator, List.filled_by(1_999 + excess, i => new_host("x{i}", small_host)))
  rules = broken_by(:administrator, List.filled_by(500 + excess, i => new_rule("x{i}", apart)))
  machines = broken_by(:operator, List.filled_by(20_000 + excess, i => new_machine("x{i}", tiny)))
  expect [hosts, rules, machines].all(broken => (broken is none) == (excess == 0))
}

fn add_draft(edit state: State, key_owner: Str, row_owner: Str) {
  draft = Draft { opened_at: Moment.epoch(), version: 0 }
  state.drafts.put((key_owner, "d"), Private(row_owner, draft))
}

fn add_edit(edit state: State, key_owner: Str, row_owner: Str, memory_mb: u8 = 1, number: Int = 1) {
  action: Action = :put(machine_on("h1", memory_mb))
  step: Step = :edited(Edited { name: "db1", before: none, action })
  state.steps.put((key_owner, "d", number), Private(row_owner, Entry { version: 0, step }))
}

test "only its operator changes a draft" {
  (key_owner, row_owner) = (each("ann", "bob"), each("ann", "bob"))
  is_anns = key_owner == "ann" and row_owner == "ann"
  for_draft =
    broken_rule(State {}, :administrator, state => add_draft(edit state, key_owner, row_owner))
  for_step =
    broken_rule(State {}, :administrator, state => add_edit(edit state, key_owner, row_owner))
  expect (for_draft is none) == is_anns and (for_step is none) == is_anns
}

test "a draft keeps each edit until it's withdrawn" {
  var edited = State {}
  add_draft(edit edited, "ann", "ann")
  add_edit(edit edited, "ann", "ann")
  add_edit(edit edited, "ann", "ann", number: 2)
  rule = "a draft keeps each edit until it's withdrawn"
  expect broken_rule(edited, :operator, state => state.steps.remove(("ann", "d", 2))) is none
  expect broken_rule(edited, :operator, state => {
    for number in [1, 2] { state.steps.remove(("ann", "d", number)) }
  }) == rule

  expect broken_rule(edited, :operator, state => {
    state.steps.remove(("ann", "d", 2))
    add_edit(edit state, "ann", "ann", number: 3)
  }) == rule

  expect broken_rule(edited, :operator, state => add_edit(edit state, "ann", "ann", 2)) == rule
  expect broken_rule(edited, :operator, state => {
    for number in [1, 2] { state.steps.remove(("ann", "d", number)) }
    state.drafts.remove(("ann", "d"))
  }) is none
}

test "no add is saved as the replacement of a machine" {
  var added = State {}
  add_draft(edit added, "ann", "ann")
  add_edit(edit added, "ann", "ann")
  edited = Edited { name: "db1", before: machine_on("h2", 1), action: :put(machine_on("h1", 1)) }
  replacing = Private("ann", Entry { version: 0, step: :edited(edited) })
  number = each(1, 2)
  expect broken_rule(added, :operator, state => state.steps.put(("ann", "d", number), replacing))
    == "no add is saved as the replacement of a machine"
}

fn give_role(edit tx: Tx, id: Str, role: Role) {
  members.set_role(edit tx, id, role.rank, members.allowed_by_app(), database)
}

test "whoever sets a role is left an administrator" {
  var setup = saved_state.fake_tx("", Moment.epoch())
  ann = members.add_account(edit setup, "ann", members.no_password(), database).id
  bob = members.add_account(edit setup, "bob", members.no_password(), database).id
  for id in [ann, bob] { give_role(edit setup, id, :administrator) }

  demoted = each(ann, bob)
  var tx = saved_state.fake_tx(ann, Moment.epoch(), Role.administrator.rank)
  tx.members = setup.members
  give_role(edit tx, demoted, :operator)
  saved_state.run_rules(State {}, State {}, edit tx)
  expect (tx.broken_rule is none) == (demoted == bob)
}
