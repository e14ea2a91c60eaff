// These tests break each rule in `State.rules` on purpose. The routes never do, so nothing else
// would notice if a rule were weakened or removed.

const small_host = Host { rack: "a", memory_mb: 8, cpus: 8 }

// Returns the rule that stops Ann, in that role, from making the edit.
fn broken_rule(before: State, role: Role, make_edit: fn(edit State)) -> Text? {
  var after = copy before, tx = saved_state.fake_tx("ann", Moment.epoch(), role.rank)
  make_edit(edit after)
  saved_state.run_rules(before, after, edit tx)
  failure = try tx.broken_rule
  copy Str(failure.text())
}

test "only an administrator changes a host" {
  expect broken_rule(State {}, :administrator, state => state.hosts.put("h1", small_host)) is none
  expect broken_rule(State {}, :operator, state => state.hosts.put("h1", small_host))
    == "only an administrator changes a host"
}
