// These test the two quotas on names at their full size. The others are small enough to reach
// through the server's routes.
import server/saved_state { Tx }
import ./drafts {
  append_all, ask, discard, load, make_edits, open, recheck, refresh, submit, withdraw,
}
import ./drain { Drain, drain_host }
import ./edits { Add }
import ./merge { Asked, Step }
import ./plan { Name }
import ./questions { OfHost, Placing, Question, Room }
import ./samples { commit, commit_machine, host_in, new_host }

fn with_empty_hosts(count: Size) -> State {
  var state = State()
  for i in 0..count { commit(edit state, [new_host("h{i}", host_in("a", 8))]) }

  state
}

const any_room: Question = :hosts_with_room(Room { rack: none, memory_mb: 1 })
const on_empty_host: Question = :machines_on(OfHost { host: "h1" })

// Opens a draft, and asks for every host that many times.
fn fill(edit state: State, tx: Tx, id: Str, times: Int) {
  _ = open(edit state, tx, id)
  for _ in 0..times { _ = ask(edit state, tx, id, any_room) }
}

// Returns the limit that's named in the refusal, or none if the request is accepted.
fn quota_met(edit state: State, request: fn(edit State) fails error.Error) -> Text? {
  rows = copy state.steps
  request(edit state) catch refusal {
    expect refusal.status == 409 and refusal.code == "too_many_names".bytes
    expect state.steps.all_changes(rows, (_, _, _) => false)
    return ["200000", "400000"].first_where(it => refusal.text().contains(it)) else "neither"
  }

  none
}

fn asking(edit state: State, tx: Tx, id: Str, question: Question) -> Text? {
  quota_met(edit state, it => _ = ask(edit it, tx, id, question))
}

fn rechecking(edit state: State, tx: Tx, id: Str, number: Int) -> Text? {
  quota_met(edit state, it => _ = recheck(edit it, tx, id, number))
}

test "an operator's drafts share a quota of names, and other people's don't count" {
  set_time_limit(120s)
  var state = with_empty_hosts(2_000)
  ann = saved_state.fake_tx("ann", Moment.epoch())
  fill(edit state, ann, "first", 100)
  expect asking(edit state, ann, "first", any_room) == "200000"

  fill(edit state, ann, "second", 100)
  fill(edit state, ann, "third", 0)
  expect asking(edit state, ann, "third", any_room) == "400000"
  expect asking(edit state, ann, "third", on_empty_host) is none

  // One of these ids starts with Ann's.
  for other in ["bob", "anna"] {
    fill(edit state, saved_state.fake_tx(other, Moment.epoch()), "first", 1)
  }

  _ = withdraw(edit state, ann, "first", 1)
  expect asking(edit state, ann, "third", any_room) is none
  expect asking(edit state, ann, "third", any_room) == "400000"

  // A recheck that would add just one name is refused too, until there's room for it.
  commit_machine(edit state, "web", "h1", 1)
  refresh(edit state, ann, "third")
  expect rechecking(edit state, ann, "third", 1) == "400000"
  expect rechecking(edit state, ann, "third", 2) is none
  discard(edit state, ann, "second")
  expect rechecking(edit state, ann, "third", 1) is none
}

fn draining(edit state: State, tx: Tx, id: Str, host: Name, rack: Name? = none) -> Text? {
  quota_met(edit state, it => _ = drain_host(edit it, tx, id, Drain { host, rack }))
}

test "a drain's question counts toward both quotas of names, as does `hosts_for`" {
  set_time_limit(120s)
  var state = with_empty_hosts(2_000)
  commit_machine(edit state, "web", "h2", 1)
  ann = saved_state.fake_tx("ann", Moment.epoch())
  for (id, times) in [("first", 100), ("second", 100), ("third", 0)] {
    fill(edit state, ann, id, times)
  }

  for (id, limit) in [("first", "200000"), ("third", "400000")] {
    expect asking(edit state, ann, id, :hosts_for(Placing { machine: "web", rack: none })) == limit
    expect draining(edit state, ann, id, "h2") == limit
    expect draining(edit state, ann, id, "h1") is none
  }
}

test "a drain's two questions count together toward both quotas of names, and not as edits" {
  set_time_limit(120s)
  var state = with_empty_hosts(2_000)
  commit_machine(edit state, "web", "h2", 1)
  ann = saved_state.fake_tx("ann", Moment.epoch())
  for (id, times) in [("first", 99), ("second", 100), ("third", 0)] {
    fill(edit state, ann, id, times)
  }

  // There's room for the rack's 2,000 hosts, but not for web as well.
  expect draining(edit state, ann, "first", "h2", "a") == "200000"
  expect draining(edit state, ann, "third", "h2", "a") == "400000"
  expect draining(edit state, ann, "first", "h1", "a") is none
}

test "drafts that were saved over the operator's quota can do all that adds no names" {
  set_time_limit(120s)
  var state = with_empty_hosts(2_000)
  ann = saved_state.fake_tx("ann", Moment.epoch())
  step: Step =
    :asked(Asked { question: any_room, answer: questions.answer(state.plan(), any_room) })

  for id in ["first", "second", "third"] {
    _ = open(edit state, ann, id)
    _ = append_all(edit state, ann, id, List.filled(100, step))
    expect load(state, access.writer_for(ann), id).entries.size == 100
  }

  expect rechecking(edit state, ann, "first", 1) is none
  _ = make_edits(edit state, ann, "first", [
    :add(Add { machine: "web", host: "h2", memory_mb: 8, cpus: 1 }),
  ])
  fill(edit state, ann, "fourth", 0)
  expect asking(edit state, ann, "fourth", any_room) == "400000"
  expect asking(edit state, ann, "fourth", on_empty_host) is none
  expect submit(edit state, ann, "first", "ann") is none

  // That filled a host, so a recheck finds one name fewer, though it leaves Ann over the quota.
  _ = append_all(edit state, ann, "fourth", [step])
  refresh(edit state, ann, "second")
  expect rechecking(edit state, ann, "second", 1) is none
}
