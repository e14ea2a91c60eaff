// How many of a refusal's stale steps are explained. The rest are only listed by number.
//
// The history has no quota, and every other writer waits while a refusal reads it. Each explanation
// may read all of the changes since its answer, so a draft that's far behind gets fewer.
import ./history { Change }
import ./state { Entry, State }

// An answer can be long, so there's a limit however short the history is.
const max_explained = 20

// All of a refusal's explanations share this budget.
const max_changes_read = 5_000_000

// A trace of `hosts_for` may have to count each name in a rule that it rewinds, which takes about
// as long as this many other changes.
const hosts_for_rule_cost = 50

// Returns how many steps to explain, from the first of those at the `stale` positions.
pub fn steps_to_explain(state: State, entries: [(Int, Entry)], stale: [Int]) -> Size {
  proved require not stale.is_empty()
  claim result >= 1

  candidates = stale.first_items(max_explained)
  oldest = candidates.map(at => entries[at].1.version).min() else panic("a step is stale")
  has_hosts_for = candidates.any(at => {
    entries[at].1.step is :asked(asked) and asked.question is :hosts_for(_)
  })

  min_rule_cost = if has_hosts_for { hosts_for_rule_cost } else { 1 }
  min(candidates.size, affordable_traces(state, oldest, max_changes_read, min_rule_cost))
}

// Returns how many answers from that version can be traced by reading that many changes. The first
// is traced whatever it takes.
fn affordable_traces(state: State, answered_at: Int, budget: Size, min_rule_cost: Int = 1) -> Size {
  claim result >= 1

  var behind = 0
  for version in answered_at + 1..=state.version() {
    revision = state.revisions.get(version) else panic("every version has its revision")
    behind += max(revision.changes.sum(change => reading_cost(change, min_rule_cost)), 1)
    if behind > budget { return 1 }
  }

  max(budget / max(behind, 1), 1)
}

// Reading a change to a rule copies each of its names, even if the trace isn't about them.
fn reading_cost(change: Change, min_rule_cost: Int) -> Int {
  :rule(diff) = change else return 1
  name_count = max(diff.before?.machines.size else 0, diff.after?.machines.size else 0)
  max(name_count, min_rule_cost)
}
