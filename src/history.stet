// Changes to the plan. Each records what it replaced, so that undoing the recent ones gives any
// earlier version, and a draft's snapshot needn't be stored.
import json { Json }
import ./plan { Host, Machine, Model, Name, Plan, Rule }

// None means that there's nothing of that name.
pub data Diff<T> { name: Name, before: T?, after: T? }
pub Diff<T: Json> is Json { writes_null = true }

pub type Change = host(Diff<Host>) | machine(Diff<Machine>) | rule(Diff<Rule>)
pub Change is Json { tag = :member("kind") }

// One merge, or one change by an administrator, which has no `draft`.
pub data Revision { by: Text, at: Moment, draft: Text?, changes: List<Change> }

spec fn with_value<T>(entries: SpecMap<Text, T>, name: Text, value: T?) -> SpecMap<Text, T> {
  if value is some(present) { entries.with_entry(name, present) } else { entries.without(name) }
}

pub spec fn with_change(plan: Model, change: Change) -> Model {
  match change {
    :host(diff) => Model { ..plan, hosts: with_value(plan.hosts, diff.name, diff.after) }
    :machine(diff) => Model { ..plan, machines: with_value(plan.machines, diff.name, diff.after) }
    :rule(diff) => Model { ..plan, rules: with_value(plan.rules, diff.name, diff.after) }
  }
}

pub spec fn with_changes(plan: Model, changes: [Change]) -> Model {
  last = changes.last() else return plan
  with_change(with_changes(plan, changes[..changes.size - 1]), last)
}

pub proof fn order_changes_no_result(a: Model, b: Model, changes: [Change]) {
  require a == b
  claim with_changes(a, changes) == with_changes(b, changes)

  if not changes.is_empty() { order_changes_no_result(a, b, changes[..changes.size - 1]) }
}

pub fn set_entry<T: Copy + Owned>(edit entries: Map<Text, T>, name: Str, value: T?) {
  if value is some(present) { entries[name] = present } else { entries.swap_remove(name) }
}

pub fn apply(edit plan: Plan, change: Change) {
  claim plan.model() == with_change((old plan).model(), change)

  match change {
    :host(diff) => set_entry(edit plan.hosts, diff.name, diff.after)
    :machine(diff) => set_entry(edit plan.machines, diff.name, diff.after)
    :rule(diff) => set_entry(edit plan.rules, diff.name, diff.after)
  }
}

pub fn undo(edit plan: Plan, change: Change) {
  match change {
    :host(diff) => set_entry(edit plan.hosts, diff.name, diff.before)
    :machine(diff) => set_entry(edit plan.machines, diff.name, diff.before)
    :rule(diff) => set_entry(edit plan.rules, diff.name, diff.before)
  }
}
