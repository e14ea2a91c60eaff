// Changes to the plan. Each records what it replaced, so that undoing the recent ones gives any
// earlier version, and a draft's snapshot needn't be stored.
import json { Json }
import ./plan { Host, Machine, Name, Plan, Rule }

// None means that there's nothing of that name.
pub data Diff<T> { name: Name, before: T?, after: T? }
pub Diff<T: Json> is Json { writes_null = true }

pub type Change = host(Diff<Host>) | machine(Diff<Machine>) | rule(Diff<Rule>)
pub Change is Json { tag = :member("kind") }

// One merge, or one change by an administrator, which has no `draft`.
pub data Revision { by: Text, at: Moment, draft: Text?, changes: List<Change> }

// What a machine is after the changes, if it began as `start`.
pub spec fn machine_after(start: Machine?, changes: [Change], name: Text) -> Machine? {
  last = changes.last() else return start
  if last is :machine(diff) and diff.name == name { return diff.after }
  machine_after(start, changes[..changes.size - 1], name)
}

pub fn set_entry<T: Copy + Owned>(edit entries: Map<Text, T>, name: Str, value: T?) {
  if value is some(present) { entries[name] = present } else { entries.swap_remove(name) }
}

pub fn apply(edit plan: Plan, change: Change) {
  match change {
    :host(diff) => set_entry(edit plan.hosts, diff.name, diff.after)
    :machine(diff) => set_entry(edit plan.machines, diff.name, diff.after)
    :rule(diff) => set_entry(edit plan.rules, diff.name, diff.after)
  }
}

pub fn undo(edit plan: Plan, change: Change) {
  match change {
    :host(diff) => set_entry(edit plan.hosts, diff.name, diff.before)
    :machine(diff) => set_entry(edit plan.machines, diff.name, diff.before)
    :rule(diff) => set_entry(edit plan.rules, diff.name, diff.before)
  }
}
