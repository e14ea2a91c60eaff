// Changes to the plan. Each records what it replaced, so that rewinding the recent ones gives any
// earlier version, and a draft's snapshot needn't be stored. Rewinding only reads the history. An
// operator's undo, which is in undo.stet, adds to it.
part proofs/history

import json { Json }
import ./plan { Host, Machine, Model, Name, Plan, Rule }

// None means that there's nothing of that name.
pub data Diff<T> { name: Name, before: T?, after: T? }
pub Diff<T: Json> is Json { writes_null = true }

pub type Change = host(Diff<Host>) | machine(Diff<Machine>) | rule(Diff<Rule>)
pub Change is Json { tag = :member("kind") }

// The merge of a `draft`, the undo of the version that it `undoes`, or else one change by an
// administrator.
pub data Revision { by: Text, at: Moment, draft: Text?, undoes: Int? = none, changes: List<Change> }

spec fn with_value<T>(entries: SpecMap<Text, T>, name: Text, value: T?) -> SpecMap<Text, T> {
  if value is some(present) { entries.with_entry(name, present) } else { entries.without(name) }
}

pub spec fn with_change(plan: Model, change: Change) -> Model {
  match change {
    :host(diff) => Model { ..plan, hosts: with_value(plan.hosts, diff.name, diff.after) }
    :machine(diff) => Model { ..plan, machines: with_value(plan.machines, diff.name, diff.after) }
    :rule(diff) => Model { ..plan, rules: with_value(plan.rules, diff.name, diff.after) }
  }
}

pub spec fn with_changes(plan: Model, changes: [Change]) -> Model {
  last = changes.last() else return plan
  with_change(with_changes(plan, changes[..changes.size - 1]), last)
}

pub spec fn without_change(plan: Model, change: Change) -> Model {
  match change {
    :host(diff) => Model { ..plan, hosts: with_value(plan.hosts, diff.name, diff.before) }
    :machine(diff) => Model { ..plan, machines: with_value(plan.machines, diff.name, diff.before) }
    :rule(diff) => Model { ..plan, rules: with_value(plan.rules, diff.name, diff.before) }
  }
}

pub spec fn without_changes(plan: Model, changes: [Change]) -> Model {
  last = changes.last() else return plan
  without_changes(without_change(plan, last), changes[..changes.size - 1])
}

// Whether the change's `before` is what the plan has.
pub spec fn starts_from(plan: Model, change: Change) -> Bool {
  match change {
    :host(diff) => plan.hosts.get(diff.name) == diff.before
    :machine(diff) => plan.machines.get(diff.name) == diff.before
    :rule(diff) => plan.rules.get(diff.name) == diff.before
  }
}

// Whether each change starts from what those before it made of the plan.
pub spec fn follow_from(plan: Model, changes: [Change]) -> Bool {
  last = changes.last() else return true
  earlier = changes[..changes.size - 1]
  follow_from(plan, earlier) and starts_from(with_changes(plan, earlier), last)
}

// Whether the change's `after` is what the plan has.
pub spec fn ends_at(plan: Model, change: Change) -> Bool {
  match change {
    :host(diff) => plan.hosts.get(diff.name) == diff.after
    :machine(diff) => plan.machines.get(diff.name) == diff.after
    :rule(diff) => plan.rules.get(diff.name) == diff.after
  }
}

// Whether `older` is the view as it was before that change.
pub spec fn is_rewound(view: Model, change: Change, older: Model) -> Bool {
  ends_at(view, change) and older == without_change(view, change)
}

// Whether each change ends at what the plan was before those after it.
pub spec fn lead_to(plan: Model, changes: [Change]) -> Bool {
  last = changes.last() else return true
  ends_at(plan, last) and lead_to(without_change(plan, last), changes[..changes.size - 1])
}

pub spec fn is_machine_edited(changes: [Change], name: Text) -> Bool {
  any change in changes { change is :machine(diff) and diff.name == name }
}

// Whether each machine that the changes edit is the same in both plans, or absent from both.
pub spec fn agree_on_machines(a: Model, b: Model, changes: [Change]) -> Bool {
  every name: Text {
    if is_machine_edited(changes, name) { a.machines.get(name) == b.machines.get(name) }
  }
}

// The plan at that version, given the latest one and the revisions by the version that each made.
pub spec fn snapshot(latest: Model, revisions: SpecMap<Int, Revision>, version: Int) -> Model {
  decreases revisions.size() - version

  if version >= revisions.size() { return latest }
  next = snapshot(latest, revisions, version + 1)
  number = Int.of(version + 1) else return next
  revision = revisions.get(number) else return next
  without_changes(next, revision.changes)
}

pub fn set_entry<T: Copy + Owned>(edit entries: Map<Text, T>, name: Str, value: T?) {
  if value is some(present) { entries[name] = present } else { entries.swap_remove(name) }
}

pub fn apply(edit plan: Plan, change: Change) {
  claim plan.model() == with_change((old plan).model(), change)

  match change {
    :host(diff) => set_entry(edit plan.hosts, diff.name, diff.after)
    :machine(diff) => set_entry(edit plan.machines, diff.name, diff.after)
    :rule(diff) => set_entry(edit plan.rules, diff.name, diff.after)
  }
}

pub fn rewind(edit plan: Plan, change: Change) {
  claim identical(plan.model(), without_change((old plan).model(), change))

  match change {
    :host(diff) => set_entry(edit plan.hosts, diff.name, diff.before)
    :machine(diff) => set_entry(edit plan.machines, diff.name, diff.before)
    :rule(diff) => set_entry(edit plan.rules, diff.name, diff.before)
  }
}

pub fn rewind_all(edit plan: Plan, changes: [Change]) {
  claim identical(plan.model(), without_changes((old plan).model(), changes))

  for at, change in reverse changes {
    invariant identical(
      without_changes(plan.model(), changes[..at]),
      without_changes((old plan).model(), changes),
    )

    rewind(edit plan, change)
  }
}
