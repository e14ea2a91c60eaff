// Why a trace's small part of the plan gives the same verdict as the whole of it would.
part of causes

spec fn Focus.settles(self, question: Question) -> Bool {
  match question {
    :hosts_with_room(_) => self is :host(_)
    :host(of) => self is :host(it) and it.name == of.host
    :machines_on(_) => self is :machine(_)
    :machine(of) => self is :machine(it) and it.name == of.machine
    :separated_from(of) => self is :pair(it) and it.machine == of.machine
    :hosts_for(of) => self is :fit(it) and it.guest.name == of.machine
  }
}

spec fn edited_by(edits: Map<Text, Action>, name: Text, was: Machine?) -> Machine? {
  if edits.get(name) is some(action) { action.applied_to(was) } else { was }
}

spec fn are_edits_of(edits: Map<Text, Action>, steps: [Step]) -> Bool {
  every name: Text {
    every was: Machine? {
      edited_by(edits, name, was) == merge.machine_after(steps, name, was)
    }
  }
}

pub spec fn Trace.has_edits_of(self, steps: [Step]) -> Bool { identical(@earlier, steps) }

pub spec fn Trace.is_same_search(self, before: Trace) -> Bool {
  identical(@answer_now, before.answer_now)
    and identical(@asked, before.asked)
    and @disputed() == before.disputed()
    and identical(@earlier, before.earlier)
}

spec fn Focus.is_part_of(self, view: Model) -> Bool {
  match self {
    :host(it) => it.is_part_of(view)
    :machine(it) => it.machine == view.machines.get(it.name)
    :pair(it) => every name: Text {
      it.rules.has(name) == has_both(view.rules.get(name), it.machine, it.other)
    }
    :fit(it) => it.host.is_part_of(view)
      and it.guest.machine == view.machines.get(it.guest.name)
      and it.blockers.is_about(it.guest.name, it.host.name)
      and it.blockers.is_part_of(view)
  }
}

spec fn HostFocus.is_part_of(self, view: Model) -> Bool {
  @capacity == view.hosts.get(@name)
    and @load.memory_mb == view.memory_on(@name)
    and @load.cpus == view.cpus_on(@name)
}

// Whether its focus is as it is in that plan, once the draft's own edits are made.
pub spec fn Trace.is_at(self, whole: Model) -> Bool {
  @focus.is_part_of(merge.after_steps(whole, @earlier))
}

// Whether the old answer is right about the disputed name in that plan, with those edits.
pub spec fn Trace.is_right_in(self, whole: Model) -> Bool {
  is_right_about(merge.after_steps(whole, @earlier), @asked.question, @asked.answer, @disputed())
}

pub proof fn focus_settles_it(trace: Trace, a: Model, b: Model) {
  require trace.is_at(a), trace.is_at(b)
  claim trace.is_right_in(a) == trace.is_right_in(b)

  if trace.focus is :fit(it) {
    blockers.finds_every_blocker(it.blockers, merge.after_steps(a, trace.earlier))
  }
}

pub proof fn order_changes_no_focus(trace: Trace, a: Model, b: Model) {
  require a == b, trace.is_at(a)
  claim trace.is_at(b)

  merge.order_changes_no_view(a, b, trace.earlier)
  plan.order_changes_no_load(
    merge.after_steps(a, trace.earlier),
    merge.after_steps(b, trace.earlier),
  )
  blockers.order_changes_no_mentions(a.rules, b.rules)
}

// Rewinding a change to the plan rewinds what the draft saw of it.
proof fn rewinding_shows_in_view(trace: Trace, whole: Model, change: Change) {
  require history.ends_at(whole, change)
  claim is_rewound(
    merge.after_steps(whole, trace.earlier),
    trace.through_own_edits(change) else change,
    merge.after_steps(history.without_change(whole, change), trace.earlier),
  )

  merge.edits_machines_apart(whole, trace.earlier)
  merge.edits_machines_apart(history.without_change(whole, change), trace.earlier)
}

proof fn rewinding_changes_load(view: Model, change: Change, older: Model, host: Text) {
  require is_rewound(view, change, older)
  claim if change is :machine(diff) {
    older.memory_on(host) + share_of(host, diff.after).memory_mb
        == view.memory_on(host) + share_of(host, diff.before).memory_mb
      and older.cpus_on(host) + share_of(host, diff.after).cpus
        == view.cpus_on(host) + share_of(host, diff.before).cpus
  } else {
    older.memory_on(host) == view.memory_on(host) and older.cpus_on(host) == view.cpus_on(host)
  }

  if change is :machine(diff) {
    plan.one_machine_changes_load(view, older, diff.name, host)
  } else {
    plan.same_machines_same_load(view, older, host)
  }
}

// So a trace may skip a change that doesn't touch its focus, or that changed nothing.
proof fn other_changes_keep_focus(focus: Focus, view: Model, change: Change, older: Model) {
  require is_rewound(view, change, older), focus.is_part_of(view)
  require not focus.is_touched_by(change)
    or (change is :machine(diff) and diff.before == diff.after)
  claim focus.is_part_of(older)

  if focus is :host(it) { rewinding_changes_load(view, change, older, it.name) }
  if focus is :fit(it) {
    rewinding_changes_load(view, change, older, it.host.name)
    blockers.rewinding_changes_mentions(view, change, older, it.guest.name)
  }
}

// The plan with the changes from that position on rewound.
spec fn rewound_from(whole: Model, changes: [Change], at: Int) -> Model {
  decreases changes.size - at

  change = changes.get(at) else return whole
  history.without_change(rewound_from(whole, changes, at + 1), change)
}
