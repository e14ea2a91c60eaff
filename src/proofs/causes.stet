// Why a trace's small part of the plan gives the same verdict as the whole of it would.
part of causes

spec fn Focus.settles(self, question: Question) -> Bool {
  match question {
    :hosts_with_room(_) => self is :host(_)
    :host(of) => self is :host(name) and name == of.host
    :machines_on(_) => self is :machine(_)
    :machine(of) => self is :machine(name) and name == of.machine
    :separated_from(of) => self is :pair(name, _) and name == of.machine
  }
}

spec fn edited_by(edits: Map<Text, Action>, name: Text, was: Machine?) -> Machine? {
  if edits.get(name) is some(action) { action.applied_to(was) } else { was }
}

spec fn are_edits_of(edits: Map<Text, Action>, steps: [Step]) -> Bool {
  every name: Text {
    every was: Machine? {
      edited_by(edits, name, was) == merge.machine_after(steps, name, was)
    }
  }
}

pub spec fn Trace.has_edits_of(self, steps: [Step]) -> Bool { are_edits_of(@own_edits, steps) }

pub spec fn Trace.is_same_search(self, before: Trace) -> Bool {
  identical(@answer_now, before.answer_now)
    and identical(@asked, before.asked)
    and identical(@focus, before.focus)
    and identical(@own_edits, before.own_edits)
}

// Whether its part has the focus as it is in that plan, once the draft's own edits are made.
pub spec fn Trace.is_at(self, whole: Model) -> Bool {
  part = @part.model()
  match @focus {
    :host(host) => part.hosts.get(host) == whole.hosts.get(host) and every name: Text {
      plan.if_on(host, part.machines.get(name))
        == plan.if_on(host, edited_by(@own_edits, name, whole.machines.get(name)))
    }
    :machine(name) =>
      part.machines.get(name) == edited_by(@own_edits, name, whole.machines.get(name))
    :pair(a, b) => every name: Text {
      has_both(part.rules.get(name), a, b) == has_both(whole.rules.get(name), a, b)
    }
  }
}

pub spec fn Trace.is_right_of_part(self) -> Bool {
  is_right_about(@part.model(), @asked.question, @asked.answer, @disputed())
}

pub proof fn part_settles_it(trace: Trace, whole: Model, earlier: [Step]) {
  require trace.has_edits_of(earlier), trace.is_at(whole)
  claim trace.is_right_of_part() == is_right_about(
    merge.after_steps(whole, earlier),
    trace.asked.question,
    trace.asked.answer,
    trace.disputed(),
  )

  merge.edits_machines_apart(whole, earlier)
  if trace.focus is :host(host) {
    plan.same_machines_same_load(trace.part.model(), merge.after_steps(whole, earlier), host)
  }
}

// The plan with the changes from that position on undone.
spec fn undone_from(whole: Model, changes: [Change], at: Int) -> Model {
  decreases changes.size - at

  change = changes.get(at) else return whole
  history.without_change(undone_from(whole, changes, at + 1), change)
}
