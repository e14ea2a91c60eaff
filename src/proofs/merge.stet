// Lemmas about replaying a draft. Plans are `==` if they only differ in their order.
part of merge

pub proof fn order_changes_no_view(a: Model, b: Model, steps: [Step]) {
  require a == b
  claim after_steps(a, steps) == after_steps(b, steps)

  if not steps.is_empty() { order_changes_no_view(a, b, steps[..steps.size - 1]) }
}

pub proof fn order_changes_no_truth(a: Model, b: Model, step: Step) {
  require a == b
  claim is_true_of(a, step) == is_true_of(b, step)

  if step is :asked(asked) {
    questions.order_changes_no_answer(a, b, asked.question, asked.answer)
  }
}

pub proof fn order_changes_no_verdict(a: Model, b: Model, steps: [Step]) {
  require a == b
  claim may_merge(a, steps) == may_merge(b, steps)
  claim every at in 0..steps.size { step_holds(a, steps, at) == step_holds(b, steps, at) }

  prove every at in 0..steps.size { step_holds(a, steps, at) == step_holds(b, steps, at) } by {
    order_changes_no_view(a, b, steps[..at])
    order_changes_no_truth(after_steps(a, steps[..at]), after_steps(b, steps[..at]), steps[at])
  }

  order_changes_no_view(a, b, steps)
  safety.order_changes_no_safety(after_steps(a, steps), after_steps(b, steps))
}

pub proof fn edits_machines_apart(plan: Model, steps: [Step]) {
  claim every name: Text {
    after_steps(plan, steps).machines.get(name)
      == machine_after(steps, name, plan.machines.get(name))
  }

  if not steps.is_empty() { edits_machines_apart(plan, steps[..steps.size - 1]) }
}

pub proof fn answers_change_no_view(plan: Model, a: [Step], b: [Step]) {
  require a.size == b.size, every at in 0..a.size { is_same_request(b[at], a[at]) }
  claim identical(after_steps(plan, a), after_steps(plan, b))

  if not a.is_empty() {
    answers_change_no_view(plan, a[..a.size - 1], b[..b.size - 1])
  }
}

pub proof fn question_changes_no_view(plan: Model, steps: [Step], at: Size) {
  require at < steps.size, steps[at] is :asked(_)
  claim identical(after_steps(plan, steps[..at] + steps[at + 1..]), after_steps(plan, steps))

  if at < steps.size - 1 { question_changes_no_view(plan, steps[..steps.size - 1], at) }
}

pub proof fn edit_changes_no_other_machine(plan: Model, steps: [Step], at: Size, name: Text) {
  require at < steps.size, steps[at] is :edited(edited) and edited.name != name
  claim after_steps(plan, steps[..at] + steps[at + 1..]).machines.get(name)
    == after_steps(plan, steps).machines.get(name)

  if at < steps.size - 1 {
    edit_changes_no_other_machine(plan, steps[..steps.size - 1], at, name)
  }
}

pub proof fn steps_follow_on(plan: Model, first: [Step], then: [Step]) {
  claim identical(after_steps(plan, first + then), after_steps(after_steps(plan, first), then))

  if not then.is_empty() { steps_follow_on(plan, first, then[..then.size - 1]) }
}
