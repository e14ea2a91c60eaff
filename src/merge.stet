// Whether a draft may be merged.
//
// A draft is the list of what its operator asked and edited, in order. A merge replays that list on
// the plan as it is now, so each question is asked again with just the edits that came before it.
// If every answer is the same, the operator could have done the same work a moment ago.
part proofs/merge

import ./edits { Edited }
import ./history { Change }
import ./plan { Machine, Model, Plan }
import ./questions { Answer, OfMachine, Question, is_true }
import ./safety { Violation, is_safe }

pub type Step = asked(Asked) | edited(Edited)
pub data Asked { question: Question, answer: Answer }

// Returns what has to hold for the step to merge. An edit relies on an answer too: what its machine
// was, or that there was none.
pub fn Step.question_and_answer(self) -> Asked {
  match self {
    :asked(asked) => asked
    :edited(edited) => Asked {
      question: :machine(OfMachine { machine: edited.name }),
      answer: :machine(edited.before),
    }
  }
}

// How many names its answer lists.
pub fn Step.name_count(self) -> Size {
  if self is :asked(asked) and asked.answer is :names(names) { names.size } else { 0 }
}

// Whether they're the same question, or the same edit, whatever answers they rely on.
pub spec fn is_same_request(a: Step, b: Step) -> Bool {
  match a {
    :asked(was) => b is :asked(now) and now.question == was.question
    :edited(was) => b is :edited(now) and now.name == was.name and now.action == was.action
  }
}

// Whether the answer that the step relies on is true of the view.
pub spec fn is_true_of(view: Model, step: Step) -> Bool {
  match step {
    :asked(asked) => is_true(view, asked.question, asked.answer)
    :edited(edited) => view.machines.get(edited.name) == edited.before
  }
}

// Returns the same question or edit, relying on what the view says.
pub fn Step.rechecked(self, view: Plan) -> Step {
  claim is_same_request(self, result) and is_true_of(view.model(), result)

  match self {
    :asked(asked) => :asked(Asked { ..asked, answer: questions.answer(view, asked.question) })
    :edited(edited) => :edited(Edited { ..edited, before: view.machines.get(edited.name) })
  }
}

// `stale` has the positions of the steps whose answers have changed.
pub type Refusal = stale(List<Int>) | unsafe_plan(Violation)

// The plan with the steps' edits made.
pub spec fn after_steps(plan: Model, steps: [Step]) -> Model {
  claim identical(result.hosts, plan.hosts) and identical(result.rules, plan.rules)
  claim every name: Text {
    if not touches(steps, name) { result.machines.get(name) == plan.machines.get(name) }
  }

  last = steps.last() else return plan
  after_step(after_steps(plan, steps[..steps.size - 1]), last)
}

pub spec fn after_step(view: Model, step: Step) -> Model {
  :edited(edited) = step else return view
  after = edited.action.applied_to(view.machines.get(edited.name))
  machine = after else return Model { ..view, machines: view.machines.without(edited.name) }
  Model { ..view, machines: view.machines.with_entry(edited.name, machine) }
}

// What the steps' edits make of one machine.
pub spec fn machine_after(steps: [Step], name: Text, start: Machine?) -> Machine? {
  last = steps.last() else return start
  machine = machine_after(steps[..steps.size - 1], name, start)
  if last is :edited(edited) and edited.name == name {
    edited.action.applied_to(machine)
  } else {
    machine
  }
}

spec fn touches(steps: [Step], machine: Text) -> Bool {
  any step in steps { step is :edited(edited) and edited.name == machine }
}

pub spec fn step_holds(plan: Model, steps: [Step], at: Int) -> Bool {
  step = steps.get(at) else return true
  is_true_of(after_steps(plan, steps[..at]), step)
}

pub fn take_step(edit view: Plan, step: Step) {
  claim identical(view.model(), after_step((old view).model(), step))

  :edited(edited) = step else return
  after = edited.action.applied_to(view.machines.get(edited.name))
  history.set_entry(edit view.machines, edited.name, after)
}

pub spec fn all_hold(plan: Model, steps: [Step]) -> Bool {
  every at in 0..steps.size { step_holds(plan, steps, at) }
}

pub spec fn may_merge(plan: Model, steps: [Step]) -> Bool {
  merged = after_steps(plan, steps)
  is_safe(merged) and safety.respects_closed_hosts(plan, merged) and all_hold(plan, steps)
}

// Whether the refusal lists each step whose answer has changed, and no other.
pub spec fn names_stale_steps(refused: Refusal?, plan: Model, steps: [Step]) -> Bool {
  (every at in 0..steps.size {
    (refused is some(:stale(positions)) and positions.has(at)) == not step_holds(plan, steps, at)
  })
    and if refused is some(:stale(positions)) {
      not positions.is_empty() and every at in positions { 0 <= at < steps.size }
    }
}

pub fn refusal(plan: Plan, steps: [Step]) -> Refusal? {
  claim (result is none) == may_merge(plan.model(), steps)
  claim names_stale_steps(result, plan.model(), steps)

  var view = copy plan, stale = List<Int>()
  for at, step in steps {
    invariant identical(view.model(), after_steps(plan.model(), steps[..at]))
    invariant every i: Int {
      stale.has(i) == (0 <= i < at and not step_holds(plan.model(), steps, i))
    }

    Asked { question, answer } = step.question_and_answer()
    if not questions.holds(view, question, answer) { stale.push(at) }
    take_step(edit view, step)
  }

  if not stale.is_empty() { return :stale(stale) }
  if safety.find_arrival(plan, view) is some(found) { return :unsafe_plan(:closed_host(found)) }
  :unsafe_plan(try safety.find_violation(view))
}

// Returns the draft's edits, as changes to a plan in which its answers hold.
pub fn changes(steps: [Step]) -> List<Change> {
  claim every change in result { change is :machine(_) }
  claim every plan: Plan {
    if all_hold(plan.model(), steps) {
      history.with_changes(plan.model(), result) == after_steps(plan.model(), steps)
        and history.follow_from(plan.model(), result)
    }
  }

  var found = List<Change>()
  for at, step in steps {
    invariant every plan: Plan {
      if all_hold(plan.model(), steps) {
        identical(history.with_changes(plan.model(), found), after_steps(plan.model(), steps[..at]))
          and history.follow_from(plan.model(), found)
      }
    }

    if step is :edited(edited) { found.push(:machine(edited.diff())) }
  }

  found
}

// A draft that merges began its edits of each machine from what that machine is now, so it
// overwrites nobody else's change.
pub proof fn overwrites_nothing_unseen(plan: Plan, steps: [Step], at: Size) {
  require at < steps.size
  claim if refusal(plan, steps) is none
      and steps[at] is :edited(edited)
      and not touches(steps[..at], edited.name) {
    plan.machines.get(edited.name) == edited.before
  }
}

// A draft changes nothing about a machine that none of its edits asked to change, whatever the plan
// has become, and however its steps have been rechecked.
pub proof fn changes_nothing_unasked(plan: Model, steps: [Step], name: Text) {
  claim if after_steps(plan, steps).machines.get(name) is some(now)
      and not any step in steps { adds(step, name) } {
    plan.machines.get(name) is some(was)
      and (now.host == was.host or any step in steps { moves(step, name) })
      and ((now.memory_mb == was.memory_mb and now.cpus == was.cpus)
        or any step in steps { resizes(step, name) })
  }

  if not steps.is_empty() { changes_nothing_unasked(plan, steps[..steps.size - 1], name) }
}

spec fn adds(step: Step, name: Text) -> Bool {
  step is :edited(edited) and edited.name == name and edited.action is :put(_)
}

spec fn moves(step: Step, name: Text) -> Bool {
  step is :edited(edited)
    and edited.name == name
    and edited.action is :update(update)
    and update.host is not none
}

spec fn resizes(step: Step, name: Text) -> Bool {
  step is :edited(edited)
    and edited.name == name
    and edited.action is :update(update)
    and update.size is not none
}
