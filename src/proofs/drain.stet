// What it means for steps to be a drain, and why those do no harm and keep to their rack.
part of drain

// Whether the steps are true answers to the drain's questions, and then moves that empty its host.
spec fn is_drain(view: Model, steps: [Step], wanted: Drain) -> Bool {
  expected = questions_of(wanted)
  steps.size >= expected.size
    and answers_all(view, steps[..expected.size], expected)
    and empties(view, steps[expected.size..], wanted)
}

spec fn questions_of(wanted: Drain) -> [Question] {
  about_host: Question = :machines_on(OfHost { host: wanted.host })
  if wanted.rack is none {
    [about_host]
  } else {
    [about_host, :hosts_with_room(Room { rack: wanted.rack })]
  }
}

spec fn answers_all(view: Model, steps: [Step], expected: [Question]) -> Bool {
  steps.size == expected.size
    and every at, step in steps { is_true_answer(view, step, expected[at]) }
}

spec fn is_true_answer(view: Model, step: Step, question: Question) -> Bool {
  step is :asked(asked) and asked.question == question and merge.is_true_of(view, step)
}

// Whether the step moves one of the host's machines to a host that `hosts_for` would give.
spec fn is_move_off(view: Model, step: Step, wanted: Drain) -> Bool {
  step is :edited(edited)
    and edited.before == view.machines.get(edited.name)
    and is_on(view, edited.name, wanted.host)
    and edited.action is :update(update)
    and update.size is none
    and update.host is some(host)
    and can_take(view, host, Placing { machine: edited.name, rack: wanted.rack })
}

spec fn are_moves_off(view: Model, steps: [Step], wanted: Drain) -> Bool {
  every at, step in steps {
    is_move_off(merge.after_steps(view, steps[..at]), step, wanted)
  }
}

spec fn empties(view: Model, steps: [Step], wanted: Drain) -> Bool {
  are_moves_off(view, steps, wanted)
    and every name: Text { not is_on(merge.after_steps(view, steps), name, wanted.host) }
}

// Whether the machine's host is open, isn't overfilled, and has none that it's separated from.
spec fn is_safely_placed(view: Model, name: Text) -> Bool {
  view.machines.get(name) is some(machine)
    and view.hosts.get(machine.host) is some(host)
    and not host.closed
    and view.memory_on(machine.host) <= host.memory_mb
    and view.cpus_on(machine.host) <= host.cpus
    and not questions.is_blocked(view, name, machine.host)
}

// Whether the machine has left that host for a safe place, and is the size that it was.
spec fn has_left_safely(before: Model, after: Model, name: Text, host: Text) -> Bool {
  before.machines.get(name) is some(was)
    and after.machines.get(name) is some(now)
    and was.host == host
    and now.host != host
    and now.memory_mb == was.memory_mb
    and now.cpus == was.cpus
    and is_safely_placed(after, name)
}

pub proof fn draining_does_no_harm(view: Model, steps: [Step], wanted: Drain, name: Text) {
  spec after = merge.after_steps(view, steps)

  require empties(view, steps, wanted)

  claim if is_on(view, name, wanted.host) {
    has_left_safely(view, after, name, wanted.host)
  } else {
    after.machines.get(name) == view.machines.get(name)
  }

  stays_or_leaves_safely(view, steps, wanted, name)
}

// However the plan has changed, if what the drain asked about its rack still holds, each of its
// moves is to a host in that rack.
pub proof fn drain_keeps_to_its_rack(view: Model, steps: [Step], wanted: Drain, now: Model) {
  require is_drain(view, steps, wanted), wanted.rack is not none
  require every step in steps {
    if step is :asked(asked) and asked.question is :hosts_with_room(_) {
      merge.is_true_of(now, step)
    }
  }

  claim every step in steps {
    if step is :edited(edited) {
      edited.action is :update(update)
        and update.host is some(host)
        and now.hosts.get(host)?.rack == wanted.rack
    }
  }

  destinations_had_room(view, steps[questions_of(wanted).size..], wanted)
}

proof fn drain_step_holds(view: Model, steps: [Step], wanted: Drain, at: Int) {
  require is_drain(view, steps, wanted), 0 <= at < steps.size
  claim merge.step_holds(view, steps, at)

  questions_change_no_view(view, steps[..at], min(at, questions_of(wanted).size))
}

// The steps begin with that many questions.
proof fn questions_change_no_view(view: Model, steps: [Step], count: Int) {
  require 0 <= count <= steps.size, every at in 0..count { steps[at] is :asked(_) }
  decreases count
  claim identical(merge.after_steps(view, steps), merge.after_steps(view, steps[count..]))

  if count > 0 { questions_change_no_view(view, steps[1..], count - 1) }
}

proof fn stays_or_leaves_safely(view: Model, steps: [Step], wanted: Drain, name: Text) {
  spec after = merge.after_steps(view, steps)

  require are_moves_off(view, steps, wanted)

  claim after.machines.get(name) == view.machines.get(name)
    or has_left_safely(view, after, name, wanted.host)

  if steps.last() is some(last) {
    earlier = steps[..steps.size - 1]
    stays_or_leaves_safely(view, earlier, wanted, name)
    move_leaves_machine_safe(merge.after_steps(view, earlier), last, wanted, name)
  }
}

proof fn move_leaves_machine_safe(view: Model, step: Step, wanted: Drain, name: Text) {
  spec after = merge.after_step(view, step)

  require is_move_off(view, step, wanted)

  claim if is_safely_placed(view, name) or (step is :edited(edited) and edited.name == name) {
    is_safely_placed(after, name)
  }

  if step is :edited(edited) and after.machines.get(name) is some(machine) {
    plan.one_machine_changes_load(view, after, edited.name, machine.host)
  }
}

// Its moves only add to the other hosts' loads, so each one that it picks had room at the start.
proof fn destinations_had_room(view: Model, steps: [Step], wanted: Drain) {
  spec after = merge.after_steps(view, steps)

  require are_moves_off(view, steps, wanted)

  claim every host: Text {
    host == wanted.host
      or (view.memory_on(host) <= after.memory_on(host)
        and view.cpus_on(host) <= after.cpus_on(host))
  } by {
    if steps.last() is some(:edited(last)) {
      earlier = steps[..steps.size - 1]
      destinations_had_room(view, earlier, wanted)
      plan.one_machine_changes_load(merge.after_steps(view, earlier), after, last.name, host)
    }
  }

  claim every step in steps {
    step is :edited(edited)
      and edited.action is :update(update)
      and update.host is some(host)
      and has_room(view, host, Room { rack: wanted.rack })
  }

  if not steps.is_empty() { destinations_had_room(view, steps[..steps.size - 1], wanted) }
}
