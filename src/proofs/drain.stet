// Why a drain's later moves leave its earlier ones safe, and why its rack's question covers them.
part of drain

proof fn stays_or_leaves_safely(view: Model, steps: [Step], wanted: Drain, name: Text) {
  spec after = merge.after_steps(view, steps)

  require are_moves_off(view, steps, wanted)

  claim after.machines.get(name) == view.machines.get(name)
    or has_left_safely(view, after, name, wanted.host)

  if steps.last() is some(last) {
    earlier = steps[..steps.size - 1]
    stays_or_leaves_safely(view, earlier, wanted, name)
    move_leaves_machine_safe(merge.after_steps(view, earlier), last, wanted, name)
  }
}

proof fn move_leaves_machine_safe(view: Model, step: Step, wanted: Drain, name: Text) {
  spec after = merge.after_step(view, step)

  require is_move_off(view, step, wanted)

  claim if is_safely_placed(view, name) or (step is :edited(edited) and edited.name == name) {
    is_safely_placed(after, name)
  }

  if step is :edited(edited) and after.machines.get(name) is some(machine) {
    plan.one_machine_changes_load(view, after, edited.name, machine.host)
  }
}

// Its moves only add to the other hosts' loads, so each one that it picks had room at the start.
pub proof fn destinations_had_room(view: Model, steps: [Step], wanted: Drain) {
  spec after = merge.after_steps(view, steps)

  require are_moves_off(view, steps, wanted)

  claim every host: Text {
    host == wanted.host
      or (view.memory_on(host) <= after.memory_on(host)
        and view.cpus_on(host) <= after.cpus_on(host))
  } by {
    if steps.last() is some(:edited(last)) {
      earlier = steps[..steps.size - 1]
      destinations_had_room(view, earlier, wanted)
      plan.one_machine_changes_load(merge.after_steps(view, earlier), after, last.name, host)
    }
  }

  claim every step in steps {
    step is :edited(edited)
      and edited.action is :update(update)
      and update.host is some(host)
      and has_room(view, host, Room { rack: wanted.rack })
  }

  if not steps.is_empty() { destinations_had_room(view, steps[..steps.size - 1], wanted) }
}
