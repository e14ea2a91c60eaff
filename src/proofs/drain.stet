// Why a drain's later moves leave its earlier ones safe.
part of drain

proof fn stays_or_leaves_safely(view: Model, steps: [Step], wanted: Drain, name: Text) {
  spec after = merge.after_steps(view, steps)

  require are_moves_off(view, steps, wanted)

  claim after.machines.get(name) == view.machines.get(name)
    or has_left_safely(view, after, name, wanted.host)

  if steps.last() is some(last) {
    earlier = steps[..steps.size - 1]
    stays_or_leaves_safely(view, earlier, wanted, name)
    move_leaves_machine_safe(merge.after_steps(view, earlier), last, wanted, name)
  }
}

proof fn move_leaves_machine_safe(view: Model, step: Step, wanted: Drain, name: Text) {
  spec after = merge.after_step(view, step)

  require is_move_off(view, step, wanted)

  claim if is_safely_placed(view, name) or (step is :edited(edited) and edited.name == name) {
    is_safely_placed(after, name)
  }

  if step is :edited(edited) and after.machines.get(name) is some(machine) {
    plan.one_machine_changes_load(view, after, edited.name, machine.host)
  }
}
