// Finds which revision made an answer stale.
//
// It picks one thing that the old and new answers disagree about, and undoes revisions, newest
// first, until the old answer is right about that again. So it doesn't blame a change that was
// later reversed, or one that came after the damage was done.
part proofs/causes

import ./edits { Action, Edited }
import ./history { Change, Diff }
import ./merge { Asked, Step }
import ./plan { Machine, Model, Plan, Rule }
import ./questions { Answer, Question, is_right_about, is_true }

// The part of a plan that settles the disagreement.
type Focus = host(Text) | machine(Text) | pair(Text, Text)

pub type Trace {
  pub readonly answer_now: Answer,
  pub readonly asked: Asked,
  focus: Focus,
  own_edits: Map<Text, Action>,  // what the draft's earlier steps do to each machine
  part: Plan,  // Only the focus, so that asking again after each revision is cheap.
}
  claim @focus.settles(@asked.question)

// `earlier` has the draft's steps before the stale one.
pub fn start(plan: Plan, earlier: [Step], asked: Asked) -> Trace? {
  spec now = merge.after_steps(plan.model(), earlier)
  claim if result is some(it) {
    identical(it.asked, asked)
      and is_true(now, asked.question, it.answer_now)
      and it.has_edits_of(earlier)
      and it.is_at(plan.model())
  }

  // Any answer that was once true, and now isn't, is wrong about the name that's picked.
  claim every then: Model {
    if is_true(then, asked.question, asked.answer)
        and not is_true(now, asked.question, asked.answer) {
      result is some(it) and not is_right_about(now, asked.question, asked.answer, it.disputed())
    }
  }

  var view = copy plan, own_edits = Map<Text, Action>()
  for at, step in earlier {
    invariant identical(view.model(), merge.after_steps(plan.model(), earlier[..at]))
    invariant are_edits_of(own_edits, earlier[..at])

    merge.take_step(edit view, step)
    :edited(Edited { name, action, .. }) = step else continue
    own_edits[name] = if own_edits.get(name) is some(first) { first.then(action) } else { action }
  }

  answer_now = questions.answer(view, asked.question)
  focus: Focus = match asked.question {
    :hosts_with_room(_) => :host(try first_difference(asked.answer, answer_now))
    :host(of) => :host(of.host)
    :machines_on(_) => :machine(try first_difference(asked.answer, answer_now))
    :machine(of) => :machine(of.machine)
    :separated_from(of) => :pair(of.machine, try first_difference(asked.answer, answer_now))
  }

  proof merge.edits_machines_apart(plan.model(), earlier)
  Trace { answer_now, asked, focus, own_edits, part: focus.part_of(view) }
}

// Undoes the next older revision, and returns those of its changes that mattered.
pub fn Trace.undo(edit self, changes: [Change]) -> List<Change> {
  claim @is_same_search(old self)
  claim every change in result { changes.has(change) }
  claim if result.is_empty() { identical(self, old self) }
  claim every plan: Model {
    if (old self).is_at(plan) and history.lead_to(plan, changes) {
      @is_at(history.without_changes(plan, changes))
    }
  }

  var relevant = List<Change>()
  for at, change in reverse changes {
    invariant every plan: Model {
      if (old self).is_at(plan) and history.lead_to(plan, changes) {
        @is_at(undone_from(plan, changes, at))
          and history.lead_to(undone_from(plan, changes, at), changes[..at])
          and identical(
            history.without_changes(undone_from(plan, changes, at), changes[..at]),
            history.without_changes(plan, changes),
          )
      }
    }

    if @undo_one(change) { relevant.push(change) }
  }

  relevant.reversed()
}

// Returns whether the change mattered.
fn Trace.undo_one(edit self, change: Change) -> Bool {
  claim @is_same_search(old self)
  claim result or identical(self, old self)
  claim every plan: Model {
    if (old self).is_at(plan) and history.ends_at(plan, change) {
      @is_at(history.without_change(plan, change))
    }
  }

  if not @is_relevant(change) { return false }
  seen = @through_own_edits(change) else change
  history.undo(edit @part, seen)
  true
}

pub fn Trace.is_to_own_machine(self, change: Change) -> Bool {
  change is :machine(diff) and @own_edits.has(diff.name)
}

// If the change is to a machine that the draft has edited, returns what's left of it after those
// edits. A move hides someone else's move, for instance, but not their resize.
fn Trace.through_own_edits(self, change: Change) -> Change? {
  :machine(Diff { name, before, after }) = change else return none
  action = try @own_edits.get(name)
  :machine(Diff { name, before: action.applied_to(before), after: action.applied_to(after) })
}

fn Trace.is_relevant(self, change: Change) -> Bool {
  seen = @through_own_edits(change) else return @focus.is_touched_by(change)
  seen is :machine(diff) and diff.before != diff.after and @focus.is_touched_by(seen)
}

fn Focus.is_touched_by(self, change: Change) -> Bool {
  match (self, change) {
    (:host(host), :host(diff)) => diff.name == host
    (:host(host), :machine(diff)) => diff.before?.host == host or diff.after?.host == host
    (:machine(machine), :machine(diff)) => diff.name == machine
    (:pair(a, b), :rule(diff)) => has_both(diff.before, a, b) or has_both(diff.after, a, b)
    else => false
  }
}

pub fn Trace.is_old_answer_right(self) -> Bool {
  claim result == @is_right_of_part()

  answer = questions.answer(@part, @asked.question)
  (:names(was), :names(now)) = (@asked.answer, answer) else return answer == @asked.answer
  was.has(@disputed()) == now.has(@disputed())
}

pub fn Trace.disputed(self) -> Str {
  :host(name) | :machine(name) | :pair(_, name) = @focus
  name
}

fn Focus.part_of(self, view: Plan) -> Plan {
  match self {
    :host(host) => Plan {
      hosts: view.hosts.filter((name, _) => name == host),
      machines: view.machines.filter((_, machine) => machine.host == host),
    }
    :machine(machine) => Plan { machines: view.machines.filter((name, _) => name == machine) }
    :pair(a, b) => Plan { rules: view.rules.filter((_, rule) => has_both(rule, a, b)) }
  }
}

fn has_both(rule: Rule?, a: Str, b: Str) -> Bool {
  rule is some(found) and found.machines.has(a) and found.machines.has(b)
}

// Returns the first name that only one of the answers has.
fn first_difference(old_answer: Answer, new_answer: Answer) -> Text? {
  claim if old_answer is :names(was) and new_answer is :names(now) {
    if result is some(name) {
      was.has(name) != now.has(name)
    } else {
      every name: Text { was.has(name) == now.has(name) }
    }
  }

  (:names(was), :names(now)) = (old_answer, new_answer) else return none
  was.difference(now).union(now.difference(was)).keys().min()
}
