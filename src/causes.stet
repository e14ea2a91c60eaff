// Finds which revision made an answer stale.
//
// It picks one thing that the old and new answers disagree about, and undoes revisions, newest
// first, until the old answer is right about that again. So it doesn't blame a change that was
// later reversed, or one that came after the damage was done.
import ./edits { Action, Edited }
import ./history { Change, Diff }
import ./merge { Asked, Step }
import ./plan { Plan, Rule }
import ./questions { Answer }

// The part of a plan that settles the disagreement.
type Focus = host(Text) | machine(Text) | pair(Text, Text)

pub type Trace {
  pub readonly answer_now: Answer,
  asked: Asked,
  focus: Focus,
  own_edits: Map<Text, Action>,  // what the draft's earlier steps do to each machine
  part: Plan,  // Only the focus, so that asking again after each revision is cheap.
}

// `earlier` has the draft's steps before the stale one.
pub fn Trace.new(plan: Plan, earlier: [Step], asked: Asked) -> Trace {
  var view = copy plan, own_edits = Map<Text, Action>()
  for step in earlier {
    merge.take_step(edit view, step)
    :edited(Edited { name, action, .. }) = step else continue
    own_edits[name] = if own_edits.get(name) is some(first) { first.then(action) } else { action }
  }

  answer_now = questions.answer(view, asked.question)
  focus: Focus = match asked.question {
    :hosts_with_room(_) => :host(first_difference(asked.answer, answer_now))
    :host(of) => :host(of.host)
    :machines_on(_) => :machine(first_difference(asked.answer, answer_now))
    :machine(of) => :machine(of.machine)
    :separated_from(of) => :pair(of.machine, first_difference(asked.answer, answer_now))
  }

  Trace { answer_now, asked, focus, own_edits, part: focus.part_of(view) }
}

// Undoes the next older revision, and returns those of its changes that mattered.
pub fn Trace.undo(edit self, changes: [Change]) -> List<Change> {
  relevant = changes.filter(change => @is_relevant(change))
  for change in reverse relevant {
    seen = @through_own_edits(change) else change
    history.undo(edit @part, seen)
  }

  relevant
}

pub fn Trace.is_to_own_machine(self, change: Change) -> Bool {
  change is :machine(diff) and @own_edits.has(diff.name)
}

// If the change is to a machine that the draft has edited, returns what's left of it after those
// edits. A move hides someone else's move, for instance, but not their resize.
fn Trace.through_own_edits(self, change: Change) -> Change? {
  :machine(Diff { name, before, after }) = change else return none
  action = try @own_edits.get(name)
  :machine(Diff { name, before: action.applied_to(before), after: action.applied_to(after) })
}

fn Trace.is_relevant(self, change: Change) -> Bool {
  seen = @through_own_edits(change) else return @focus.is_touched_by(change)
  seen is :machine(diff) and diff.before != diff.after and @focus.is_touched_by(seen)
}

fn Focus.is_touched_by(self, change: Change) -> Bool {
  match (self, change) {
    (:host(host), :host(diff)) => diff.name == host
    (:host(host), :machine(diff)) => diff.before?.host == host or diff.after?.host == host
    (:machine(machine), :machine(diff)) => diff.name == machine
    (:pair(a, b), :rule(diff)) => has_both(diff.before, a, b) or has_both(diff.after, a, b)
    else => false
  }
}

pub fn Trace.is_old_answer_right(self) -> Bool {
  answer = questions.answer(@part, @asked.question)
  (:names(was), :names(now)) = (@asked.answer, answer) else return answer == @asked.answer
  :host(name) | :machine(name) | :pair(_, name) = @focus
  was.has(name) == now.has(name)
}

fn Focus.part_of(self, view: Plan) -> Plan {
  match self {
    :host(host) => Plan {
      hosts: view.hosts.filter((name, _) => name == host),
      machines: view.machines.filter((_, machine) => machine.host == host),
    }
    :machine(machine) => Plan { machines: view.machines.filter((name, _) => name == machine) }
    :pair(a, b) => Plan { rules: view.rules.filter((_, rule) => has_both(rule, a, b)) }
  }
}

fn has_both(rule: Rule?, a: Str, b: Str) -> Bool {
  rule is some(found) and found.machines.has(a) and found.machines.has(b)
}

// Returns the first name that only one of the answers has.
fn first_difference(old_answer: Answer, new_answer: Answer) -> Text {
  (:names(was), :names(now)) = (old_answer, new_answer) else panic("this question finds names")
  differing = was.difference(now).union(now.difference(was)).keys()
  differing.min() else panic("only a stale answer is traced")
}
