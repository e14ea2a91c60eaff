// Finds which revision made an answer stale.
//
// It picks one thing that the old and new answers disagree about, and rewinds revisions, newest
// first, until the old answer is right about that again. So it doesn't blame a change that was
// later reversed, or one that came after the damage was done.
part proofs/causes

import ./blockers { Blockers }
import ./edits { Action, Edited }
import ./history { Change, Diff, is_rewound }
import ./merge { Asked, Step }
import ./plan { Host, Load, Machine, Model, Plan, Rule, load_on }
import ./questions { Answer, Placing, Question, Usage, is_right_about, is_true }

// The part of a plan that settles the disagreement, as the draft sees it. A trace may go back
// through the whole history, so neither rewinding a change nor judging the answer reads the rest of
// the plan.
type Focus = host(HostFocus) | machine(MachineFocus) | pair(PairFocus) | fit(FitFocus)
data HostFocus { name: Text, capacity: Host?, load: Load }
data MachineFocus { name: Text, machine: Machine? }
data PairFocus { machine: Text, other: Text, rules: Set<Text> }  // the rules that name both
data FitFocus { host: HostFocus, guest: MachineFocus, blockers: Blockers }

pub type Trace {
  pub readonly answer_now: Answer,
  pub readonly asked: Asked,
  focus: Focus,
  own_edits: Map<Text, Action>,  // what the draft's earlier steps do to each machine
  earlier: ProofOnly<List<Step>>,
}
  claim @focus.settles(@asked.question) and are_edits_of(@own_edits, @earlier)

// `earlier` has the draft's steps before the stale one.
pub fn start(plan: Plan, earlier: [Step], asked: Asked) -> Trace? {
  spec now = merge.after_steps(plan.model(), earlier)
  claim if result is some(it) {
    identical(it.asked, asked)
      and is_true(now, asked.question, it.answer_now)
      and it.has_edits_of(earlier)
      and it.is_at(plan.model())
  }

  // Any answer that was once true, and now isn't, is wrong about the name that's picked.
  claim every then: Model {
    if is_true(then, asked.question, asked.answer)
        and not is_true(now, asked.question, asked.answer) {
      result is some(it) and not is_right_about(now, asked.question, asked.answer, it.disputed())
    }
  }

  var view = copy plan, own_edits = Map<Text, Action>()
  for at, step in earlier {
    invariant identical(view.model(), merge.after_steps(plan.model(), earlier[..at]))
    invariant are_edits_of(own_edits, earlier[..at])

    merge.take_step(edit view, step)
    :edited(Edited { name, action, .. }) = step else continue
    own_edits[name] = if own_edits.get(name) is some(first) { first.then(action) } else { action }
  }

  answer_now = questions.answer(view, asked.question)
  focus: Focus = match asked.question {
    :hosts_with_room(_) => :host(host_focus(view, try first_difference(asked.answer, answer_now)))
    :host(of) => :host(host_focus(view, of.host))
    :machines_on(_) => :machine(machine_focus(view, try first_difference(asked.answer, answer_now)))
    :machine(of) => :machine(machine_focus(view, of.machine))
    :separated_from(of) =>
      pair_focus(view, of.machine, try first_difference(asked.answer, answer_now))
    :hosts_for(of) => fit_focus(view, of.machine, try first_difference(asked.answer, answer_now))
  }

  Trace { answer_now, asked, focus, own_edits, earlier: proof_only(earlier) }
}

fn host_focus(view: Plan, name: Str) -> HostFocus {
  HostFocus { name, capacity: view.hosts.get(name), load: load_on(view.loads(), name) }
}

fn machine_focus(view: Plan, name: Str) -> MachineFocus {
  MachineFocus { name, machine: view.machines.get(name) }
}

fn fit_focus(view: Plan, machine: Str, host: Str) -> Focus {
  claim result is :fit(it) and it.guest.name == machine and it.host.name == host
  claim result.is_part_of(view.model())

  :fit(FitFocus {
    host: host_focus(view, host),
    guest: machine_focus(view, machine),
    blockers: Blockers(view, machine, host),
  })
}

fn pair_focus(view: Plan, machine: Str, other: Str) -> Focus {
  claim result is :pair(it) and it.machine == machine and it.other == other
  claim result.is_part_of(view.model())

  var rules = Set<Text>()
  for name, rule in view.rules {
    if has_both(rule, machine, other) { rules.add(name) }
  }

  :pair(PairFocus { machine, other, rules })
}

// Rewinds the next older revision, and returns those of its changes that mattered.
pub fn Trace.rewind(edit self, changes: [Change]) -> List<Change> {
  claim @is_same_search(old self)
  claim every change in result { changes.has(change) }
  claim if result.is_empty() { identical(self, old self) }
  claim every plan: Model {
    if (old self).is_at(plan) and history.lead_to(plan, changes) {
      @is_at(history.without_changes(plan, changes))
    }
  }

  var relevant = List<Change>()
  for at, change in reverse changes {
    invariant every plan: Model {
      if (old self).is_at(plan) and history.lead_to(plan, changes) {
        @is_at(rewound_from(plan, changes, at))
          and history.lead_to(rewound_from(plan, changes, at), changes[..at])
          and identical(
            history.without_changes(rewound_from(plan, changes, at), changes[..at]),
            history.without_changes(plan, changes),
          )
      }
    }

    if @rewind_one(change) { relevant.push(change) }
  }

  relevant.reversed()
}

// Returns whether the change mattered.
fn Trace.rewind_one(edit self, change: Change) -> Bool {
  claim @is_same_search(old self)
  claim result or identical(self, old self)
  claim every plan: Model {
    if (old self).is_at(plan) and history.ends_at(plan, change) {
      @is_at(history.without_change(plan, change))
    }
  } by {
    if (old self).is_at(plan) and history.ends_at(plan, change) {
      rewinding_shows_in_view(old self, plan, change)
      if not result {
        other_changes_keep_focus(
          @focus,
          merge.after_steps(plan, @earlier),
          @through_own_edits(change) else change,
          merge.after_steps(history.without_change(plan, change), @earlier),
        )
      }
    }
  }

  if not @is_relevant(change) { return false }
  seen = @through_own_edits(change) else change
  @focus.rewind(seen)
  true
}

pub fn Trace.is_to_own_machine(self, change: Change) -> Bool {
  change is :machine(diff) and @own_edits.has(diff.name)
}

// If the change is to a machine that the draft has edited, returns what's left of it after those
// edits. A move hides someone else's move, for instance, but not their resize.
fn Trace.through_own_edits(self, change: Change) -> Change? {
  :machine(Diff { name, before, after }) = change else return none
  action = try @own_edits.get(name)
  :machine(Diff { name, before: action.applied_to(before), after: action.applied_to(after) })
}

fn Trace.is_relevant(self, change: Change) -> Bool {
  seen = @through_own_edits(change) else return @focus.is_touched_by(change)
  seen is :machine(diff) and diff.before != diff.after and @focus.is_touched_by(seen)
}

fn Focus.is_touched_by(self, change: Change) -> Bool {
  match (self, change) {
    (:host(it), _) => it.is_touched_by(change)
    (:machine(it), :machine(diff)) => diff.name == it.name
    (:pair(it), :rule(diff)) =>
      has_both(diff.before, it.machine, it.other) or has_both(diff.after, it.machine, it.other)
    (:fit(it), :host(_)) => it.host.is_touched_by(change)
    (:fit(it), :machine(diff)) => it.host.is_touched_by(change) or diff.name == it.guest.name
    (:fit(it), :rule(diff)) => has(diff.before, it.guest.name) or has(diff.after, it.guest.name)
    else => false
  }
}

fn HostFocus.is_touched_by(self, change: Change) -> Bool {
  match change {
    :host(diff) => diff.name == @name
    :machine(diff) => diff.before?.host == @name or diff.after?.host == @name
    :rule(_) => false
  }
}

fn Focus.rewind(edit self, change: Change) {
  proved require @is_touched_by(change)
  claim @disputed() == (old self).disputed()
  claim every question: Question { @settles(question) == (old self).settles(question) }
  claim every view: Model, older: Model {
    if (old self).is_part_of(view) and is_rewound(view, change, older) { @is_part_of(older) }
  } by {
    if self is :host(it) and is_rewound(view, change, older) {
      rewinding_changes_load(view, change, older, it.name)
    }

    if self is :fit(it) and is_rewound(view, change, older) {
      rewinding_changes_load(view, change, older, it.host.name)
    }
  }

  match edit self {
    :host(it) => it.rewind(change)
    :machine(it) => if change is :machine(diff) { it.machine = diff.before }
    :pair(it) => if change is :rule(diff) {
      if has_both(diff.before, it.machine, it.other) {
        it.rules.add(diff.name)
      } else {
        it.rules.swap_remove(diff.name)
      }
    }
    :fit(it) => {
      if it.host.is_touched_by(change) { it.host.rewind(change) }
      if change is :machine(diff) and diff.name == it.guest.name { it.guest.machine = diff.before }
      it.blockers.rewind(change)
    }
  }
}

fn HostFocus.rewind(edit self, change: Change) {
  if change is :host(diff) {
    @capacity = diff.before
  } else if change is :machine(diff) {
    (was, now) = (share_of(@name, diff.before), share_of(@name, diff.after))
    @load.memory_mb += was.memory_mb - now.memory_mb
    @load.cpus += was.cpus - now.cpus
  }
}

// Returns what the machine adds to that host's load.
fn share_of(host: Str, machine: Machine?) -> Load {
  if machine is some(it) and it.host == host {
    Load { memory_mb: it.memory_mb, cpus: it.cpus }
  } else {
    Load {}
  }
}

pub fn Trace.is_old_answer_right(self) -> Bool {
  claim every plan: Model {
    if @is_at(plan) { result == @is_right_in(plan) }
  }

  given = @asked.answer
  match (@focus, @asked.question) {
    (:host(it), :hosts_with_room(room)) =>
      says(given, it.name, it.capacity is some(host) and questions.offers(host, it.load, room))
    (:host(it), :host(_)) =>
      given == :host(it.capacity.map(capacity => Usage { capacity, load: it.load }))
    (:machine(it), :machines_on(of)) => says(given, it.name, it.machine?.host == Text(of.host))
    (:machine(it), :machine(_)) => given == :machine(it.machine)
    (:pair(it), :separated_from(_)) =>
      says(given, it.other, it.machine != it.other and not it.rules.is_empty())
    (:fit(it), :hosts_for(of)) => says(given, it.host.name, it.fits(of))
    else => panic("a trace's focus settles its question")
  }
}

fn FitFocus.fits(self, of: Placing) -> Bool {
  @guest.machine is some(machine)
    and machine.host != @host.name
    and @host.capacity is some(host)
    and questions.offers(host, @host.load, of.room_for(machine))
    and @blockers.is_empty()
}

fn says(given: Answer, name: Str, is_listed: Bool) -> Bool {
  given is :names(names) and names.has(name) == is_listed
}

pub fn Trace.disputed(self) -> Str { @focus.disputed() }

fn Focus.disputed(self) -> Str {
  match self {
    :host(it) => it.name
    :machine(it) => it.name
    :pair(it) => it.other
    :fit(it) => it.host.name
  }
}

fn has(rule: Rule?, machine: Str) -> Bool { rule is some(found) and found.machines.has(machine) }

fn has_both(rule: Rule?, a: Str, b: Str) -> Bool { has(rule, a) and has(rule, b) }

// Returns the first name that only one of the answers has.
fn first_difference(old_answer: Answer, new_answer: Answer) -> Text? {
  claim if old_answer is :names(was) and new_answer is :names(now) {
    if result is some(name) {
      was.has(name) != now.has(name)
    } else {
      every name: Text { was.has(name) == now.has(name) }
    }
  }

  (:names(was), :names(now)) = (old_answer, new_answer) else return none
  was.difference(now).union(now.difference(was)).keys().min()
}
