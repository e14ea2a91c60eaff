// The machines on one host that are separated from one machine, and so keep it off that host.
//
// A search for a cause asks whether there are any at each version that it goes back through. The
// machine's rules can list 25,000 names, so this keeps the answer up to date as changes are
// rewound.
part proofs/blockers

import ./history { Change, is_rewound }
import ./plan { Model, Plan, Rule }
import ./questions { is_blocked, is_on }

pub type Blockers {
  pub readonly machine: Text,
  pub readonly host: Text,
  residents: Set<Text> = Set(),      // the machines on the host
  mentions: Map<Text, Int> = Map(),  // how often each name is in a rule that names the machine
  found: Set<Text> = Set(),
}
  claim every name: Text {
    @mentions.get(name) != 0
      and @found.has(name) == (name != @machine and @residents.has(name) and @mentions.has(name))
  }

pub fn Blockers.new(view: Plan, machine: Str, host: Str) -> Blockers {
  claim result.is_about(machine, host) and result.is_part_of(view.model())

  var blockers = Blockers { machine, host, residents: questions.machines_on(view, host) }
  for at in 0..view.rules.size {
    invariant every name: Text {
      blockers.count(name) == mentions_among(view.rules.entry_list()[..at], machine, name)
    }

    blockers.count_rule(view.rules.value_at(at), 1)
  }

  blockers
}

pub fn Blockers.is_empty(self) -> Bool {
  claim every view: Model {
    if @is_part_of(view) { result == not is_blocked(view, @machine, @host) }
  } by {
    if @is_part_of(view) { finds_every_blocker(self, view) }
  }

  @found.is_empty()
}

pub fn Blockers.rewind(edit self, change: Change) {
  claim @is_about(old @machine, old @host)
  claim every view: Model, older: Model {
    if (old self).is_part_of(view) and is_rewound(view, change, older) { @is_part_of(older) }
  } by {
    if is_rewound(view, change, older) { rewinding_changes_mentions(view, change, older, @machine) }
  }

  match change {
    :host(_) => {}
    :machine(diff) => @set_resident(diff.name, diff.before?.host == @host)
    :rule(diff) => {
      if diff.before is some(rule) { @count_rule(rule, 1) }
      if diff.after is some(rule) { @count_rule(rule, -1) }
    }
  }
}

fn Blockers.set_resident(edit self, name: Str, is_resident: Bool) {
  set_member(edit @residents, name, is_resident)
  set_member(edit @found, name, is_resident and name != @machine and @mentions.has(name))
}

fn Blockers.count_rule(edit self, rule: Rule, times: Int) {
  claim @has_residents_of(old self)
  claim every name: Text {
    @count(name) == (old self).count(name) + times * mentions_in(rule, @machine, name)
  }

  if not rule.machines.has(@machine) { return }
  for at, name in rule.machines {
    invariant @has_residents_of(old self)
    invariant every other: Text {
      @count(other) == (old self).count(other) + times * rule.machines[..at].count_of(other)
    }

    @count_mention(name, times)
  }
}

fn Blockers.count_mention(edit self, name: Str, times: Int) {
  count = (@mentions.get(name) else 0) + times
  if count == 0 { @mentions.swap_remove(name) } else { @mentions[name] = count }
  set_member(edit @found, name, count != 0 and name != @machine and @residents.has(name))
}

fn set_member(edit names: Set<Text>, name: Str, is_member: Bool) {
  if is_member { names.add(name) } else { names.swap_remove(name) }
}
