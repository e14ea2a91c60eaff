// The machines on one host that are separated from one machine, and so keep it off that host.
//
// A search for a cause asks whether there are any at each version that it goes back through. The
// machine's rules can list 25,000 names, so this keeps the answer up to date as changes are undone.
import ./history { Change }
import ./plan { Plan, Rule }
import ./questions

pub type Blockers {
  pub readonly machine: Text,
  pub readonly host: Text,
  residents: Set<Text> = Set(),      // the machines on the host
  mentions: Map<Text, Int> = Map(),  // how often each name is in a rule that names the machine
  found: Set<Text> = Set(),
}

pub fn Blockers.new(view: Plan, machine: Str, host: Str) -> Blockers {
  var blockers = Blockers { machine, host, residents: questions.machines_on(view, host) }
  for _, rule in view.rules { blockers.count_rule(rule, 1) }
  blockers
}

pub fn Blockers.is_empty(self) -> Bool { @found.is_empty() }

pub fn Blockers.undo(edit self, change: Change) {
  match change {
    :host(_) => {}
    :machine(diff) => @set_resident(diff.name, diff.before?.host == @host)
    :rule(diff) => {
      if diff.before is some(rule) { @count_rule(rule, 1) }
      if diff.after is some(rule) { @count_rule(rule, -1) }
    }
  }
}

fn Blockers.set_resident(edit self, name: Str, is_resident: Bool) {
  set_member(edit @residents, name, is_resident)
  set_member(edit @found, name, is_resident and name != @machine and @mentions.has(name))
}

fn Blockers.count_rule(edit self, rule: Rule, times: Int) {
  if not rule.machines.has(@machine) { return }
  for name in rule.machines { @count_mention(name, times) }
}

fn Blockers.count_mention(edit self, name: Str, times: Int) {
  count = (@mentions.get(name) else 0) + times
  if count == 0 { @mentions.swap_remove(name) } else { @mentions[name] = count }
  set_member(edit @found, name, count != 0 and name != @machine and @residents.has(name))
}

fn set_member(edit names: Set<Text>, name: Str, is_member: Bool) {
  if is_member { names.add(name) } else { names.swap_remove(name) }
}
