// What makes a plan safe to merge: every machine has a host, no host is overfilled, no separated
// machines are together, and no machine has arrived on a closed host.
import json { Json }
import ./plan { Host, Load, Model, Plan, Rule, load_on }

pub type Violation =
  | missing_host(MissingHost)
  | overfilled(Overfilled)
  | together(Together)
  | closed_host(Arrival)

pub data MissingHost { machine: Text, host: Text }
pub data Overfilled { host: Text, capacity: Host, load: Load }
pub data Together { rule: Text, host: Text, machines: (Text, Text) }
pub data Arrival { machine: Text, host: Text }
pub Violation is Json { tag = :member("kind") }

pub spec fn is_safe(plan: Model) -> Bool {
  opaque
  has_every_host(plan) and overfills_nothing(plan) and separates_all(plan)
}

spec fn has_every_host(plan: Model) -> Bool {
  every _, machine in plan.machines { plan.hosts.has(machine.host) }
}

spec fn overfills_nothing(plan: Model) -> Bool {
  every name, host in plan.hosts {
    plan.memory_on(name) <= host.memory_mb and plan.cpus_on(name) <= host.cpus
  }
}

spec fn separates_all(plan: Model) -> Bool {
  every _, rule in plan.rules { separates(plan, rule) }
}

spec fn separates(plan: Model, rule: Rule) -> Bool {
  every a in rule.machines {
    every b in rule.machines { not are_together(plan, a, b) }
  }
}

spec fn are_together(plan: Model, a: Text, b: Text) -> Bool {
  a != b
    and plan.machines.get(a) is some(first)
    and plan.machines.get(b) is some(second)
    and first.host == second.host
}

pub proof fn order_changes_no_safety(a: Model, b: Model) {
  require a == b
  claim is_safe(a) == is_safe(b)

  plan.order_changes_no_load(a, b)
}

// Returns one reason why the plan isn't safe, if there's any.
pub fn find_violation(plan: Plan) -> Violation? {
  claim (result is none) == is_safe(plan.model())

  if find_missing_host(plan) is some(found) { return :missing_host(found) }
  if find_overfilled(plan) is some(found) { return :overfilled(found) }
  for name, rule in plan.rules {
    if find_together(plan, name, rule) is some(found) { return :together(found) }
  }

  none
}

fn find_missing_host(plan: Plan) -> MissingHost? {
  claim (result is none) == has_every_host(plan.model())

  for name, machine in plan.machines {
    if not plan.hosts.has(machine.host) { return MissingHost { machine: name, host: machine.host } }
  }

  none
}

fn find_overfilled(plan: Plan) -> Overfilled? {
  claim (result is none) == overfills_nothing(plan.model())

  loads = plan.loads()
  for name, host in plan.hosts {
    load = load_on(loads, name)
    if load.memory_mb > host.memory_mb or load.cpus > host.cpus {
      return Overfilled { host: name, capacity: host, load }
    }
  }

  none
}

fn find_together(plan: Plan, rule_name: Str, rule: Rule) -> Together? {
  claim (result is none) == separates(plan.model(), rule)

  var occupants = Map<Text, Text>()  // the rule's machine on each host so far
  for at, name in rule.machines {
    invariant every host, occupant in occupants {
      rule.machines.has(occupant) and plan.machines.get(occupant) is some(it) and it.host == host
    }

    invariant every earlier in rule.machines[..at] {
      if plan.machines.get(earlier) is some(it) { occupants.get(it.host) == earlier }
    }

    machine = plan.machines.get(name) else continue
    if occupants.get(machine.host) is some(other) and other != name {
      return Together { rule: rule_name, host: machine.host, machines: (other, name) }
    }

    occupants[machine.host] = name
  }

  none
}

// Whether each machine that ends up on a closed host was there before. One plan alone can't show
// that, so it's no part of `is_safe`.
pub spec fn respects_closed_hosts(before: Model, after: Model) -> Bool {
  opaque
  every name, machine in after.machines {
    if before.hosts.get(machine.host) is some(host) and host.closed {
      before.machines.get(name)?.host == machine.host
    }
  }
}

// Returns a machine that the change brings onto a closed host, if there's any.
pub fn find_arrival(before: Plan, after: Plan) -> Arrival? {
  claim (result is none) == respects_closed_hosts(before.model(), after.model())

  for name, machine in after.machines {
    host = before.hosts.get(machine.host) else continue
    if host.closed and before.machines.get(name)?.host != machine.host {
      return Arrival { machine: name, host: machine.host }
    }
  }

  none
}
