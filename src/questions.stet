// The questions that an operator can ask about a plan, and their answers.
import json { Json }
import ./plan { Cpus, Host, Load, Machine, Megabytes, Name, Model, Plan, Rule, load_on }

pub type Question =
  | hosts_with_room(Room)
  | host(OfHost)
  | machines_on(OfHost)
  | machine(OfMachine)
  | separated_from(OfMachine)
  | hosts_for(Placing)

// With no rack, these two are about every host.
pub data Room { rack: Name?, memory_mb: Megabytes = 0, cpus: Cpus = 0 }
pub data Placing { machine: Name, rack: Name? }

pub data OfHost { host: Name }
pub data OfMachine { machine: Name }
pub Question is Json { tag = :member("ask") }

// Finding nothing is an answer like any other: an empty set, or none.
pub type Answer = names(Set<Text>) | host(Usage?) | machine(Machine?)
pub data Usage { capacity: Host, load: Load }
pub Answer is Json

// Whether the answer is the whole truth about the plan. This is what it means for one to hold.
pub spec fn is_true(plan: Model, question: Question, given: Answer) -> Bool {
  match question {
    :hosts_with_room(room) => given is :names(names)
      and every name: Text { names.has(name) == has_room(plan, name, room) }
    :host(of) => given is :host(usage) and describes_host(plan, of.host, usage)
    :machines_on(of) => given is :names(names)
      and every name: Text { names.has(name) == is_on(plan, name, of.host) }
    :machine(of) => given is :machine(machine) and machine == plan.machines.get(of.machine)
    :separated_from(of) => given is :names(names) and every name: Text {
      names.has(name) == are_separated(plan.rules, of.machine, name)
    }
    :hosts_for(of) => given is :names(names)
      and every name: Text { names.has(name) == can_take(plan, name, of) }
  }
}

// Whether the answer is right to list that name, or to leave it out. An answer that isn't a list is
// right about every name or about none.
pub spec fn is_right_about(plan: Model, question: Question, given: Answer, name: Text) -> Bool {
  match question {
    :hosts_with_room(room) =>
      given is :names(names) and names.has(name) == has_room(plan, name, room)
    :machines_on(of) => given is :names(names) and names.has(name) == is_on(plan, name, of.host)
    :separated_from(of) =>
      given is :names(names) and names.has(name) == are_separated(plan.rules, of.machine, name)
    :hosts_for(of) => given is :names(names) and names.has(name) == can_take(plan, name, of)
    :host(_) | :machine(_) => is_true(plan, question, given)
  }
}

pub spec fn has_room(plan: Model, name: Text, room: Room) -> Bool {
  plan.hosts.get(name) is some(host)
    and not host.closed
    and (room.rack is none or room.rack == host.rack)
    and plan.memory_on(name) + room.memory_mb <= host.memory_mb
    and plan.cpus_on(name) + room.cpus <= host.cpus
}

spec fn describes_host(plan: Model, name: Text, usage: Usage?) -> Bool {
  found = usage else return not plan.hosts.has(name)
  plan.hosts.get(name) == found.capacity
    and found.load.memory_mb == plan.memory_on(name)
    and found.load.cpus == plan.cpus_on(name)
}

pub spec fn is_on(plan: Model, name: Text, host: Text) -> Bool {
  plan.machines.get(name) is some(machine) and machine.host == host
}

pub spec fn are_separated(rules: SpecMap<Text, Rule>, a: Text, b: Text) -> Bool {
  a != b and any _, rule in rules { rule.machines.has(a) and rule.machines.has(b) }
}

// Whether the host has a machine that this one is separated from.
pub spec fn is_blocked(plan: Model, machine: Text, host: Text) -> Bool {
  any other: Text {
    is_on(plan, other, host) and are_separated(plan.rules, machine, other)
  }
}

pub spec fn can_take(plan: Model, host: Text, of: Placing) -> Bool {
  plan.machines.get(of.machine) is some(machine)
    and machine.host != host
    and has_room(plan, host, Room {
      rack: of.rack,
      memory_mb: machine.memory_mb,
      cpus: machine.cpus,
    })
    and not is_blocked(plan, of.machine, host)
}

pub proof fn order_changes_no_answer(a: Model, b: Model, question: Question, given: Answer) {
  require a == b
  claim is_true(a, question, given) == is_true(b, question, given)

  plan.order_changes_no_load(a, b)
}

// Its names are in order, for whoever reads it.
pub fn answer(plan: Plan, question: Question) -> Answer {
  claim is_true(plan.model(), question, result)

  found = unsorted_answer(plan, question)
  :names(names) = found else return found
  :names(in_order(names))
}

// `==` ignores the order of names, and sorting them would be most of the work.
pub fn holds(plan: Plan, question: Question, given: Answer) -> Bool {
  claim result == is_true(plan.model(), question, given)

  unsorted_answer(plan, question) == given
}

fn unsorted_answer(plan: Plan, question: Question) -> Answer {
  claim is_true(plan.model(), question, result)

  match question {
    :hosts_with_room(room) => :names(hosts_with_room(plan, room))
    :host(of) => :host(usage_of(plan, of.host))
    :machines_on(of) => :names(machines_on(plan, of.host))
    :machine(of) => :machine(plan.machines.get(of.machine))
    :separated_from(of) => :names(separated_from(plan, of.machine))
    :hosts_for(of) => :names(hosts_for(plan, plan.loads(), of))
  }
}

fn in_order(names: Set<Text>) -> Set<Text> {
  claim every name: Text { result.has(name) == names.has(name) }

  Set.of(names.keys().sorted())
}

fn hosts_with_room(plan: Plan, room: Room) -> Set<Text> {
  claim every name: Text { result.has(name) == has_room(plan.model(), name, room) }

  loads = plan.loads()
  var found = Set<Text>()
  for name, host in plan.hosts {
    if offers(host, load_on(loads, name), room) { found.add(name) }
  }

  found
}

// Whether a host with that load is open, is in the right rack, and has that much to spare.
pub fn offers(host: Host, load: Load, room: Room) -> Bool {
  not host.closed
    and (room.rack is none or room.rack == host.rack)
    and load.memory_mb <= host.memory_mb - room.memory_mb
    and load.cpus <= host.cpus - room.cpus
}

// It takes the plan's loads, so that a caller with many machines to place needn't add them up
// again.
pub fn hosts_for(plan: Plan, loads: Map<Text, Load>, of: Placing) -> Set<Text> {
  proved require plan.model().has_loads(loads)
  claim every name: Text { result.has(name) == can_take(plan.model(), name, of) }

  var found = Set<Text>()
  machine = plan.machines.get(of.machine) else return found
  (room, blocked) = (of.room_for(machine), blocked_hosts(plan, of.machine))
  for name, host in plan.hosts {
    if name != machine.host and offers(host, load_on(loads, name), room) and not blocked.has(name) {
      found.add(name)
    }
  }

  found
}

pub fn Placing.room_for(self, machine: Machine) -> Room {
  Room { rack: @rack, memory_mb: machine.memory_mb, cpus: machine.cpus }
}

// It doesn't call `separated_from`, since copying those names would be most of the work.
fn blocked_hosts(plan: Plan, machine: Str) -> Set<Text> {
  claim every host: Text { result.has(host) == is_blocked(plan.model(), machine, host) }

  var found = Set<Text>()
  for _, rule in plan.rules {
    if rule.machines.has(machine) { add_hosts_of_others(edit found, plan, rule, machine) }
  }

  prove every host: Text {
    found.has(host) == any _, rule in plan.rules {
      rule.machines.has(machine) and has_other_on(plan.model(), rule, machine, host)
    }
  }

  found
}

spec fn has_other_on(plan: Model, rule: Rule, machine: Text, host: Text) -> Bool {
  any name in rule.machines { name != machine and is_on(plan, name, host) }
}

fn add_hosts_of_others(edit hosts: Set<Text>, plan: Plan, rule: Rule, machine: Str) {
  claim every host: Text {
    hosts.has(host) == ((old hosts).has(host) or has_other_on(plan.model(), rule, machine, host))
  }

  for name in rule.machines {
    if name != machine and plan.machines.get(name) is some(other) { hosts.add(other.host) }
  }
}

fn usage_of(plan: Plan, host: Str) -> Usage? {
  Usage { capacity: try plan.hosts.get(host), load: load_on(plan.loads(), host) }
}

pub fn machines_on(plan: Plan, host: Str) -> Set<Text> {
  claim every name: Text { result.has(name) == is_on(plan.model(), name, host) }

  var found = Set<Text>()
  for name, machine in plan.machines {
    if machine.host == host { found.add(name) }
  }

  found
}

fn separated_from(plan: Plan, machine: Str) -> Set<Text> {
  claim every name: Text {
    result.has(name) == are_separated(plan.model().rules, machine, name)
  }

  var found = Set<Text>()
  for _, rule in plan.rules {
    if rule.machines.has(machine) { found.extend(rule.machines) }
  }

  prove every name: Text {
    found.has(name)
      == any _, rule in plan.rules { rule.machines.has(machine) and rule.machines.has(name) }
  }

  found.swap_remove(machine)
  found
}
