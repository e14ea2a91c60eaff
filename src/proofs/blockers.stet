// Why counting the names in a machine's rules finds just the machines that block it.
part of blockers

pub spec fn Blockers.is_about(self, machine: Text, host: Text) -> Bool {
  @machine == machine and @host == host
}

// Whether it has the host's machines and the machine's rules as they are in the view.
pub spec fn Blockers.is_part_of(self, view: Model) -> Bool {
  (every name: Text { @residents.has(name) == is_on(view, name, @host) })
    and every name: Text { @count(name) == mentions(view.rules, @machine, name) }
}

spec fn Blockers.has_residents_of(self, other: Blockers) -> Bool {
  @is_about(other.machine, other.host) and identical(@residents, other.residents)
}

spec fn Blockers.count(self, name: Text) -> Int { @mentions.get(name) else 0 }

pub spec fn mentions_in(rule: Rule?, machine: Text, name: Text) -> Int {
  if rule is some(it) and it.machines.has(machine) { it.machines.count_of(name) } else { 0 }
}

spec fn mentions_among(rules: [MapEntry<Text, Rule>], machine: Text, name: Text) -> Int {
  rules.sum(entry => mentions_in(entry.value, machine, name))
}

pub spec fn mentions(rules: SpecMap<Text, Rule>, machine: Text, name: Text) -> Int {
  mentions_among(rules.entry_list(), machine, name)
}

pub proof fn finds_every_blocker(blockers: Blockers, view: Model) {
  require blockers.is_part_of(view)
  claim blockers.found.is_empty() == not is_blocked(view, blockers.machine, blockers.host)

  prove every name: Text {
    blockers.found.has(name)
      == (is_on(view, name, blockers.host)
        and questions.are_separated(view.rules, blockers.machine, name))
  }
}

pub proof fn order_changes_no_mentions(a: SpecMap<Text, Rule>, b: SpecMap<Text, Rule>) {
  require a == b
  claim every machine: Text, name: Text {
    mentions(a, machine, name) == mentions(b, machine, name)
  } by {
    same_rules_same_mentions(a, b, machine, name)
  }
}

proof fn same_rules_same_mentions(
  a: SpecMap<Text, Rule>,
  b: SpecMap<Text, Rule>,
  machine: Text,
  name: Text,
) {
  require a == b
  decreases a.size()
  claim mentions(a, machine, name) == mentions(b, machine, name)

  if a.entry_list().first() is some(first) {
    same_rules_same_mentions(a.without(first.key), b.without(first.key), machine, name)
  }
}

pub proof fn rewinding_changes_mentions(view: Model, change: Change, older: Model, machine: Text) {
  require is_rewound(view, change, older)
  claim every name: Text {
    mentions(older.rules, machine, name) - mentions(view.rules, machine, name)
      == if change is :rule(diff) {
        mentions_in(diff.before, machine, name) - mentions_in(diff.after, machine, name)
      } else {
        0
      }
  } by {
    if change is :rule(diff) {
      same_rules_same_mentions(
        view.rules.without(diff.name),
        older.rules.without(diff.name),
        machine,
        name,
      )
    } else {
      same_rules_same_mentions(view.rules, older.rules, machine, name)
    }
  }
}
