// These test the budget's arithmetic. stale_report.tests has the refusals that it keeps in time.
import ./history { Diff }
import ./plan { Rule }
import ./samples { commit, machine_on, new_host, new_machine, roomy_host }

test "the further behind an answer is, the fewer are traced, but never none" {
  var state = State()
  small = machine_on("h1", 1)
  commit(edit state, [
    new_host("h1", roomy_host()),
    new_machine("a", small),
    new_machine("b", small),
  ])
  commit(edit state, [])  // This has to be read too.
  commit(edit state, [new_machine("c", small), new_machine("d", small)])
  expect [0, 1, 2, 3].map(version => affordable_traces(state, version, 12)) == [2, 4, 6, 12]
  expect affordable_traces(state, 0, each(0, 5, 6, 11)) == 1
}

type RuleSize = Int where 2 <= it <= 50

// Each pair is a change to a rule: how many names it had before and after, if it existed.
test "the traces that are allowed read no more names than the budget, whatever the rules were" (
  sizes: List<(RuleSize?, RuleSize?)>,
  budget: u16,
) {
  var state = State()
  for (was, now) in sizes {
    [before, after] = [was, now].map(size => size.map(count => Rule {
      machines: List.filled_by(count, i => "m{i}"),
    })) else panic("there are two")

    commit(edit state, [:rule(Diff { name: "r", before, after })])
  }

  // A change has two lists, so each unit of the budget pays for two names.
  names = sizes.sum(((was, now)) => Int(was else 0) + Int(now else 0))
  traces = affordable_traces(state, 0, budget)
  expect traces == 1 or traces * names <= 2 * Int(budget)
}
