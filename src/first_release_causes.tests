// These are about the drafts that the first release saved, when an edit set the whole machine.
import json
import server/private_rows { Private }
import ./access
import ./drafts {
  Loaded, World, append_all, host_names, is_recheck_refused, load, machine_names, model_answer,
  new_world, open, refresh,
}
import ./edits { Edited }
import ./history { Diff }
import ./merge { Asked, Step }
import ./plan { Load, Machine, Name, Plan }
import ./questions { OfHost, Usage }
import ./samples { commit, commit_machine, host_in, machine_on, new_host }
import ./state { Draft, Entry }

fn with_whole_machines(take plan: Plan, steps: [Step]) -> Plan {
  for step in steps {
    :edited(edited) = step else continue
    plan.machines.swap_remove(edited.name)
    if edited.diff().after is some(machine) { plan.machines[edited.name] = machine }
  }

  plan
}

fn saved_edit(name: Name, before: Machine?, after: Machine?) -> Step {
  :edited(Edited.upgrade(Diff { name, before, after }))
}

// Takes a turn as that release did, in a draft that's refreshed before each step.
fn take_old_turn(edit world: World, id: Str) {
  refresh(edit world.state, world.tx, id)
  steps = load(world.state, access.writer_for(world.tx), id).steps()
  if not steps.is_empty() and world.rng.below(4) == 0 {
    at = world.rng.below(steps.size)
    :edited(edited) = steps[at] else return
    before =
      with_whole_machines(world.versions[world.latest()], steps[..at]).machines.get(edited.name)
    entry = Entry {
      version: world.latest(),
      step: saved_edit(edited.name, before, edited.diff().after),
    }

    world.state.steps.put(("ann", id, at + 1), Private("ann", entry))
    return
  }

  view = with_whole_machines(world.versions[world.latest()], steps)
  step: Step = if world.rng.below(2) == 0 {
    question = world.question()
    :asked(Asked { question, answer: model_answer(view, question) })
  } else {
    (name, host) = (world.pick(machine_names), world.pick(host_names))
    before = view.machines.get(name) else return
    saved_edit(name, before, match world.rng.below(5) {
      0 => none
      1 | 2 => Machine { ..before, host }
      else => Machine { ..before, memory_mb: world.amount(3) }
    })
  }

  _ = append_all(edit world.state, world.tx, id, [step])
}

// Returns the version that's blamed for each stale step, by its number.
fn causes_of(state: State, loaded: Loaded) -> List<(Int, Int)> {
  some(:stale(positions)) = merge.refusal(state.plan(), loaded.steps()) else return []
  reply = stale_report.reply(state, loaded.attempt(), positions)
  report = json.parse(reply.bytes() else panic("a refusal has a body"))
  report.at("explanations")
    .items()
    .map(it => (it.at("step").int(), it.at("cause").at("version").int()))
}

test "a first-release draft is told a cause for each stale step, until it's all rechecked" (
  seed: u64,
) {
  var world = new_world(seed)
  id = open(edit world.state, world.tx, "old").id
  for _ in 0..16 {
    for _ in 0..10 { world.take_turn() }
    take_old_turn(edit world, id)
  }

  refresh(edit world.state, world.tx, id)
  viewer = access.writer_for(world.tx)
  var refused_adds = List<Int>()
  for (number, entry) in load(world.state, viewer, id).entries {
    causes = causes_of(world.state, load(world.state, viewer, id))
    expect causes.all(((step, version)) => {
      (step >= number or refused_adds.has(step)) and 1 <= version <= world.latest()
    })

    if is_recheck_refused(edit world.state, world.tx, id, number) {
      expect entry.step is :edited(edited) and edited.action is :put(_)
      refused_adds.push(number)
    }
  }

  expect causes_of(world.state, load(world.state, viewer, id)).map(it => it.0) == refused_adds
}

// An old draft's question about h2, whose machines each have one CPU.
fn saved_load(version: Int, memory_mb: Int, cpus: Int) -> Entry {
  usage = Usage { capacity: host_in("a", 99), load: Load { memory_mb, cpus } }
  Entry {
    version,
    step: :asked(Asked { question: :host(OfHost { host: "h2" }), answer: :host(usage) }),
  }
}

fn saved_move(version: Int, name: Name, memory_mb: u8) -> Entry {
  Entry {
    version,
    step: saved_edit(name, machine_on("h1", memory_mb), machine_on("h2", memory_mb)),
  }
}

test "a first-release answer that missed a change to the draft's own machine blames that change" {
  var state = State()
  for name in host_names { commit(edit state, [new_host(name, host_in("a", 99))]) }

  commit_machine(edit state, "web", "h1", 1)  // This is version 4.
  commit_machine(edit state, "web", "h1", 2)
  commit_machine(edit state, "db", "h1", 1)
  commit_machine(edit state, "db", "h1", 5)
  commit_machine(edit state, "web", "h1", 3)
  commit_machine(edit state, "other", "h2", 10)  // This is version 9.
  draft = Draft { opened_at: Moment.epoch() + 4500ms, version: 9 }

  one_move = [(1, saved_move(4, "web", 1)), (2, saved_load(9, 11, 2))]
  expect causes_of(state, Loaded { id: "d", draft, entries: one_move }) == [(1, 5), (2, 5)]

  // No version has both machines at these sizes, so it's the latest change to either.
  two_moves = [(1, saved_move(4, "web", 1)), (2, saved_move(7, "db", 5)), (3, saved_load(9, 16, 3))]
  expect causes_of(state, Loaded { id: "d", draft, entries: two_moves }) == [(1, 5), (3, 8)]

  // That goes for a change that was made after the answer, too.
  answered_sooner = two_moves[..2] + [(3, saved_load(7, 6, 2))]
  expect causes_of(state, Loaded { id: "d", draft, entries: answered_sooner }) == [(1, 5), (3, 8)]

  // Web had that size only before this draft was opened, so that isn't where the answer is from.
  later = Draft { ..draft, opened_at: Moment.epoch() + 7500ms }
  coincidence = [(1, saved_move(7, "web", 2)), (2, saved_load(9, 11, 2))]
  expect causes_of(state, Loaded { id: "d", draft: later, entries: coincidence })
    == [(1, 8), (2, 8)]
}
