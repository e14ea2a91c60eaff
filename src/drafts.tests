// Compares drafts with a plain model, over random work on several drafts in a small world. The
// model keeps a whole copy of each version of the plan, and calls none of the program's logic.
import json
import random { Rng }
import server/http { Response }
import server/saved_state
import ./drain { Drain, drain_host }
import ./edits { Add, Edited, Move, Remove, Resize }
import ./history { Change, Diff, Revision }
import ./plan { Host, Load, Machine, Name, Rule }
import ./questions { Answer, OfHost, OfMachine, Placing, Room, Usage }
import ./replies { RevisionReply }
import ./stale_report
import ./undo

pub const host_names: List<Name> = ["h1", "h2", "h3"]
pub const machine_names: List<Name> = ["m1", "m2", "m3", "m4"]
const rack_names: List<Name> = ["a", "b"]

// An edit is kept just as its operator asked for it.
pub data ModelStep { number: Int, version: Int, question: Question, answer: Answer, wanted: Edit? }

fn ModelStep.edited_machine(self) -> Name? {
  (some(_), :machine(of)) = (@wanted, @question) else return none
  of.machine
}

pub data ModelDraft { id: Text, version: Int, steps: List<ModelStep> = [] }

fn model_load(plan: Plan, host: Str) -> (Int, Int) {
  residents = plan.machines.values().filter(machine => machine.host == host)
  (residents.sum(machine => Int(machine.memory_mb)), residents.sum(machine => Int(machine.cpus)))
}

fn model_fits(plan: Plan, name: Str, room: Room) -> Bool {
  host = plan.hosts.get(name) else return false
  (memory_mb, cpus) = model_load(plan, name)
  (room.rack else host.rack) == host.rack
    and memory_mb + room.memory_mb <= host.memory_mb
    and cpus + room.cpus <= host.cpus
}

fn model_is_closed(plan: Plan, host: Str) -> Bool { plan.hosts.get(host)?.closed == true }

fn model_separates(plan: Plan, a: Str, b: Str) -> Bool {
  a != b and plan.rules.any((_, rule) => rule.machines.has(a) and rule.machines.has(b))
}

fn model_takes(plan: Plan, host: Str, of: Placing) -> Bool {
  machine = plan.machines.get(of.machine) else return false
  host != machine.host
    and not model_is_closed(plan, host)
    and model_fits(plan, host, Room {
      rack: of.rack,
      memory_mb: machine.memory_mb,
      cpus: machine.cpus,
    })
    and not plan.machines.any(
      (other, it) => it.host == host and model_separates(plan, of.machine, other)
    )
}

fn names_where(names: [Name], is_wanted: fn(Str) -> Bool) -> Answer {
  :names(Set.of(names.filter(name => is_wanted(name)).map(name => Text(name))))
}

pub fn model_answer(plan: Plan, question: Question) -> Answer {
  match question {
    :hosts_with_room(room) => names_where(host_names, name => {
      model_fits(plan, name, room) and not model_is_closed(plan, name)
    })
    :machines_on(of) => names_where(machine_names, name => plan.machines.get(name)?.host == of.host)
    :separated_from(of) =>
      names_where(machine_names, name => model_separates(plan, of.machine, name))
    :hosts_for(of) => names_where(host_names, name => model_takes(plan, name, of))
    :machine(of) => :machine(plan.machines.get(of.machine))
    :host(of) => {
      capacity = plan.hosts.get(of.host) else return :host(none)
      (memory_mb, cpus) = model_load(plan, of.host)
      :host(Usage { capacity, load: Load { memory_mb, cpus } })
    }
  }
}

fn model_is_safe(plan: Plan) -> Bool {
  plan.machines.all((name, machine) => {
    model_fits(plan, machine.host, Room { rack: none })
      and not plan.machines.any(
        (other, it) => it.host == machine.host and model_separates(plan, name, other)
      )
  })
}

fn model_arrivals(before: Plan, after: Plan) -> Map<Text, Machine> {
  after.machines.filter((name, it) => {
    model_is_closed(before, it.host) and before.machines.get(name)?.host != it.host
  })
}

fn with_edits(take plan: Plan, steps: [ModelStep]) -> Plan {
  for step in steps {
    wanted = step.wanted else continue
    match wanted {
      :add(Add { machine, host, memory_mb, cpus }) => plan.machines[machine] = Machine {
        host,
        memory_mb,
        cpus,
      }
      :move(move) => if edit plan.machines.get(move.machine) is some(it) { it.host = move.host }
      :resize(resize) => if edit plan.machines.get(resize.machine) is some(it) {
        it.memory_mb = resize.memory_mb
        it.cpus = resize.cpus
      }
      :remove(remove) => _ = plan.machines.swap_remove(remove.machine)
    }
  }

  plan
}

// The host or machine that a stale answer is wrong about. In a list, it's the first by name.
fn disputed_name(step: ModelStep, now: Answer) -> Text {
  match (step.question, step.answer, now) {
    (:host(of), _, _) => of.host
    (:machine(of), _, _) => of.machine
    (_, :names(was), :names(names)) => (host_names + machine_names).first_where(
      name => was.has(name) != names.has(name)
    ) else panic("the answers differ")
    else => panic("the other questions find names")
  }
}

fn agree_about(name: Str, a: Answer, b: Answer) -> Bool {
  if (a, b) is (:names(these), :names(those)) { these.has(name) == those.has(name) } else { a == b }
}

// What the draft's earlier edits make of a machine.
fn as_seen(name: Name, machine: Machine?, earlier: [ModelStep]) -> Machine? {
  var plan = Plan {}
  if machine is some(it) { plan.machines[name] = it }
  with_edits(plan, earlier).machines.get(name)
}

// Whether a change should be listed in the cause of a step that's wrong about that name.
fn bears_on(change: Change, name: Str, question: Question, earlier: [ModelStep]) -> Bool {
  is_about_host = question is :hosts_with_room(_) | :host(_) | :hosts_for(_)
  match change {
    :host(diff) => is_about_host and diff.name == name
    :rule(diff) => [diff.before, diff.after].any(
      rule => rule is some(it) and match question {
        :separated_from(of) => it.machines.has(of.machine) and it.machines.has(name)
        :hosts_for(of) => it.machines.has(of.machine)
        else => false
      }
    )
    :machine(diff) => {
      (before, after) =
        (as_seen(diff.name, diff.before, earlier), as_seen(diff.name, diff.after, earlier))
      is_own = earlier.any(step => step.edited_machine() == diff.name)
      if question is :separated_from(_) or (is_own and before == after) { return false }
      if question is :hosts_for(of) and diff.name == of.machine { return true }
      if is_about_host { before?.host == name or after?.host == name } else { diff.name == name }
    }
  }
}

pub data World {
  rng: Rng,
  state: State,
  tx: Tx,
  versions: List<Plan> = [Plan {}],
  revisions: List<Revision> = [],  // The first made version 1.
  drafts: List<ModelDraft> = [],
  outcomes: Set<Text> = Set(),
}

pub fn World.pick(edit self, names: [Name]) -> Name { names[@rng.below(names.size)] }
pub fn World.amount(edit self, limit: u8) -> u8 { u8(@rng.below(limit + 1)) }
pub fn World.latest(self) -> Int { @versions.size - 1 }

// Each version has an author and a time of its own, so a cause can't borrow another's.
fn World.next_revision(self, draft: Text?, changes: List<Change>) -> Revision {
  Revision {
    by: "author{@versions.size}",
    at: Moment.epoch() + 1s * @versions.size,
    draft,
    changes,
  }
}

fn World.administer(edit self) {
  var plan = copy @versions[@latest()]
  is_removal = @rng.below(5) == 0
  change: Change = if @rng.below(3) > 0 {
    name = @pick(host_names)
    closed = @rng.below(5) == 0
    host = Host { rack: @pick(rack_names), closed, memory_mb: 2 + @amount(4), cpus: 2 + @amount(2) }
    before = plan.hosts.swap_remove(name)
    if not is_removal { plan.hosts[name] = host }
    :host(Diff { name, before, after: plan.hosts.get(name) })
  } else {
    name = @pick(rack_names)
    rule = Rule { machines: [@pick(machine_names[..2]), @pick(machine_names[2..])] }
    before = plan.rules.swap_remove(name)
    if not is_removal { plan.rules[name] = rule }
    :rule(Diff { name, before, after: plan.rules.get(name) })
  }

  revision = @next_revision(none, [change])
  violation = @state.administer(change, revision.by, revision.at)
  expect (violation is none) == model_is_safe(plan)
  if violation is not none { return }
  @versions.push(plan)
  @revisions.push(revision)
}

fn World.open(edit self) {
  @drafts.push(ModelDraft { id: open(edit @state, @tx, new_id(@tx.now)).id, version: @latest() })
}

pub fn World.question(edit self) -> Question {
  (host, machine) = (@pick(host_names), @pick(machine_names))
  match @rng.below(8) {
    0 => :hosts_with_room(Room { rack: none, cpus: @amount(3) })
    1 => :hosts_with_room(Room { rack: @pick(rack_names), memory_mb: @amount(5) })
    2 => :host(OfHost { host })
    3 => :machines_on(OfHost { host })
    4 => :machine(OfMachine { machine })
    5 => :hosts_for(Placing { machine, rack: none })
    6 => :hosts_for(Placing { machine, rack: @pick(rack_names) })
    else => :separated_from(OfMachine { machine })
  }
}

fn World.ask(edit self, edit draft: ModelDraft, question: Question) {
  answer = model_answer(with_edits(@versions[draft.version], draft.steps), question)
  (number, entry) = ask(edit @state, @tx, draft.id, question)
  expect entry.step == :asked(Asked { question, answer })
  draft.steps.push(ModelStep { number, version: draft.version, question, answer, wanted: none })
}

fn World.change(edit self, edit draft: ModelDraft) {
  view = with_edits(@versions[draft.version], draft.steps)
  (host, machine, memory_mb, cpus) =
    (@pick(host_names), @pick(machine_names), @amount(3), @amount(2))
  if not view.hosts.has(host) { return }

  before = view.machines.get(machine)
  wanted: Edit = match (before, @rng.below(4)) {
    (none, _) => :add(Add { machine, host, memory_mb, cpus })
    (some(_), 0) => :remove(Remove { machine })
    (some(_), 1) => :resize(Resize { machine, memory_mb, cpus })
    (some(_), _) => :move(Move { machine, host })
  }

  number = make_edits(edit @state, @tx, draft.id, [wanted])[0].0
  question: Question = :machine(OfMachine { machine })
  draft.steps.push(ModelStep {
    number,
    version: draft.version,
    question,
    answer: :machine(before),
    wanted,
  })
}

// Returns the host that a drain should choose for the machine.
fn model_destination(view: Plan, machine: Name, wanted: Drain) -> Name? {
  fitting =
    host_names.filter(host => model_takes(view, host, Placing { machine, rack: wanted.rack }))
  nearby = fitting.filter(host => view.hosts[host].rack == view.hosts[wanted.host].rack)
  choices = if nearby.is_empty() { fitting } else { nearby }
  choices.min_by(host => model_load(view, host).0 - view.hosts[host].memory_mb)
}

fn World.drain(edit self, edit draft: ModelDraft, wanted: Drain) {
  var view = with_edits(@versions[draft.version], draft.steps)
  if not view.hosts.has(wanted.host) {
    expect drain_host(edit @state, @tx, draft.id, wanted) fails error.Error { status: 409, .. }
    return
  }

  question: Question = :machines_on(OfHost { host: wanted.host })
  asked = ModelStep {
    number: 0,
    version: draft.version,
    question,
    answer: model_answer(view, question),
    wanted: none,
  }

  queue = machine_names
    .filter(name => view.machines.get(name)?.host == wanted.host)
    .sorted_by(name => -view.machines[name].cpus)
    .sorted_by(name => -view.machines[name].memory_mb)

  var steps: List<ModelStep> = [asked], stranded = List<Name>()
  if wanted.rack is not none {
    in_rack: Question = :hosts_with_room(Room { rack: wanted.rack, memory_mb: 0, cpus: 0 })
    steps.push(ModelStep { ..asked, question: in_rack, answer: model_answer(view, in_rack) })
  }

  for machine in queue {
    host = model_destination(view, machine, wanted) else {
      stranded.push(machine)
      continue
    }

    steps.push(ModelStep {
      ..asked,
      question: :machine(OfMachine { machine }),
      answer: :machine(view.machines.get(machine)),
      wanted: :move(Move { machine, host }),
    })

    view.machines[machine].host = host
  }

  move_count = steps.count(step => step.wanted is not none)
  match drain_host(edit @state, @tx, draft.id, wanted) {
    :no_room(machines) => {
      expect machines == stranded.sorted() and not machines.is_empty()
      if move_count > 0 { @outcomes.add("room for only some") }
    }
    :drained(made) => {
      expect stranded.is_empty() and made.size == steps.size
      if move_count > 1 { @outcomes.add("drained several") }
      for i, (number, entry) in made {
        expect entry.step.question_and_answer()
          == Asked { question: steps[i].question, answer: steps[i].answer }
        draft.steps.push(ModelStep { ..steps[i], number })
      }
    }
  }

  loaded = load(@state, access.writer_for(@tx), draft.id)
  expect loaded.entries.size == draft.steps.size
  expect loaded.view(@state) == with_edits(@versions[draft.version], draft.steps)
}

fn World.mend(edit self, edit draft: ModelDraft) {
  if @rng.below(2) == 0 {
    refresh(edit @state, @tx, draft.id)
    draft.version = @latest()
  }

  if draft.steps.is_empty() { return }
  at = @rng.below(draft.steps.size)
  if @rng.below(2) == 0 { @withdraw(edit draft, at) } else { @recheck(edit draft, at) }
}

// Returns the answer that the step would get at that version, after the steps that come before it.
fn World.answer_at(self, version: Int, steps: [ModelStep], at: Int) -> Answer {
  model_answer(with_edits(@versions[version], steps[..at]), steps[at].question)
}

fn World.withdraw(edit self, edit draft: ModelDraft, at: Int) {
  (withdrawn, rest) = (copy draft.steps[at], draft.steps[..at] + draft.steps[at + 1..])
  var relying = List<Int>()
  for later in at..rest.size {
    step = rest[later]
    differs_at = [step.version, draft.version].map(version => {
      @answer_at(version, rest, later) != @answer_at(version, draft.steps, later + 1)
    })

    if step.wanted is not none {
      if step.edited_machine() != withdrawn.edited_machine() { continue }
      @outcomes.add("an edit relied on an edit")
    } else {
      if differs_at[0] != differs_at[1] { @outcomes.add("the question's version decided") }
      if not differs_at[0] { continue }
      @outcomes.add("a question relied on an edit")
    }

    relying.push(step.number)
  }

  expect withdraw(edit @state, @tx, draft.id, withdrawn.number) == relying
  if relying.is_empty() {
    if withdrawn.wanted is not none { @outcomes.add("withdrew an edit") }
    draft.steps = rest
  }

  // Just those steps are stored, and each answer is still true of the version that gave it.
  entries = load(@state, access.writer_for(@tx), draft.id).entries
  expect entries.size == draft.steps.size
  for i, step in draft.steps {
    (number, entry) = entries[i]
    expect number == step.number and entry.version == step.version
    expect entry.step.question_and_answer().answer == step.answer
    expect @answer_at(step.version, draft.steps, i) == step.answer
  }
}

// The only refusal that it allows is for a machine that exists, which has to change no step.
pub fn is_recheck_refused(edit state: State, tx: Tx, id: Str, number: Int) -> Bool {
  rows = copy state.steps
  _ = recheck(edit state, tx, id, number) catch refusal {
    expect refusal.status == 409 and refusal.code == "machine_exists".bytes
    expect state.steps.all_changes(rows, (_, _, _) => false)
    return true
  }

  false
}

fn World.recheck(edit self, edit draft: ModelDraft, at: Int) {
  step = copy draft.steps[at]
  view = with_edits(@versions[draft.version], draft.steps[..at])
  answer = model_answer(view, step.question)
  if step.wanted is some(:add(add)) and view.machines.has(add.machine) {
    expect is_recheck_refused(edit @state, @tx, draft.id, step.number)
    @outcomes.add("an add that couldn't be rechecked")
    return
  }

  shown = replies.step(step.number, recheck(edit @state, @tx, draft.id, step.number))
  draft.steps[at] = ModelStep { ..step, version: draft.version, answer }

  (some(wanted), some(name)) = (step.wanted, step.edited_machine()) else {
    expect shown.question == step.question and shown.answer == answer
    return
  }

  (before, after) = (view.machines.get(name), with_edits(view, [step]).machines.get(name))
  expect shown.edited == Diff { name, before, after }
  if answer != step.answer {
    kind = json.parse(json.encode(wanted)).at("do").text()
    @outcomes.add("rechecked {kind}{if before is none { " of nothing" } else { "" }}")
  }
}

// Accepts every new answer that it can, as an operator does after a refusal.
fn World.catch_up(edit self, edit draft: ModelDraft) {
  refresh(edit @state, @tx, draft.id)
  draft.version = @latest()
  for at in 0..draft.steps.size { @recheck(edit draft, at) }
}

// Returns the answer that the step would get in each version of the plan.
fn World.answers(self, draft: ModelDraft, at: Int) -> List<Answer> {
  @versions.map(plan => model_answer(with_edits(plan, draft.steps[..at]), draft.steps[at].question))
}

// Returns the version since which the step's answer has been wrong, with the changes that bear on
// it.
fn World.cause(self, draft: ModelDraft, at: Int) -> RevisionReply {
  (step, answers) = (draft.steps[at], @answers(draft, at))
  name = disputed_name(step, answers[@latest()])
  last_right = answers.find_last_where(answer => agree_about(name, answer, step.answer))
    else panic("it was right when it was given")
  expect last_right >= step.version

  Revision { by, at: made_at, draft: made_from, undoes, changes } = @revisions[last_right]
  RevisionReply {
    version: last_right + 1,
    by,
    at: made_at,
    draft: made_from,
    undoes,
    changes: changes.filter(change => bears_on(change, name, step.question, draft.steps[..at])),
  }
}

fn World.check_report(edit self, draft: ModelDraft, stale: [Int], reply: Response) {
  report = json.parse(reply.bytes() else panic("a refusal has a body"))
  expect report.at("stale_steps").decode<List<Int>>() == stale.map(at => draft.steps[at].number)
  expect report.at("explanations").items().count() == min(stale.size, 20)
  for i, at in stale.first_items(20) {
    (shown, step, cause) = (report.at("explanations").item(i), draft.steps[at], @cause(draft, at))
    expect shown.at("step").int() == step.number
    expect shown.at("question").decode<Question>() == step.question
    expect shown.at("was").decode<Answer>() == step.answer
    expect shown.at("now").decode<Answer>() == @answers(draft, at)[@latest()]
    expect shown.at("cause").decode<RevisionReply>() == cause and not cause.changes.is_empty()

    @outcomes.add(json.parse(json.encode(step.question)).at("ask").text())
    if cause.undoes is not none { @outcomes.add("a cause that's an undo") }
    if cause.changes.size > 1 { @outcomes.add("a cause with several changes") }
    if cause.changes.size < @revisions[cause.version - 1].changes.size {
      @outcomes.add("a cause that leaves out a change")
    }
  }
}

// Returns what each of the draft's edits does to the latest plan.
fn World.changes(self, draft: ModelDraft) -> List<Change> {
  var changes = List<Change>()
  for at, step in draft.steps {
    name = step.edited_machine() else continue
    start = @versions[@latest()].machines.get(name)
    changes.push(:machine(Diff {
      name,
      before: as_seen(name, start, draft.steps[..at]),
      after: as_seen(name, start, draft.steps[..at + 1]),
    }))
  }

  changes
}

// Returns whether the draft was merged.
fn World.merge(edit self, draft: ModelDraft) -> Bool {
  positions = List.filled_by(draft.steps.size, at => Int(at))
  stale = positions.filter(at => @answers(draft, at)[@latest()] != draft.steps[at].answer)
  plan = copy @versions[@latest()]
  merged = with_edits(plan, draft.steps)
  arrivals = model_arrivals(plan, merged)

  revision = @next_revision(draft.id, @changes(draft))
  refusal = submit(edit @state, saved_state.fake_tx("ann", revision.at), draft.id, revision.by)
  if not stale.is_empty() {
    some((reason, loaded)) = refusal else panic("a stale draft was merged")
    expect reason == :stale(stale)
    reply = stale_report.reply(@state, loaded.attempt(), stale)
    @check_report(draft, stale, reply)
  } else if not arrivals.is_empty() {
    expect refusal is some((:unsafe_plan(:closed_host(it)), _))
      and arrivals.get(it.machine)?.host == it.host
    @outcomes.add("closed")
  } else if not model_is_safe(merged) {
    expect refusal is some((:unsafe_plan(_), _))
    @outcomes.add("unsafe")
  } else {
    expect refusal is none
    if draft.version < @latest() { @outcomes.add("merged past another") }
    @versions.push(merged)
    @revisions.push(revision)
  }

  refusal is none
}

pub fn World.take_turn(edit self) {
  while @drafts.size < 3 { @open() }
  var draft = @drafts.remove(@rng.below(3)), is_done = false
  id = copy draft.id
  match @rng.below(13) {
    0 => @administer()
    1 | 2 => @ask(edit draft, @question())
    3..=6 => @change(edit draft)
    7 | 8 => @mend(edit draft)
    9 => @catch_up(edit draft)
    else => {
      is_merged = @merge(draft)
      is_done = is_merged or @rng.below(3) == 0
      if is_done and not is_merged { discard(edit @state, @tx, draft.id) }
    }
  }

  if not is_done { @drafts.push(draft) }
  expect @state.drafts.has(("ann", id)) == not is_done
  expect @state.plan() == @versions[@latest()]
  expect @state.revisions.get(@latest()) == @revisions.last()
}

pub fn new_world(seed: u64) -> World {
  tx = saved_state.fake_tx("ann", Moment.epoch())
  var world = World { rng: random.new(seed), state: State(), tx }
  for _ in 0..6 { world.administer() }
  world
}

fn play(seed: u64, turns: Int) -> Set<Text> {
  var world = new_world(seed)
  for _ in 0..turns { world.take_turn() }
  world.outcomes
}

test "drafts agree with a plain model" (seed: u64) { _ = play(seed, 100) }

test "the model's drafts reach each outcome of a merge, a withdrawal and a recheck" {
  set_time_limit(120s)

  expect play(1, 4_000).union(play(24, 1_000)) == Set<Text>.of([
    "hosts_with_room",
    "host",
    "machines_on",
    "machine",
    "separated_from",
    "hosts_for",
    "a cause with several changes",
    "a cause that leaves out a change",
    "unsafe",
    "closed",
    "merged past another",
    "withdrew an edit",
    "an edit relied on an edit",
    "a question relied on an edit",
    "the question's version decided",
    "an add that couldn't be rechecked",
    "rechecked move",
    "rechecked move of nothing",
    "rechecked resize",
    "rechecked resize of nothing",
    "rechecked remove",
    "rechecked remove of nothing",
  ])
}

// The drafts in `play` seldom last long. This one's answers come from many versions, and it then
// tries to withdraw each of its steps.
fn play_withdrawals(seed: u64) -> Set<Text> {
  var world = new_world(seed)
  var draft = ModelDraft { id: open(edit world.state, world.tx, "long").id, version: 0 }
  for _ in 0..8 {
    for _ in 0..12 { world.take_turn() }
    refresh(edit world.state, world.tx, draft.id)
    draft.version = world.latest()
    world.change(edit draft)
    for _ in 0..2 { world.ask(edit draft, world.question()) }
    world.recheck(edit draft, world.rng.below(draft.steps.size))
  }

  world.outcomes.clear()
  while not draft.steps.is_empty() {
    world.withdraw(edit draft, world.rng.below(draft.steps.size))
  }

  world.outcomes
}

test "withdrawals from a long-lived draft agree with the model" (seed: u64) {
  _ = play_withdrawals(seed)
}

test "the model's withdrawals reach a question that the draft's snapshot would misjudge" {
  expect List
    .filled_by(10, seed => play_withdrawals(u64(seed)))
    .any(outcomes => outcomes.has("the question's version decided"))
}

test "the causes of long-stale `hosts_for` answers agree with the model" (seed: u64) {
  var world = new_world(seed)
  for _ in 0..40 { world.take_turn() }
  id = open(edit world.state, world.tx, "long").id
  var draft = ModelDraft { id, version: world.latest() }
  world.change(edit draft)
  for machine in machine_names {
    world.ask(edit draft, :hosts_for(Placing { machine, rack: none }))
  }

  for _ in 0..8 {
    world.administer()
    for _ in 0..8 { world.take_turn() }
  }

  _ = world.merge(draft)
}

// The draft's own edits may have overfilled hosts and broken rules before each drain.
fn play_drains(seed: u64) -> Set<Text> {
  var world = new_world(seed)
  for _ in 0..40 { world.take_turn() }
  id = open(edit world.state, world.tx, "long").id
  var draft = ModelDraft { id, version: world.latest() }
  for _ in 0..12 {
    world.change(edit draft)
    rack: Name? = if world.rng.below(4) == 0 { world.pick(rack_names) } else { none }
    world.drain(edit draft, Drain { host: world.pick(host_names), rack })
    world.mend(edit draft)
    world.take_turn()
  }

  _ = world.merge(draft)
  world.outcomes
}

test "drains agree with the model" (seed: u64) { _ = play_drains(seed) }

test "the model's drains reach hosts with several machines, both accepted and refused" {
  outcome = each("drained several", "room for only some")
  expect List.filled_by(10, seed => play_drains(u64(seed))).any(outcomes => outcomes.has(outcome))
}

// Returns the steps that a stale undo's report is about. Each sets a whole machine.
fn steps_for_undo(version: Int, diffs: [Diff<Machine>]) -> List<ModelStep> {
  List.filled_by(diffs.size, i => {
    Diff { name: machine, before, after } = diffs[i]
    wanted: Edit = match after {
      some(Machine { host, memory_mb, cpus }) => :add(Add { machine, host, memory_mb, cpus })
      none => :remove(Remove { machine })
    }

    question: Question = :machine(OfMachine { machine })
    ModelStep { number: i + 1, version, question, answer: :machine(before), wanted }
  })
}

fn World.undo(edit self, version: Int) {
  (undone, plan) = (copy @revisions[version - 1], copy @versions[@latest()])
  next = @next_revision(none, [])
  if undone.draft is none and undone.undoes is none {
    expect undo.reply(edit @state, version, next.by, next.at) fails error.Error { status: 409, .. }
    return
  }

  diffs = undone.changes.reversed().map(change => {
    :machine(diff) = change else panic("a merge only edits machines")
    Diff { name: diff.name, before: diff.after, after: diff.before }
  })

  var restored = copy plan, stale = List<Int>()
  for at, diff in diffs {
    if diffs[..at].any(earlier => earlier.name == diff.name) { continue }
    if plan.machines.get(diff.name) != @versions[version].machines.get(diff.name) { stale.push(at) }
    restored.machines.swap_remove(diff.name)
    if @versions[version - 1].machines.get(diff.name) is some(it) {
      restored.machines[diff.name] = it
    }
  }

  reply = undo.reply(edit @state, version, next.by, next.at)
  body = json.parse(reply.bytes() else panic("every reply has a body"))
  if not stale.is_empty() {
    @check_report(
      ModelDraft { id: "", version, steps: steps_for_undo(version, diffs) },
      stale,
      reply,
    )
    @outcomes.add("a stale undo")
  } else if not model_arrivals(plan, restored).is_empty() {
    expect body.at("violation").at("kind").text() == "closed_host"
    @outcomes.add("an undo onto a closed host")
  } else if not model_is_safe(restored) {
    expect body.at("error").text() == "unsafe_plan"
    @outcomes.add("an unsafe undo")
  } else {
    expect body.at("version").int() == @latest() + 1
    if restored != plan and undone.undoes is not none { @outcomes.add("undid an undo") }
    if restored != plan and plan != @versions[version] { @outcomes.add("undid past other work") }
    @versions.push(restored)
    @revisions.push(Revision { ..next, undoes: version, changes: diffs.map(it => :machine(it)) })
  }

  expect @state.version() == @latest() and @state.plan() == @versions[@latest()]
  expect @state.revisions.get(@latest()) == @revisions.last()
}

// Half of the undos are of recent versions, since an old one is usually stale.
fn play_undos(seed: u64) -> Set<Text> {
  var world = new_world(seed)
  for _ in 0..25 {
    for _ in 0..6 { world.take_turn() }
    if world.rng.below(3) == 0 { world.administer() }
    reach = if world.rng.below(2) == 0 { min(world.latest(), 4) } else { world.latest() }
    world.undo(world.latest() - world.rng.below(reach))
  }

  world.outcomes
}

test "undos agree with the model" (seed: u64) { _ = play_undos(seed) }

test "the model's undos reach each kind of refusal, an undo of an undo, and one past other work" {
  var outcomes = Set<Text>()
  for seed in 0..30 { outcomes.add_all(play_undos(u64(seed))) }
  expect outcomes.has_all(Set<Text>.of([
    "a stale undo",
    "an undo onto a closed host",
    "an unsafe undo",
    "undid an undo",
    "undid past other work",
    "a cause that's an undo",
  ]))
}
