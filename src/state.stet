// The stored data, and the rules that every change to it has to pass.
part proofs/state
part stored_drafts

import server/private_rows { Private }
import server/saved_state { Tx }
import server/store
import ./access
import ./accounts { Role }
import ./edits { Action, Edited }
import ./history { Change, Revision }
import ./merge { Refusal, Step }
import ./plan { Host, Machine, Model, Plan, Rule }
import ./reliance
import ./safety { Violation, is_safe }

// Its snapshot is the plan at `version`. Steps are numbered from 1, and no number is used twice.
pub data Draft { opened_at: Moment, version: Int, last_step: Int = 0 }

// A step, with the version of the snapshot that gave its answer.
pub data Entry { version: Int, step: Step }

// The plan's tables are private, so that `commit` is the only way to change them.
pub type State {
  hosts: store.Table<Text, Host> = store.Table(),
  machines: store.Table<Text, Machine> = store.Table(),
  rules: store.Table<Text, Rule> = store.Table(),
  // by the version that each made
  pub readonly revisions: store.Table<Int, Revision> = store.Table(),

  // These are by the operator's id and the draft's, and then the step's number.
  pub drafts: store.Table<(Text, Text), Private<Draft>> = store.Table(),
  pub steps: store.Table<(Text, Text, Int), Private<Entry>> = store.Table(),
}

pub State is store.Tables

pub fn State.new() -> State { State {} }

// `State.rules` proves that every change keeps each of these.
pub proof fn new_state_is_valid() {
  claim is_safe(State {}.model()) and State {}.has_true_history() and State {}.has_true_drafts()
}

pub const database = saved_state.Database<State>.new()

// The empty plan is version 0.
pub fn State.version(self) -> Int { @revisions.size() }

// The plan that's stored, as claims see it.
pub spec fn State.model(self) -> Model {
  Model { hosts: @hosts.contents(), machines: @machines.contents(), rules: @rules.contents() }
}

pub fn State.plan(self) -> Plan {
  claim result.model() == @model()
  claim is_safe(result.model()) == is_safe(@model()) by {
    safety.order_changes_no_safety(result.model(), @model())
  }

  Plan {
    hosts: @hosts.all().to_map(),
    machines: @machines.all().to_map(),
    rules: @rules.all().to_map(),
  }
}

// The plan as it was at that version, as claims see it.
pub spec fn State.snapshot(self, version: Int) -> Model {
  history.snapshot(@model(), @revisions.contents(), version)
}

// Whether each version that there was is still as it was.
pub spec fn State.keeps_snapshots_of(self, before: State) -> Bool {
  opaque
  @version() >= before.version()
    and every version in 0..=before.version() { @snapshot(version) == before.snapshot(version) }
}

// Whether each version has its revision, and that says what it made of the plan.
pub spec fn State.has_true_history(self) -> Bool {
  opaque
  every version in 1..=@version() { @has_true_revision(version) }
}

pub spec fn State.has_true_revision(self, version: Int) -> Bool {
  number = Int.of(version) else return false
  revision = @revisions.row(number) else return false
  history.lead_to(@snapshot(version), revision.changes)
}

pub spec fn State.changes_in(self, version: Int) -> [Change] {
  number = Int.of(version) else return []
  revision = @revisions.row(number) else return []
  revision.changes
}

// Whether that version exists, and changed no host or rule.
pub spec fn State.has_merge(self, version: Int) -> Bool {
  1 <= version <= @version() and every change in @changes_in(version) { change is :machine(_) }
}

// Whether each machine that the version edited is now as it left it.
pub spec fn State.is_as_left_by(self, version: Int) -> Bool {
  history.agree_on_machines(@model(), @snapshot(version), @changes_in(version))
}

// Whether the plan is the stored one, but with each machine that the version edited as it was just
// before.
pub spec fn State.is_restored_in(self, plan: Model, version: Int) -> Bool {
  plan.hosts == @model().hosts and plan.rules == @model().rules and every name: Text {
    plan.machines.get(name)
      == if history.is_machine_edited(@changes_in(version), name) {
        @snapshot(version - 1).machines.get(name)
      } else {
        @model().machines.get(name)
      }
  }
}

// Whether the latest version is the undo of a merge, which overwrote no later change and touched no
// draft.
pub spec fn State.is_undo_into(self, before: State) -> Bool {
  undone = @revisions.row(@version())?.undoes else return false
  @version() == before.version() + 1
    and before.has_merge(undone)
    and before.is_restored_in(@model(), undone)
    and (if before.has_true_history() { before.is_as_left_by(undone) })
    and identical(@drafts, before.drafts)
    and identical(@steps, before.steps)
}

pub fn State.plan_at(self, version: Int) -> Plan {
  claim result.model() == @snapshot(version)

  var plan = @plan()
  @rewind(edit plan, @version(), version)
  plan
}

// Takes the plan from one version back to an earlier one.
pub fn State.rewind(self, edit plan: Plan, from: Int, to: Int) {
  require to <= from <= @version()
  proved require plan.model() == @snapshot(from)
  claim plan.model() == @snapshot(to)

  for earlier in reverse to..from {
    invariant plan.model() == @snapshot(earlier)

    revision = @revisions.get(earlier + 1) else panic("every version has its revision")
    proof history.order_changes_no_rewinding(plan.model(), @snapshot(earlier + 1), revision.changes)
    history.rewind_all(edit plan, revision.changes)
  }
}

// Makes the revision's changes, as the plan's next version.
pub fn State.commit(edit self, take revision: Revision) {
  proved require history.follow_from(@model(), revision.changes)
  claim @model() == history.with_changes((old self).model(), revision.changes)
  claim @version() == (old self).version() + 1
    and identical(@revisions.row(@version()), some(revision))
  claim @keeps_snapshots_of(old self)
      and if (old self).has_true_history() { @has_true_history() } by {
    revision_keeps_history(old self, self, revision.changes)
  }

  claim if (old self).has_true_drafts() { @has_true_drafts() } by {
    revision_keeps_drafts_true(old self, self)
  }

  claim if every change in revision.changes { change is not :machine(_) } {
    identical(@machines, old @machines)
  }

  claim if every change in revision.changes { change is :machine(_) } {
    identical(@hosts, old @hosts) and identical(@rules, old @rules)
  }

  for at, change in revision.changes {
    invariant @model() == history.with_changes((old self).model(), revision.changes[..at])

    match change {
      :host(diff) => set_row(edit @hosts, diff.name, diff.after)
      :machine(diff) => set_row(edit @machines, diff.name, diff.after)
      :rule(diff) => set_row(edit @rules, diff.name, diff.after)
    }
  }

  @revisions.insert(@version() + 1, revision)
}

// Makes the edits of a draft or an undo as the plan's next version, or returns why not.
pub fn State.merge(
  edit self,
  steps: [Step],
  by: Str,
  at: Moment,
  draft: Text?,
  undoes: Int?,
) -> Refusal? {
  claim (result is none) == merge.may_merge((old self).model(), steps)
  claim merge.names_stale_steps(result, (old self).model(), steps)
  claim if result is not none { identical(self, old self) }

  // The stored plan is then the one that was checked.
  claim if result is none {
    @model() == merge.after_steps((old self).model(), steps) and is_safe(@model())
  }

  claim if result is none {
    @version() == (old self).version() + 1
      and @revisions.row(@version()) is some(made)
      and made.by == by
      and made.at == at
      and made.draft == draft
      and made.undoes == undoes
  }

  claim identical(@hosts, old @hosts) and identical(@rules, old @rules)
  claim @keeps_snapshots_of(old self)
  claim if (old self).has_true_history() { @has_true_history() }
  claim if (old self).has_true_drafts() { @has_true_drafts() }

  plan = @plan()
  proof merge.order_changes_no_verdict(@model(), plan.model(), steps)
  if merge.refusal(plan, steps) is some(refusal) { return refusal }

  changes = merge.changes(steps)
  proof history.order_changes_no_result(@model(), plan.model(), changes)
  proof merge.order_changes_no_view(@model(), plan.model(), steps)
  @commit(Revision { by, at, draft, undoes, changes })
  proof safety.order_changes_no_safety(@model(), merge.after_steps(plan.model(), steps))
  none
}

// Makes an administrator's change, unless the machines wouldn't fit it where they are now.
pub fn State.administer(edit self, change: Change, by: Str, at: Moment) -> Violation? {
  proved require change is not :machine(_) and history.starts_from(@model(), change)
  claim @keeps_snapshots_of(old self)
  claim if (old self).has_true_history() { @has_true_history() }
  claim if (old self).has_true_drafts() { @has_true_drafts() }
  claim identical(@machines, old @machines)
  claim (result is none) == is_safe(history.with_change((old self).model(), change))
  claim if result is not none { identical(self, old self) }
  claim if result is none {
    @model() == history.with_change((old self).model(), change) and is_safe(@model())
  }

  var plan = @plan()
  history.apply(edit plan, change)
  proof safety.order_changes_no_safety(plan.model(), history.with_change(@model(), change))
  if safety.find_violation(plan) is some(violation) { return violation }

  @commit(Revision { by, at, draft: none, changes: [change] })
  proof safety.order_changes_no_safety(plan.model(), @model())
  none
}

fn set_row<T: Copy + Owned>(edit rows: store.Table<Text, T>, name: Text, value: T?) {
  if value is some(present) { rows.put(name, present) } else { rows.remove(name) }
}

pub State is saved_state.Stored {
  keeps_members = true

  // This runs after every change, whichever route made it. If a rule is broken, nothing is saved.
  fn rules(before: State, after: State, edit tx: Tx) {
    // A new table won't compile until it's listed here.
    State { hosts, machines, rules, revisions, drafts, steps } = after

    me = tx.user_id
    kept_private = tx.keeps_rule(
      "only its operator changes a draft",
      drafts.all_changes(
        before.drafts,
        ((owner, _), _, row) => owner == me and (row?.owner else me) == me,
      )
        and steps.all_changes(
          before.steps,
          ((owner, _, _), _, row) => owner == me and (row?.owner else me) == me,
        ),
    )
    proved require kept_private

    // A withdrawal removes one step, and changes no other.
    kept_edits = tx.keeps_rule(
      "a draft keeps each edit until it's withdrawn",
      steps.all_changes(before.steps, (key, was, now) => {
        not drafts.has((key.0, key.1))
          or machine_and_action(was, tx) is none
          or machine_and_action(was, tx) == machine_and_action(now, tx)
          or (now is none and steps.all_changes(before.steps, (other, _, _) => other == key))
      }),
    )
    proved require kept_edits

    // An earlier release saved such steps. They still merge, since that only removes their rows.
    tx.guard_rule(
      "no add is saved as the replacement of a machine",
      steps.all_changes(
        before.steps,
        (_, _, now) => stored_edit(now, tx)?.is_replacement() != true,
      ),
    )

    has_same_hosts_and_rules =
      is_unchanged(hosts, before.hosts) and is_unchanged(rules, before.rules)
    kept_admin_only = tx.keeps_rule(
      "only an administrator changes a host or a rule",
      has_same_hosts_and_rules or tx.role >= Role.administrator.rank,
    )
    proved require kept_admin_only

    // Only a new role can take an administrator away, since no route removes or disables a member.
    tx.guard_rule(
      "whoever sets a role is left an administrator",
      tx.members.new_roles().is_empty() or accounts.is_by_administrator(tx),
    )

    kept_history =
      tx.keeps_rule("the history is fixed", revisions.all_old_rows(before.revisions, _ => false))
    proved require kept_history

    // These three read the whole plan, so they're skipped when it and its history are untouched.
    if not (has_same_hosts_and_rules
        and is_unchanged(machines, before.machines)
        and is_unchanged(revisions, before.revisions)) {
      (old_plan, new_plan) = (before.plan(), after.plan())
      kept_safe = tx.keeps_rule("the plan is safe", safety.find_violation(new_plan) is none)
      proved require kept_safe
      kept_closed = tx.keeps_rule(
        "no machine arrives on a closed host",
        safety.find_arrival(old_plan, new_plan) is none,
      )
      proved require kept_closed
      tx.guard_rule("snapshots don't change", after.plan_at(before.version()) == old_plan)
    }

    // The rest are only proved. The `if` leaves out the tests that break a rule on purpose.
    if not tx.skips_proof {
      proved require identical(machines, before.machines)
        or after.is_merge_into(before, tx.user_id)
        or after.is_undo_into(before)
      proved require after.keeps_snapshots_of(before)
      proved require if is_safe(before.model()) { is_safe(after.model()) }
      proved require if before.has_true_history() { after.has_true_history() }
      proved require if before.has_true_drafts() { after.has_true_drafts() }
      proved require if before.is_numbered() { after.is_numbered() }
    }

    // A request may break these, so they have messages, and get 409.
    tx.guard_rule("host quota", hosts.size() <= 2_000, message: "A plan may have 2,000 hosts.")
    tx.guard_rule("rule quota", rules.size() <= 500, message: "A plan may have 500 rules.")
    tx.guard_rule(
      "machine quota",
      machines.size() <= 20_000,
      message: "A plan may have 20,000 machines.",
    )
  }
}

// Returns the machine that a step edits, and what it does to it.
fn machine_and_action(row: Private<Entry>?, tx: Tx) -> (Text, Action)? {
  edited = try stored_edit(row, tx)
  (edited.name, edited.action)
}

fn stored_edit(row: Private<Entry>?, tx: Tx) -> Edited? {
  entry = try access.writer_for(tx).open(try row)
  :edited(edited) = entry.step else return none
  edited
}

fn is_unchanged<K: store.SavedKey, V: Copy + Owned + Equal>(
  after: store.Table<K, V>,
  before: store.Table<K, V>,
) -> Bool {
  after.all_changes(before, (_, _, _) => false)
}
