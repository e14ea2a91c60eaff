// The stored drafts, as claims see them. None of this is built into the program.
part of state

pub spec fn State.draft(self, owner: Text, id: Text) -> Draft? {
  (try @drafts.row((owner, id))).read(private_rows.read_as(owner))
}

pub spec fn State.entry(self, owner: Text, id: Text, number: Int) -> Entry? {
  (try @steps.row((owner, id, try Int.of(number)))).read(private_rows.read_as(owner))
}

// Whether these are the ids of all of the operator's drafts and no others, in order.
pub spec fn State.has_draft_ids(self, owner: Text, ids: [Text]) -> Bool {
  (every j in 0..ids.size {
    every i in 0..j { ids[i] < ids[j] }
  })
    and (every id in ids { @drafts.row((owner, id)) is not none })
    and every id: Text {
      @drafts.row((owner, id)) is none or any it in ids { it == id }
    }
}

pub spec fn State.draft_ids(self, owner: Text) -> [Text] {
  opaque

  claim @has_draft_ids(owner, result)

  @drafts.entries().filter(row => row.0.0 == owner).map(row => row.0.1)
}

pub proof fn ids_are(state: State, owner: Text, ids: [Text]) {
  require state.has_draft_ids(owner, ids)
  claim identical(state.draft_ids(owner), ids)

  same_members_sorted(state.draft_ids(owner), ids, (a, b) => a < b)
}

// Whether these are all of the draft's steps and no others, in the order of their numbers.
pub spec fn State.has_entries(self, owner: Text, id: Text, entries: [(Int, Entry)]) -> Bool {
  (every j in 0..entries.size {
    every i in 0..j { entries[i].0 < entries[j].0 }
  })
    and (every (number, entry) in entries { identical(@entry(owner, id, number), some(entry)) })
    and every number: Int {
      @entry(owner, id, number) is none or any item in entries { item.0 == number }
    }
}

// The draft's steps in order, each with its number.
pub spec fn State.entries(self, owner: Text, id: Text) -> [(Int, Entry)] {
  opaque

  claim @has_entries(owner, id, result)

  @entries_among(owner, id, @steps.entries().map(row => row.0))
}

spec fn State.entries_among(
  self,
  owner: Text,
  id: Text,
  keys: [(Text, Text, Int)],
) -> [(Int, Entry)] {
  claim every (number, entry) in result {
    identical(@entry(owner, id, number), some(entry))
      and any key in keys { key.0 == owner and key.1 == id and key.2 == number }
  }

  claim every key in keys {
    if key.0 == owner and key.1 == id and @entry(owner, id, key.2) is not none {
      any item in result { item.0 == key.2 }
    }
  }

  claim if every j in 0..keys.size {
    every i in 0..j {
      if keys[i].0 == keys[j].0 and keys[i].1 == keys[j].1 { keys[i].2 < keys[j].2 }
    }
  } {
    every j in 0..result.size {
      every i in 0..j { result[i].0 < result[j].0 }
    }
  }

  (key_owner, key_id, number) = keys.last() else return []
  earlier = @entries_among(owner, id, keys[..keys.size - 1])
  if key_owner != owner or key_id != id { return earlier }
  entry = @entry(owner, id, number) else return earlier
  earlier + [(number, entry)]
}

pub proof fn entries_are(state: State, owner: Text, id: Text, entries: [(Int, Entry)]) {
  require state.has_entries(owner, id, entries)
  claim identical(state.entries(owner, id), entries)

  // Two lists with the same members, in the same strict order, are the same list.
  same_members_sorted(state.entries(owner, id), entries, (a, b) => a.0 < b.0)
}

pub spec fn steps_in(entries: [(Int, Entry)]) -> [Step] { entries.map(item => item.1.step) }

pub spec fn names_in(entries: [(Int, Entry)]) -> Int {
  entries.sum(item => item.1.step.name_count())
}

// How many names the answers list, in all of the operator's drafts.
pub spec fn State.name_count(self, owner: Text) -> Int {
  @draft_ids(owner).sum(id => names_in(@entries(owner, id)))
}

pub spec fn State.has_no_draft(self, owner: Text, id: Text) -> Bool {
  @drafts.row((owner, id)) is none and every number: Int { @steps.row((owner, id, number)) is none }
}

pub spec fn State.keeps_other_drafts(self, before: State, owner: Text, id: Text) -> Bool {
  (every key: (Text, Text) {
    key == (owner, id) or identical(@drafts.row(key), before.drafts.row(key))
  })
    and every key: (Text, Text, Int) {
      (key.0 == owner and key.1 == id) or identical(@steps.row(key), before.steps.row(key))
    }
}

pub spec fn State.changes_only_draft(self, before: State, owner: Text, id: Text) -> Bool {
  identical(self, State { ..before, drafts: @drafts, steps: @steps })
    and @keeps_other_drafts(before, owner, id)
}

// The plan as the operator sees it after these steps: their snapshot, with their edits.
pub spec fn State.view(self, version: Int, entries: [(Int, Entry)]) -> Model {
  merge.after_steps(@snapshot(version), steps_in(entries))
}

// Whether every step has a draft, and a number that its draft has already given out. A new step
// then comes last, and a new draft has no steps.
pub spec fn State.is_numbered(self) -> Bool {
  every key: (Text, Text, Int) {
    @steps.row(key) is none or (@draft(key.0, key.1) is some(draft) and key.2 <= draft.last_step)
  }
}

// Whether the only change is that the draft has gained these steps, at its end.
pub spec fn State.appends(
  self,
  before: State,
  owner: Text,
  id: Text,
  added: [(Int, Entry)],
) -> Bool {
  @changes_only_draft(before, owner, id)
    and before.draft(owner, id) is some(was)
    and @draft(owner, id) is some(now)
    and now.version == was.version
    and now.opened_at == was.opened_at
    and now.last_step == was.last_step + added.size
    and (every i, (number, entry) in added {
      number == was.last_step + i + 1 and entry.version == was.version
    })
    and if before.is_numbered() {
      @is_numbered() and identical(@entries(owner, id), before.entries(owner, id) + added)
    }
}

// Whether the only change is to the draft's step with that number.
pub spec fn State.changes_only_step(
  self,
  before: State,
  owner: Text,
  id: Text,
  number: Int,
) -> Bool {
  identical(self, State { ..before, steps: @steps }) and every key: (Text, Text, Int) {
    (key.0 == owner and key.1 == id and key.2 == number)
      or identical(@steps.row(key), before.steps.row(key))
  }
}

// Whether the latest version is the merge of one of the operator's drafts: all of its answers held,
// the plan is as its edits left it, and the draft is gone.
pub spec fn State.is_merge_into(self, before: State, owner: Text) -> Bool {
  id = @revisions.row(@version())?.draft else return false
  steps = steps_in(before.entries(owner, id))
  @version() == before.version() + 1
    and before.draft(owner, id) is not none
    and merge.may_merge(before.model(), steps)
    and @model() == merge.after_steps(before.model(), steps)
    and @has_no_draft(owner, id)
}

// Whether each of the draft's answers is true of the snapshot that gave it, with the edits that
// come before it.
pub spec fn State.has_true_draft(self, owner: Text, id: Text) -> Bool {
  entries = @entries(owner, id)
  (if @draft(owner, id) is some(draft) { 0 <= draft.version <= @version() })
    and every at in 0..entries.size { @is_true_entry(entries[..at], entries[at].1) }
}

pub spec fn State.is_true_entry(self, earlier: [(Int, Entry)], entry: Entry) -> Bool {
  0 <= entry.version <= @version() and merge.is_true_of(@view(entry.version, earlier), entry.step)
}

pub spec fn State.has_true_drafts(self) -> Bool {
  opaque
  @is_numbered() and every key: (Text, Text) { @has_true_draft(key.0, key.1) }
}

// Whether the only differences are in other people's drafts.
pub spec fn State.looks_like(self, other: State, user: Text) -> Bool {
  identical(other, State { ..self, drafts: other.drafts, steps: other.steps })
    and (every id: Text {
      identical(@drafts.row((user, id)), other.drafts.row((user, id)))
    })
    and every key: (Text, Text, Int) {
      key.0 != user or identical(@steps.row(key), other.steps.row(key))
    }
}
