// Who may see a draft: only the operator who opened it. Nothing else can look inside its rows.
import error
import server/http
import server/private_rows { Private, Reader }
import server/saved_state { Tx }
import ./state { Draft, Entry, State, entries_are, ids_are, names_in }

pub check Viewer { reader: Reader }

pub fn viewer_for(caller: http.SignedIn<Text>) -> Viewer {
  claim result.reader.owner == caller.id

  Viewer { reader: private_rows.read_as(caller.id) }
}

// Who a change is for, which a handler can't set.
pub fn writer_for(tx: Tx) -> Viewer {
  claim result.reader.owner == tx.user_id

  Viewer { reader: private_rows.read_as(tx.user_id) }
}

pub fn Viewer.owner(self) -> Str { @reader.owner }

// Returns none if the row is someone else's.
pub fn Viewer.open<T: Copy + Owned>(self, stored: Private<T>) -> T? {
  claim if result is not none { stored.owner == @reader.owner }

  stored.read(@reader)
}

// Someone else's draft gets 404, as if it didn't exist.
pub fn Viewer.draft(self, state: State, id: Str) -> Draft {
  error.found(@open(error.found(state.drafts.get((@owner(), id)))))
}

pub fn Viewer.draft_ids(self, state: State) -> List<Text> {
  claim identical(result, state.draft_ids(@reader.owner)) by {
    ids_are(state, @reader.owner, result)
  }

  keys = state.drafts.all().under(@owner()).keys()
  keys.map(key => key.1)
}

// Returns the draft's steps in order, each with its number.
pub fn Viewer.entries(self, state: State, id: Str) -> List<(Int, Entry)> {
  claim identical(result, state.entries(@reader.owner, id)) by {
    entries_are(state, @reader.owner, id, result)
  }

  keys = state.steps.all().under((@owner(), id)).keys()
  prove every key in keys { key.0 == @reader.owner and key.1 == id }

  keys.map(key => {
    row = state.steps.get(key) else panic("the walk has just found it")
    (key.2, @open(row) else panic("a step belongs to the owner in its key"))
  })
}

// Returns how many names the answers list, in all of the operator's drafts.
pub fn Viewer.name_count(self, state: State) -> Int {
  claim result == state.name_count(@reader.owner)

  @draft_ids(state).sum(id => @name_count_in(state, id))
}

// It reads the rows where they are, since `entries` would copy every name.
fn Viewer.name_count_in(self, state: State, id: Str) -> Int {
  claim result == names_in(state.entries(@reader.owner, id))

  keys = state.steps.all().under((@owner(), id)).keys()
  prove every key in keys { key.0 == @reader.owner and key.1 == id }

  counts = keys.map(key => {
    count = state.steps.read(key, row => {
      entry = row.read(@reader) else panic("a step belongs to the owner in its key")
      entry.step.name_count()
    })

    count else panic("the walk has just found it")
  })

  spec entries = state.entries(@reader.owner, id)
  proof same_members_sorted(keys.map(key => key.2), entries.map(item => item.0), (a, b) => a < b)
  prove identical(counts, entries.map(item => item.1.step.name_count()))
  counts.sum()
}
