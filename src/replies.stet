// The replies that several routes send.
import json { Json }
import server/http { Response }
import ./history { Change, Diff, Revision }
import ./plan { Machine }
import ./questions { Answer, Question }
import ./safety { Violation }
import ./state { Entry }

data VersionReply is Json { version: Int }

pub fn version(number: Int) -> Response { http.json_of(200, VersionReply { version: number }) }

pub data RevisionReply {
  version: Int,
  by: Text,
  at: Moment,
  draft: Text?,
  undoes: Int?,
  changes: List<Change>,
}

pub RevisionReply is Json { writes_null = true }

pub fn revision(number: Int, take made: Revision) -> RevisionReply {
  RevisionReply {
    version: number,
    by: made.by,
    at: made.at,
    draft: made.draft,
    undoes: made.undoes,
    changes: made.changes,
  }
}

// It has a question and its answer, or else an edit.
pub data StepReply is Json {
  step: Int,
  version: Int,
  question: Question? = none,
  answer: Answer? = none,
  edited: Diff<Machine>? = none,
}

pub fn step(number: Int, entry: Entry) -> StepReply {
  reply = StepReply { step: number, version: entry.version }
  match entry.step {
    :asked(asked) => StepReply { ..reply, question: asked.question, answer: asked.answer }
    :edited(edited) => StepReply { ..reply, edited: edited.diff() }
  }
}

data UnsafeReply is Json { error: Text, message: Text, violation: Violation }

pub fn unsafe_plan(violation: Violation) -> Response {
  message: Text = match violation {
    :missing_host(found) => "{found.machine} would be on {found.host}, which wouldn't exist."
    :overfilled(found) => "{found.host} would be overfilled."
    :together(found) => "{found.machines.0} and {found.machines.1} would both be on {found.host}."
    :closed_host(found) => "{found.machine} would be put on {found.host}, which is closed."
  }

  http.json(409, json.encode(UnsafeReply { error: "unsafe_plan", message, violation }))
}
