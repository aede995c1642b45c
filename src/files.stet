// Reading whole files, for their applicants and the clerks.
import fields
import server/backend { Staff, User }
import ../share/file { Entry, FenceFile, Stage, Tally }
import ../share/zoning { Limits }
import ./access { Party }
import ./state { State }

// `limits` are those that apply to this file, and `party` is the reader's part in it.
pub data FileView {
  id: Text,
  file: FenceFile,
  limits: Limits?,
  party: Party,
  has_set_aside: Bool,  // Whether the reader has set aside an objection on it.
}

export query one(user: User, db: State, id: Text) -> FileView {
  claim succeeds == access.may_read(db, user, id)
  claim if succeeds {
    db.saved_file(id) == result.file and result.limits == result.file.limits(db.limits)
  }

  (file, party) = access.file_to_read(db, user, id)
  has_set_aside = access.has_set_aside(db, user.id, id)
  FileView { id, limits: file.limits(db.limits), file, party, has_set_aside }
}

export query history(user: User, db: State, id: Text) -> List<Entry> {
  claim succeeds == access.may_read(db, user, id)

  access.history(db, user, id)
}

// A file as it's listed.
pub data Summary {
  key id: Text,
  address: Text,
  applicant: Text,
  stage: Stage,
  tally: Tally,
  filed_at: Moment,
}

pub Summary is fields.Fields

// The newest comes first.
export query mine(user: User, db: State) -> List<Summary> {
  claim if succeeds {
    every summary in result {
      access.may_read(db, user, summary.id) and is_true(db, summary)
    }
  }

  ids = db.files.all_with_key(it => it.applicant, user.id).reversed().keys()
  ids.filter_map(id => summarize(db, user.id, user.role, id))
}

export query docket(staff: Staff, db: State) -> List<Summary> {
  claim if succeeds {
    every summary in result { is_true(db, summary) }
  }

  db.files.all().keys().filter_map(id => summarize(db, staff.id, staff.role, id))
}

// Whether the summary has its file's stage and tally, under the limits that apply to that file.
spec fn is_true(db: State, summary: Summary) -> Bool {
  file = db.saved_file(summary.id) else return false
  limits = if file.closing is some(closing) { closing.limits } else { db.limits }
  summary.stage == file.stage(limits) and summary.tally == file.tally(limits)
}

fn summarize(db: State, user_id: Str, rank: Int, id: Str) -> Summary? {
  (file, _) = try access.read_file(try db.files.get(id), user_id, rank)
  limits = file.limits(db.limits)
  Summary {
    id,
    address: file.address,
    applicant: file.applicant.name,
    stage: file.stage(limits),
    tally: file.tally(limits),
    filed_at: file.filed_at,
  }
}
