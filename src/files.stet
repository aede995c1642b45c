// Reading whole files, for their applicants and the clerks.
import fields
import server/backend { Staff, User }
import ../share/file { Entry, FenceFile, Stage, Tally }
import ../share/zoning { Limits }
import ./access { Party }
import ./state { State }

// `limits` are those that apply to this file, and `party` is the reader's part in it.
pub data FileView { id: Text, file: FenceFile, limits: Limits?, party: Party }

export query one(user: User, db: State, id: Text) -> FileView {
  (file, party) = access.file_to_read(db, user, id)
  FileView { id, limits: file.limits(db.limits), file, party }
}

export query history(user: User, db: State, id: Text) -> List<Entry> {
  access.history(db, user, id)
}

// A file as it's listed.
pub data Summary {
  key id: Text,
  address: Text,
  applicant: Text,
  stage: Stage,
  tally: Tally,
  filed_at: Moment,
}

pub Summary is fields.Fields

// The newest comes first.
export query mine(user: User, db: State) -> List<Summary> {
  ids = db.files.all_with_key(it => it.applicant, user.id).reversed().keys()
  ids.filter_map(id => summarize(db, user.id, user.role, id))
}

export query docket(staff: Staff, db: State) -> List<Summary> {
  db.files.all().keys().filter_map(id => summarize(db, staff.id, staff.role, id))
}

fn summarize(db: State, user_id: Str, rank: Int, id: Str) -> Summary? {
  (file, _) = try access.read_file(try db.files.get(id), user_id, rank)
  limits = file.limits(db.limits)
  Summary {
    id,
    address: file.address,
    applicant: file.applicant.name,
    stage: file.stage(limits),
    tally: file.tally(limits),
    filed_at: file.filed_at,
  }
}
