// Reading whole files, for their applicants and the clerks.
import server/backend { User }
import ../share/file { Entry, FenceFile }
import ../share/zoning { Limits }
import ./access { Party }
import ./state { State }

// `limits` are those that apply to this file, and `party` is the reader's part in it.
pub data FileView { id: Text, file: FenceFile, limits: Limits?, party: Party }

export query one(user: User, db: State, id: Text) -> FileView {
  (file, party) = access.file_to_read(db, user, id)
  FileView { id, limits: file.limits(db.limits), file, party }
}

export query history(user: User, db: State, id: Text) -> List<Entry> {
  access.history(db, user, id)
}
