// The village's limits, which every resident may read.
import calls { Edit }
import server/backend { Staff, Tx, User }
import ../share/zoning { Limits }
import ./access
import ./notices
import ./state { State }

// This is none until a clerk has entered them.
export query current(_: User, db: State) -> Limits? { db.limits }

// allow(mass-assignment): A clerk is meant to set every limit.
export mutation set(_: Staff, edit db: State, edit tx: Tx, change: Edit<Limits?>) -> Limits? {
  entered = change.over(db.limits) else fail calls.invalid("Enter the limits for each yard.")

  // A stricter limit can bring in neighbors who weren't needed before.
  for row in db.files.all() {
    (file, _) = access.read_file(row.value(), tx.user_id, tx.role) else continue
    notices.ask(edit tx, row.key(), file.owing(db.limits), file.owing(entered))
  }

  db.limits = entered
  entered
}
