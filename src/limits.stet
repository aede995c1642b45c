// The village's limits, which every resident may read.
import calls { Edit }
import server/backend { Staff, User }
import ../share/zoning { Limits }
import ./state { State }

// This is none until a clerk has entered them.
export query current(_: User, db: State) -> Limits? { db.limits }

// allow(mass-assignment): A clerk is meant to set every limit.
export mutation set(_: Staff, edit db: State, change: Edit<Limits?>) -> Limits? {
  entered = change.over(db.limits) else fail calls.invalid("Enter the limits for each yard.")
  db.limits = entered
  entered
}
