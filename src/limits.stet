// The village's limits, which every resident may read.
import calls { Edit }
import server/backend { Staff, Tx, User }
import ../share/section { Terms, neighbors_with }
import ../share/zoning { Limits, LimitsChange }
import ./access
import ./account
import ./dues
import ./notices
import ./state { State }
import ./terms

// This is none until a clerk has entered them.
export query current(_: User, db: State) -> Limits? { db.limits }

// The newest comes first.
export query history(_: User, db: State) -> List<LimitsChange> {
  db.limits_history.all().reversed().values()
}

// allow(mass-assignment): A clerk is meant to set every limit.
export mutation set(_: Staff, edit db: State, edit tx: Tx, change: Edit<Limits?>) -> Limits? {
  access.check_may_set_limits(db, tx)
  entered = change.over(db.limits) else fail calls.invalid("Enter the limits for each yard.")
  if db.limits == entered { return entered }

  // A stricter limit can bring in neighbors who weren't needed before.
  for row in db.files.all() {
    (file, _) = access.read_file(row.value(), tx.user_id, tx.role) else continue
    if file.closing is not none { continue }
    was = terms.of(file, db.limits, tx.members)
    were_lawful = file.sections.filter(section => not section.breaks(db.limits))
    asked = neighbors_with(:owed, were_lawful, Terms { ..was, limits: entered })
    dues.restart(edit db.deadlines, row.key(), asked, tx.now)
    notices.ask(edit tx, row.key(), file.owing(was), asked)
  }

  by = account.name_of(db, tx.user_id)
  db.limits_history.insert(tx.new_id(), LimitsChange {
    at: tx.now,
    by,
    before: db.limits,
    after: entered,
  })

  db.limits = entered
  entered
}
