// The village's limits, which every resident may read.
import calls { Edit }
import server/backend { Staff, Tx, User }
import ../share/file { FenceFile }
import ../share/zoning { Limits, LimitsChange }
import ./access
import ./account
import ./asking
import ./dues { Deadlines }
import ./file_rules
import ./notices
import ./roles
import ./state { State }
import ./terms

// This is none until a clerk has entered them.
export query current(_: User, db: State) -> Limits? { db.limits }

// The newest comes first.
export query history(_: User, db: State) -> List<LimitsChange> {
  db.limits_history.all().reversed().values()
}

// allow(mass-assignment): A clerk is meant to set every limit.
export mutation set(_: Staff, edit db: State, edit tx: Tx, change: Edit<Limits?>) -> Limits? {
  access.check_may_set_limits(db, tx)
  entered = change.over(db.limits) else fail calls.invalid("Enter the limits for each yard.")
  if db.limits == entered { return entered }

  // A stricter limit can bring in neighbors who weren't needed before.
  ids = db.files.all().keys()
  for done, id in ids {
    invariant identical(tx.members, old tx.members)
    invariant every i in 0..done {
      if roles.is_clerk(tx.role) and db.saved_file(ids[i]) is some(file) {
        has_time(db.deadlines, tx, ids[i], file, db.limits, entered)
      }
    }

    stored = db.files.get(id) else continue
    (file, _) = access.read_file(stored, tx.user_id, tx.role) else continue
    if file.closing is none {
      round = asking.by_limits(file, db.limits, entered, tx.members)
      asking.ask(edit db.deadlines, edit tx, id, round)
    }
  }

  by = account.name_of(db, tx.user_id)
  db.limits_history.insert(tx.new_id(), LimitsChange {
    at: tx.now,
    by,
    before: db.limits,
    after: entered,
  })

  db.limits = entered
  entered
}

spec fn has_time(
  deadlines: Deadlines,
  tx: Tx,
  id: Str,
  file: FenceFile,
  old_limits: Limits?,
  entered: Limits,
) -> Bool {
  file_rules.limits_give_time(file, old_limits, entered, asked => {
    account.is_disabled(tx.members, asked) or dues.is_restarted(deadlines, id, asked, tx.now)
  })
}
