// What a start does to the data that an earlier release saved.
import server/rules
import ./access
import ./dues
import ./state { database }

// Answers that were owed before there were due times count as asked now. Any other has one already,
// so a later start changes nothing.
pub fn add_missing_deadlines() {
  database.change(rules.no_caller(), (db, tx) => {
    for id in db.files.all().keys() {
      undated = access.owing(db, tx, id).filter(neighbor => not db.deadlines.has((id, neighbor.id)))
      dues.restart(edit db.deadlines, id, undated, tx.now)
    }
  })
}
