// The one reminder that comes before each due time.
import server/jobs
import server/saved_state { Tx }
import ./access
import ./notices
import ./state { State, database }

// Runs until the server stops.
pub fn send_when_due() {
  jobs.when_due(database, db => db.deadlines.times(it => it.reminder), remind)
}

fn remind(edit db: State, edit tx: Tx, key: (Text, Text)) {
  (file_id, user_id) = key
  _ = db.deadlines.update(key, deadline => { deadline.awaits_reminder = false })
  if access.owing(db, tx, file_id).any(neighbor => neighbor.id == user_id) {
    notices.add(edit tx, user_id, file_id, :reminder)
  }
}
