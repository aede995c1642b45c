// How many changes a resident may make to files. Anyone can join, and each change is kept for good
// and may send mail, so with no limit one account could fill the server or someone's mailbox.
import calls

// That's enough to answer for every section of the largest plan ten times.
pub const daily_changes = 200

// A resident's day begins at their first change, and lasts 24 hours.
pub data Usage { since: Moment, changes: Int }

// Adds a change to `used`, or fails if the day has none left.
pub fn spend(used: Usage?, now: Moment) -> Usage {
  today = used else return Usage { since: now, changes: 1 }
  if now >= today.since + 24h { return Usage { since: now, changes: 1 } }
  if today.changes >= daily_changes {
    fail calls.invalid("You've made {daily_changes} changes in a day. Please try again tomorrow.")
  }

  Usage { ..today, changes: today.changes + 1 }
}
