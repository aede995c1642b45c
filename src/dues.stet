// When each neighbor's answers are due. That's kept apart from the file, since it adds nothing to
// the history, and no neighbor may see another's.
import server/store
import ../share/file { Due, FenceFile, answer_days }
import ../share/section { Resident, Terms }

pub data Deadline { due: Moment, awaits_reminder: Bool = true }

pub data DeadlineIndexes { reminder: store.Due }

pub DeadlineIndexes is store.Indexes<(Text, Text), Deadline> {
  fn add_keys(edit self, _key: (Text, Text), deadline: Deadline) {
    if deadline.awaits_reminder { @reminder.add(deadline.due - 72h) }
  }
}

// By the ids of a file and of a neighbor. A row stays when they no longer owe an answer.
pub type Deadlines = store.Table<(Text, Text), Deadline, store.InMemory, DeadlineIndexes>

// Gives each of these neighbors, who are being asked, the whole of their time from `now`.
pub fn restart(edit deadlines: Deadlines, file_id: Str, asked: [Resident], now: Moment) {
  for neighbor in asked {
    deadlines.put((file_id, neighbor.id), Deadline { due: now + 24h * answer_days })
  }
}

// The due time of each neighbor who owes an answer on the file.
pub fn of(
  deadlines: Deadlines,
  file_id: Str,
  file: FenceFile,
  terms: Terms,
  now: Moment,
) -> List<Due> {
  file.owing(terms).filter_map(neighbor => {
    at = (try deadlines.get((file_id, neighbor.id))).due
    Due { neighbor_id: neighbor.id, at, is_overdue: now >= at }
  })
}
