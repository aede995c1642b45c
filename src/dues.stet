// When each neighbor's answers are due. That's kept apart from the file, since it adds nothing to
// the history, and no neighbor may see another's.
import server/store
import ../share/file { Due, FenceFile }
import ../share/section { Resident, Terms, lists }

const time_to_answer = 24h * 14
const reminder_lead = 24h * 3

pub data Deadline { due: Moment, awaits_reminder: Bool = true }

pub data DeadlineIndexes { reminder: store.Due }

pub DeadlineIndexes is store.Indexes<(Text, Text), Deadline> {
  fn add_keys(edit self, _key: (Text, Text), deadline: Deadline) {
    if deadline.awaits_reminder { @reminder.add(deadline.due - reminder_lead) }
  }
}

// By the ids of a file and of a neighbor. A row stays when they no longer owe an answer.
pub type Deadlines = store.Table<(Text, Text), Deadline, store.InMemory, DeadlineIndexes>

// Gives each of these neighbors, who are being asked, the whole of their time from `now`.
pub fn restart(edit deadlines: Deadlines, file_id: Str, asked: [Resident], now: Moment) {
  claim only_restarts(old deadlines, deadlines, file_id, now)
  claim every neighbor in asked { is_restarted(deadlines, file_id, neighbor.id, now) }

  for done, neighbor in asked {
    invariant only_restarts(old deadlines, deadlines, file_id, now)
    invariant every earlier in asked[..done] { is_restarted(deadlines, file_id, earlier.id, now) }

    deadlines.put((file_id, neighbor.id), Deadline { due: now + time_to_answer })
  }
}

pub spec fn is_restarted(deadlines: Deadlines, file_id: Str, user_id: Str, now: Moment) -> Bool {
  deadlines.row((file_id, user_id))?.due == now + 336h
}

// Whether all that's different is that some of this file's due times are 14 days from `now`.
pub spec fn only_restarts(before: Deadlines, after: Deadlines, file_id: Str, now: Moment) -> Bool {
  every key: (Text, Text) {
    after.row(key) == before.row(key)
      or (key.0 == file_id and is_restarted(after, key.0, key.1, now))
  }
}

// The due time of each neighbor who owes an answer on the file.
pub fn of(
  deadlines: Deadlines,
  file_id: Str,
  file: FenceFile,
  terms: Terms,
  now: Moment,
) -> List<Due> {
  claim every due in result {
    lists(file.owing(terms), due.neighbor_id)
      and deadlines.row((file_id, due.neighbor_id))?.due == due.at
      and due.is_overdue == (due.at <= now)
  }

  claim every neighbor in file.owing(terms) {
    if deadlines.row((file_id, neighbor.id)) is not none {
      result.any(due => due.neighbor_id == neighbor.id)
    }
  }

  file.owing(terms).filter_map(neighbor => {
    at = (try deadlines.get((file_id, neighbor.id))).due
    Due { neighbor_id: neighbor.id, at, is_overdue: now >= at }
  })
}
