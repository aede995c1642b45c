// Reading whole files, for their applicants and the clerks. These queries need the accounts too,
// which an export that takes `db` can't reach, so each leaves its work and its claims to a
// function.
import calls
import fields
import json { Json }
import server/backend { Now, Request, Staff, User }
import server/members { Members }
import ../share/file { Due, Entry, FenceFile, Stage, Tally }
import ../share/objections
import ../share/record { Record, replacements }
import ../share/section { Terms, lists }
import ./access { Party }
import ./dues
import ./roles
import ./state { State, database }
import ./terms
import ./warnings { Warnings }

// `terms` are those that apply to this file, and `party` is the reader's part in it.
pub data FileView {
  id: Text,
  file: FenceFile,
  terms: Terms,
  dues: List<Due>,
  changes: Int,  // How many it has had, which is the length of its history.
  party: Party,
  has_set_aside: Bool,         // Whether the reader has set aside an objection on it.
  emails: Map<Text, Text>,     // by user id
  unaccepted_now: List<Text>,  // The ids of those who owe an answer and are only invited.
  warnings: Warnings,
}

// A page that's already open reads the field by this name.
pub FileView is Json { unaccepted_now as "unaccepted" }

export query one(user: User, request: Request, now: Now, id: Text) -> FileView {
  accounts = database.members()
  database.read(request, db => show(user, db, accounts, now, id))
}

fn show(user: User, db: State, accounts: Members, now: Moment, id: Str) -> FileView {
  claim succeeds == access.may_read(db, user, id)
  claim if succeeds {
    db.saved_file(id) == result.file and result.terms == terms.of(result.file, db.limits, accounts)
  }

  claim if succeeds {
    result.dues == dues.of(db.deadlines, id, result.file, result.terms, now)
  }

  // A clerk gets the address of everyone on someone else's file, and nobody gets any other.
  claim if succeeds {
    every person: Text {
      is_on_file = result.file.applicant.id == person
        or result.file.sections.any(section => section.is_beside(person))
      is_shown = is_on_file and roles.is_clerk(user.role) and result.file.applicant.id != user.id
      result.emails.get(person) == if is_shown { accounts.get(person)?.name } else { none }
    }
  }

  // The same clerk is told just who owes an answer and is only invited, and nobody else is told.
  claim if succeeds {
    every person: Text {
      result.unaccepted_now.has(person)
        == (roles.is_clerk(user.role)
          and result.file.applicant.id != user.id
          and lists(result.file.owing(result.terms), person)
          and accounts.get(person)?.invited == true)
    }
  }

  claim if succeeds { warnings.are_right(result.warnings, db, user, id) }

  (file, party) = access.file_to_read(db, user, id)
  has_set_aside = access.has_set_aside(db, user.id, id)
  emails = access.emails(file, party, accounts)
  judged_by = terms.of(file, db.limits, accounts)
  owed = dues.of(db.deadlines, id, file, judged_by, now)
  unaccepted_now = access.unaccepted_now(file.owing(judged_by), party, accounts)
  changes = db.history.count_under(id)
  FileView {
    id,
    file,
    terms: judged_by,
    dues: owed,
    changes,
    party,
    has_set_aside,
    emails,
    unaccepted_now,
    warnings: warnings.of(db, user, id, file, party),
  }
}

// The newest entry comes first.
export query history(user: User, db: State, id: Text) -> List<Entry> {
  claim succeeds == access.may_read(db, user, id)
  claim if succeeds { result == access.saved_history(db, id).reversed() }

  access.history(db, user, id).reversed()
}

const no_record = "Only a file that's complete or referred has a record."

// This is made only of rows that `State.rules` lets nothing change once the file is closed.
export query record(user: User, db: State, id: Text) -> Record {
  claim if succeeds {
    access.may_read(db, user, id)
      and db.saved_file(id) == result.file
      and result.file.closing == result.closing
      and result.closing.outcome is :complete | :referred
      and result.unaccepted_at_referral == (db.unaccepted_at_referral.row(id) else [])
  }

  // It has each replacement of a neighbor that's in the history, with its reason.
  claim if succeeds {
    result.replacements == replacements(access.saved_history(db, id))
  }

  (file, _) = access.file_to_read(db, user, id)
  closing = file.closing else fail calls.not_found(no_record)
  if closing.outcome is :withdrawn { fail calls.not_found(no_record) }
  entries = access.history(db, user, id)
  last = entries.last() else panic("a file's closing is in its history")

  var missed = Map<Int, Moment>()
  for section in file.sections {
    neighbor = section.neighbor() else continue
    if section.answer is not none or not section.breaks(closing.limits) { continue }
    deadline = db.deadlines.get((id, neighbor.id)) else panic("a referral waits for a due time")
    missed[section.proposal.id] = deadline.due
  }

  Record {
    file,
    closing,
    closed_by: last.by,
    missed,
    unaccepted_at_referral: db.unaccepted_at_referral.get(id) else [],
    earlier_objections: objections.earlier(file, entries),
    replacements: replacements(entries),
  }
}

// A file as it's listed.
pub data Summary {
  key id: Text,
  address: Text,
  applicant: Text,
  stage: Stage,
  tally: Tally,
  due_at: Moment?,  // The earliest, if anyone owes an answer.
  is_overdue: Bool,
  filed_at: Moment,
}

pub Summary is fields.Fields

// The newest comes first.
export query mine(user: User, request: Request, now: Now) -> List<Summary> {
  accounts = database.members()
  database.read(request, db => list_own(user, db, accounts, now))
}

fn list_own(user: User, db: State, accounts: Members, now: Moment) -> List<Summary> {
  claim every summary in result {
    access.may_read(db, user, summary.id) and is_true(db, accounts, now, summary)
  }

  ids = db.files.all_with_key(it => it.applicant, user.id).reversed().keys()
  ids.filter_map(id => summarize(db, accounts, now, user.id, user.role, id))
}

export query docket(staff: Staff, request: Request, now: Now) -> List<Summary> {
  accounts = database.members()
  database.read(request, db => list_all(staff, db, accounts, now))
}

fn list_all(staff: Staff, db: State, accounts: Members, now: Moment) -> List<Summary> {
  claim every summary in result { is_true(db, accounts, now, summary) }

  db.files.all().keys().filter_map(id => summarize(db, accounts, now, staff.id, staff.role, id))
}

// Whether the summary has its file's stage, tally and due time, under its own terms.
spec fn is_true(db: State, accounts: Members, now: Moment, summary: Summary) -> Bool {
  file = db.saved_file(summary.id) else return false
  judged_by = terms.of(file, db.limits, accounts)
  owed = dues.of(db.deadlines, summary.id, file, judged_by, now)
  summary.stage == file.stage(judged_by, owed)
    and summary.tally == file.tally(judged_by)
    and summary.due_at == owed.map(due => due.at).min()
    and summary.is_overdue == owed.any(due => due.is_overdue)
}

fn summarize(
  db: State,
  accounts: Members,
  now: Moment,
  user_id: Str,
  rank: Int,
  id: Str,
) -> Summary? {
  (file, _) = try access.read_file(try db.files.get(id), user_id, rank)
  judged_by = terms.of(file, db.limits, accounts)
  owed = dues.of(db.deadlines, id, file, judged_by, now)
  Summary {
    id,
    address: file.address,
    applicant: file.applicant.name,
    stage: file.stage(judged_by, owed),
    tally: file.tally(judged_by),
    due_at: owed.map(due => due.at).min(),
    is_overdue: owed.any(due => due.is_overdue),
    filed_at: file.filed_at,
  }
}
