// Who may see and do what. Files and their history are private rows, and main.stet claims that only
// the functions here can look inside them.
import calls
import server/backend { Tx, User }
import server/members { Members }
import server/private_rows { Private }
import ../share/file { Entry, FenceFile }
import ../share/section { Resident, Section, lists, neighbors_of }
import ../share/story { Line }
import ./account
import ./roles
import ./state { State }
import ./terms

// A stranger is told the same whether or not the file exists.
const no_such_file = "That file doesn't exist, or isn't yours to see."

// Those who may read the whole of a file. On their own file, a clerk is just the applicant.
pub type Party = applicant | clerk

table party(is_applicant: Bool, is_clerk: Bool) -> Party? {
  true  | _     => :applicant
  false | true  => :clerk
  false | false => none
}

// For claims: whether the file exists, and the user is its applicant or a clerk.
pub spec fn may_read(db: State, user: User, id: Str) -> Bool {
  db.saved_file(id) is some(file) and (file.applicant.id == user.id or roles.is_clerk(user.role))
}

pub fn read_file(stored: Private<FenceFile>, user_id: Str, rank: Int) -> (FenceFile, Party)? {
  claim if result is some((file, _)) { file.applicant.id == user_id or roles.is_clerk(rank) }

  file = try stored.read(private_rows.read_as(stored.owner))
  (file, try party(file.applicant.id == user_id, roles.is_clerk(rank)))
}

pub fn file_to_read(db: State, user: User, id: Str) -> (FenceFile, Party) {
  find_file(db, user.id, user.role, id)
}

fn find_file(db: State, user_id: Str, rank: Int, id: Str) -> (FenceFile, Party) {
  stored = db.files.get(id) else fail calls.not_found(no_such_file)
  read_file(stored, user_id, rank) else fail calls.not_found(no_such_file)
}

// The addresses of the applicant and the named neighbors, by user id. Names needn't be unique, so a
// clerk goes by these.
pub fn emails(file: FenceFile, reader: Party, accounts: Members) -> Map<Text, Text> {
  claim every id: Text {
    is_on_file = file.applicant.id == id or file.sections.any(section => section.is_beside(id))
    result.get(id) == if is_on_file and reader is :clerk { accounts.get(id)?.name } else { none }
  }

  var found = Map<Text, Text>()
  if reader is not :clerk { return found }
  var people = neighbors_of(file.sections)
  people.push(file.applicant)
  for done, person in people {
    invariant every id: Text {
      found.get(id) == if lists(people[..done], id) { accounts.get(id)?.name } else { none }
    }

    if accounts.get(person.id) is some(member) { found[person.id] = member.name }
  }

  found
}

// The ids of those who owe an answer and haven't accepted their invitation yet. Like an address,
// that's for a clerk alone.
pub fn unaccepted_now(owing: [Resident], reader: Party, accounts: Members) -> List<Text> {
  claim every id: Text {
    result.has(id) == (reader is :clerk and lists(owing, id) and accounts.get(id)?.invited == true)
  }

  if reader is :clerk { account.only_invited(owing, accounts) } else { [] }
}

// Warnings are for a clerk who might complete the file.
pub fn is_warned(file: FenceFile, reader: Party) -> Bool {
  reader is :clerk and file.closing is none
}

// The oldest entry comes first.
pub fn history(db: State, user: User, id: Str) -> List<Entry> {
  claim succeeds == may_read(db, user, id)
  claim if succeeds { result == saved_history(db, id) }

  (file, _) = file_to_read(db, user, id)
  read_entries(db, id, file)
}

// This doesn't ask who is reading, so each caller does.
fn read_entries(db: State, id: Str, file: FenceFile) -> List<Entry> {
  reader = private_rows.read_as(file.applicant.id)
  db.history.all().under(id).values().filter_map(stored => copy stored.read(reader))
}

// For claims. The oldest entry comes first.
pub spec fn saved_history(db: State, id: Str) -> [Entry] {
  file = db.saved_file(id) else return []
  reader = private_rows.read_as(file.applicant.id)
  db.history.all().under(id).values().filter_map(stored => stored.read(reader))
}

// Those who owe an answer on the file, for work that has no caller. It takes a Tx so that no query
// can use it.
pub fn owing(db: State, tx: Tx, id: Str) -> List<Resident> {
  claim every user_id: Text {
    lists(result, user_id)
      == (db.saved_file(id) is some(file)
        and lists(file.owing(terms.of(file, db.limits, tx.members)), user_id))
  }

  stored = db.files.get(id) else return []
  file = stored.read(private_rows.read_as(stored.owner)) else panic("an owner can read their row")
  file.owing(terms.of(file, db.limits, tx.members))
}

// Returns a file that's still open, if the caller is the party that's `needed`.
pub fn file_to_change(db: State, tx: Tx, id: Str, needed: Party) -> FenceFile {
  (file, caller) = find_file(db, tx.user_id, tx.role, id)
  match (caller, needed) {
    (:clerk, :applicant) => fail calls.forbidden("Only the applicant can do that.")
    (:applicant, :clerk) => fail calls.forbidden("That takes a clerk who isn't the applicant.")
    else => check_open(file)
  }

  file
}

// A clerk who has set aside an objection on a file can never complete or refer it.
pub fn has_set_aside(db: State, user_id: Str, id: Str) -> Bool { db.set_asides.has((id, user_id)) }

// A clerk could otherwise loosen the limits until their own fence needed nobody's consent.
pub fn check_may_set_limits(db: State, tx: Tx) {
  is_applying = db.files.all().values().any(stored => {
    read_file(stored, tx.user_id, tx.role) is some((file, :applicant)) and file.closing is none
  })

  if is_applying {
    fail calls.forbidden("You can't set the limits while an application of your own is open.")
  }
}

pub const nothing_to_answer = "Nothing here needs your answer. The plan may have changed."

// The file as a neighbor may see it, with just the sections beside them that break a limit. It's
// none if there aren't any. A request for a hearing is left out, since it hints at others' answers.
pub fn excerpt(db: State, user_id: Str, id: Str) -> FenceFile? {
  claim if result is some(shown) {
    not shown.sections.is_empty() and every section in shown.sections {
      section.neighbor()?.id == user_id and section.breaks(shown.limits(db.limits))
    }
  }

  // No section is left out that they have to answer for, and nothing else is altered.
  claim result == excerpt_of(db, user_id, id)

  stored = try db.files.get(id)
  file = try stored.read(private_rows.read_as(stored.owner))
  limits = file.limits(db.limits)
  sections = file.sections.filter(section => section.is_beside(user_id) and section.breaks(limits))
  if sections.is_empty() {
    none
  } else {
    FenceFile { ..file, sections, is_hearing_requested: false }
  }
}

pub spec fn excerpt_of(db: State, user_id: Str, id: Str) -> FenceFile? {
  file = try db.saved_file(id)
  sections = file.sections.filter(section => is_asked(db, file, section, user_id))
  if sections.is_empty() {
    none
  } else {
    FenceFile { ..file, sections, is_hearing_requested: false }
  }
}

// Whether this is one of the file's sections that the user sees and answers for.
pub spec fn is_asked(db: State, file: FenceFile, section: Section, user_id: Str) -> Bool {
  limits = if file.closing is some(closing) { closing.limits } else { db.limits }
  section.beside is :neighbor(resident) and resident.id == user_id and section.breaks(limits)
}

// A section's story, newest first. It's none unless the section is in the user's excerpt.
pub fn so_far(db: State, user_id: Str, id: Str, section_id: Int) -> List<Line>? {
  claim (result is none) == (shown_section(db, user_id, id, section_id) is none)
  claim if result is some(lines) { is_story(lines, db, user_id, id, section_id) }

  file = try excerpt(db, user_id, id)
  section = try file.sections.first_where(it => it.proposal.id == section_id)
  story.so_far(read_entries(db, id, file), section.proposal, user_id)
}

pub spec fn shown_section(db: State, user_id: Str, id: Str, section_id: Int) -> Section? {
  (try excerpt_of(db, user_id, id)).sections.first_where(it => it.proposal.id == section_id)
}

// Whether these lines are the user's story of a section that they see, from its file's history.
pub spec fn is_story(lines: [Line], db: State, user_id: Str, id: Str, section_id: Int) -> Bool {
  section = shown_section(db, user_id, id, section_id) else return false
  lines == story.story_of(saved_history(db, id), section.proposal, user_id)
}

// Returns an open file and the position of a section in it, if that's the caller's to answer for.
// It takes a Tx so that no query can use it to show a neighbor the whole file.
pub fn section_to_answer(db: State, tx: Tx, id: Str, section_id: Int) -> (FenceFile, Int) {
  stored = db.files.get(id) else fail calls.not_found(nothing_to_answer)
  file = stored.read(private_rows.read_as(stored.owner)) else panic("an owner can read their row")
  limits = file.limits(db.limits)
  at = file.sections.find_where(section => {
    section.proposal.id == section_id and section.is_beside(tx.user_id) and section.breaks(limits)
  }) else fail calls.not_found(nothing_to_answer)

  check_open(file)
  (file, at)
}

fn check_open(file: FenceFile) {
  match file.closing?.outcome {
    some(:complete) => fail calls.invalid("This file is complete, so it can't be changed.")
    some(:referred) =>
      fail calls.invalid("This file has been referred to the board, so it can't be changed.")
    some(:withdrawn) => fail calls.invalid("This application has been withdrawn.")
    none => {}
  }
}
