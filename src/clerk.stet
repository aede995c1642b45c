// What a clerk does to a file: name its neighbors, and mark it complete or refer it to the board.
import calls { Seen }
import server/backend { Staff, Tx }
import server/members { Members }
import ../share/file { Closing, FenceFile, FileEvent }
import ../share/section {
  Beside, Comment, Resident, Section, Terms, are_settled, neighbors_of, neighbors_with,
}
import ../share/zoning { Limits }
import ./access
import ./account
import ./asking
import ./dues
import ./file_rules
import ./notices
import ./state { State }
import ./terms

// `neighbor_id` is none to record that nobody lives beside the section. `reason` is only read if
// this replaces a named neighbor.
export mutation name_neighbor(
  _: Staff,
  edit db: State,
  edit tx: Tx,
  id: Text,
  seen: Seen<Section>,
  neighbor_id: Text?,
  reason: Comment = "",
) {
  before = access.file_to_change(db, tx, id, :clerk)
  at = before.sections.find_where(section => section.proposal.id == seen.value.proposal.id)
    else fail calls.invalid("That section is no longer in the plan.")
  was = before.sections[at]
  seen.check_unchanged(was)
  beside = chosen(db, tx, neighbor_id)

  // Naming the same account changes nothing, even if the file has an older name for it.
  if beside == was.beside or (beside is :neighbor(named) and was.is_beside(named.id)) { return }
  check_naming(before, was, beside, reason)

  file = with_neighbor(before, at, beside)
  if was.objector() is not none { db.set_asides.put((id, tx.user_id), ()) }
  db.save_file(edit tx, id, file, naming_event(was, beside, reason))
  prove db.saved_file(id) == file  // for promises.naming
  tell_replaced(edit tx, id, was, db.limits)
  round = asking.by_naming(before, file, at, db.limits, tx.members)
  asking.ask(edit db.deadlines, edit tx, id, round)
}

fn chosen(db: State, tx: Tx, neighbor_id: Text?) -> Beside {
  id = neighbor_id else return :nobody
  member = tx.members.get(id) else fail calls.invalid("That person no longer has an account.")
  if member.disabled {
    fail calls.invalid("That account is disabled, so they couldn't answer.")
  }

  :neighbor(Resident { id, name: account.name_of(db, id) })
}

fn check_naming(file: FenceFile, was: Section, beside: Beside, reason: Str) {
  if beside is :neighbor(named) and named.id == file.applicant.id {
    fail calls.invalid("The applicant can't be their own neighbor.")
  }

  if was.beside is :neighbor(_) and reason.is_blank() {
    deed = if was.objector() is none { "replacing them" } else { "setting their objection aside" }
    fail calls.invalid("Say why you're {deed}.", field: "reason")
  }
}

// Whatever the section's earlier neighbor said is left behind.
fn with_neighbor(file: FenceFile, at: Int, beside: Beside) -> FenceFile {
  proved require 0 <= at < file.sections.size

  // For the rules' proofs (state_rules.stet), which have to find the one section that changed.
  claim result.sections[at] == Section { proposal: file.sections[at].proposal, beside }
  claim result.sections[..at] == file.sections[..at]
    and result.sections[at + 1..] == file.sections[at + 1..]

  var named = copy file
  named.sections[at] = Section { proposal: file.sections[at].proposal, beside }
  named
}

fn naming_event(was: Section, beside: Beside, reason: Comment) -> FileEvent {
  label = was.proposal.label
  if was.objector() is some(objector) { return :set_aside(label, beside, objector, reason) }
  if was.neighbor() is some(neighbor) { return :replaced(label, beside, neighbor, reason) }
  :named(label, beside)
}

// Mails the section's earlier neighbor, if they had objected or it needed their consent.
fn tell_replaced(edit tx: Tx, id: Str, was: Section, limits: Limits?) {
  // For the rules' proofs (state_rules.stet).
  claim identical(tx.members, old tx.members)

  if was.objector() is some(objector) {
    notices.add(edit tx, objector.id, id, :set_aside)
  } else if was.neighbor() is some(neighbor) and was.breaks(limits) {
    notices.add(edit tx, neighbor.id, id, :replaced)
  }
}

// What a clerk has looked over when they complete a file.
pub data Review { version: Int, sections: List<Section>, limits: Limits? }

// allow(mass-assignment): What the clerk saw is only compared with what's saved.
export mutation complete(_: Staff, edit db: State, edit tx: Tx, id: Text, seen: Seen<Review>) {
  var file = access.file_to_change(db, tx, id, :clerk)
  if access.has_set_aside(db, tx.user_id, id) {
    fail calls.forbidden(
      "You set aside an objection on this file, so another clerk must complete it."
    )
  }

  seen.check_unchanged(Review { version: file.version, sections: file.sections, limits: db.limits })
  if db.limits is none { fail calls.invalid("Enter the village's limits first.") }
  if not are_settled(file.sections, terms.of(file, db.limits, tx.members)) {
    fail calls.invalid("Every section that breaks a limit needs its neighbor's consent first.")
  }

  file.closing = Closing { outcome: :complete, at: tx.now, limits: db.limits }
  db.save_file(edit tx, id, file, :closed(:complete))
  notices.add(edit tx, file.applicant.id, id, :completed)
}

// What a clerk has looked over when they refer a file. A count of its changes shows even one that
// was undone, such as a request that was taken back and made again.
pub data Case { changes: Int, limits: Limits? }

// allow(mass-assignment): What the clerk saw is only compared with what's saved.
export mutation refer(_: Staff, edit db: State, edit tx: Tx, id: Text, seen: Seen<Case>) {
  var file = access.file_to_change(db, tx, id, :clerk)
  if access.has_set_aside(db, tx.user_id, id) {
    fail calls.forbidden("You set aside an objection on this file, so another clerk must refer it.")
  }

  seen.check_unchanged(Case { changes: db.history.count_under(id), limits: db.limits })
  judged_by = terms.of(file, db.limits, tx.members)
  stage = file.stage(judged_by, dues.of(db.deadlines, id, file, judged_by, tx.now))
  if stage is not :ready_to_refer {
    fail calls.invalid("This file isn't ready to refer. Its stage is “{stage.label}”.")
  }

  file.closing = Closing { outcome: :referred, at: tx.now, limits: db.limits }

  // For the rules' proofs (state_rules.stet). Both follow from the stage.
  prove file_rules.has_enabled_neighbors(file, db.limits, tx.members)
  prove file_rules.is_all_overdue(id, file, db.limits, db.deadlines, tx.now)
  db.save_file(edit tx, id, file, :closed(:referred))
  db.unaccepted_at_referral.put(id, invitees_owing(file, db.limits, tx.members))
  tell_of_referral(edit tx, id, file, db.limits)
}

fn tell_of_referral(edit tx: Tx, id: Str, file: FenceFile, limits: Limits?) {
  // For the rules' proofs (state_rules.stet).
  claim identical(tx.members, old tx.members)

  notices.add(edit tx, file.applicant.id, id, :referred)
  asked = neighbors_of(file.sections.filter(section => section.breaks(limits)))
  notices.add_each(edit tx, asked, id, :referred_next_door)
}

// The ids of those whose answers a referred file lacks, and who haven't accepted their invitation.
fn invitees_owing(file: FenceFile, limits: Limits?, accounts: Members) -> List<Text> {
  // For the rules' proofs (state_rules.stet).
  claim file_rules.are_the_unaccepted(result, file, limits, accounts)

  silent = neighbors_with(:owed, file.sections, Terms { limits, disabled: [] })
  account.only_invited(silent, accounts)
}
