// What an applicant does: apply, revise, ask for a hearing and withdraw.
import calls { Edit, Seen }
import unicode
import server/backend { Tx }
import ../share/file { Address, Closing, FenceFile }
import ../share/revision { Plan }
import ../share/section { Comment, Resident, objectors_of }
import ./access
import ./account
import ./asking
import ./notices
import ./state { State }
import ./terms

pub data Application { address: Address, reason: Comment = "", plan: Plan }

// Returns the new file's id.
export mutation apply(edit db: State, edit tx: Tx, application: Application) -> Text {
  check_plan(application.plan)
  file = FenceFile {
    applicant: Resident { id: tx.user_id, name: account.name_of(db, tx.user_id) },
    address: application.address,
    reason: application.reason,
    filed_at: tx.now,
    sections: revision.revise([], application.plan),
  }

  id = tx.new_id()
  if db.files.has(id) { panic("a new id is never in use") }
  db.save_file(edit tx, id, file, :filed(application.plan))
  id
}

export mutation revise(edit db: State, edit tx: Tx, id: Text, change: Edit<Plan>) -> Plan {
  var file = access.file_to_change(db, tx, id, :applicant)
  current = revision.plan_of(file.sections)
  plan = change.over(current)
  if plan == current {
    fail calls.invalid("Nothing has changed, so there's no revision to file.")
  }

  check_plan(plan)

  before = copy file
  file.sections = revision.revise(file.sections, plan)
  file.version += 1
  file.is_hearing_requested = false
  db.save_file(edit tx, id, file, :filed(plan))
  round = asking.by_revision(before, file, plan, db.limits, tx.members)
  asking.ask(edit db.deadlines, edit tx, id, round)
  tell_dropped_objectors(edit tx, id, before, plan)
  plan
}

fn tell_dropped_objectors(edit tx: Tx, id: Str, before: FenceFile, plan: Plan) {
  // For the rules' proofs (state_rules.stet).
  claim identical(tx.members, old tx.members)

  notices.add_each(edit tx, revision.dropped_objectors(before.sections, plan), id, :dropped)
}

// Asks for a hearing on this version of the plan, or takes that back.
export mutation set_hearing(
  edit db: State,
  edit tx: Tx,
  id: Text,
  version: Seen<Int>,
  is_requested: Bool,
) {
  var file = access.file_to_change(db, tx, id, :applicant)
  version.check_unchanged(file.version)
  if file.is_hearing_requested == is_requested { return }
  file.is_hearing_requested = is_requested
  db.save_file(edit tx, id, file, :hearing(is_requested))
}

export mutation withdraw(edit db: State, edit tx: Tx, id: Text, version: Seen<Int>) {
  var file = access.file_to_change(db, tx, id, :applicant)
  version.check_unchanged(file.version)
  file.closing = Closing { outcome: :withdrawn, at: tx.now, limits: db.limits }
  db.save_file(edit tx, id, file, :closed(:withdrawn))
  notices.add_each(edit tx, objectors_of(file.sections), id, :withdrawn)
}

fn check_plan(plan: Plan) {
  claim if succeeds { plan.all_distinct(proposal => proposal.id) }

  for i, proposal in plan {
    if proposal.shape.height.in_inches() == 0 {
      fail calls.invalid("“{proposal.label}” needs a height.")
    }

    // Two sections with one id could both inherit a consent that was given for one.
    if plan[i + 1..].any(other => other.id == proposal.id) {
      fail calls.invalid("“{proposal.label}” is in the plan twice.")
    }

    name = unicode.name_key(proposal.label)
    if plan.count(other => unicode.name_key(other.label) == name) > 1 {
      fail calls.invalid("Two sections are called “{proposal.label}”. Give each its own name.")
    }
  }
}
