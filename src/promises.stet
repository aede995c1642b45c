// What each mutation does with its request, which `State.rules` can't see. Nothing calls these
// functions: `stet prove` proves them. Keep the claims here, since the rules aren't proved of a
// mutation that has them itself.
import calls { Edit, Seen }
import server/backend { Staff, Tx }
import ../share/file { FenceFile }
import ../share/revision { Plan }
import ../share/section { Comment, Section, Verdict, lists }
import ./access
import ./allowance
import ./applications { Application }
import ./clerk { Case, Review }
import ./dues
import ./people
import ./requests { Question }
import ./roles
import ./state { State }
import ./terms

pub fn applying(edit db: State, edit tx: Tx, application: Application) -> Text {
  claim if succeeds {
    db.saved_file(result) is some(saved)
      and saved.address == application.address
      and saved.reason == application.reason
      and saved.sections.map(section => section.proposal) == application.plan
  }

  applications.apply(edit db, edit tx, application)
}

pub fn revising(edit db: State, edit tx: Tx, id: Text, change: Edit<Plan>) -> Plan {
  // So what's proved of the preview is true of what's saved.
  claim if succeeds {
    (old db).saved_file(id) is some(was)
      and db.saved_file(id)?.sections == revision.revise(was.sections, result)
  }

  applications.revise(edit db, edit tx, id, change)
}

pub fn naming(
  staff: Staff,
  edit db: State,
  edit tx: Tx,
  id: Text,
  seen: Seen<Section>,
  neighbor_id: Text?,
  reason: Comment,
) {
  claim if succeeds {
    db.saved_file(id) is some(saved) and any section in saved.sections {
      section.proposal == seen.value.proposal
        and section.beside is not :unnamed
        and section.neighbor()?.id == neighbor_id
    }
  }

  // Nobody who was named is replaced without a reason.
  claim if succeeds and seen.value.neighbor() is some(was) and neighbor_id != was.id {
    not reason.is_blank()
  }

  clerk.name_neighbor(staff, edit db, edit tx, id, seen, neighbor_id, reason: reason)
}

pub fn completing(staff: Staff, edit db: State, edit tx: Tx, id: Text, seen: Seen<Review>) {
  // It completes just the file that the clerk saw, and refuses one that's ready only to a clerk who
  // has set aside an objection on it.
  claim succeeds
    == ((old db).saved_file(id) is some(was)
      and roles.is_clerk(old tx.role)
      and was.applicant.id != old tx.user_id
      and (old db).set_asides.row((id, old tx.user_id)) is none
      and was.stage(terms.of(was, old db.limits, old tx.members), []) is :ready
      and seen.value
        == Review { version: was.version, sections: was.sections, limits: old db.limits })
  claim if succeeds { db.saved_file(id)?.closing?.outcome == :complete }

  clerk.complete(staff, edit db, edit tx, id, seen)
}

pub fn referring(staff: Staff, edit db: State, edit tx: Tx, id: Text, seen: Seen<Case>) {
  // It refers just the file that the clerk saw, and refuses one that's ready only to a clerk who
  // has set aside an objection on it.
  claim succeeds
    == ((old db).saved_file(id) is some(was)
      and roles.is_clerk(old tx.role)
      and was.applicant.id != old tx.user_id
      and (old db).set_asides.row((id, old tx.user_id)) is none
      and is_ready_to_refer(old db, old tx, id, was)
      and seen.value.changes == (old db).history.count_in(:under(id))
      and seen.value.limits == old db.limits)
  claim if succeeds { db.saved_file(id)?.closing?.outcome == :referred }

  clerk.refer(staff, edit db, edit tx, id, seen)
}

spec fn is_ready_to_refer(db: State, tx: Tx, id: Str, file: FenceFile) -> Bool {
  judged_by = terms.of(file, db.limits, tx.members)
  file.stage(judged_by, dues.of(db.deadlines, id, file, judged_by, tx.now)) is :ready_to_refer
}

// The rules can't see an account as it was before a change, so this way of being asked is here.
pub fn enabling(staff: Staff, edit db: State, edit tx: Tx, user_id: Text) {
  claim if succeeds and (old tx.members).get(user_id)?.disabled == true {
    every id: Text {
      if db.saved_file(id) is some(file)
          and lists(file.owing(terms.of(file, db.limits, tx.members)), user_id) {
        dues.is_restarted(db.deadlines, id, user_id, tx.now)
      }
    }
  }

  people.set_disabled(staff, edit db, edit tx, user_id, false)
}

pub fn answering(
  edit db: State,
  edit tx: Tx,
  id: Text,
  seen: Seen<Question>,
  verdict: Verdict,
  comment: Comment,
) {
  claim if succeeds {
    (old db).saved_file(id)?.version == seen.value.version
      and db.saved_file(id) is some(saved)
      and saved.sections.any(section => {
        section.proposal.id == seen.value.section_id
          and section.is_beside(tx.user_id)
          and section.answer?.verdict == verdict
          and section.answer?.comment == comment
      })
  }

  // It replaces only the answer that the neighbor was looking at.
  claim if succeeds {
    (old db).saved_file(id) is some(was) and was.sections.any(section => {
      section.proposal.id == seen.value.section_id and section.answer == seen.value.earlier
    })
  }

  spec has_changes_left = ((old db).usage.row(old tx.user_id)?.changes else 0)
      < allowance.daily_changes
    or ((old db).usage.row(old tx.user_id) is some(used) and old tx.now >= used.since + 24h)
  claim if has_changes_left
      and is_acceptable(old db, old tx.user_id, id, seen.value, verdict, comment) {
    succeeds
  }

  requests.answer(edit db, edit tx, id, seen, verdict, comment)
}

// Whether a neighbor is answering for their own section of an open file, as it is now.
spec fn is_acceptable(
  db: State,
  user_id: Str,
  id: Str,
  question: Question,
  verdict: Verdict,
  comment: Str,
) -> Bool {
  file = db.saved_file(id) else return false
  file.closing is none
    and file.version == question.version
    and (verdict is :consent or not comment.is_blank())
    and file.sections.all_distinct(section => section.proposal.id)
    and file.sections.any(section => {
      section.proposal.id == question.section_id
        and access.is_asked(db, file, section, user_id)
        and section.answer == question.earlier
    })
}
