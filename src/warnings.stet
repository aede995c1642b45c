// Objections that an open file's sections don't show, and that a clerk should know of. They block
// nothing.
import server/backend { User }
import ../share/file { Entry, FenceFile }
import ../share/objections { Objection }
import ./access { Party }
import ./roles
import ./state { State }

pub data WithdrawnFile { key id: Text, address: Text }

pub data Warnings {
  // The applicant's withdrawn files on which anyone ever objected, newest first.
  withdrawn: List<WithdrawnFile> = [],

  // Each that was a section's last answer when it left the plan, in the order that they left.
  dropped: List<Objection> = [],
}

// `reader` is the user's part in the file.
pub fn of(db: State, user: User, id: Str, file: FenceFile, reader: Party) -> Warnings {
  proved require access.may_read(db, user, id) and db.saved_file(id) == file
  proved require (reader is :clerk) == (file.applicant.id != user.id)
  claim succeeds and are_right(result, db, user, id)

  if not access.is_warned(file, reader) { return Warnings {} }
  ids = db.files.all_with_key(it => it.applicant, file.applicant.id).reversed().keys()
  var withdrawn = List<WithdrawnFile>()
  for done, other_id in ids {
    invariant withdrawn.all(it => db.saved_file(it.id)?.address == it.address)
    invariant every listed: Text {
      withdrawn.any(it => it.id == listed)
        == (ids[..done].has(listed) and is_withdrawn_after_objection(db, listed))
    }

    (other, _) = access.file_to_read(db, user, other_id)
    if other.closing?.outcome == :withdrawn
        and access.history(db, user, other_id).any(is_objection) {
      withdrawn.push(WithdrawnFile { id: other_id, address: other.address })
    }
  }

  Warnings { withdrawn, dropped: objections.dropped(access.history(db, user, id)) }
}

fn is_objection(entry: Entry) -> Bool { entry.event is :answered(_, :objection, _) }

// ## For claims

// Whether a clerk who isn't the applicant has just the warnings that an open file calls for, and
// anyone else has none.
pub spec fn are_right(shown: Warnings, db: State, user: User, id: Str) -> Bool {
  file = db.saved_file(id) else return false
  if not roles.is_clerk(user.role) or file.applicant.id == user.id or file.closing is not none {
    return shown.withdrawn.is_empty() and shown.dropped.is_empty()
  }

  shown.dropped == objections.dropped(access.saved_history(db, id))
    and shown.withdrawn.all(it => db.saved_file(it.id)?.address == it.address)
    and every other: Text {
      shown.withdrawn.any(it => it.id == other)
        == (db.files.row(other)?.owner == file.applicant.id
          and is_withdrawn_after_objection(db, other))
    }
}

spec fn is_withdrawn_after_objection(db: State, id: Str) -> Bool {
  db.saved_file(id)?.closing?.outcome == :withdrawn
    and access.saved_history(db, id).any(entry => entry.event is :answered(_, :objection, _))
}
