// Objections that an open file's sections don't show, and that a clerk should know of. They block
// nothing.
import server/backend { User }
import ../share/file { FenceFile }
import ../share/record { Objection, dropped_objections }
import ./access { Party }
import ./state { State }

pub data WithdrawnFile { key id: Text, address: Text }

pub data Warnings {
  // The applicant's withdrawn files on which anyone ever objected, newest first.
  withdrawn: List<WithdrawnFile> = [],

  // Each that was a section's last answer when it left the plan, in the order that they left.
  dropped: List<Objection> = [],
}

// `reader` is the user's part in the file.
pub fn of(db: State, user: User, id: Str, file: FenceFile, reader: Party) -> Warnings {
  if not access.is_warned(file, reader) { return Warnings {} }
  ids = db.files.all_with_key(it => it.applicant, file.applicant.id).reversed().keys()
  Warnings {
    withdrawn: ids.filter_map(other => withdrawn_after_objection(db, user, other)),
    dropped: dropped_objections(access.history(db, user, id).reversed()),
  }
}

fn withdrawn_after_objection(db: State, user: User, id: Str) -> WithdrawnFile? {
  (file, _) = access.file_to_read(db, user, id)
  if file.closing?.outcome != :withdrawn { return none }
  if not access.history(db, user, id).any(entry => entry.event is :answered(_, :objection, _)) {
    return none
  }

  WithdrawnFile { id, address: file.address }
}

// For claims: whether `id` is a withdrawn file of this applicant's, on which anyone ever objected.
pub spec fn is_withdrawn_after_objection(db: State, applicant_id: Str, id: Str) -> Bool {
  db.files.row(id)?.owner == applicant_id
    and db.saved_file(id)?.closing?.outcome == :withdrawn
    and access.saved_history(db, id).any(entry => entry.event is :answered(_, :objection, _))
}
