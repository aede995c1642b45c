// Objections that an open file's sections don't show, and that a clerk should know of. They block
// nothing.
import ./access
import ./state { State }

pub data WithdrawnFile { key id: Text, address: Text }

pub data Warnings {
  // The applicant's withdrawn files on which anyone ever objected, newest first.
  withdrawn: List<WithdrawnFile> = [],
}

// For claims: whether `id` is a withdrawn file of this applicant's, on which anyone ever objected.
pub spec fn is_withdrawn_after_objection(db: State, applicant_id: Str, id: Str) -> Bool {
  db.files.row(id)?.owner == applicant_id
    and db.saved_file(id)?.closing?.outcome == :withdrawn
    and access.saved_history(db, id).any(entry => entry.event is :answered(_, :objection, _))
}
