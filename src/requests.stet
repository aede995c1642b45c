// What a neighbor is asked, and how they answer.
import calls { Seen }
import server/backend { Tx, User }
import ../share/file { FenceFile }
import ../share/section { Answer, Comment, Section, Verdict }
import ../share/zoning { Limits }
import ./access
import ./notices
import ./state { State }

// `excerpt` is the file with only the sections that this neighbor is asked about.
pub data ConsentRequest { key id: Text, excerpt: FenceFile, limits: Limits? }

// The newest comes first.
export query mine(user: User, db: State) -> List<ConsentRequest> {
  claim if succeeds {
    every listed in result { listed.excerpt == access.excerpt_of(db, user.id, listed.id) }
  }

  db.files
    .all_with_key(it => it.neighbor, user.id)
    .reversed()
    .keys()
    .filter_map(id => request(db, user, id))
}

export query one(user: User, db: State, id: Text) -> ConsentRequest {
  claim if succeeds {
    result.excerpt == access.excerpt_of(db, user.id, id)
  } else {
    access.excerpt_of(db, user.id, id) is none
  }

  request(db, user, id) else fail calls.not_found(access.nothing_to_answer)
}

fn request(db: State, user: User, id: Str) -> ConsentRequest? {
  excerpt = try access.excerpt(db, user.id, id)
  ConsentRequest { id, limits: excerpt.limits(db.limits), excerpt }
}

// What a neighbor had in front of them. It has their earlier verdict, so that a delayed call can't
// undo a later change of mind.
pub data Question { section_id: Int, version: Int, earlier_verdict: Verdict? }

const outdated =
  "The plan has been revised since you saw it. Look at the new version, and answer again."

export mutation answer(
  edit db: State,
  edit tx: Tx,
  id: Text,
  seen: Seen<Question>,
  verdict: Verdict,
  comment: Comment,
) {
  // The rules can't see the request, so they don't know which version or verdict it had.
  claim if succeeds {
    (old db).saved_file(id)?.version == seen.value.version
      and db.saved_file(id) is some(saved)
      and saved.sections.any(section => {
        section.proposal.id == seen.value.section_id
          and section.is_beside(tx.user_id)
          and section.answer?.verdict == verdict
          and section.answer?.comment == comment
      })
  }

  claim if is_acceptable(old db, old tx.user_id, id, seen.value, verdict, comment) { succeeds }

  (found, at) = access.section_to_answer(db, tx, id, seen.value.section_id)
  section = found.sections[at]
  if seen.value.version != found.version { fail calls.invalid(outdated) }
  seen.check_unchanged(Question { ..seen.value, earlier_verdict: section.answer?.verdict })
  if verdict is :objection and comment.is_blank() {
    fail calls.invalid("Say why you object, so that the plan can be improved.", field: "comment")
  }

  given = Answer {
    verdict,
    comment,
    version: seen.value.version,
    shape: section.proposal.shape,
    at: tx.now,
  }

  var file = copy found
  file.sections[at] = Section { proposal: section.proposal, beside: section.beside, answer: given }
  db.save_file(edit tx, id, file, :answered(section.proposal.label, verdict, comment))
  if verdict is :objection { notices.add(edit tx, file.applicant.id, id, :objected) }
}

// Whether a neighbor is answering for their own section of an open file, as it is now.
spec fn is_acceptable(
  db: State,
  user_id: Str,
  id: Str,
  question: Question,
  verdict: Verdict,
  comment: Str,
) -> Bool {
  file = db.saved_file(id) else return false
  file.closing is none
    and file.version == question.version
    and (verdict is :consent or not comment.is_blank())
    and file.sections.all_distinct(section => section.proposal.id)
    and file.sections.any(section => {
      section.proposal.id == question.section_id
        and access.is_asked(db, file, section, user_id)
        and section.answer?.verdict == question.earlier_verdict
    })
}
