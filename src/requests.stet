// What a neighbor is asked, and how they answer.
import calls { Seen }
import server/backend { Now, Tx, User }
import ../share/file { Due, FenceFile }
import ../share/section { Answer, Comment, Section, Terms, Verdict }
import ../share/story { Line }
import ./access
import ./dues
import ./notices
import ./state { State }

// `excerpt` is the file with only the sections that this neighbor is asked about. `due` is none
// if they owe no answer.
pub data ConsentRequest { key id: Text, excerpt: FenceFile, terms: Terms, due: Due? }

// The newest comes first.
export query mine(user: User, db: State, now: Now) -> List<ConsentRequest> {
  claim if succeeds {
    every listed in result {
      listed.excerpt == access.excerpt_of(db, user.id, listed.id) and has_own_due(db, user, listed)
    }
  }

  db.files
    .all_with_key(it => it.neighbor, user.id)
    .reversed()
    .keys()
    .filter_map(id => request(db, user, now, id))
}

export query one(user: User, db: State, now: Now, id: Text) -> ConsentRequest {
  claim if succeeds {
    result.excerpt == access.excerpt_of(db, user.id, id)
      and result.id == id
      and has_own_due(db, user, result)
  } else {
    access.excerpt_of(db, user.id, id) is none
  }

  request(db, user, now, id) else fail calls.not_found(access.nothing_to_answer)
}

spec fn has_own_due(db: State, user: User, shown: ConsentRequest) -> Bool {
  due = shown.due else return true
  due.neighbor_id == user.id and db.deadlines.row((shown.id, user.id))?.due == due.at
}

fn request(db: State, user: User, now: Moment, id: Str) -> ConsentRequest? {
  excerpt = try access.excerpt(db, user.id, id)

  // The excerpt's only neighbor is the caller, who is signed in.
  terms = Terms { limits: excerpt.limits(db.limits), disabled: [] }
  due = dues.of(db.deadlines, id, excerpt, terms, now).first()
  ConsentRequest { id, excerpt, terms, due }
}

// The newest line comes first. This reads the file's whole history, so it isn't part of a request.
export query so_far(user: User, db: State, id: Text, section_id: Int) -> List<Line> {
  claim succeeds == (access.shown_section(db, user.id, id, section_id) is not none)
  claim if succeeds { access.is_story(result, db, user.id, id, section_id) }

  access.so_far(db, user.id, id, section_id) else fail calls.not_found(access.nothing_to_answer)
}

// What a neighbor had in front of them. It has their earlier answer, time and all, so that a
// delayed call can't undo a later one.
pub data Question { section_id: Int, version: Int, earlier: Answer? }

const outdated =
  "The plan has been revised since you saw it. Look at the new version, and answer again."

export mutation answer(
  edit db: State,
  edit tx: Tx,
  id: Text,
  seen: Seen<Question>,
  verdict: Verdict,
  comment: Comment,
) {
  (found, at) = access.section_to_answer(db, tx, id, seen.value.section_id)
  section = found.sections[at]
  if seen.value.version != found.version { fail calls.invalid(outdated) }
  seen.check_unchanged(Question { ..seen.value, earlier: section.answer })
  if verdict is :objection and comment.is_blank() {
    fail calls.invalid("Say why you object, so that the plan can be improved.", field: "comment")
  }

  given = Answer {
    verdict,
    comment,
    version: seen.value.version,
    shape: section.proposal.shape,
    at: tx.now,
  }

  var file = copy found
  file.sections[at] = Section { proposal: section.proposal, beside: section.beside, answer: given }
  db.save_file(edit tx, id, file, :answered(section.proposal.label, verdict, comment))
  if verdict is :objection { notices.add(edit tx, file.applicant.id, id, :objected) }
}
