// How a file may change. `State.rules` holds every change to these. The mutations never call them,
// so that one slip can't get into both.
import server/members { Members }
import ../share/file { Entry, FenceFile }
import ../share/section { Proposal, Section, Terms, are_settled }
import ../share/zoning { Limits }
import ./dues { Deadlines }

// What's true of every saved file, however it came to be.
pub fn is_sound(file: FenceFile) -> Bool {
  has_distinct_ids(file.sections)
    and not file.sections.is_empty()
    and file.sections.all(section => not section.is_beside(file.applicant.id))
    and file.sections.all(is_as_answered)
}

// Two sections with one id could both inherit a consent that was given for one.
fn has_distinct_ids(sections: [Section]) -> Bool {
  claim result == sections.all_distinct(section => section.proposal.id)

  for i, section in sections {
    if sections[..i].any(other => other.proposal.id == section.proposal.id) { return false }
  }

  true
}

// Any answer is a neighbor's, and the section is no taller and no closer than they were shown.
fn is_as_answered(section: Section) -> Bool {
  answer = section.answer else return true
  section.beside is :neighbor(_) and section.proposal.shape.is_within(answer.shape)
}

// One change to one file. `before` is none if the file is new.
pub data FileChange {
  id: Text,
  before: FenceFile?,
  after: FenceFile,
  user_id: Text,
  is_clerk: Bool,
}

fn FileChange.is_by_applicant(self) -> Bool { @user_id == @after.applicant.id }

pub fn FileChange.is_by_impartial_clerk(self) -> Bool { @is_clerk and not @is_by_applicant() }

// Whether the file had this section before the change, and it passed `test` as it was then.
fn FileChange.had(self, section: Section, test: fn(Section) -> Bool) -> Bool {
  was_in(@before, section, test)
}

fn was_in(file: FenceFile?, section: Section, test: fn(Section) -> Bool) -> Bool {
  before = file else return false
  before.sections.any(earlier => {
    earlier.proposal.id == section.proposal.id
      and earlier.proposal.side == section.proposal.side
      and earlier.proposal.label == section.proposal.label
      and test(earlier)
  })
}

fn FileChange.adds(self, section: Section) -> Bool { not @had(section, _ => true) }

// A proof starts from any rows at all, so this leaves out a file that was unsound already.
// `State.invariants` sees that there are none.
pub fn FileChange.stays_sound(self) -> Bool {
  is_sound(@after) or (@before is some(before) and not is_sound(before))
}

pub fn FileChange.leaves_fixed_parts(self) -> Bool {
  before = @before else return true
  if before.closing is not none { return @after == before }
  @after.applicant == before.applicant
    and @after.address == before.address
    and @after.reason == before.reason
    and @after.filed_at == before.filed_at
}

pub fn FileChange.has_applicants_plan(self) -> Bool {
  before = @before else return @is_by_applicant() and @after.version == 1
  if proposals(@after) == proposals(before) { return @after.version == before.version }
  @is_by_applicant() and @after.version == before.version + 1
}

pub fn FileChange.has_applicants_request(self) -> Bool {
  before = @before else return not @after.is_hearing_requested
  if @after.version != before.version { return not @after.is_hearing_requested }
  @after.is_hearing_requested == before.is_hearing_requested or @is_by_applicant()
}

fn proposals(file: FenceFile) -> List<Proposal> { file.sections.map(section => section.proposal) }

pub fn FileChange.has_clerks_neighbors(self) -> Bool {
  @after.sections.all(section => {
    (section.beside is :unnamed and @adds(section))
      or @had(section, earlier => earlier.beside == section.beside)
      or (@is_by_impartial_clerk() and not section.is_beside(@after.applicant.id))
  })
}

pub fn FileChange.has_genuine_answers(self) -> Bool {
  @after.sections.all(section => {
    section.answer is none or @keeps_answer(section) or @gives_answer(section)
  })
}

// An answer goes only if its neighbor replaces it, or it no longer applies. Other rules say who may
// bring that about, by changing the plan or naming someone else.
pub fn FileChange.spares_answers(self) -> Bool {
  @after.sections.all(section => {
    @adds(section)
      or @gives_answer(section)
      or @had(
        section,
        earlier => earlier.answer == section.answer or not still_applies(earlier, section),
      )
  })
}

fn FileChange.keeps_answer(self, section: Section) -> Bool {
  @had(section, earlier => earlier.answer == section.answer and still_applies(earlier, section))
}

// Whether the answer that a section had `earlier` holds for it as it is `now`.
fn still_applies(earlier: Section, now: Section) -> Bool {
  answer = earlier.answer else return false
  if not has_same_neighbor(earlier, now) { return false }
  match answer.verdict {
    :consent => now.proposal.shape.is_within(earlier.proposal.shape)
    :objection => now.proposal.shape == earlier.proposal.shape
  }
}

// A neighbor is their account, whatever name the file has for them.
fn has_same_neighbor(earlier: Section, now: Section) -> Bool {
  now.beside == earlier.beside
    or (earlier.beside is :neighbor(resident) and now.is_beside(resident.id))
}

// The section's own neighbor is giving the answer now, about the current version.
fn FileChange.gives_answer(self, section: Section) -> Bool {
  answer = section.answer else return false
  section.is_beside(@user_id)
    and @had(section, earlier => earlier.is_beside(@user_id))
    and answer.version == @after.version
    and answer.shape == section.proposal.shape
}

// A lapsed answer is shown to the section's neighbor, comment and all, so it has to be their own.
pub fn FileChange.has_own_lapsed_answers(self) -> Bool {
  @after.sections.all(section => {
    section.lapsed is none or @had(section, earlier => {
      earlier.beside == section.beside
        and (section.lapsed == earlier.lapsed or section.lapsed == earlier.answer)
    })
  })
}

// Whether the neighbor's last answer was an objection, even one that a revision has ended.
fn ends_in_objection(section: Section) -> Bool {
  section.beside is :neighbor(_)
    and (section.answer?.verdict == :objection
      or (section.answer is none and section.lapsed?.verdict == :objection))
}

// Whether each section that's still in the plan has any objection that it had, standing or lapsed,
// unless its neighbor has answered afresh.
pub fn FileChange.spares_objections(self) -> Bool {
  @after.sections.all(section => {
    @adds(section) or @gives_answer(section) or @had(section, earlier => {
      not ends_in_objection(earlier)
        or (has_same_neighbor(earlier, section) and ends_in_objection(section))
    })
  })
}

pub fn FileChange.completes(self) -> Bool {
  @after.closing?.outcome == :complete and @before?.closing != @after.closing
}

pub fn FileChange.refers(self) -> Bool {
  @after.closing?.outcome == :referred and @before?.closing != @after.closing
}

// Whether each neighbor whose consent the file needs could still take it back.
pub fn has_enabled_neighbors(file: FenceFile, limits: Limits?, accounts: Members) -> Bool {
  file.sections.all(section => {
    :neighbor(resident) = section.beside else return true
    not section.breaks(limits) or accounts.get(resident.id)?.disabled != true
  })
}

pub fn FileChange.closes_properly(self, limits: Limits?) -> Bool {
  closing = @after.closing else return true
  if @before?.closing == closing { return true }
  if closing.limits != limits { return false }
  match closing.outcome {
    :withdrawn => @is_by_applicant()

    // `has_enabled_neighbors` covers the accounts.
    :complete =>
      @is_by_impartial_clerk() and are_settled(@after.sections, Terms { limits, disabled: [] })
    :referred => @is_by_impartial_clerk()
      and @after.is_hearing_requested
      and @after.sections.all(
        section => section.beside is not :unnamed or not section.breaks(limits)
      )
      and @after.sections.any(section => lacks_consent(section, limits))
  }
}

fn lacks_consent(section: Section, limits: Limits?) -> Bool {
  section.breaks(limits) and section.beside is :neighbor(_) and section.answer?.verdict != :consent
}

// ## Due times

// The time that a neighbor is given. This isn't the code's constant, so that a slip there shows.
pub const whole_time = 336h

// The id of the neighbor who owes an answer for the section, if their account is enabled.
fn debtor(section: Section, limits: Limits?) -> Text? {
  if section.breaks(limits) and section.answer is none { section.neighbor()?.id } else { none }
}

// Whether the due time of each answer that's missing from the file `id` has come.
pub fn is_all_overdue(
  id: Str,
  file: FenceFile,
  limits: Limits?,
  deadlines: Deadlines,
  now: Moment,
) -> Bool {
  file.sections.all(section => {
    user_id = debtor(section, limits) else return true
    deadlines.get((id, user_id)) is some(deadline) and deadline.due <= now
  })
}

// Whether `ids` are just those whose answers are missing, and who haven't accepted an invitation.
pub fn are_the_unaccepted(
  ids: [Text],
  file: FenceFile,
  limits: Limits?,
  accounts: Members,
) -> Bool {
  ids.all(id => file.sections.any(section => debtor(section, limits) == id))
    and file.sections.all(section => {
      user_id = debtor(section, limits) else return true
      ids.has(user_id) == (accounts.get(user_id)?.invited == true)
    })
}

// Whether `has_whole_time` is true of each neighbor whom this change to a file asks.
pub fn change_gives_time(
  before: FenceFile?,
  after: FenceFile,
  limits: Limits?,
  has_whole_time: fn(Str) -> Bool,
) -> Bool {
  after.closing is not none or after.sections.all(section => {
    user_id = debtor(section, limits) else return true
    has_whole_time(user_id) or was_in(before, section, earlier => {
      debtor(earlier, limits) == user_id
        and section.proposal.shape.is_within(earlier.proposal.shape)
    })
  })
}

// The same, for those whom a change of limits asks.
pub fn limits_give_time(
  file: FenceFile,
  old_limits: Limits?,
  limits: Limits?,
  has_whole_time: fn(Str) -> Bool,
) -> Bool {
  file.closing is not none or file.sections.all(section => {
    user_id = debtor(section, limits) else return true
    section.breaks(old_limits) or has_whole_time(user_id)
  })
}

// ## History

// Whether `entry` tells what this change did, and leaves nothing out.
pub fn FileChange.is_told_by(self, entry: Entry) -> Bool {
  entry.version == @after.version and match entry.event {
    :filed(plan) =>
      @before?.version != @after.version and @after.closing is none and proposals(@after) == plan
    :named(label, beside) => @changes_just(label, (earlier, section) => {
      earlier.beside != beside and section.beside == beside and earlier.beside is not :neighbor(_)
    })
    :replaced(label, beside, neighbor, reason) => @changes_just(label, (earlier, section) => {
      earlier.beside != beside
        and section.beside == beside
        and earlier.beside == :neighbor(neighbor)
        and not ends_in_objection(earlier)
        and not reason.is_blank()
    })
    :set_aside(label, beside, objector, reason) => @changes_just(label, (earlier, section) => {
      earlier.beside != beside
        and section.beside == beside
        and earlier.beside == :neighbor(objector)
        and ends_in_objection(earlier)
        and not reason.is_blank()
    })
    :answered(label, verdict, comment) => @changes_just(label, (earlier, section) => {
      earlier.beside == section.beside
        and section.is_beside(@user_id)
        and section.answer is some(answer)
        and answer.verdict == verdict
        and answer.comment == comment
        and answer.at == entry.at
    })
    :hearing(is_requested) => @before is some(before)
      and before.closing is none
      and before.is_hearing_requested != is_requested
      and @after == FenceFile { ..before, is_hearing_requested: is_requested }
    :closed(outcome) => @before is some(before)
      and before.closing is none
      and before.version == @after.version
      and before.sections == @after.sections
      and before.is_hearing_requested == @after.is_hearing_requested
      and @after.closing is some(closing)
      and closing.outcome == outcome
      and closing.at == entry.at
  }
}

// Whether all that changed is one section with this label, which passes `test` before and after.
fn FileChange.changes_just(self, label: Str, test: fn(Section, Section) -> Bool) -> Bool {
  before = @before else return false
  if @after.version != before.version or @after.closing is not none { return false }
  if @after.is_hearing_requested != before.is_hearing_requested { return false }
  (earlier, later) = (before.sections, @after.sections)
  if earlier.size != later.size { return false }
  for i, section in later {
    is_told = section.proposal.label == label and test(earlier[i], section)
    if is_told and earlier[..i] == later[..i] and earlier[i + 1..] == later[i + 1..] { return true }
  }

  false
}
