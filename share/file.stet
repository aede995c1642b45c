// The file on one application. Its applicant and the clerks may read all of it.
import json { Json }
import ./section {
  Beside, Comment, Proposal, Resident, Section, Terms, Verdict, are_settled, lists, neighbors_with,
}
import ./zoning { Limits }

pub type Address = Text
  where not it.is_blank() and it.char_count() <= 100, "Enter an address of up to 100 characters."

pub type Outcome = complete | withdrawn | referred

pub data Closing { outcome: Outcome, at: Moment, limits: Limits? }

pub data FenceFile {
  applicant: Resident,
  address: Address,
  reason: Comment,
  filed_at: Moment,
  version: Int = 1,
  sections: List<Section>,
  closing: Closing? = none,
  is_hearing_requested: Bool = false,
}

// An open file follows the village's current limits, and a closed one keeps those of its day.
pub fn FenceFile.limits(self, current: Limits?) -> Limits? {
  if @closing is some(closing) { closing.limits } else { current }
}

// The neighbors whose answers are still owed.
pub fn FenceFile.owing(self, terms: Terms) -> List<Resident> {
  claim every id: Text {
    lists(result, id) == (@closing is none and @sections.any(section => section.awaits(id, terms)))
  }

  claim every resident in result {
    @sections.any(section => section.beside == :neighbor(resident))
  }

  claim result.all_distinct(resident => resident.id)

  if @closing is none { neighbors_with(:owed, @sections, terms) } else { [] }
}

// When a neighbor's answers on a file are due. `is_overdue` goes by the server's clock.
pub data Due { key neighbor_id: Text, at: Moment, is_overdue: Bool }

fn is_overdue(dues: [Due], user_id: Str) -> Bool {
  dues.any(due => due.neighbor_id == user_id and due.is_overdue)
}

// Consents are counted by section, including those whose neighbor has yet to be named.
pub data Tally { given: Int, needed: Int }

pub fn Tally.words(self) -> Text {
  "{@given} of {@needed.with_noun("consent", "consents")} given"
}

pub fn FenceFile.tally(self, terms: Terms) -> Tally {
  claim result.given == @sections.count(section => section.has(:consent, terms))
  claim result.needed
    == @sections.count(section => section.breaks(terms.limits) and section.beside is not :nobody)

  // Nobody is told that every consent is in while one is missing, or the other way around.
  claim if terms.limits is not none {
    (result.given == result.needed) == are_settled(@sections, terms)
  }

  standings = @sections.map(section => section.standing(terms))
  Tally {
    given: standings.count(standing => standing is :consented),
    needed: standings.count(
      standing => standing is :needs_neighbor | :neighbor_disabled | :owed | :consented | :objected
    ),
  }
}

pub table Stage   | label: Str {
  ready           | "Ready to complete"
  ready_to_refer  | "Ready to refer"
  naming          | "Neighbors to name"
  awaiting_limits | "Awaiting limits"
  objected        | "Has an objection"
  asking          | "Awaiting answers"
  complete        | "Complete"
  referred        | "Referred to the board"
  withdrawn       | "Withdrawn"
}

// If several things hold a file up, this gives the one that a clerk can act on.
pub fn FenceFile.stage(self, terms: Terms, dues: [Due]) -> Stage {
  spec is_checked = @closing is none and terms.limits is not none
  spec lacks_neighbor = @sections.any(it => it.lacks_neighbor(terms))
  spec has_objection = @sections.any(it => it.has(:objection, terms))
  spec has_time_left = @sections.any(section => {
    section.neighbor() is some(it)
      and section.awaits(it.id, terms)
      and dues.all(due => due.neighbor_id != it.id or not due.is_overdue)
  })

  spec is_stuck =
    @is_hearing_requested and not (lacks_neighbor or are_settled(@sections, terms) or has_time_left)
  claim (result is :referred) == (@closing?.outcome == :referred)
  claim (result is :complete) == (@closing?.outcome == :complete)
  claim (result is :withdrawn) == (@closing?.outcome == :withdrawn)
  claim (result is :awaiting_limits) == (@closing is none and terms.limits is none)
  claim (result is :ready) == (is_checked and are_settled(@sections, terms))
  claim (result is :naming) == (is_checked and lacks_neighbor)
  claim (result is :ready_to_refer) == (is_checked and is_stuck)
  claim (result is :objected) == (is_checked and has_objection and not (lacks_neighbor or is_stuck))

  // A file is never said to be awaiting answers when there's nobody to wait for.
  claim if result is :asking { not @owing(terms).is_empty() }

  match @closing?.outcome {
    some(:complete) => return :complete
    some(:referred) => return :referred
    some(:withdrawn) => return :withdrawn
    none => {}
  }

  if terms.limits is none { return :awaiting_limits }
  if are_settled(@sections, terms) { return :ready }
  standings = @sections.map(section => section.standing(terms))
  if standings.has(:needs_neighbor) or standings.has(:neighbor_disabled) { return :naming }
  if @is_hearing_requested and @owing(terms).all(neighbor => is_overdue(dues, neighbor.id)) {
    return :ready_to_refer
  }

  if standings.has(:objected) { :objected } else { :asking }
}

pub type FileEvent =
  | filed(plan: List<Proposal>)
  | named(label: Text, beside: Beside)
  | answered(label: Text, verdict: Verdict, comment: Text)
  | closed(outcome: Outcome)
  | set_aside(label: Text, beside: Beside, objector: Resident, reason: Comment)
  | hearing(is_requested: Bool)
  | replaced(label: Text, beside: Beside, neighbor: Resident, reason: Comment)

// A line of a file's history. `by` is a name, and `version` is the plan's after the event.
pub data Entry { at: Moment, by: Text, version: Int, event: FileEvent }

// These are sent whole, so anything that the applicant mustn't read belongs in another table.
pub FenceFile is Json
pub Entry is Json
