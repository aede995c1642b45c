// The file on one application. Its applicant and the clerks may read all of it.
import json { Json }
import ./section {
  Beside, Comment, Proposal, Resident, Section, Verdict, are_settled, neighbors_with,
}
import ./zoning { Limits }

pub type Address = Text
  where not it.is_blank() and it.char_count() <= 100, "Enter an address of up to 100 characters."

pub type Outcome = complete | withdrawn

pub data Closing { outcome: Outcome, at: Moment, limits: Limits? }

pub data FenceFile {
  applicant: Resident,
  address: Address,
  reason: Comment,
  filed_at: Moment,
  version: Int = 1,
  sections: List<Section>,
  closing: Closing? = none,
}

// An open file follows the village's current limits, and a closed one keeps those of its day.
pub fn FenceFile.limits(self, current: Limits?) -> Limits? {
  if @closing is some(closing) { closing.limits } else { current }
}

// The neighbors whose answers are still owed.
pub fn FenceFile.owing(self, limits: Limits?) -> List<Resident> {
  if @closing is none { neighbors_with(:owed, @sections, limits) } else { [] }
}

// Consents are counted by section, including those whose neighbor has yet to be named.
pub data Tally { given: Int, needed: Int }

pub fn Tally.words(self) -> Text {
  "{@given} of {@needed.with_noun("consent", "consents")} given"
}

pub fn FenceFile.tally(self, limits: Limits?) -> Tally {
  standings = @sections.map(section => section.standing(limits))
  Tally {
    given: standings.count(standing => standing is :consented),
    needed: standings.count(
      standing => standing is :needs_neighbor | :owed | :consented | :objected
    ),
  }
}

pub table Stage   | label: Str {
  ready           | "Ready to complete"
  naming          | "Neighbors to name"
  awaiting_limits | "Awaiting limits"
  objected        | "Has an objection"
  asking          | "Awaiting answers"
  complete        | "Complete"
  withdrawn       | "Withdrawn"
}

// If several things hold a file up, this gives the one that a clerk can act on.
pub fn FenceFile.stage(self, limits: Limits?) -> Stage {
  if @closing is some(closing) {
    return if closing.outcome is :complete { :complete } else { :withdrawn }
  }

  if limits is none { return :awaiting_limits }
  if are_settled(@sections, limits) { return :ready }
  standings = @sections.map(section => section.standing(limits))
  if standings.has(:needs_neighbor) { return :naming }
  if standings.has(:objected) { :objected } else { :asking }
}

pub type FileEvent =
  | filed(plan: List<Proposal>)
  | named(label: Text, beside: Beside)
  | answered(label: Text, verdict: Verdict, comment: Text)
  | closed(outcome: Outcome)

// A line of a file's history. `by` is a name, and `version` is the plan's after the event.
pub data Entry { at: Moment, by: Text, version: Int, event: FileEvent }

// These are sent whole, so anything that the applicant mustn't read belongs in another table.
pub FenceFile is Json
pub Entry is Json
