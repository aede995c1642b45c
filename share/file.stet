// The file on one application. Its applicant and the clerks may read all of it.
import json { Json }
import ./section { Beside, Comment, Proposal, Resident, Section, Verdict }
import ./zoning { Limits }

pub type Address = Text
  where not it.is_blank() and it.char_count() <= 100, "Enter an address of up to 100 characters."

pub type Outcome = complete | withdrawn

pub data Closing { outcome: Outcome, at: Moment, limits: Limits? }

pub data FenceFile {
  applicant: Resident,
  address: Address,
  reason: Comment,
  filed_at: Moment,
  version: Int = 1,
  sections: List<Section>,
  closing: Closing? = none,
}

// An open file follows the village's current limits, and a closed one keeps those of its day.
pub fn FenceFile.limits(self, current: Limits?) -> Limits? {
  if @closing is some(closing) { closing.limits } else { current }
}

pub type FileEvent =
  | filed(plan: List<Proposal>)
  | named(label: Text, beside: Beside)
  | answered(label: Text, verdict: Verdict, comment: Text)
  | closed(outcome: Outcome)

// A line of a file's history. `by` is a name, and `version` is the plan's after the event.
pub data Entry { at: Moment, by: Text, version: Int, event: FileEvent }

// These are sent whole, so anything that the applicant mustn't read belongs in another table.
pub FenceFile is Json
pub Entry is Json
