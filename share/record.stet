// The record of a file that's complete or referred, for its applicant and the clerks.
import json { Json }
import ./file { Closing, Entry, FenceFile }
import ./objections { Objection }
import ./section { Comment }

// `neighbor` and `by` are names.
pub data Replacement { label: Text, neighbor: Text, by: Text, at: Moment, reason: Comment }

pub data Record {
  file: FenceFile,
  closing: Closing,
  closed_by: Text,

  // When the answer was due, by the id of each section that needed one and had none.
  missed: Map<Int, Moment>,

  // The ids of those sections' neighbors who were only invited when the file was referred.
  unaccepted_at_referral: List<Text>,
  earlier_objections: List<Objection>,
  replacements: List<Replacement>,
}

// A page that's already open reads the field by this name.
pub Record is Json { unaccepted_at_referral as "unaccepted" }

// Each replacement of a neighbor that set no objection aside, in the order of the file's `history`.
// One from before that took a reason was saved as a naming, and isn't listed.
pub fn replacements(history: [Entry]) -> List<Replacement> {
  claim every entry in history {
    if entry.event is :replaced(label, _, neighbor, reason) {
      result.has(Replacement { label, neighbor: neighbor.name, by: entry.by, at: entry.at, reason })
    }
  }

  history.filter_map(entry => {
    :replaced(label, _, neighbor, reason) = entry.event else return none
    Replacement { label, neighbor: neighbor.name, by: entry.by, at: entry.at, reason }
  })
}
