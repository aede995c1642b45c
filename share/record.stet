// The record of a file that's complete or referred, for its applicant and the clerks.
import json { Json }
import ./file { Closing, Entry, FenceFile }
import ./revision { is_same_section }
import ./section { Comment, Proposal }

// `by` is a name. `reason` is none if the objector was replaced before that took one.
pub data SetAside { by: Text, at: Moment, reason: Comment? }

pub data Objection {
  label: Text,
  by: Text,
  at: Moment,
  version: Int,
  comment: Comment,
  set_aside: SetAside? = none,
}

// `neighbor` and `by` are names.
pub data Replacement { label: Text, neighbor: Text, by: Text, at: Moment, reason: Comment }

pub data Record {
  file: FenceFile,
  closing: Closing,
  closed_by: Text,

  // When the answer was due, by the id of each section that needed one and had none.
  missed: Map<Int, Moment>,

  // The ids of those sections' neighbors who were only invited when the file was referred.
  unaccepted_at_referral: List<Text>,
  earlier_objections: List<Objection>,
  replacements: List<Replacement>,
}

// A page that's already open reads the field by this name.
pub Record is Json { unaccepted_at_referral as "unaccepted" }

// Each replacement of a neighbor that set no objection aside, in the order of the file's `history`.
// One from before that took a reason was saved as a naming, and isn't listed.
pub fn replacements(history: [Entry]) -> List<Replacement> {
  claim every entry in history {
    if entry.event is :replaced(label, _, neighbor, reason) {
      result.has(Replacement { label, neighbor: neighbor.name, by: entry.by, at: entry.at, reason })
    }
  }

  history.filter_map(entry => {
    :replaced(label, _, neighbor, reason) = entry.event else return none
    Replacement { label, neighbor: neighbor.name, by: entry.by, at: entry.at, reason }
  })
}

// Every objection in the file's `history` that doesn't still stand. Both lists begin at the oldest.
pub fn earlier_objections(file: FenceFile, history: [Entry]) -> List<Objection> {
  traced = trace_objections(history)
  standing = file.sections
    .filter(section => section.answer?.verdict == :objection)
    .filter_map(section => copy traced.last.get(section.proposal.label))
  var objections = copy traced.objections
  for i in reverse standing.sorted() { _ = objections.remove(i) }
  objections
}

// Each objection that was a section's last answer when it was removed, renamed or moved, in the
// order that they left the plan. The `history` begins at the oldest.
pub fn dropped_objections(history: [Entry]) -> List<Objection> { trace_objections(history).dropped }

data Trace {
  objections: List<Objection>,
  // By label, the position of the objection that's each section's last answer.
  last: Map<Text, Int>,
  dropped: List<Objection>,
}

fn trace_objections(history: [Entry]) -> Trace {
  var objections = List<Objection>(), last = Map<Text, Int>(), dropped = List<Objection>()
  var plan = List<Proposal>()
  for entry in history {
    match entry.event {
      :filed(revised) => {
        for was in plan {
          if revised.any(it => is_same_section(was, it)) { continue }
          if last.swap_remove(was.label) is some(i) { dropped.push(objections[i]) }
        }

        plan = revised
      }
      :answered(label, :objection, comment) => {
        last[label] = objections.size
        objections.push(Objection {
          label,
          by: entry.by,
          at: entry.at,
          version: entry.version,
          comment,
        })
      }
      :answered(label, :consent, _) => _ = last.swap_remove(label)
      :set_aside(label, _, _, reason) => if last.swap_remove(label) is some(i) {
        objections[i].set_aside = SetAside { by: entry.by, at: entry.at, reason }
      }
      :named(label, _) => if last.swap_remove(label) is some(i) {
        objections[i].set_aside = SetAside { by: entry.by, at: entry.at, reason: none }
      }
      :replaced(_, _, _, _) | :hearing(_) | :closed(_) => {}
    }
  }

  Trace { objections, last, dropped }
}
