// A section's story so far, for its neighbor. A file's history also has other sections, others'
// answers and the clerks' reasons, so a line has a type of its own, with no room for a name.
import ./file { Entry }
import ./revision { is_same_section }
import ./section { Proposal, Verdict }
import ./zoning { Shape }

pub type Happening =
  | proposed(version: Int, shape: Shape)
  | revised(version: Int, was: Shape, shape: Shape)
  | named
  | answered(version: Int, verdict: Verdict, comment: Text)

pub data Line { at: Moment, what: Happening }

// The file's `history` begins at the oldest, and the result at the newest.
pub fn so_far(history: [Entry], section: Proposal, reader_id: Str) -> List<Line> {
  var lines = List<Line>()

  // The section's figures in the latest plan, or none if that didn't have it.
  var shape: Shape? = none

  // An entry has only its author's name, which needn't be unique. So an answer is the reader's if
  // they were the one beside the section then.
  var is_beside = false
  for entry in history {
    match entry.event {
      :filed(plan) => {
        filed = plan.first_where(it => is_same_section(it, section))?.shape
        match (shape, filed) {
          (none, some(first)) =>
            lines = [Line { at: entry.at, what: :proposed(entry.version, first) }]
          (some(was), some(now)) if was != now =>
            lines.push(Line { at: entry.at, what: :revised(entry.version, was, now) })
          else => {}
        }

        shape = filed
      }
      :named(label, beside) | :set_aside(label, beside, _, _) => if label == section.label {
        is_beside = beside is :neighbor(resident) and resident.id == reader_id
        if is_beside { lines.push(Line { at: entry.at, what: :named }) }
      }
      :answered(label, verdict, comment) => if label == section.label and is_beside {
        lines.push(Line { at: entry.at, what: :answered(entry.version, verdict, comment) })
      }
      :hearing(_) | :closed(_) => {}
    }
  }

  lines.reversed()
}
