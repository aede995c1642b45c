// What became of each objection in a file's history. A closed file's record and an open file's
// warnings both come from this.
import ./file { Entry, FenceFile }
import ./revision { is_same_section }
import ./section { Comment, Proposal }

// `by` is a name. `reason` is none if the objector was replaced before that took one.
pub data SetAside { by: Text, at: Moment, reason: Comment? }

pub data Objection {
  label: Text,
  by: Text,
  at: Moment,
  version: Int,
  comment: Comment,
  set_aside: SetAside? = none,
}

// Every objection in the file's `history` that doesn't still stand. Both lists begin at the oldest.
pub fn earlier(file: FenceFile, history: [Entry]) -> List<Objection> {
  traced = trace(history)
  standing = file.sections
    .filter(section => section.answer?.verdict == :objection)
    .filter_map(section => copy traced.last.get(section.proposal.label))
  var objections = copy traced.objections
  for i in reverse standing.sorted() { _ = objections.remove(i) }
  objections
}

// Each objection that was a section's last answer when it was removed, renamed or moved, in the
// order that they left the plan. The `history` begins at the oldest.
pub fn dropped(history: [Entry]) -> List<Objection> { trace(history).dropped }

data Trace {
  objections: List<Objection>,
  // By label, the position of the objection that's each section's last answer.
  last: Map<Text, Int>,
  dropped: List<Objection>,
}

fn trace(history: [Entry]) -> Trace {
  var objections = List<Objection>(), last = Map<Text, Int>(), left = List<Objection>()
  var plan = List<Proposal>()
  for entry in history {
    match entry.event {
      :filed(revised) => {
        for was in plan {
          if revised.any(it => is_same_section(was, it)) { continue }
          if last.swap_remove(was.label) is some(i) { left.push(objections[i]) }
        }

        plan = revised
      }
      :answered(label, :objection, comment) => {
        last[label] = objections.size
        objections.push(Objection {
          label,
          by: entry.by,
          at: entry.at,
          version: entry.version,
          comment,
        })
      }
      :answered(label, :consent, _) => _ = last.swap_remove(label)
      :set_aside(label, _, _, reason) => if last.swap_remove(label) is some(i) {
        objections[i].set_aside = SetAside { by: entry.by, at: entry.at, reason }
      }

      // Only old data has a naming that follows an objection. Replacing an objector was saved that
      // way until it took a reason, and is now saved as `:set_aside`.
      :named(label, _) => if last.swap_remove(label) is some(i) {
        objections[i].set_aside = SetAside { by: entry.by, at: entry.at, reason: none }
      }
      :replaced(_, _, _, _) | :hearing(_) | :closed(_) => {}
    }
  }

  Trace { objections, last, dropped: left }
}
