// A section's story so far, for its neighbor. A file's history also has other sections, others'
// answers and the clerks' reasons, so a line has a type of its own, with no room for a name.
import ./file { Entry }
import ./revision { is_same_section }
import ./section { Beside, Proposal, Verdict }
import ./zoning { Shape }

pub type Happening =
  | proposed(version: Int, shape: Shape)
  | revised(version: Int, was: Shape, shape: Shape)
  | named
  | answered(version: Int, verdict: Verdict, comment: Text)

pub data Line { at: Moment, what: Happening }

// The file's `history` begins at the oldest, and the result at the newest.
pub fn so_far(history: [Entry], section: Proposal, reader_id: Str) -> List<Line> {
  claim result == story_of(history, section, reader_id)

  // Nobody reads an answer that was given while someone else was beside the section.
  claim every line in result {
    if line.what is :answered(_, _, _) { is_own_answer(line, history, section.label, reader_id) }
  }

  var lines = List<Line>()

  // The section's figures in the latest plan, or none if that didn't have it.
  var shape: Shape? = none

  // An entry has only its author's name, which needn't be unique. So an answer is the reader's if
  // they were the one beside the section then.
  var is_beside = false
  for done, entry in history {
    invariant shape == last_shape(history[..done], section)
    invariant is_beside == is_last_named(history[..done], section.label, reader_id)
    invariant lines.reversed() == story_of(history[..done], section, reader_id)
    invariant every line in lines {
      if line.what is :answered(_, _, _) { is_own_answer(line, history, section.label, reader_id) }
    }

    match entry.event {
      :filed(plan) => {
        filed = plan.first_where(it => is_same_section(it, section))?.shape
        match (shape, filed) {
          (none, some(first)) =>
            lines = [Line { at: entry.at, what: :proposed(entry.version, first) }]
          (some(was), some(now)) if was != now =>
            lines.push(Line { at: entry.at, what: :revised(entry.version, was, now) })
          else => {}
        }

        shape = filed
      }
      :named(label, beside)
        | :set_aside(label, beside, _, _)
        | :replaced(label, beside, _, _) => if label == section.label {
          is_beside = beside is :neighbor(resident) and resident.id == reader_id
          if is_beside { lines.push(Line { at: entry.at, what: :named }) }
        }
      :answered(label, verdict, comment) => if label == section.label and is_beside {
        lines.push(Line { at: entry.at, what: :answered(entry.version, verdict, comment) })
      }
      :hearing(_) | :closed(_) => {}
    }
  }

  lines.reversed()
}

// ## For claims

// The line of each entry that has one, newest first, back to where the section last joined the
// plan.
pub spec fn story_of(history: [Entry], section: Proposal, reader_id: Str) -> [Line] {
  entry = history.last() else return []
  earlier = history[..history.size - 1]
  what =
    told_by(entry, earlier, section, reader_id) else return story_of(earlier, section, reader_id)
  line = Line { at: entry.at, what }
  if what is :proposed(_, _) { [line] } else { [line] + story_of(earlier, section, reader_id) }
}

spec fn told_by(entry: Entry, earlier: [Entry], section: Proposal, reader_id: Str) -> Happening? {
  match entry.event {
    :filed(plan) => {
      shape = try shape_in(plan, section)
      was = last_shape(earlier, section) else return :proposed(entry.version, shape)
      if was == shape { none } else { :revised(entry.version, was, shape) }
    }
    :answered(label, verdict, comment)
      if label == section.label and is_last_named(earlier, label, reader_id) =>
        :answered(entry.version, verdict, comment)
    _ if named_by(entry, section.label) is some(:neighbor(it)) and it.id == reader_id => :named
    else => none
  }
}

spec fn shape_in(plan: [Proposal], section: Proposal) -> Shape? {
  plan.first_where(
    it => it.id == section.id and it.label == section.label and it.side == section.side
  )?.shape
}

spec fn last_shape(history: [Entry], section: Proposal) -> Shape? {
  entry = try history.last()
  if entry.event is :filed(plan) { return shape_in(plan, section) }
  last_shape(history[..history.size - 1], section)
}

spec fn named_by(entry: Entry, label: Str) -> Beside? {
  match entry.event {
    :named(named, beside) | :set_aside(named, beside, _, _) | :replaced(named, beside, _, _)
      if named == label => beside
    else => none
  }
}

spec fn is_last_named(history: [Entry], label: Str, reader_id: Str) -> Bool {
  entry = history.last() else return false
  beside =
    named_by(entry, label) else return is_last_named(history[..history.size - 1], label, reader_id)
  beside is :neighbor(resident) and resident.id == reader_id
}

spec fn is_own_answer(line: Line, history: [Entry], label: Str, reader_id: Str) -> Bool {
  any i, entry in history {
    entry.event is :answered(answered, verdict, comment)
      and answered == label
      and line == Line { at: entry.at, what: :answered(entry.version, verdict, comment) }
      and is_last_named(history[..i], label, reader_id)
  }
}
