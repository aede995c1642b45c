// All that has happened to a file, to one of its sections or to the limits, newest first.
import locale
import ../../share/file { Entry }
import ../../share/length { Length }
import ../../share/section { Beside }
import ../../share/story { Happening, Line }
import ../../share/zoning { Limit, LimitsChange }

fn describe(entry: Entry) -> Text {
  match entry.event {
    :filed(_) => "filed version {entry.version}"
    :named(label, beside) => describe_naming(label, beside)
    :set_aside(label, beside, objector, _) =>
      "set aside {objector.name}'s objection, and {describe_naming(label, beside)}"
    :replaced(label, beside, neighbor, _) =>
      "replaced {neighbor.name}, and {describe_naming(label, beside)}"
    :answered(label, :consent, _) => "consented to “{label}” in version {entry.version}"
    :answered(label, :objection, _) => "objected to “{label}” in version {entry.version}"
    :hearing(true) => "asked for a hearing"
    :hearing(false) => "took back the request for a hearing"
    :closed(:complete) => "marked the file complete"
    :closed(:referred) => "referred the file to the board"
    :closed(:withdrawn) => "withdrew the application"
  }
}

fn describe_naming(label: Str, beside: Beside) -> Text {
  :neighbor(resident) = beside else return "recorded that “{label}” has no neighbor"
  "named {resident.name} as the neighbor beside “{label}”"
}

pub view History(entries: [Entry]) {
  <ol class="history">
    for i, entry in entries key entries.size - i {
      <li>
        <p><strong>{entry.by}</strong>" {describe(entry)}."</p>
        <small class="muted">{locale.date_time(entry.at)}</small>
        if entry.event is :answered(_, _, comment) and not comment.is_blank() {
          <blockquote>{comment}</blockquote>
        }
        if entry.event is :set_aside(_, _, _, reason) | :replaced(_, _, _, reason) {
          <blockquote>{reason}</blockquote>
        }
        if entry.event is :filed(plan) {
          <ul>
            for proposal in plan {
              <li>
                "{proposal.label} ({proposal.side.label.lower_ascii()}): {proposal.shape.words()}"
              </li>
            }
          </ul>
        }
      </li>
    }
  </ol>
}

pub view Story(lines: [Line]) {
  <ol class="history">
    for i, line in lines key lines.size - i {
      <li>
        <p><Sentence what={line.what}/></p>
        <small class="muted">{locale.date_time(line.at)}</small>
        if line.what is :answered(_, _, comment) and not comment.is_blank() {
          <blockquote>{comment}</blockquote>
        }
      </li>
    }
  </ol>
}

view Sentence(what: Happening) {
  match what {
    :proposed(version, shape) => {
      "Version {version} proposed it at "<Figure length={shape.height}/>" tall and "
      <Figure length={shape.setback}/>" from the boundary."
    }
    :revised(version, was, shape) => {
      (has_new_height, has_new_setback) = (was.height != shape.height, was.setback != shape.setback)
      "Version {version} changed it "
      if has_new_height { <FromTo was={was.height} now={shape.height}/>" tall" }
      if has_new_height and has_new_setback { ", and " }
      if has_new_setback {
        <FromTo was={was.setback} now={shape.setback}/>" from the boundary"
      }
      "."
    }
    :named => "You were named as its neighbor."
    :answered(version, :consent, _) => "You consented to version {version}."
    :answered(version, :objection, _) => "You objected to version {version}."
  }
}

view FromTo(was: Length, now: Length) {
  "from "<Figure length={was}/>" to "<Figure length={now}/>
}

// This stays on one line, or on a phone "7 ft 6 in" could be read as "7 ft".
view Figure(length: Length) { <span class="figure">{length.words()}</span> }

pub view LimitsHistory(changes: [LimitsChange]) {
  <ol class="history">
    for i, change in changes key changes.size - i {
      verb = if change.before is none { "entered" } else { "changed" }
      <li>
        <p><strong>{change.by}</strong>" {verb} the limits."</p>
        <small class="muted">{locale.date_time(change.at)}</small>
        <ul>
          <YardChange yard="Front yard" before={change.before?.front} after={change.after.front}/>
          <YardChange yard="Side yards" before={change.before?.side} after={change.after.side}/>
          <YardChange yard="Rear yard" before={change.before?.rear} after={change.after.rear}/>
        </ul>
      </li>
    }
  </ol>
}

view YardChange(yard: Str, before: Limit?, after: Limit) {
  <FigureChange
    name="{yard}: greatest height"
    before={before?.max_height}
    after={after.max_height}
  />
  <FigureChange
    name="{yard}: least distance"
    before={before?.min_setback}
    after={after.min_setback}
  />
}

// This draws nothing if the figure stayed the same.
view FigureChange(name: Str, before: Length?, after: Length) {
  match before {
    none => <li>"{name} {after.words()}"</li>
    some(was) => if was != after { <li>"{name} from {was.words()} to {after.words()}"</li> }
  }
}
