// All that has happened to a file, newest first.
import locale
import ../../share/file { Entry }
import ../../share/section { Beside }

fn describe(entry: Entry) -> Text {
  match entry.event {
    :filed(_) => "filed version {entry.version}"
    :named(label, beside) => describe_naming(label, beside)
    :set_aside(label, beside, objector, _) =>
      "set aside {objector.name}'s objection, and {describe_naming(label, beside)}"
    :answered(label, :consent, _) => "consented to “{label}” in version {entry.version}"
    :answered(label, :objection, _) => "objected to “{label}” in version {entry.version}"
    :closed(:complete) => "marked the file complete"
    :closed(:withdrawn) => "withdrew the application"
  }
}

fn describe_naming(label: Str, beside: Beside) -> Text {
  :neighbor(resident) = beside else return "recorded that “{label}” has no neighbor"
  "named {resident.name} as the neighbor beside “{label}”"
}

pub view History(entries: [Entry]) {
  <ol class="history">
    for i, entry in entries key entries.size - i {
      <li>
        <p><strong>{entry.by}</strong>" {describe(entry)}."</p>
        <small class="muted">{locale.date_time(entry.at)}</small>
        if entry.event is :answered(_, _, comment) and not comment.is_blank() {
          <blockquote>{comment}</blockquote>
        }
        if entry.event is :set_aside(_, _, _, reason) { <blockquote>{reason}</blockquote> }
        if entry.event is :filed(plan) {
          <ul>
            for proposal in plan {
              <li>
                "{proposal.label} ({proposal.side.label.lower_ascii()}): {proposal.shape.words()}"
              </li>
            }
          </ul>
        }
      </li>
    }
  </ol>
}
