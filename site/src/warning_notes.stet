// What a clerk is warned of on a file's screen, and again when they complete it.
import ../../share/objections { Objection }
import ../../src/files { FileView }

fn dropping_words(objection: Objection) -> Text {
  "{objection.by} objected to “{objection.label}”, which was then removed, renamed or moved:"
}

fn withdrawal_words(shown: FileView) -> Text {
  "A neighbor objected to another application that {shown.file.applicant.name} has withdrawn, at"
}

// Paragraphs to add to a confirmation, which takes only text. It counts them, since a long one may
// push the rest out of view.
pub fn warning_text(shown: FileView) -> Text {
  paragraphs = shown.warnings.dropped.map(it => "\n\n{dropping_words(it)} “{it.comment}”")
    + shown.warnings.withdrawn.map(it => "\n\n{withdrawal_words(shown)} {it.address}.")
  if paragraphs.is_empty() { return "" }
  "\n\nThis file has {paragraphs.size.with_noun("warning", "warnings")}.{paragraphs.join("")}"
}

pub view WarningNotes(shown: FileView) {
  if shown.warnings.dropped.is_empty() and shown.warnings.withdrawn.is_empty() { return }
  <div class="stack warnings">
    for i, objection in shown.warnings.dropped key i {
      <div class="alert warning">
        <div>
          <p>{dropping_words(objection)}</p>
          <blockquote>{objection.comment}</blockquote>
        </div>
      </div>
    }
    for other in shown.warnings.withdrawn {
      <div class="alert warning">
        <p>"{withdrawal_words(shown)} "<a href="/files/{other.id}">{other.address}</a>"."</p>
      </div>
    }
  </div>
}
