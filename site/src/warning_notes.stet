// What a clerk is warned of on a file's screen, and again when they complete it.
import ../../src/files { FileView }

fn withdrawal_words(shown: FileView) -> Text {
  "A neighbor objected to another application that {shown.file.applicant.name} has withdrawn, at"
}

// For a confirmation, which takes only text.
pub fn warning_texts(shown: FileView) -> List<Text> {
  shown.warnings.withdrawn.map(other => "{withdrawal_words(shown)} {other.address}.")
}

pub view WarningNotes(shown: FileView) {
  if shown.warnings.withdrawn.is_empty() { return }
  <div class="stack warnings">
    for other in shown.warnings.withdrawn {
      <div class="alert warning">
        <p>"{withdrawal_words(shown)} "<a href="/files/{other.id}">{other.address}</a>"."</p>
      </div>
    }
  </div>
}
