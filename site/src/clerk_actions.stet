// What a clerk can do on a file's screen.
import calls
import text_search
import widgets/combobox
import widgets/dialog
import ../../share/section { Section }
import ../../src/clerk { Case, Review }
import ../../src/files { FileView }
import ../../src/people { Person }
import ./warning_notes { warning_text }

pub view CompleteButton(shown: FileView) {
  live file = shown.file
  live decision = calls.deciding_on(Review {
    version: @file.version,
    sections: @file.sections,
    limits: shown.terms.limits,
  })

  if shown.terms.limits is none { <a class="button" href="/limits">"Enter the limits"</a> }
  if shown.has_set_aside {
    <p class="alert warning">
      "You set aside an objection on this file, so another clerk must complete or refer it."
    </p>
  }
  <button
    class="primary"
    disabled={shown.has_set_aside or @file.stage(shown.terms, shown.dues) is not :ready}
    on.click={
      detail = "After this, neither the plan nor any answer can be changed.{warning_text(shown)}"
      if await dialog.confirm("Mark this file complete?", detail: detail, accept: "Mark complete") {
        await Server.clerk.complete(shown.id, @decision.seen)
      }
    }
  >
    "Mark the file complete"
  </button>
}

pub view ReferButton(shown: FileView) {
  live decision = calls.deciding_on(Case { changes: shown.changes, limits: shown.terms.limits })

  <button
    class="primary"
    disabled={
      shown.has_set_aside or shown.file.stage(shown.terms, shown.dues) is not :ready_to_refer
    }
    on.click={
      detail = "This closes the file. After that, neither the plan nor any answer can be changed."
      if await dialog.confirm("Refer this file to the board?", detail: detail, accept: "Refer") {
        await Server.clerk.refer(shown.id, @decision.seen)
      }
    }
  >
    "Refer to the board"
  </button>
}

pub view NamingButton(shown: FileView, section: Section) {
  live words = if section.beside is :unnamed { "Name the neighbor" } else { "Change the neighbor" }
  var is_open = false

  <div>
    <button
      class="small"
      aria-label="{@words} beside {section.proposal.label}"
      on.click={@is_open = true}
    >
      {@words}
    </button>
  </div>
  if @is_open {
    <NamingDialog shown={shown} section={section} on.close={@is_open = false}/>
  }
}

view NamingDialog(shown: FileView, section: Section, on.close) {
  live everyone = Server.people.list()
  live decision = calls.deciding_on(section)
  var search = ""

  <dialog.Dialog aria-label="Name the neighbor" on.close={on.close()}>
    <form
      on.submit={
        await Server.clerk.name_neighbor(shown.id, @decision.seen, form)
        await on.close()
      }
    >
      <h2>"Who lives beside “{section.proposal.label}”?"</h2>
      <p class="muted">"{section.proposal.side.label} of {shown.file.address}"</p>
      if section.objector() is some(objector) {
        <p class="alert warning">
          "{objector.name} has objected. A change sets that aside, and another clerk must then complete or refer the file."
        </p>
      } else if section.answer is not none and section.neighbor() is some(resident) {
        <p class="alert warning">"{resident.name} has answered. A change drops that answer."</p>
      }
      <combobox.SearchableSelect
        name="neighbor_id"
        aria-label="Neighbor"
        placeholder="Search by name or email"
        options={@everyone.map(found => candidates(found, shown.file.applicant.id, @search))}
        on.search={@search = value}
        required
      />
      <p class="muted">"If they aren't listed, " <a href="/people">"invite them"</a> " first."</p>
      if section.beside is :neighbor(replaced) {
        <div>
          <label>
            "Reason"
            <textarea name="reason" aria-label="Reason"></textarea>
            <small>
              "Replacing {replaced.name} needs a reason. It goes in the file's history, which the applicant and the clerks can read. The village board may also get it, in the record."
            </small>
          </label>
        </div>
      }
      <footer>
        <button class="primary">"Name them"</button>
        <button
          type="button"
          on.click={
            await Server.clerk.name_neighbor(shown.id, @decision.seen, none, form)
            await on.close()
          }
        >
          "Nobody lives there"
        </button>
        <button type="button" class="ghost" on.click={on.close()}>"Cancel"</button>
      </footer>
    </form>
  </dialog.Dialog>
}

fn candidates(everyone: [Person], applicant_id: Str, search: Str) -> List<combobox.Option> {
  everyone
    .filter(person => person.id != applicant_id and not person.is_disabled)
    .map(person => combobox.Option { value: person.id, label: "{person.name} ({person.email})" })
    .filter(option => text_search.contains(option.label, search))
}
