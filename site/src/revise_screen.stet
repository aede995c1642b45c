// Where an applicant tries a revision, and sees who would need asking again before they file it.
import drafts
import editing { Draft }
import router
import ../../share/revision { Effect, affected, effect_of, plan_of, predecessor }
import ../../share/section { Proposal, Resident, Section, Terms }
import ../../src/applications
import ../../src/files { FileView }
import ./plan_fields { PlanFields }
import ./progress { Neighbors }
import ./shell { Shell }

view ReviseScreen(id: Text) at "/files/{id}/revise" in Shell {
  live shown = await Server.files.one(id)

  <title>"Try a revision"</title>
  <hgroup>
    <h1>"Try a revision"</h1>
    <p>"{@shown.file.address} · Nobody else sees this until you file it."</p>
  </hgroup>
  if @shown.party is :applicant and @shown.file.closing is none {
    <RevisionForm shown={@shown}/>
  } else {
    <p>"Only its applicant can revise a file, and only while it's open."</p>
    <a href="/files/{id}">"Back to the file"</a>
  }
}

view RevisionForm(shown: FileView) {
  live filed = shown.file.sections
  var draft = Draft.of(plan_of(shown.file.sections))

  <form
    class="with-aside full-width"
    edits={edit @draft}
    key={shown.id}
    on.submit={
      await Server.applications.revise(shown.id, form)
      router.push("/files/{shown.id}")
    }
  >
    <div class="stack">
      <drafts.Autosave name="revision"/>
      if @draft.value() is some(plan) {
        <ShortForecast filed={@filed} plan={plan} terms={shown.terms}/>
      } else {
        <p class="alert short-forecast">"Fill in every section to see who would be asked."</p>
      }
      <PlanFields plan={edit @draft} limits={shown.terms.limits} filed={@filed}>
        view note(proposal) {
          <EffectNote filed={@filed} proposal={proposal} terms={shown.terms}/>
        }
      </PlanFields>
    </div>
    <aside class="card stack pinned">
      <h2>"If you file this"</h2>
      if @draft.value() is some(plan) {
        <Forecast filed={@filed} plan={plan} terms={shown.terms}/>
      } else {
        <p class="muted">"Fill in every section to see who would be asked."</p>
      }
      if shown.file.is_hearing_requested {
        <p class="alert warning">"Your request for a hearing would be canceled."</p>
      }
      <button class="primary">"File as version {shown.file.version + 1}"</button>
      <button
        type="button"
        class="ghost"
        on.click={
          form.reset()
          router.push("/files/{shown.id}")
        }
      >
        "Discard"
      </button>
    </aside>
  </form>
}

view Forecast(filed: [Section], plan: [Proposal], terms: Terms) {
  live asked_again = affected(:asked_again, filed, plan, terms)
  live unnamed = plan.count(proposal => effect_of(filed, proposal, terms) is :needs_neighbor)

  if @asked_again.is_empty() and @unnamed == 0 { <p>"Nobody would need asking again."</p> }
  <Neighbors title="Would need asking again" residents={@asked_again}/>
  <Neighbors title="Would be newly asked" residents={affected(:newly_asked, filed, plan, terms)}/>
  <Neighbors
    title="Would still owe an answer"
    residents={affected(:still_owed, filed, plan, terms)}
  />
  <Neighbors
    title="Objection would stand"
    residents={affected(:objection_stands, filed, plan, terms)}
  />
  <Neighbors
    title="Consent would survive"
    residents={affected(:consent_survives, filed, plan, terms)}
  />
  if @unnamed > 0 {
    <p>"{@unnamed.with_noun("section", "sections")} would need a neighbor named and asked."</p>
  }
}

// On a phone the forecast comes after all the sections, so this stays in view above them.
view ShortForecast(filed: [Section], plan: [Proposal], terms: Terms) {
  live asked_again = names(affected(:asked_again, filed, plan, terms))
  live newly_asked = names(affected(:newly_asked, filed, plan, terms))
  live unnamed = plan.count(proposal => effect_of(filed, proposal, terms) is :needs_neighbor)
  live asks_nobody = @asked_again.is_empty() and @newly_asked.is_empty() and @unnamed == 0

  <div class="alert short-forecast" class.warning={not @asks_nobody}>
    if @asks_nobody { <p>"Nobody would need asking again."</p> }
    if not @asked_again.is_empty() {
      <p>"Would need asking again: " <strong>{@asked_again}</strong></p>
    }
    if not @newly_asked.is_empty() {
      <p>"Would be newly asked: " <strong>{@newly_asked}</strong></p>
    }
    if @unnamed > 0 {
      <p>"{@unnamed.with_noun("section", "sections")} would need a neighbor."</p>
    }
  </div>
}

fn names(residents: [Resident]) -> Text { residents.map(resident => copy resident.name).join(", ") }

view EffectNote(filed: [Section], proposal: Proposal, terms: Terms) {
  live earlier = predecessor(filed, proposal)
  live effect = effect_of(filed, proposal, terms)

  <p
    class="alert effect"
    class.success={@effect is :consent_survives | :nobody_to_ask}
    class.warning={@effect is :asked_again | :newly_asked | :needs_neighbor}
    class.danger={@effect is :objection_stands}
  >
    {describe(@effect, @earlier?.neighbor()?.name else "")}
  </p>
  if @earlier is none and filed.any(section => section.proposal.id == proposal.id) {
    <small class="muted">
      "A section that's renamed or moved counts as new, and loses its neighbor and their answer."
    </small>
  }
}

fn describe(effect: Effect, neighbor: Str) -> Text {
  match effect {
    :unchecked => "This will be checked once the clerk enters the limits."
    :nobody_to_ask => "This would need no consent."
    :needs_neighbor => "The clerk would have to name a neighbor to ask."
    :asked_again => "{neighbor} would need asking again."
    :newly_asked => "{neighbor} would now need asking."
    :still_owed => "{neighbor} would still owe an answer."
    :consent_survives => "{neighbor}'s consent would survive."
    :objection_stands => "{neighbor}'s objection stands unless this section changes."
  }
}
