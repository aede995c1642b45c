// A whole file, for its applicant and the clerks.
import calls
import locale
import widgets/dialog
import widgets/tabs
import ../../share/file { FenceFile }
import ../../share/section { Resident, Section, Standing }
import ../../src/applications
import ../../src/files
import ./badges { StageBadge }
import ./clerk_actions { CompleteButton, NamingButton, ReferButton }
import ./history { History }
import ./lot_map { LotMap }
import ./progress { Progress }
import ./section_card { AnswerNote, LapseNote, SectionCard }
import ./shell { Shell }
import ./warning_notes { WarningNotes }

table Tab  | label: Str {
  sections | "Sections"
  history  | "History"
}

view FileScreen(id: Text, edit tab: Tab = :sections) at "/files/{id}" in Shell {
  live shown = await Server.files.one(id)
  live entries = await Server.files.history(id)
  live file = @shown.file
  live acting_as = if @file.closing is none { some(@shown.party) } else { none }

  <title>{@file.address}</title>
  <header>
    <hgroup>
      <h1>{@file.address}</h1>
      <p>
        "{identify(@file.applicant, @shown.emails)} · Version {@file.version} · Applied {locale.date_time(@file.filed_at)}"
      </p>
    </hgroup>
    <StageBadge stage={@file.stage(@shown.terms, @shown.dues)}/>
  </header>
  if not @file.reason.is_blank() { <blockquote>{@file.reason}</blockquote> }
  <WarningNotes shown={@shown}/>
  <div class="with-aside">
    <aside class="stack">
      <div class="card stack">
        <Progress file={@file} terms={@shown.terms} dues={@shown.dues}/>
        for resident in @file.owing(@shown.terms) if @shown.unaccepted_now.has(resident.id) {
          <UnacceptedNote who={identify(resident, @shown.emails)}/>
        }
        if @acting_as == :clerk {
          <CompleteButton shown={@shown}/>
          if @file.is_hearing_requested { <ReferButton shown={@shown}/> }
        }
        if @file.closing?.outcome is some(:complete | :referred) {
          <a class="button" href="/files/{id}/record">"Open the record"</a>
        }
        if @acting_as == :applicant {
          <ApplicantActions id={id} file={@file}/>
        }
      </div>
      <div class="card"><LotMap sections={@file.sections} terms={@shown.terms}/></div>
    </aside>
    <div class="stack">
      <tabs.Tabs
        id="file"
        aria-label="Parts of the file"
        items={Tab.all}
        selected={@tab}
        on.select={@tab = value}
      >
        view label(item) { {item.label} }
      </tabs.Tabs>
      <tabs.Panel id="file" class="stack">
        if @tab is :history {
          <History entries={@entries}/>
        } else {
          for i, section in @file.sections key section.proposal.id {
            <SectionCard
              section={section}
              terms={@shown.terms}
              is_open={@file.closing is none}
              number={i + 1}
            >
              <NeighborNote
                section={section}
                standing={section.standing(@shown.terms)}
                emails={@shown.emails}
              />
              if @acting_as == :clerk { <NamingButton shown={@shown} section={section}/> }
            </SectionCard>
          }
        }
      </tabs.Panel>
    </div>
  </div>
}

// The server sends addresses only to a clerk who isn't the applicant.
fn identify(resident: Resident, emails: Map<Text, Text>) -> Text {
  email = emails.get(resident.id) else return resident.name
  "{resident.name} ({email})"
}

view UnacceptedNote(who: Str) {
  <div class="alert warning unaccepted">
    <p>
      "{who} hasn't accepted their invitation, and its link lasts only a week. They can be "
      <a href="/people">"invited again"</a>" under the same name."
    </p>
  </div>
}

view NeighborNote(section: Section, standing: Standing, emails: Map<Text, Text>) {
  match (section.beside, section.answer) {
    (:unnamed, _) if standing is :within_limits => <p class="muted">
      "This needs nobody's consent."
    </p>
    (:unnamed, _) => <p class="muted">"The clerk hasn't named a neighbor here."</p>
    (:nobody, _) => <p class="muted">
      "The clerk has recorded that nobody lives beside this section."
    </p>
    (:neighbor(resident), none) => <p>
      <strong>{identify(resident, emails)}</strong>" lives beside this section."
    </p>
    (:neighbor(resident), some(answer)) => <AnswerNote
      who={identify(resident, emails)}
      answer={answer}
      shape={section.proposal.shape}
    />
  }
  if section.neighbor() is some(resident) and standing is :neighbor_disabled {
    <p class="alert warning">
      "{resident.name}'s account is disabled, so they can't answer, and no answer of theirs counts. A clerk has to change the neighbor, or enable the account."
    </p>
  }
  if section.neighbor() is some(resident) and section.lapsed is some(lapsed) {
    <LapseNote who={resident.name} lapsed={lapsed}/>
  }
}

view ApplicantActions(id: Text, file: FenceFile) {
  live decision = calls.deciding_on(file.version)

  <a class="button primary" href="/files/{id}/revise">"Try a revision"</a>
  if file.is_hearing_requested {
    <button on.click={await Server.applications.set_hearing(id, @decision.seen, false)}>
      "Take back the request"
    </button>
  } else {
    <button on.click={await Server.applications.set_hearing(id, @decision.seen, true)}>
      "Ask for a hearing"
    </button>
  }
  <small class="muted">
    "A request lets a clerk close this file and send it to the village board, if consent is still missing once every answer is in or overdue."
  </small>
  <button
    class="ghost"
    on.click={
      detail = "The file will be closed for good, and its consents won't count toward a new one."
      if await dialog.confirm(
        "Withdraw this application?",
        detail: detail,
        accept: "Withdraw",
        is_destructive: true,
      ) {
        await Server.applications.withdraw(id, @decision.seen)
      }
    }
  >
    "Withdraw the application"
  </button>
}
