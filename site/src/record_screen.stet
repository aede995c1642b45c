// The record of a closed file, as it's printed for the board.
import locale
import page { Window }
import ../../share/objections { Objection }
import ../../share/record { Record, Replacement }
import ../../share/section { Section }
import ../../share/zoning { Limit }
import ../../src/files
import ./shell { Shell }

view RecordScreen(id: Text) at "/files/{id}/record" in Shell {
  live record = await Server.files.record(id)
  live file = @record.file
  live outcome = if @record.closing.outcome is :referred {
    "Referred to the board"
  } else {
    "Marked complete"
  }

  <title>"Record of {@file.address}"</title>
  <div class="row">
    <button class="primary" on.click={Window.print()}>"Print"</button>
    <a class="button ghost" href="/files/{id}">"Back to the file"</a>
  </div>
  <div class="record long-form">
    <hgroup>
      <h1>{@file.address}</h1>
      <p>"Record of an application for a fence exception"</p>
    </hgroup>
    <dl aria-label="Application">
      <Fact name="Applicant">{@file.applicant.name}</Fact>
      <Fact name="Reason">
        {if @file.reason.is_blank() { "None given" } else { @file.reason }}
      </Fact>
      <Fact name="Version">"{@file.version}"</Fact>
      <Fact name="Closed">
        "{@outcome} by {@record.closed_by}, {locale.date_time(@record.closing.at)}"
      </Fact>
    </dl>
    if @record.closing.limits is some(limits) {
      <h2>"Limits that it closed under"</h2>
      <dl aria-label="Limits">
        <Fact name="Front yard">{describe(limits.front)}</Fact>
        <Fact name="Side yards">{describe(limits.side)}</Fact>
        <Fact name="Rear yard">{describe(limits.rear)}</Fact>
      </dl>
    }
    <h2>"Sections"</h2>
    for section in @file.sections key section.proposal.id {
      <SectionRecord record={@record} section={section}/>
    }
    <h2>"Earlier objections"</h2>
    if @record.earlier_objections.is_empty() { <p>"There were none."</p> }
    for i, objection in @record.earlier_objections key i {
      <ObjectionRecord objection={objection}/>
    }

    // An older file may have had some that aren't listed, so this never says that there were none.
    if not @record.replacements.is_empty() { <h2>"Neighbors who were replaced"</h2> }
    for i, replacement in @record.replacements key i {
      <ReplacementRecord replacement={replacement}/>
    }
  </div>
}

fn describe(limit: Limit) -> Text {
  "Up to {limit.max_height.words()} tall, at least {limit.min_setback.words()} from the boundary"
}

view Fact(name: Str, children: view()) { <div><dt>{name}</dt><dd>children()</dd></div> }

view SectionRecord(record: Record, section: Section) {
  live proposal = section.proposal

  <article aria-label={@proposal.label}>
    <h3>"{@proposal.label} ({@proposal.side.label.lower_ascii()})"</h3>
    <dl>
      <Fact name="Figures">{@proposal.shape.words()}</Fact>
      <Fact name="Neighbor">
        match section.beside {
          :unnamed => "Not named"
          :nobody => "Nobody"
          :neighbor(resident) => "{resident.name}"
        }
      </Fact>
      if not section.breaks(record.closing.limits) {
        <Fact name="Consent">"None needed: this is within the limits"</Fact>
      } else if section.beside is :nobody {
        <Fact name="Consent">"None needed: a clerk recorded that nobody lives beside it"</Fact>
      }
      if section.answer is some(answer) {
        verb = if answer.verdict is :consent { "Consented" } else { "Objected" }
        <Fact name="Answer">
          "{verb} to version {answer.version}, {locale.date_time(answer.at)}"
        </Fact>
        if not answer.comment.is_blank() { <Fact name="Comment">{answer.comment}</Fact> }
      }
      if record.missed.get(@proposal.id) is some(due) {
        <Fact name="Answer">
          "No answer. It was due {locale.date_time(due)}"
          if record.unaccepted_at_referral.any(id => section.is_beside(id)) {
            ". They hadn't accepted their invitation when the file was referred"
          }
        </Fact>
      }
    </dl>
  </article>
}

view ObjectionRecord(objection: Objection) {
  <article class="objection">
    <h3>"{objection.by} objected to “{objection.label}” in version {objection.version}"</h3>
    <dl>
      <Fact name="Time">{locale.date_time(objection.at)}</Fact>
      <Fact name="Comment">{objection.comment}</Fact>
      if objection.set_aside is some(set_aside) {
        <Fact name="Set aside">"By {set_aside.by}, {locale.date_time(set_aside.at)}"</Fact>
        <Fact name="Reason">{set_aside.reason else "None was recorded"}</Fact>
      }
    </dl>
  </article>
}

view ReplacementRecord(replacement: Replacement) {
  <article class="replacement">
    <h3>"{replacement.neighbor} was replaced beside “{replacement.label}”"</h3>
    <dl>
      <Fact name="Replaced">"By {replacement.by}, {locale.date_time(replacement.at)}"</Fact>
      <Fact name="Reason">{replacement.reason}</Fact>
    </dl>
  </article>
}
