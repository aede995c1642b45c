// Where a neighbor sees the sections beside them that break a limit, and answers for each.
import calls
import locale
import ../../share/file { Due }
import ../../share/section { Section }
import ../../src/requests { Question }
import ./history { Story }
import ./section_card { AnswerNote, LapseNote, SectionCard }
import ./shell { Shell }

view RequestScreen(id: Text) at "/requests/{id}" in Shell {
  live request = await Server.requests.one(id)
  live file = @request.excerpt

  <title>"A fence at {@file.address}"</title>
  <hgroup>
    <h1>"A fence at {@file.address}"</h1>
    <p>"Proposed by {@file.applicant.name} · Version {@file.version}"</p>
  </hgroup>
  <div class="stack long-form">
    if not @file.reason.is_blank() { <blockquote>{@file.reason}</blockquote> }
    <p class="alert">
      match @file.closing?.outcome {
        none => "Each section below is beside you and breaks a village limit. If you consent and it's later made taller or closer, you'll be asked again."
        some(:complete) => "The clerk has marked this file complete, so your answers are final."
        some(
          :referred
        ) => "The clerk has referred this file to the village board, so it takes no more answers."
        some(:withdrawn) => "This application has been withdrawn."
      }
    </p>
    if @request.due is some(due) { <DueNotice due={due}/> }
    for section in @file.sections key section.proposal.id {
      <SectionCard section={section} terms={@request.terms} is_open={@file.closing is none}>
        if section.answer is some(answer) {
          <AnswerNote who="You" answer={answer} shape={section.proposal.shape}/>
        }
        if section.lapsed is some(lapsed) { <LapseNote who="You" lapsed={lapsed}/> }
        if @file.closing is none {
          <Answering id={id} version={@file.version} section={section}/>
        }
        <SoFar id={id} section_id={section.proposal.id}/>
      </SectionCard>
    }
  </div>
}

view DueNotice(due: Due) {
  live at = locale.date_time(due.at)

  if due.is_overdue {
    <p class="alert danger due-notice">
      "Your answer is overdue. It was due {@at}. You can still answer while the file is open, but it may now go to the village board."
    </p>
  } else {
    <p class="alert warning due-notice">
      "Your answer is due {@at}. After that, the file may go to the village board."
    </p>
  }
}

// A story is only fetched while it's open, so that a long one doesn't slow the screen.
view SoFar(id: Text, section_id: Int) {
  var is_open = false

  <details open={@is_open}>
    <summary
      on.click={
        event.prevent_default()
        @is_open = not @is_open
      }
    >
      "So far"
    </summary>
    if @is_open { <FetchedStory id={id} section_id={section_id}/> }
  </details>
}

view FetchedStory(id: Text, section_id: Int) {
  live lines = Server.requests.so_far(id, section_id)

  if @lines is some(lines) {
    <Story lines={lines}/>
  } else if @lines.failure is some(failure) {
    <p class="alert danger">{failure.message}</p>
  } else {
    <p class="muted">"Loading…"</p>
  }
}

view Answering(id: Text, version: Int, section: Section) {
  live label = section.proposal.label
  live decision = calls.deciding_on(Question {
    section_id: section.proposal.id,
    version,
    earlier: section.answer,
  })

  var is_changing = false

  if section.answer is not none and not @is_changing {
    <div>
      <button aria-label="Change your answer on {@label}" on.click={@is_changing = true}>
        "Change your answer"
      </button>
    </div>
  } else {
    <form
      class="full-width"
      on.submit={
        await Server.requests.answer(id, @decision.seen, form)
        @is_changing = false
      }
    >
      // Without the key, a reload or Back would put a tick back beside a revised fence.
      <fieldset class="verdicts" key={version}>
        <legend>"Your answer"</legend>
        <label>
          <input
            type="radio"
            name="verdict"
            value="consent"
            aria-label="I consent to {@label}"
            required
          />
          "I consent"
        </label>
        <label>
          <input type="radio" name="verdict" value="objection" aria-label="I object to {@label}"/>
          "I object"
        </label>
      </fieldset>
      <div>
        <label>
          "Comment"
          <textarea name="comment" aria-label="Comment on {@label}"></textarea>
          <small>
            "An objection needs a reason. The applicant and the clerks can read your comment. The village board may also get your name, answer and comment. An objection stays on the record even if you change your answer."
          </small>
        </label>
      </div>
      <footer>
        <button class="primary" aria-label="Send your answer on {@label}">
          "Send your answer"
        </button>
        if section.answer is not none {
          <button type="button" on.click={@is_changing = false}>"Cancel"</button>
        }
      </footer>
    </form>
  }
}
