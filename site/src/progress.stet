// Where a file stands, and whom it's waiting for.
import avatar { Avatar }
import locale
import ../../share/file { Due, FenceFile, Stage }
import ../../share/section { Resident, Terms, neighbors_with }
import ./badges { DueTime }

table next_step(stage: Stage) -> Str {
  :awaiting_limits => "The clerk has yet to enter the village's limits."
  :naming          => "The clerk has yet to name a neighbor for each section that breaks a limit."
  :asking          => "The file can be completed once these neighbors consent."
  :objected        => "An objection holds the file until that section is revised, or the neighbor changes their answer."
  :ready           => "Nothing more is needed from the neighbors. The clerk can mark the file complete."
  :ready_to_refer  => "Consent is still missing, and every answer is in or overdue. A clerk can refer the file to the board."
  :referred        => "The clerk has referred this file to the village board."
  :complete        => "The clerk has marked this file complete."
  :withdrawn       => "The applicant has withdrawn this application."
}

pub view Progress(file: FenceFile, terms: Terms, dues: [Due]) {
  live tally = file.tally(terms)

  <h2>"Where it stands"</h2>
  if @tally.needed > 0 {
    <div>
      <p>{@tally.words()}</p>
      <progress aria-label="Consents given" value={@tally.given} max={@tally.needed}></progress>
    </div>
  }
  <p class="muted">{next_step(file.stage(terms, dues))}</p>
  if file.closing is some(closing) {
    <p>"Closed {locale.date_time(closing.at)}"</p>
  } else {
    if file.is_hearing_requested {
      <p class="alert">"The applicant has asked for a hearing."</p>
    }
    <Neighbors title="Answers still owed" residents={file.owing(terms)} dues={dues}/>
    <Neighbors title="Objecting" residents={neighbors_with(:objected, file.sections, terms)}/>
  }
}

// This draws nothing if there aren't any.
pub view Neighbors(title: Str, residents: [Resident], dues: [Due] = []) {
  if residents.is_empty() { return }
  <h3>{title}</h3>
  <ul class="neighbors" aria-label={title}>
    for resident in residents {
      <li>
        <Avatar name={resident.name}/>
        <div>
          <p>{resident.name}</p>
          if dues.first_where(it => it.neighbor_id == resident.id) is some(due) {
            <DueTime at={due.at} is_overdue={due.is_overdue}/>
          }
        </div>
      </li>
    }
  </ul>
}
