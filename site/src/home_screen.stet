// The first screen: what the neighbors are asking of this resident, and their own applications.
import icons { Icon }
import ../../src/account
import ../../src/files { Summary }
import ../../src/limits
import ../../src/requests { ConsentRequest }
import ./badges { DueTime, StageBadge }
import ./shell { Shell }

view HomeScreen() at "/" in Shell {
  live name = await Server.account.my_name()
  live is_clerk = await Server.account.is_clerk()
  live asked = await Server.requests.mine()
  live own = await Server.files.mine()

  <header>
    <h1>"Hello, {@name}"</h1>
    <a class="button primary" href="/apply"><Icon name={icons.plus}/>"Apply for an exception"</a>
  </header>
  if @is_clerk { <ClerksWork/> }
  <div class="columns">
    <section>
      <h2>"Fences next to you"</h2>
      if @asked.is_empty() {
        <p class="empty">"If a neighbor needs your consent for a fence, it will show here."</p>
      }
      <ul class="tiles" aria-label="Fences next to you">
        for request in @asked.sorted_by(it => answers_owed(it) == 0) {
          <RequestTile request={request}/>
        }
      </ul>
    </section>
    <section>
      <h2>"Your applications"</h2>
      if @own.is_empty() { <p class="empty">"You haven't applied for an exception."</p> }
      <ul class="tiles" aria-label="Your applications">
        for summary in @own { <ApplicationTile summary={summary}/> }
      </ul>
    </section>
  </div>
}

view ClerksWork() {
  live current_limits = Server.limits.current()
  live docket = Server.files.docket()
  live waiting = @docket?.count(row => row.stage is :ready | :ready_to_refer | :naming) else 0

  if @current_limits is some(none) {
    <p class="alert warning">
      <a href="/limits">"Enter the village's limits, so that applications can be checked."</a>
    </p>
  } else if @waiting > 0 {
    <p class="alert warning">
      <a href="/docket">"{@waiting.with_noun("file needs", "files need")} a clerk."</a>
    </p>
  }
}

fn answers_owed(request: ConsentRequest) -> Int {
  if request.excerpt.closing is not none { return 0 }
  request.excerpt.sections.count(section => section.answer is none)
}

view RequestTile(request: ConsentRequest) {
  (file, owed) = (request.excerpt, answers_owed(request))

  <li>
    <a class="card" href="/requests/{request.id}">
      <div>
        <strong>{file.address}</strong>
        <small>"From {file.applicant.name}"</small>
        if request.due is some(due) { <DueTime at={due.at} is_overdue={due.is_overdue}/> }
      </div>
      if file.closing is not none {
        <StageBadge stage={file.stage(request.terms, [])}/>
      } else if owed > 0 {
        <span class="badge warning">"{owed.with_noun("answer", "answers")} needed"</span>
      } else {
        <span class="badge">"Answered"</span>
      }
    </a>
  </li>
}

view ApplicationTile(summary: Summary) {
  <li>
    <a class="card" href="/files/{summary.id}">
      <div>
        <strong>{summary.address}</strong>
        if summary.tally.needed > 0 { <small>{summary.tally.words()}</small> }
        if summary.due_at is some(at) { <DueTime at={at} is_overdue={summary.is_overdue}/> }
      </div>
      <StageBadge stage={summary.stage}/>
    </a>
  </li>
}
