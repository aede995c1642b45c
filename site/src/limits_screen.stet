// The village's limits, which residents read and clerks edit.
import editing { Draft }
import widgets/toasts
import ../../share/zoning { Limit, Limits }
import ../../src/account
import ../../src/limits
import ./history { LimitsHistory }
import ./shell { Shell }
import ./length_field { LengthField }

view LimitsScreen() at "/limits" in Shell {
  live current = await Server.limits.current()
  live changes = await Server.limits.history()
  live is_clerk = await Server.account.is_clerk()

  <title>"Village limits"</title>
  <hgroup>
    <h1>"Village limits"</h1>
    <p>
      "A section that's taller or closer than this needs the consent of the neighbor beside it."
    </p>
  </hgroup>
  if @is_clerk {
    <LimitsForm saved={@current}/>
  } else if @current is some(current) {
    <div class="columns">
      <YardLimit yard="Front yard" limit={current.front}/>
      <YardLimit yard="Side yards" limit={current.side}/>
      <YardLimit yard="Rear yard" limit={current.rear}/>
    </div>
  } else {
    <p class="empty">"The clerk hasn't entered the village's limits yet."</p>
  }
  <section>
    <h2>"Changes"</h2>
    if @changes.is_empty() { <p class="empty">"No change has been recorded."</p> }
    <LimitsHistory changes={@changes}/>
  </section>
}

view YardLimit(yard: Str, limit: Limit) {
  <div class="card stack">
    <h2>{yard}</h2>
    <dl class="measures">
      <div><dt>"Greatest height"</dt><dd>{limit.max_height.words()}</dd></div>
      <div><dt>"Least distance"</dt><dd>{limit.min_setback.words()}</dd></div>
    </dl>
  </div>
}

view LimitsForm(saved: Limits?) {
  var draft = Draft.of(saved)

  <form
    class="full-width"
    edits={edit @draft}
    key={1}
    on.submit={
      await Server.limits.set(form)
      toasts.show("The limits are saved.", kind: :success)
    }
  >
    <div class="columns">
      <YardFields yard="Front yard" limit={edit @draft.front}/>
      <YardFields yard="Side yards" limit={edit @draft.side}/>
      <YardFields yard="Rear yard" limit={edit @draft.rear}/>
    </div>
    <p class="muted">
      "A change applies at once to every open file. Closed files keep the limits that they were closed under."
    </p>
    <footer><button class="primary">"Save the limits"</button></footer>
  </form>
}

view YardFields(yard: Str, edit limit: Draft<Limit>) {
  <div class="card stack">
    <h2>{yard}</h2>
    <LengthField label="Greatest height" of={yard} length={edit @limit.max_height}/>
    <LengthField
      label="Least distance from the boundary"
      of={yard}
      length={edit @limit.min_setback}
    />
  </div>
}
