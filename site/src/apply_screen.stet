// Where a homeowner applies.
import drafts
import editing { Draft }
import router
import ../../share/section { Section, Terms }
import ../../src/applications { Application }
import ../../src/limits
import ./layout { Field }
import ./plan_fields { PlanFields }
import ./shell { Shell }

view ApplyScreen() at "/apply" in Shell {
  live current_limits = await Server.limits.current()
  var draft = Draft<Application>.blank().preset((edit new) => new.plan.add().id.set(1))

  <title>"Apply for an exception"</title>
  <hgroup>
    <h1>"Apply for an exception"</h1>
    <p>"Start a new section wherever the height, the distance or the neighbor changes."</p>
  </hgroup>
  <form
    class="long-form"
    edits={edit @draft}
    key={1}
    on.submit={
      id = await Server.applications.apply(form)
      router.push("/files/{id}")
    }
  >
    <drafts.Autosave name="application"/>
    <div class="card stack">
      <Field
        label="Address of the property"
        autocomplete="street-address"
        value={edit @draft.address}
        required
      />
      <label>
        "Why do you want this fence?"
        <textarea value={edit @draft.reason}></textarea>
      </label>
      <small class="muted">
        "The neighbors who are asked will read these, and they can't be changed later."
      </small>
    </div>
    <PlanFields plan={edit @draft.plan} limits={@current_limits}>
      view note(proposal) {
        match (Section { proposal }).standing(Terms { limits: @current_limits, disabled: [] }) {
          :awaiting_limits => <p class="alert">
            "This will be checked once the clerk enters the limits."
          </p>
          :within_limits => <p class="alert success">"This is within the limits."</p>
          else => <p class="alert warning">"This needs the consent of the neighbor beside it."</p>
        }
      }
    </PlanFields>
    <footer><button class="primary">"File the application"</button></footer>
  </form>
}
