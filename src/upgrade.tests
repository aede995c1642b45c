// These start the server on an answer that's owed and has no due time, as the last release left it.
import server/members
import server/saved_state
import server/scenarios { kill, start }
import ./account { signed_in }
import ./dues { reminders }
import ./lane { Lane, Street, go_to_day, street, street_limits }
import ./main { kill_and_start, scene_settings }
import ./notices { mail_from, recipients }

with scenarios

// No route leaves an answer undated, so this enables an account without going through one.
fn enable_unasked(user_id: Str) {
  with saved_state.Store = database.open(state.store_options) {
    database.change(rules.no_caller(), (_, tx) => {
      members.enable(edit tx, user_id, members.allowed_by_app(), database)
    })
  }
}

fn serve_or_enable() -> u8 {
  user_id = Env.get("ENABLE") else ""
  if user_id.is_empty() { return main.main() }
  enable_unasked(user_id) catch e { panic("couldn't enable them: {e}") }
  0
}

// Cy has consented, and Bo owes an answer. The server is then down until day 40.
fn upgraded() -> Lane {
  Street { lane, cy, .. } = street(has_limits: false)
  bo_id = lane.id_of("bo")
  lane.set_disabled("bo", true)
  lane.set_limits(street_limits)
  cy.send(lane.answering(2, :consent))

  sent = mail_from(() => {
    kill()
    start(["ENABLE={bo_id}"])
    go_to_day(40)
    start(["ENABLE="])
  })

  expect recipients(sent).is_empty()
  lane.signed_in_again()
}

test "an answer that's already owed is due 14 days after this release first starts" {
  scenarios.run(serve_or_enable, settings: scene_settings(), () => {
    lane = upgraded()
    expect lane.due_days() == [54]
    go_to_day(45)
    kill_and_start()
    expect lane.due_days() == [54] and reminders(46, 54) == [("bo", 51)]

    lane.applicant.send(lane.requesting_hearing())
    expect lane.stage() == :ready_to_refer
    behind = lane.referring()
    signed_in("bo").send(lane.answering(1, :objection))
    expect lane.clerk.send(behind) fails e and e.code == "changed_elsewhere"
    lane.clerk.send(lane.referring())
  })
}
