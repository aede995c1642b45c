// Data that only an earlier release could have saved. No route can make it now, so these tests do
// that by hand.
import server/backend { fake_user }
import server/members
import server/private_rows { Private }
import server/saved_state
import server/scenarios { kill, start }
import ../share/file { Closing, Entry, FenceFile, FileEvent }
import ../share/section { Resident, Section, next_to, patio }
import ../share/zoning { village }
import ./account { signed_in }
import ./dues { Deadline, reminders }
import ./files
import ./lane { Lane, Street, go_to_day, street, street_limits }
import ./main { kill_and_start, scene_settings }
import ./notices { mail_from, recipients }
import ./state { State }

// ## From before there were due times

// No route leaves an answer undated, so this enables an account without going through one.
fn enable_unasked(user_id: Str) {
  with saved_state.Store = database.open(state.store_options) {
    database.change(rules.no_caller(), (_, tx) => {
      members.enable(edit tx, user_id, members.allowed_by_app(), database)
    })
  }
}

fn serve_or_enable() -> u8 {
  user_id = Env.get("ENABLE") else ""
  if user_id.is_empty() { return main.main() }
  enable_unasked(user_id) catch e { panic("couldn't enable them: {e}") }
  0
}

// Cy has consented, and Bo owes an answer. The server is then down until day 40.
fn with_undated_answer() -> Lane {
  Street { lane, cy, .. } = street(has_limits: false)
  bo_id = lane.id_of("bo")
  lane.set_disabled("bo", true)
  lane.set_limits(street_limits)
  cy.send(lane.answering(2, :consent))

  sent = mail_from(() => {
    kill()
    start(["ENABLE={bo_id}"])
    go_to_day(40)
    start(["ENABLE="])
  })

  expect recipients(sent).is_empty()
  lane.signed_in_again()
}

test "an owed answer that has no due time is due 14 days after the next start" with scenarios {
  scenarios.run(serve_or_enable, settings: scene_settings(), () => {
    lane = with_undated_answer()
    expect lane.due_days() == [54]
    go_to_day(45)
    kill_and_start()
    expect lane.due_days() == [54] and reminders(46, 54) == [("bo", 51)]

    lane.applicant.send(lane.requesting_hearing())
    expect lane.stage() == :ready_to_refer
    behind = lane.referring()
    signed_in("bo").send(lane.answering(1, :objection))
    expect lane.clerk.send(behind) fails e and e.code == "changed_elsewhere"
    lane.clerk.send(lane.referring())
  })
}

// ## From before a replacement took a reason, or a referral noted invitations

test "an earlier record says nothing of replacements or invitations" {
  file = FenceFile {
    applicant: Resident { id: "ann", name: "Ann" },
    address: "12 Mill Lane",
    reason: "",
    filed_at: Moment.epoch(),
    sections: [Section { proposal: patio(96, 24), beside: next_to("cy") }],
    closing: Closing { outcome: :referred, at: Moment.epoch(), limits: village },
  }

  events: List<FileEvent> = [
    :filed([patio(96, 24)]),
    :named("Patio", next_to("bo")),
    :named("Patio", next_to("cy")),
    :closed(:referred),
  ]

  var db = State { limits: village }
  db.files.insert("1", Private("ann", file))
  db.deadlines.put(("1", "cy"), Deadline { due: Moment.epoch() })
  for i, event in events {
    entry = Entry { at: Moment.epoch(), by: "Dee", version: 1, event }
    db.history.insert(("1", "{i}"), Private("ann", entry))
  }

  record = files.record(fake_user("ann"), db, "1")
  expect record.missed.keys() == [1] and record.earlier_objections.is_empty()
  expect record.replacements.is_empty() and record.unaccepted_at_referral.is_empty()
}
