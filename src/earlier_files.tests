// A file as it was saved before a replacement took a reason, or a referral noted invitations.
// `State.rules` would refuse those changes now, so this builds a State by hand.
import server/backend { fake_user }
import server/private_rows { Private }
import ../share/file { Closing, Entry, FenceFile, FileEvent }
import ../share/section { Resident, Section, next_to, patio }
import ../share/zoning { village }
import ./dues { Deadline }
import ./files
import ./state { State }

test "an earlier record says nothing of replacements or invitations" {
  file = FenceFile {
    applicant: Resident { id: "ann", name: "Ann" },
    address: "12 Mill Lane",
    reason: "",
    filed_at: Moment.epoch(),
    sections: [Section { proposal: patio(96, 24), beside: next_to("cy") }],
    closing: Closing { outcome: :referred, at: Moment.epoch(), limits: village },
  }

  events: List<FileEvent> = [
    :filed([patio(96, 24)]),
    :named("Patio", next_to("bo")),
    :named("Patio", next_to("cy")),
    :closed(:referred),
  ]

  var db = State { limits: village }
  db.files.insert("1", Private("ann", file))
  db.deadlines.put(("1", "cy"), Deadline { due: Moment.epoch() })
  for i, event in events {
    entry = Entry { at: Moment.epoch(), by: "Dee", version: 1, event }
    db.history.insert(("1", "{i}"), Private("ann", entry))
  }

  record = files.record(fake_user("ann"), db, "1")
  expect record.missed.keys() == [1] and record.earlier_objections.is_empty()
  expect record.replacements.is_empty() and record.unaccepted_at_referral.is_empty()
}
