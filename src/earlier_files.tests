// Files as they were saved before a replacement took a reason, or a referral noted invitations.
// `State.rules` would refuse such rows now, so these build a State by hand.
import server/backend { fake_user }
import server/private_rows { Private }
import ../share/file { Closing, Entry, FenceFile, FileEvent, Outcome }
import ../share/section { Resident, Section, answered, next_to, patio }
import ../share/zoning { village }
import ./dues { Deadline }
import ./files
import ./state { State }
import ./warnings

fn anns_file(section: Section, outcome: Outcome?) -> FenceFile {
  FenceFile {
    applicant: Resident { id: "ann", name: "Ann" },
    address: "12 Mill Lane",
    reason: "",
    filed_at: Moment.epoch(),
    sections: [section],
    closing: outcome.map(it => Closing { outcome: it, at: Moment.epoch(), limits: village }),
  }
}

fn add(edit db: State, id: Str, file: FenceFile, events: List<FileEvent>) {
  db.files.insert(id, Private("ann", file))
  opening: List<FileEvent> = [:filed([patio(96, 24)]), :named("Patio", next_to("bo"))]
  for i, event in opening + events {
    entry = Entry { at: Moment.epoch(), by: "Dee", version: 1, event }
    db.history.insert((id, "{i}"), Private("ann", entry))
  }
}

test "an earlier record gains nothing, and an earlier withdrawal is warned of" {
  var db = State { limits: village }
  unanswered = Section { proposal: patio(96, 24), beside: next_to("cy") }
  referral: List<FileEvent> = [:named("Patio", next_to("cy")), :hearing(true), :closed(:referred)]
  add(edit db, "1", anns_file(unanswered, :referred), referral)
  db.deadlines.put(("1", "cy"), Deadline { due: Moment.epoch() })
  withdrawal: List<FileEvent> = [:answered("Patio", :objection, "No"), :closed(:withdrawn)]
  add(edit db, "2", anns_file(answered(patio(96, 24), :objection), :withdrawn), withdrawal)
  third = anns_file(Section { ..unanswered, beside: next_to("bo") }, none)
  add(edit db, "3", third, [])

  record = files.record(fake_user("ann"), db, "1")
  expect record.missed.keys() == [1] and record.earlier_objections.is_empty()
  expect record.replacements.is_empty() and record.unaccepted.is_empty()
  expect warnings.of(db, fake_user("ann"), "3", third, :clerk).withdrawn.map(it => copy it.id)
    == ["2"]
}
