import ./file { FileEvent }
import ./section { Resident, Section, answered, next_to, patio }

fn objecting(comment: Str) -> FileEvent { :answered("Patio", :objection, comment) }

// The comment of each earlier objection and how it was set aside, if the patio ends as `section`.
fn earlier_after(section: Section, events: List<FileEvent>) -> List<(Text, SetAside?)> {
  file = FenceFile {
    applicant: Resident { id: "ann", name: "Ann" },
    address: "12 Mill Lane",
    reason: "",
    filed_at: Moment.epoch(),
    sections: [section],
  }

  opening: List<FileEvent> = [:filed([patio(96, 24)]), :named("Patio", next_to("bo"))]
  history =
    (opening + events).map(event => Entry { at: Moment.epoch(), by: "Cal", version: 1, event })
  earlier(file, history).map(it => (Text(it.comment), it.set_aside))
}

fn unanswered() -> Section { Section { proposal: patio(90, 24), beside: next_to("cy") } }

fn by_cal(reason: Comment?) -> SetAside? { SetAside { by: "Cal", at: Moment.epoch(), reason } }

test "an objection that still stands isn't an earlier one, but one that it replaced is" {
  standing = answered(patio(96, 24), :objection)
  expect earlier_after(standing, [objecting("A")]).is_empty()
  expect earlier_after(standing, [objecting("A"), objecting("B")]) == [("A", none)]
}

test "an objection that a revision ended is an earlier one, and can then be set aside" {
  lowered: List<FileEvent> = [objecting("A"), objecting("B"), :filed([patio(90, 24)])]
  expect earlier_after(unanswered(), lowered) == [("A", none), ("B", none)]
  setting_aside =
    FileEvent.set_aside("Patio", next_to("cy"), Resident { id: "bo", name: "Bo" }, "Moved.")
  expect earlier_after(unanswered(), lowered + [setting_aside])
    == [("A", none), ("B", by_cal("Moved."))]
}

test "in an old file, replacing an objector set their objection aside with no reason" {
  expect earlier_after(unanswered(), [objecting("A"), :named("Patio", next_to("cy"))])
    == [("A", by_cal(none))]
}

test "a naming sets nothing aside once the objection is taken back, or its section has moved" {
  ending = each<FileEvent>(
    :answered("Patio", :consent, ""),
    :filed([Proposal { ..patio(96, 24), side: :right }]),
    :filed([Proposal { ..patio(96, 24), id: 2 }]),
  )
  expect earlier_after(unanswered(), [objecting("A"), ending, :named("Patio", next_to("cy"))])
    == [("A", none)]
}
