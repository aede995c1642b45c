import ./section { Verdict, answered, next_to, patio }

// Bo answers about a fence that's 96 inches tall and 12 from the boundary. This returns what's left
// of that after each (height, setback) has been filed in turn.
fn left_of(verdict: Verdict, revisions: [(Int, Int)]) -> Verdict? {
  var sections: List<Section> = [answered(patio(96, 12), verdict)]
  for (height, setback) in revisions { sections = revise(sections, [patio(height, setback)]) }
  expect sections[0].beside == next_to("bo")
  sections[0].answer?.verdict
}

test "a consent survives if the section gets no taller and no closer" {
  expect left_of(:consent, [(each(95, 96), each(12, 13))]) == :consent
}

test "an inch taller or closer ends a consent, however much the other measure improves" {
  expect left_of(:consent, [each((97, 12), (96, 11), (97, 60), (80, 11))]) is none
}

test "a consent that has lapsed doesn't come back" {
  expect left_of(:consent, [(97, 12), (96, 12)]) is none
}

test "each revision is measured from the one before" {
  expect left_of(:consent, [(90, 12), (84, 12)]) == :consent
  expect left_of(:consent, [(84, 12), (90, 12)]) is none
}

test "an objection stands until its section changes" {
  expect left_of(:objection, [(96, 12)]) == :objection
  expect left_of(:objection, [each((95, 12), (97, 12), (96, 13))]) is none
}

test "a consent can't be taken to another place" {
  same = patio(96, 12)
  other = each(
    Proposal { ..same, id: 2 },
    Proposal { ..same, side: :right },
    Proposal { ..same, label: "Shed" },
  )
  expect revise([answered(same, :consent)], [copy other]) == [Section { proposal: other }]
}

test "answers follow their sections when another is removed" {
  shed = answered(Proposal { ..patio(96, 12), id: 2, label: "Shed" }, :objection)
  expect revise([answered(patio(96, 12), :consent), copy shed], [shed.proposal]) == [shed]
}
