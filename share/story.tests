import ./file { FileEvent }
import ./section { Resident, next_to, patio }
import ./zoning { shape_of }

// Bo's lines for the patio, oldest first, each with the position of the entry whose time it has.
// Every entry is by someone called "bo", so that a name can't tell whose it is.
fn told(events: List<FileEvent>) -> List<(Int, Happening)> {
  history = List.filled_by(events.size, i => Entry {
    at: Moment.epoch() + 1ms * i,
    by: "bo",
    version: events[..i + 1].count(event => event is :filed(_)),
    event: events[i],
  })

  so_far(history, patio(96, 24), "bo").reversed().map(line => (line.at.ms(), copy line.what))
}

fn naming(name: Str) -> FileEvent { :named("Patio", next_to(name)) }

fn objecting(comment: Str) -> FileEvent { :answered("Patio", :objection, comment) }

fn setting_aside(objector: Str, successor: Str) -> FileEvent {
  :set_aside("Patio", next_to(successor), Resident { id: objector, name: objector }, "Moved.")
}

fn shed(height: Int) -> Proposal {
  Proposal { id: 2, label: "Shed", shape: shape_of(height, 24) }
}

test "a revision has a line only if it changed this section's figures" {
  expect told([
    :filed([shed(84)]),
    :filed([shed(84), patio(96, 24)]),
    :filed([patio(96, 24), shed(78)]),
    :filed([patio(84, 18)]),
    :filed([patio(96, 24)]),
  ])
    == [
      (1, :proposed(2, shape_of(96, 24))),
      (3, :revised(4, shape_of(96, 24), shape_of(84, 18))),
      (4, :revised(5, shape_of(84, 18), shape_of(96, 24))),
    ]
}

test "another section, a hearing and a closing have no line" {
  expect told([
    :filed([patio(96, 24), shed(84)]),
    naming("bo"),
    :named("Shed", next_to("bo")),
    :answered("Shed", :consent, ""),
    :named("Shed", next_to("cy")),
    objecting("Mine"),
    :hearing(true),
    :closed(:referred),
  ]) == [(0, :proposed(1, shape_of(96, 24))), (1, :named), (5, :answered(1, :objection, "Mine"))]
}

test "a section starts afresh if it was renamed, moved or removed, even if that was undone" {
  between = each(
    Proposal { ..patio(96, 24), label: "Terrace" },
    Proposal { ..patio(96, 24), side: :right },
    Proposal { ..patio(96, 24), id: 3 },
    shed(84),
  )
  expect told([
    :filed([patio(96, 24)]),
    naming("bo"),
    objecting("To the first"),
    :filed([between]),
    :named(between.label, next_to("bo")),
    :answered(between.label, :objection, "To the second"),
    :filed([patio(90, 24)]),
    naming("bo"),
  ]) == [(6, :proposed(3, shape_of(90, 24))), (7, :named)]
}

test "a neighbor who is named again has their own lines, and none of whoever came between" {
  expect told([
    :filed([patio(96, 24)]),
    :named("Patio", :nobody),
    naming("bo"),
    objecting("Mine"),
    setting_aside("bo", "cy"),
    objecting("Cy's"),
    setting_aside("cy", "bo"),
  ])
    == [
      (0, :proposed(1, shape_of(96, 24))),
      (2, :named),
      (3, :answered(1, :objection, "Mine")),
      (6, :named),
    ]
}
