// The story that a neighbor is told of their section.
import server/scenarios { TestClient, kill, start }
import ../share/revision { Plan }
import ../share/section { Proposal, patio }
import ../share/story { Happening }
import ../share/zoning { shape_of }
import ./applications
import ./files
import ./lane { Lane, Street, application, street, street_plan }
import ./main { play }
import ./requests

with scenarios

fn Lane.story(self, reader: TestClient, section_id: Int = 1) -> List<Happening> {
  reader.send(Server.requests.so_far(@id, section_id)).map(line => copy line.what)
}

const as_filed: Happening = :proposed(1, shape_of(96, 24))

fn with_patio(proposal: Proposal) -> Plan { [proposal, street_plan()[1]] }

test "each line has the time of its own entry in the history" {
  play(() => {
    Street { lane, bo, .. } = street()
    bo.send(lane.answering(1, :objection))
    lane.revise(street_plan(patio_height: 84))
    times = lane.ann.send(Server.files.history(lane.id)).map(entry => entry.at)
    expect Set.of(times).size == 5
    expect bo.send(Server.requests.so_far(lane.id, 1)).map(line => line.at)
      == [times[0], times[1], times[3], times[4]]
  })
}

test "a complete file keeps its story, with an answer that was changed, through a restart" {
  play(() => {
    Street { lane, bo, cy, .. } = street()
    bo.send(lane.answering(1, :objection, comment: "Mind my roses"))
    bo.send(lane.answering(1, :consent, comment: ""))
    cy.send(lane.answering(2, :consent))
    lane.complete()
    kill()
    start([])
    expect lane.story(bo)
      == [:answered(1, :consent, ""), :answered(1, :objection, "Mind my roses"), :named, as_filed]
  })
}

test "a renamed section's story starts at that version" {
  play(() => {
    Street { lane, bo, dee, .. } = street()
    bo.send(lane.answering(1, :consent))
    lane.revise(with_patio(Proposal { ..patio(96, 24), label: "Terrace" }))
    expect lane.story(bo) fails e and e.kind is :not_found
    dee.send(lane.naming(1, lane.id_of("bo")))
    expect lane.story(bo) == [:named, :proposed(2, shape_of(96, 24))]
  })
}

test "only a section's neighbor gets its story, and only while it breaks a limit" {
  play(() => {
    Street { lane, bo, cy, cal, .. } = street()
    for other in [cy, cal, copy lane.ann] {
      expect lane.story(other) fails e and e.kind is :not_found
    }

    expect lane.story(bo, section_id: 2) fails e and e.kind is :not_found
    lane.revise(street_plan(patio_height: 72))
    expect lane.story(bo) fails e and e.kind is :not_found
  })
}

test "a new neighbor gets the section's revisions, and nothing of the last neighbor" {
  play(() => {
    Street { lane, bo, cy, dee, .. } = street()
    bo.send(lane.answering(1, :objection))
    lane.revise(street_plan(patio_height: 84))
    dee.send(lane.naming(1, lane.id_of("cy"), reason: "Bo has moved."))
    expect lane.story(cy) == [:named, :revised(2, shape_of(96, 24), shape_of(84, 24)), as_filed]
    expect lane.story(bo) fails e and e.kind is :not_found
  })
}

test "a story has nothing from another file with the same sections" {
  play(() => {
    Street { lane, bo, dee, .. } = street()
    other = Lane {
      ..lane,
      id: lane.ann.send(Server.applications.apply(application(street_plan()))),
    }

    dee.send(other.naming(1, lane.id_of("bo")))
    bo.send(other.answering(1, :consent, comment: ""))
    expect lane.story(bo) == [:named, as_filed]
    expect other.story(bo) == [:answered(1, :consent, ""), :named, as_filed]
  })
}
