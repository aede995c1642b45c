// The story that a neighbor is told of their section.
import test_tabs { BrowserTab, css }
import server/scenarios { TestClient, becomes_true }
import ../share/revision { Plan }
import ../share/section { Proposal, patio }
import ../share/story { Happening }
import ../share/zoning { shape_of }
import ./files
import ./lane { Lane, Street, go_to_day, street, street_plan }
import ./main { kill_and_start, play }
import ./notices { mail_from }
import ./requests

with scenarios

fn Lane.story(self, reader: TestClient, section_id: Int = 1) -> List<Happening> {
  reader.send(Server.requests.so_far(@id, section_id)).map(line => copy line.what)
}

const as_filed: Happening = :proposed(1, shape_of(96, 24))

fn with_patio(proposal: Proposal) -> Plan { [proposal, street_plan()[1]] }

test "each line has the time of its own entry in the history" {
  play(() => {
    Street { lane, bo, .. } = street()
    bo.send(lane.answering(1, :objection))
    lane.revise(street_plan(patio_height: 84))
    times = lane.applicant.send(Server.files.history(lane.id)).map(entry => entry.at)
    expect Set.of(times).size == 5
    expect bo.send(Server.requests.so_far(lane.id, 1)).map(line => line.at)
      == [times[0], times[1], times[3], times[4]]
  })
}

test "a complete file keeps its story, with an answer that was changed, through a restart" {
  play(() => {
    Street { lane, bo, cy, .. } = street()
    bo.send(lane.answering(1, :objection, comment: "Mind my roses"))
    bo.send(lane.answering(1, :consent, comment: ""))
    cy.send(lane.answering(2, :consent))
    lane.complete()
    kill_and_start()
    expect lane.story(bo)
      == [:answered(1, :consent, ""), :answered(1, :objection, "Mind my roses"), :named, as_filed]
  })
}

test "a renamed section's story starts at that version" {
  play(() => {
    Street { lane, bo, dee, .. } = street()
    bo.send(lane.answering(1, :consent))
    lane.revise(with_patio(Proposal { ..patio(96, 24), label: "Terrace" }))
    expect lane.story(bo) fails e and e.kind is :not_found
    dee.send(lane.naming(1, lane.id_of("bo")))
    expect lane.story(bo) == [:named, :proposed(2, shape_of(96, 24))]
  })
}

test "only a section's neighbor gets its story, and only while it breaks a limit" {
  play(() => {
    Street { lane, bo, cy, cal, .. } = street()
    for other in [cy, cal, copy lane.applicant] {
      expect lane.story(other) fails e and e.kind is :not_found
    }

    expect lane.story(bo, section_id: 2) fails e and e.kind is :not_found
    lane.revise(street_plan(patio_height: 72))
    expect lane.story(bo) fails e and e.kind is :not_found
  })
}

test "a new neighbor gets the section's revisions, and nothing of the last neighbor" {
  play(() => {
    Street { lane, bo, cy, dee, .. } = street()
    bo.send(lane.answering(1, :objection))
    lane.revise(street_plan(patio_height: 84))
    dee.send(lane.naming(1, lane.id_of("cy"), reason: "Bo has moved."))
    expect lane.story(cy) == [:named, :revised(2, shape_of(96, 24), shape_of(84, 24)), as_filed]
    expect lane.story(bo) fails e and e.kind is :not_found
  })
}

test "a story has nothing from another file with the same sections" {
  play(() => {
    Street { lane, bo, dee, .. } = street()
    other = lane.applied_again()
    dee.send(other.naming(1, lane.id_of("bo")))
    bo.send(other.answering(1, :consent, comment: ""))
    expect lane.story(bo) == [:named, as_filed]
    expect other.story(bo) == [:answered(1, :consent, ""), :named, as_filed]
  })
}

// ## The screen

fn Lane.open_story(self, reader: TestClient) -> BrowserTab {
  tab = reader.open_tab("/requests/{@id}")
  tab.click(css("[aria-label=Patio] summary", text: "So far"))
  tab
}

fn lines(tab: BrowserTab) -> List<Text> { tab.texts(css("details li p")) }

const first_lines: List<Text> = [
  "You were named as its neighbor.",
  "Version 1 proposed it at 8 ft tall and 2 ft from the boundary.",
]

test "a list is folded until it's opened, and reading it changes nothing" with test_tabs {
  play(() => {
    Street { lane, bo, .. } = street()
    go_to_day(1)
    before = lane.applicant.send(Server.files.one(lane.id))
    tab = bo.open_tab("/requests/{lane.id}")
    expect lines(tab).is_empty()
    expect mail_from(() => tab.click("So far")).outgoing_calls("MAIL").is_empty()
    expect lines(tab) == first_lines

    times = lane.applicant.open_tab("/files/{lane.id}?tab=history").texts(css(".history small"))
    expect times.size == 3 and tab.texts(css("details li small")) == times[1..]
    expect lane.applicant.send(Server.files.one(lane.id)) == before and lane.due_days() == [14, 14]
    tab.click("So far")
    expect lines(tab).is_empty()
  })
}

test "a neighbor who is asked a third time sees each revision and answer" with test_tabs {
  play(() => {
    Street { lane, bo, .. } = street()
    go_to_day(1)
    bo.send(lane.answering(1, :objection, comment: "Mind my roses"))
    go_to_day(2)
    lane.revise(street_plan(patio_height: 84))
    go_to_day(3)
    bo.send(lane.answering(1, :consent, comment: "Thank you"))
    go_to_day(4)
    lane.revise(with_patio(patio(84, 18)))

    tab = lane.open_story(bo)
    expect tab.is_visible("Answer owed")
    expect lines(tab)[..4] == [
      "Version 3 changed it from 2 ft to 1 ft 6 in from the boundary.",
      "You consented to version 2.",
      "Version 2 changed it from 8 ft to 7 ft tall.",
      "You objected to version 1.",
    ]
    expect lines(tab)[4..] == first_lines
    expect tab.texts(css("details li:nth-child(2) blockquote")) == ["Thank you"]
    expect tab.texts(css("details blockquote")) == ["Thank you", "Mind my roses"]
    times = lane.applicant.open_tab("/files/{lane.id}?tab=history").texts(css(".history small"))
    expect tab.texts(css("details li small")) == times[..4] + times[5..]
  })
}

test "an open list keeps up, but only with its own section" with test_tabs {
  play(() => {
    Street { lane, bo, .. } = street()
    tab = lane.open_story(bo)
    tab.click("I consent to Patio")
    tab.click("Send your answer on Patio")
    consented: List<Text> = ["You consented to version 1."] + first_lines
    expect lines(tab) == consented and tab.count(css("details blockquote")) == 0

    lane.revise(street_plan(shed_height: 78))
    expect becomes_true(15s, () => tab.has_text(css("hgroup"), "Version 2"))
    expect lines(tab) == consented
    lane.revise(street_plan(patio_height: 90, shed_height: 78))
    expect becomes_true(15s, () => lines(tab).size == 4)
    expect lines(tab) == ["Version 3 changed it from 8 ft to 7 ft 6 in tall."] + consented
    expect lane.standings()[0] == :consented and tab.is_visible("Consented")
  })
}

test "each section of a closed file has its own list" with test_tabs {
  play(() => {
    Street { lane, bo, .. } = street(by_shed: "bo")
    lane.revise(with_patio(patio(108, 6)))
    lane.withdraw()
    tab = lane.open_story(bo)
    expect lines(tab)
      == ["Version 2 changed it from 8 ft to 9 ft tall, and from 2 ft to 6 in from the boundary."]
        + first_lines

    tab.click(css("[aria-label=Shed] summary"))
    expect tab.texts(css("[aria-label=Shed] details li p")) == [
      "You were named as its neighbor.",
      "Version 1 proposed it at 7 ft tall and 2 ft from the boundary.",
    ]
  })
}

test "an open list goes quietly when its section is no longer theirs" with test_tabs {
  play(() => {
    Street { lane, bo, dee, .. } = street(by_shed: "bo")
    tab = lane.open_story(bo)
    dee.send(lane.naming(1, lane.id_of("cy"), reason: "Wrong house."))
    expect becomes_true(15s, () => tab.texts(css("article h2")) == ["Shed"])
    expect lines(tab).is_empty() and not tab.has_text(css("body"), "Nothing here needs")
  })
}

test "on a phone, a long comment wraps inside the list" with test_tabs {
  set_time_limit(2m)
  play(() => {
    Street { lane, bo, .. } = street()
    bo.send(lane.answering(1, :objection, comment: "roses".repeat(40)))
    tab = lane.open_story(bo)
    tab.resize(390, 800)
    box = tab.bounding_box(css("details blockquote"))
    expect box.x + box.width <= 390.0 and box.width > 240.0 and box.height > 100.0
  })
}
