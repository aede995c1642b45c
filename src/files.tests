// These read back what a file's screen shows.
import test_tabs { css }
import server/scenarios { becomes_true }
import ./lane { anns_plan, asked, filed }
import ./main { play }

with scenarios, test_tabs

test "the applicant sees what breaks a limit, and whose answers are still owed" {
  play(() => {
    (lane, bo, cy) = asked()
    tab = lane.ann.open_tab("/files/{lane.id}")
    owing = css("[aria-label='Answers still owed'] p")
    expect tab.texts(css("dd")) == ["8 ft", "2 ft", "6 ft", "3 in", "3 ft 6 in", "4 ft"]
    expect tab.texts(css(".breach"))
      == ["2 ft taller than the 6 ft limit", "9 in closer than the 1 ft limit"]
    expect tab.texts(owing) == ["bo", "cy"] and tab.is_visible("Awaiting answers")

    bo.send(lane.answering(1, :consent))
    expect becomes_true(15s, () => tab.texts(owing) == ["cy"])
    cy.send(lane.answering(2, :objection, comment: "I couldn't mow."))
    expect becomes_true(15s, () => tab.is_visible("Has an objection"))
    expect tab.count(owing) == 0 and tab.texts(css("[aria-label=Objecting] p")) == ["cy"]
    expect tab.is_visible("1 of 2 consents given") and tab.is_visible("I couldn't mow.")
    expect tab.texts(css("article .badge")) == ["Consented", "Objected", "Within the limits"]

    // On the map, the patio is on the left, the shed at the top and the gate by the street.
    expect tab.texts(css(".run.success")) == ["1"] and tab.texts(css(".run.danger")) == ["2"]
    expect tab.attribute(css(".run.success circle"), "cx") == "20"
    expect tab.attribute(css(".run.danger circle"), "cy") == "20"
    expect tab.attribute(css(".run.neutral circle"), "cy") == "180"
  })
}

test "a section is drawn to scale beside its limit, and a very tall one still fits" {
  play(() => {
    lane = filed()
    tab = lane.ann.open_tab("/files/{lane.id}")
    (fence, allowed) = (css("[aria-label=Shed] .fence"), css("[aria-label=Shed] .allowed"))
    expect tab.attribute(fence, "height") == "72" and tab.attribute(fence, "x") == "103"
    expect tab.attribute(allowed, "height") == "78" and tab.attribute(allowed, "x") == "112"

    lane.revise(anns_plan(patio_height: 240))
    tab.reload()
    expect tab.attribute(css("[aria-label=Patio] .fence"), "height") == "120"
    expect tab.attribute(css("[aria-label=Patio] .allowed"), "height") == "36"
  })
}

test "a consent that was carried over says so, and the history has every version" {
  play(() => {
    (lane, bo, _) = asked()
    bo.send(lane.answering(1, :consent))
    lane.clerk.send(lane.naming(2, none))
    lane.revise(anns_plan(patio_height: 90))
    lane.complete()
    tab = lane.ann.open_tab("/files/{lane.id}")
    expect tab.texts(css(".stage")) == ["Complete"] and tab.is_visible("1 of 1 consent given")
    expect tab.texts(css(".answer")) == [
      "bo consented to version 1. It was 8 ft tall, 2 ft from the boundary then, and the consent carries over.",
    ]

    tab.click("History")
    expect tab.texts(css(".history p")) == [
      "Admin marked the file complete.",
      "ann filed version 2.",
      "Admin recorded that “Shed” has no neighbor.",
      "bo consented to “Patio” in version 1.",
      "Admin named cy as the neighbor beside “Shed”.",
      "Admin named bo as the neighbor beside “Patio”.",
      "ann filed version 1.",
    ]
    expect tab.is_visible("Patio (left side): 7 ft 6 in tall, 2 ft from the boundary")
  })
}
