// Asking for a hearing, and referring a file to the board.
import test_tabs { css }
import server/scenarios
import ./files
import ./lane { Street, street, street_plan }
import ./main { play }

with scenarios

test "only the applicant asks for a hearing, on an open file and the plan that they saw" {
  play(() => {
    Street { lane, cal, bo, cy, .. } = street()
    delayed = lane.requesting_hearing()
    expect cal.send(delayed) fails e and e.kind is :forbidden
    expect bo.send(delayed) fails e and e.kind is :not_found
    lane.revise(street_plan(patio_height: 90))
    expect lane.ann.send(delayed) fails e and e.code == "changed_elsewhere"

    for _ in 0..2 { lane.ann.send(lane.requesting_hearing()) }
    expect lane.file().is_hearing_requested
      and lane.ann.send(Server.files.history(lane.id)).size == 5

    bo.send(lane.answering(1, :consent))
    cy.send(lane.answering(2, :consent))
    lane.complete()
    expect lane.ann.send(lane.requesting_hearing(is_requested: false)) fails e
      and e.message.contains("is complete")
  })
}

test "an applicant asks for a hearing, takes that back, and cancels it by revising" with test_tabs {
  play(() => {
    Street { lane, cal, .. } = street()
    (tab, requested) =
      (lane.ann.open_tab("/files/{lane.id}"), "The applicant has asked for a hearing.")
    tab.click("Ask for a hearing")
    clerks = cal.open_tab("/files/{lane.id}")
    expect clerks.is_visible(requested) and not clerks.is_visible("Take back the request")
    tab.click("Take back the request")
    expect not tab.is_visible(requested)
    tab.click("Ask for a hearing")
    tab.click("Try a revision")
    expect tab.is_visible("Your request for a hearing would be canceled.")
    tab.type("Section 1: Height, feet", "7")
    tab.click("File as version 2")
    expect tab.is_visible("Ask for a hearing") and not tab.is_visible(requested)

    tab.click("History")
    expect tab.texts(css(".history p"))[..4] == [
      "ann filed version 2.",
      "ann asked for a hearing.",
      "ann took back the request for a hearing.",
      "ann asked for a hearing.",
    ]
  })
}
