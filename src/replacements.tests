// What happens when a clerk replaces a neighbor whose last answer wasn't an objection.
import test_tabs { css }
import server/scenarios { last_as_reply }
import ./files
import ./lane { Street, go_to_day, street }
import ./main { play }
import ./notices { mail_from, recipients }

with scenarios

test "replacing a neighbor takes a reason, tells them, and is in the history and the record"
    with test_tabs {
  play(() => {
    Street { lane, dee, cy, .. } = street()
    cy.send(lane.answering(2, :consent))
    (file, history) = (lane.file(), dee.send(Server.files.history(lane.id)))
    refused = mail_from(() => {
      expect dee.send(lane.naming(1, none, reason: "   ")) fails e and e.message.contains("Say why")
    })

    expect recipients(refused).is_empty() and lane.file() == file
    expect dee.send(Server.files.history(lane.id)) == history

    go_to_day(1)
    sent = mail_from(() => dee.send(lane.naming(1, none, reason: "That side is village land")))
    expect recipients(sent) == ["bo"]
    expect last_as_reply(sent.outgoing_calls("MAIL")).body.trim()
      == "A clerk has taken your name off a fence section. The clerk's office can say why."
    expect dee.send(Server.files.history(lane.id))[1..] == history[..]
    tab = lane.ann.open_tab("/files/{lane.id}?tab=history")
    expect tab.texts(css(".history > li:first-child > *")) == [
      "dee replaced bo, and recorded that “Patio” has no neighbor.",
      "Mar 2, 2027, 9:01 AM",
      "That side is village land",
    ]

    go_to_day(2)
    dee.send(lane.completing())
    tab.visit("/files/{lane.id}/record")
    expect tab.texts(css(".replacement h3, .replacement dd")) == [
      "bo was replaced beside “Patio”",
      "By dee, Mar 2, 2027, 9:01 AM",
      "That side is village land",
    ]
    expect tab.count(css(".objection")) == 0
  })
}
