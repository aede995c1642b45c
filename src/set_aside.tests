// What happens when a clerk replaces a neighbor who has objected.
import tasks
import test_tabs { css }
import server/scenarios
import ./files
import ./lane { Street, street, street_plan }
import ./notices { mail_from, mail_to, recipients }
import ./main { kill_and_start, play }

with scenarios

test "setting an objection aside takes a reason, tells the objector, and needs another clerk" {
  play(() => {
    Street { lane, cal, dee, bo, cy } = street()
    cy.send(lane.answering(2, :consent))
    bo.send(lane.answering(1, :objection))
    (file, history) = (lane.file(), cal.send(Server.files.history(lane.id)))
    refused = mail_from(() => {
      expect cal.send(lane.naming(1, none, reason: "   ")) fails e and e.message.contains("Say why")
    })

    expect recipients(refused).is_empty() and lane.file() == file
    expect cal.send(Server.files.history(lane.id)) == history

    sent = mail_from(() => cal.send(lane.naming(1, none, reason: "That side is village land")))
    expect recipients(sent) == ["bo"]
    expect mail_to("bo", sent)
      == "A clerk has set aside your objection to a fence. The clerk's office can say why."
    entries = cal.send(Server.files.history(lane.id))
    expect entries[1..] == history[..]
    expect entries[0].event is :set_aside("Patio", :nobody, _, "That side is village land")
    expect cal.send(Server.files.docket())[0].stage == :ready

    expect cal.send(lane.completing()) fails e and e.message.contains("another clerk must")
    kill_and_start()
    expect cal.send(lane.completing()) fails e and e.message.contains("another clerk must")
    dee.send(lane.completing())
  })
}

test "an objection that a revision ended is set aside too, and the bar outlasts its section" {
  play(() => {
    Street { lane, cal, dee, bo, cy } = street()
    cy.send(lane.answering(2, :consent))
    bo.send(lane.answering(1, :objection))
    lane.revise(street_plan(patio_height: 84))
    expect lane.standings() == [:owed, :consented]

    cal_id = lane.id_of("cal")
    expect cal.send(lane.naming(1, cal_id)) fails e and e.message.contains("Say why")
    sent = mail_from(() => cal.send(lane.naming(1, cal_id, reason: "I live there.")))
    expect recipients(sent) == ["bo", "cal"]
    cal.send(lane.answering(1, :consent))
    expect cal.send(lane.completing()) fails e and e.message.contains("another clerk must")
    lane.revise([street_plan()[1]])
    expect cal.send(lane.completing()) fails e and e.message.contains("another clerk must")
    dee.send(lane.completing())
  })
}

test "an objection that its neighbor took back isn't set aside" {
  play(() => {
    Street { lane, cal, bo, cy, .. } = street()
    cy.send(lane.answering(2, :consent))
    bo.send(lane.answering(1, :objection))
    bo.send(lane.answering(1, :consent))
    sent = mail_from(() => cal.send(lane.naming(1, none, reason: "That side is village land")))
    expect recipients(sent) == ["bo"]
    expect mail_to("bo", sent).contains("has taken your name off")
    cal.send(lane.completing())
  })
}

test "a reason can have 1,000 characters, and no more" with test_tabs {
  play(() => {
    Street { lane, cal, bo, .. } = street()
    bo.send(lane.answering(1, :objection))
    tab = cal.open_tab("/files/{lane.id}")
    tab.click("Change the neighbor beside Patio")
    tab.type("Reason", "é".repeat(1_001))
    tab.click("Nobody lives there")
    expect tab.is_visible("Keep this to 1,000 characters.") and lane.standings()[0] == :objected
    tab.type("Reason", "é".repeat(1_000))
    tab.click("Nobody lives there")
    expect lane.standings()[0] == :no_neighbor
  })
}

test "if a neighbor objects as a clerk replaces them, exactly one of them succeeds" {
  play(() => {
    Street { lane, cal, bo, .. } = street()
    replacing = lane.naming(1, none, reason: "That side is village land")
    racers = [(bo, lane.answering(1, :objection)), (cal, replacing)]
    replies = simulate(only: [], () => tasks.map_index(2, i => racers[i].0.post_call(racers[i].1)))
    expect replies.count(reply => reply.status() == 200) == 1
    expect lane.standings()[0] == if replies[0].status() == 200 { :objected } else { :no_neighbor }
  })
}

test "a clerk is asked for a reason, and then told that another must complete the file"
    with test_tabs {
  (button, deed) = each(
    ("Nobody lives there", "recorded that “Patio” has no neighbor"),
    ("Name them", "named cy as the neighbor beside “Patio”"),
  )
  play(() => {
    Street { lane, cal, dee, bo, cy } = street()
    cy.send(lane.answering(2, :consent))
    bo.send(lane.answering(1, :objection))
    tab = cal.open_tab("/files/{lane.id}")
    expect tab.is_disabled("Mark the file complete")
    tab.click("Change the neighbor beside Patio")
    expect tab.texts(css("dialog .alert")) == [
      "bo has objected. A change sets that aside, and another clerk must then complete or refer the file.",
    ]
    if button == "Name them" {
      tab.type("Neighbor", "cy")
      tab.click("cy (cy@example.com)")
    }

    tab.type("Reason", "   ")
    tab.click(button)
    expect tab.is_visible("Say why you're setting their objection aside.")
    tab.type("Reason", "I walked the line.")
    tab.click(button)
    if button == "Name them" { cy.send(lane.answering(1, :consent)) }

    tab.reload()
    barred = "You set aside an objection on this file, so another clerk must complete or refer it."
    expect tab.texts(css(".stage")) == ["Ready to complete"]
    expect tab.is_visible(barred) and tab.is_disabled("Mark the file complete")
    other = dee.open_tab("/files/{lane.id}")
    expect not other.is_visible(barred) and other.is_enabled("Mark the file complete")
    history = lane.applicant.open_tab("/files/{lane.id}?tab=history")
    expect history.texts(css(".history p")).has("cal set aside bo's objection, and {deed}.")
    expect history.texts(css(".history blockquote")).has("I walked the line.")
  })
}
