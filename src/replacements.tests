// What happens when a clerk replaces a neighbor whose last answer wasn't an objection.
import test_tabs { css }
import server/scenarios
import ../share/length { Length }
import ../share/zoning { Limit, Limits, shape_of }
import ./files
import ./lane { Street, go_to_day, street, street_limits }
import ./main { play }
import ./notices { mail_from, mail_to, recipients }
import ./requests

with scenarios

test "replacing a neighbor takes a reason, tells them, and is in the history and the record"
    with test_tabs {
  play(() => {
    Street { lane, dee, cy, .. } = street()
    cy.send(lane.answering(2, :consent))
    (file, history) = (lane.file(), dee.send(Server.files.history(lane.id)))
    refused = mail_from(() => {
      expect dee.send(lane.naming(1, none, reason: "   ")) fails e and e.message.contains("Say why")
    })

    expect recipients(refused).is_empty() and lane.file() == file
    expect dee.send(Server.files.history(lane.id)) == history

    go_to_day(1)
    sent = mail_from(() => dee.send(lane.naming(1, none, reason: "That side is village land")))
    expect recipients(sent) == ["bo"]
    expect mail_to("bo", sent)
      == "A clerk has taken your name off a fence section. The clerk's office can say why."
    expect dee.send(Server.files.history(lane.id))[1..] == history[..]
    tab = lane.applicant.open_tab("/files/{lane.id}?tab=history")
    expect tab.texts(css(".history > li:first-child > *")) == [
      "dee replaced bo, and recorded that “Patio” has no neighbor.",
      "Mar 2, 2027, 9:01 AM",
      "That side is village land",
    ]

    go_to_day(2)
    dee.send(lane.completing())
    tab.visit("/files/{lane.id}/record")
    expect tab.texts(css(".replacement h3, .replacement dd")) == [
      "bo was replaced beside “Patio”",
      "By dee, Mar 2, 2027, 9:01 AM",
      "That side is village land",
    ]
    expect tab.count(css(".objection")) == 0
  })
}

test "a clerk who takes a consenting neighbor's place may refer the file, and the board is told" {
  play(() => {
    Street { lane, dee, bo, cy, .. } = street()
    bo.send(lane.answering(1, :consent))
    cy.send(lane.answering(2, :consent))
    naming = lane.naming(1, lane.id_of("dee"), reason: "His lot ends before it")
    expect recipients(mail_from(() => dee.send(naming))) == ["bo", "dee"]
    dee.send(lane.answering(1, :objection))
    lane.applicant.send(lane.requesting_hearing())
    expect recipients(mail_from(() => dee.send(lane.referring()))) == ["ann", "cy", "dee"]

    record = dee.send(Server.files.record(lane.id))
    patio = record.file.sections[0]
    expect patio.neighbor()?.name == "dee" and patio.answer?.verdict == :objection
    expect record.replacements.map(it => "{it.label}, {it.neighbor}, {it.by}: {it.reason}")
      == ["Patio, bo, dee: His lot ends before it"]
  })
}

test "a replacement within the limits sends no mail, and one that sets aside isn't listed twice" {
  play(() => {
    Street { lane, cal, dee, bo, cy } = street()
    (bo_id, cy_id) = (lane.id_of("bo"), lane.id_of("cy"))
    rear = Limit { ..street_limits.rear, max_height: Length(7) }
    lane.set_limits(Limits { ..street_limits, rear })
    expect dee.send(lane.naming(2, bo_id)) fails e and e.message.contains("Say why")
    naming = lane.naming(2, bo_id, reason: "Wrong house")
    expect recipients(mail_from(() => dee.send(naming))).is_empty()
    lane.set_limits(street_limits)
    expect bo.send(Server.requests.so_far(lane.id, 2)).map(line => copy line.what)
      == [:named, :proposed(1, shape_of(84, 24))]

    bo.send(lane.answering(1, :objection))
    sent = mail_from(() => cal.send(lane.naming(1, none, reason: "Village land")))
    expect recipients(sent) == ["bo"]
    expect mail_to("bo", sent).contains("has set aside your objection")
    dee.send(lane.naming(1, cy_id))
    cy.send(lane.answering(1, :consent))
    bo.send(lane.answering(2, :consent))
    expect cal.send(lane.completing()) fails e and e.message.contains("another clerk must")
    dee.send(lane.completing())

    record = dee.send(Server.files.record(lane.id))
    expect record.replacements.map(it => "{it.label}, {it.neighbor}, {it.by}: {it.reason}")
      == ["Shed, cy, dee: Wrong house"]
    expect record.earlier_objections.map(it => "{it.by}, {it.set_aside?.by else "nobody"}")
      == ["bo, cal"]
  })
}

test "a record lists replacements oldest first, even of someone disabled, who isn't mailed" {
  play(() => {
    Street { lane, cal, dee, .. } = street()
    lane.set_disabled("cy", true)
    expect dee.send(lane.naming(2, none)) fails e and e.message.contains("Say why")
    sent = mail_from(() => {
      dee.send(lane.naming(2, none, reason: "Cy has left."))
      lane.set_disabled("cy", false)
    })

    expect recipients(sent).is_empty()
    cal.send(lane.naming(1, none, reason: "So has Bo."))
    cal.send(lane.completing())
    record = lane.applicant.send(Server.files.record(lane.id))
    expect record.replacements.map(it => "{it.label}, {it.neighbor}, {it.by}: {it.reason}")
      == ["Shed, cy, dee: Cy has left.", "Patio, bo, cal: So has Bo."]
  })
}

test "the dialog asks for a reason just when a neighbor is named there" with test_tabs {
  play(() => {
    Street { lane, dee, .. } = street()
    tab = dee.open_tab("/files/{lane.id}")
    tab.click("Change the neighbor beside Patio")
    tab.click("Nobody lives there")
    expect tab.is_visible("Say why you're replacing them.") and lane.standings()[0] == :owed
    tab.type("Reason", "I walked the line.")
    tab.click("Nobody lives there")
    expect dee.send(Server.files.history(lane.id))[0].event
      is :replaced("Patio", :nobody, _, "I walked the line.")

    tab.click("Change the neighbor beside Patio")
    expect tab.is_visible("Name them") and not tab.is_visible("Reason")
  })
}
