// What the record of a closed file has, and who may read it.
import test_tabs { css }
import server/scenarios
import ../share/length { Length }
import ../share/section { Proposal }
import ../share/zoning { Limit, Limits, village }
import ./account { signed_in }
import ./files
import ./lane { Street, asked, go_to_day, street, street_limits, street_plan }
import ./main { kill_and_start, play }
import ./notices { mail_from, recipients }

with scenarios

test "a record stays the same, whatever becomes of the limits and the accounts" {
  play(() => {
    Street { lane, cal, cy, .. } = street()
    cy.send(lane.answering(2, :consent))
    lane.applicant.send(lane.requesting_hearing())
    due = cal.send(Server.files.one(lane.id)).dues[0].at
    go_to_day(14)
    cal.send(lane.referring())
    record = lane.applicant.send(Server.files.record(lane.id))
    expect record.missed == Map.of([1], id => (id, due)) and record.closed_by == "cal"
    expect record.file.sections.map(it => (it.answer?.verdict, it.answer?.version))
      == [(none, none), (:consent, 1)]

    nine_feet = Limit { max_height: Length(9), min_setback: Length(2) }
    for limits in [Limits { front: nine_feet, side: nine_feet, rear: nine_feet }, street_limits] {
      lane.set_limits(limits)
      for is_disabled in [true, false] {
        lane.set_disabled("bo", is_disabled)
        kill_and_start()
        expect cal.send(Server.files.record(lane.id)) == record
      }
    }
  })
}

test "only a complete or referred file has a record, which no neighbor can read" {
  is_withdrawn = each(false, true)
  play(() => {
    Street { lane, cal, bo, cy, .. } = street()
    bo.send(lane.answering(1, :consent))
    cy.send(lane.answering(2, :consent))
    reading = Server.files.record(lane.id)
    expect lane.applicant.send(reading) fails e and e.kind is :not_found
    if is_withdrawn { lane.withdraw() } else { lane.complete() }

    for reader in [lane.applicant, cal] {
      reply = reader.post_call(reading)
      expect reply.status() == (if is_withdrawn { 404 } else { 200 }) and not reply.contains("@")
    }

    expect bo.send(reading) fails e and e.message.contains("isn't yours to see")
  })
}

// ## Through the page

test "a referred file's record has the silence, and the objection that was set aside"
    with test_tabs {
  play(() => {
    Street { lane, cal, dee, bo, cy } = street()
    go_to_day(1)
    bo.send(lane.answering(1, :objection, comment: "Mind my roses"))
    go_to_day(2)
    cal.send(lane.naming(1, none, reason: "That side is village land"))
    lane.applicant.send(lane.requesting_hearing())
    go_to_day(14)
    dee.send(lane.referring())

    for reader in [lane.applicant, cal] {
      tab = reader.open_tab("/files/{lane.id}")
      tab.click("Open the record")
      expect tab.texts(css("h1")) == ["12 Mill Lane"] and not tab.screen().contains("@")
      expect tab.texts(css("[aria-label=Application] dd")) == [
        "ann",
        "Deer eat the garden.",
        "1",
        "Referred to the board by dee, Mar 15, 2027, 9:14 AM",
      ]
      expect tab.texts(css("[aria-label=Patio] dd")) == [
        "8 ft tall, 2 ft from the boundary",
        "Nobody",
        "None needed: a clerk recorded that nobody lives beside it",
      ]
      expect tab.texts(css("[aria-label=Shed] dd")) == [
        "7 ft tall, 2 ft from the boundary",
        "cy",
        "No answer. It was due Mar 15, 2027, 9:00 AM",
      ]
      expect tab.texts(css(".objection h3, .objection dd")) == [
        "bo objected to “Patio” in version 1",
        "Mar 2, 2027, 9:01 AM",
        "Mind my roses",
        "By cal, Mar 3, 2027, 9:02 AM",
        "That side is village land",
      ]
    }

    for neighbor in [bo, cy] {
      expect neighbor.open_tab("/files/{lane.id}/record").texts(css("h1"))
        == ["That file doesn't exist, or isn't yours to see."]
    }
  })
}

test "a complete file's record has an objection to a section that was renamed" with test_tabs {
  play(() => {
    Street { lane, bo, cy, .. } = street()
    cy.send(lane.answering(2, :consent, comment: ""))
    bo.send(lane.answering(1, :objection))
    renamed = [Proposal { ..street_plan()[0], label: "Terrace" }, street_plan()[1]]
    expect recipients(mail_from(() => lane.revise(renamed))) == ["bo"]
    lane.applicant.send(lane.requesting_hearing())
    go_to_day(30)
    later = lane.signed_in_again()
    expect later.stage() == :naming
    expect later.clerk.send(later.referring()) fails e and e.kind is :invalid
    later.clerk.send(later.naming(1, later.id_of("bo")))
    signed_in("bo").send(later.answering(1, :consent, comment: "Fine."))
    later.complete()

    tab = later.applicant.open_tab("/files/{lane.id}/record")
    expect tab.texts(css("[aria-label=Application] dd"))[2..]
      == ["2", "Marked complete by dee, Mar 31, 2027, 9:30 AM"]
    expect tab.texts(css("[aria-label=Terrace] dd"))[1..]
      == ["bo", "Consented to version 2, Mar 31, 2027, 9:30 AM", "Fine."]
    expect tab.texts(css("[aria-label=Shed] dd"))[1..]
      == ["cy", "Consented to version 1, Mar 1, 2027, 9:00 AM"]
    expect tab.texts(css(".objection h3, .objection dd"))
      == ["bo objected to “Patio” in version 1", "Mar 1, 2027, 9:00 AM", "Mind my roses."]
  })
}

test "a record has its own limits, and an objection that looser ones made needless" with test_tabs {
  play(() => {
    (lane, bo, cy) = asked()
    bo.send(lane.answering(1, :objection))
    cy.send(lane.answering(2, :consent))
    lane.set_limits(Limits { ..village, side: Limit { ..village.side, max_height: Length(8) } })
    expect not lane.applicant.open_tab("/files/{lane.id}").is_visible("Open the record")
    lane.complete()
    lane.set_limits(street_limits)

    tab = lane.applicant.open_tab("/files/{lane.id}/record")
    expect tab.texts(css("[aria-label=Limits] dt, [aria-label=Limits] dd")) == [
      "Front yard",
      "Up to 4 ft tall, at least 3 ft from the boundary",
      "Side yards",
      "Up to 8 ft tall, at least 2 ft from the boundary",
      "Rear yard",
      "Up to 6 ft 6 in tall, at least 1 ft from the boundary",
    ]
    within = "None needed: this is within the limits"
    expect tab.texts(css("[aria-label=Patio] dd"))[1..]
      == ["bo", within, "Objected to version 1, Mar 1, 2027, 9:00 AM", "Mind my roses."]
    expect tab.texts(css("[aria-label=Gate] dd"))[1..] == ["Not named", within]
    expect tab.is_visible("There were none.")
    expect tab.texts(css("h2")) == ["Limits that it closed under", "Sections", "Earlier objections"]
  })
}

type Writer = consenter | objector | repentant_objector | replacer | setter_aside

test "a neighbor or a clerk whose words reach the board was told so as they wrote them"
    with test_tabs {
  writer = each(Writer.all)
  play(() => {
    Street { lane, cal, dee, bo, cy } = street()
    cy.send(lane.answering(2, :objection))
    if writer is :setter_aside { bo.send(lane.answering(1, :objection)) }
    is_clerk = writer is :replacer | :setter_aside
    tab = if is_clerk {
      cal.open_tab("/files/{lane.id}")
    } else {
      bo.open_tab("/requests/{lane.id}")
    }

    if is_clerk { tab.click("Change the neighbor beside Patio") }
    hint = tab.texts(css("textarea + small")).join(" ")
    if is_clerk {
      tab.type("Reason", "My own words")
      tab.click("Nobody lives there")
    } else {
      tab.click(if writer is :consenter { "I consent to Patio" } else { "I object to Patio" })
      tab.type("Comment on Patio", "My own words")
      tab.click("Send your answer on Patio")
    }

    if writer is :repentant_objector { bo.send(lane.answering(1, :consent)) }
    lane.applicant.send(lane.requesting_hearing())
    dee.send(lane.referring())
    expect dee.open_tab("/files/{lane.id}/record").has_text(css(".record"), "My own words")
    expect hint.contains("board may also get")
  })
}

test "a record prints with no navigation or buttons" with test_tabs {
  set_time_limit(2m)
  play(() => {
    Street { lane, cal, bo, cy, .. } = street()
    bo.send(lane.answering(1, :consent))
    cy.send(lane.answering(2, :consent))
    lane.complete()
    tab = cal.open_tab("/files/{lane.id}/record")
    controls = ["Print", "Back to the file", "Consent Along the Fence", "Docket", "Account"]
    expect controls.all(control => tab.is_visible(control))
    tab.set_printing(true)
    expect not controls.any(control => tab.is_visible(control))
    expect tab.is_visible("12 Mill Lane") and tab.is_visible("Earlier objections")
  })
}
