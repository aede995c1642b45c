// What becomes of a neighbor's say while their account is disabled.
import tasks
import test_tabs { css }
import server/scenarios { becomes_true, set_peer, wait }
import ../share/file { Tally }
import ./files
import ./lane { Street, street }
import ./main { play }
import ./notices { mail_from, recipients }
import ./people

with scenarios

test "a file doesn't wait for a disabled neighbor, but for a clerk" {
  play(() => {
    Street { lane, dee, .. } = street()
    lane.set_disabled("cy", true)
    expect dee.send(Server.files.docket())[0].stage == :naming
  })
}

test "a disabled neighbor's consent is kept but not counted, until the file is closed"
    with test_tabs {
  play(() => {
    Street { lane, dee, bo, cy, .. } = street()
    bo.send(lane.answering(1, :consent))
    cy.send(lane.answering(2, :consent))
    history = dee.send(Server.files.history(lane.id))
    (docket, row) = (dee.open_tab("/docket"), css("td:nth-child(3), td:nth-child(4)"))
    lane.set_disabled("cy", true)
    expect becomes_true(15s, () => docket.texts(row) == ["Neighbors to name", "1 of 2"])
    expect dee.open_tab("/files/{lane.id}").is_disabled("Mark the file complete")
    expect lane.complete() fails e and e.kind is :invalid

    ann = lane.applicant.open_tab("/")
    expect ann.is_visible("Neighbors to name") and ann.is_visible("1 of 2 consents given")
    ann.visit("/files/{lane.id}")
    expect ann.is_visible("Neighbors to name") and ann.is_visible("1 of 2 consents given")
    expect ann.texts(css("article .badge")) == ["Consented", "Needs a neighbor"]
    expect ann.has_text(css("[aria-label=Shed] .alert"), "cy's account is disabled")
    expect ann.texts(css(".run.warning")) == ["2"]
    ann.click("Try a revision")
    ann.type("Section 2: Height, feet", "6")
    ann.type("Section 2: Height, inches", "6")
    expect ann.texts(css(".effect"))
      == ["bo's consent would survive.", "The clerk would have to name a neighbor to ask."]
    expect ann.is_visible("1 section would need a neighbor named and asked.")
    ann.click("Discard")

    expect recipients(mail_from(() => lane.set_disabled("cy", false))).is_empty()
    expect docket.texts(row) == ["Ready to complete", "2 of 2"]
    expect dee.send(Server.files.history(lane.id)) == history
    lane.complete()
    lane.set_disabled("cy", true)
    docket.reload()
    ann.reload()
    expect docket.texts(row) == ["Complete", "2 of 2"]
    expect ann.texts(css("article .badge")) == ["Consented", "Consented"]
  })
}

test "enabling mails once for each open file that's owed an answer, and enabling again doesn't" {
  play(() => {
    lane = street(by_shed: "bo").lane
    others = List.filled_by(2, _ => {
      other = lane.applied_again()
      lane.clerk.send(other.naming(1, lane.id_of("bo")))
      other
    })

    others[0].withdraw()
    expect recipients(mail_from(() => lane.set_disabled("bo", true))).is_empty()
    sent = mail_from(() => lane.set_disabled("bo", false))
    expect recipients(sent) == ["bo", "bo"]
    for id in [lane.id, others[1].id] {
      expect sent.outgoing_calls("MAIL").any(mail => mail.contains("/requests/{id}"))
    }

    expect recipients(mail_from(() => lane.set_disabled("bo", false))).is_empty()
  })
}

test "disabling an objector is no way around setting their objection aside" {
  play(() => {
    Street { lane, bo, cy, .. } = street()
    bo.send(lane.answering(1, :objection))
    cy.send(lane.answering(2, :consent))
    lane.set_disabled("bo", true)
    expect lane.clerk.send(lane.naming(1, none)) fails e and e.message.contains("Say why")
    sent = mail_from(() => lane.clerk.send(lane.naming(1, none, reason: "Bo has moved away.")))
    expect recipients(sent).is_empty()
    expect lane.complete() fails e and e.message.contains("another clerk must")
  })
}

test "a disabled applicant isn't mailed either" {
  play(() => {
    Street { lane, bo, .. } = street()
    objecting = lane.answering(1, :objection)
    lane.set_disabled("ann", true)
    expect recipients(mail_from(() => bo.send(objecting))).is_empty()
  })
}

test "a mail that's held up isn't sent once its account is disabled" {
  play(() => {
    Street { lane, bo, .. } = street()
    wait(5s)
    set_peer("smtp", :down)
    bo.send(lane.answering(1, :objection))
    lane.set_disabled("ann", true)
    expect recipients(mail_from(() => {
      set_peer("smtp", :ok)
      wait(1h)
    })).is_empty()
  })
}

test "if a neighbor is disabled as the file is completed, it's whole or it's open" {
  play(() => {
    Street { lane, cal, dee, bo, cy } = street()
    bo.send(lane.answering(1, :consent))
    cy.send(lane.answering(2, :consent))
    racers = [(cal, lane.completing()), (dee, Server.people.set_disabled(lane.id_of("cy"), true))]
    replies = simulate(only: [], () => tasks.map_index(2, i => racers[i].0.post_call(racers[i].1)))
    listed = lane.applicant.send(Server.files.mine())[0]
    if replies[0].status() == 200 {
      expect listed.stage == :complete and listed.tally == Tally { given: 2, needed: 2 }
    } else {
      expect listed.stage == :naming and listed.tally == Tally { given: 1, needed: 2 }
    }
  })
}
