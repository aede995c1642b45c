// Asking for a hearing, and referring a file to the board.
import tasks
import test_tabs { css }
import server/scenarios { wait }
import ../share/length { Length }
import ../share/zoning { Limit, Limits }
import ./files
import ./lane {
  Lane, Street, application, applied, go_to, go_to_day, street, street_limits, street_plan,
}
import ./main { play }
import ./notices { mail_from, mail_to, recipients }

with scenarios

test "only the applicant asks for a hearing, on an open file and the plan that they saw" {
  play(() => {
    Street { lane, cal, bo, cy, .. } = street()
    delayed = lane.requesting_hearing()
    expect cal.send(delayed) fails e and e.kind is :forbidden
    expect bo.send(delayed) fails e and e.kind is :not_found
    lane.revise(street_plan(patio_height: 90))
    expect lane.applicant.send(delayed) fails e and e.code == "changed_elsewhere"

    for _ in 0..2 { lane.applicant.send(lane.requesting_hearing()) }
    expect lane.file().is_hearing_requested
      and lane.applicant.send(Server.files.history(lane.id)).size == 5

    bo.send(lane.answering(1, :consent))
    cy.send(lane.answering(2, :consent))
    lane.complete()
    expect lane.applicant.send(lane.requesting_hearing(is_requested: false)) fails e
      and e.message.contains("is complete")
  })
}

test "an applicant asks for a hearing, takes that back, and cancels it by revising" with test_tabs {
  play(() => {
    Street { lane, cal, .. } = street()
    (tab, requested) =
      (lane.applicant.open_tab("/files/{lane.id}"), "The applicant has asked for a hearing.")
    tab.click("Ask for a hearing")
    clerks = cal.open_tab("/files/{lane.id}")
    expect clerks.is_visible(requested) and not clerks.is_visible("Take back the request")
    tab.click("Take back the request")
    expect not tab.is_visible(requested)
    tab.click("Ask for a hearing")
    tab.click("Try a revision")
    expect tab.is_visible("Your request for a hearing would be canceled.")
    tab.type("Section 1: Height, feet", "7")
    tab.click("File as version 2")
    expect tab.is_visible("Ask for a hearing") and not tab.is_visible(requested)

    tab.click("History")
    expect tab.texts(css(".history p"))[..4] == [
      "ann filed version 2.",
      "ann asked for a hearing.",
      "ann took back the request for a hearing.",
      "ann asked for a hearing.",
    ]
  })
}

test "a file is referred once its neighbor is overdue, which tells everyone and closes it" {
  play(() => {
    Street { lane, cal, bo, cy, .. } = street()
    cy.send(lane.answering(2, :consent))
    go_to_day(1)
    lane.applicant.send(lane.requesting_hearing())
    due = cal.send(Server.files.one(lane.id)).dues[0].at
    go_to(due - 1m)
    expect cal.send(lane.referring()) fails e and e.message.contains("isn't ready to refer")
    go_to(due)
    expect lane.stage() == :ready_to_refer

    sent = mail_from(() => cal.send(lane.referring()))
    expect recipients(sent) == ["ann", "bo", "cy"] and lane.stage() == :referred
    for (name, screen) in [("ann", "files"), ("bo", "requests"), ("cy", "requests")] {
      mail = mail_to(name, sent)
      expect mail.contains("referred to the village board") and mail.contains("/{screen}/{lane.id}")
    }

    expect bo.send(lane.answering(1, :consent)) fails e and e.message.contains("been referred")
    expect lane.revise(street_plan(patio_height: 90)) fails e
      and e.message.contains("been referred")
    expect lane.due_days().is_empty()
  })
}

test "an objection makes a file ready to refer for as long as a hearing is requested" {
  play(() => {
    Street { lane, cal, bo, cy, .. } = street()
    cy.send(lane.answering(2, :consent))
    bo.send(lane.answering(1, :objection))
    expect cal.send(lane.referring()) fails e and e.kind is :invalid
    lane.applicant.send(lane.requesting_hearing())
    expect lane.stage() == :ready_to_refer
    lane.applicant.send(lane.requesting_hearing(is_requested: false))
    expect lane.stage() == :objected
    lane.applicant.send(lane.requesting_hearing())
    lane.revise(street_plan(shed_height: 78))
    expect lane.stage() == :objected
    lane.applicant.send(lane.requesting_hearing())
    bo.send(lane.answering(1, :consent))
    expect lane.stage() == :ready
    expect cal.send(lane.referring()) fails e and e.kind is :invalid
  })
}

test "a clerk who set an objection aside can't refer, and its objector isn't mailed" {
  play(() => {
    Street { lane, cal, dee, bo, .. } = street()
    bo.send(lane.answering(1, :objection))
    cal.send(lane.naming(1, none, reason: "That side is village land"))
    lane.applicant.send(lane.requesting_hearing())
    go_to_day(14)
    expect cal.send(lane.referring()) fails e and e.message.contains("another clerk must refer")
    expect recipients(mail_from(() => dee.send(lane.referring()))) == ["ann", "cy"]
  })
}

test "a referral mails a neighbor once, and only if they see a section" {
  (by_shed, shed_height) = each(("bo", 84), ("cy", 72))
  play(() => {
    Street { lane, cal, .. } = street(by_shed: by_shed)
    lane.revise(street_plan(patio_height: 90, shed_height: shed_height))
    lane.applicant.send(lane.requesting_hearing())
    go_to_day(14)
    expect recipients(mail_from(() => cal.send(lane.referring()))) == ["ann", "bo"]
  })
}

test "a clerk can't refer their own file" {
  play(() => {
    Street { lane, cal, dee, bo, .. } = street()
    own = applied(dee, cal, application([street_plan()[0]]))
    dee.send(own.naming(1, lane.id_of("bo")))
    bo.send(own.answering(1, :objection))
    cal.send(own.requesting_hearing())
    for other in [cal, bo] {
      expect other.send(own.referring()) fails e and e.kind is :forbidden
    }

    dee.send(own.referring())
  })
}

test "a disabled neighbor stops a referral, and has 14 days again once they're enabled" {
  play(() => {
    Street { lane, cal, .. } = street()
    lane.applicant.send(lane.requesting_hearing())
    go_to_day(14)
    referring = lane.referring()
    for is_disabled in [true, false] {
      lane.set_disabled("cy", is_disabled)
      expect cal.send(referring) fails e and e.kind is :invalid
    }

    expect lane.due_days() == [14, 28] and lane.stage() == :asking
  })
}

test "a referral is refused after any change, even one that was undone, or new limits" {
  changes_limits = each(false, true)
  play(() => {
    Street { lane, cal, .. } = street()
    lane.applicant.send(lane.requesting_hearing())
    go_to_day(14)
    behind = lane.referring()
    if changes_limits {
      lane.set_limits(Limits {
        ..street_limits,
        front: Limit { ..street_limits.front, max_height: Length(4) },
      })
    } else {
      for is_requested in [false, true] {
        lane.applicant.send(lane.requesting_hearing(is_requested: is_requested))
      }
    }

    expect cal.send(behind) fails e and e.code == "changed_elsewhere"
    cal.send(lane.referring())
  })
}

test "if a neighbor consents as the clerk refers the file, exactly one of them succeeds" {
  play(() => {
    Street { lane, cal, bo, cy, .. } = street()
    cy.send(lane.answering(2, :consent))
    bo.send(lane.answering(1, :objection))
    lane.applicant.send(lane.requesting_hearing())
    racers = [(bo, lane.answering(1, :consent)), (cal, lane.referring())]
    replies = simulate(only: [], () => tasks.map_index(2, i => racers[i].0.post_call(racers[i].1)))
    expect replies.count(reply => reply.status() == 200) == 1
    expect lane.stage() == if replies[0].status() == 200 { :ready } else { :referred }
  })
}

test "a clerk is told that a file is ready to refer, and refers it after confirming"
    with test_tabs {
  play(() => {
    Street { lane, cal, bo, .. } = street()
    expect not cal.open_tab("/files/{lane.id}").is_visible("Refer to the board")
    lane.applicant.send(lane.requesting_hearing())
    expect cal.open_tab("/files/{lane.id}").is_disabled("Refer to the board")
    go_to_day(14)

    tab = cal.open_tab("/")
    tab.click("1 file needs a clerk.")
    expect tab.texts(css(".stats dd")) == ["0", "1", "0", "0", "0"]
    tab.click("12 Mill Lane")
    expect tab.texts(css(".stage")) == ["Ready to refer"]
      and tab.is_disabled("Mark the file complete")
    tab.click("Refer to the board")
    tab.click("Cancel")
    expect lane.file().closing is none

    // What changes while they're confirming has to be looked at first.
    tab.click("Refer to the board")
    bo.send(lane.answering(1, :objection))
    wait(5s)
    tab.click("Refer")
    expect lane.file().closing is none
    tab.click("Refer to the board")
    tab.click("Refer")
    expect tab.texts(css(".stage")) == ["Referred to the board"]
    expect tab.texts(css("article .badge")) == ["Objected", "Not answered"]
    expect tab.count(css(".due, aside button, article button")) == 0
    tab.click("History")
    expect tab.texts(css(".history p"))[0] == "cal referred the file to the board."

    neighbors = bo.open_tab("/requests/{lane.id}")
    expect neighbors.has_text(css(".alert"), "referred this file to the village board")
    expect neighbors.count(css("article button")) == 0
  })
}
