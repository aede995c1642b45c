// When answers are due, and what moves that.
import test_tabs { css }
import server/scenarios { becomes_true, kill, start }
import ../share/file { Tally }
import ../share/length { Length }
import ../share/zoning { Limit, Limits }
import ./account { joined }
import ./files
import ./lane { Street, application, applied, go_to, go_to_day, street, street_limits, street_plan }
import ./main { kill_and_start, play }
import ./notices { mail_from, mail_to, recipients }
import ./people { invited }

with scenarios

// Goes through these days, and returns who was mailed on which. Each mail has to be a reminder.
pub fn reminders(first_day: Int, last_day: Int) -> List<(Text, Int)> {
  var sent = List<(Text, Int)>()
  for day in first_day..=last_day {
    since = mail_from(() => go_to_day(day))
    expect since.outgoing_calls("MAIL").all(mail => mail.contains("Reminder"))
    for name in recipients(since) { sent.push((name, day)) }
  }

  sent
}

test "an answer is due exactly 14 days after its neighbor is named" {
  play(() => {
    lane = street().lane
    named_at =
      lane.applicant.send(Server.files.history(lane.id))[..2].reversed().map(entry => entry.at)
    expect lane.applicant.send(Server.files.one(lane.id)).dues.map(due => (due.neighbor_id, due.at))
      == [(lane.id_of("bo"), named_at[0] + 336h), (lane.id_of("cy"), named_at[1] + 336h)]
  })
}

test "a revision moves a due time only if it makes that neighbor's section worse" {
  play(() => {
    Street { lane, cy, .. } = street()
    cy.send(lane.answering(2, :consent))
    go_to_day(5)
    expect recipients(mail_from(() => lane.revise(street_plan(patio_height: 90)))).is_empty()
    expect lane.due_days() == [14]
    go_to_day(8)
    expect recipients(mail_from(() => lane.revise(street_plan(patio_height: 93)))) == ["bo"]
    expect lane.due_days() == [22]
    go_to_day(9)
    lane.revise(street_plan(patio_height: 93, shed_height: 78))
    expect lane.due_days() == [22]
    expect reminders(10, 28) == [("bo", 19)]
  })
}

test "a revision that makes another section need an answer mails someone who already owes one" {
  play(() => {
    lane = street(by_shed: "bo").lane
    lane.revise(street_plan(shed_height: 72))
    go_to_day(3)
    expect recipients(mail_from(() => lane.revise(street_plan()))) == ["bo"]
    expect lane.due_days() == [17]
  })
}

const taller_in_rear: Limits = Limits {
  ..street_limits,
  rear: Limit { max_height: Length(7), min_setback: Length(2) },
}

test "a naming, a change of limits and an enabling each start the 14 days again" {
  play(() => {
    (dee, ann, (_, bo_id)) = (invited("dee", :clerk).0, joined("ann"), invited("bo"))
    lane = applied(dee, ann, application(street_plan()))
    lane.set_limits(street_limits)
    dee.send(lane.naming(1, bo_id))
    go_to_day(6)
    expect recipients(mail_from(() => dee.send(lane.naming(2, bo_id)))).is_empty()
    expect lane.due_days() == [20]
    go_to_day(7)
    lane.set_limits(taller_in_rear)
    expect lane.due_days() == [20]
    go_to_day(9)
    expect recipients(mail_from(() => lane.set_limits(street_limits))).is_empty()
    expect lane.due_days() == [23]
    go_to_day(10)
    lane.set_disabled("bo", true)
    expect lane.due_days().is_empty()

    expect reminders(11, 30).is_empty()
    later = lane.signed_in_again()
    expect recipients(mail_from(() => later.set_disabled("bo", false))) == ["bo"]
    expect later.due_days() == [44]
    expect reminders(31, 50) == [("bo", 41)]
  })
}

test "someone who is replaced beside one of their two sections keeps their due time" {
  play(() => {
    Street { lane, dee, .. } = street(by_shed: "bo")
    go_to_day(3)
    naming = lane.naming(1, lane.id_of("cy"), reason: "Wrong house")
    expect recipients(mail_from(() => dee.send(naming))) == ["bo", "cy"]
    expect lane.due_days() == [17, 14] and reminders(4, 18) == [("bo", 11), ("cy", 14)]
  })
}

test "neighbors who are named before the limits are entered are asked when they are" {
  play(() => {
    lane = street(has_limits: false).lane
    expect lane.due_days().is_empty()
    go_to_day(20)
    lane.set_limits(street_limits)
    expect lane.due_days() == [34, 34]
  })
}

test "someone who still owes is reminded once, through restarts, and can answer when overdue" {
  play(() => {
    Street { lane, bo, cy, .. } = street()
    go_to_day(1)
    cy.send(lane.answering(2, :consent))
    expect reminders(2, 10).is_empty()
    kill_and_start()
    expect reminders(11, 12) == [("bo", 11)]
    expect recipients(mail_from(() => kill_and_start())).is_empty()
    expect reminders(13, 14).is_empty()

    expect lane.applicant.send(Server.files.one(lane.id)).dues.map(due => due.is_overdue) == [true]
    listed = lane.applicant.send(Server.files.mine())[0]
    expect listed.stage == :asking and listed.tally == Tally { given: 1, needed: 2 }
    expect lane.complete() fails e and e.message.contains("consent first")
    expect lane.applicant.send(Server.files.history(lane.id)).size == 4

    expect reminders(15, 20).is_empty()
    bo.send(lane.answering(1, :consent))
    expect lane.applicant.send(Server.files.mine())[0].stage == :ready
  })
}

test "a reminder comes three days ahead, with a link, and once for two sections" {
  play(() => {
    lane = street(by_shed: "bo").lane
    due = lane.applicant.send(Server.files.one(lane.id)).dues[0].at
    expect recipients(mail_from(() => go_to(due - 72h - 1m))).is_empty()
    sent = mail_from(() => go_to(due - 72h))
    expect recipients(sent) == ["bo"]
    expect mail_to("bo", sent).contains("/requests/{lane.id}")
  })
}

test "a reminder comes late if the server was down" {
  day = each(12, 16)
  play(() => {
    _ = street(by_shed: "bo")
    sent = mail_from(() => {
      kill()
      go_to_day(day)
      start([])
    })

    expect recipients(sent) == ["bo"] and reminders(day + 1, day + 2).is_empty()
  })
}

test "a new due time brings a new reminder" {
  play(() => {
    lane = street(by_shed: "bo").lane
    expect reminders(11, 12) == [("bo", 11)]
    lane.revise(street_plan(patio_height: 97))
    expect reminders(22, 27) == [("bo", 23)]
  })
}

type Release = withdrawal | replacement | looser_limits

test "nobody is reminded of an answer that they no longer owe" {
  release = each(Release.all)
  play(() => {
    Street { lane, dee, bo, .. } = street()
    bo.send(lane.answering(1, :objection))
    match release {
      :withdrawal => lane.withdraw()
      :replacement => dee.send(lane.naming(2, none, reason: "Wrong house."))
      :looser_limits => lane.set_limits(taller_in_rear)
    }

    expect reminders(11, 12).is_empty() and lane.due_days().is_empty()
  })
}

// ## Through the page

test "each person sees the due times that they may, and overdue ones stand out" with test_tabs {
  play(() => {
    Street { lane, dee, bo, cy, .. } = street()
    go_to_day(2)
    lane.revise(street_plan(shed_height: 85))
    (bos, cys) = ("Mar 15, 2027, 9:00 AM", "Mar 17, 2027, 9:02 AM")
    for reader in [lane.applicant, dee] {
      expect reader.open_tab("/files/{lane.id}").texts(css(".neighbors li div > *"))
        == ["bo", "Due {bos}", "cy", "Due {cys}"]
    }

    for (reader, address, at) in [
      (dee, "/docket", bos),
      (lane.applicant, "/", bos),
      (cy, "/", cys),
    ] {
      tab = reader.open_tab(address)
      expect tab.texts(css(".due")) == ["Due {at}"] and tab.count(css(".overdue")) == 0
    }

    tab = bo.open_tab("/requests/{lane.id}")
    expect tab.texts(css(".due-notice.warning"))
      == ["Your answer is due {bos}. After that, the file may go to the village board."]
    expect not tab.received_text().contains("2027-03-17")

    go_to_day(14)
    expect tab.texts(css(".due-notice.danger")) == [
      "Your answer is overdue. It was due {bos}. You can still answer while the file is open, but it may now go to the village board.",
    ]
    for (reader, address) in [(dee, "/docket"), (bo, "/"), (lane.applicant, "/files/{lane.id}")] {
      expect reader.open_tab(address).texts(css(".overdue")) == ["Overdue since {bos}"]
    }

    bo.send(lane.answering(1, :consent))
    expect becomes_true(15s, () => tab.count(css(".due-notice")) == 0)
    expect dee.open_tab("/docket").texts(css(".due")) == ["Due {cys}"]
  })
}

test "the docket sorts by due time, with the files that have none last" with test_tabs {
  play(() => {
    Street { lane, dee, bo, cy, .. } = street()
    _ = lane.applied_again(by: bo)
    cys = lane.applied_again(by: cy)
    go_to_day(16)
    dee.send(cys.naming(1, lane.id_of("bo")))
    go_to_day(20)
    lane.revise(street_plan(patio_height: 97, shed_height: 85))

    tab = dee.open_tab("/docket")
    tab.click(css("th button", text: "Answers due"))
    expect tab.texts(css("td:nth-child(2)")) == ["cy", "ann", "bo"]
    expect tab.texts(css("td:nth-child(5)"))
      == ["Due Mar 31, 2027, 9:16 AM", "Due Apr 4, 2027, 9:20 AM", "—"]
  })
}
