import server/scenarios { Checkpoint, checkpoint, last_as_reply, wait }
import ../share/length { Length }
import ../share/revision { Plan }
import ../share/section { Proposal, Verdict }
import ../share/zoning { Limit, Limits, village }
import ./lane { Street, anns_plan, asked, filed, go_to_day, street, street_plan }
import ./main { play }
import ./people { invited }

with scenarios

// Lets earlier mail go out, takes a step, and waits for the mail that it causes.
pub fn mail_from(step: fn()) -> Checkpoint {
  wait(5s)
  since = checkpoint()
  step()
  wait(5s)
  since
}

// Everyone who was mailed, in alphabetical order. A name is listed once for each mail to them.
pub fn recipients(since: Checkpoint) -> List<Text> {
  // A call begins "MAIL bo@example.com".
  since.outgoing_calls("MAIL").map(mail => mail.text.cut('@').0.replace("MAIL ", "")).sorted()
}

// The text of the newest mail to this person.
pub fn mail_to(name: Str, since: Checkpoint) -> Text {
  last_as_reply(since.outgoing_calls("MAIL {name}@example.com")).body.trim()
}

test "a neighbor is mailed a link when they're named beside a section that breaks a limit" {
  play(() => {
    ((lane, _, _), (_, di_id)) = (asked(), invited("di"))
    expect recipients(mail_from(() => lane.clerk.send(lane.naming(3, di_id)))).is_empty()
    sent = mail_from(() => lane.clerk.send(lane.naming(1, di_id, reason: "Wrong house.")))
    expect recipients(sent) == ["bo", "di"]
    expect mail_to("di", sent).contains("https://app.example/requests/{lane.id}")
  })
}

test "a neighbor who already owes an answer on a file isn't mailed about it again" {
  play(() => {
    (lane, _, _) = asked()
    naming = lane.naming(2, lane.id_of("bo"), reason: "Wrong house.")
    expect recipients(mail_from(() => lane.clerk.send(naming))) == ["cy"]
  })
}

test "a neighbor who owes an answer isn't mailed for taking the place of one who had answered" {
  play(() => {
    (lane, _, cy) = asked()
    cy.send(lane.answering(2, :consent))
    naming = lane.naming(2, lane.id_of("bo"), reason: "Wrong house.")
    expect recipients(mail_from(() => lane.clerk.send(naming))) == ["cy"]
  })
}

test "a neighbor who is asked again is mailed, even if they owed another answer" {
  play(() => {
    Street { lane, bo, .. } = street(by_shed: "bo")
    bo.send(lane.answering(1, :consent))
    revised = mail_from(() => lane.revise(street_plan(patio_height: 108)))
    expect recipients(revised) == ["bo"] and mail_to("bo", revised).contains("/requests/")

    while_disabled = mail_from(() => {
      for section_id in [1, 2] { bo.send(lane.answering(section_id, :consent)) }
      lane.set_disabled("bo", true)
      lane.revise(street_plan(patio_height: 120, shed_height: 120))
    })

    expect recipients(while_disabled).is_empty()
    enabled = mail_from(() => lane.set_disabled("bo", false))
    expect recipients(enabled) == ["bo"] and mail_to("bo", enabled).contains("/requests/")
    expect lane.standings() == [:owed, :owed]
  })
}

test "a neighbor who is named beside two sections is mailed once" {
  play(() => {
    (lane, (_, bo_id)) = (filed(), invited("bo"))
    sent =
      mail_from(() => for section_id in [1, 2] { lane.clerk.send(lane.naming(section_id, bo_id)) })
    expect recipients(sent) == ["bo"] and mail_to("bo", sent).contains("/requests/")
  })
}

test "a revision mails a neighbor once if it asks them again, and otherwise not at all" {
  set_time_limit(2m)
  on_patio = each<Verdict?>(none, :consent, :objection)
  on_shed = each<Verdict?>(none, :consent)
  (patio_change, shed_change) = each((1, 0), (-1, 0), (1, 1), (0, 1))
  play(() => {
    Street { lane, bo, .. } = street(by_shed: "bo")
    if on_patio is some(verdict) { bo.send(lane.answering(1, verdict)) }
    if on_shed is some(verdict) { bo.send(lane.answering(2, verdict)) }
    is_asked_again =
      patio_change > 0 or shed_change > 0 or (on_patio == :objection and patio_change != 0)
    plan = street_plan(patio_height: 96 + patio_change, shed_height: 84 + shed_change)
    expect recipients(mail_from(() => lane.revise(plan))).size == if is_asked_again { 1 } else { 0 }
  })
}

test "a revision or a new limit mails only those who now owe an answer" {
  play(() => {
    ((lane, bo, _), (_, di_id)) = (asked(), invited("di"))
    lane.clerk.send(lane.naming(3, di_id))
    bo.send(lane.answering(1, :consent))
    expect recipients(mail_from(() => lane.revise(anns_plan(patio_height: 90)))).is_empty()
    expect recipients(mail_from(() => lane.revise(anns_plan(patio_height: 99)))) == ["bo"]
    stricter = Limits { ..village, front: Limit { max_height: Length(3), min_setback: Length(3) } }
    expect recipients(mail_from(() => lane.set_limits(stricter))) == ["di"]
  })
}

test "an applicant is mailed about an objection, and when their file is complete" {
  play(() => {
    (lane, bo, cy) = asked()
    expect recipients(mail_from(() => cy.send(lane.answering(2, :consent)))).is_empty()
    expect recipients(mail_from(() => bo.send(lane.answering(1, :objection)))) == ["ann"]
    bo.send(lane.answering(1, :consent))
    sent = mail_from(() => lane.complete())
    expect recipients(sent) == ["ann"]
    expect mail_to("ann", sent).contains("/files/{lane.id}")
  })
}

test "consents mail nobody, and completing the file mails its applicant alone" {
  play(() => {
    Street { lane, cal, bo, cy, .. } = street()
    consents = mail_from(() => {
      bo.send(lane.answering(1, :consent))
      cy.send(lane.answering(2, :consent))
    })

    expect recipients(consents).is_empty()
    expect recipients(mail_from(() => cal.send(lane.completing()))) == ["ann"]
  })
}

test "a clerk who lives next door gets a neighbor's mail, which links to their request" {
  play(() => {
    Street { lane, cal, dee, cy, .. } = street()
    cy.send(lane.answering(2, :consent))
    named = mail_from(() => dee.send(lane.naming(1, lane.id_of("cal"), reason: "Wrong house")))
    expect recipients(named) == ["bo", "cal"]
    expect mail_to("bo", named).contains("has taken your name off")
    expect mail_to("cal", named).contains("needs your answer")
    expect recipients(mail_from(() => cal.send(lane.answering(1, :objection)))) == ["ann"]
    expect recipients(mail_from(() => lane.applicant.send(lane.requesting_hearing()))).is_empty()

    referred = mail_from(() => dee.send(lane.referring()))
    expect recipients(referred) == ["ann", "cal", "cy"]
    for name in ["cal", "cy"] {
      expect mail_to(name, referred).ends_with("\nhttps://app.example/requests/{lane.id}")
    }
  })
}

test "a revision that asks a neighbor and drops their objection sends them both mails" {
  play(() => {
    Street { lane, bo, .. } = street(by_shed: "bo")
    bo.send(lane.answering(1, :objection))
    bo.send(lane.answering(2, :consent))
    go_to_day(3)
    plan = street_plan(shed_height: 96)
    sent = mail_from(() => lane.revise([Proposal { ..plan[0], label: "Terrace" }, plan[1]]))
    expect recipients(sent) == ["bo", "bo"] and lane.due_days() == [17]
    expect sent.outgoing_calls("MAIL").map(mail => mail.header("subject")).sorted() == [
      "A fence next to you needs your answer",
      "A fence section that you objected to has left the plan",
    ]
  })
}

test "an objector is told once when their sections are removed, renamed or moved" {
  (was_lowered, plan) = (each(false, true), street_plan())
  revised = each<Plan>(
    [plan[1]],
    [Proposal { ..plan[0], label: "Terrace" }, plan[1]],
    [Proposal { ..plan[0], side: :right }, plan[1]],
    [Proposal { ..plan[0], id: 3 }],
  )
  play(() => {
    Street { lane, bo, .. } = street(by_shed: "bo")
    for section_id in [1, 2] { bo.send(lane.answering(section_id, :objection)) }
    if was_lowered { lane.revise(street_plan(patio_height: 90)) }
    sent = mail_from(() => lane.revise(revised))
    expect recipients(sent) == ["bo"]
    expect mail_to("bo", sent)
      == "A fence section that you objected to has left the plan. It was removed, renamed or moved. The clerk's office can say more."
  })
}

test "nobody is told of a section that leaves unless they last objected, and can sign in" {
  (verdict, is_disabled) = each((Verdict.consent, false), (Verdict.objection, true))
  play(() => {
    Street { lane, bo, cy, .. } = street()
    bo.send(lane.answering(1, :objection))
    bo.send(lane.answering(1, verdict))
    cy.send(lane.answering(2, :objection))
    lane.set_disabled("bo", is_disabled)
    expect recipients(mail_from(() => lane.revise([street_plan()[1]]))).is_empty()
  })
}
