// What's said of a neighbor who is only invited, and to them.
import test_tabs { css }
import server/scenarios { TestClient, becomes_true, checkpoint }
import ./account { signed_in }
import ./files
import ./lane { Lane, Street, go_to_day, street, street_plan }
import ./main { kill_and_start, play }
import ./notices { mail_from, mail_to, recipients }
import ./people { accept_invitation, invited_by }
import ./requests

with scenarios

fn Lane.unaccepted_now(self, reader: TestClient) -> List<Text> {
  reader.send(Server.files.one(@id)).unaccepted_now
}

test "a clerk sees who hasn't accepted, and inviting them again leaves their due time"
    with test_tabs {
  play(() => {
    lane = street(by_shed: "eve").lane
    due = lane.applicant.send(Server.files.one(lane.id)).dues
    go_to_day(11)
    (tab, notes) = (lane.clerk.open_tab("/files/{lane.id}"), css(".unaccepted"))
    expect tab.texts(notes) == [
      "eve (eve@example.com) hasn't accepted their invitation, and its link lasts only a week. They can be invited again under the same name.",
    ]
    expect not lane.applicant.open_tab("/files/{lane.id}").has_text(css("body"), "invit")

    since = checkpoint()
    tab.click("invited again")
    tab.type("Their name", "eve")
    tab.type("Their email", "eve@example.com")
    tab.click("Invite")
    tab.back()
    go_to_day(12)
    expect tab.count(notes) == 1

    accept_invitation("eve", since)
    expect becomes_true(15s, () => tab.count(notes) == 0)
    expect lane.applicant.send(Server.files.one(lane.id)).dues == due
      and lane.due_days() == [14, 14]
  })
}

test "a clerk isn't told on their own file" {
  play(() => {
    Street { lane, cal, dee, .. } = street()
    own = lane.applied_again(by: cal)
    dee.send(own.naming(1, own.id_of("bo")))
    dee.send(own.naming(2, own.id_of("eve")))
    expect own.unaccepted_now(cal).is_empty()
    expect own.unaccepted_now(dee) == [own.id_of("eve")]
  })
}

type Release = within_limits | disabled | withdrawn

test "a clerk isn't told of someone who no longer owes an answer" {
  release = each(Release.all)
  play(() => {
    lane = street(by_shed: "eve").lane
    match release {
      :within_limits => lane.revise(street_plan(shed_height: 72))
      :disabled => lane.set_disabled("eve", true)
      :withdrawn => lane.withdraw()
    }

    expect lane.unaccepted_now(lane.clerk).is_empty()
  })
}

fn Lane.recorded_answers(self, reader: TestClient) -> List<Text> {
  reader.open_tab("/files/{@id}/record").texts(css("article dl > div:last-child dd"))
}

test "a reminder says how to get in, and the record says who hadn't when it was referred"
    with test_tabs {
  accepts_in_time = each(false, true)
  play(() => {
    lane = street(by_shed: "eve").lane
    lane.applicant.send(lane.requesting_hearing())
    sent = mail_from(() => go_to_day(11))
    reminder = "Reminder: a fence next to you still needs your answer."
    expect recipients(sent) == ["bo", "eve"]
    expect mail_to("bo", sent)
      == "{reminder} Sign in to see the details:\n\nhttps://app.example/requests/{lane.id}"
    expect mail_to("eve", sent)
      == "{reminder} To answer, accept your invitation, or ask the clerk's office for a new one if it has expired."

    go_to_day(12)
    if accepts_in_time { _ = invited_by(lane.clerk, "eve") }
    go_to_day(14)
    lane.clerk.send(lane.referring())
    silence = "No answer. It was due Mar 15, 2027, 9:00 AM"
    excuse = ". They hadn't accepted their invitation when the file was referred"
    expected: List<Text> = [silence, if accepts_in_time { silence } else { silence + excuse }]
    for reader in [lane.clerk, lane.applicant] { expect lane.recorded_answers(reader) == expected }
    expect not lane.applicant.open_tab("/files/{lane.id}?tab=history")
      .has_text(css("body"), "invit")

    if not accepts_in_time { _ = invited_by(lane.clerk, "eve") }
    kill_and_start()
    for reader in [lane.clerk, lane.applicant] { expect lane.recorded_answers(reader) == expected }
  })
}

test "a referral tells of someone who hasn't accepted only if it needed their answer"
    with test_tabs {
  is_needed = each(true, false)
  play(() => {
    Street { lane, cal, dee, bo, .. } = street()
    named = mail_from(() => dee.send(lane.naming(2, lane.id_of("eve"), reason: "Wrong house")))
    expect recipients(named) == ["cy", "eve"] and mail_to("eve", named).contains("Sign in")
    bo.send(lane.answering(1, :objection))
    if not is_needed { lane.revise(street_plan(shed_height: 72)) }
    lane.applicant.send(lane.requesting_hearing())
    if is_needed { go_to_day(14) }

    referred = mail_from(() => cal.send(lane.referring()))
    tab = cal.open_tab("/files/{lane.id}/record")
    shed = tab.texts(css("[aria-label=Shed] dd"))[1..].join("; ")
    if is_needed {
      expect recipients(referred) == ["ann", "bo", "eve"]
      expect mail_to("eve", referred).contains("Sign in")
      expect shed.starts_with("eve; No answer.") and shed.contains("hadn't accepted")
    } else {
      expect recipients(referred) == ["ann", "bo"]
      expect shed == "eve; None needed: this is within the limits"
      expect not tab.screen().contains("invit")
    }
  })
}

test "only a referred file's record tells the applicant, and nothing tells a neighbor" {
  play(() => {
    lane = street(by_shed: "eve").lane
    lane.applicant.send(lane.requesting_hearing())
    go_to_day(14)
    lane.clerk.send(lane.referring())
    eve_id = lane.id_of("eve")
    expect lane.applicant.send(Server.files.record(lane.id)).unaccepted_at_referral == [eve_id]
    expect lane.unaccepted_now(lane.applicant).is_empty()
    expect lane.applicant.send(Server.files.history(lane.id))[0].event == :closed(:referred)
    reply = signed_in("bo").post_call(Server.requests.one(lane.id))
    expect reply.status() == 200 and not reply.contains(eve_id)
  })
}
