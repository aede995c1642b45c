// Anyone can join, and nothing is ever deleted, so one account mustn't be able to add without end.
import server/scenarios
import ./lane { asked }
import ./main { play }
import ./notices { mail_from, recipients }
import ./files

with scenarios

test "a neighbor can't bury an applicant in objections" {
  set_time_limit(2m)
  play(() => {
    (lane, bo, _) = asked()
    sent = mail_from(() => for _ in 0..210 { _ = bo.post_call(lane.answering(1, :objection)) })
    expect recipients(sent).size == 200
    expect lane.ann.send(Server.files.history(lane.id)).count(entry => entry.by == "bo") == 200
  })
}
