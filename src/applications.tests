import server/scenarios { anonymous, kill, start }
import ../share/section { Proposal, patio }
import ./account { joined }
import ./files
import ./lane { anns_plan, application, filed }
import ./main { play }

with scenarios

test "a revision makes one new version, even if it's sent again after a restart" {
  play(() => {
    lane = filed()
    expect lane.standings() == [:needs_neighbor, :needs_neighbor, :within_limits]
    same_call = lane.ann.with_header("idempotency-key", "k1")
    revising =
      Server.applications.revise(lane.id, Edit.of(anns_plan(), anns_plan(patio_height: 72)))
    _ = same_call.send(revising)
    kill()
    start([])
    _ = same_call.send(revising)
    expect lane.standings() == [:within_limits, :needs_neighbor, :within_limits]
    expect lane.ann.send(Server.files.history(lane.id)).map(entry => entry.version) == [2, 1]
  })
}

test "a mistake in a plan is explained" {
  play(() => {
    lane = filed()
    tall = patio(96, 24)
    expect lane.revise(anns_plan()) fails e and e.message.contains("Nothing has changed")
    expect lane.revise([copy tall, copy tall]) fails e and e.message.contains("in the plan twice")
    expect lane.revise([copy tall, Proposal { ..tall, id: 9, label: "patio" }]) fails e
      and e.message.contains("its own name")
    expect lane.ann.send(Server.applications.apply(application([patio(0, 24)]))) fails e
      and e.message == "“Patio” needs a height."
  })
}

test "a screen that's behind can't revise or withdraw a newer plan" {
  play(() => {
    lane = filed()
    lane.revise(anns_plan(patio_height: 90))
    behind = Edit.of(anns_plan(), anns_plan(patio_height: 84))
    expect lane.ann.send(Server.applications.revise(lane.id, behind)) fails e
      and e.code == "changed_elsewhere"
    expect lane.ann.send(Server.applications.withdraw(lane.id, Seen.of(1))) fails e
      and e.code == "changed_elsewhere"
  })
}

test "only the applicant revises or withdraws, and a withdrawal is final" {
  play(() => {
    (lane, stranger) = (filed(), joined("mal"))
    revising =
      Server.applications.revise(lane.id, Edit.of(anns_plan(), anns_plan(patio_height: 90)))
    withdrawing = Server.applications.withdraw(lane.id, Seen.of(1))
    expect lane.clerk.send(revising) fails e and e.kind is :forbidden
    expect lane.clerk.send(withdrawing) fails e and e.kind is :forbidden
    expect stranger.send(revising) fails e and e.kind is :not_found
    expect stranger.send(withdrawing) fails e and e.kind is :not_found
    expect stranger.send(Server.files.one(lane.id)) fails e and e.kind is :not_found
    expect anonymous().send(Server.files.one(lane.id)) fails e and e.kind is :signed_out

    lane.ann.send(withdrawing)
    expect lane.ann.send(revising) fails e and e.message == "This application has been withdrawn."
  })
}
