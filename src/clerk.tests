import tasks
import server/scenarios
import ../share/length { Length }
import ../share/zoning { Limit, village }
import ./account { joined, signed_in }
import ./applications
import ./lane { Lane, anns_plan, application, asked, filed }
import ./main { play }
import ./people { invited }

with scenarios

test "a file can be completed only once every section that breaks a limit is settled" {
  play(() => {
    (lane, (bo, bo_id)) = (filed(), invited("bo"))
    lane.clerk.send(lane.naming(2, none))
    expect lane.complete() fails e and e.message.contains("consent first")
    lane.clerk.send(lane.naming(1, bo_id))
    expect lane.complete() fails e and e.message.contains("consent first")
    bo.send(lane.answering(1, :objection))
    expect lane.complete() fails e and e.message.contains("consent first")
    bo.send(lane.answering(1, :consent))
    expect bo.send(lane.completing()) fails e and e.kind is :forbidden
    expect lane.ann.send(lane.naming(1, none)) fails e and e.kind is :forbidden
    lane.complete()

    expect bo.send(lane.answering(1, :objection)) fails e and e.message.contains("is complete")
    expect lane.revise(anns_plan(patio_height: 99)) fails e and e.message.contains("is complete")
    expect lane.clerk.send(lane.naming(1, none)) fails e and e.message.contains("is complete")
  })
}

test "no file is completed before the limits are entered" {
  play(() => {
    ann = joined("ann")
    id = ann.send(Server.applications.apply(application(anns_plan())))
    expect Lane { clerk: signed_in("admin"), ann, id }.complete() fails e
      and e.message == "Enter the village's limits first."
  })
}

test "a clerk can't handle their own application, or be named as its neighbor" {
  play(() => {
    (ann, ann_id) = invited("ann", :clerk)
    id = ann.send(Server.applications.apply(application(anns_plan())))
    lane = Lane { clerk: signed_in("admin"), ann, id }
    expect lane.ann.send(lane.naming(1, none)) fails e and e.kind is :forbidden
    expect lane.ann.send(lane.completing()) fails e and e.kind is :forbidden
    expect lane.clerk.send(lane.naming(1, ann_id)) fails e and e.message.contains("own neighbor")
  })
}

test "naming someone else drops the answer, and naming the same neighbor doesn't" {
  play(() => {
    (lane, bo, _) = asked()
    behind = lane.naming(1, none)
    bo.send(lane.answering(1, :consent))
    expect lane.clerk.send(behind) fails e and e.code == "changed_elsewhere"
    lane.clerk.send(lane.naming(1, lane.id_of("bo")))
    expect lane.standings()[0] == :consented
    lane.clerk.send(lane.naming(1, lane.id_of("cy")))
    expect lane.standings()[0] == :owed
    expect bo.send(lane.answering(1, :consent)) fails e and e.kind is :not_found
  })
}

test "a neighbor has to be someone who could answer" {
  play(() => {
    (lane, (_, bo_id)) = (filed(), invited("bo"))
    lane.clerk.send(Server.people.set_disabled(bo_id, true))
    expect lane.clerk.send(lane.naming(1, bo_id)) fails e and e.message.contains("disabled")
    expect lane.clerk.send(lane.naming(1, "ghost")) fails e and e.message.contains("no longer has")

    lane.clerk.send(Server.people.invite("di", "di@example.com", :resident))
    lane.clerk.send(lane.naming(1, lane.id_of("di")))
    expect lane.clerk.send(Server.people.withdraw(lane.id_of("di"))) fails e
      and e.message.contains("named as a neighbor")
  })
}

test "an open file follows new limits, and a complete one keeps its own" {
  play(() => {
    (lane, bo, cy) = asked()
    bo.send(lane.answering(1, :consent))
    cy.send(lane.answering(2, :consent))
    stricter = Limits { ..village, front: Limit { max_height: Length(3), min_setback: Length(3) } }
    behind = lane.completing()
    lane.set_limits(stricter)
    expect lane.standings() == [:consented, :consented, :needs_neighbor]
    expect lane.clerk.send(behind) fails e and e.code == "changed_elsewhere"

    lane.set_limits(village)
    lane.complete()
    lane.set_limits(stricter)
    expect lane.standings() == [:consented, :consented, :within_limits]
  })
}

test "if a neighbor objects as the clerk completes the file, exactly one of them succeeds" {
  play(() => {
    (lane, bo, cy) = asked()
    bo.send(lane.answering(1, :consent))
    cy.send(lane.answering(2, :consent))
    racers = [(bo, lane.answering(1, :objection)), (copy lane.clerk, lane.completing())]
    replies = simulate(only: [], () => tasks.map_index(2, i => racers[i].0.post_call(racers[i].1)))
    expect replies.count(reply => reply.status() == 200) == 1
    expect (lane.file().closing is none) == (lane.standings()[0] == :objected)
  })
}
