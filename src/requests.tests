import tasks
import server/scenarios
import ./files
import ./lane { anns_plan, asked }
import ./main { play }

with scenarios

test "a neighbor sees and answers for only their own sections that break a limit" {
  play(() => {
    (lane, bo, cy) = asked()
    lane.clerk.send(lane.naming(3, lane.id_of("bo")))
    shown = bo.send(Server.requests.mine())
    expect shown.size == 1 and shown[0].excerpt.sections.map(section => section.proposal.id) == [1]
    expect bo.send(Server.files.one(lane.id)) fails e and e.kind is :not_found
    expect bo.send(Server.files.history(lane.id)) fails e and e.kind is :not_found
    expect bo.send(lane.answering(3, :objection)) fails e and e.kind is :not_found
    for other in [cy, copy lane.ann, copy lane.clerk] {
      expect other.send(lane.answering(1, :consent)) fails e and e.kind is :not_found
    }
  })
}

test "an answer to an outdated version is refused, even if its own section is the same" {
  play(() => {
    (lane, bo, cy) = asked()
    (from_bo, from_cy) = (lane.answering(1, :consent), lane.answering(2, :objection))
    lane.revise(anns_plan(patio_height: 90))
    expect bo.send(from_bo) fails e and e.message == outdated
    expect cy.send(from_cy) fails e and e.message == outdated
    expect lane.standings() == [:owed, :owed, :within_limits]
  })
}

test "a revision asks again only the neighbor whose section got worse" {
  play(() => {
    (lane, bo, cy) = asked()
    bo.send(lane.answering(1, :consent))
    cy.send(lane.answering(2, :consent))
    lane.revise(anns_plan(patio_height: 90))
    expect lane.standings() == [:consented, :consented, :within_limits]
    lane.revise(anns_plan(patio_height: 97))
    expect lane.standings() == [:owed, :consented, :within_limits]
  })
}

test "a delayed consent doesn't replace a later objection" {
  play(() => {
    (lane, bo, _) = asked()
    delayed = lane.answering(1, :consent)
    bo.send(lane.answering(1, :objection))
    expect bo.send(delayed) fails e and e.code == "changed_elsewhere"
  })
}

test "a consent that races a taller revision never counts for it" {
  play(() => {
    (lane, bo, _) = asked()
    consenting = lane.answering(1, :consent)
    _ = simulate(only: [], () => {
      tasks.map_index(2, i => {
        if i == 0 {
          _ = bo.post_call(consenting)
        } else {
          lane.revise(anns_plan(patio_height: 120))
        }
      })
    })

    expect lane.file().version == 2 and lane.standings()[0] == :owed
  })
}

test "an answer is saved once, even if the server crashes or its disk fails" {
  set_time_limit(2m)
  play(() => {
    (lane, bo, _) = asked()
    (same_call, consenting) = (bo.with_header("idempotency-key", "k1"), lane.answering(1, :consent))
    _ = simulate(() => same_call.post_call(consenting))
    same_call.send(consenting)
    history = lane.ann.send(Server.files.history(lane.id))
    expect history.count(entry => entry.event is :answered(_, _, _)) == 1
    expect lane.standings()[0] == :consented
  })
}
