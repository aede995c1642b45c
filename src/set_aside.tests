// What happens when a clerk replaces a neighbor who has objected.
import server/scenarios
import ./lane { Street, street }
import ./main { play }

with scenarios

test "one clerk can't erase an objection and complete the file" {
  play(() => {
    Street { lane, cal, bo, cy, .. } = street()
    cy.send(lane.answering(2, :consent))
    bo.send(lane.answering(1, :objection))
    _ = cal.post_call(lane.naming(1, none))
    _ = cal.post_call(lane.completing())
    expect lane.file().closing is none
  })
}
