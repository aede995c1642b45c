// What becomes of a neighbor's say while their account is disabled.
import server/scenarios
import ./files
import ./lane { Street, street }
import ./main { play }
import ./people

with scenarios

test "no file is completed on the consent of someone who can't take it back" {
  play(() => {
    Street { lane, dee, bo, cy, .. } = street()
    bo.send(lane.answering(1, :consent))
    cy.send(lane.answering(2, :consent))
    dee.send(Server.people.set_disabled(lane.id_of("cy"), true))
    expect lane.complete() fails e and e.kind is :invalid
  })
}

test "a file doesn't wait for a disabled neighbor, but for a clerk" {
  play(() => {
    Street { lane, dee, .. } = street()
    dee.send(Server.people.set_disabled(lane.id_of("cy"), true))
    expect dee.send(Server.files.docket())[0].stage == :naming
  })
}
