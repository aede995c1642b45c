// When answers are due, and what moves that.
import calls { Edit }
import server/scenarios
import ../share/length { Length }
import ../share/zoning { Limit, Limits }
import ./account { joined }
import ./applications
import ./files
import ./lane { Lane, Street, application, go_to_day, street, street_limits, street_plan }
import ./main { play }
import ./notices { mail_from, recipients }
import ./people { invited }

with scenarios

test "an answer is due exactly 14 days after its neighbor is named" {
  play(() => {
    lane = street().lane
    named_at = lane.ann.send(Server.files.history(lane.id))[..2].reversed().map(entry => entry.at)
    expect lane.ann.send(Server.files.one(lane.id)).dues.map(due => (due.neighbor_id, due.at))
      == [(lane.id_of("bo"), named_at[0] + 336h), (lane.id_of("cy"), named_at[1] + 336h)]
  })
}

test "a revision moves a due time only if it makes that neighbor's section worse" {
  play(() => {
    Street { lane, cy, .. } = street()
    cy.send(lane.answering(2, :consent))
    go_to_day(5)
    expect recipients(mail_from(() => lane.revise(street_plan(patio_height: 90)))).is_empty()
    expect lane.due_days() == [14]
    go_to_day(8)
    expect recipients(mail_from(() => lane.revise(street_plan(patio_height: 93)))) == ["bo"]
    expect lane.due_days() == [22]
    go_to_day(9)
    lane.revise(street_plan(patio_height: 93, shed_height: 78))
    expect lane.due_days() == [22]
  })
}

test "a revision that makes another section need an answer mails someone who already owes one" {
  play(() => {
    lane = street(by_shed: "bo").lane
    lane.revise(street_plan(shed_height: 72))
    go_to_day(3)
    expect recipients(mail_from(() => lane.revise(street_plan()))) == ["bo"]
    expect lane.due_days() == [17]
  })
}

const taller_in_rear: Limits = Limits {
  ..street_limits,
  rear: Limit { max_height: Length(7), min_setback: Length(2) },
}

test "a naming, a change of limits and an enabling each start the 14 days again" {
  play(() => {
    (dee, ann, (_, bo_id)) = (invited("dee", :clerk).0, joined("ann"), invited("bo"))
    id = ann.send(Server.applications.apply(application(street_plan())))
    lane = Lane { clerk: dee, ann, id }
    lane.set_limits(street_limits)
    dee.send(lane.naming(1, bo_id))
    go_to_day(6)
    expect recipients(mail_from(() => dee.send(lane.naming(2, bo_id)))).is_empty()
    expect lane.due_days() == [20]
    go_to_day(7)
    lane.set_limits(taller_in_rear)
    expect lane.due_days() == [20]
    go_to_day(9)
    expect recipients(mail_from(() => lane.set_limits(street_limits))).is_empty()
    expect lane.due_days() == [23]
    go_to_day(10)
    lane.set_disabled("bo", true)
    expect lane.due_days().is_empty()

    go_to_day(30)
    later = lane.signed_in_again()
    expect recipients(mail_from(() => later.set_disabled("bo", false))) == ["bo"]
    expect later.due_days() == [44]
  })
}

test "neighbors who are named before the limits are entered are asked when they are" {
  play(() => {
    (dee, ann) = (invited("dee", :clerk).0, joined("ann"))
    id = ann.send(Server.applications.apply(application(street_plan())))
    lane = Lane { clerk: dee, ann, id }
    dee.send(lane.naming(1, invited("bo").1))
    expect lane.due_days().is_empty()
    go_to_day(20)
    lane.set_limits(street_limits)
    expect lane.due_days() == [34]
  })
}
