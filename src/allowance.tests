// Anyone can join, and nothing is ever deleted, so one account mustn't be able to add without end.
import tasks
import server/scenarios { TestClient, wait }
import ../share/revision { Plan }
import ../share/section { Proposal, patio }
import ./applications
import ./lane { Lane, anns_plan, application, asked }
import ./main { kill_and_start, play }
import ./notices { mail_from, recipients }
import ./files

with scenarios

test "a neighbor can't bury an applicant in objections" {
  set_time_limit(2m)
  play(() => {
    (lane, bo, _) = asked()
    sent = mail_from(() => for _ in 0..210 { _ = bo.post_call(lane.answering(1, :objection)) })
    expect recipients(sent).size == 200
    expect lane.applicant.send(Server.files.history(lane.id)).count(entry => entry.by == "bo")
      == 200
  })
}

type Deed = apply | revise | object | change_mind | request_hearing

// The `i`th time is a real change, whatever came before.
fn Deed.do(self, lane: Lane, bo: TestClient, i: Int) {
  match self {
    :apply => _ = bo.send(Server.applications.apply(application(anns_plan())))
    :revise => lane.revise(anns_plan(patio_height: 100 + i))
    :object => bo.send(lane.answering(1, :objection))
    :change_mind => bo.send(lane.answering(1, if i % 2 == 0 { :consent } else { :objection }))
    :request_hearing => lane.applicant.send(lane.requesting_hearing(is_requested: i % 2 == 0))
  }
}

test "whatever a resident does, they get 200 changes a day, and hold up nobody else" {
  set_time_limit(2m)
  deed = each(Deed.all)
  play(() => {
    (lane, bo, cy) = asked()
    wait(25h)  // so that Ann's application doesn't count
    for i in 0..200 { deed.do(lane, bo, i) }
    kill_and_start()
    wait(23h)
    expect deed.do(lane, bo, 200) fails e and e.message.contains("200 changes")
    cy.send(lane.answering(2, :consent))
    wait(1h)
    deed.do(lane, bo, 200)
  })
}

test "calls that come together share the last change of the day" {
  set_time_limit(2m)
  play(() => {
    (lane, bo, _) = asked()
    for i in 0..199 { Deed.apply.do(lane, bo, i) }
    calls = [lane.answering(1, :consent), lane.answering(1, :objection)]
    applying = Server.applications.apply(application(anns_plan()))
    statuses = tasks.map_index(3, i => {
      if i < 2 { bo.post_call(calls[i]).status() } else { bo.post_call(applying).status() }
    })

    expect statuses.count(status => status == 200) == 1
  })
}

test "in one day, a neighbor answers for 20 sections five times, and a clerk has no limit" {
  set_time_limit(2m)
  play(() => {
    (lane, bo, _) = asked()
    (bo_id, cy_id) = (lane.id_of("bo"), lane.id_of("cy"))
    lane.revise(panels(96))
    for round in 0..11 {
      for id in 0..20 {
        neighbor_id = if round % 2 == 0 { bo_id } else { cy_id }
        lane.clerk.send(lane.naming(id, neighbor_id, reason: "Wrong house."))
      }
    }

    for height in 97..102 {
      lane.revise(panels(height))
      for id in 0..20 { bo.send(lane.answering(id, :consent)) }
    }

    lane.complete()
  })
}

fn panels(height: Int) -> Plan {
  sections = List.filled_by(20, id => Proposal { ..patio(height, 24), id, label: "Panel {id}" })
  Plan.of(sections) else panic("20 sections fit")
}
