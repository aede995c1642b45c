// What the record of a closed file has, and who may read it.
import calls { Seen }
import server/scenarios { kill, start }
import ../share/length { Length }
import ../share/zoning { Limit, Limits }
import ./applications
import ./files
import ./lane { Street, go_to_day, street, street_limits }
import ./main { play }

with scenarios

test "a record stays the same, whatever becomes of the limits and the accounts" {
  play(() => {
    Street { lane, cal, cy, .. } = street()
    cy.send(lane.answering(2, :consent))
    lane.ann.send(lane.requesting_hearing())
    due = cal.send(Server.files.one(lane.id)).dues[0].at
    go_to_day(14)
    cal.send(lane.referring())
    record = lane.ann.send(Server.files.record(lane.id))
    expect record.missed == Map.of([1], id => (id, due)) and record.closed_by == "cal"
    expect record.file.sections.map(it => (it.answer?.verdict, it.answer?.version))
      == [(none, none), (:consent, 1)]

    nine_feet = Limit { max_height: Length(9), min_setback: Length(2) }
    for limits in [Limits { front: nine_feet, side: nine_feet, rear: nine_feet }, street_limits] {
      lane.set_limits(limits)
      for is_disabled in [true, false] {
        lane.set_disabled("bo", is_disabled)
        kill()
        start([])
        expect cal.send(Server.files.record(lane.id)) == record
      }
    }
  })
}

test "only a complete or referred file has a record, which no neighbor can read" {
  is_withdrawn = each(false, true)
  play(() => {
    Street { lane, cal, bo, cy, .. } = street()
    bo.send(lane.answering(1, :consent))
    cy.send(lane.answering(2, :consent))
    reading = Server.files.record(lane.id)
    expect lane.ann.send(reading) fails e and e.kind is :not_found
    if is_withdrawn {
      lane.ann.send(Server.applications.withdraw(lane.id, Seen.of(1)))
    } else {
      lane.complete()
    }

    for reader in [lane.ann, cal] {
      reply = reader.post_call(reading)
      expect reply.status() == (if is_withdrawn { 404 } else { 200 }) and not reply.contains("@")
    }

    expect bo.send(reading) fails e and e.message.contains("isn't yours to see")
  })
}
