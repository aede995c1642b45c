// The people and the plan that most scenes share.
import calls { Edit }
import server/scenarios { TestClient }
import ../share/file { FenceFile }
import ../share/revision { Plan, plan_of }
import ../share/section { Proposal, Standing, patio }
import ../share/zoning { Limits, shape_of, village }
import ./account { joined, signed_in }
import ./applications { Application }
import ./files
import ./limits

// `id` is that of Ann's file.
pub data Lane { clerk: TestClient, ann: TestClient, id: Text }

// The patio is too tall, the shed is too close, and the gate is within the limits.
pub fn anns_plan(patio_height: Int = 96) -> Plan {
  [
    patio(patio_height, 24),
    Proposal { id: 2, label: "Shed", side: :rear, shape: shape_of(72, 3) },
    Proposal { id: 3, label: "Gate", side: :front, shape: shape_of(42, 48) },
  ]
}

pub fn application(plan: Plan) -> Application {
  Application { address: "12 Mill Lane", reason: "Deer eat the garden.", plan }
}

// The clerk has entered the limits, and Ann has applied.
pub fn filed() -> Lane {
  (clerk, ann) = (signed_in("admin"), joined("ann"))
  id = ann.send(Server.applications.apply(application(anns_plan())))
  lane = Lane { clerk, ann, id }
  lane.set_limits(village)
  lane
}

pub fn Lane.set_limits(self, new_limits: Limits) {
  _ = @clerk.send(
    Server.limits.set(Edit.of(@clerk.send(Server.limits.current()), some(new_limits)))
  )
}

pub fn Lane.file(self) -> FenceFile { @ann.send(Server.files.one(@id)).file }

pub fn Lane.standings(self) -> List<Standing> {
  shown = @ann.send(Server.files.one(@id))
  shown.file.sections.map(section => section.standing(shown.limits))
}

pub fn Lane.revise(self, plan: Plan) {
  _ = @ann.send(Server.applications.revise(@id, Edit.of(plan_of(@file().sections), plan)))
}
