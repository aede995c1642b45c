// The two scenes that most tests begin with, and the steps that they share.
// - Choose `street` unless you need the other. It has two clerks, the same limits in every yard,
//   and two sections that are both too tall.
// - Choose `asked` if the yards' limits have to differ, or you need a section that's too close or
//   one that's within the limits. Its only clerk is the admin. `filed` is it before any naming.
import calls { Edit, ExportCall, Seen }
import time
import server/scenarios { TestClient, checkpoint, move_clock, wait }
import ../share/file { Address, FenceFile, Stage }
import ../share/length { Length }
import ../share/revision { Plan, plan_of }
import ../share/section { Comment, Proposal, Section, Standing, Verdict, patio }
import ../share/zoning { Limit, Limits, shape_of, village }
import ./account { joined, signed_in }
import ./applications { Application }
import ./clerk { Case, Review }
import ./files
import ./limits
import ./people { id_of, invited }
import ./requests { Question }

// A scene begins just after this.
const day_zero: Moment = time.parse("2027-03-01T09:00:00Z") else panic("that's a time")

// Sets the clock to this many days after the scene began, plus a minute for each, so that it's past
// a time that was set for that day on an earlier one.
pub fn go_to_day(day: Int) { go_to(day_zero + (24h + 1m) * day) }

// Sets the clock, and waits for the server to notice.
pub fn go_to(moment: Moment) {
  move_clock(Duration.from_ms(moment.ms() - checkpoint().at))
  wait(10s)
}

// One file, with its applicant and a clerk to handle it.
pub data Lane { clerk: TestClient, applicant: TestClient, id: Text }

pub fn application(plan: Plan, address: Address = "12 Mill Lane") -> Application {
  Application { address, reason: "Deer eat the garden.", plan }
}

pub fn applied(clerk: TestClient, applicant: TestClient, sent: Application) -> Lane {
  Lane { clerk, applicant, id: applicant.send(Server.applications.apply(sent)) }
}

// ## The street

// Ann is the lane's applicant, and Dee is its clerk. Cal is a clerk too, and neither is an admin.
pub data Street { lane: Lane, cal: TestClient, dee: TestClient, bo: TestClient, cy: TestClient }

const six_feet: Limit = Limit { max_height: Length(6), min_setback: Length(2) }
pub const street_limits: Limits = Limits { front: six_feet, side: six_feet, rear: six_feet }

// Both heights are in inches.
pub fn street_plan(patio_height: Int = 96, shed_height: Int = 84) -> Plan {
  [
    patio(patio_height, 24),
    Proposal { id: 2, label: "Shed", side: :rear, shape: shape_of(shed_height, 24) },
  ]
}

// Ann has applied, and Dee has named Bo beside the patio and `by_shed` beside the shed. That can be
// "eve", who has been invited and hasn't accepted.
pub fn street(by_shed: Str = "cy", has_limits: Bool = true) -> Street {
  (cal, dee) = (invited("cal", :clerk).0, invited("dee", :clerk).0)
  (ann, bo, cy) = (joined("ann"), invited("bo").0, invited("cy").0)
  dee.send(Server.people.invite("eve", "eve@example.com", :resident))
  if has_limits {
    _ = dee.send(Server.limits.set(Edit.of(none, some(street_limits))))
  }

  lane = applied(dee, ann, application(street_plan()))
  dee.send(lane.naming(1, lane.id_of("bo")))
  dee.send(lane.naming(2, lane.id_of(by_shed)))
  Street { lane, cal, dee, bo, cy }
}

// Another file with the street's plan, by this one's applicant or by someone else.
pub fn Lane.applied_again(self, by: TestClient? = none) -> Lane {
  applied(@clerk, by else @applicant, application(street_plan()))
}

// Signs Dee and Ann in again, since a session lasts 30 days.
pub fn Lane.signed_in_again(self) -> Lane {
  Lane { clerk: signed_in("dee"), applicant: signed_in("ann"), id: @id }
}

// ## The scene with three sections

// The patio is too tall, the shed is too close, and the gate is within the limits.
pub fn anns_plan(patio_height: Int = 96) -> Plan {
  [
    patio(patio_height, 24),
    Proposal { id: 2, label: "Shed", side: :rear, shape: shape_of(72, 3) },
    Proposal { id: 3, label: "Gate", side: :front, shape: shape_of(42, 48) },
  ]
}

// Ann has applied, and the admin has entered the limits.
pub fn filed() -> Lane {
  lane = applied(signed_in("admin"), joined("ann"), application(anns_plan()))
  lane.set_limits(village)
  lane
}

// The admin has also named Bo beside the patio and Cy beside the shed. They're returned too.
pub fn asked() -> (Lane, TestClient, TestClient) {
  (lane, (bo, bo_id), (cy, cy_id)) = (filed(), invited("bo"), invited("cy"))
  lane.clerk.send(lane.naming(1, bo_id))
  lane.clerk.send(lane.naming(2, cy_id))
  (lane, bo, cy)
}

// ## Steps

pub fn Lane.id_of(self, name: Str) -> Text { id_of(@clerk, name) }

pub fn Lane.set_disabled(self, name: Str, is_disabled: Bool) {
  @clerk.send(Server.people.set_disabled(@id_of(name), is_disabled))
}

pub fn Lane.set_limits(self, new_limits: Limits) {
  _ = @clerk.send(
    Server.limits.set(Edit.of(@clerk.send(Server.limits.current()), some(new_limits)))
  )
}

pub fn Lane.file(self) -> FenceFile { @applicant.send(Server.files.one(@id)).file }

pub fn Lane.stage(self) -> Stage { @applicant.send(Server.files.mine())[0].stage }

pub fn Lane.standings(self) -> List<Standing> {
  shown = @applicant.send(Server.files.one(@id))
  shown.file.sections.map(section => section.standing(shown.terms))
}

// The day on which each answer that's owed is due, in the order of the sections.
pub fn Lane.due_days(self) -> List<Int> {
  @applicant.send(Server.files.one(@id)).dues.map(due => (due.at - day_zero).ms() / 24h.ms())
}

pub fn Lane.revise(self, plan: Plan) {
  _ = @applicant.send(Server.applications.revise(@id, Edit.of(plan_of(@file().sections), plan)))
}

pub fn Lane.withdraw(self) { @applicant.send(@withdrawing()) }

pub fn Lane.complete(self) { @clerk.send(@completing()) }

fn Lane.section(self, section_id: Int) -> Section {
  @file().sections.first_where(it => it.proposal.id == section_id) else panic("no such section")
}

// These make a call from the file as it is now. Anyone can send it, at once or after a change.

pub fn Lane.naming(
  self,
  section_id: Int,
  neighbor_id: Text?,
  reason: Comment = "",
) -> ExportCall<()> {
  Server.clerk.name_neighbor(@id, Seen.of(@section(section_id)), neighbor_id, reason: reason)
}

pub fn Lane.answering(
  self,
  section_id: Int,
  verdict: Verdict,
  comment: Str = "Mind my roses.",
) -> ExportCall<()> {
  question = Question { section_id, version: @file().version, earlier: @section(section_id).answer }
  Server.requests.answer(@id, Seen.of(question), verdict, comment)
}

pub fn Lane.requesting_hearing(self, is_requested: Bool = true) -> ExportCall<()> {
  Server.applications.set_hearing(@id, Seen.of(@file().version), is_requested)
}

pub fn Lane.withdrawing(self) -> ExportCall<()> {
  Server.applications.withdraw(@id, Seen.of(@file().version))
}

pub fn Lane.completing(self) -> ExportCall<()> {
  shown = @applicant.send(Server.files.one(@id))
  review = Review {
    version: shown.file.version,
    sections: shown.file.sections,
    limits: shown.terms.limits,
  }

  Server.clerk.complete(@id, Seen.of(review))
}

pub fn Lane.referring(self) -> ExportCall<()> {
  shown = @applicant.send(Server.files.one(@id))
  Server.clerk.refer(@id, Seen.of(Case { changes: shown.changes, limits: shown.terms.limits }))
}
