// Plays generated steps on the real server and on a plain model, and compares what each person is
// then told. The model is written from NOTES.md, and mustn't call the code in share/.
import server/scenarios { TestClient, kill, start }
import ../share/file { Stage, Tally }
import ../share/length { Length }
import ../share/revision { Effect, Plan, affected }
import ../share/section { Label, Proposal, Resident, Verdict }
import ../share/zoning { Limit, Limits, shape_of, village }
import ./account { signed_in }
import ./files
import ./lane { Lane, asked }
import ./main { play }
import ./notices { mail_from, recipients }
import ./people { invited }
import ./requests

// Few values, so that steps often meet. Lengths are in inches.
type Neighbor = bo | cy

table Height | inches: Int {
  low        | 72
  tall       | 84
  taller     | 96
}

table Setback | inches: Int {
  near        | 3
  far         | 24
}

type Position = Int where 0 <= it <= 2

type Step =
  | resize(Position, Height, Setback)
  | rename(Position)
  | move_to_end(Position)
  | name(Position, Neighbor?)
  | answer(Position, Neighbor, Verdict)
  | all_consent
  | switch_limits
  | switch_disabled(Neighbor)
  | complete
  | restart

type Steps = List<Step> where it.size <= 16

data Row {
  proposal: Proposal,
  is_named: Bool = false,
  neighbor: Neighbor? = none,
  verdict: Verdict? = none,
  last_said: Verdict? = none,  // A revision leaves this.
}

data Model {
  rows: List<Row>,
  is_lax: Bool = false,
  closed_lax: Bool? = none,
  version: Int = 1,
  has_set_aside: Bool = false,
  disabled: List<Neighbor> = [],

  // Those whom the current step mails, even if they already owed an answer.
  told: List<Text> = [],
}

const lax_limit: Limit = Limit { max_height: Length(7), min_setback: Length(0) }
const lax: Limits = Limits { front: lax_limit, side: lax_limit, rear: lax_limit }

fn inches(length: Length) -> Int { length.feet * 12 + length.inches }

fn Model.is_open(self) -> Bool { @closed_lax is none }

fn Model.breaks(self, row: Row) -> Bool {
  (highest, nearest) = match row.proposal.side {
    _ if @closed_lax else @is_lax => (84, 0)
    :front => (48, 36)
    :rear => (78, 12)
    :left | :right => (72, 24)
  }

  inches(row.proposal.shape.height) > highest or inches(row.proposal.shape.setback) < nearest
}

// The sections that need a consent, whether or not they have it.
fn Model.needed(self) -> List<Row> {
  @rows.filter(row => @breaks(row) and (not row.is_named or row.neighbor is not none))
}

// The same sections, but on an open file, those beside a disabled account have no neighbor yet.
fn Model.counted(self) -> List<Row> {
  @needed().map(row => {
    is_vacant = @is_open() and row.neighbor is some(who) and @disabled.has(who)
    if is_vacant { Row { proposal: row.proposal } } else { copy row }
  })
}

fn Model.names_with(self, verdict: Verdict?) -> List<Text> {
  Neighbor.all
    .filter(who => @counted().any(row => row.neighbor == who and row.verdict == verdict))
    .map(who => Text(who.name))
}

fn Model.owing(self) -> List<Text> {
  if @is_open() { @names_with(none) } else { [] }
}

fn Model.stage(self) -> Stage {
  if not @is_open() { return :complete }
  if @counted().any(row => not row.is_named) { return :naming }
  if not @names_with(:objection).is_empty() { return :objected }
  if @owing().is_empty() { :ready } else { :asking }
}

fn resized(row: Row, height: Int, setback: Int) -> Row {
  (was_height, was_setback) =
    (inches(row.proposal.shape.height), inches(row.proposal.shape.setback))
  survives = if row.verdict == :consent {
    height <= was_height and setback >= was_setback
  } else {
    height == was_height and setback == was_setback
  }

  proposal = Proposal { ..row.proposal, shape: shape_of(height, setback) }
  Row { ..row, proposal, verdict: if survives { row.verdict } else { none } }
}

fn is_worse(row: Row, was: Row) -> Bool {
  inches(row.proposal.shape.height) > inches(was.proposal.shape.height)
    or inches(row.proposal.shape.setback) < inches(was.proposal.shape.setback)
}

data World { lane: Lane, other_clerk: TestClient, neighbors: List<TestClient> }

fn names(residents: [Resident]) -> List<Text> { residents.map(it => copy it.name).sorted() }

// Files `rows` as a revision, having checked that the preview foretells what the model then has.
fn World.revise(self, edit model: Model, rows: List<Row>) {
  plan = Plan.of(rows.map(row => row.proposal)) else panic("a model has three sections")
  if not model.is_open() or plan == model.rows.map(row => row.proposal) {
    expect @lane.revise(plan) fails e and e.kind is :invalid
    return
  }

  needed_before = model.needed()
  (model.rows, model.version) = (rows, model.version + 1)
  for row in model.counted() {
    is_still_owed = needed_before.any(was => {
      was.proposal.id == row.proposal.id and was.verdict is none and not is_worse(row, was)
    })

    if row.verdict is none and not is_still_owed and row.neighbor is some(who) {
      model.told.push(who.name)
    }
  }

  shown = @lane.ann.send(Server.files.one(@lane.id))
  previews =
    Effect.all.map(effect => names(affected(effect, shown.file.sections, plan, shown.terms)))
  to_ask = [Effect.asked_again, :newly_asked, :still_owed].flat_map(it => copy previews[Int(it)])
  expect Set.of(to_ask) == Set.of(model.owing())
  expect previews[Int(Effect.consent_survives)] == model.names_with(:consent)
  expect previews[Int(Effect.objection_stands)] == model.names_with(:objection)
  @lane.revise(plan)
}

fn World.answer(self, edit model: Model, at: Int, who: Neighbor, verdict: Verdict) {
  if model.disabled.has(who) { return }  // They can't sign in.
  row = copy model.rows[at]
  answering = @lane.answering(row.proposal.id, verdict)
  if model.is_open() and row.neighbor == who and model.breaks(row) {
    @neighbors[Int(who)].send(answering)
    model.rows[at] = Row { ..row, verdict, last_said: verdict }
  } else {
    expect @neighbors[Int(who)].send(answering) fails e and e.kind is :not_found | :invalid
  }
}

fn World.name(self, edit model: Model, at: Int, neighbor: Neighbor?) {
  row = copy model.rows[at]
  neighbor_id = if neighbor is some(who) { some(@lane.id_of(who.name)) } else { none }
  var naming = @lane.naming(row.proposal.id, neighbor_id)
  if not model.is_open() or (neighbor is some(chosen) and model.disabled.has(chosen)) {
    expect @lane.clerk.send(naming) fails e and e.kind is :invalid
    return
  }

  if row.neighbor is some(objector) and row.last_said == :objection and neighbor != objector {
    expect @lane.clerk.send(naming) fails e and e.kind is :invalid
    naming = @lane.naming(row.proposal.id, neighbor_id, reason: "They've moved.")
    model.has_set_aside = true
    if not model.disabled.has(objector) { model.told.push(objector.name) }
  }

  @lane.clerk.send(naming)
  if not row.is_named or row.neighbor != neighbor {
    model.rows[at] = Row { proposal: row.proposal, is_named: true, neighbor }
  }
}

fn World.complete(self, edit model: Model) {
  if model.is_open() and model.has_set_aside {
    expect @lane.complete() fails e and e.kind is :forbidden
  }

  clerk = if model.has_set_aside { @other_clerk } else { @lane.clerk }
  if model.stage() is :ready {
    clerk.send(@lane.completing())
    model.closed_lax = model.is_lax
  } else {
    expect clerk.send(@lane.completing()) fails e and e.kind is :invalid
  }
}

fn World.switch_disabled(edit self, edit model: Model, who: Neighbor) {
  was_disabled = model.disabled.has(who)
  @lane.set_disabled(who.name, not was_disabled)
  if was_disabled {
    model.disabled.retain(other => other != who)
    @neighbors[Int(who)] = signed_in(who.name)
  } else {
    model.disabled.push(who)
  }
}

fn World.play_step(edit self, edit model: Model, step: Step) {
  var rows = copy model.rows
  match step {
    :resize(at, height, setback) => {
      rows[at] = resized(rows[at], height.inches, setback.inches)
      @revise(edit model, rows)
    }
    :rename(at) => {
      label = Label.of("{rows[at].proposal.label}s") else panic("there are few steps")
      was = replace(edit rows[at], Row { proposal: Proposal { ..rows[at].proposal, label } })
      if model.is_open() and was.last_said == :objection and was.neighbor is some(objector) {
        if not model.disabled.has(objector) { model.told.push(objector.name) }
      }

      @revise(edit model, rows)
    }
    :move_to_end(at) => {
      moved = rows.remove(at)
      @revise(edit model, rows + [moved])
    }
    :name(at, neighbor) => @name(edit model, at, neighbor)
    :answer(at, who, verdict) => @answer(edit model, at, who, verdict)
    :all_consent => for at, row in rows {
      if row.neighbor is some(who) { @answer(edit model, at, who, :consent) }
    }
    :switch_limits => {
      model.is_lax = not model.is_lax
      @lane.set_limits(if model.is_lax { lax } else { village })
    }
    :switch_disabled(who) => @switch_disabled(edit model, who)
    :complete => @complete(edit model)
    :restart => {
      kill()
      start([])
    }
  }
}

fn World.compare(self, model: Model) {
  shown = @lane.ann.send(Server.files.one(@lane.id))
  expect shown.file.version == model.version
  expect shown.file.sections.map(it => (it.proposal, it.answer?.verdict))
    == model.rows.map(row => (row.proposal, row.verdict))
  expect names(shown.file.owing(shown.terms)) == model.owing()

  needed = model.needed()
  tally = Tally {
    given: model.counted().count(row => row.verdict == :consent),
    needed: needed.size,
  }

  for listed in [@lane.ann.send(Server.files.mine()), @lane.clerk.send(Server.files.docket())] {
    expect listed.map(summary => (summary.stage, summary.tally)) == [(model.stage(), tally)]
  }

  for who in Neighbor.all {
    if model.disabled.has(who) { continue }
    requested = @neighbors[Int(who)].send(Server.requests.mine())
    expect requested.flat_map(request => request.excerpt.sections.map(it => it.proposal))
      == needed.filter(row => row.neighbor == who).map(row => row.proposal)
  }
}

test "the server, the preview and the mail agree with a plain model" (steps: Steps) with scenarios {
  set_time_limit(2m)
  play(() => {
    (lane, bo, cy) = asked()
    var model = Model { rows: lane.file().sections.map(it => Row { proposal: it.proposal }) }
    model.rows[0] = Row { ..model.rows[0], is_named: true, neighbor: :bo }
    model.rows[1] = Row { ..model.rows[1], is_named: true, neighbor: :cy }
    var world = World { lane, other_clerk: invited("dee", :clerk).0, neighbors: [bo, cy] }
    for step in steps {
      owed_before = model.owing()
      model.told.clear()
      mailed = recipients(mail_from(() => world.play_step(edit model, step)))
      due = model.owing().filter(name => not owed_before.has(name)) + model.told
      expect mailed.filter(name => name != "ann")
        == Neighbor.all.map(who => Text(who.name)).filter(name => due.has(name))
      world.compare(model)
    }
  })
}
