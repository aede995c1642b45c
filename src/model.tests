// Plays generated steps on the real server and on a plain model, and compares what each person is
// then told. The model is written from NOTES.md, and mustn't call the code in share/.
import server/scenarios { TestClient }
import ../share/file { Stage, Tally }
import ../share/length { Length }
import ../share/revision { Effect, Plan, affected }
import ../share/section { Label, Proposal, Resident, Verdict }
import ../share/story { Happening }
import ../share/zoning { Limit, Limits, shape_of, village }
import ./account { signed_in }
import ./files
import ./lane { Lane, application, applied, asked, go_to_day }
import ./main { kill_and_start, play }
import ./notices { mail_from, recipients }
import ./people { invited }
import ./requests
import ./warnings { Warnings }

// Few values, so that steps often meet. Lengths are in inches.
type Neighbor = bo | cy

table Height | inches: Int {
  low        | 72
  tall       | 84
  taller     | 96
}

table Setback | inches: Int {
  near        | 3
  far         | 24
}

table Span | days: Int {
  short    | 3
  long     | 11
  whole    | 14
}

type Position = Int where 0 <= it <= 2

type Step =
  | resize(Position, Height, Setback)
  | rename(Position)
  | move_to_end(Position)
  | name(Position, Neighbor?)
  | answer(Position, Neighbor, Verdict)
  | all_consent
  | all_object
  | switch_limits
  | switch_disabled(Neighbor)
  | complete
  | let_pass(Span)
  | set_hearing(Bool)
  | refer
  | restart
  | apply_again

type Steps = List<Step> where it.size <= 16

data Row {
  proposal: Proposal,
  is_named: Bool = false,
  neighbor: Neighbor? = none,
  verdict: Verdict? = none,
  last_said: Verdict? = none,  // A revision leaves this.
}

// A line of a section's story. It's for one neighbor alone, or else for whoever is beside it.
data Told { what: Happening, only_for: Neighbor? = none }

data Model {
  rows: List<Row>,
  is_lax: Bool = false,
  closed_lax: Bool? = none,
  version: Int = 1,
  has_set_aside: Bool = false,
  disabled: List<Neighbor> = [],
  is_hearing_requested: Bool = false,
  is_referred: Bool = false,
  objections: Int = 0,
  replaced: List<(Text, Text)> = [],  // The names of a section and its neighbor, oldest first.
  day: Int = 0,

  // By neighbor, the day on which they were last asked, and whether they've been reminded since.
  asked_on: List<Int> = [0, 0],
  is_reminded: List<Bool> = [false, false],

  // Those whom the current step mails, even if they already owed an answer.
  told: List<Text> = [],
  stories: Map<Int, List<Told>> = Map(),  // by section id, newest first

  // The ids of the withdrawn files on which anyone objected, newest first.
  objected_files: List<Text> = [],

  // The old name and the objector of each section that was renamed after an objection.
  dropped: List<(Text, Text)> = [],
}

const lax_limit: Limit = Limit { max_height: Length(7), min_setback: Length(0) }
const lax: Limits = Limits { front: lax_limit, side: lax_limit, rear: lax_limit }

fn inches(length: Length) -> Int { length.feet * 12 + length.inches }

fn Model.is_open(self) -> Bool { @closed_lax is none }

fn Model.breaks(self, row: Row) -> Bool {
  (highest, nearest) = match row.proposal.side {
    _ if @closed_lax else @is_lax => (84, 0)
    :front => (48, 36)
    :rear => (78, 12)
    :left | :right => (72, 24)
  }

  inches(row.proposal.shape.height) > highest or inches(row.proposal.shape.setback) < nearest
}

// The sections that need a consent, whether or not they have it.
fn Model.needed(self) -> List<Row> {
  @rows.filter(row => @breaks(row) and (not row.is_named or row.neighbor is not none))
}

// The same sections, but on an open file, those beside a disabled account have no neighbor yet.
fn Model.counted(self) -> List<Row> {
  @needed().map(row => {
    is_vacant = @is_open() and row.neighbor is some(who) and @disabled.has(who)
    if is_vacant { Row { proposal: row.proposal } } else { copy row }
  })
}

fn Model.names_with(self, verdict: Verdict?) -> List<Text> {
  Neighbor.all
    .filter(who => @counted().any(row => row.neighbor == who and row.verdict == verdict))
    .map(who => Text(who.name))
}

fn Model.owing(self) -> List<Text> {
  if @is_open() { @names_with(none) } else { [] }
}

fn Model.owed_rows(self) -> List<Row> {
  @counted().filter(row => @is_open() and row.neighbor is not none and row.verdict is none)
}

fn Model.due_days(self) -> List<Int> {
  Neighbor.all.filter(who => @owing().has(who.name)).map(who => @asked_on[Int(who)] + 14).sorted()
}

// Those with a section that has started to need their answer since `earlier`, or has got worse.
fn Model.asked_since(self, earlier: Model) -> List<Neighbor> {
  @owed_rows()
    .filter(row => not earlier.owed_rows().any(was => {
      was.proposal.id == row.proposal.id and was.neighbor == row.neighbor and not is_worse(row, was)
    }))
    .filter_map(row => row.neighbor)
}

fn Model.stage(self) -> Stage {
  if @is_referred { return :referred }
  if not @is_open() { return :complete }
  if @counted().any(row => not row.is_named) { return :naming }
  lacks_consent = @counted().any(row => row.verdict != :consent)
  if @is_hearing_requested and lacks_consent and @due_days().all(due => due <= @day) {
    return :ready_to_refer
  }

  if not @names_with(:objection).is_empty() { return :objected }
  if @owing().is_empty() { :ready } else { :asking }
}

fn resized(row: Row, height: Int, setback: Int) -> Row {
  (was_height, was_setback) =
    (inches(row.proposal.shape.height), inches(row.proposal.shape.setback))
  survives = if row.verdict == :consent {
    height <= was_height and setback >= was_setback
  } else {
    height == was_height and setback == was_setback
  }

  proposal = Proposal { ..row.proposal, shape: shape_of(height, setback) }
  Row { ..row, proposal, verdict: if survives { row.verdict } else { none } }
}

fn is_worse(row: Row, was: Row) -> Bool {
  inches(row.proposal.shape.height) > inches(was.proposal.shape.height)
    or inches(row.proposal.shape.setback) < inches(was.proposal.shape.setback)
}

fn Model.note(edit self, row: Row, line: Told) {
  @stories.get_or_insert(row.proposal.id, []).insert(0, line)
}

// Adds the lines for the version that has just replaced the `earlier` rows.
fn Model.note_version(edit self, earlier: [Row]) {
  for row in copy @rows {
    shape = row.proposal.shape
    match earlier.first_where(it => it.proposal.label == row.proposal.label)?.proposal.shape {
      none => @stories[row.proposal.id] = [Told { what: :proposed(@version, shape) }]
      some(was) => if was != shape { @note(row, Told { what: :revised(@version, was, shape) }) }
    }
  }
}

data World { lane: Lane, other_clerk: TestClient, neighbors: List<TestClient> }

fn names(residents: [Resident]) -> List<Text> { residents.map(it => copy it.name).sorted() }

fn plan_from(rows: [Row]) -> Plan {
  Plan.of(rows.map(row => row.proposal)) else panic("a model has three sections")
}

// Files `rows` as a revision, having checked that the preview foretells what the model then has.
fn World.revise(self, edit model: Model, rows: List<Row>) {
  plan = plan_from(rows)
  if not model.is_open() or plan == model.rows.map(row => row.proposal) {
    expect @lane.revise(plan) fails e and e.kind is :invalid
    return
  }

  earlier = copy model
  (model.rows, model.version, model.is_hearing_requested) = (rows, model.version + 1, false)
  for who in model.asked_since(earlier) { model.told.push(who.name) }
  model.note_version(earlier.rows)

  shown = @lane.applicant.send(Server.files.one(@lane.id))
  previews =
    Effect.all.map(effect => names(affected(effect, shown.file.sections, plan, shown.terms)))
  to_ask = [Effect.asked_again, :newly_asked, :still_owed].flat_map(it => copy previews[Int(it)])
  expect Set.of(to_ask) == Set.of(model.owing())
  newly = previews[Int(Effect.asked_again)] + previews[Int(Effect.newly_asked)]
  expect Set.of(newly) == Set.of(model.asked_since(earlier).map(who => Text(who.name)))
  expect previews[Int(Effect.consent_survives)] == model.names_with(:consent)
  expect previews[Int(Effect.objection_stands)] == model.names_with(:objection)
  @lane.revise(plan)
}

fn World.answer(self, edit model: Model, at: Int, who: Neighbor, verdict: Verdict) {
  if model.disabled.has(who) { return }  // They can't sign in.
  row = copy model.rows[at]
  answering = @lane.answering(row.proposal.id, verdict, comment: "From {who.name}")
  if model.is_open() and row.neighbor == who and model.breaks(row) {
    @neighbors[Int(who)].send(answering)
    model.rows[at] = Row { ..row, verdict, last_said: verdict }
    model.note(row, Told {
      what: :answered(model.version, verdict, "From {who.name}"),
      only_for: who,
    })

    if verdict is :objection { model.objections += 1 }
  } else {
    expect @neighbors[Int(who)].send(answering) fails e and e.kind is :not_found | :invalid
  }
}

fn World.name(self, edit model: Model, at: Int, neighbor: Neighbor?) {
  row = copy model.rows[at]
  neighbor_id = if neighbor is some(who) { some(@lane.id_of(who.name)) } else { none }
  var naming = @lane.naming(row.proposal.id, neighbor_id)
  if not model.is_open() or (neighbor is some(chosen) and model.disabled.has(chosen)) {
    expect @lane.clerk.send(naming) fails e and e.kind is :invalid
    return
  }

  if row.neighbor is some(was) and neighbor != was {
    expect @lane.clerk.send(naming) fails e and e.kind is :invalid
    naming = @lane.naming(row.proposal.id, neighbor_id, reason: "They've moved.")
    sets_aside = row.last_said == :objection
    if sets_aside {
      model.has_set_aside = true
    } else {
      model.replaced.push((row.proposal.label, was.name))
    }

    if (sets_aside or model.breaks(row)) and not model.disabled.has(was) {
      model.told.push(was.name)
    }
  }

  @lane.clerk.send(naming)
  if not row.is_named or row.neighbor != neighbor {
    model.rows[at] = Row { proposal: row.proposal, is_named: true, neighbor }
    if neighbor is not none { model.note(row, Told { what: :named, only_for: neighbor }) }
  }
}

fn World.complete(self, edit model: Model) {
  if model.is_open() and model.has_set_aside {
    expect @lane.complete() fails e and e.kind is :forbidden
  }

  clerk = if model.has_set_aside { @other_clerk } else { @lane.clerk }
  if model.stage() is :ready {
    clerk.send(@lane.completing())
    model.closed_lax = model.is_lax
  } else {
    expect clerk.send(@lane.completing()) fails e and e.kind is :invalid
  }
}

fn World.set_hearing(self, edit model: Model, is_requested: Bool) {
  requesting = @lane.requesting_hearing(is_requested: is_requested)
  if model.is_open() {
    @lane.applicant.send(requesting)
    model.is_hearing_requested = is_requested
  } else {
    expect @lane.applicant.send(requesting) fails e and e.kind is :invalid
  }
}

fn World.refer(self, edit model: Model) {
  if model.is_open() and model.has_set_aside {
    expect @lane.clerk.send(@lane.referring()) fails e and e.kind is :forbidden
  }

  clerk = if model.has_set_aside { @other_clerk } else { @lane.clerk }
  if model.stage() is :ready_to_refer {
    clerk.send(@lane.referring())
    (model.closed_lax, model.is_referred) = (model.is_lax, true)
    for row in model.needed() {
      if row.neighbor is some(who) { model.told.push(who.name) }
    }
  } else {
    expect clerk.send(@lane.referring()) fails e and e.kind is :invalid
  }
}

fn World.let_pass(edit self, edit model: Model, days: Int) {
  model.day += days
  go_to_day(model.day)

  // A session lasts 30 days.
  @lane = Lane { ..@lane, clerk: signed_in("admin"), applicant: signed_in("ann") }
  @other_clerk = signed_in("dee")
  for who in Neighbor.all {
    if not model.disabled.has(who) { @neighbors[Int(who)] = signed_in(who.name) }
    is_time = model.day >= model.asked_on[Int(who)] + 11 and not model.is_reminded[Int(who)]
    if is_time and model.owing().has(who.name) {
      model.told.push(who.name)
      model.is_reminded[Int(who)] = true
    }
  }
}

fn World.switch_disabled(edit self, edit model: Model, who: Neighbor) {
  was_disabled = model.disabled.has(who)
  @lane.set_disabled(who.name, not was_disabled)
  if was_disabled {
    model.disabled.retain(other => other != who)
    @neighbors[Int(who)] = signed_in(who.name)
  } else {
    model.disabled.push(who)
  }
}

// Ann withdraws, and files the same plan. The model then follows the new file.
fn World.apply_again(edit self, edit model: Model) {
  if not model.is_open() {
    expect @lane.withdraw() fails e and e.kind is :invalid
    return
  }

  @lane.withdraw()
  if model.objections > 0 { model.objected_files.insert(0, @lane.id) }
  objectors = model.rows.filter(row => row.last_said == :objection).filter_map(row => row.neighbor)
  model = Model {
    rows: model.rows.map(row => Row { proposal: row.proposal }),
    is_lax: model.is_lax,
    disabled: model.disabled,
    day: model.day,
    told: objectors.filter(who => not model.disabled.has(who)).map(who => Text(who.name)),
    objected_files: model.objected_files,
  }

  model.note_version([])
  @lane = applied(@lane.clerk, @lane.applicant, application(plan_from(model.rows)))
}

fn World.play_step(edit self, edit model: Model, step: Step) {
  var rows = copy model.rows
  match step {
    :resize(at, height, setback) => {
      rows[at] = resized(rows[at], height.inches, setback.inches)
      @revise(edit model, rows)
    }
    :rename(at) => {
      label = Label.of("{rows[at].proposal.label}s") else panic("there are few steps")
      was = replace(edit rows[at], Row { proposal: Proposal { ..rows[at].proposal, label } })
      if model.is_open() and was.last_said == :objection and was.neighbor is some(objector) {
        model.dropped.push((was.proposal.label, objector.name))
        if not model.disabled.has(objector) { model.told.push(objector.name) }
      }

      @revise(edit model, rows)
    }
    :move_to_end(at) => {
      moved = rows.remove(at)
      @revise(edit model, rows + [moved])
    }
    :name(at, neighbor) => @name(edit model, at, neighbor)
    :answer(at, who, verdict) => @answer(edit model, at, who, verdict)
    :all_consent => for at, row in rows {
      if row.neighbor is some(who) { @answer(edit model, at, who, :consent) }
    }
    :all_object => for at, row in rows {
      if row.neighbor is some(who) { @answer(edit model, at, who, :objection) }
    }
    :switch_limits => {
      model.is_lax = not model.is_lax
      @lane.set_limits(if model.is_lax { lax } else { village })
    }
    :switch_disabled(who) => @switch_disabled(edit model, who)
    :complete => @complete(edit model)
    :let_pass(span) => @let_pass(edit model, span.days)
    :set_hearing(is_requested) => @set_hearing(edit model, is_requested)
    :refer => @refer(edit model)
    :restart => kill_and_start()
    :apply_again => @apply_again(edit model)
  }
}

fn World.compare(self, model: Model) {
  shown = @lane.applicant.send(Server.files.one(@lane.id))
  expect shown.file.version == model.version
  expect shown.file.sections.map(it => (it.proposal, it.answer?.verdict))
    == model.rows.map(row => (row.proposal, row.verdict))
  expect names(shown.file.owing(shown.terms)) == model.owing()
  expect @lane.due_days().sorted() == model.due_days()
  expect shown.dues.count(due => due.is_overdue) == model.due_days().count(due => due <= model.day)
  if not model.is_open() { @compare_record(model) }

  warned = @lane.clerk.send(Server.files.one(@lane.id)).warnings
  expect warned.withdrawn.map(it => copy it.id)
    == if model.is_open() { model.objected_files } else { [] }
  expect warned.dropped.map(it => (copy it.label, copy it.by))
    == if model.is_open() { model.dropped } else { [] }
  expect shown.warnings == Warnings {}

  needed = model.needed()
  tally = Tally {
    given: model.counted().count(row => row.verdict == :consent),
    needed: needed.size,
  }

  for listed in [
    @lane.applicant.send(Server.files.mine()),
    @lane.clerk.send(Server.files.docket()),
  ] {
    expect listed.filter(it => it.stage is not :withdrawn).map(it => (it.stage, it.tally))
      == [(model.stage(), tally)]
  }

  for who in Neighbor.all {
    if model.disabled.has(who) { continue }
    requested = @neighbors[Int(who)].send(Server.requests.mine()).filter(it => it.id == @lane.id)
    expect requested.flat_map(request => request.excerpt.sections.map(it => it.proposal))
      == needed.filter(row => row.neighbor == who).map(row => row.proposal)
    for row in needed.filter(it => it.neighbor == who) {
      @compare_story(model, row.proposal.id, who)
    }
  }
}

fn World.compare_story(self, model: Model, section_id: Int, who: Neighbor) {
  story = model.stories.get(section_id) else panic("every section has a story")
  shown = @neighbors[Int(who)].send(Server.requests.so_far(@lane.id, section_id))
  expect shown.map(line => copy line.what)
    == story.filter(it => it.only_for is none or it.only_for == who).map(it => copy it.what)
}

fn World.compare_record(self, model: Model) {
  record = @lane.applicant.send(Server.files.record(@lane.id))
  expect record.missed.keys()
    == model.needed().filter(row => row.verdict is none).map(row => row.proposal.id)
  expect record.earlier_objections.size
    == model.objections - model.rows.count(row => row.verdict == :objection)
  expect record.earlier_objections.any(it => it.set_aside is not none) == model.has_set_aside
  expect record.replacements.map(it => (copy it.label, copy it.neighbor)) == model.replaced
}

// A new file gets its neighbors at once, or few of the later steps would do anything.
fn with_namings(step: Step) -> List<Step> {
  if step is :apply_again { [step, :name(0, :bo), :name(1, :cy)] } else { [step] }
}

test "the server, the preview and the mail agree with a plain model" (steps: Steps) with scenarios {
  set_time_limit(2m)
  play(() => {
    (lane, bo, cy) = asked()
    var model = Model { rows: lane.file().sections.map(it => Row { proposal: it.proposal }) }
    model.note_version([])
    for at, who in Neighbor.all {
      model.rows[at] = Row { ..model.rows[at], is_named: true, neighbor: who }
      model.note(model.rows[at], Told { what: :named, only_for: who })
    }

    var world = World { lane, other_clerk: invited("dee", :clerk).0, neighbors: [bo, cy] }

    // A run is too short to meet a referral often, unless it ends by trying one.
    ending: List<Step> = [:set_hearing(true), :let_pass(:long), :refer, :let_pass(:short), :refer]
    for step in steps.flat_map(with_namings) + ending {
      earlier = copy model
      model.told.clear()
      mailed = recipients(mail_from(() => world.play_step(edit model, step)))
      for who in model.asked_since(earlier) {
        (model.asked_on[Int(who)], model.is_reminded[Int(who)]) = (model.day, false)
      }

      due = model.owing().filter(name => not earlier.owing().has(name)) + model.told
      expect mailed.filter(name => name != "ann")
        == Neighbor.all.map(who => Text(who.name)).filter(name => due.has(name))
      world.compare(model)
    }
  })
}
