// These tests break each rule in state_rules.stet on purpose. The mutations never do, so nothing
// else would notice if a rule were weakened or removed.
import server/saved_state { Tx }
import ../share/file { Closing, Outcome }
import ../share/section {
  Answer, Beside, Comment, Proposal, Resident, Section, Verdict, answered, next_to, patio,
}
import ../share/zoning { village }
import ./dues { Deadline }
import ./file_rules

fn anns_file(section: Section, version: Int = 1) -> FenceFile {
  FenceFile {
    applicant: Resident { id: "ann", name: "Ann" },
    address: "12 Mill Lane",
    reason: "",
    filed_at: Moment.epoch(),
    version,
    sections: [section],
  }
}

fn unnamed() -> FenceFile { anns_file(Section { proposal: patio(96, 12) }) }

fn owed_by(name: Str) -> FenceFile {
  anns_file(Section { proposal: patio(96, 12), beside: next_to(name) })
}

fn consented() -> FenceFile { anns_file(answered(patio(96, 12), :consent)) }

fn objected() -> FenceFile { anns_file(answered(patio(96, 12), :objection)) }

// A second version, which has `section` and adds another.
fn with_shed(section: Section) -> FenceFile {
  shed = Section { proposal: Proposal { ..patio(96, 12), id: 2, label: "Shed" } }
  FenceFile { ..unnamed(), version: 2, sections: [section, shed] }
}

fn closed(file: FenceFile, outcome: Outcome) -> FenceFile {
  FenceFile { ..file, closing: Closing { outcome, at: Moment.epoch(), limits: village } }
}

fn due_in(time_left: Duration) -> Deadline { Deadline { due: Moment.epoch() + time_left } }

// A State that has the village's limits, and in which `file` has the id "1".
fn state_with(file: FenceFile?) -> State {
  var db = State { limits: village }
  if file is some(saved) { db.files.insert("1", Private("ann", saved)) }
  db
}

fn tx_by(user_id: Str, role: Role) -> Tx {
  saved_state.fake_tx(user_id, Moment.epoch(), role.rank())
}

// The first rule that `tx` breaks by making this edit to `before`.
fn first_broken(before: State, take tx: Tx, make_edit: fn(edit State, edit Tx)) -> Text? {
  var after = copy before
  make_edit(edit after, edit tx)
  saved_state.run_rules(before, after, edit tx)
  tx.broken_rule.map(broken => Text("{broken.text()}"))
}

// The same, from the State that most tests use. There the caller has a name, `file` has a history,
// and Bo and Cy have 14 days left, so they can be asked.
fn broken_rule(
  user_id: Str,
  role: Role,
  file: FenceFile?,
  make_edit: fn(edit State, edit Tx),
) -> Text? {
  var before = state_with(file)
  before.names.put(user_id, user_id)
  for name in ["bo", "cy"] { before.deadlines.put(("1", name), due_in(336h)) }
  if file is not none {
    before.history.insert(("1", "0"), Private("ann", entry_by("Ann", :filed([]))))
  }

  first_broken(before, tx_by(user_id, role), make_edit)
}

fn State.close(edit self, edit tx: Tx, file: FenceFile, outcome: Outcome) {
  @save_file(edit tx, "1", closed(file, outcome), :closed(outcome))
}

const entry_rule = "a change adds one entry, which says who did what, when, and to which version"

// This overlooks that rule, which would refuse most bad changes too, and so hide a fault in any
// of the others. That one is tested with `may_record`.
fn is_allowed(
  user_id: Str,
  role: Role,
  file: FenceFile?,
  make_edit: fn(edit State, edit Tx),
) -> Bool {
  broken = broken_rule(user_id, role, file, make_edit)
  broken is none or broken == entry_rule
}

fn may_save(user_id: Str, role: Role, from: FenceFile?, to: FenceFile) -> Bool {
  is_allowed(user_id, role, from, (db, tx) => db.save_file(edit tx, "1", to, :filed([])))
}

// ## People's names

test "only a clerk can set someone else's name" {
  expect is_allowed("ann", :resident, none, (db, _) => db.names.put("ann", "Ann"))
  expect not is_allowed("bo", :resident, none, (db, _) => db.names.put("ann", "Ann"))
  expect is_allowed("bo", :clerk, none, (db, _) => db.names.put("ann", "Ann"))
}

test "a neighbor keeps their name while they're on a file" {
  expect is_allowed("bo", :admin, owed_by("cy"), (db, _) => db.names.put("bo", "Ed"))
  expect is_allowed("bo", :admin, owed_by("bo"), (db, _) => db.names.put("bo", "bo"))
  expect not is_allowed("bo", :admin, owed_by("bo"), (db, _) => db.names.put("bo", "Ed"))
  expect not is_allowed("bo", :admin, owed_by("bo"), (db, _) => db.names.remove("bo"))
}

// ## The limits

const stricter: Limits = Limits { ..village, side: village.front }

fn record_by(by: Str, after: Limits = stricter) -> LimitsChange {
  LimitsChange { at: Moment.epoch(), by, before: village, after }
}

fn may_set_limits(user_id: Str, role: Role, file: FenceFile?, limits: Limits) -> Bool {
  is_allowed(user_id, role, file, (db, _) => {
    db.limits = limits
    if limits != village {
      db.limits_history.insert("1", record_by(user_id, after: limits))
    }
  })
}

test "only a clerk sets the limits" (limits: Limits) {
  expect may_set_limits("bo", :clerk, none, limits)
  expect may_set_limits("bo", :resident, none, limits) == (limits == village)
}

test "nobody sets the limits while an application of their own is open" {
  expect not may_set_limits("ann", each(:clerk, :admin), unnamed(), stricter)
  expect may_set_limits("ann", :clerk, closed(consented(), each(:complete, :withdrawn)), stricter)
  expect may_set_limits("bo", :clerk, consented(), stricter)
}

// Whether Cal can leave these limits and these records, when there was one record, which was Dee's.
fn may_leave(limits: Limits?, records: [LimitsChange]) -> Bool {
  var before = state_with(none)
  before.names.put("cal", "cal")
  before.limits_history.insert("0", record_by("dee"))
  first_broken(before, tx_by("cal", :clerk), (db, _) => {
    db.limits = limits
    db.limits_history.remove("0")
    for i, record in records { db.limits_history.insert("{i}", record) }
  }) is none
}

test "each change of limits adds one true record, and no record is altered or lost" {
  (dees, cals) = (record_by("dee"), record_by("cal"))
  expect may_leave(stricter, [dees, cals]) and may_leave(village, [dees])
  expect not may_leave(stricter, [dees]) and not may_leave(none, [dees])
  expect not may_leave(stricter, [dees, cals, cals]) and not may_leave(stricter, [cals, cals])
  expect not may_leave(village, [dees, record_by("cal", after: village)])
  expect not may_leave(village, [])
  wrong = each(
    LimitsChange { ..cals, by: "dee" },
    LimitsChange { ..cals, at: Moment.epoch() + 1s },
    LimitsChange { ..cals, before: none },
    LimitsChange { ..cals, after: village },
  )
  expect not may_leave(stricter, [dees, wrong])
}

// ## A file as a whole

test "no file is deleted or reassigned, and a closed one never changes" {
  expect not is_allowed("ann", :admin, unnamed(), (db, tx) => {
    db.save_file(edit tx, "1", unnamed(), :filed([]))
    db.files.remove("1")
  })

  taken = FenceFile { ..unnamed(), applicant: Resident { id: "bo", name: "Bo" } }
  expect not may_save("bo", :admin, unnamed(), taken)
  expect not is_allowed("ann", :admin, unnamed(), (db, tx) => {
    db.save_file(edit tx, "1", unnamed(), :filed([]))
    db.files.put("1", Private("bo", unnamed()))
  })

  expect not may_save("ann", :admin, closed(consented(), each(:complete, :withdrawn)), consented())
}

test "nobody changes a file's address, reason or date" {
  changed = each(
    FenceFile { ..unnamed(), address: "14 Mill Lane" },
    FenceFile { ..unnamed(), reason: "Privacy." },
    FenceFile { ..unnamed(), filed_at: Moment.epoch() + 1s },
  )
  expect not may_save("ann", :admin, unnamed(), changed)
}

test "a revision can't list a section twice, so that one consent covers two" {
  twice = FenceFile {
    ..consented(),
    version: 2,
    sections: consented().sections + consented().sections,
  }

  expect not may_save("ann", :resident, consented(), twice)
  expect not may_save("ann", :resident, none, FenceFile { ..unnamed(), sections: [] })
  expect not may_save(
    "ann",
    :resident,
    consented(),
    with_shed(Section { proposal: Proposal { ..patio(96, 12), id: 2 } }),
  )
}

test "a file that another release saved is checked too" {
  expect file_rules.is_sound(each(unnamed(), owed_by("bo"), consented(), objected()))
  section = consented().sections[0]
  unsound = each(
    owed_by("ann"),
    anns_file(Section { ..section, proposal: patio(97, 12) }),
    anns_file(Section { ..section, proposal: patio(96, 11) }),
    anns_file(Section { ..section, beside: :nobody }),
  )
  expect broken_rule("ann", :resident, unsound, (db, tx) => {
    db.close(edit tx, unsound, :withdrawn)
  }) == "every file is sound"
}

// ## A file's sections, and who is beside them

test "only the applicant changes a plan, and that makes a new version" {
  lower = Section { proposal: patio(90, 12) }
  expect may_save("ann", :resident, unnamed(), anns_file(lower, version: 2))
  expect not may_save("ann", :resident, unnamed(), anns_file(lower, version: each(0, 1, 3)))
  expect not may_save("ann", :resident, unnamed(), FenceFile { ..unnamed(), version: 2 })
  expect not may_save("ann", :resident, none, FenceFile { ..unnamed(), version: 2 })
  expect not may_save("cal", :clerk, unnamed(), anns_file(lower, version: 2))
  expect not may_save("cal", :clerk, none, unnamed())
}

test "only a clerk names a neighbor, and never the applicant" {
  expect may_save("cal", :clerk, unnamed(), owed_by("bo"))
  expect not may_save("cal", :clerk, unnamed(), owed_by("ann"))
  expect not may_save("bo", :resident, unnamed(), owed_by("bo"))
  expect not may_save("ann", :clerk, unnamed(), owed_by("bo"))
}

test "only another clerk can take a neighbor off a section" {
  from = each(owed_by("bo"), consented(), objected())
  expect may_save("cal", :clerk, from, owed_by("cy"))
  expect not may_save(each("mal", "bo"), :resident, from, unnamed())
  expect not may_save(
    "ann",
    :clerk,
    from,
    anns_file(Section { proposal: patio(99, 12) }, version: 2),
  )
}

// ## Answers

test "only a section's neighbor answers for it" {
  expect may_save("bo", :resident, owed_by("bo"), consented())
  expect not may_save(each("ann", "cal"), :admin, owed_by("bo"), consented())

  inherited = anns_file(Section { ..consented().sections[0], beside: next_to("cy") })
  expect not may_save("cal", :clerk, consented(), inherited)

  // A clerk who lives next door can't name themselves and answer at once, or answer as they leave.
  expect not may_save("bo", :clerk, unnamed(), consented())
  expect not may_save("bo", :clerk, owed_by("bo"), inherited)
}

test "an answer to an outdated version isn't saved" {
  (from, to) = (FenceFile { ..owed_by("bo"), version: 2 }, FenceFile { ..consented(), version: 2 })
  expect not may_save("bo", :resident, from, to)

  // Nor is one to a taller fence than the plan has, which would leave room to grow.
  taller = Section { ..answered(patio(99, 12), :consent), proposal: patio(96, 12) }
  expect not may_save("bo", :resident, owed_by("bo"), anns_file(taller))
}

test "nobody erases an answer, though its neighbor can change it" {
  expect may_save("bo", :resident, objected(), consented())
  expect may_save("bo", :resident, consented(), objected())
  expect not may_save(
    each("mal", "ann", "bo"),
    :admin,
    each(consented(), objected()),
    owed_by("bo"),
  )
}

test "naming the same account under another name doesn't end its answer" {
  beside = Beside.neighbor(Resident { id: "bo", name: "Robert" })
  renamed = anns_file(Section { proposal: patio(96, 12), beside })
  expect not may_save("cal", :clerk, each(consented(), objected()), renamed)
}

test "a revision has to keep an answer that still applies, and end one that doesn't" {
  (verdict, height, setback, survives) = each(
    (Verdict.consent, 95, 13, true),
    (Verdict.consent, 96, 12, true),
    (Verdict.consent, 97, 13, false),
    (Verdict.consent, 95, 11, false),
    (Verdict.objection, 96, 12, true),
    (Verdict.objection, 95, 13, false),
    (Verdict.objection, 97, 12, false),
  )
  earlier = answered(patio(96, 12), verdict)
  kept = Section { ..earlier, proposal: patio(height, setback) }
  ended = Section { ..kept, answer: none }
  expect may_save("ann", :resident, anns_file(earlier), with_shed(kept)) == survives
  expect may_save("ann", :resident, anns_file(earlier), with_shed(ended)) == not survives
}

test "a consent can't be taken to another section" {
  same = patio(96, 12)
  other = each(
    Proposal { ..same, id: 2 },
    Proposal { ..same, side: :right },
    Proposal { ..same, label: "Shed" },
  )
  moved = Section { ..consented().sections[0], proposal: other }
  expect may_save("ann", :resident, consented(), anns_file(Section { proposal: other }, version: 2))
  expect not may_save("ann", :resident, consented(), anns_file(moved, version: 2))
}

test "a neighbor isn't left with another's lapsed answer, or one that nobody gave" {
  lapsed = Section {
    proposal: patio(99, 12),
    beside: next_to("bo"),
    lapsed: objected().sections[0].answer,
  }

  revised = anns_file(lapsed, version: 2)
  expect may_save("ann", :resident, objected(), revised)
  expect not may_save("ann", :resident, each(owed_by("bo"), consented()), revised)

  left_to_cy = Section { ..lapsed, beside: next_to("cy") }
  expect may_save(
    "cal",
    :clerk,
    revised,
    anns_file(Section { ..left_to_cy, lapsed: none }, version: 2),
  )
  expect not may_save("cal", :clerk, revised, anns_file(left_to_cy, version: 2))
  expect not may_save(
    "cal",
    :clerk,
    objected(),
    anns_file(Section { ..left_to_cy, proposal: patio(96, 12) }),
  )
}

// ## Withdrawing, completing and referring

fn for_hearing(file: FenceFile) -> FenceFile { FenceFile { ..file, is_hearing_requested: true } }

test "only the applicant asks for a hearing or takes that back, and a revision cancels it" {
  (from, to) = each((objected(), for_hearing(objected())), (for_hearing(objected()), objected()))
  expect may_save("ann", :resident, from, to)
  expect not may_save(each("bo", "cal"), :clerk, from, to)

  revised = with_shed(objected().sections[0])
  expect may_save("ann", :resident, from, revised)
  expect not may_save("ann", :resident, from, for_hearing(revised))
  expect not may_save("ann", :resident, none, for_hearing(unnamed()))
}

test "only the applicant withdraws" {
  expect may_save("ann", :resident, unnamed(), closed(unnamed(), :withdrawn))
  expect not may_save("cal", :clerk, unnamed(), closed(unnamed(), :withdrawn))
}

test "only another clerk completes a file, and only with every consent" {
  expect may_save("cal", :clerk, consented(), closed(consented(), :complete))
  expect not may_save("bo", :resident, consented(), closed(consented(), :complete))
  expect not may_save("ann", :clerk, consented(), closed(consented(), :complete))

  lax = Closing { outcome: :complete, at: Moment.epoch(), limits: none }
  expect not may_save("cal", :clerk, consented(), FenceFile { ..consented(), closing: lax })

  unsettled = each(unnamed(), owed_by("bo"), objected())
  expect not may_save("cal", :clerk, unsettled, closed(unsettled, :complete))
}

test "only another clerk refers a file, on request, if it lacks a consent but no neighbor" {
  stuck = for_hearing(objected())
  expect may_save("cal", :clerk, stuck, closed(stuck, :referred))
  expect not may_save("bo", :resident, stuck, closed(stuck, :referred))
  expect not may_save("ann", :clerk, stuck, closed(stuck, :referred))

  unready = each(
    objected(),
    for_hearing(consented()),
    for_hearing(with_shed(objected().sections[0])),
    for_hearing(anns_file(answered(patio(72, 24), :objection))),
  )
  expect not may_save("cal", :clerk, unready, closed(unready, :referred))
}

// Adds an account for Bo, who is only invited, and returns its id.
fn add_bo(edit tx: Tx, is_disabled: Bool = false) -> Text {
  bo = members.add_account(edit tx, "bo", members.no_password(), database)
  if is_disabled {
    members.disable(edit tx, bo.id, members.allowed_by_app(), database)
  }

  bo.id
}

test "no file is referred while its objector is disabled" {
  is_disabled = each(false, true)
  var clerks = tx_by("cal", :clerk)
  beside = next_to(add_bo(edit clerks, is_disabled: is_disabled))
  file = for_hearing(anns_file(Section { ..objected().sections[0], beside }))
  broken = first_broken(state_with(file), clerks, (db, tx) => db.close(edit tx, file, :referred))
  expect (broken is not none) == is_disabled
}

test "no file is completed on the consent of a disabled account" {
  (is_disabled, height, outcome) =
    (each(false, true), each(72, 96), each(Outcome.complete, :withdrawn))
  var closers = tx_by(if outcome is :complete { "cal" } else { "ann" }, :clerk)
  beside = next_to(add_bo(edit closers, is_disabled: is_disabled))
  file = anns_file(Section { ..answered(patio(height, 24), :consent), beside })
  broken = first_broken(state_with(file), closers, (db, tx) => db.close(edit tx, file, outcome))
  expect (broken is not none) == (is_disabled and height == 96 and outcome is :complete)
}

test "no file is referred before each missing answer is due" {
  (deadline, is_due) =
    each<(Deadline?, Bool)>((none, false), (due_in(1ms), false), (due_in(0s), true))
  file = for_hearing(owed_by("bo"))
  expect is_allowed_with(deadline, "cal", file, (db, tx) => db.close(edit tx, file, :referred))
    == is_due
}

test "a referral notes just who owes an answer and hasn't accepted their invitation" {
  (is_invited, is_silent, is_noted) = (each(false, true), each(false, true), each(false, true))
  var clerks = tx_by("cal", :clerk)
  id = if is_invited { add_bo(edit clerks) } else { "bo" }
  section = (if is_silent { owed_by("bo") } else { objected() }).sections[0]
  file = for_hearing(anns_file(Section { ..section, beside: next_to(id) }))
  var before = state_with(file)
  before.deadlines.put(("1", id), due_in(0s))
  broken = first_broken(before, clerks, (db, tx) => {
    db.close(edit tx, file, :referred)
    if is_noted { db.unaccepted_at_referral.put("1", [id]) }
  })

  expect (broken is none) == (is_noted == (is_invited and is_silent))
}

test "only a file's referral changes its note of who hadn't accepted" {
  file = each(owed_by("bo"), closed(for_hearing(owed_by("bo")), :referred))
  (was, now) = each<(List<Text>?, List<Text>?)>((none, ["bo"]), (["bo"], []), (["bo"], none))
  var before = state_with(file)
  if was is some(ids) { before.unaccepted_at_referral.put("1", ids) }
  expect first_broken(before, tx_by("cal", :clerk), (db, _) => {
    db.unaccepted_at_referral.remove("1")
    if now is some(ids) { db.unaccepted_at_referral.put("1", ids) }
  }) is not none
}

// ## A file's history

test "every change to a file is recorded, and history is never rewritten" {
  expect not is_allowed(
    "cal",
    :clerk,
    unnamed(),
    (db, _) => db.files.put("1", Private("ann", owed_by("bo"))),
  )
  expect not is_allowed("cal", :admin, unnamed(), (db, _) => db.history.remove(("1", "0")))
}

// Whether Ann, Bo or the clerk Cal can record this change with `entry`. It's fair in other ways.
fn may_record(user_id: Str, from: FenceFile?, to: FenceFile, entry: Entry) -> Bool {
  broken = broken_rule(
    user_id,
    if user_id == "cal" { :clerk } else { :resident },
    from,
    (db, _) => {
      db.usage.put(user_id, Usage { since: Moment.epoch(), changes: 1 })
      if entry.event is :set_aside(_, _, _, _) { db.set_asides.put(("1", user_id), ()) }
      db.files.put("1", Private("ann", to))
      db.history.insert(("1", "1"), Private("ann", entry))
    },
  )

  expect broken is none or broken == entry_rule
  broken is none
}

fn entry_by(by: Str, event: FileEvent, version: Int = 1) -> Entry {
  Entry { at: Moment.epoch(), by, version, event }
}

data Recorded { user_id: Text, from: FenceFile?, to: FenceFile, event: FileEvent }

fn setting_aside(objector: Str, reason: Comment) -> FileEvent {
  :set_aside("Patio", next_to("cy"), Resident { id: objector, name: objector }, reason)
}

fn replacing(neighbor: Str, reason: Comment) -> FileEvent {
  :replaced("Patio", next_to("cy"), Resident { id: neighbor, name: neighbor }, reason)
}

// A change of each kind, with its true event. Each event is false of the other changes.
fn recorded_changes() -> List<Recorded> {
  lower = anns_file(Section { proposal: patio(90, 12) }, version: 2)
  changes: List<(Text, FenceFile?, FenceFile, FileEvent)> = [
    ("ann", none, unnamed(), :filed([patio(96, 12)])),
    ("ann", unnamed(), lower, :filed([patio(90, 12)])),
    ("cal", unnamed(), owed_by("bo"), :named("Patio", next_to("bo"))),
    ("cal", unnamed(), owed_by("cy"), :named("Patio", next_to("cy"))),
    ("cal", owed_by("bo"), owed_by("cy"), replacing("bo", "Bo has moved.")),
    ("cal", consented(), owed_by("cy"), replacing("bo", "Bo has moved.")),
    ("cal", objected(), owed_by("cy"), setting_aside("bo", "Bo has moved.")),
    ("bo", owed_by("bo"), consented(), :answered("Patio", :consent, "")),
    ("bo", consented(), objected(), :answered("Patio", :objection, "")),
    ("ann", objected(), for_hearing(objected()), :hearing(true)),
    ("ann", for_hearing(objected()), objected(), :hearing(false)),
    ("cal", consented(), closed(consented(), :complete), :closed(:complete)),
    ("ann", consented(), closed(consented(), :withdrawn), :closed(:withdrawn)),
  ]

  changes.map(((user_id, from, to, event)) => Recorded { user_id, from, to, event })
}

test "an entry has the right person, time and version" {
  Recorded { user_id, from, to, event } = recorded_changes()[each(0..13)]
  entry = entry_by(user_id, event, version: to.version)
  expect may_record(user_id, from, to, entry)
  wrong = each(
    Entry { ..entry, by: "mal" },
    Entry { ..entry, at: Moment.epoch() + 1s },
    Entry { ..entry, version: to.version + 1 },
  )
  expect not may_record(user_id, from, to, wrong)
}

test "an entry has the right event" {
  Recorded { user_id, from, to, event } = recorded_changes()[each(0..13)]
  near_misses: List<FileEvent> = [
    :named("Shed", next_to("bo")),
    :answered("Shed", :consent, ""),
    :answered("Patio", :consent, "Gladly."),
    setting_aside("bo", " "),
    setting_aside("di", "Bo has moved."),
    replacing("bo", " "),
    replacing("di", "Bo has moved."),
  ]

  for told in recorded_changes().map(change => change.event) + near_misses {
    expect may_record(user_id, from, to, entry_by(user_id, told, version: to.version))
      == (told == event)
  }
}

test "an entry can't stand for two changes, or for none" {
  naming = entry_by("cal", :named("Patio", next_to("bo")), version: 2)
  from = with_shed(unnamed().sections[0])
  var to = with_shed(owed_by("bo").sections[0])
  expect may_record("cal", from, to, naming)
  expect not may_record("cal", to, to, naming)
  to.sections[1].beside = :nobody
  expect not may_record("cal", from, to, naming)
  expect not may_record("cal", from, to, Entry { ..naming, event: :named("Shed", :nobody) })

  both = entry_by("ann", each(FileEvent.hearing(true), FileEvent.closed(:withdrawn)))
  expect not may_record("ann", objected(), closed(for_hearing(objected()), :withdrawn), both)

  waived = anns_file(Section { proposal: patio(96, 12), beside: :nobody })
  told = each(FileEvent.closed(:complete), FileEvent.named("Patio", :nobody))
  expect not may_record("cal", objected(), closed(waived, :complete), entry_by("cal", told))
}

test "an entry can't pass off an old answer or closing as new, or hide a revision" {
  answering = entry_by("bo", :answered("Patio", :consent, ""))
  expect not may_record("cal", consented(), consented(), Entry { ..answering, by: "cal" })
  var later = consented()
  later.sections[0].answer = later.sections[0].answer.map(it => Answer { ..it, at: it.at + 1s })
  expect not may_record("bo", later, later, answering)

  withdrawing = entry_by("ann", :closed(:withdrawn))
  withdrawn = closed(unnamed(), :withdrawn)
  expect not may_record("ann", withdrawn, withdrawn, withdrawing)
  postdated = Closing { outcome: :withdrawn, at: Moment.epoch() + 1s, limits: village }
  expect not may_record(
    "ann",
    unnamed(),
    FenceFile { ..withdrawn, closing: postdated },
    withdrawing,
  )

  revised = closed(anns_file(Section { proposal: patio(90, 12) }, version: 2), :withdrawn)
  told = each(FileEvent.closed(:withdrawn), FileEvent.filed([patio(90, 12)]))
  expect not may_record("ann", unnamed(), revised, entry_by("ann", told, version: 2))
}

test "nothing is added to a closed file's history, from which its record is made" {
  (file, event) = (closed(consented(), :complete), each(recorded_changes()).event)
  user_id = each("ann", "bo", "cal")
  expect not may_record(user_id, file, file, entry_by(user_id, event))
}

test "an entry isn't added twice, or where its applicant can't read it" {
  entry = entry_by("cal", :named("Patio", next_to("bo")))
  owners = each(["ann", "ann"][..], ["cal"][..])
  expect broken_rule("cal", :clerk, unnamed(), (db, _) => {
    db.files.put("1", Private("ann", owed_by("bo")))
    for i, owner in owners { db.history.insert(("1", "{i + 1}"), Private(owner, entry)) }
  }) == entry_rule
}

// ## The day's allowance

// Whether Bo, who is a resident, can consent and leave `counted` as his usage, and `other` as Cy's.
fn may_count(was: Usage?, counted: Usage?, other: Usage? = none) -> Bool {
  var before = state_with(owed_by("bo"))
  if was is some(row) { before.usage.put("bo", row) }
  first_broken(before, tx_by("bo", :resident), (db, _) => {
    db.files.put("1", Private("ann", consented()))
    db.history.insert(("1", "1"), Private("ann", entry_by("", :answered("Patio", :consent, ""))))
    if counted is some(row) { db.usage.put("bo", row) }
    if other is some(row) { db.usage.put("cy", row) }
  }) is none
}

fn used(changes: Int, ago: Duration = 0s) -> Usage {
  Usage { since: Moment.epoch() - ago, changes }
}

test "a resident's changes are counted, and stop at the day's allowance" {
  expect may_count(none, used(1))
  expect may_count(used(199, ago: 23h), used(200, ago: 23h))
  expect may_count(used(200, ago: 24h), used(1))
  expect not may_count(none, none)
  expect not may_count(used(5, ago: 1h), each(used(5, ago: 1h), used(1), used(6, ago: 23h)))
  expect not may_count(used(200, ago: 23h), each(used(201, ago: 23h), used(1)))
  expect not may_count(none, used(1), other: used(200))
}

// ## Setting an objection aside

// Bo objected to a taller patio than the plan now has.
fn lowered() -> FenceFile {
  lapsed = answered(patio(99, 12), :objection).answer
  anns_file(Section { ..owed_by("bo").sections[0], lapsed })
}

const noting_rule = "only a clerk sets an objection aside, and that's noted for good"

test "setting an objection aside is noted against that clerk and that file" {
  (from, noted) = (each(objected(), lowered()), each(("1", "cal"), ("1", "dee"), ("2", "cal")))
  broken = broken_rule("cal", :clerk, from, (db, tx) => {
    db.save_file(edit tx, "1", owed_by("cy"), setting_aside("bo", "Bo has moved."))
    db.set_asides.put((noted.0, noted.1), ())
  })

  expect broken == if noted == ("1", "cal") { none } else { some(noting_rule) }
}

test "a revision can't forget an objection that it ends, or that has ended" {
  forgotten = anns_file(Section { proposal: patio(90, 12), beside: next_to("bo") }, version: 2)
  expect broken_rule("ann", each(:resident, :clerk), each(objected(), lowered()), (db, tx) => {
    db.save_file(edit tx, "1", forgotten, :filed([patio(90, 12)]))
    db.set_asides.put(("1", "ann"), ())
  }) == noting_rule
}

test "no clerk closes a file on which they set an objection aside, or removes the note" {
  (file, outcome) =
    each((consented(), Outcome.complete), (for_hearing(objected()), Outcome.referred))
  (noted, removes_note) = (each(("1", "cal"), ("1", "dee"), ("2", "cal")), each(false, true))
  var before = state_with(file)
  before.set_asides.put((noted.0, noted.1), ())
  broken = first_broken(before, tx_by("cal", :clerk), (db, tx) => {
    db.close(edit tx, file, outcome)
    if removes_note { db.set_asides.remove((noted.0, noted.1)) }
  })

  expect (broken is none) == (noted != ("1", "cal") and not removes_note)
}

// ## Due times

// Whether `user_id`, who is a clerk, can make this edit when Bo's row for `file` is `deadline`.
fn is_allowed_with(
  deadline: Deadline?,
  user_id: Str,
  file: FenceFile,
  make_edit: fn(edit State, edit Tx),
) -> Bool {
  var before = state_with(file)
  before.names.put(user_id, user_id)
  if deadline is some(row) { before.deadlines.put(("1", "bo"), row) }
  first_broken(before, tx_by(user_id, :clerk), make_edit) is none
}

test "a due time is only ever set to 14 days from now, on an open file" {
  (was, is_open) = (due_in(1h), each(false, true))
  file = if is_open { owed_by("bo") } else { closed(owed_by("bo"), :referred) }
  (row, is_fair) = each(
    (Deadline { ..was, awaits_reminder: false }, true),
    (due_in(336h), is_open),
    (due_in(336h - 1ms), false),
    (due_in(336h + 1ms), false),
  )
  expect is_allowed_with(was, "cal", file, (db, _) => db.deadlines.put(("1", "bo"), row)) == is_fair
  expect not is_allowed_with(was, "cal", file, (db, _) => db.deadlines.remove(("1", "bo")))
}

test "anyone whom a naming or a revision asks has 14 days from then" {
  restarts = each(false, true)
  expect is_allowed_with(due_in(1h), "cal", unnamed(), (db, tx) => {
    db.save_file(edit tx, "1", owed_by("bo"), :named("Patio", next_to("bo")))
    if restarts { db.deadlines.put(("1", "bo"), due_in(336h)) }
  }) == restarts

  lawful = anns_file(Section { proposal: patio(72, 24), beside: next_to("bo") })
  (from, proposal, asks) = each(
    (owed_by("bo"), patio(95, 13), false),
    (owed_by("bo"), patio(97, 12), true),
    (owed_by("bo"), patio(96, 11), true),
    (consented(), patio(97, 12), true),
    (objected(), patio(95, 12), true),
    (lawful, patio(73, 24), true),
  )
  section = Section { proposal, beside: next_to("bo"), lapsed: from.sections[0].answer }
  expect is_allowed_with(due_in(1h), "ann", from, (db, tx) => {
    db.save_file(edit tx, "1", anns_file(section, version: 2), :filed([proposal]))
    if restarts { db.deadlines.put(("1", "bo"), due_in(336h)) }
  }) == (restarts or not asks)
}

test "anyone whom a change of limits asks has 14 days from then" {
  (restarts, (height, asks)) = (each(false, true), each((48, false), (72, true), (96, false)))
  file = anns_file(Section { proposal: patio(height, 48), beside: next_to("bo") })
  expect is_allowed_with(due_in(1h), "cal", file, (db, _) => {
    db.limits = stricter
    db.limits_history.insert("1", record_by("cal"))
    if restarts { db.deadlines.put(("1", "bo"), due_in(336h)) }
  }) == (restarts or not asks)
}
