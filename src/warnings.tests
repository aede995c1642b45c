// Objections that a withdrawal or a revision would otherwise hide from a clerk.
import test_tabs { css }
import server/scenarios { TestClient, becomes_true }
import ../share/length { Length }
import ../share/revision { Plan }
import ../share/section { Proposal }
import ../share/zoning { Limit, Limits }
import ./files
import ./lane { Lane, Street, application, applied, street, street_limits, street_plan }
import ./main { kill_and_start, play }
import ./notices { mail_from, mail_to, recipients }

with scenarios

// What this reader's screen of the file warns of.
fn Lane.warnings(self, reader: TestClient) -> List<Text> {
  reader.open_tab("/files/{@id}").texts(css(".warnings p"))
}

// What may have become of Bo's say on the patio. `ends_in_objection` is whether his last answer is
// an objection, and he's still its neighbor.
table Past      | has_objected: Bool | ends_in_objection: Bool {
  silent        | false              | false
  consented     | false              | false
  objected      | true               | true
  changed_to_it | true               | true
  taken_back    | true               | false
  lowered_twice | true               | true
  made_lawful   | true               | true
  disabled      | true               | true
  set_aside     | true               | false
  named_again   | true               | false
}

fn Past.happen(self, lane: Lane, bo: TestClient) {
  if self is :consented | :changed_to_it { bo.send(lane.answering(1, :consent)) }
  if @has_objected {
    bo.send(lane.answering(1, :objection, comment: "Mind my roses"))
  }

  match self {
    :silent | :consented | :objected | :changed_to_it => {}
    :taken_back => bo.send(lane.answering(1, :consent))
    :lowered_twice => for height in [90, 84] { lane.revise(street_plan(patio_height: height)) }
    :made_lawful => {
      side = Limit { ..street_limits.side, max_height: Length(8) }
      lane.set_limits(Limits { ..street_limits, side })
    }
    :disabled => lane.set_disabled("bo", true)
    :set_aside | :named_again => lane.clerk.send(lane.naming(1, none, reason: "Village land"))
  }

  if self is :named_again { lane.clerk.send(lane.naming(1, lane.id_of("bo"))) }
}

// ## Applying again

fn Lane.withdrawn_ids(self, reader: TestClient) -> List<Text> {
  reader.send(Server.files.one(@id)).warnings.withdrawn.map(it => copy it.id)
}

const withdrawn_warning =
  "A neighbor objected to another application that ann has withdrawn, at 12 Mill Lane."

test "withdrawing tells an objector, and a clerk is warned of it on the next file" with test_tabs {
  play(() => {
    Street { lane, cal, bo, cy, .. } = street()
    cy.send(lane.answering(2, :consent))
    bo.send(lane.answering(1, :objection))
    lane.revise(street_plan(patio_height: 84))
    sent = mail_from(() => lane.withdraw())
    expect recipients(sent) == ["bo"]
    expect mail_to("bo", sent)
      == "A fence application that you objected to has been withdrawn. Your objection wouldn't carry over to a new application."

    again = applied(cal, lane.applicant, application(street_plan(), address: "12 Mill Ln"))
    expect again.warnings(cal) == [withdrawn_warning] and again.warnings(lane.applicant).is_empty()
    tab = cal.open_tab("/files/{again.id}")
    tab.click("12 Mill Lane")
    expect tab.address() == "/files/{lane.id}" and tab.texts(css(".stage")) == ["Withdrawn"]

    expect lane.applied_again(by: cy).warnings(cal).is_empty()
  })
}

test "a withdrawal mails whoever last objected, and is warned of if anyone ever did" {
  set_time_limit(2m)
  (past, is_renamed) = (each(Past.all), each(false, true))
  play(() => {
    Street { lane, cal, bo, .. } = street()
    past.happen(lane, bo)
    if is_renamed {
      lane.revise([Proposal { ..street_plan()[0], label: "Terrace" }])
    }

    is_mailed = past.ends_in_objection and past is not :disabled and not is_renamed
    expect recipients(mail_from(() => lane.withdraw())) == if is_mailed { ["bo"] } else { [] }
    expect lane.applied_again().withdrawn_ids(cal) == if past.has_objected { [lane.id] } else { [] }
  })
}

test "a withdrawal mails someone once, however many sections they objected to" {
  play(() => {
    Street { lane, bo, .. } = street(by_shed: "bo")
    for section_id in [1, 2] { bo.send(lane.answering(section_id, :objection)) }
    expect recipients(mail_from(() => lane.withdraw())) == ["bo"]
  })
}

test "a file that was open already is warned too, as is its completing, which still succeeds"
    with test_tabs {
  play(() => {
    Street { lane, cal, bo, .. } = street()
    second = lane.applied_again()
    for section_id in [1, 2] { cal.send(second.naming(section_id, none)) }
    bo.send(lane.answering(1, :objection))
    (tab, warnings) = (cal.open_tab("/files/{second.id}"), css(".warnings p"))
    expect tab.count(warnings) == 0
    lane.withdraw()
    expect becomes_true(15s, () => tab.texts(warnings) == [withdrawn_warning])

    tab.click("Mark the file complete")
    expect tab.has_text(css("dialog"), withdrawn_warning)
    tab.click("Mark complete")
    expect tab.texts(css(".stage")) == ["Complete"] and tab.count(warnings) == 0
  })
}

test "applying again without withdrawing mails nobody, and brings no warning" with test_tabs {
  play(() => {
    Street { lane, cal, bo, .. } = street()
    bo.send(lane.answering(1, :objection))
    var second = copy lane
    expect recipients(mail_from(() => { second = lane.applied_again() })).is_empty()
    expect second.warnings(cal).is_empty()
    expect cal.open_tab("/docket").texts(css("td:nth-child(3)"))
      == ["Neighbors to name", "Has an objection"]
  })
}

test "a referred file isn't warned of, though a withdrawn one is, even after a restart" {
  play(() => {
    Street { lane, cal, dee, bo, cy } = street()
    bo.send(lane.answering(1, :objection))
    cy.send(lane.answering(2, :consent))
    lane.applicant.send(lane.requesting_hearing())
    dee.send(lane.referring())
    second = lane.applied_again()
    dee.send(second.naming(1, lane.id_of("bo")))
    bo.send(second.answering(1, :objection))
    second.withdraw()
    sent = mail_from(() => kill_and_start())

    expect recipients(sent).is_empty() and lane.applied_again().withdrawn_ids(cal) == [second.id]
  })
}

test "withdrawn files are warned of newest first, but not to a clerk whose own they are" {
  play(() => {
    Street { lane, cal, dee, bo, .. } = street()
    var own = lane.applied_again(by: cal), withdrawn = List<Text>()
    for _ in 0..2 {
      dee.send(own.naming(1, lane.id_of("bo")))
      bo.send(own.answering(1, :objection))
      own.withdraw()
      withdrawn.insert(0, own.id)
      own = own.applied_again()
    }

    expect own.withdrawn_ids(dee) == withdrawn and own.withdrawn_ids(cal).is_empty()
    expect lane.withdrawn_ids(dee).is_empty()
  })
}

// ## Renaming a section

test "a clerk is warned of an objection to a renamed section, until the file is complete"
    with test_tabs {
  play(() => {
    Street { lane, dee, bo, cy, .. } = street()
    cy.send(lane.answering(2, :consent, comment: ""))
    bo.send(lane.answering(1, :objection, comment: "Mind my roses"))
    renamed = [Proposal { ..street_plan()[0], label: "Patio " }, street_plan()[1]]
    expect recipients(mail_from(() => lane.revise(renamed))) == ["bo"]

    warning = "bo objected to “Patio”, which was then removed, renamed or moved:"
    (tab, warnings) = (dee.open_tab("/files/{lane.id}"), css(".warnings :is(p, blockquote)"))
    expect tab.texts(warnings) == [warning, "Mind my roses"]
      and lane.warnings(lane.applicant).is_empty()
    cys = cy.open_tab("/requests/{lane.id}")
    cys.click("So far")
    expect cys.received_text().contains("Shed") and not cys.received_text().contains("roses")

    dee.send(lane.naming(1, none))
    tab.reload()
    tab.click("Mark the file complete")
    expect tab.has_text(css("dialog"), "{warning} “Mind my roses”")
    tab.click("Mark complete")
    expect tab.texts(css(".stage")) == ["Complete"] and tab.count(warnings) == 0
  })
}

test "warnings are in the order that sections left, and the record's objections oldest first"
    with test_tabs {
  play(() => {
    Street { lane, cal, dee, bo, cy } = street()
    bo.send(lane.answering(1, :objection))
    cy.send(lane.answering(2, :objection))
    (plan, barn) = (street_plan(), Proposal { ..street_plan()[1], label: "Barn" })
    lane.revise([plan[0], barn])
    lane.revise([Proposal { ..plan[0], label: "Terrace" }, barn])
    expected: List<Text> = [
      "cy objected to “Shed”, which was then removed, renamed or moved:",
      "bo objected to “Patio”, which was then removed, renamed or moved:",
    ]
    expect lane.warnings(cal) == expected

    dee.send(lane.naming(1, lane.id_of("bo")))
    dee.send(lane.naming(2, lane.id_of("cy")))
    bo.send(lane.answering(1, :consent))
    cy.send(lane.answering(2, :consent))
    expect lane.warnings(cal) == expected
    cal.send(lane.completing())
    expect cal.open_tab("/files/{lane.id}/record").texts(css(".objection h3"))
      == ["bo objected to “Patio” in version 1", "cy objected to “Shed” in version 1"]
  })
}

fn Lane.dropped(self, reader: TestClient) -> List<Text> {
  reader.send(Server.files.one(@id)).warnings.dropped.map(it => "{it.by}, {it.label}: {it.comment}")
}

test "however a section leaves, it's warned of just if its last answer was an objection" {
  set_time_limit(2m)
  (past, plan) = (each(Past.all), street_plan())
  revised = each<Plan>(
    [plan[1]],
    [Proposal { ..plan[0], label: "Terrace" }, plan[1]],
    [Proposal { ..plan[0], side: :right }, plan[1]],
    [Proposal { ..plan[0], id: 3 }, plan[1]],
    [Proposal { ..plan[0], label: "Shed" }, Proposal { ..plan[1], label: "Patio" }],
  )
  play(() => {
    Street { lane, cal, bo, .. } = street()
    past.happen(lane, bo)
    expect lane.dropped(cal).is_empty()
    expected: List<Text> = if past.ends_in_objection { ["bo, Patio: Mind my roses"] } else { [] }
    lane.revise(revised)
    expect lane.dropped(cal) == expected and lane.dropped(lane.applicant).is_empty()

    // Putting it back doesn't end the warning, and nor does leaving a second time repeat it.
    lane.revise(plan)
    lane.revise(revised)
    expect lane.dropped(cal) == expected
  })
}

test "on a phone, a confirmation with long warnings starts at the first, and has its buttons"
    with test_tabs {
  set_time_limit(2m)
  play(() => {
    Street { lane, dee, bo, .. } = street(by_shed: "bo")
    for id in [1, 2] {
      bo.send(lane.answering(id, :objection, comment: "roses".repeat(200)))
    }

    lane.revise([Proposal { ..street_plan(patio_height: 72)[0], label: "Terrace" }])
    tab = dee.open_tab("/files/{lane.id}")
    tab.resize(390, 800)
    tab.click("Mark the file complete")
    (words, button) = (tab.bounding_box(css("dialog p")), tab.bounding_box("Mark complete"))
    expect words.y > 0.0 and words.x + words.width <= 390.0 and words.height > 300.0
    expect button.y + button.height < 800.0 and tab.has_text(css("dialog"), "has 2 warnings.")
  })
}
