import test_tabs { BrowserTab, css }
import server/scenarios { anonymous, wait }
import ../share/section { Proposal, patio }
import ./account { joined, signed_in }
import ./files
import ./lane { anns_plan, application, asked, filed }
import ./main { kill_and_start, play }
import ./people { invited }

with scenarios

test "a revision makes one new version, even if it's sent again after a restart" {
  play(() => {
    lane = filed()
    expect lane.standings() == [:needs_neighbor, :needs_neighbor, :within_limits]
    same_call = lane.applicant.with_header("idempotency-key", "k1")
    revising =
      Server.applications.revise(lane.id, Edit.of(anns_plan(), anns_plan(patio_height: 72)))
    _ = same_call.send(revising)
    kill_and_start()
    _ = same_call.send(revising)
    expect lane.standings() == [:within_limits, :needs_neighbor, :within_limits]
    expect lane.applicant.send(Server.files.history(lane.id)).map(entry => entry.version) == [2, 1]
  })
}

test "a mistake in a plan is explained" {
  play(() => {
    lane = filed()
    tall = patio(96, 24)
    expect lane.revise(anns_plan()) fails e and e.message.contains("Nothing has changed")
    expect lane.revise([copy tall, copy tall]) fails e and e.message.contains("in the plan twice")
    expect lane.revise([copy tall, Proposal { ..tall, id: 9, label: "patio" }]) fails e
      and e.message.contains("its own name")
    expect lane.applicant.send(Server.applications.apply(application([patio(0, 24)]))) fails e
      and e.message == "“Patio” needs a height."
  })
}

test "a screen that's behind can't revise or withdraw a newer plan" {
  play(() => {
    lane = filed()
    lane.revise(anns_plan(patio_height: 90))
    behind = Edit.of(anns_plan(), anns_plan(patio_height: 84))
    expect lane.applicant.send(Server.applications.revise(lane.id, behind)) fails e
      and e.code == "changed_elsewhere"
    expect lane.applicant.send(Server.applications.withdraw(lane.id, Seen.of(1))) fails e
      and e.code == "changed_elsewhere"
  })
}

test "only the applicant revises or withdraws, and a withdrawal is final" {
  play(() => {
    (lane, stranger) = (filed(), joined("mal"))
    revising =
      Server.applications.revise(lane.id, Edit.of(anns_plan(), anns_plan(patio_height: 90)))
    withdrawing = lane.withdrawing()
    expect lane.clerk.send(revising) fails e and e.kind is :forbidden
    expect lane.clerk.send(withdrawing) fails e and e.kind is :forbidden
    expect stranger.send(revising) fails e and e.kind is :not_found
    expect stranger.send(withdrawing) fails e and e.kind is :not_found
    expect stranger.send(Server.files.one(lane.id)) fails e and e.kind is :not_found
    expect anonymous().send(Server.files.one(lane.id)) fails e and e.kind is :signed_out

    lane.applicant.send(withdrawing)
    expect lane.applicant.send(revising) fails e
      and e.message == "This application has been withdrawn."
  })
}

// ## Through the page

pub fn describe_section(
  tab: BrowserTab,
  number: Int,
  label: Str,
  side: Str,
  height: Int,
  setback: Int,
) {
  tab.type("Section {number}: Name", label)
  tab.type("Section {number}: Side of the lot", side)
  tab.type("Section {number}: Height, feet", "{height}")
  tab.type("Section {number}: Distance from the boundary, feet", "{setback}")
}

fn listed(tab: BrowserTab, title: Str) -> List<Text> { tab.texts(css("[aria-label='{title}'] p")) }

test "a homeowner describes a fence, and it's filed once though the reply is lost" with test_tabs {
  play(() => {
    (_, di) = (filed(), joined("di"))
    tab = di.open_tab("/apply")
    tab.type("Address of the property", "3 Elm Row")
    tab.type("Why do you want this fence?", "The dog jumps.")
    expect not tab.is_visible("Remove section 1")
    describe_section(tab, 1, "Hedge", "front", 5, 3)
    expect tab.texts(css(".breach")) == ["1 ft taller than the 4 ft limit"]
    tab.click("Add a section")
    describe_section(tab, 2, "Dog run", "right", 5, 3)
    expect tab.texts(css("form .alert"))
      == ["This needs the consent of the neighbor beside it.", "This is within the limits."]

    tab.set_network(:lost_reply(1))
    tab.click("File the application")
    wait(45s)
    expect tab.texts(css("h1")) == ["3 Elm Row"] and tab.is_visible("The dog jumps.")
    expect di.send(Server.files.mine()).size == 1
    expect tab.texts(css(".breach")) == ["1 ft taller than the 4 ft limit"]
  })
}

test "before the limits are entered, nothing is said to be within them" with test_tabs {
  play(() => {
    tab = joined("di").open_tab("/apply")
    tab.type("Address of the property", "3 Elm Row")
    describe_section(tab, 1, "Hedge", "front", 3, 9)
    expect tab.texts(css("form .alert"))
      == ["This will be checked once the clerk enters the limits."]
    tab.click("File the application")
    expect tab.texts(css(".badge")) == ["Awaiting limits", "Not checked yet"]

    clerk = signed_in("admin").open_tab(tab.address())
    expect clerk.is_visible("Enter the limits") and clerk.is_disabled("Mark the file complete")
  })
}

test "a plan can have 20 sections, and no more" with test_tabs {
  set_time_limit(2m)
  play(() => {
    lane = filed()
    sections = List.filled_by(19, i => Proposal { ..patio(96, 24), id: i, label: "Panel {i}" })
    lane.revise(Plan.of(sections) else panic("19 sections fit"))
    tab = lane.applicant.open_tab("/files/{lane.id}/revise")
    tab.click("Add a section")
    expect tab.is_disabled("Add a section")
    describe_section(tab, 20, "Hedge", "front", 5, 3)
    tab.click("File as version 3")
    expect tab.is_visible("0 of 20 consents given")
  })
}

test "trying a revision shows who would be asked, and filing it does just that" with test_tabs {
  play(() => {
    (lane, bo, cy) = asked()
    lane.clerk.send(lane.naming(3, invited("di").1))
    bo.send(lane.answering(1, :consent))
    cy.send(lane.answering(2, :consent))
    tab = lane.applicant.open_tab("/files/{lane.id}")
    tab.click("Try a revision")
    tab.type("Section 1: Height, feet", "7")
    expect tab.is_visible("Nobody would need asking again.")
    expect listed(tab, "Consent would survive") == ["bo", "cy"]

    tab.type("Section 2: Distance from the boundary, inches", "2")
    tab.type("Section 3: Height, feet", "5")
    tab.press_in("Section 3: Height, feet", "enter")
    expect listed(tab, "Consent would survive") == ["bo"]
    expect listed(tab, "Would need asking again") == ["cy"]
    expect listed(tab, "Would be newly asked") == ["di"]
    expect not tab.is_visible("Nobody would need asking again.")
    expect tab.texts(css(".effect.success")) == ["bo's consent would survive."]
    expect tab.texts(css(".effect.warning"))
      == ["cy would need asking again.", "di would now need asking."]
    expect tab.attribute(css("[aria-label='Section 1'] .earlier"), "height") == "96"
    expect lane.file().version == 1

    tab.click("File as version 2")
    expect listed(tab, "Answers still owed") == ["cy", "di"]
  })
}

test "the preview covers objections, unanswered sections and renamed ones" with test_tabs {
  play(() => {
    (lane, bo, _) = asked()
    bo.send(lane.answering(1, :objection))
    tab = lane.applicant.open_tab("/files/{lane.id}/revise")
    expect tab.texts(css(".effect")) == [
      "bo's objection stands unless this section changes.",
      "cy would still owe an answer.",
      "This would need no consent.",
    ]
    expect listed(tab, "Objection would stand") == ["bo"] and tab.count(css(".effect.danger")) == 1
    expect listed(tab, "Would still owe an answer") == ["cy"]

    renamed =
      "A section that's renamed or moved counts as new, and loses its neighbor and their answer."
    expect not tab.is_visible(renamed)
    tab.type("Section 2: Name", "Barn")
    expect tab.is_visible(renamed) and not tab.is_visible("Nobody would need asking again.")

    tab.type("Section 1: Height, feet", "7")
    tab.press_in("Remove section 3", "enter")
    expect tab.texts(css(".effect"))
      == ["bo would need asking again.", "The clerk would have to name a neighbor to ask."]
    expect tab.is_visible("1 section would need a neighbor named and asked.")
    tab.click("Discard")
    expect lane.standings() == [:objected, :owed, :within_limits]
  })
}

test "the preview says that an unanswered section that gets worse is asked about again"
    with test_tabs {
  play(() => {
    (lane, _, _) = asked()
    tab = lane.applicant.open_tab("/files/{lane.id}/revise")
    tab.type("Section 1: Height, feet", "9")
    tab.type("Section 2: Height, feet", "5")
    expect listed(tab, "Would need asking again") == ["bo"]
    expect listed(tab, "Would still owe an answer") == ["cy"]
  })
}

test "on a phone, who would be asked again is in view wherever the applicant is" with test_tabs {
  set_time_limit(2m)
  play(() => {
    (lane, _, cy) = asked()
    lane.clerk.send(lane.naming(3, invited("di").1))
    cy.send(lane.answering(2, :consent))
    (tab, lines) = (lane.applicant.open_tab("/files/{lane.id}/revise"), css(".short-forecast p"))
    expect not tab.is_visible(css(".short-forecast"))
    tab.resize(390, 800)
    expect tab.texts(lines) == ["Nobody would need asking again."]
    for section in 1..=3 {
      tab.type("Section {section}: Height, feet", "9")
      box = tab.bounding_box(css(".short-forecast"))
      expect box.y >= 0.0 and box.y + box.height < 400.0
    }

    expect tab.texts(lines) == ["Would need asking again: bo, cy", "Would be newly asked: di"]
  })
}

test "removing a section leaves the others with their own answers" with test_tabs {
  play(() => {
    (lane, _, cy) = asked()
    cy.send(lane.answering(2, :consent))
    tab = lane.applicant.open_tab("/files/{lane.id}/revise")
    tab.click("Remove section 1")
    tab.click("File as version 2")
    expect tab.texts(css("article h2")) == ["Shed", "Gate"]
    expect lane.standings() == [:consented, :within_limits]
  })
}

test "an applicant withdraws, and is offered nothing more" with test_tabs {
  play(() => {
    lane = filed()
    tab = lane.applicant.open_tab("/files/{lane.id}")
    refusal = "Only its applicant can revise a file, and only while it's open."
    expect lane.clerk.open_tab("/files/{lane.id}/revise").is_visible(refusal)
    tab.click("Withdraw the application")
    tab.click("Cancel")
    expect lane.file().closing is none

    tab.click("Withdraw the application")
    tab.click("Withdraw")
    expect tab.texts(css(".stage")) == ["Withdrawn"] and not tab.is_visible("Try a revision")
    tab.visit("/files/{lane.id}/revise")
    expect tab.is_visible(refusal)
  })
}
