// These read back what a file's screen shows.
import calls { Edit }
import test_tabs { css }
import server/scenarios { becomes_true, wait }
import ../share/section { Proposal, Verdict, patio }
import ../share/zoning { shape_of }
import ./account { joined }
import ./applications
import ./lane { anns_plan, application, applied, asked, filed, street_limits, street_plan }
import ./main { play }
import ./people { invited }
import ./limits
import ./requests

with scenarios, test_tabs

test "the applicant sees what breaks a limit, and whose answers are still owed" {
  play(() => {
    (lane, bo, cy) = asked()
    tab = lane.applicant.open_tab("/files/{lane.id}")
    owing = css("[aria-label='Answers still owed'] p")
    expect tab.texts(css("dd")) == ["8 ft", "2 ft", "6 ft", "3 in", "3 ft 6 in", "4 ft"]
    expect tab.texts(css(".breach"))
      == ["2 ft taller than the 6 ft limit", "9 in closer than the 1 ft limit"]
    expect tab.texts(owing) == ["bo", "cy"] and tab.is_visible("Awaiting answers")
    expect tab.is_visible("The file can be completed once these neighbors consent.")
    expect tab.texts(css(".run.warning")) == ["1", "2"]

    bo.send(lane.answering(1, :consent))
    expect becomes_true(15s, () => tab.texts(owing) == ["cy"])
    expect tab.attribute(css("progress"), "value") == "1"
    expect tab.attribute(css("progress"), "max") == "2"
    cy.send(lane.answering(2, :objection, comment: "I couldn't mow."))
    expect becomes_true(15s, () => tab.is_visible("Has an objection"))
    expect tab.count(owing) == 0 and tab.texts(css("[aria-label=Objecting] p")) == ["cy"]
    expect tab.is_visible("1 of 2 consents given") and tab.is_visible("I couldn't mow.")
    expect tab.texts(css("article .badge")) == ["Consented", "Objected", "Within the limits"]

    // On the map, the patio is on the left, the shed at the top and the gate by the street.
    expect tab.texts(css(".run.success")) == ["1"] and tab.texts(css(".run.danger")) == ["2"]
    expect tab.attribute(css(".run.success circle"), "cx") == "20"
    expect tab.attribute(css(".run.danger circle"), "cy") == "20"
    expect tab.attribute(css(".run.neutral circle"), "cy") == "180"
  })
}

test "a section is drawn to scale beside its limit, and a very tall one still fits" {
  play(() => {
    lane = filed()
    tab = lane.applicant.open_tab("/files/{lane.id}")
    (fence, allowed) = (css("[aria-label=Shed] .fence"), css("[aria-label=Shed] .allowed"))
    expect tab.attribute(fence, "height") == "72" and tab.attribute(fence, "x") == "103"
    expect tab.attribute(fence, "y") == "78"
      and tab.texts(css("[aria-label=Shed] .height")) == ["6 ft"]
    expect tab.attribute(allowed, "height") == "78" and tab.attribute(allowed, "x") == "112"

    lane.revise(anns_plan(patio_height: 240))
    tab.reload()
    expect tab.attribute(css("[aria-label=Patio] .fence"), "height") == "120"
    expect tab.attribute(css("[aria-label=Patio] .allowed"), "height") == "36"
  })
}

test "a consent that was carried over says so, and the history has every version" {
  play(() => {
    (lane, bo, _) = asked()
    bo.send(lane.answering(1, :consent))
    lane.clerk.send(lane.naming(2, none, reason: "Wrong house."))
    lane.revise(anns_plan(patio_height: 90))
    lane.complete()
    tab = lane.applicant.open_tab("/files/{lane.id}")
    expect tab.texts(css(".stage")) == ["Complete"] and tab.is_visible("1 of 1 consent given")
    expect tab.texts(css(".answer")) == [
      "bo consented to version 1. It was 8 ft tall, 2 ft from the boundary then, and the consent carries over.",
    ]

    tab.click("History")
    expect tab.texts(css(".history p")) == [
      "Admin marked the file complete.",
      "ann filed version 2.",
      "Admin replaced cy, and recorded that “Shed” has no neighbor.",
      "bo consented to “Patio” in version 1.",
      "Admin named cy as the neighbor beside “Shed”.",
      "Admin named bo as the neighbor beside “Patio”.",
      "ann filed version 1.",
    ]
    expect tab.is_visible("Patio (left side): 7 ft 6 in tall, 2 ft from the boundary")
  })
}

test "a far section, and the outline of a much taller one, still fit" {
  play(() => {
    (lane, bo, _) = asked()
    lane.revise([patio(240, 24), Proposal { ..anns_plan()[1], shape: shape_of(72, 300) }])
    bo.send(lane.answering(1, :objection))
    lane.revise([patio(96, 24), Proposal { ..anns_plan()[1], shape: shape_of(72, 300) }])
    tab = lane.applicant.open_tab("/files/{lane.id}")
    expect tab.attribute(css("[aria-label=Patio] .earlier"), "height") == "120"
    expect tab.attribute(css("[aria-label=Shed] .fence"), "x") == "250"
  })
}

test "sections on one side of the lot share it" {
  play(() => {
    lane = filed()
    plan = anns_plan()
    lane.revise([Proposal { ..plan[0], side: :right }, Proposal { ..plan[1], side: :right }])
    tab = lane.applicant.open_tab("/files/{lane.id}")
    (first, second) = (css(".run:nth-of-type(1) circle"), css(".run:nth-of-type(2) circle"))
    expect tab.attribute(first, "cx") == "240" and tab.attribute(second, "cx") == "240"
    expect tab.attribute(first, "cy") == "60" and tab.attribute(second, "cy") == "140"
  })
}

test "each section says who is beside it, and the applicant has none of a clerk's buttons" {
  play(() => {
    (lane, (bo, bo_id)) = (filed(), invited("bo"))
    lane.clerk.send(lane.naming(1, bo_id))
    bo.send(lane.answering(1, :consent))
    lane.revise(anns_plan(patio_height: 97))
    tab = lane.applicant.open_tab("/files/{lane.id}")
    expect tab.texts(css("hgroup p")) == ["ann · Version 2 · Applied Mar 1, 2027, 9:00 AM"]
    expect tab.texts(css("blockquote")) == ["Deer eat the garden."]
    expect tab.texts(css("article .marker")) == ["1", "2", "3"]
    expect tab.texts(css("article .badge"))
      == ["Answer owed", "Neighbor not named", "Within the limits"]
    expect tab.texts(css(".response p")) == [
      "bo lives beside this section.",
      "bo consented when it was 8 ft tall, 2 ft from the boundary. It has since been revised, so that no longer counts.",
      "The clerk hasn't named a neighbor here.",
      "This needs nobody's consent.",
    ]
    expect tab.count(css("article button")) == 0 and not tab.is_visible("Mark the file complete")
  })
}

test "a withdrawn file doesn't say that an answer is owed" {
  play(() => {
    (lane, bo, _) = asked()
    lane.withdraw()
    expect lane.applicant.open_tab("/files/{lane.id}").texts(css("article .badge"))
      == ["Not answered", "Not answered", "Within the limits"]
    expect bo.open_tab("/requests/{lane.id}").texts(css("article .badge")) == ["Not answered"]
  })
}

test "once a file is closed, no screen says that anything is awaited" {
  (verdict, is_withdrawn) =
    each<(Verdict?, Bool)>((none, true), (:objection, true), (:consent, false))
  play(() => {
    (lane, bo, _) = asked()
    lane.clerk.send(lane.naming(2, none, reason: "Wrong house."))
    if verdict is some(given) { bo.send(lane.answering(1, given)) }
    if is_withdrawn { lane.withdraw() } else { lane.complete() }

    for tab in [
      lane.applicant.open_tab("/"),
      lane.applicant.open_tab("/files/{lane.id}"),
      lane.clerk.open_tab("/"),
      lane.clerk.open_tab("/files/{lane.id}"),
      bo.open_tab("/"),
      bo.open_tab("/requests/{lane.id}"),
    ] {
      shown = tab.screen().lower_ascii()
      for words in [" owed", "waiting", "needed", "needs a clerk"] {
        expect not shown.contains(words)
      }
    }
  })
}

test "an applicant's two files each have their own history" {
  play(() => {
    (lane, _, _) = asked()
    other = lane.applicant.send(Server.applications.apply(application([patio(120, 24)])))
    expect lane.applicant.open_tab("/files/{other}?tab=history").texts(css(".history p"))
      == ["ann filed version 1."]
    expect lane.clerk.open_tab("/files/{lane.id}?tab=history").count(css(".history > li")) == 3
  })
}

test "the history has an objection with its reason, a withdrawal, and the time of each" {
  play(() => {
    (lane, bo, _) = asked()
    wait(5m)
    bo.send(lane.answering(1, :objection))
    wait(5m)
    lane.withdraw()
    tab = lane.applicant.open_tab("/files/{lane.id}?tab=history")
    expect tab.texts(css(".history > li:nth-child(1) > *"))
      == ["ann withdrew the application.", "Mar 1, 2027, 9:10 AM"]
    expect tab.texts(css(".history > li:nth-child(2) > *"))
      == ["bo objected to “Patio” in version 1.", "Mar 1, 2027, 9:05 AM", "Mind my roses."]
  })
}

test "a clerk can tell two neighbors of one name apart, except on their own file" {
  play(() => {
    (cal, ann, (cy, cy_id)) = (invited("cal", :clerk).0, joined("ann"), invited("cy"))
    dee = invited("dee", :clerk).0
    _ = dee.send(Server.limits.set(Edit.of(none, some(street_limits))))
    for email in ["bo@example.com", "lind@example.com"] {
      dee.send(Server.people.invite("Bo Lind", email, :resident))
    }

    lanes = [ann, cal].map(applicant => {
      lane = applied(dee, applicant, application(street_plan()))
      dee.send(lane.naming(1, lane.id_of("lind")))
      dee.send(lane.naming(2, cy_id))
      lane
    })

    (anns, cals) = (lanes[0].id, lanes[1].id)
    cy.send(lanes[0].answering(2, :consent))
    tab = cal.open_tab("/files/{anns}")
    expect tab.has_text(css("[aria-label=Patio]"), "lind@example.com")
    expect tab.has_text(css("[aria-label=Shed]"), "cy@example.com")
    expect tab.has_text(css("hgroup"), "ann (ann@example.com)")
    expect not tab.screen().contains("bo@example.com")
    expect not cal.open_tab("/files/{cals}").screen().contains("@")

    for reply in [
      ann.post_call(Server.files.one(anns)),
      ann.post_call(Server.files.history(anns)),
      ann.post_call(Server.files.mine()),
      cy.post_call(Server.requests.one(anns)),
      cy.post_call(Server.requests.mine()),
      cal.post_call(Server.files.one(cals)),
      cal.post_call(Server.files.history(cals)),
    ] {
      expect reply.status() == 200 and not reply.contains("@")
    }
  })
}
