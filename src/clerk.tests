import tasks
import test_tabs { css }
import server/scenarios { becomes_true, wait }
import ../share/length { Length }
import ../share/zoning { Limit, village }
import ./account { joined, signed_in }
import ./applications
import ./files
import ./lane { Lane, anns_plan, application, applied, asked, filed }
import ./main { play }
import ./people { invited }

with scenarios

test "a file can be completed only once every section that breaks a limit is settled" {
  play(() => {
    (lane, (bo, bo_id)) = (filed(), invited("bo"))
    lane.clerk.send(lane.naming(2, none))
    expect lane.complete() fails e and e.message.contains("consent first")
    lane.clerk.send(lane.naming(1, bo_id))
    expect lane.complete() fails e and e.message.contains("consent first")
    bo.send(lane.answering(1, :objection))
    expect lane.complete() fails e and e.message.contains("consent first")
    bo.send(lane.answering(1, :consent))
    expect bo.send(lane.completing()) fails e and e.kind is :forbidden
    expect lane.applicant.send(lane.naming(1, none)) fails e and e.kind is :forbidden
    lane.complete()

    expect bo.send(lane.answering(1, :objection)) fails e and e.message.contains("is complete")
    expect lane.revise(anns_plan(patio_height: 99)) fails e and e.message.contains("is complete")
    expect lane.clerk.send(lane.naming(1, none)) fails e and e.message.contains("is complete")
  })
}

test "no file is completed before the limits are entered" {
  play(() => {
    lane = applied(signed_in("admin"), joined("ann"), application(anns_plan()))
    expect lane.complete() fails e and e.message == "Enter the village's limits first."
  })
}

test "a clerk can't handle their own application, or be named as its neighbor" {
  play(() => {
    (ann, ann_id) = invited("ann", :clerk)
    lane = applied(signed_in("admin"), ann, application(anns_plan()))
    expect lane.applicant.send(lane.naming(1, none)) fails e and e.kind is :forbidden
    expect lane.applicant.send(lane.completing()) fails e and e.kind is :forbidden
    expect lane.clerk.send(lane.naming(1, ann_id)) fails e and e.message.contains("own neighbor")
  })
}

test "naming someone else drops the answer, and naming the same neighbor doesn't" {
  play(() => {
    (lane, bo, _) = asked()
    behind = lane.naming(1, none)
    bo.send(lane.answering(1, :consent))
    expect lane.clerk.send(behind) fails e and e.code == "changed_elsewhere"
    lane.clerk.send(lane.naming(1, lane.id_of("bo")))
    expect lane.standings()[0] == :consented
    lane.clerk.send(lane.naming(1, lane.id_of("cy"), reason: "Wrong house."))
    expect lane.standings()[0] == :owed
    expect bo.send(lane.answering(1, :consent)) fails e and e.kind is :not_found
  })
}

test "a neighbor has to be someone who could answer" {
  play(() => {
    (lane, (_, bo_id)) = (filed(), invited("bo"))
    lane.clerk.send(Server.people.set_disabled(bo_id, true))
    expect lane.clerk.send(lane.naming(1, bo_id)) fails e and e.message.contains("disabled")
    expect lane.clerk.send(lane.naming(1, "ghost")) fails e and e.message.contains("no longer has")

    lane.clerk.send(Server.people.invite("di", "di@example.com", :resident))
    lane.clerk.send(lane.naming(1, lane.id_of("di")))
    expect lane.clerk.send(Server.people.withdraw(lane.id_of("di"))) fails e
      and e.message.contains("named as a neighbor")
  })
}

test "inviting a named neighbor again leaves them one name, and their answer" {
  play(() => {
    lane = filed()
    lane.clerk.send(Server.people.invite("Dee", "di@example.com", :resident))
    lane.clerk.send(Server.people.invite("di", "di@example.com", :resident))
    lane.clerk.send(lane.naming(1, lane.id_of("di")))
    expect lane.clerk.send(Server.people.invite("Ed", "DI@example.com", :resident)) fails e
      and e.message.contains("named on a file as “di”")

    wait(1h)
    (di, di_id) = invited("di")
    di.send(lane.answering(1, :objection))
    lane.clerk.send(lane.naming(1, di_id))
    expect lane.standings()[0] == :objected and lane.file().sections[0].neighbor()?.name == "di"
    expect lane.applicant.send(Server.files.history(lane.id))[0].by == "di"
  })
}

test "an open file follows new limits, and a complete one keeps its own" {
  play(() => {
    (lane, bo, cy) = asked()
    bo.send(lane.answering(1, :consent))
    cy.send(lane.answering(2, :consent))
    stricter = Limits { ..village, front: Limit { max_height: Length(3), min_setback: Length(3) } }
    behind = lane.completing()
    lane.set_limits(stricter)
    expect lane.standings() == [:consented, :consented, :needs_neighbor]
    expect lane.clerk.send(behind) fails e and e.code == "changed_elsewhere"

    lane.set_limits(village)
    lane.complete()
    lane.set_limits(stricter)
    expect lane.standings() == [:consented, :consented, :within_limits]
  })
}

test "if a neighbor objects as the clerk completes the file, exactly one of them succeeds" {
  play(() => {
    (lane, bo, cy) = asked()
    bo.send(lane.answering(1, :consent))
    cy.send(lane.answering(2, :consent))
    racers = [(bo, lane.answering(1, :objection)), (copy lane.clerk, lane.completing())]
    replies = simulate(only: [], () => tasks.map_index(2, i => racers[i].0.post_call(racers[i].1)))
    expect replies.count(reply => reply.status() == 200) == 1
    expect (lane.file().closing is none) == (lane.standings()[0] == :objected)
  })
}

// ## Through the page

test "a clerk names the neighbors, waits for consent, and completes the file" with test_tabs {
  play(() => {
    (lane, bo) = (filed(), joined("bo"))
    lane.clerk.send(Server.people.set_disabled(invited("di").1, true))
    tab = lane.clerk.open_tab("/docket")
    tab.click("12 Mill Lane")
    expect tab.is_disabled("Mark the file complete") and not tab.is_visible("Enter the limits")
    tab.click("Name the neighbor beside Patio")

    // A blank field mustn't be taken to mean that nobody lives there.
    for blank in ["", " "] {
      tab.type("Neighbor", blank)
      tab.press("tab")
      tab.click("Name them")
      expect lane.standings()[0] == :needs_neighbor
    }

    tab.type("Neighbor", "bo")
    expect tab.texts(css("[role=option]")) == ["bo (bo@example.com)"]

    // Neither the applicant nor someone whose account is disabled is offered.
    tab.type("Neighbor", "example")
    expect tab.texts(css("[role=option]")) == ["Admin (admin@example.com)", "bo (bo@example.com)"]
    tab.click("bo (bo@example.com)")
    tab.click("Name them")
    tab.click("Name the neighbor beside Shed")
    tab.click("Nobody lives there")
    expect tab.texts(css("article .badge"))
      == ["Answer owed", "No neighbor to ask", "Within the limits"]
    expect tab.is_disabled("Mark the file complete") and not tab.is_visible("Try a revision")

    bo.send(lane.answering(1, :consent))
    expect becomes_true(15s, () => tab.is_enabled("Mark the file complete"))
    tab.reload()
    tab.click("Mark the file complete")
    tab.click("Cancel")
    expect lane.file().closing is none
    tab.click("Mark the file complete")
    tab.click("Mark complete")
    expect tab.texts(css(".stage")) == ["Complete"] and tab.count(css("article button")) == 0
  })
}

test "a clerk is warned before a change of neighbor drops an answer" with test_tabs {
  play(() => {
    (lane, bo, _) = asked()
    bo.send(lane.answering(1, :consent))
    tab = lane.clerk.open_tab("/files/{lane.id}")
    expect tab.is_disabled("Mark the file complete")
    tab.click("Change the neighbor beside Shed")
    expect tab.count(css("dialog .alert")) == 0
    tab.click("Cancel")
    tab.click("Change the neighbor beside Patio")
    expect tab.texts(css("dialog .alert")) == ["bo has answered. A change drops that answer."]
    expect tab.is_visible("Reason")
    tab.click("Cancel")
    expect lane.standings() == [:consented, :owed, :within_limits]
  })
}

test "the docket counts the files at each stage, and lists the clerk's work first" with test_tabs {
  play(() => {
    tab = signed_in("admin").open_tab("/docket")
    expect tab.is_visible("Nobody has applied yet.")
    (lane, bo, cy) = asked()
    bo.send(lane.answering(1, :consent))
    _ = bo.send(Server.applications.apply(application(anns_plan())))
    for _ in 0..2 {
      _ = cy.send(Server.applications.apply(application([anns_plan()[2]])))
    }

    tab.reload()
    expect tab.texts(css(".stats dd")) == ["2", "0", "1", "0", "1"]
    expect tab.texts(css("td:nth-child(2)")) == ["cy", "cy", "bo", "ann"]
    expect tab.texts(css("td:nth-child(4)")) == ["—", "—", "0 of 2", "1 of 2"]
    expect tab.texts(css(".stats dt")) == [
      "Ready to complete", "Ready to refer", "Neighbors to name", "Has an objection",
      "Awaiting answers",
    ]
    expect tab.texts(css("td:nth-child(3)"))
      == ["Ready to complete", "Ready to complete", "Neighbors to name", "Awaiting answers"]

    // At one stage, whoever applied first comes first.
    _ = lane.applicant.send(Server.applications.apply(application(anns_plan())))
    tab.reload()
    expect tab.texts(css("td:nth-child(2)")) == ["cy", "cy", "bo", "ann", "ann"]
    expect bo.send(Server.files.docket()) fails e and e.kind is :forbidden
  })
}
