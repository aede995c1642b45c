import tasks
import test_tabs { css }
import server/scenarios { becomes_true, wait }
import ../share/section { Verdict }
import ./detours { Detour }
import ./files
import ./lane { anns_plan, asked }
import ./main { play }

with scenarios

test "a neighbor sees and answers for only their own sections that break a limit" {
  play(() => {
    (lane, bo, cy) = asked()
    lane.clerk.send(lane.naming(3, lane.id_of("bo")))
    shown = bo.send(Server.requests.mine())
    expect shown.size == 1 and shown[0].excerpt.sections.map(section => section.proposal.id) == [1]
    expect bo.send(Server.files.one(lane.id)) fails e and e.kind is :not_found
    expect bo.send(Server.files.history(lane.id)) fails e and e.kind is :not_found
    expect bo.send(lane.answering(3, :objection)) fails e and e.kind is :not_found
    for other in [cy, copy lane.applicant, copy lane.clerk] {
      expect other.send(lane.answering(1, :consent)) fails e and e.kind is :not_found
    }
  })
}

test "an answer to an outdated version is refused, even if its own section is the same" {
  play(() => {
    (lane, bo, cy) = asked()
    (from_bo, from_cy) = (lane.answering(1, :consent), lane.answering(2, :objection))
    lane.revise(anns_plan(patio_height: 90))
    expect bo.send(from_bo) fails e and e.message == outdated
    expect cy.send(from_cy) fails e and e.message == outdated
    expect lane.standings() == [:owed, :owed, :within_limits]
  })
}

test "a revision asks again only the neighbor whose section got worse" {
  play(() => {
    (lane, bo, cy) = asked()
    bo.send(lane.answering(1, :consent))
    cy.send(lane.answering(2, :consent))
    lane.revise(anns_plan(patio_height: 90))
    expect lane.standings() == [:consented, :consented, :within_limits]
    lane.revise(anns_plan(patio_height: 97))
    expect lane.standings() == [:owed, :consented, :within_limits]
  })
}

test "a neighbor's last word stands, whichever of their earlier answers arrives late" {
  var verdicts = List<Verdict>()
  for _ in 0..each(1..=3) { verdicts.push(each(Verdict.all)) }
  late = each(Verdict.all)
  play(() => {
    (lane, bo, _) = asked()
    held_up = verdicts.map(verdict => {
      unsent = lane.answering(1, late)
      bo.send(lane.answering(1, verdict))
      unsent
    })

    last_word = lane.file()
    for call in held_up {
      expect bo.send(call) fails e and e.code == "changed_elsewhere"
    }

    expect lane.file() == last_word
  })
}

test "a consent that races a taller revision never counts for it" {
  play(() => {
    (lane, bo, _) = asked()
    consenting = lane.answering(1, :consent)
    _ = simulate(only: [], () => {
      tasks.map_index(2, i => {
        if i == 0 {
          _ = bo.post_call(consenting)
        } else {
          lane.revise(anns_plan(patio_height: 120))
        }
      })
    })

    expect lane.file().version == 2 and lane.standings()[0] == :owed
  })
}

test "an answer is saved once, even if the server crashes or its disk fails" {
  set_time_limit(2m)
  play(() => {
    (lane, bo, _) = asked()
    (same_call, consenting) = (bo.with_header("idempotency-key", "k1"), lane.answering(1, :consent))
    _ = simulate(() => same_call.post_call(consenting))
    same_call.send(consenting)
    history = lane.applicant.send(Server.files.history(lane.id))
    expect history.count(entry => entry.event is :answered(_, _, _)) == 1
    expect lane.standings()[0] == :consented
  })
}

// ## Through the page

test "a neighbor objects with a reason, changes their mind, and then it's final" with test_tabs {
  play(() => {
    (lane, bo, cy) = asked()
    tab = bo.open_tab("/requests/{lane.id}")
    expect tab.texts(css("article h2")) == ["Patio"] and tab.texts(css("dd")) == ["8 ft", "2 ft"]
    tab.click("Send your answer on Patio")
    expect lane.standings()[0] == :owed

    tab.click("I object to Patio")
    tab.click("Send your answer on Patio")
    expect tab.is_visible("Say why you object, so that the plan can be improved.")
    tab.type("Comment on Patio", "It would shade my roses.")
    tab.click("Send your answer on Patio")
    expect tab.is_visible("You objected to version 1.")

    tab.click("Change your answer on Patio")
    tab.click("I consent to Patio")
    tab.set_network(:lost_reply(1))
    tab.click("Send your answer on Patio")
    wait(45s)
    expect tab.is_visible("You consented to version 1.") and tab.count(css("form")) == 0

    cy.send(lane.answering(2, :consent))
    lane.complete()
    expect becomes_true(15s, () => tab.count(css("main button")) == 0)
    expect tab.is_visible("The clerk has marked this file complete, so your answers are final.")
  })
}

test "if the plan changes while a neighbor is answering, they're stopped and told" with test_tabs {
  play(() => {
    (lane, bo, _) = asked()
    tab = bo.open_tab("/requests/{lane.id}")
    tab.click("I consent to Patio")
    lane.revise(anns_plan(patio_height: 120))
    expect becomes_true(15s, () => tab.texts(css("dd")) == ["10 ft", "2 ft"])
    expect not tab.is_checked("I consent to Patio")
    tab.click("I consent to Patio")
    tab.click("Send your answer on Patio")
    expect tab.has_text(css("body"), "has changed since") and lane.standings()[0] == :owed
    tab.click("Send your answer on Patio")
    expect tab.is_visible("You consented to version 2.")
  })
}

test "a tick is sent only for the version that it was made for" with test_tabs {
  (detour, choice, is_revised) = (each(Detour.all), each("consent", "object"), each(false, true))
  play(() => {
    (lane, bo, _) = asked()
    tab = bo.open_tab("/requests/{lane.id}")
    tab.click("I {choice} to Patio")
    tab.type("Comment on Patio", "Mind my roses.")
    detour.go(tab, () => if is_revised { lane.revise(anns_plan(patio_height: 144)) })
    if is_revised { expect not tab.is_checked("I {choice} to Patio") }
    if is_revised and detour is :link_and_back {
      expect tab.has_text(css("body"), "You had typed: “Mind my roses.”")
    } else {
      expect tab.value("Comment on Patio") == "Mind my roses."
    }

    tab.click("Send your answer on Patio")
    expect (lane.standings()[0] == :owed) == is_revised
  })
}

test "an answer that a revision overtakes on the way is refused" with test_tabs {
  play(() => {
    (lane, bo, _) = asked()
    tab = bo.open_tab("/requests/{lane.id}")
    tab.click("I consent to Patio")
    tab.set_network(:late_request(2s))
    tab.click("Send your answer on Patio")
    lane.revise(anns_plan(patio_height: 120))
    expect becomes_true(15s, () => tab.is_visible(outdated))
    expect lane.standings()[0] == :owed
  })
}

test "a neighbor who is asked again sees what they had agreed to" with test_tabs {
  play(() => {
    (lane, bo, cy) = asked()
    bo.send(lane.answering(1, :consent))
    lane.revise(anns_plan(patio_height: 120))
    lane.revise(anns_plan(patio_height: 108))
    tab = bo.open_tab("/requests/{lane.id}")
    expect tab.has_text(
      css(".lapse"),
      "You consented when it was 8 ft tall, 2 ft from the boundary.",
    )
    expect tab.attribute(css(".earlier"), "height") == "96"

    lane.clerk.send(lane.naming(1, lane.id_of("cy"), reason: "Wrong house."))
    expect cy.send(Server.requests.one(lane.id)).excerpt.sections.all(it => it.lapsed is none)
  })
}

test "a neighbor is told who is asking, why, and what's over the limit" with test_tabs {
  play(() => {
    (lane, bo, _) = asked()
    bo.send(lane.answering(1, :objection))
    lane.revise(anns_plan(patio_height: 90))
    tab = bo.open_tab("/requests/{lane.id}")
    expect tab.texts(css("hgroup > *"))
      == ["A fence at 12 Mill Lane", "Proposed by ann · Version 2"]
    expect tab.texts(css("blockquote")) == ["Deer eat the garden."]
    expect tab.texts(css("article .row > *")) == ["Patio", "Left side", "Answer owed"]
    expect tab.texts(css(".measures div > *"))
      == ["Height", "7 ft 6 in", "From the boundary", "2 ft"]
    expect tab.texts(css(".breach")) == ["1 ft 6 in taller than the 6 ft limit"]
    expect tab.has_text(css(".lapse"), "You objected when it was 8 ft tall")
  })
}

test "each answer goes to its own section, with the verdict that its label says" with test_tabs {
  play(() => {
    (lane, bo, _) = asked()
    lane.clerk.send(lane.naming(2, lane.id_of("bo"), reason: "Wrong house."))
    tab = bo.open_tab("/requests/{lane.id}")
    tab.click(css("[aria-label=Shed] label", text: "I consent"))
    tab.click("Send your answer on Shed")
    expect lane.standings() == [:owed, :consented, :within_limits]

    tab.click(css("[aria-label=Patio] label", text: "I object"))
    tab.type("Comment on Patio", "Too tall.")
    tab.click("Send your answer on Patio")
    expect lane.standings() == [:objected, :consented, :within_limits]
    expect tab.texts(css("article blockquote")) == ["Too tall."]
  })
}

test "the form says who may read an answer before it's sent, and that fits a phone" with test_tabs {
  set_time_limit(2m)
  play(() => {
    (lane, bo, _) = asked()
    (tab, hint) = (bo.open_tab("/requests/{lane.id}"), css("form small"))
    expect tab.texts(hint) == [
      "An objection needs a reason. The applicant and the clerks can read your comment. The village board may also get your name, answer and comment. An objection stays on the record even if you change your answer.",
    ]

    tab.resize(390, 800)
    (box, button) = (tab.bounding_box(hint), tab.bounding_box("Send your answer on Patio"))
    expect box.x >= 0.0 and box.x + box.width <= 390.0 and box.width > 240.0
    expect box.y + box.height <= button.y
  })
}
