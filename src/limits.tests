import tasks
import test_tabs { css }
import server/scenarios { anonymous, wait }
import ../share/zoning { village }
import ./account { joined, signed_in }
import ./applications
import ./lane { application, street, street_limits, street_plan }
import ./main { kill_and_start, play }

with scenarios

test "a clerk enters the limits, and a resident reads them" with test_tabs {
  play(() => {
    resident = joined("ann").open_tab("/limits")
    expect resident.is_visible("The clerk hasn't entered the village's limits yet.")
    expect resident.is_visible("No change has been recorded.")

    clerk = signed_in("admin").open_tab("/limits")
    for (yard, height, setback) in [
      ("Front yard", 4, 3), ("Side yards", 6, 2), ("Rear yard", 6, 1),
    ] {
      clerk.type("{yard}: Greatest height, feet", "{height}")
      clerk.type("{yard}: Least distance from the boundary, feet", "{setback}")
    }

    clerk.type("Rear yard: Greatest height, inches", "12")
    clerk.click("Save the limits")
    expect clerk.is_visible("Enter whole inches, from 0 to 11.")
    clerk.type("Rear yard: Greatest height, inches", "6")
    clerk.click("Save the limits")

    resident.reload()
    expect resident.texts(css("dd")) == ["4 ft", "3 ft", "6 ft", "2 ft", "6 ft 6 in", "1 ft"]
    expect resident.texts(css("h2")) == ["Front yard", "Side yards", "Rear yard", "Changes"]
    expect resident.texts(css(".history ul li")) == [
      "Front yard: greatest height 4 ft",
      "Front yard: least distance 3 ft",
      "Side yards: greatest height 6 ft",
      "Side yards: least distance 2 ft",
      "Rear yard: greatest height 6 ft 6 in",
      "Rear yard: least distance 1 ft",
    ]
    expect not resident.is_visible("Save the limits")
  })
}

test "only a clerk sets the limits, and not over a change that they haven't seen" {
  play(() => {
    (clerk, entering) = (signed_in("admin"), Server.limits.set(Edit.of(none, some(village))))
    expect anonymous().send(Server.limits.current()) fails e and e.kind is :signed_out
    expect joined("ann").send(entering) fails e and e.kind is :forbidden
    _ = clerk.send(entering)

    other = Limits { ..village, front: village.rear }
    expect clerk.send(Server.limits.set(Edit.of(none, some(other)))) fails e
      and e.code == "changed_elsewhere"
    expect clerk.send(Server.limits.set(Edit.of(some(village), none))) fails e
      and e.message == "Enter the limits for each yard."
    expect clerk.send(Server.limits.current()) == village
  })
}

test "a clerk can't bend the limits for their own fence, and each change is listed" with test_tabs {
  play(() => {
    scene = street()
    own = scene.lane.applied_again(by: scene.cal)
    (cal, height) = (scene.cal.open_tab("/limits"), "Side yards: Greatest height, feet")
    cal.type(height, "8")
    cal.click("Save the limits")
    expect scene.cal.send(Server.limits.current())?.side.max_height.feet == 6
    expect cal.is_visible("You can't set the limits while an application of your own is open.")

    own.withdraw()
    wait(5m)
    cal.click("Save the limits")
    cal.click("Save the limits")
    wait(5m)
    dee = scene.dee.open_tab("/limits")
    dee.type(height, "6")
    dee.click("Save the limits")
    kill_and_start()

    ann = scene.lane.applicant.open_tab("/limits")
    expect ann.texts(css(".history p"))
      == ["dee changed the limits.", "cal changed the limits.", "dee entered the limits."]
    expect ann.texts(css(".history small"))
      == ["Mar 1, 2027, 9:10 AM", "Mar 1, 2027, 9:05 AM", "Mar 1, 2027, 9:00 AM"]
    expect ann.texts(css(".history > li:nth-child(1) li"))
      == ["Side yards: greatest height from 8 ft to 6 ft"]
    expect ann.texts(css(".history > li:nth-child(2) li"))
      == ["Side yards: greatest height from 6 ft to 8 ft"]
    expect ann.count(css(".history > li:nth-child(3) li")) == 6
  })
}

test "a clerk with an open application can't make the first entry either" {
  play(() => {
    clerk = signed_in("admin")
    _ = clerk.send(Server.applications.apply(application(street_plan())))
    expect clerk.send(Server.limits.set(Edit.of(none, some(village)))) fails e
      and e.message.contains("application of your own")
    expect clerk.send(Server.limits.history()).is_empty()
    expect anonymous().send(Server.limits.history()) fails e and e.kind is :signed_out
  })
}

test "a record shows each figure that changed, and a clerk sees it too" with test_tabs {
  play(() => {
    scene = street()
    scene.lane.set_limits(village)
    scene.lane.set_limits(village)
    expect scene.cal.open_tab("/limits").texts(css(".history > li:first-child li")) == [
      "Front yard: greatest height from 6 ft to 4 ft",
      "Front yard: least distance from 2 ft to 3 ft",
      "Rear yard: greatest height from 6 ft to 6 ft 6 in",
      "Rear yard: least distance from 2 ft to 1 ft",
    ]
    expect scene.cal.send(Server.limits.history()).size == 2
  })
}

test "if two clerks change the limits at once, the one that's saved is the one that's recorded" {
  play(() => {
    scene = street()
    racers = [(scene.cal, village), (scene.dee, Limits { ..village, front: village.rear })]
    _ = simulate(only: [], () => tasks.map_index(2, i => {
      racers[i].0.post_call(Server.limits.set(Edit.of(some(street_limits), some(racers[i].1))))
    }))

    records = scene.cy.send(Server.limits.history())
    expect records.size == 2 and records[0].before == street_limits
    expect scene.cy.send(Server.limits.current()) == records[0].after
    expect (records[0].by == "cal") == (records[0].after == village)
  })
}
