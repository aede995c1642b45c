import calls { Edit }
import server/access_test { Customer }
import server/scenarios { TestClient, anonymous, checkpoint }
import server/two_worlds
import ../share/revision { Plan }
import ../share/section { Proposal, patio }
import ../share/zoning { Limits, shape_of, village }
import ./account { joined, mailed_code, signed_in }
import ./applications
import ./files
import ./lane { Lane, anns_plan, application, applied, asked }
import ./main { play }
import ./people { id_of, invited, invited_by }
import ./limits
import ./requests
import ./reset

// This fails if a user can see or change what's another's, or use what's only for staff. It finds
// each export by itself.
test "each route keeps users apart" with scenarios {
  set_time_limit(5m)
  access_test.run(play_with_limits, set_up_users, [
    :shared("/_calls/account/join"),
    :shared("/_calls/reset/*"),
    :shared("/_calls/limits/current"),
    :shared("/_calls/limits/history"),
  ])
}

// The limits are entered once, for both users.
fn play_with_limits(scene: fn()) {
  play(() => {
    _ = signed_in("admin").send(Server.limits.set(Edit.of(none, some(village))))
    scene()
  })
}

// The test above lets a `:shared` route send anything. This one plays a scene twice, changing only
// a secret, and fails if any route then sends an outsider something different.
test "only a clerk can tell what a member's email address is" with scenarios {
  set_time_limit(5m)
  two_worlds.run(play, worlds => {
    (admin, (bo, _)) = (signed_in("admin"), invited("bo"))
    _ = worlds.secretly_either(
      owner: admin,
      outsiders: [bo, anonymous()],
      () => admin.post_call(Server.people.invite("Ann", "ann@example.com", :resident)),
      () => admin.post_call(Server.people.invite("Ann", "amy@example.com", :resident)),
    )

    // The test can't make up these calls, since their arguments have to agree with a saved file.
    lane = applied(admin, bo, application(anns_plan()))
    lane.revise(with_shed(60))
    for closing in [lane.completing(), lane.referring()] { _ = bo.post_call(closing) }
  })
}

test "neither an applicant nor another neighbor can tell a neighbor's email address"
    with scenarios {
  set_time_limit(5m)
  two_worlds.run(play, worlds => {
    (lane, bo, _) = asked()
    _ = worlds.secretly_either(
      owner: lane.clerk,
      outsiders: [lane.applicant, bo],
      () => lane.clerk.post_call(Server.people.invite("Di", "di@example.com", :resident)),
      () => lane.clerk.post_call(Server.people.invite("Di", "do@example.com", :resident)),
    )

    everyone = lane.clerk.send(Server.people.list())
    di_id = everyone.first_where(it => it.name == "Di")?.id
    lane.clerk.send(lane.naming(2, di_id, reason: "Wrong house."))
    lane.revise(anns_plan(patio_height: 90))
    for outsider in [lane.applicant, bo] {
      for closing in [lane.completing(), lane.referring()] { _ = outsider.post_call(closing) }
    }

    bo.send(lane.answering(1, :consent))
  })
}

// The test gives the outsiders every word in the scene, and Di's own code does tell if it's used.
test "neither an applicant nor another neighbor can tell that a neighbor has accepted an invitation"
    with scenarios {
  set_time_limit(5m)
  two_worlds.run(
    play,
    worlds => {
      (lane, bo, _) = asked()
      since = checkpoint()
      lane.clerk.send(Server.people.invite("di", "di@example.com", :resident))
      accepting = Server.reset.set_password(mailed_code("di", since), "known-only-to-di")
      lane.clerk.send(lane.naming(2, lane.id_of("di"), reason: "Wrong house."))
      _ = worlds.secretly(
        owner: lane.clerk,
        outsiders: [lane.applicant, bo],
        () => anonymous().post_call(accepting),
      )

      lane.revise(anns_plan(patio_height: 90))
      for outsider in [lane.applicant, bo] {
        for closing in [lane.completing(), lane.referring()] { _ = outsider.post_call(closing) }
      }

      bo.send(lane.answering(1, :consent))
    },
    except: ["POST /_calls/reset/set_password"],
  )
}

test "a stranger can't tell that a file exists" with scenarios {
  set_time_limit(5m)
  two_worlds.run(play, worlds => {
    (ann, (mal, _)) = (joined("ann"), invited("mal"))
    applying = Server.applications.apply(application(anns_plan()))
    _ = worlds.secretly(owner: ann, outsiders: [mal, anonymous()], () => ann.post_call(applying))
    id = mal.send(applying)
    _ = mal.send(Server.applications.revise(id, Edit.of(anns_plan(), with_shed(60))))
    _ = mal.post_call(Lane { clerk: mal, applicant: mal, id }.completing())
  })
}

test "a neighbor can't tell whether or how another has answered" with scenarios {
  set_time_limit(5m)
  two_worlds.run(play, worlds => {
    (lane, bo, cy) = asked()
    objecting = lane.answering(2, :objection, comment: "It would block my light.")
    _ = worlds.secretly(owner: cy, outsiders: [bo, anonymous()], () => cy.post_call(objecting))
    _ = bo.post_call(objecting)
    _ = bo.post_call(Server.applications.revise(lane.id, Edit.of(anns_plan(), anns_plan())))
    bo.send(lane.answering(1, :consent))
  })
}

test "a neighbor can't tell what's planned beside someone else" with scenarios {
  set_time_limit(5m)
  two_worlds.run(play, worlds => {
    (lane, bo, _) = asked()
    (tall, low) = (Edit.of(anns_plan(), with_shed(120)), Edit.of(anns_plan(), with_shed(60)))
    _ = worlds.secretly_either(
      owner: lane.applicant,
      outsiders: [bo, anonymous()],
      () => lane.applicant.post_call(Server.applications.revise(lane.id, tall)),
      () => lane.applicant.post_call(Server.applications.revise(lane.id, low)),
    )
    _ = bo.post_call(Server.applications.revise(lane.id, Edit.of(with_shed(120), anns_plan())))
    bo.send(lane.answering(1, :consent))
  })
}

test "a newly named neighbor can't tell what the last one said" with scenarios {
  set_time_limit(5m)
  two_worlds.run(play, worlds => {
    (lane, bo, cy) = asked()
    objecting = lane.answering(2, :objection, comment: "It would block my light.")
    _ = worlds.secretly(
      owner: lane.applicant,
      outsiders: [bo, anonymous()],
      () => cy.post_call(objecting),
    )
    lane.revise(with_shed(120))
    lane.clerk.send(lane.naming(2, lane.id_of("bo"), reason: "Cy has moved."))
    _ = bo.post_call(Server.applications.revise(lane.id, Edit.of(with_shed(120), anns_plan())))
    bo.send(lane.answering(2, :consent))
  })
}

test "a newly named neighbor can't tell how the last one answered, even if they have the same name"
    with scenarios {
  set_time_limit(5m)
  two_worlds.run(play, worlds => {
    (lane, bo, _) = asked()
    twin = invited_by(lane.clerk, "twin", called: "bo")
    lane.clerk.send(lane.naming(1, lane.id_of("twin"), reason: "Wrong house."))
    (consenting, objecting) = (lane.answering(1, :consent), lane.answering(1, :objection))
    _ = worlds.secretly_either(
      owner: lane.applicant,
      outsiders: [bo, anonymous()],
      () => twin.post_call(consenting),
      () => twin.post_call(objecting),
    )
    lane.clerk.send(lane.naming(1, lane.id_of("bo"), reason: "That was the wrong Bo."))
    _ = bo.send(Server.requests.so_far(lane.id, 1))
    _ = bo.post_call(Server.applications.revise(lane.id, Edit.of(anns_plan(), anns_plan())))
    bo.send(lane.answering(1, :consent))
  })
}

test "a neighbor can't tell that another's objection was set aside" with scenarios {
  set_time_limit(5m)
  two_worlds.run(play, worlds => {
    (lane, bo, cy) = asked()
    objecting = lane.answering(2, :objection, comment: "It would block my light.")
    _ = worlds.secretly(
      owner: lane.applicant,
      outsiders: [bo, anonymous()],
      () => cy.post_call(objecting),
    )
    lane.clerk.send(lane.naming(2, none, reason: "That side is village land"))
    _ = bo.post_call(Server.applications.revise(lane.id, Edit.of(anns_plan(), anns_plan())))
    bo.send(lane.answering(1, :consent))
  })
}

test "no neighbor can tell why a clerk replaced one" with scenarios {
  set_time_limit(5m)
  two_worlds.run(play, worlds => {
    (lane, bo, cy) = asked()
    bo_id = lane.id_of("bo")
    moved = lane.naming(2, bo_id, reason: "Cy has moved.")
    mistaken = lane.naming(2, bo_id, reason: "Wrong house.")
    _ = worlds.secretly_either(
      owner: lane.clerk,
      outsiders: [bo, cy],
      () => lane.clerk.post_call(moved),
      () => lane.clerk.post_call(mistaken),
    )
    _ = bo.send(Server.requests.so_far(lane.id, 2))
    lane.revise(anns_plan(patio_height: 90))
    for outsider in [bo, cy] {
      for closing in [lane.completing(), lane.referring()] { _ = outsider.post_call(closing) }
    }

    bo.send(lane.answering(2, :consent))
  })
}

test "a neighbor can't tell that a hearing has been requested" with scenarios {
  set_time_limit(5m)
  two_worlds.run(play, worlds => {
    (lane, bo, _) = asked()
    requesting = lane.requesting_hearing()
    _ = worlds.secretly(
      owner: lane.applicant,
      outsiders: [bo, anonymous()],
      () => lane.applicant.post_call(requesting),
    )
    _ = bo.post_call(Server.applications.revise(lane.id, Edit.of(anns_plan(), anns_plan())))
    bo.send(lane.answering(1, :consent))
  })
}

fn with_shed(height: Int) -> Plan {
  plan = anns_plan()
  [plan[0], Proposal { ..plan[1], shape: shape_of(height, 12) }]
}

// Has `applicant` file and revise a plan, and `neighbor` answer for one of its sections.
fn open_file(
  name: Str,
  applicant: TestClient,
  clerk: TestClient,
  neighbor: (TestClient, Text),
) -> Lane {
  lane = applied(clerk, applicant, application(anns_plan(), address: "1 {name} Lane"))
  lane.revise(anns_plan(patio_height: 90))
  clerk.send(lane.naming(1, neighbor.1))
  neighbor.0.send(lane.answering(1, :consent))
  lane
}

// List what a lower role may use after `except`, so that a route that's added later is refused too.
const only_for_admins = """
  /_calls/people/* except /_calls/people/list /_calls/people/invite /_calls/people/withdraw
  /_calls/people/set_disabled
  """

// This is called for each of two users, on one server. If the test can't make an export work, it
// prints a line to add here, and a release waits for that.
fn set_up_users(name: Str) -> Customer {
  (user, signed_out, admin) = (joined(name), joined("old-{name}"), signed_in("admin"))
  expect signed_out.post("/_calls/sign_out", "").status() == 204
  ((clerk, _), (leaver, leaver_id)) =
    (invited("clerk-{name}", :clerk), invited("left-{name}", :clerk))
  neighbor = invited("next-to-{name}")
  lane = open_file(name, user, leaver, neighbor)

  // Each is the other's neighbor, so that both have requests to list.
  _ = open_file("next-to-{name}", neighbor.0, leaver, (user, id_of(admin, name)))

  // Only a closed file has a record.
  lawful = applied(clerk, user, application([patio(60, 48)]))
  lawful.complete()
  _ = user.send(Server.files.record(lawful.id))

  // These only work once, so the test has everyone else try them first. They have to come last.
  clerk.send(lane.naming(2, neighbor.1))
  Lane { ..lane, clerk }.set_limits(Limits { ..village, front: village.side })
  Customer {
    people: [user, neighbor.0],
    staff: [copy admin, copy clerk],  // They may see every user's data.
    staff_only: [
      "/_calls/people/*", "/_calls/limits/set", "/_calls/clerk/*", "/_calls/files/docket",
    ],
    refused: [(signed_out, "/_calls/account/my_name"), (clerk, only_for_admins)],
    leavers: [(leaver, admin.new_call(Server.people.set_disabled(leaver_id, true)))],
  }
}
