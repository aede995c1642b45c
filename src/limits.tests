import test_tabs { css }
import server/scenarios { anonymous }
import ../share/zoning { village }
import ./account { joined, signed_in }
import ./main { play }

with scenarios

test "a clerk enters the limits, and a resident reads them" with test_tabs {
  play(() => {
    resident = joined("ann").open_tab("/limits")
    expect resident.is_visible("The clerk hasn't entered the village's limits yet.")

    clerk = signed_in("admin").open_tab("/limits")
    for (yard, height, setback) in [
      ("Front yard", 4, 3), ("Side yards", 6, 2), ("Rear yard", 6, 1),
    ] {
      clerk.type("{yard}: Greatest height, feet", "{height}")
      clerk.type("{yard}: Least distance from the boundary, feet", "{setback}")
    }

    clerk.type("Rear yard: Greatest height, inches", "12")
    clerk.click("Save the limits")
    expect clerk.is_visible("Enter whole inches, from 0 to 11.")
    clerk.type("Rear yard: Greatest height, inches", "6")
    clerk.click("Save the limits")

    resident.reload()
    expect resident.texts(css("dd")) == ["4 ft", "3 ft", "6 ft", "2 ft", "6 ft 6 in", "1 ft"]
    expect resident.texts(css("h2")) == ["Front yard", "Side yards", "Rear yard"]
    expect not resident.is_visible("Save the limits")
  })
}

test "only a clerk sets the limits, and not over a change that they haven't seen" {
  play(() => {
    (clerk, entering) = (signed_in("admin"), Server.limits.set(Edit.of(none, some(village))))
    expect anonymous().send(Server.limits.current()) fails e and e.kind is :signed_out
    expect joined("ann").send(entering) fails e and e.kind is :forbidden
    _ = clerk.send(entering)

    other = Limits { ..village, front: village.rear }
    expect clerk.send(Server.limits.set(Edit.of(none, some(other)))) fails e
      and e.code == "changed_elsewhere"
    expect clerk.send(Server.limits.set(Edit.of(some(village), none))) fails e
      and e.message == "Enter the limits for each yard."
    expect clerk.send(Server.limits.current()) == village
  })
}
