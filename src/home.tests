// These read back what the first screen shows to each kind of person.
import test_tabs { css }
import server/scenarios { TestClient, becomes_true }
import ../share/file { Address }
import ./account { joined, signed_in }
import ./applications
import ./lane { Lane, anns_plan, application, applied, asked, filed }
import ./main { play }
import ./people { invited }

with scenarios, test_tabs

test "a resident's home has the answers that they owe, and their own applications" {
  play(() => {
    (lane, bo, cy) = asked()
    lane.clerk.send(lane.naming(2, lane.id_of("bo"), reason: "Wrong house."))
    _ = bo.send(Server.applications.apply(application(anns_plan(patio_height: 60))))
    tab = bo.open_tab("/")
    expect tab.texts(css(".badge")) == ["2 answers needed", "Neighbors to name"]
    expect tab.texts(css(".tiles small"))
      == ["From ann", "Due Mar 15, 2027, 9:00 AM", "0 of 1 consent given"]
    expect cy.open_tab("/").count(css(".empty")) == 2

    bo.send(lane.answering(1, :objection))
    expect becomes_true(15s, () => tab.is_visible("1 answer needed"))
    lane.withdraw()
    expect becomes_true(15s, () => tab.is_visible("Withdrawn"))
    tab.click(css("[aria-label='Fences next to you'] a"))
    expect tab.is_visible("This application has been withdrawn.")
    expect bo.send(lane.answering(2, :consent)) fails e and e.message.contains("withdrawn")
  })
}

test "requests that need an answer come first, and each tile opens its own file" {
  play(() => {
    (lane, bo, cy) = asked()
    (answered, withdrawn) = (ask_bo(lane, cy, "2 Elm Row"), ask_bo(lane, cy, "3 Elm Row"))
    bo.send(answered.answering(1, :consent))
    withdrawn.withdraw()
    tab = bo.open_tab("/")
    expect tab.texts(css(".tiles strong")) == ["12 Mill Lane", "3 Elm Row", "2 Elm Row"]
    expect tab.texts(css(".tiles .badge")) == ["1 answer needed", "Withdrawn", "Answered"]
    expect tab.texts(css("nav a")) == ["Home", "Limits"]

    own = cy.open_tab("/")
    expect own.texts(css("[aria-label='Your applications'] strong")) == ["3 Elm Row", "2 Elm Row"]
    own.click(css("[aria-label='Your applications'] li:last-child a"))
    expect own.address() == "/files/{answered.id}"
  })
}

// Has `applicant` file a plan of their own, with Bo named beside its patio.
fn ask_bo(lane: Lane, applicant: TestClient, address: Address) -> Lane {
  other = applied(lane.clerk, applicant, application(anns_plan(), address: address))
  other.clerk.send(other.naming(1, other.id_of("bo")))
  other
}

test "a clerk's home says what's waiting for them" {
  play(() => {
    tab = signed_in("admin").open_tab("/")
    expect joined("di").open_tab("/").count(css(".alert")) == 0
    expect tab.has_text(css(".alert"), "Enter the village's limits")
    lane = filed()
    expect becomes_true(15s, () => tab.is_visible("1 file needs a clerk."))
    expect tab.is_visible("You haven't applied for an exception.")
    expect tab.texts(css("nav a")) == ["Home", "Docket", "Limits", "People"]

    // It isn't the clerk's turn again until the neighbor has consented.
    (bo, bo_id) = invited("bo")
    lane.clerk.send(lane.naming(1, bo_id))
    lane.clerk.send(lane.naming(2, none))
    expect becomes_true(15s, () => tab.count(css(".alert")) == 0)
    bo.send(lane.answering(1, :consent))
    expect becomes_true(15s, () => tab.is_visible("1 file needs a clerk."))
  })
}
