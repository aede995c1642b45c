// These read back what the first screen shows to each kind of person.
import calls { Seen }
import test_tabs { css }
import server/scenarios { becomes_true }
import ./account { signed_in }
import ./applications
import ./lane { anns_plan, application, asked, filed }
import ./main { play }

with scenarios, test_tabs

test "a resident's home has the answers that they owe, and their own applications" {
  play(() => {
    (lane, bo, cy) = asked()
    lane.clerk.send(lane.naming(2, lane.id_of("bo")))
    _ = bo.send(Server.applications.apply(application(anns_plan(patio_height: 60))))
    tab = bo.open_tab("/")
    expect tab.texts(css(".badge")) == ["2 answers needed", "Neighbors to name"]
    expect tab.texts(css(".tiles small")) == ["From ann", "0 of 1 consent given"]
    expect cy.open_tab("/").count(css(".empty")) == 2

    bo.send(lane.answering(1, :objection))
    expect becomes_true(15s, () => tab.is_visible("1 answer needed"))
    lane.ann.send(Server.applications.withdraw(lane.id, Seen.of(1)))
    expect becomes_true(15s, () => tab.is_visible("Withdrawn"))
    tab.click(css("[aria-label='Fences next to you'] a"))
    expect tab.is_visible("This application has been withdrawn.")
    expect bo.send(lane.answering(2, :consent)) fails e and e.message.contains("withdrawn")
  })
}

test "a clerk's home says what's waiting for them" {
  play(() => {
    tab = signed_in("admin").open_tab("/")
    expect tab.has_text(css(".alert"), "Enter the village's limits")
    _ = filed()
    expect becomes_true(15s, () => tab.is_visible("1 file needs a clerk."))
    expect tab.is_visible("You haven't applied for an exception.")
  })
}
