// Objections that a withdrawal or a revision would otherwise hide from a clerk.
import calls { Seen }
import test_tabs { css }
import server/scenarios { TestClient, last_as_reply }
import ./applications { Application }
import ./files
import ./lane { Lane, Street, application, street, street_plan }
import ./main { play }
import ./notices { mail_from, recipients }

with scenarios

// What this reader's screen of the file warns of.
fn Lane.warnings(self, reader: TestClient) -> List<Text> {
  reader.open_tab("/files/{@id}").texts(css(".warnings p"))
}

// ## Applying again

const withdrawn_warning =
  "A neighbor objected to another application that ann has withdrawn, at 12 Mill Lane."

test "withdrawing tells an objector, and a clerk is warned of it on the next file" with test_tabs {
  play(() => {
    Street { lane, cal, bo, cy, .. } = street()
    cy.send(lane.answering(2, :consent))
    bo.send(lane.answering(1, :objection))
    lane.revise(street_plan(patio_height: 84))
    sent = mail_from(() => lane.ann.send(Server.applications.withdraw(lane.id, Seen.of(2))))
    expect recipients(sent) == ["bo"]
    expect last_as_reply(sent.outgoing_calls("MAIL")).body.trim()
      == "A fence application that you objected to has been withdrawn. Your objection wouldn't carry over to a new application."

    respelled = Application { ..application(street_plan()), address: "12 Mill Ln" }
    again = Lane { ..lane, id: lane.ann.send(Server.applications.apply(respelled)) }
    expect again.warnings(cal) == [withdrawn_warning] and again.warnings(lane.ann).is_empty()
    tab = cal.open_tab("/files/{again.id}")
    tab.click("12 Mill Lane")
    expect tab.address() == "/files/{lane.id}" and tab.texts(css(".stage")) == ["Withdrawn"]

    cys = Lane { ..lane, id: cy.send(Server.applications.apply(application(street_plan()))) }
    expect cys.warnings(cal).is_empty()
  })
}
