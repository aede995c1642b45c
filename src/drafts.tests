// Whatever someone has entered in a long form is still there after a detour, and is what's saved.
import test_tabs { BrowserTab, css }
import server/scenarios
import ../share/length { Length }
import ../share/zoning { Limit, Limits, village }
import ./applications { describe_section }
import ./detours { Detour }
import ./lane { asked, filed }
import ./limits
import ./main { play }

with scenarios, test_tabs

type Change = resize | add | remove

// Changes a plan that has at least two sections.
fn Change.make(self, tab: BrowserTab) {
  match self {
    :resize => tab.type("Section 2: Height, feet", "5")
    :add => {
      tab.click("Add a section")
      describe_section(tab, tab.count(css("form [role=group]")), "Coop", "rear", 9, 1)
    }
    :remove => tab.click("Remove section 1")
  }
}

// Each section's name, side and lengths.
fn entered(tab: BrowserTab) -> List<List<Text>> {
  parts = ["Name", "Side of the lot", "Height, feet", "Distance from the boundary, feet"]
  List.filled_by(
    tab.count(css("form [role=group]")),
    i => parts.map(part => tab.value("Section {i + 1}: {part}")),
  )
}

test "an application is kept until it's filed, and no longer" {
  (detour, change) = (each(Detour.reload, :link_and_back), each(Change.all))
  play(() => {
    tab = filed().applicant.open_tab("/apply")
    tab.type("Address of the property", "3 Elm Row")
    describe_section(tab, 1, "Hedge", "front", 5, 3)
    tab.click("Add a section")
    describe_section(tab, 2, "Dog run", "right", 7, 3)
    change.make(tab)
    typed = entered(tab)
    detour.go(tab, () => {})
    expect entered(tab) == typed and tab.value("Address of the property") == "3 Elm Row"
    tab.click("File the application")
    expect tab.texts(css("article h2")) == typed.map(section => section[0])

    tab.visit("/apply")
    expect tab.value("Address of the property") == "" and entered(tab).size == 1
  })
}

test "a revision is kept until it's filed, and spares the consent that it should" {
  (detour, change) = (each(Detour.reload, :link_and_back), each(Change.all))
  play(() => {
    (lane, _, cy) = asked()
    cy.send(lane.answering(2, :consent))
    tab = lane.applicant.open_tab("/files/{lane.id}/revise")
    change.make(tab)
    typed = entered(tab)
    detour.go(tab, () => {})
    expect entered(tab) == typed and lane.file().version == 1
    tab.click("File as version 2")
    expect tab.texts(css("article h2")) == typed.map(section => section[0])
    expect lane.file().version == 2 and lane.standings().count(it => it is :consented) == 1
  })
}

test "a revision that's discarded doesn't come back" {
  change = each(Change.all)
  play(() => {
    tab = filed().applicant.open_tab("/")
    tab.click(css(".tiles a"))
    tab.click("Try a revision")
    as_filed = entered(tab)
    change.make(tab)
    tab.click("Discard")
    tab.click("Try a revision")
    expect entered(tab) == as_filed
  })
}

test "new limits are kept until they're saved" {
  detour = each(Detour.reload, :link_and_back)
  play(() => {
    clerk = filed().clerk
    tab = clerk.open_tab("/limits")
    tab.type("Front yard: Greatest height, feet", "5")
    detour.go(tab, () => {})
    tab.click("Save the limits")
    expect clerk.send(Server.limits.current())
      == Limits { ..village, front: Limit { ..village.front, max_height: Length(5) } }
  })
}
