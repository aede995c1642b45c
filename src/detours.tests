// What someone may do between filling in a form and sending it.
import test_tabs { BrowserTab }
import server/scenarios { wait }

pub type Detour = stay | reload | link_and_back

// The tab ends on the screen that it began on.
pub fn Detour.go(self, tab: BrowserTab, meanwhile: fn()) {
  if self is :link_and_back { tab.click("Home") }
  meanwhile()
  wait(5s)
  match self {
    :stay => {}
    :reload => tab.reload()
    :link_and_back => tab.back()
  }
}
