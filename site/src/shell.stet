// The frame around every screen that needs an account.
import avatar { Avatar }
import drafts
import icons { Icon }
import router
import widgets/dialog
import widgets/menus
import widgets/toasts
import ../../src/account
import ./layout { Layout }

pub view Shell(children: view()) in Layout {
  live name = await Server.account.my_name()
  live is_clerk = await Server.account.is_clerk()

  // This shows what other people have done meanwhile.
  task live { await Server.follow_changes() }

  <div class="shell">
    <header>
      <a class="brand" href="/"><Icon name={icons.fence}/>"Consent Along the Fence"</a>
      <nav>
        <a href="/" aria-current={current("")}><Icon name={icons.house}/>"Home"</a>
        if @is_clerk {
          <a href="/docket" aria-current={current("docket")}>
            <Icon name={icons.folders}/>"Docket"
          </a>
        }
        <a href="/limits" aria-current={current("limits")}><Icon name={icons.ruler}/>"Limits"</a>
        if @is_clerk {
          <a href="/people" aria-current={current("people")}><Icon name={icons.users}/>"People"</a>
        }
      </nav>
      <div class="row"><AccountMenu name={@name}/></div>
    </header>
    <main class="flow">
      children()
      <drafts.UnsavedDrafts/>
    </main>
  </div>
  <dialog.ConfirmDialog/>
  <toasts.ToastList/>
}

fn current(screen: Str) -> Literal? {
  if (router.segments().first() else "") == screen { "page" } else { none }
}

view AccountMenu(name: Str) {
  <menus.Menu class="ghost" aria-label="Account">
    view label() {
      <Avatar name={name}/>
      <span class="wide-only">{name}</span>
    }
    <menus.MenuLink href="/account">"Change your password"</menus.MenuLink>
    <menus.MenuItem on.click={Server.sign_out("/")}>"Sign out"</menus.MenuItem>
  </menus.Menu>
}
