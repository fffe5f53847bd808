// The frames around the screens.
import avatar { Avatar }
import icons { Icon }
import router
import widgets/dialog
import widgets/menus
import widgets/toasts
import widgets/tooltips
import ../../src/account
import ./lights { NightSwitch }
import ./sign_in { SignInAgain }
import ./staleness { PrintedWarning }

// Goes around every screen.
pub view Layout(children: view()) {
  <title>"Notes From Sister Ships"</title>
  if Server.session_ended { <SignInAgain/> }

  // An invisible screen keeps its typing and its scroll position.
  <div class="lights-{lights.choice.name}" class.signed-out={Server.session_ended}>children()</div>

  // The last title wins, and the screen's may be private.
  if Server.session_ended { <title>"Sign in again"</title> }
}

// Goes around the screens that a visitor may see.
pub view Lobby(children: view()) in Layout { <Entrance>children()</Entrance> }

pub view Entrance(children: view()) {
  <div class="lobby">
    <header class="dark">
      <Icon name={icons.ship}/>
      <p class="lobby-title">"Notes From Sister Ships"</p>
      <p>
        "What icebreaker officers have learned about the ships that they assist, and about others built like them."
      </p>
    </header>
    <main class="flow narrow">children()</main>
  </div>
}

// Goes around the screens that need an account.
pub view Shell(children: view()) in Layout {
  live name = await Server.account.my_name()
  live is_editor = await Server.account.is_editor()

  // A briefing may stay open for a whole assist, so it follows what others write meanwhile.
  task live { await Server.follow_changes() }

  <div class="shell">
    <header class="dark masthead">
      <a class="brand" href="/"><Icon name={icons.ship}/>"Sister Ships"</a>
      <nav>
        <NavLink href="/" section="ships"><Icon name={icons.search}/>"Ships"</NavLink>
        <NavLink href="/convoys" section="convoys"><Icon name={icons.route}/>"Convoys"</NavLink>
        <NavLink href="/groups" section="groups">
          <Icon name={icons.git_fork}/>"Sister groups"
        </NavLink>
        <NavLink href="/notes" section="notes">
          <Icon name={icons.notebook_pen}/>"Latest notes"
        </NavLink>
        if @is_editor {
          <NavLink href="/people" section="people"><Icon name={icons.users}/>"People"</NavLink>
        }
      </nav>
      <div class="row"><NightSwitch/><AccountMenu name={@name}/></div>
    </header>
    <main class="flow"><PrintedWarning/>children()</main>
  </div>
  <dialog.ConfirmDialog/>
  <toasts.ToastList/>
  <tooltips.Tooltips/>
}

// `section` is the first segment of the addresses that the link stands for.
view NavLink(section: Str, children: view(), ...a) {
  live current = router.segments().first() else "ships"

  <a aria-current={if @current == section { "page" }} ...>
    children()
  </a>
}

view AccountMenu(name: Str) {
  <menus.Menu class="ghost" aria-label="Account of {name}">
    view label() {
      <Avatar name={name}/><span class="wide-only">{name}</span>
    }
    <menus.MenuLink href="/account">"Your account"</menus.MenuLink>
    // This waits for unfinished saves itself, and holds even if the tab is closed meanwhile.
    <menus.MenuItem on.click={Server.sign_out("/")}>"Sign out"</menus.MenuItem>
  </menus.Menu>
}
