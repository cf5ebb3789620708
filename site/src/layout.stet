// The frame around the screens.
import avatar { Avatar }
import icons { Icon }
import router
import widgets/dialog
import widgets/menus
import widgets/toasts
import ../../src/account
import ../../src/family
import ./sign_in { SignInAgain }

// Goes around every screen, including the sign-in form.
pub view Layout(children: view()) {
  <title>"A Family Time-Out"</title>
  if Server.session_ended { <SignInAgain/> }

  // An invisible screen keeps its typing and its scroll position.
  <div class.signed-out={Server.session_ended}>children()</div>

  // The last title wins, and the screen's may be private.
  if Server.session_ended { <title>"Sign in again"</title> }
}

// Goes around the screens that need an account.
pub view Shell(children: view()) in Layout {
  live me = await Server.account.me()
  live settings = await Server.family.settings()

  // Shows what the rest of the family has done meanwhile.
  task live { await Server.follow_changes() }

  // Some things change with the clock alone, as when it gets too late for a time-out or a new month
  // begins. Those go by the family's midnight, which in any time zone is on a quarter of an hour.
  task keep_time {
    loop {
      now = Clock.now()
      await sleep(now.round_up(15m) - now + 5s)
      Server.refresh()
    }
  }

  <div class="shell">
    <header>
      <a class="brand" href="/">
        <Icon name={icons.heart_handshake}/><span>{@settings.name}</span>
      </a>
      <nav>
        <a href="/" aria-current={if router.segments() is [] | ["threads", ..] { "page" }}>
          <Icon name={icons.messages_square}/>
          "Threads"
        </a>
        <a href="/decisions" aria-current={if router.segments() == ["decisions"] { "page" }}>
          <Icon name={icons.book_check}/>
          "Decisions"
        </a>
        <a href="/plan" aria-current={if router.segments() == ["plan"] { "page" }}>
          <Icon name={icons.clipboard_list}/>
          "Plan"
        </a>
        if @me.role is :moderator {
          <a href="/family" aria-current={if router.segments() == ["family"] { "page" }}>
            <Icon name={icons.users}/>
            "Family"
          </a>
        }
      </nav>
      <AccountMenu name={@me.name}/>
    </header>
    children()
  </div>
  <dialog.ConfirmDialog/>
  <toasts.ToastList/>
}

view AccountMenu(name: Str) {
  <menus.Menu class="ghost" aria-label="Your menu">
    view label() {
      <Avatar name={name}/>
      <span class="wide-only">{name}</span>
    }
    <menus.MenuLink href="/account">"Your account"</menus.MenuLink>
    <menus.MenuItem on.click={Server.sign_out("/")}>"Sign out"</menus.MenuItem>
  </menus.Menu>
}

// An input and its label. If what's typed is refused, Stet puts the reason after the label, inside
// the div.
pub view Field(label: Str, ...input) {<div><label>{label} <input .../></label></div>}
