// The moderator's screen. For anyone else its query is refused, and they get the error page.
import avatar { Avatar }
import icons { Icon }
import widgets/dialog
import widgets/menus
import widgets/toasts
import ../../src/family
import ../../src/people { Account }
import ../../src/roles { Role }
import ./layout { Field, Shell }
import ./settings_form { SettingsForm }

view FamilyScreen() at "/family" in Shell {
  live everyone = await Server.people.list()
  live settings = await Server.family.settings()
  live time_zones = await Server.family.time_zones()

  <title>"Family"</title>
  <main class="flow">
    <header>
      <hgroup>
        <h1>"Family"</h1>
        <p>"Only the people here can see the threads."</p>
      </hgroup>
    </header>
    <div class="with-aside">
      <div class="stack">
        <ul class="card list people">
          for account in @everyone { <AccountRow account={account}/> }
        </ul>
        <SettingsForm settings={@settings} time_zones={@time_zones}/>
      </div>
      <InviteForm/>
    </div>
  </main>
}

view AccountRow(account: Account) {
  <li>
    <Avatar name={account.name}/>
    <div><strong>{account.name}</strong><small>{account.email}</small></div>
    if account.is_removed {
      <span class="badge danger">"Removed"</span>
    } else if account.is_invited {
      <span class="badge warning">"Invited"</span>
    }
    <span class="badge">{account.role.label}</span>
    if account.is_me {
      <a class="button ghost icon" href="/account" aria-label="Change your name">
        <Icon name={icons.pencil}/>
      </a>
    } else {
      <AccountMenu account={account}/>
    }
  </li>
}

const still_counts =
  "A sibling still counts in the threads that have started, with their vote as they left it."

view AccountMenu(account: Account) {
  fn make_moderator() {
    detail = "A moderator can end pauses and change anyone's role, including yours. They have no time-outs and can't vote. {still_counts}"
    if await dialog.confirm("Make {account.name} a moderator?", detail, accept: "Make moderator") {
      await Server.people.set_role(account.id, :moderator)
    }
  }

  fn invite_again() {
    await Server.people.invite(account.name, account.email, account.role)
    toasts.show("A new invitation is on its way.", kind: :success)
  }

  fn remove() {
    detail = "They'll be signed out, and what they wrote stays. {still_counts}"
    if await dialog.confirm(
      "Remove {account.name}?",
      detail,
      accept: "Remove",
      is_destructive: true,
    ) {
      await Server.people.set_removed(account.id, true)
    }
  }

  <menus.Menu class="ghost icon" aria-label="Change {account.name}">
    view label() { <Icon name={icons.ellipsis}/> }
    if account.role is :sibling {
      <menus.MenuItem on.click={await make_moderator()}>"Make a moderator"</menus.MenuItem>
    } else {
      <menus.MenuItem on.click={await Server.people.set_role(account.id, :sibling)}>
        "Make a sibling"
      </menus.MenuItem>
    }
    if account.is_invited {
      <menus.MenuItem on.click={await invite_again()}>"Send the invitation again"</menus.MenuItem>
      <menus.MenuItem on.click={await Server.people.withdraw(account.id)}>
        "Take back the invitation"
      </menus.MenuItem>
    } else if account.is_removed {
      <menus.MenuItem on.click={await Server.people.set_removed(account.id, false)}>
        "Let back in"
      </menus.MenuItem>
    } else {
      <menus.MenuItem on.click={await remove()}>"Remove from the family's space"</menus.MenuItem>
    }
  </menus.Menu>
}

view InviteForm() {
  <form
    class="card"
    key={1}
    on.submit={
      await Server.people.invite(form)
      form.reset()
      toasts.show("The invitation is on its way.", kind: :success)
    }
  >
    <h2>"Invite someone"</h2>
    <Field label="Their name" name="name" required autocomplete="off"/>
    <Field label="Their email" name="email" type="email" required autocomplete="off"/>
    <label>
      "Their role"
      <select name="role">
        for role in Role.all {
          <option value={role}>{role.label}</option>
        }
      </select>
      <small>"Siblings decide. A moderator takes no side, and can change anyone's role."</small>
    </label>
    <button class="primary">"Send the invitation"</button>
  </form>
}
