// The coach's list of accounts. For anyone else the query is refused, and they get the error page.
import icons { Icon }
import locale
import extra/data_table { DataTable }
import widgets/dialog
import widgets/menus
import widgets/toasts
import ../../share/swimming { stopwatch }
import ../../src/account
import ../../src/people { Person }
import ../../src/roles { Role }
import ./layout { Club, Field }

view PeopleScreen() at "/people" in Club {
  live everyone = await Server.people.list()
  live me = await Server.account.me()
  live newcomers = @everyone.filter(person => person.role is :newcomer and not person.is_disabled)
  var is_inviting = false

  <title>"People"</title>
  <header>
    <hgroup>
      <h1>"People"</h1>
      <p>"Anyone can create an account, but they see nothing until a coach lets them in."</p>
    </hgroup>
    <button class="primary" on.click={@is_inviting = true}>
      <Icon name={icons.mail}/>"Invite someone"
    </button>
  </header>
  if not @newcomers.is_empty() {
    <div class="card stack">
      <h2>"Asking to join"</h2>
      <ul class="list">
        for person in @newcomers { <Newcomer person={person}/> }
      </ul>
    </div>
  }
  <Roster everyone={@everyone} is_admin={@me.is_admin}/>
  if @is_inviting {
    <InviteDialog is_admin={@me.is_admin} on.close={@is_inviting = false}/>
  }
}

view Newcomer(person: Person) {
  <li>
    <div>{person.name}<small>{person.email}</small></div>
    <button
      class="ghost"
      aria-label="Turn {person.email} away"
      on.click={await Server.people.turn_away(person.id)}
    >
      "Turn away"
    </button>
    <button aria-label="Let {person.email} in" on.click={await Server.people.let_in(person.id)}>
      "Let in"
    </button>
  </li>
}

view Roster(everyone: List<Person>, is_admin: Bool) {
  live columns = [
    data_table.column("name", "Name", cell_class: "typed"),
    data_table.column("email", "Email"),
    data_table.column("role", "Role"),
    data_table.column("last_trial", "Latest trial"),
    data_table.column("pace", "Pace per 100 m", searchable: false),
    data_table.actions_column("Actions"),
  ]
  live table = data_table.table(everyone, person => person.id, @columns, default_sort: "name")

  <DataTable table={@table} label="People">
    view cell(person, field) {
      match field {
        "role" => {
          "{person.role.label} "
          if person.is_invited { <span class="badge">"Invited"</span> }
          if person.is_disabled { <span class="badge danger">"Disabled"</span> }
        }
        "last_trial" => if person.last_trial is some(day) { "{locale.date(day)}" }
        "pace" => if person.pace is some(pace) { "{stopwatch(pace)}" }
        "actions" => if person.may_change { <PersonMenu person={person} is_admin={is_admin}/> }
        else => "{@table.cell_text(person, field)}"
      }
    }
  </DataTable>
}

view PersonMenu(person: Person, is_admin: Bool) {
  action disable() {
    skip if running

    detail = "They'll be signed out, and taken off the sheet of every session to come."
    if await dialog.confirm(
      "Disable {person.name}?",
      detail: detail,
      accept: "Yes, disable",
      is_destructive: true,
    ) {
      await Server.people.set_disabled(person.id, true)
    }
  }

  <menus.Menu class="ghost icon small" aria-label="Manage {person.email}">
    view label() { <Icon name={icons.ellipsis}/> }
    for role in Role.all.filter(it => is_admin and it != person.role and it is not :newcomer)
        key role {
      <menus.MenuItem on.click={await Server.people.set_role(person.id, role)}>
        "Make {role.name}"
      </menus.MenuItem>
    }
    if person.is_disabled {
      <menus.MenuItem on.click={await Server.people.set_disabled(person.id, false)}>
        "Enable"
      </menus.MenuItem>
    } else {
      <menus.MenuItem on.click={disable()}>"Disable"</menus.MenuItem>
    }
    if person.is_invited {
      <menus.MenuItem on.click={await Server.people.withdraw(person.id)}>
        "Withdraw the invitation"
      </menus.MenuItem>
    }
  </menus.Menu>
}

view InviteDialog(is_admin: Bool, on.close) {
  <dialog.Dialog aria-label="Invitation" on.close={on.close()}>
    <form
      on.submit={
        await Server.people.invite(form)
        toasts.show("The invitation is on its way.", kind: :success)
        await on.close()
      }
    >
      <h2>"Invite someone"</h2>
      <Field label="Their name" name="name" required autocomplete="off"/>
      <Field label="Their email" name="email" type="email" required autocomplete="off"/>
      <label>
        "Their role"
        <select name="role">
          for role in Role.all.filter(it => it is :swimmer or (is_admin and it is not :newcomer))
              key role {
            <option value={role}>{role.label}</option>
          }
        </select>
      </label>
      if is_admin {
        <p class="muted">"An admin can demote or disable any other admin, including you."</p>
      }
      <footer>
        <button type="button" on.click={on.close()}>"Cancel"</button>
        <button class="primary">"Invite"</button>
      </footer>
    </form>
  </dialog.Dialog>
}
