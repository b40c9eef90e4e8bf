// The lead's list of accounts. For anyone else the query is refused, and they get the error page.
import avatar { Avatar }
import editing { Draft }
import icons { Icon }
import extra/data_table
import widgets/dialog
import widgets/menus
import widgets/toasts
import ../../share/week { Weekday }
import ../../src/account
import ../../src/people { Person }
import ../../src/roles { Role }
import ./layout { DialogButtons, Field, Shell }
import ./wording

view PeopleScreen() at "/people" in Shell {
  live everyone = await Server.people.list()
  live me = await Server.account.me()
  live columns = [
    data_table.column("name", "Name", cell_class: "wrap"),
    data_table.column("role", "Role"),
    data_table.column("is_on_rota", "On the rota"),
    data_table.column("working_week", "Working week", cell_class: "wrap", has_data: false),
    data_table.actions_column("Actions"),
  ]

  // Everyone is on one page. With `is_paged: false`, the columns wouldn't fit what's in them.
  var query = data_table.Query { page_size: 0xffff_ffff }
  live table = data_table.table(
    @everyone,
    person => person.id,
    @columns,
    @query,
    default_sort: "name",
    on.query: @query = value,
  )
  var is_inviting = false
  var editing_id: Text? = none

  <title>"People"</title>
  <header>
    <hgroup>
      <h1>"People"</h1>
      <p>"Everyone can ask for a review. Only those on the rota gather share and take turns."</p>
    </hgroup>
    <button class="primary" on.click={@is_inviting = true}>
      <Icon name={icons.user_plus}/>"Invite someone"
    </button>
  </header>
  <data_table.Table table={@table} label="People" class="in-pane">
    view cell(person, field) {
      match field {
        "name" => <NameCell person={person}/>
        "role" => "{person.role.name}"
        "is_on_rota" => <RotaSwitch person={person}/>
        "working_week" => <WeekButton person={person} on.edit={@editing_id = person.id}/>
        "actions" => if person.may_change { <PersonMenu person={person} is_admin={@me.is_admin}/> }
        else => "{@table.cell_text(person, field)}"
      }
    }
  </data_table.Table>
  if @is_inviting {
    <InviteDialog is_admin={@me.is_admin} on.close={@is_inviting = false}/>
  }
  if @everyone.first_where(it => it.id == @editing_id) is some(edited) {
    <WeekDialog person={edited} on.close={@editing_id = none}/>
  }
}

view NameCell(person: Person) {
  <span class="person">
    <Avatar name={person.name}/>
    <span class="details">
      <span>{person.name}<br/><small class="muted">{person.email}</small></span>
      if person.is_disabled {
        <span class="badge">"Disabled"</span>
      } else if person.is_invited {
        <span class="badge warning">"Invited"</span>
      }
    </span>
  </span>
}

view RotaSwitch(person: Person) {
  // The switch shows what's being saved until the server replies, and goes back if it refuses.
  live is_on = Server.people.set_on_rota.pending_for(person.id)?.is_on_rota else person.is_on_rota

  <input
    type="checkbox"
    role="switch"
    aria-label="{person.name} is on the rota"
    checked={@is_on and not person.is_disabled}
    disabled={person.is_disabled}
    on.change={Server.people.set_on_rota(person.id, checked)}
  />
}

view WeekButton(person: Person, on.edit) {
  live days = wording.weekdays(person.week)

  <button class="ghost week" aria-label="{person.name}'s week: {@days}" on.click={on.edit()}>
    <span>{@days}</span><Icon name={icons.pencil}/>
  </button>
}

view WeekDialog(person: Person, on.close) {
  var draft = Draft.of(person.week)

  <dialog.Dialog aria-label="Edit a working week" on.close={on.close()}>
    <form
      edits={edit @draft}
      key={person.id}
      on.submit={
        await Server.people.set_week(person.id, form)
        on.close()
      }
    >
      <h2>"{person.name}'s working week"</h2>
      <p class="muted">
        "On other days they gather no share and aren't dealt reviews, but keep those that they hold. This applies at once."
      </p>
      <fieldset>
        <legend>"Working days"</legend>
        for day in Weekday.all {
          <label><input type="checkbox" value={day} checked={edit @draft.days}/>{day.label}</label>
        }
      </fieldset>
      <DialogButtons label="Save" on.cancel={on.close()}/>
    </form>
  </dialog.Dialog>
}

view PersonMenu(person: Person, is_admin: Bool) {
  action disable() {
    skip if running

    detail = "They'll be signed out, and their open reviews will be dealt to others."
    if await dialog.confirm(
      "Disable {person.name}?",
      detail: detail,
      accept: "Disable",
      is_destructive: true,
    ) {
      await Server.people.set_disabled(person.id, true)
    }
  }

  <menus.Menu class="ghost icon" aria-label="Manage {person.name}">
    view label() { <Icon name={icons.ellipsis}/> }
    for role in Role.all.filter(it => is_admin and it != person.role) key role {
      <menus.MenuItem on.click={Server.people.set_role(person.id, role)}>
        "Make {role.name}"
      </menus.MenuItem>
    }
    if person.is_disabled {
      <menus.MenuItem on.click={Server.people.set_disabled(person.id, false)}>
        "Enable account"
      </menus.MenuItem>
    } else {
      <menus.MenuItem on.click={disable()}>"Disable account"</menus.MenuItem>
    }
    if person.is_invited {
      <menus.MenuItem on.click={Server.people.withdraw(person.id)}>
        "Withdraw invitation"
      </menus.MenuItem>
    }
  </menus.Menu>
}

view InviteDialog(is_admin: Bool, on.close) {
  <dialog.Dialog aria-label="Invite a teammate" on.close={on.close()}>
    <form
      on.submit={
        await Server.people.invite(form)
        toasts.show("Their invitation is on its way.", kind: :success)
        on.close()
      }
    >
      <h2>"Invite a teammate"</h2>
      <p class="muted">"They join the rota when they accept, and start even."</p>
      <Field label="Their name" name="name" required autocomplete="off"/>
      <Field label="Their email" name="email" type="email" required autocomplete="off"/>
      <label>
        "Their role"
        <select name="role">
          for role in Role.all.filter(it => is_admin or it is :member) key role {
            <option value={role}>{role.name}</option>
          }
        </select>
      </label>
      if is_admin {
        <p class="muted">"An admin can demote or disable any other admin, including you."</p>
      }
      <DialogButtons label="Invite" on.cancel={on.close()}/>
    </form>
  </dialog.Dialog>
}
