// The staff's list of accounts. For anyone else the query is refused, and they get the error page.
import avatar { Avatar }
import editing { Draft }
import icons { Icon }
import extra/data_table { DataTable }
import widgets/dialog
import widgets/menus { Menu, MenuItem }
import widgets/toasts
import ../../src/account
import ../../src/people { Person }
import ../../src/roles { Role }
import ./layout { Field, Shell }

view PeopleScreen() at "/people" in Shell {
  live everyone = await Server.people.list()
  live me = await Server.account.me()
  live columns = [
    data_table.column("name", "Name"),
    data_table.column("email", "Email"),
    data_table.column("role", "Role", filter: true),
    data_table.actions_column("Actions"),
  ]
  live table = data_table.table(@everyone, person => person.id, @columns, default_sort: "name")

  <title>"People"</title>
  <h1>"People"</h1>
  <InvitationForm may_give_roles={@me.is_choreographer}/>
  <DataTable table={@table} label="Accounts">
    view cell(person, field) {
      match field {
        "name" => <span class="person">
          <Avatar name={person.name}/>
          <span class="name">{person.name}</span>
          if person.is_invited { <span class="badge">"Invited"</span> }
          if person.is_disabled { <span class="badge danger">"Disabled"</span> }
        </span>
        "actions" => if @me.is_choreographer { <PersonMenu person={person}/> }
        else => "{@table.cell_text(person, field)}"
      }
    }
  </DataTable>
}

view InvitationForm(may_give_roles: Bool) {
  <form
    class="card invitation"
    on.submit={
      await Server.people.invite(form)
      form.reset()
      toasts.show("The invitation is on its way.", kind: :success)
    }
  >
    <Field label="Their name" name="name" required autocomplete="off"/>
    <Field label="Their email" name="email" type="email" required autocomplete="off"/>
    <label>
      "Their role"
      <select name="role">
        for role in Role.all.filter(it => may_give_roles or it is :dancer) key role {
          <option value={role}>{role.name}</option>
        }
      </select>
    </label>
    <button class="primary">"Invite"</button>
    if may_give_roles {
      <small class="muted">"A choreographer can demote or disable any other, including you."</small>
    }
  </form>
}

view PersonMenu(person: Person) {
  var is_renaming = false

  fn disable() {
    detail = "They'll be signed out, and taken out of every cast."
    if await dialog.confirm(
      "Disable {person.name}?",
      detail: detail,
      accept: "Disable account",
      is_destructive: true,
    ) {
      await Server.people.set_disabled(person.id, true)
    }
  }

  fn withdraw() {
    detail = "Any clearance that they have will be gone for good, even if they're invited again."
    if await dialog.confirm(
      "Withdraw {person.name}'s invitation?",
      detail: detail,
      accept: "Withdraw it",
      is_destructive: true,
    ) {
      await Server.people.withdraw(person.id)
    }
  }

  <Menu class="ghost icon small" aria-label="Manage {person.email}">
    view label() { <Icon name={icons.ellipsis}/> }
    <MenuItem on.click={@is_renaming = true}>"Rename"</MenuItem>
    if person.may_change {
      for role in Role.all.filter(it => it != person.role) key role {
        <MenuItem on.click={await Server.people.set_role(person.id, role)}>
          "Make {role.name}"
        </MenuItem>
      }
      if person.is_disabled {
        <MenuItem on.click={await Server.people.set_disabled(person.id, false)}>"Enable"</MenuItem>
      } else {
        <MenuItem on.click={await disable()}>"Disable"</MenuItem>
      }
      if person.is_invited {
        <MenuItem on.click={await withdraw()}>"Withdraw invitation"</MenuItem>
      }
    }
  </Menu>
  if @is_renaming {
    <RenameDialog person={person} on.close={@is_renaming = false}/>
  }
}

view RenameDialog(person: Person, on.close) {
  var draft = Draft.of(person.name)

  <dialog.Dialog aria-label="Rename {person.email}" on.close={on.close()}>
    <h2>"Rename {person.email}"</h2>
    <form
      edits={edit @draft}
      key={person.id}
      on.submit={
        await Server.people.rename(person.id, form)
        on.close()
      }
    >
      <Field label="New name" value={edit @draft} required autofocus/>
      <footer>
        <button type="button" on.click={on.close()}>"Cancel"</button>
        <button class="primary">"Save"</button>
      </footer>
    </form>
  </dialog.Dialog>
}
