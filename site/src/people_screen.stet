// The studio's list of accounts. For anyone else the query is refused, and they get the error page.
import icons { Icon }
import extra/data_table
import widgets/menus
import ../../src/account
import ../../src/people { Person }
import ../../src/roles { Role }
import ./layout { Field, FormButtons, FormDialog, Shell }

table role_name(role: Role) -> Str {
  :member => "Customer"
  :staff  => "Photographer"
  :admin  => "Owner"
}

view PeopleScreen() at "/people" in Shell {
  live everyone = await Server.people.list()
  live is_admin = await Server.account.is_admin()
  var is_inviting = false
  live columns = [
    data_table.column("name", "Name"),
    data_table.column("email", "Email"),
    data_table.column("role", "Role", searchable: false),
    data_table.actions_column("Change"),
  ]
  live table = data_table.table(@everyone, person => person.id, @columns, default_sort: "-role")

  <title>"People"</title>
  <header>
    <hgroup>
      <h1>"People"</h1>
      <p>
        "Couples and relatives need no invitation from here, since they join by a wedding's link."
      </p>
    </hgroup>
    <button class="primary" on.click={@is_inviting = true}>"Invite someone"</button>
  </header>
  <div class="stack">
    <div class="short-form"><data_table.Search table={@table}/></div>
    <data_table.Table table={@table} label="People">
      view cell(person, field) {
        match field {
          "name" => <strong>{person.name}</strong>
          "email" => "{person.email}"
          "role" => {
            "{role_name(person.role)} "
            if person.is_invited { <span class="badge">"Invited"</span> }
            if person.is_disabled { <span class="badge danger">"Disabled"</span> }
          }
          else => if person.may_change { <PersonMenu person={person} is_admin={@is_admin}/> }
        }
      }
    </data_table.Table>
    if @table.page_count > 1 { <data_table.Footer table={@table}/> }
  </div>
  if @is_inviting {
    <InviteForm is_admin={@is_admin} on.close={@is_inviting = false}/>
  }
}

view PersonMenu(person: Person, is_admin: Bool) {
  <menus.Menu class="ghost icon small" aria-label="Change {person.email}">
    view label() { <Icon name={icons.ellipsis}/> }
    for role in Role.all.filter(it => is_admin and it != person.role) key role {
      <menus.MenuItem on.click={await Server.people.set_role(person.id, role)}>
        "Make {role_name(role).lower_ascii()}"
      </menus.MenuItem>
    }
    <menus.MenuItem on.click={await Server.people.set_disabled(person.id, not person.is_disabled)}>
      if person.is_disabled { "Enable" } else { "Disable" }
    </menus.MenuItem>
    if person.is_invited {
      <menus.MenuItem on.click={await Server.people.withdraw(person.id)}>
        "Withdraw invitation"
      </menus.MenuItem>
    }
  </menus.Menu>
}

view InviteForm(is_admin: Bool, on.close) {
  <FormDialog title="Invite someone" on.close={on.close()}>
    <form
      on.submit={
        await Server.people.invite(form)
        on.close()
      }
    >
      <Field label="Their name" name="name" required autocomplete="off" autofocus/>
      <Field label="Their email" name="email" type="email" required autocomplete="off"/>
      <label>
        "Their role"
        <select name="role">
          for role in Role.all.filter(it => is_admin or it is :member) key role {
            <option value={role}>{role_name(role)}</option>
          }
        </select>
      </label>
      if is_admin {
        <p class="muted">"An owner can demote or disable any other owner, including you."</p>
      }
      <FormButtons accept="Invite" on.cancel={on.close()}/>
    </form>
  </FormDialog>
}
