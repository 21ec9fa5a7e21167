// The staff's list of accounts. For anyone else the query is refused, and they get the error page.
import icons { Icon }
import extra/data_table
import widgets/dialog
import widgets/menus
import widgets/toasts
import ../../src/account
import ../../src/people { Person }
import ../../src/roles { Role }
import ./layout { DialogButtons, Field, Shell }

view PeopleScreen() at "/people" in Shell {
  live everyone = await Server.people.list()
  live me = await Server.account.me()
  live is_head = @me?.role == :head_librarian
  live columns = [
    data_table.column("name", "Name", cell_class: "wrap"),
    data_table.column("email", "Email"),
    data_table.column("role", "Role"),
    data_table.actions_column("Changes"),
  ]
  live table =
    data_table.table(@everyone, person => person.id, @columns, default_sort: "-role,name")
  var is_inviting = false

  <title>"Accounts"</title>
  <header>
    <hgroup><h1>"Accounts"</h1><p>"Everyone who can sign in, and what they may do."</p></hgroup>
    <button class="primary" on.click={@is_inviting = true}>"Invite someone"</button>
  </header>
  <div class="stack">
    <div class="row"><data_table.Search table={@table}/></div>
    <data_table.Table table={@table} label="Accounts">
      view cell(person, field) {
        match field {
          "name" => <a href="/desk/{person.card_number}">{person.name}</a>
          "email" => "{person.email}"
          "role" => <RoleCell person={person}/>
          else => <PersonMenu person={person} is_head={@is_head}/>
        }
      }
    </data_table.Table>
    <data_table.Footer table={@table}/>
  </div>
  if @is_inviting {
    <InviteDialog is_head={@is_head} on.close={@is_inviting = false}/>
  }
}

view RoleCell(person: Person) {
  "{person.role.title} "
  if person.is_invited { <span class="badge">"Invited"</span> }
  if person.is_disabled { <span class="badge danger">"Disabled"</span> }
}

view PersonMenu(person: Person, is_head: Bool) {
  if not person.may_change { return }
  <menus.Menu class="ghost icon small" aria-label="Change {person.email}">
    view label() { <Icon name={icons.ellipsis}/> }
    for role in Role.all.filter(it => is_head and it != person.role) key role {
      <menus.MenuItem on.click={await Server.people.set_role(person.id, role)}>
        "Make {role.title.lower_ascii()}"
      </menus.MenuItem>
    }
    <menus.MenuItem on.click={await Server.people.set_disabled(person.id, not person.is_disabled)}>
      if person.is_disabled { "Enable" } else { "Disable" }
    </menus.MenuItem>
    if person.is_invited and not person.is_disabled {
      <menus.MenuItem
        on.click={
          await Server.people.invite_again(person.id)
          toasts.show("A new link is on its way.", kind: :success)
        }
      >
        "Send the invitation again"
      </menus.MenuItem>
    }
    if person.is_invited {
      <menus.MenuItem on.click={await Server.people.withdraw(person.id)}>
        "Withdraw the invitation"
      </menus.MenuItem>
    }
  </menus.Menu>
}

view InviteDialog(is_head: Bool, on.close) {
  <dialog.Dialog aria-label="Invite someone" on.close={on.close()}>
    <h2>"Invite someone"</h2>
    <form
      on.submit={
        await Server.people.invite(form)
        toasts.show("A link for choosing a password is on its way.", kind: :success)
        on.close()
      }
    >
      <p class="muted">"This gives them a new card. If they have one, invite them from that."</p>
      <Field label="Their name" name="name" required autofocus autocomplete="off"/>
      <Field label="Their email" name="email" type="email" required autocomplete="off"/>
      <label>
        "Their role"
        <select name="role">
          for role in Role.all.filter(it => is_head or it is :member) key role {
            <option value={role}>{role.title}</option>
          }
        </select>
      </label>
      if is_head {
        <p class="muted">"A head librarian can demote or disable any other, including you."</p>
      }
      <DialogButtons accept="Invite" on.cancel={on.close()}/>
    </form>
  </dialog.Dialog>
}
