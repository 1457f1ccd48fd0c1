// The family's list of accounts. For anyone else the query is refused, and they get the error page.
import avatar { Avatar }
import icons { Icon }
import extra/data_table
import widgets/dialog
import widgets/menus
import widgets/toasts
import ../../src/account
import ../../src/people { Person }
import ../../src/proposals { Pairing }
import ../../src/roles { Role }
import ./direction { isolated }
import ./layout { Field, Shell }
import ./record_parts { challenge_title }

view PeopleScreen() at "/people" in Shell {
  live everyone = await Server.people.list()
  live me = await Server.account.me()
  live is_owner = @me?.is_owner == true

  <title>"The crew"</title>
  <hgroup><h1>"The crew"</h1><p>"Whoever is on a tasting's roll has one vote in it."</p></hgroup>
  <PeopleTable everyone={@everyone} is_owner={@is_owner}/>
  if @is_owner { <section><h2>"Invite someone"</h2><InviteForm/></section> }
}

view PeopleTable(everyone: List<Person>, is_owner: Bool) {
  live columns = [
    data_table.column("name", "Name"),
    data_table.column("email", "Email"),
    data_table.column("role", "Role"),
    data_table.actions_column("Changes"),
  ].filter(column => is_owner or not column.is_actions)
  live table =
    data_table.table(everyone, person => person.id, @columns, default_sort: "name", is_paged: false)

  <data_table.Table table={@table} label="The crew">
    view cell(person, field) {
      match field {
        "name" => <span class="row"><Avatar name={person.name}/>{person.name}</span>
        "role" => <RoleCell person={person}/>
        "actions" => if person.may_change { <PersonMenu person={person}/> }
        else => "{@table.cell_text(person, field)}"
      }
    }
  </data_table.Table>
}

view RoleCell(person: Person) {
  <span class="row">
    {person.role.name}
    if person.is_invited { <span class="badge warning">"Invited"</span> }
    if person.is_disabled { <span class="badge">"Disabled"</span> }
  </span>
}

view PersonMenu(person: Person) {
  <menus.Menu aria-label="Change {person.email}" class="ghost icon">
    view label() { <Icon name={icons.ellipsis}/> }
    for role in Role.all.filter(it => it != person.role) key role {
      <menus.MenuItem on.click={await Server.people.set_role(person.id, role)}>
        "Make {role.name}"
      </menus.MenuItem>
    }
    if person.is_disabled {
      <menus.MenuItem on.click={await Server.people.set_disabled(person.id, false)}>
        "Enable"
      </menus.MenuItem>
    } else {
      <menus.MenuItem on.click={disable(person)}>"Disable"</menus.MenuItem>
    }
    if person.is_invited {
      <menus.MenuItem on.click={await Server.people.withdraw(person.id)}>
        "Withdraw invitation"
      </menus.MenuItem>
    }
  </menus.Menu>
}

// This asks the server what would go, since the screen may be behind. It sends no `Seen`, since a
// challenge that's proposed while the owner reads the question should go too.
action disable(person: Person) {
  queue if running

  going = await Server.proposals.untasted_by(person.id)
  if going.is_empty()
      or await dialog.confirm(
        "Disable {person.name}?",
        detail: withdrawals_text(going),
        accept: "Disable and withdraw",
        is_destructive: true,
      ) {
    await Server.people.set_disabled(person.id, true)
  }
}

// No English word parts one title from the next here. Without `isolated`, names that run right to
// left would be drawn in the wrong pairs.
fn withdrawals_text(going: [Pairing]) -> Text {
  titles = going.map(it => "“{isolated(challenge_title(it.challenger, it.incumbent))}”").join(", ")
  if going.size == 1 {
    "Their challenge {titles} will be withdrawn, and its notes go too."
  } else {
    "These challenges of theirs will be withdrawn, and their notes go too: {titles}."
  }
}

view InviteForm() {
  <form
    class="card"
    on.submit={
      await Server.people.invite(form)
      form.reset()
      toasts.show("Their invitation is on its way.", kind: :success)
    }
  >
    <div class="columns">
      <Field label="Their name" name="name" required autocomplete="off"/>
      <Field label="Their email" name="email" type="email" required autocomplete="off"/>
      <label>
        "Their role"
        <select name="role">
          for role in Role.all key role {
            <option value={role}>{role.name}</option>
          }
        </select>
      </label>
    </div>
    <p class="muted">
      "Helpers propose and vote. Family also run tastings and edit dishes. Owners also finish votes "
      "and decide who is on the crew, and can demote or disable any other owner, including you."
    </p>
    <footer><button class="primary">"Invite"</button></footer>
  </form>
}
