// The trainer's list of accounts.
import avatar { Avatar }
import icons { Icon }
import extra/data_table { DataTable }
import widgets/dialog
import widgets/menus
import ../../src/people { Account, Status }
import ../../src/roles { Role }
import ./layout { Shell }
import ./people_dialogs { AddDialog, RenameDialog, Slip, SlipDialog }

view PeopleScreen() at "/people" in Shell {
  live everyone = await Server.people.list()
  live columns = [
    data_table.column("name", "Name"),
    data_table.column("username", "Username"),
    data_table.column("role", "Role", filter: true),
    data_table.column("status", "Status"),
    data_table.actions_column("Actions"),
  ]
  live table = data_table.table(@everyone, person => person.id, @columns, default_sort: "name")
  var is_adding = false
  var renaming_id: Text? = none

  // On a slow network, another slip can come before the first has been read.
  var slips: List<Slip> = []

  <title>"People"</title>
  <main class="flow">
    <header>
      <hgroup>
        <h1>"People"</h1>
        <p>"Each person gets a slip to sign in with. Nobody needs an email address."</p>
      </hgroup>
      <button class="primary" on.click={@is_adding = true}>
        <Icon name={icons.user_plus}/>
        "Add a person"
      </button>
    </header>
    <DataTable table={@table} label="People">
      view cell(person, field) {
        match field {
          "name" => <span class="person"><Avatar name={person.name}/>{person.name}</span>
          "status" => <span class="status {tone(person.status)}">{describe(person.status)}</span>
          "actions" => <Actions
            person={person}
            on.slip={@slips.push(value)}
            on.rename={@renaming_id = person.id}
          />
          else => "{@table.cell_text(person, field)}"
        }
      }
    </DataTable>
  </main>
  if @is_adding {
    <AddDialog on.close={@is_adding = false} on.add={@slips.push(value)}/>
  }
  if @everyone.first_where(person => person.id == @renaming_id) is some(person) {
    <RenameDialog person={person} on.close={@renaming_id = none}/>
  }
  if @slips.first() is some(slip) {
    <SlipDialog key={slip.code} slip={slip} on.close={@slips.retain(it => it != slip)}/>
  }
}

table describe(status: Status) -> Str {
  :active  => "Has a password"
  :invited => "Slip not used yet"
  :left    => "Has left"
}

table tone(status: Status) -> Literal {
  :active  => "success"
  :invited => "warning"
  :left    => "muted"
}

view Actions(person: Account, on.slip: Slip, on.rename) {
  fn renew_slip() {
    detail = "Their password and any earlier slip will stop working."
    if await dialog.confirm(
      "Give {person.name} a new slip?",
      detail: detail,
      accept: "Make a slip",
    ) {
      code = await Server.people.renew_slip(person.id)
      await on.slip(Slip { name: person.name, username: person.username, code })
    }
  }

  fn set_role(role: Role) {
    question = "Make {person.name} a {role.name}?"
    if await dialog.confirm(question, detail: people_dialogs.duties(role), accept: "Change role") {
      await Server.people.set_role(person.id, role)
    }
  }

  fn mark_as_left() {
    detail = "They won't be able to sign in. Their days are kept, and you can bring them back."
    if await dialog.confirm(
      "Has {person.name} left?",
      detail: detail,
      accept: "Yes, they've left",
    ) {
      await Server.people.set_left(person.id, true)
    }
  }

  <menus.Menu class="ghost icon" aria-label="Change {person.name}">
    view label() { <Icon name={icons.ellipsis}/> }
    <menus.MenuItem on.click={on.rename()}>"Rename"</menus.MenuItem>
    if person.role is :learner {
      <menus.MenuLink href="/learners/{person.id}">"See their days"</menus.MenuLink>
    }
    if person.status is :left {
      <menus.MenuItem on.click={await Server.people.set_left(person.id, false)}>
        "Bring back"
      </menus.MenuItem>
    } else if not person.is_me {
      <menus.MenuItem on.click={await renew_slip()}>"New slip"</menus.MenuItem>
      for role in Role.all if role != person.role {
        <menus.MenuItem on.click={await set_role(role)}>"Make a {role.name}"</menus.MenuItem>
      }
      <menus.MenuItem on.click={await mark_as_left()}>"Mark as left"</menus.MenuItem>
    }
  </menus.Menu>
}
