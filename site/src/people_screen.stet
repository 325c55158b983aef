// The admins' list of accounts. For anyone else the query is refused, and they get the error page.
import icons { Icon }
import extra/data_table { column }
import widgets/menus { MenuItem }
import ../../src/people { Person }
import ../../src/roles { Role }
import ./layout { Shell }
import ./password_codes
import ./presses

view PeopleScreen() at "/people" in Shell {
  live everyone = await Server.people.list()
  live columns = [
    column("name", "Name"),
    column("username", "Username"),
    column("role", "Role"),
    data_table.actions_column("Actions"),
  ]
  live table = data_table.table(@everyone, person => person.id, @columns, default_sort: "name")

  <title>"People"</title>
  <main class="flow">
    <header>
      <hgroup>
        <h1>"People"</h1>
        <p>"Everyone joins as a player. Make someone a keeper to let them set up shores."</p>
      </hgroup>
      <data_table.Search table={@table}/>
    </header>
    <data_table.Table table={@table} label="People">
      view cell(person, field) {
        match field {
          "role" => <RoleBadge person={person}/>
          "actions" => if person.may_change { <PersonMenu person={person}/> }
          else => "{@table.cell_text(person, field)}"
        }
      }
    </data_table.Table>
    <data_table.Footer table={@table}/>
  </main>
}

view RoleBadge(person: Person) {
  <span class="badge" class.primary={person.role is not :player}>{person.role.name}</span>
  if person.is_disabled { " " <span class="badge danger">"disabled"</span> }
}

view PersonMenu(person: Person) {
  <menus.Menu class="ghost icon" aria-label="Change {person.username}">
    view label() { <Icon name={icons.ellipsis}/> }
    for role in Role.all if role != person.role {
      <MenuItem on.click={await presses.send(:set_role(person.id, role))}>
        "Make {role.name}"
      </MenuItem>
    }
    <MenuItem on.click={password_codes.replace_password(person.id, person.name)}>
      "Replace a forgotten password"
    </MenuItem>
    <MenuItem on.click={await presses.send(:set_disabled(person.id, not person.is_disabled))}>
      if person.is_disabled { "Enable" } else { "Disable" }
    </MenuItem>
  </menus.Menu>
}
