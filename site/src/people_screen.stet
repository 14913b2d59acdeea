// The coordinators' list of accounts. Anyone else is refused, and gets the error page.
import extra/data_table { DataTable }
import widgets/dialog
import widgets/toasts
import ../../share/names { isolated }
import ../../src/people { Person }
import ../../src/roles { Role }
import ./layout { Field, Shell }

view PeopleScreen() at "/people" in Shell {
  live everyone = await Server.people.list()
  live columns = [
    data_table.column("name", "Name"),
    data_table.column("email", "Email"),
    data_table.column("role", "Role", filter: true),
    data_table.actions_column("Actions", width: 330),
  ]

  // Names are isolated here, before they go into the table, and not where a row is drawn.
  live rows = @everyone.map(person => Person { ..person, name: isolated(person.name) })
  live table = data_table.table(@rows, person => person.id, @columns, default_sort: "name")

  <title>"Accounts"</title>
  <hgroup>
    <h1>"Accounts"</h1>
    <p>"Every coordinator sees all step counts, and can demote or disable any other."</p>
  </hgroup>
  <DataTable table={@table} label="Accounts">
    view cell(person, field) {
      match field {
        "role" => <RoleBadges person={person}/>
        "actions" => if person.may_change { <PersonButtons person={person}/> }
        else => "{@table.cell_text(person, field)}"
      }
    }
  </DataTable>
  <section>
    <h2>"Invite someone"</h2>
    <InvitationForm/>
  </section>
}

view RoleBadges(person: Person) {
  <span class="row">
    <span class="badge" class.primary={person.role is :coordinator}>{person.role.name}</span>
    if person.is_invited { <span class="badge warning">"invited"</span> }
    if person.is_disabled { <span class="badge danger">"disabled"</span> }
  </span>
}

view PersonButtons(person: Person) {
  live other_role = if person.role is :walker { Role.coordinator } else { Role.walker }

  <span class="row">
    <button
      class="small"
      aria-label="Make {person.email} {@other_role.name}"
      on.click={
        role = @other_role
        if role is :walker or await confirm_promotion(person.name) {
          await Server.people.set_role(person.id, role)
        }
      }
    >
      "Make {@other_role.name}"
    </button>
    verb = if person.is_disabled { "Enable" } else { "Disable" }
    <button
      class="small ghost"
      aria-label="{verb} {person.email}"
      on.click={await Server.people.set_disabled(person.id, not person.is_disabled)}
    >
      {verb}
    </button>
    if person.is_invited {
      <button
        class="small ghost"
        aria-label="Delete {person.email}"
        on.click={await Server.people.withdraw(person.id)}
      >
        "Delete"
      </button>
    }
  </span>
}

// The name goes into a sentence as it is, so it has to have been through `isolated`.
fn confirm_promotion(isolated_name: Str) -> Bool {
  detail = "They'll see everyone's step counts."
  await dialog.confirm(
    "Make {isolated_name} a coordinator?",
    detail: detail,
    accept: "Give the role",
  )
}

view InvitationForm() {
  <form
    class="inline-form"
    on.submit={
      await Server.people.invite(form)
      form.reset()
      toasts.show("The invitation is on its way.", kind: :success)
    }
  >
    <Field label="Their name" name="name" required autocomplete="off"/>
    <Field label="Their email" name="email" type="email" required autocomplete="off"/>
    <label>
      "Their role"
      <select name="role">
        for role in Role.all key role { <option value={role}>{role.name}</option> }
      </select>
    </label>
    <button class="primary">"Invite"</button>
  </form>
}
