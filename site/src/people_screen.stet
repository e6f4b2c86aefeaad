// The staff's list of accounts. For anyone else the query is refused, and they get the error page.
import calls { Seen }
import fields
import extra/data_table { DataTable }
import widgets/dialog
import ../../src/account
import ../../src/people { Person }
import ../../src/roles { Role }
import ./layout { Field, Layout }

// What the table searches, sorts and filters by.
data PersonRow { id: Text, name: Text, email: Text, role: Text, status: Text }

PersonRow is fields.Fields

fn row_of(person: Person) -> PersonRow {
  status = if person.is_disabled {
    "disabled"
  } else if person.is_invited {
    "invited"
  } else {
    "active"
  }

  PersonRow {
    id: person.id,
    name: person.name,
    email: person.email,
    role: person.role.name,
    status,
  }
}

view PeopleScreen() at "/people" in Layout {
  live everyone = await Server.people.list()
  live is_admin = await Server.account.is_admin()
  live rows = @everyone.map(row_of)
  live columns = [
    data_table.column("name", "Name"),
    data_table.column("email", "Email"),
    data_table.column("role", "Role", filter: true),
    data_table.column("status", "Status", filter: true),
    data_table.actions_column("Actions", width: 380),
  ]
  live table = data_table.table(@rows, row => row.id, @columns, default_sort: "name")

  <title>"People"</title>
  <h1>"People"</h1>
  <DataTable table={@table} label="People">
    view cell(row, field) {
      if field != "actions" {
        {@table.cell_text(row, field)}
      } else if @everyone.first_where(it => it.id == row.id and it.may_change) is some(person) {
        <PersonButtons person={person} is_admin={@is_admin}/>
      }
    }
  </DataTable>
  <InvitationForm is_admin={@is_admin}/>
}

view InvitationForm(is_admin: Bool) {
  <form
    class="card invitation"
    on.submit={
      await Server.people.invite(form)
      form.reset()
    }
  >
    <h2>"Invite someone"</h2>
    <div class="columns">
      <Field label="Their name" name="name" required autocomplete="off"/>
      <Field label="Their email" name="email" type="email" required autocomplete="off"/>
      <label>
        "Their role"
        <select name="role">
          for role in Role.all.filter(it => is_admin or it is :contributor) key role {
            <option value={role}>{role.name}</option>
          }
        </select>
      </label>
    </div>
    if is_admin {
      <p class="muted">
        "Staff can read every point. An admin can also demote or disable any other admin, including you."
      </p>
    }
    <footer class="keep-left"><button class="primary">"Invite"</button></footer>
  </form>
}

// Each of these asks first, since any change can move another of them under the pointer.
view PersonButtons(person: Person, is_admin: Bool) {
  for role in Role.all.filter(it => is_admin and it != person.role) key role {
    <button
      class="ghost small"
      aria-label="Make {person.email} {role.name}"
      on.click={await set_role(person, role)}
    >
      "Make {role.name}"
    </button>
  }

  verb = if person.is_disabled { "Enable" } else { "Disable" }

  <button
    class="ghost small"
    aria-label="{verb} {person.email}"
    on.click={if person.is_disabled { await enable(person) } else { await disable(person) }}
  >
    {verb}
  </button>
  if person.is_invited {
    <button class="ghost small" aria-label="Delete {person.email}" on.click={await delete(person)}>
      "Delete"
    </button>
  }
}

fn set_role(person: Person, role: Role) {
  is_sure = await dialog.confirm(
    "Change {person.name}'s role to {role.name}?",
    detail: powers_of(role),
    accept: "Change it",
  )
  if is_sure { await Server.people.set_role(person.id, role) }
}

table powers_of(role: Role) -> Str {
  :contributor => "They'll only be able to read their own points."
  :staff       => "They'll be able to read every point, and publish reports."
  :admin       => "They'll be able to read every point, and demote or disable anyone, including you."
}

fn delete(person: Person) {
  count = await Server.people.record_count(person.id)
  var detail = "The link that was mailed to {person.email} will stop working."
  if count > 0 {
    detail += " This will unlink {count.with_noun("record", "records")} from their account."
  }

  is_sure = await dialog.confirm(
    "Delete {person.name}'s invitation?",
    detail: detail,
    accept: "Delete it",
    is_destructive: true,
  )
  if is_sure { await Server.people.withdraw(person.id) }
}

fn enable(person: Person) {
  is_sure = await dialog.confirm(
    "Enable {person.name}'s account?",
    detail: "They'll be able to sign in again.",
    accept: "Enable it",
  )
  if is_sure { await Server.people.enable(person.id) }
}

fn disable(person: Person) {
  count = await Server.people.approval_count(person.id)
  var detail = "They won't be able to sign in."
  if count > 0 {
    detail += " This will cancel {count.with_noun("approval", "approvals")} that they've given in unpublished reports. Enabling the account won't restore any."
  }

  is_sure = await dialog.confirm(
    "Disable {person.name}'s account?",
    detail: detail,
    accept: "Disable it",
    is_destructive: true,
  )

  // allow(unchecked-edit): the question showed this very count, and no refresh changes it.
  if is_sure { await Server.people.disable(person.id, Seen.of(count)) }
}
