// The admins' list of accounts. For anyone else the query is refused, and they get the error page.
import avatar { Avatar }
import calls { Seen }
import icons { Icon }
import extra/data_table
import widgets/dialog
import widgets/menus
import widgets/toasts
import ../../src/people { Guest, Person }
import ../../src/roles { Role }
import ./layout { Field, FormFooter, Shell }
import ./worded_table { worded_table, WordedTable }

table job_of(role: Role) -> Str {
  :newcomer => "Sees nothing until they have a role"
  :marketer => "Orders ads"
  :artist   => "Keeps the pieces, and assembles ads"
  :admin    => "Does both jobs, and can demote or disable anyone else"
}

table Mark  | label: Str {
  invited   | "Invited"
  disabled  | "Disabled"
  set_aside | "Orders set aside"
}

fn marks_of(person: Person) -> List<Mark> {
  Mark.all.filter(mark => match mark {
    :invited => person.is_invited
    :disabled => person.is_disabled
    :set_aside => person.has_orders_set_aside
  })
}

fn words_of(person: Person) -> Text { marks_of(person).map(mark => mark.label).join(" ") }

view PeopleScreen() at "/people" in Shell {
  live everyone = await Server.people.list()
  live columns = [
    data_table.column("name", "Name"),
    data_table.column("email", "Email"),
    data_table.column("role", "Role", filter: true, also_shows: ["words"]),
    data_table.actions_column("Actions"),
  ]

  // Newcomers come first, since they're waiting.
  live table =
    worded_table(@everyone, person => person.id, words_of, @columns, default_sort: "role")
  var is_inviting = false

  <title>"People"</title>
  <header>
    <hgroup>
      <h1>"People"</h1>
      <p>"Anyone can create an account, but they see nothing until you give them a role."</p>
    </hgroup>
    <button class="primary" on.click={@is_inviting = true}>"Invite someone"</button>
  </header>
  <WordedTable table={@table} label="People">
    view cell(person, field) {
      match field {
        "name" => <div class="row"><Avatar name={person.name}/>{person.name}</div>
        "email" => "{person.email}"
        "role" => <RoleCell person={person}/>
        else => if person.may_change { <PersonMenu person={person}/> }
      }
    }
  </WordedTable>
  if @is_inviting { <InviteDialog on.close={@is_inviting = false}/> }
}

view RoleCell(person: Person) {
  <div class="row">
    <span
      class="badge"
      class.warning={person.role is :newcomer}
      data-tip={job_of(person.role)}
      tabindex="0"
    >
      {person.role.name}
    </span>
    for mark in marks_of(person) key mark {
      <span class={if mark is :disabled { "danger" } else { "muted" }}>
        {mark.label}
      </span>
    }
  </div>
}

view PersonMenu(person: Person) {
  <menus.Menu class="ghost icon" aria-label="Change {person.email}">
    view label() { <Icon name={icons.ellipsis}/> }
    for role in Role.all.filter(it => it != person.role) key role {
      <menus.MenuItem
        on.click={tell_of_withdrawn(person, await Server.people.set_role(person.id, role))}
      >
        "Make {role.name}"
      </menus.MenuItem>
    }
    <menus.MenuItem
      on.click={tell_of_withdrawn(
        person,
        await Server.people.set_disabled(person.id, not person.is_disabled),
      )}
    >
      if person.is_disabled { "Enable" } else { "Disable" }
    </menus.MenuItem>
    if person.has_orders_set_aside {
      <menus.MenuItem on.click={await Server.people.bring_back(person.id)}>
        "Bring their orders back"
      </menus.MenuItem>
    } else if person.is_disabled {
      <menus.MenuItem on.click={await set_orders_aside(person)}>
        "Set their orders aside"
      </menus.MenuItem>
    }
    if person.is_invited {
      <menus.MenuItem on.click={await Server.people.withdraw(person.id)}>
        "Withdraw the invitation"
      </menus.MenuItem>
    }
  </menus.Menu>
}

// This stays until it's dismissed, since People no longer has their addresses.
fn tell_of_withdrawn(sender: Person, guests: [Guest]) {
  if guests.is_empty() { return }
  counted = guests.size.with_noun("invitation", "invitations")
  listed = guests.map(it => "{it.name} ({it.email})").join(", ")
  toasts.show(
    "Withdrew {counted} of {sender.name}'s: {listed}. You can invite them again.",
    kind: :warning,
    duration: 0s,
  )
}

fn set_orders_aside(person: Person) {
  departure = await Server.people.departure(person.id)
  leaving = departure.leaving_ads.with_noun("open ad", "open ads")
  is_confirmed = await dialog.confirm(
    "Set {person.name}'s orders aside?",
    "{leaving} will leave the lists. The orders are kept, and you can bring them back.",
    accept: "Yes, set aside",
  )

  // allow(unchecked-edit): It was fetched once, so it's just what they were told.
  if is_confirmed { await Server.people.set_aside(Seen.of(departure)) }
}

view InviteDialog(on.close) {
  <dialog.Dialog aria-label="Invitation" on.close={on.close()}>
    <form
      on.submit={
        await Server.people.invite(form)
        on.close()
      }
    >
      <h2>"Invitation"</h2>
      <Field label="Their name" name="name" required autocomplete="off" autofocus/>
      <Field label="Their email" name="email" type="email" required autocomplete="off"/>
      <fieldset>
        <legend>"Their role"</legend>
        for role in Role.all.filter(it => it != :newcomer) key role {
          <label>
            <input type="radio" name="role" value={role} aria-label={role.name} required/>
            {role.name}
            <small>{job_of(role)}</small>
          </label>
        }
      </fieldset>
      <FormFooter dismiss="Cancel" submit="Invite" on.close={on.close()}/>
    </form>
  </dialog.Dialog>
}
