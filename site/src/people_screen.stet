// The hosts' list of accounts. For anyone else the query is refused, and they get the error page.
import icons { Icon }
import extra/data_table
import widgets/dialog
import widgets/menus
import widgets/toasts
import ../../share/direction { isolated }
import ../../src/account { UserName }
import ../../src/people { Person }
import ../../src/roles { Role }
import ./form_fields { Field }
import ./layout { Initials, Shell }

data RoleChange { person: Person, role: Role }

fn save(change: RoleChange, name: UserName?) {
  if change.person.role is :newcomer and change.role is :reader {
    await Server.people.let_in(change.person.id, name: name)
  } else {
    await Server.people.set_role(change.person.id, change.role, name: name)
  }
}

view PeopleScreen() at "/people" in Shell {
  live everyone = await Server.people.list()
  live waiting = @everyone.filter(person => person.role is :newcomer and not person.is_disabled)
  var needs_name: RoleChange? = none

  fn give_role(change: RoleChange) {
    await save(change, none) catch error {
      if error.code != "name_taken" { fail error }
      @needs_name = change
    }
  }

  <title>"People"</title>
  <header>
    <hgroup>
      <h1>"People"</h1>
      <p>"Every reader gets one ballot, so let in only those you know."</p>
    </hgroup>
  </header>
  if not @waiting.is_empty() {
    <WaitingList waiting={@waiting} on.give_role={await give_role(value)}/>
  }
  <div class="columns">
    <section class="wide">
      <h2>"Everyone"</h2>
      <PeopleTable everyone={@everyone} on.give_role={await give_role(value)}/>
    </section>
    <section>
      <h2>"Invite someone"</h2>
      <InvitationForm/>
    </section>
  </div>

  // They may have changed their name since the host pressed, or been let in by another host.
  if @needs_name is some(change)
      and @everyone.first_where(it => it.id == change.person.id and it.role is :newcomer)
        is some(person) {
    <NameDialog change={RoleChange { ..change, person }} on.close={@needs_name = none}/>
  }
}

view WaitingList(waiting: List<Person>, on.give_role: RoleChange) {
  <div class="card stack">
    <h2>"Waiting to be let in"</h2>
    <ul class="list" tabindex="-1">
      for person in waiting {
        <li>
          <Initials name={person.name}/>
          <div>{isolated(person.name)} <small>{isolated(person.email)}</small></div>
          <span class="row">
            <button
              class="ghost"
              aria-label="Turn {person.email} away"
              on.click={await Server.people.set_disabled(person.id, true)}
            >
              "Turn away"
            </button>
            <button
              aria-label="Let {person.email} in"
              on.click={await on.give_role(RoleChange { person, role: :reader })}
            >
              "Let in"
            </button>
          </span>
        </li>
      }
    </ul>
  </div>
}

view NameDialog(change: RoleChange, on.close) {
  fn let_in_as(name: UserName) {
    await save(change, name)
    await on.close()
  }

  <dialog.Dialog aria-label="That name is in use" on.close={on.close()}>
    <form on.submit={await let_in_as(form)}>
      <h2>"That name is in use"</h2>
      <p>
        "Someone in the club is already called {isolated(change.person.name)}. What should the club call {isolated(change.person.email)}?"
      </p>
      <Field label="Another name" name="name" required autocomplete="off" autofocus/>
      <footer>
        <button type="button" on.click={on.close()}>"Cancel"</button>
        <button class="primary">"Let them in"</button>
      </footer>
    </form>
  </dialog.Dialog>
}

view PeopleTable(everyone: List<Person>, on.give_role: RoleChange) {
  live columns = [
    data_table.column("name", "Name", cell_class: "wrap"),
    data_table.column("email", "Email"),
    data_table.column("role", "Role"),
    data_table.actions_column("Actions"),
  ]
  live table = data_table.table(everyone, person => person.id, @columns, default_sort: "name")

  <data_table.Table table={@table} label="Everyone">
    view cell(person, field) {
      match field {
        "role" => <span class="badge" class.primary={person.role is :host}>{standing(person)}</span>
        "actions" => if person.may_change {
          <PersonMenu person={person} on.give_role={await on.give_role(value)}/>
        }
        else => "{isolated(@table.cell_text(person, field))}"
      }
    }
  </data_table.Table>
  if @table.page_count > 1 { <data_table.Footer table={@table}/> }
}

fn standing(person: Person) -> Text {
  if person.is_disabled { return "disabled" }
  if person.is_invited { "{person.role.name}, invited" } else { person.role.name }
}

view PersonMenu(person: Person, on.give_role: RoleChange) {
  fn make_host() {
    detail = "A host can demote or disable any other host, including you."
    if await dialog.confirm("Make {isolated(person.name)} a host?", detail, accept: "Make a host") {
      await on.give_role(RoleChange { person, role: :host })
    }
  }

  <menus.Menu class="ghost icon" aria-label="Change {person.email}">
    view label() { <Icon name={icons.ellipsis}/> }
    if person.role is :reader {
      <menus.MenuItem on.click={await make_host()}>"Make a host…"</menus.MenuItem>
    } else {
      <menus.MenuItem on.click={await on.give_role(RoleChange { person, role: :reader })}>
        "Make a reader"
      </menus.MenuItem>
    }
    <menus.MenuItem on.click={await Server.people.set_disabled(person.id, not person.is_disabled)}>
      if person.is_disabled { "Enable the account" } else { "Disable the account" }
    </menus.MenuItem>
    if person.is_invited {
      <menus.MenuItem on.click={await Server.people.withdraw(person.id)}>
        "Withdraw the invitation"
      </menus.MenuItem>
    }
  </menus.Menu>
}

view InvitationForm() {
  <form
    on.submit={
      await Server.people.invite(form)
      form.reset()
      toasts.show("The invitation is on its way.", kind: :success)
    }
  >
    <Field label="Their name" name="name" required autocomplete="off"/>
    <Field label="Their email" name="email" type="email" required autocomplete="off"/>
    <p class="muted">
      "We'll mail them a link to choose a password, and they'll be a reader at once."
    </p>
    <button class="primary">"Invite"</button>
  </form>
}
