// Scenes on data that was saved before names had to differ, or to be visible.
import test_tabs
import server/members
import server/saved_state
import server/scenarios { TestClient, run_command, start }
import server/store
import ./account { signed_in }
import ./club { nomination, new_season, opening, vote }
import ./main
import ./names { everyone, name_is_taken, renaming }
import ./people { id_of }
import ./roles { Role }
import ./state

// The part of an earlier version's State that has the names, without today's rules.
type EarlierState { names: store.Table<Text, state.UserName> = store.Table() }

EarlierState is store.Tables

EarlierState is saved_state.Stored {
  keeps_members = true
  keeps_jobs = true

  fn rules(_before: EarlierState, _after: EarlierState, edit _tx: saved_state.Tx) {}
}

const earlier_database = saved_state.Database<EarlierState>.new()

// A program that saves a reader under any name at all.
fn add_reader(_program: Str) -> u8 {
  name: state.UserName = "{Env.get("NAME") else never}"
  save_reader(name) catch error { panic("{error}") }
  0
}

fn save_reader(name: state.UserName) {
  with saved_state.Store = earlier_database.open(state.store_options) {
    members.add_admin_from_env_with(
      "EMAIL",
      "PASSWORD",
      earlier_database,
      Role.reader.rank(),
      (draft, added) => { draft.state.names.insert(added.id, name) },
    )
  }
}

// Runs a scene with the host, two readers called Ann, and one whose name is a Braille space.
fn on_earlier_data(scene: fn(TestClient, TestClient, TestClient, TestClient)) {
  settings: [Str] = ["ADMIN_EMAIL=host@example.com", "ADMIN_PASSWORD=a-password"]
  scenarios.run(main.main, autostart: false, settings: settings, other_programs: add_reader, () => {
    for (mailbox, name) in [("ann", "Ann"), ("twin", "Ann"), ("ghost", "\u{2800}")] {
      variables = "DATA=data EMAIL={mailbox}@example.com PASSWORD=a-password NAME={name}"
      expect run_command(variables, program: "earlier").exit_code == 0
    }

    start([])
    scene(signed_in("host"), signed_in("ann"), signed_in("twin"), signed_in("ghost"))
  })
}

test "names that were already saved stay, and their readers carry on" with scenarios, test_tabs {
  on_earlier_data((host, ann, twin, ghost) => {
    (id, readers) = (new_season(host, 1), [ann, twin, ghost])
    for number, reader in readers { reader.send(nomination(id, "Volume {number}")) }
    host.send(opening(host, id))
    for reader in readers { vote(reader, id, ["Volume 1"]) }
    host.send(Server.people.set_role(id_of(host, "Ann"), :host))
    expect everyone(host) == ["Ann, host", "Ann, reader", "\u{2800}, reader", "Host, host"]

    // Saving a name as it is changes nothing, but a respelling is a change.
    expect twin.send(renaming(twin, "Ann")) == "Ann"
    expect twin.send(renaming(twin, "ANN")) fails e and e.message == name_is_taken
    expect twin.send(renaming(twin, "Ann K")) == "Ann K"
    expect twin.send(renaming(twin, "Ann")) fails e and e.message == name_is_taken

    tab = ghost.open_tab("/account")
    tab.type("What the club calls you", "Gus")
    tab.click("Save name")
    expect everyone(host) == ["Ann, host", "Ann K, reader", "Gus, reader", "Host, host"]
  })
}

test "a saved name that clashes has to change if its reader is let in again" with scenarios {
  on_earlier_data((host, ann, _, _) => {
    ann.send(nomination(new_season(host, 1), "Emma"))
    ann_id = id_of(host, "Ann")
    host.send(Server.people.set_role(ann_id, :newcomer))
    expect host.send(Server.people.let_in(ann_id)) fails e and e.message == name_is_taken
    host.send(Server.people.let_in(ann_id, name: "Ann K"))
    expect everyone(host)[..2] == ["Ann K, reader", "Ann, reader"]
  })
}
