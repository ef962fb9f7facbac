import calls { Edit, ExportCall }
import test_tabs { BrowserTab, css, open_tab }
import server/scenarios { TestClient, becomes_true, checkpoint, consistently, kill, start }
import ./account { joined_as, signed_in }
import ./club { close, seen_now, vote, voting_season }
import ./hosting
import ./main { play }
import ./people { id_of, reader }
import ./program
import ./seasons

// ## Names that can't be seen

const enter_a_name = "Enter a name of up to 100 characters."

// These are a space, a Braille space, a Hangul filler, a soft hyphen, and a control code among
// others.
test "a name that can't be seen is refused as a blank one is" with scenarios, test_tabs {
  unseen = each("\u{a0}", "\u{2800}", "\u{3164}", "\u{ad}", " \u{2}\u{200e} ")
  play(() => {
    (host, bo, since) = (signed_in("host"), reader("bo"), checkpoint())
    his = bo.open_tab("/account")
    his.type("What the club calls you", unseen)
    his.click("Save name")

    office = host.open_tab("/people")
    office.type("Their name", unseen)
    office.type("Their email", "cy@example.com")
    office.click("Invite")

    porch = open_tab("/")
    porch.click("Create an account")
    porch.type("Email", "di@example.com")
    porch.type("Name", unseen)
    porch.type("Password", "a-password")
    porch.click("Join")

    for tab in [his, office, porch] {
      expect tab.texts(css(".field-error, .form-error")) == [enter_a_name]
    }

    expect host.send(Server.people.list()).map(it => it.name) == ["Host", "bo"]
    expect consistently(20s, () => since.outgoing_calls("MAIL").is_empty())
  })
}

// ## Names in use

const name_is_taken = "Someone in the club already has that name. Add a surname or an initial."

fn name_of(client: TestClient) -> Text { client.send(Server.account.me()).name }

fn renaming(client: TestClient, name: UserName) -> ExportCall<UserName> {
  Server.account.rename(Edit.of(client.send(Server.account.me()).name, name))
}

fn everyone(host: TestClient) -> List<Text> {
  host.send(Server.people.list()).map(it => "{it.name}, {it.role.name}")
}

// Runs a scene in a new club, with its host, Ann and Bo.
fn in_club(scene: fn(TestClient, TestClient, TestClient)) {
  play(() => scene(signed_in("host"), reader("Ann"), reader("Bo")))
}

test "a reader can't take someone else's name, but can respell their own" with scenarios {
  in_club((_, _, bo) => {
    for name in ["Ann", "ANN.", "Ánn", "host"] {
      expect bo.send(renaming(bo, name)) fails e and e.message == name_is_taken
      expect name_of(bo) == "Bo"
    }

    for name in ["BO", "Ann B"] {
      _ = bo.send(renaming(bo, name))
      expect name_of(bo) == name
    }
  })
}

test "an invitation needs a free name, and holds it until it's withdrawn" with scenarios {
  in_club((host, _, bo) => {
    since = checkpoint()
    expect host.send(Server.people.invite("ann", "cy@example.com")) fails e
      and e.message == name_is_taken
    expect consistently(20s, () => since.outgoing_calls("MAIL").is_empty())
    expect everyone(host) == ["Host, host", "Ann, reader", "Bo, reader"]

    for _ in 0..2 { host.send(Server.people.invite("Cy", "cy@example.com")) }
    expect becomes_true(20s, () => not since.outgoing_calls("MAIL").is_empty())
    expect bo.send(renaming(bo, "Cy")) fails e and e.message == name_is_taken
    host.send(Server.people.withdraw(id_of(host, "Cy")))
    expect bo.send(renaming(bo, "Cy")) == "Cy"
  })
}

test "a published ballot keeps its name from others, whatever becomes of its reader"
    with scenarios, test_tabs {
  in_club((host, ann, bo) => {
    id = voting_season(host, 1, ["Emma", "Dune"])
    vote(ann, id, ["Emma"])
    vote(bo, id, ["Dune"])
    close(host, id)
    host.send(Server.hosting.publish(seen_now(host, id)))
    host.send(Server.people.set_disabled(id_of(host, "Ann"), true))
    expect bo.send(renaming(bo, "Ann")) fails e and e.message == name_is_taken

    host.send(Server.people.set_role(id_of(host, "Bo"), :newcomer))
    for name in ["Ann", "Zed"] {
      expect bo.send(renaming(bo, name)) fails e
        and e.message
          == "Your name is on a nomination or a ballot, so you can't change it until a host lets you in again."
    }

    expect host.send(Server.people.invite("Bo", "cy@example.com")) fails e
      and e.message == name_is_taken

    host.open_tab("/people").click("Let bo@example.com in")
    expect everyone(host) == ["Host, host", "Ann, reader", "Bo, reader"]
    _ = bo.send(renaming(bo, "Robert"))
    program = bo.send(Server.program.one(id)) else never
    expect program.meetings.map(it => Text(it.book.title)) == ["Emma"]
    expect program.shares.map(it => "{it.ballot.name}: {it.pleased} of {it.got.size}")
      == ["Ann: 1 of 1", "Robert: 0 of 1"]
  })
}

test "a host is asked for another name for a newcomer whose own is in use"
    with scenarios, test_tabs {
  by_menu = each(false, true)
  in_club((host, ann, _) => {
    stranger = joined_as("Ann", "zed")
    office = host.open_tab("/people")
    let_in(office, by_menu)
    office.click("Cancel")
    expect stranger.send(Server.seasons.list()) fails e and e.code == "waiting"

    let_in(office, by_menu)
    for (name, refusal) in [("Bo", name_is_taken), ("\u{2800}", enter_a_name)] {
      office.type("Another name", name)
      office.click("Let them in")
      expect office.texts(css("dialog .field-error")) == [refusal]
    }

    expect everyone(host)[3] == "Ann, newcomer"
    office.type("Another name", "Ann K")
    office.click("Let them in")
    expect office.count(css("dialog[open]")) == 0
    expect everyone(host) == ["Host, host", "Ann, reader", "Bo, reader", "Ann K, reader"]
    expect name_of(stranger) == "Ann K" and name_of(ann) == "Ann"
  })
}

fn let_in(office: BrowserTab, by_menu: Bool) {
  if by_menu {
    office.click("Change zed@example.com")
    office.click("Make a reader")
  } else {
    office.click("Let zed@example.com in")
  }
}

test "a host who's added by a new ADMIN_EMAIL gets a name of their own" with scenarios {
  play(() => {
    for address in ["second", "third"] {
      kill()
      start(["ADMIN_EMAIL={address}@example.com"])
    }

    expect everyone(signed_in("third")) == ["Host, host", "Host 2, host", "Host 3, host"]
  })
}
