import calls
import tasks
import test_tabs { BrowserTab, css, open_tab }
import server/scenarios {
  TestClient, anonymous, as_user, becomes_true, checkpoint, consistently, kill, set_disk_fault,
  start, wait,
}
import server/two_worlds
import ../share/keystrokes { Keystroke, typed }
import ./account
import ./hosting
import ./main { play }
import ./people
import ./program
import ./roles { Role }
import ./seasons
import ./testing/accounts {
  everyone, id_of, invited, joined_as, mailed_code, name_is_taken, post_join, reader, renaming,
  signed_in,
}
import ./testing/club {
  close, make_awkward_calls, new_season, nomination, publish, seen_now, tick, vote, voting_season,
}

// ## Names that can't be seen

const enter_a_name = "Enter a name of up to 100 characters."

// These are a space, a Braille space, a Hangul filler, a soft hyphen, and a control code among
// others.
test "a name that can't be seen is refused as a blank one is" with scenarios, test_tabs {
  unseen = each("\u{a0}", "\u{2800}", "\u{3164}", "\u{ad}", " \u{2}\u{200e} ")
  play(() => {
    (host, bo, since) = (signed_in("host"), reader("bo"), checkpoint())
    his = bo.open_tab("/account")
    his.type("What the club calls you", unseen)
    his.click("Save name")

    office = host.open_tab("/people")
    office.type("Their name", unseen)
    office.type("Their email", "cy@example.com")
    office.click("Invite")

    porch = open_tab("/")
    porch.click("Create an account")
    porch.type("Email", "di@example.com")
    porch.type("Name", unseen)
    porch.type("Password", "a-password")
    porch.click("Join")

    for tab in [his, office, porch] {
      expect tab.texts(css(".field-error, .form-error")) == [enter_a_name]
    }

    expect host.send(Server.people.list()).map(it => it.name) == ["Host", "bo"]
    expect consistently(20s, () => since.outgoing_calls("MAIL").is_empty())
  })
}

// ## Names in use

fn name_of(client: TestClient) -> Text { client.send(Server.account.me()).name }

test "an invisible character doesn't free a name that's only punctuation" with scenarios {
  play(() => {
    host = signed_in("host")
    host.send(Server.people.invite("?", "ann@example.com"))
    expect host.send(Server.people.invite("?\u{200b}", "bo@example.com")) fails e
      and e.message == name_is_taken
  })
}

// Runs a scene in a new club, with its host, Ann and Bo.
fn in_club(scene: fn(TestClient, TestClient, TestClient)) {
  play(() => scene(signed_in("host"), reader("Ann"), reader("Bo")))
}

test "a reader can't take someone else's name, but can respell their own" with scenarios {
  in_club((_, _, bo) => {
    for name in ["Ann", "ANN.", "Ánn", "host"] {
      expect bo.send(renaming(bo, name)) fails e and e.message == name_is_taken
      expect name_of(bo) == "Bo"
    }

    for name in ["BO", "Ann B"] {
      _ = bo.send(renaming(bo, name))
      expect name_of(bo) == name
    }
  })
}

test "an invitation needs a free name, and holds it until it's withdrawn" with scenarios {
  in_club((host, _, bo) => {
    since = checkpoint()
    expect host.send(Server.people.invite("ann", "cy@example.com")) fails e
      and e.message == name_is_taken
    expect consistently(20s, () => since.outgoing_calls("MAIL").is_empty())
    expect everyone(host) == ["Host, host", "Ann, reader", "Bo, reader"]

    for _ in 0..2 { host.send(Server.people.invite("Cy", "cy@example.com")) }
    expect becomes_true(20s, () => not since.outgoing_calls("MAIL").is_empty())
    expect bo.send(renaming(bo, "Cy")) fails e and e.message == name_is_taken
    host.send(Server.people.withdraw(id_of(host, "Cy")))
    expect bo.send(renaming(bo, "Cy")) == "Cy"
  })
}

test "a published ballot keeps its name from others, whatever becomes of its reader"
    with scenarios, test_tabs {
  in_club((host, ann, bo) => {
    id = voting_season(host, 1, ["Emma", "Dune"])
    vote(ann, id, ["Emma"])
    vote(bo, id, ["Dune"])
    close(host, id)
    publish(host, id)
    host.send(Server.people.set_disabled(id_of(host, "Ann"), true))
    expect bo.send(renaming(bo, "Ann")) fails e and e.message == name_is_taken

    host.send(Server.people.set_role(id_of(host, "Bo"), :newcomer))
    for name in ["Ann", "Zed"] {
      expect bo.send(renaming(bo, name)) fails e
        and e.message
          == "Your name is on a nomination or a ballot, so you can't change it until a host lets you in again."
    }

    expect host.send(Server.people.invite("Bo", "cy@example.com")) fails e
      and e.message == name_is_taken

    host.open_tab("/people").click("Let bo@example.com in")
    expect everyone(host) == ["Host, host", "Ann, reader", "Bo, reader"]
    _ = bo.send(renaming(bo, "Robert"))
    program = bo.send(Server.program.one(id)) else never
    expect program.meetings.map(it => Text(it.book.title)) == ["Emma"]
    expect program.shares.map(it => "{it.ballot.name}: {it.pleased} of {it.got.size}")
      == ["Ann: 1 of 1", "Robert: 0 of 1"]
  })
}

test "a host is asked for another name for a newcomer whose own is in use"
    with scenarios, test_tabs {
  by_menu = each(false, true)
  in_club((host, ann, _) => {
    stranger = joined_as("Ann", "zed")
    office = host.open_tab("/people")
    let_in(office, by_menu)
    office.click("Cancel")
    expect stranger.send(Server.seasons.list()) fails e and e.code == "waiting"

    let_in(office, by_menu)
    for (name, refusal) in [("Bo", name_is_taken), ("\u{2800}", enter_a_name)] {
      office.type("Another name", name)
      office.click("Let them in")
      expect office.texts(css("dialog .field-error")) == [refusal]
    }

    expect everyone(host)[3] == "Ann, newcomer"
    office.type("Another name", "Ann K")
    office.click("Let them in")
    expect office.count(css("dialog[open]")) == 0
    expect everyone(host) == ["Host, host", "Ann, reader", "Bo, reader", "Ann K, reader"]
    expect name_of(stranger) == "Ann K" and name_of(ann) == "Ann"
  })
}

fn let_in(office: BrowserTab, by_menu: Bool) {
  if by_menu {
    office.click("Change zed@example.com")
    office.click("Make a reader")
  } else {
    office.click("Let zed@example.com in")
  }
}

test "a host who's added by a new ADMIN_EMAIL gets a name of their own" with scenarios {
  play(() => {
    for address in ["second", "third"] {
      kill()
      start(["ADMIN_EMAIL={address}@example.com"])
    }

    expect everyone(signed_in("third")) == ["Host, host", "Host 2, host", "Host 3, host"]
  })
}

// ## Against a plain model
// With names of one letter, two people often want the same one. The first two people have joined,
// and the third is whoever the host invites.

type Joiner = Int where 0 <= it <= 1
type Anyone = Int where 0 <= it <= 2

type Step =
  | rename(Joiner, Keystroke)
  | take_part(Joiner, by_voting: Bool)
  | set_role(Anyone, Role, Keystroke?)
  | invite(Keystroke)
  | withdraw
  | delete_seasons

type Steps = List<Step> where 15 <= it.size <= 25

data Somebody { name: Keystroke, role: Role = :newcomer, has_taken_part: Bool = false }

fn Somebody.uses(self, name: Keystroke) -> Bool {
  @name.letter == name.letter and (@role is not :newcomer or @has_taken_part)
}

fn is_free(club: Map<Int, Somebody>, who: Int, name: Keystroke) -> Bool {
  not club.any((other, them) => other != who and them.uses(name))
}

// Takes the step if the club's rules allow it, and says whether they do.
fn take_step(edit club: Map<Int, Somebody>, step: Step) -> Bool {
  match step {
    :rename(who, name) => {
      is_newcomer = club[who].role is :newcomer
      if is_newcomer and club[who].has_taken_part { return false }
      if not is_newcomer and not is_free(club, who, name) { return false }
      club[who].name = name
    }
    :take_part(who, _) => {
      if club[who].role is :newcomer { return false }
      club[who].has_taken_part = true
    }
    :set_role(who, role, other_name) => {
      was = copy club.get(who) else return false
      if was.role is :newcomer and role is not :newcomer {
        name = if was.has_taken_part { was.name } else { other_name else was.name }
        if not is_free(club, who, name) { return false }
        club[who].name = name
      }

      club[who].role = role
    }
    :invite(name) => {
      if not is_free(club, 2, name) { return false }
      club[2] = Somebody {
        name,
        role: if club.get(2)?.role is some(:host) { :host } else { :reader },
      }
    }
    :withdraw => return club.swap_remove(2) is not none
    :delete_seasons => for who in 0..2 { club[who].has_taken_part = false }
  }

  true
}

fn written(name: Keystroke) -> UserName { typed([name]) }

test "a name is refused just when the rules say, and no two in use ever match" (
  first: Keystroke,
  second: Keystroke,
  steps: Steps,
) with scenarios {
  set_time_limit(2m)
  play(() => {
    host = signed_in("host")
    clients = [joined_as(written(first), "p0"), joined_as(written(second), "p1")]
    var club = Map.of([(0, first), (1, second)], it => (it.0, Somebody { name: it.1 }))
    var (listing, voting) = (new_season(host, 1), voting_season(host, 1, ["Emma", "Dune"]))
    for number, step in steps {
      ids = host.send(Server.people.list()).map(it => it.id)[1..] + ["nobody"]
      reply = match step {
        :rename(who, name) => clients[who].post_call(renaming(clients[who], written(name)))
        :take_part(who, true) => clients[who].post_call(tick(host, voting, "Emma"))
        :take_part(who, false) => clients[who].post_call(nomination(listing, "Volume {number}"))
        :set_role(who, role, name) =>
          host.post_call(Server.people.set_role(ids[who], role, name: name.map(written)))
        :invite(name) => host.post_call(Server.people.invite(written(name), "p2@example.com"))
        :withdraw => host.post_call(Server.people.withdraw(ids[2]))
        :delete_seasons => {
          host.send(Server.hosting.delete(seen_now(host, listing)))
          deleted = host.post_call(Server.hosting.delete(seen_now(host, voting)))
          (listing, voting) = (new_season(host, 1), voting_season(host, 1, ["Emma", "Dune"]))
          deleted
        }
      }

      expect reply.status() / 100 == if take_step(edit club, step) { 2 } else { 4 }
      expect everyone(host)[1..] == club.values().map(it => "{written(it.name)}, {it.role.name}")
      expect club.all((who, them) => not them.uses(them.name) or is_free(club, who, them.name))
    }
  })
}

// ## At the same time

// The disk is slow, so each call arrives before those ahead of it are saved. This tries all 24
// orders. A newcomer who's let in first is a reader by the time that their change is made.
test "however calls race for a name, just one person in the club gets it" with scenarios {
  var order = List<Int>()
  for call in 0..4 { order.insert(each(0..=call), call) }
  in_club((host, ann, _) => {
    zed = joined_as("Zed", "zed")
    racing = [
      ann.new_call(renaming(ann, "Cy")),
      host.new_call(Server.people.invite("CY", "cy@example.com")),
      zed.new_call(renaming(zed, "Cy.")),
      host.new_call(Server.people.let_in(id_of(host, "Zed"))),
    ]

    set_disk_fault(:slow(1s))
    replies = tasks.map_index(4, call => {
      wait(100ms * (order.find(call) else never))
      racing[call].send()
    })

    set_disk_fault(:ok)
    expect replies.all(reply => reply.status() == 200 or reply.contains(name_is_taken))
    inside = host.send(Server.people.list()).filter(it => it.role is not :newcomer)
    expect inside.count(it => spelling.key(it.name) == "cy") == 1
  })
}

// ## What a stranger can tell

// The scene is played twice, and a reader is called Ann in only one. The strangers then make every
// call that the server has, and the test fails if any reply differs.
test "no reply to a visitor or a newcomer depends on other people's names" with scenarios {
  set_time_limit(5m)
  two_worlds.run(play, worlds => {
    (host, cy, (bo, bo_id)) = (signed_in("host"), reader("Cy"), invited("Bo"))
    zed = joined_as("Zed", "zed")
    vote(bo, voting_season(host, 1, ["Emma", "Dune"]), ["Emma"])
    host.send(Server.people.set_role(bo_id, :newcomer))
    _ = worlds.secretly_either(
      owner: cy,
      outsiders: [zed, bo, anonymous()],
      () => cy.post_call(renaming(cy, "Ann")),
      () => cy.post_call(renaming(cy, "Amy")),
    )

    expect zed.send(renaming(zed, "Ann")) == "Ann"
    expect bo.send(renaming(bo, "Ann")) fails e and e.kind is :forbidden
    make_awkward_calls(host, [zed, bo, anonymous()])
  })
}

// Every reply that someone gets as they join, and as they look at the first screen.
fn replies_on_joining(name: Str) -> List<Text> {
  (mailbox, since) = (name.lower_ascii() + "2", checkpoint())
  asked = post_join(name, mailbox, none)
  added = post_join(name, mailbox, mailed_code(mailbox, since))
  client = as_user(mailbox).with_login(added)
  [
    asked,
    added,
    client.post_call(Server.account.me()),
    client.post_call(Server.seasons.list()),
  ].map(reply => "{reply.status()} {reply.body.replace(name, "NAME")}")
}

test "a stranger who joins under a name in use gets the replies that any other would"
    with scenarios {
  in_club((_, _, _) => {
    expect replies_on_joining("Ann") == replies_on_joining("Zed")
  })
}
