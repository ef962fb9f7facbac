import test_tabs { css, open_tab }
import server/scenarios { anonymous, becomes_true, checkpoint, wait }
import ./main { play, play_without_host }
import ./people
import ./reset
import ./testing/accounts {
  id_of, invited, join_by_form, joined, joined_as, mailed_code, reader, signed_in,
}
import ./seasons

test "a newcomer waits, and sees the club as soon as a host lets them in"
    with scenarios, test_tabs {
  play(() => {
    tab = open_tab("/")
    join_by_form(tab, "ann")
    expect tab.texts(css("h1")) == ["You're nearly in"]
    expect tab.has_text(css(".notice"), "Ask the club's host to let you in")
    office = signed_in("host").open_tab("/people")
    expect office.texts(css("nav .badge")) == ["1 waiting"]
    office.click("Let ann@example.com in")
    expect office.count(css("nav .badge")) == 0
    expect becomes_true(15s, () => tab.texts(css("h1")) == ["Seasons"])
    expect not tab.is_visible("People")
  })
}

test "a newcomer who was turned away is waiting again once their account is enabled"
    with scenarios, test_tabs {
  play(() => {
    zed = joined_as("Zed", "zed")
    office = signed_in("host").open_tab("/people")
    expect office.texts(css("nav .badge")) == ["1 waiting"]
    office.click("Turn zed@example.com away")
    expect office.count(css("nav .badge")) == 0
    expect office.texts(css("td .badge")) == ["host", "disabled"]
    expect zed.send(Server.account.me()) fails e and e.kind is :signed_out

    office.click("Change zed@example.com")
    office.click("Enable the account")
    expect office.texts(css("td .badge")) == ["host", "newcomer"]
    expect office.texts(css("nav .badge")) == ["1 waiting"]
    expect signed_in("zed").send(Server.seasons.list()) fails e and e.code == "waiting"
  })
}

test "a host invites someone, promotes them, demotes them, and disables them"
    with scenarios, test_tabs {
  play(() => {
    (office, since) = (signed_in("host").open_tab("/"), checkpoint())
    office.click("People")
    office.type("Their name", "ann")
    office.type("Their email", "ann@example.com")
    office.click("Invite")
    expect office.texts(css("td .badge")) == ["reader, invited", "host"]
    anonymous().send(Server.reset.set_password(mailed_code("ann", since), "a-password"))

    ann = signed_in("ann")
    office.click("Change ann@example.com")
    office.click("Make a host…")
    office.click("Make a host")
    expect ann.send(Server.people.list()).size == 2
    office.click("Change ann@example.com")
    office.click("Make a reader")
    expect ann.send(Server.people.list()) fails e and e.kind is :forbidden
    office.click("Change ann@example.com")
    office.click("Disable the account")
    expect ann.send(Server.people.list()) fails e and e.kind is :signed_out
  })
}

test "only a host lets people in, invites them, gives roles or disables them" with scenarios {
  play(() => {
    (ann, mal) = (reader("ann"), joined("mal"))
    id = id_of(signed_in("host"), "mal")
    for caller in [ann, mal] {
      expect caller.send(Server.people.let_in(id)) fails e and e.kind is :forbidden
      expect caller.send(Server.people.set_role(id, :host)) fails e and e.kind is :forbidden
      expect caller.send(Server.people.set_disabled(id, true)) fails e and e.kind is :forbidden
      expect caller.send(Server.people.invite("cy", "cy@example.com")) fails e
        and e.kind is :forbidden
    }
  })
}

test "letting someone in from a screen that's out of date doesn't demote them" with scenarios {
  play(() => {
    (ann, ann_id) = invited("ann", :host)
    signed_in("host").send(Server.people.let_in(ann_id))
    expect ann.send(Server.account.me()).is_host
  })
}

test "a host can disable another, even the first, but not themselves" with scenarios {
  play(() => {
    ((ann, ann_id), first) = (invited("ann", :host), signed_in("host"))
    ann.send(Server.people.set_disabled(id_of(ann, "Host"), true))
    expect first.send(Server.people.list()) fails e and e.kind is :signed_out
    expect ann.send(Server.people.set_disabled(ann_id, true)) fails e and e.kind is :forbidden
  })
}

test "inviting someone who's already in the club doesn't change their account" with scenarios {
  play(() => {
    (ann, _) = invited("ann", :host)
    expect signed_in("host").send(Server.people.invite("Other", "ann@example.com")) fails e
      and e.kind is :invalid
    me = ann.send(Server.account.me())
    expect me.is_host and me.name == "ann"
  })
}

test "sending an invitation again doesn't demote someone who was made a host" with scenarios {
  play(() => {
    host = signed_in("host")
    host.send(Server.people.invite("ann", "ann@example.com"))
    host.send(Server.people.set_role(id_of(host, "ann"), :host))
    wait(1h)
    expect reader("ann").send(Server.account.me()).is_host
  })
}

test "a newcomer is told if the club has no host" with scenarios, test_tabs {
  play_without_host(() => {
    expect joined("ann").open_tab("/").has_text(css(".notice"), "This club has no host yet.")
  })
}

// ## Against a plain model

type Step = invite | use_link | withdraw | let_in | set_role(Role)
type Steps = List<Step> where 8 <= it.size <= 16
data Account { role: Role, is_invited: Bool }

// What a step makes of Ann's account, and whether it's accepted.
fn after_step(model: Account?, step: Step) -> (Account?, Bool) {
  was = model else {
    if step is :invite { return (Account { role: :reader, is_invited: true }, true) }
    return (none, step is :let_in)
  }

  admitted = if was.role is :newcomer { Account { ..was, role: :reader } } else { was }
  match step {
    :let_in => (admitted, true)
    :set_role(role) => (Account { ..was, role }, true)
    :invite if was.is_invited => (admitted, true)
    :use_link if was.is_invited => (Account { ..was, is_invited: false }, true)
    :withdraw if was.is_invited => (none, true)
    else => (was, false)
  }
}

test "only a change of role lowers one, and only a standing invitation lets someone in" (
  steps: Steps,
) with scenarios {
  set_time_limit(2m)
  play(() => {
    host = signed_in("host")
    var model: Account? = none, id = "", link = ""
    for step in [Step.invite] + steps {
      since = checkpoint()
      reply = match step {
        :invite => host.post_call(Server.people.invite("ann", "ann@example.com"))
        :use_link => anonymous().post_call(Server.reset.set_password(link, "a-password"))
        :withdraw => host.post_call(Server.people.withdraw(id))
        :let_in => host.post_call(Server.people.let_in(id))
        :set_role(role) => host.post_call(Server.people.set_role(id, role))
      }

      (next, is_accepted) = after_step(model, step)
      expect reply.status() / 100 == if is_accepted { 2 } else { 4 }
      model = next
      if is_accepted and step is :invite {
        (id, link) = (id_of(host, "ann"), mailed_code("ann", since))
      }

      listed = host.send(Server.people.list()).first_where(it => it.email == "ann@example.com")
      expect listed.map(it => Account { role: it.role, is_invited: it.is_invited }) == model
    }
  })
}
