// What people may be called.
import test_tabs { css, open_tab }
import server/scenarios { checkpoint, consistently }
import ./account { signed_in }
import ./main { play }
import ./people { reader }

// ## Names that can't be seen

const enter_a_name = "Enter a name of up to 100 characters."

// These are a space, a Braille space, a Hangul filler, a soft hyphen, and a control code among
// others.
test "a name that can't be seen is refused as a blank one is" with scenarios, test_tabs {
  unseen = each("\u{a0}", "\u{2800}", "\u{3164}", "\u{ad}", " \u{2}\u{200e} ")
  play(() => {
    (host, bo, since) = (signed_in("host"), reader("bo"), checkpoint())
    his = bo.open_tab("/account")
    his.type("What the club calls you", unseen)
    his.click("Save name")

    office = host.open_tab("/people")
    office.type("Their name", unseen)
    office.type("Their email", "cy@example.com")
    office.click("Invite")

    porch = open_tab("/")
    porch.click("Create an account")
    porch.type("Email", "di@example.com")
    porch.type("Name", unseen)
    porch.type("Password", "a-password")
    porch.click("Join")

    for tab in [his, office, porch] {
      expect tab.texts(css(".field-error, .form-error")) == [enter_a_name]
    }

    expect host.send(Server.people.list()).map(it => it.name) == ["Host", "bo"]
    expect consistently(20s, () => since.outgoing_calls("MAIL").is_empty())
  })
}
