import test_tabs { css }
import server/scenarios { anonymous, becomes_true }
import ./account { joined, signed_in }
import ./club { new_season, seen_now }
import ./main { play }
import ./people { invited, reader }

test "a host starts a season, edits it and deletes it, and a reader's screen follows"
    with scenarios, test_tabs {
  play(() => {
    (host, ann) = (signed_in("host").open_tab("/"), reader("ann").open_tab("/"))
    expect ann.has_text(css(".empty"), "There are no seasons yet.")
    expect not ann.is_visible("New season")
    host.click("New season")
    host.type("Name", "Spring")
    host.type("Meetings", "25")
    host.click("Open nominations")
    expect host.is_visible("Choose from 1 to 24 meetings.")
    host.type("Meetings", "4")
    host.click("Open nominations")
    expect becomes_true(5s, () => ann.is_visible("4 meetings · 0 nominations"))

    ann.visit(host.address())
    expect not ann.is_visible("More for the host")
    host.click("More for the host")
    host.click("Edit the season…")
    host.type("Meetings", "1")
    host.click("Save")
    expect becomes_true(5s, () => ann.is_visible("1 meeting · 0 nominations"))

    host.click("More for the host")
    host.click("Delete the season…")
    host.click("Delete")
    expect host.address() == "/"
    expect becomes_true(5s, () => ann.is_visible("That season doesn't exist, or has been deleted."))
  })
}

test "a reader can't start, edit or delete a season, and outsiders can't see one" with scenarios {
  play(() => {
    (id, ann) = (new_season(signed_in("host"), 2), reader("ann"))
    seen = seen_now(ann, id)
    longer = Details { name: "Spring", meetings: 9 }
    expect ann.send(Server.hosting.start(longer)) fails e and e.kind is :forbidden
    expect ann.send(Server.hosting.update(id, Edit.of(seen.value.details, longer))) fails e
      and e.kind is :forbidden
    expect ann.send(Server.hosting.delete(seen)) fails e and e.kind is :forbidden
    expect joined("mal").send(Server.seasons.one(id)) fails e and e.code == "waiting"
    expect anonymous().send(Server.seasons.one(id)) fails e and e.kind is :signed_out
  })
}

test "one host's edit doesn't undo another's" with scenarios {
  play(() => {
    (host, (cohost, _)) = (signed_in("host"), invited("ann", :host))
    id = new_season(host, 2)
    shown = Details { name: "Spring", meetings: 2 }
    _ = host.send(Server.hosting.update(id, Edit.of(shown, Details { ..shown, meetings: 5 })))
    renaming = Server.hosting.update(id, Edit.of(shown, Details { ..shown, name: "Fall" }))
    expect cohost.send(renaming) fails e and e.code == "changed_elsewhere"
    expect seen_now(host, id).value.details.meetings == 5
  })
}
