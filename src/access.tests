import calls { Edit, Seen }
import time
import server/access_test { Customer }
import server/request_search
import server/scenarios { TestClient, anonymous }
import server/two_worlds
import ./books { About }
import ./main { play }
import ./people
import ./plans { Plan }
import ./testing/accounts { id_of, invited, joined, reader, signed_in }
import ./testing/club {
  arrange, book_called, dropping, make_awkward_calls, new_season, nomination, published_season,
  swapping, taking_back, vote, voting_season,
}

// The club's readers share its seasons, so this is a test of roles. It finds each export by itself,
// and fails if a visitor, a newcomer, someone who has left or a reader can use one that isn't
// theirs.
test "each route refuses those whom it isn't for" with scenarios {
  set_time_limit(5m)
  access_test.run(play, set_up_users, [
    :shared("/_calls/account/join"),
    :shared("/_calls/reset/*"),
    :shared("/_calls/seasons/*"),
    :shared("/_calls/books/list"),
    :shared("/_calls/books/nominate"),
    :shared("/_calls/history/*"),
    :shared("/_calls/voting/*"),
    :shared("/_calls/program/*"),
    :shared("/_calls/results/*"),
  ])
}

// The rules are proved, but this also finds a route that panics, or that leaves its refusal to a
// rule which is only checked at run time.
test "no request breaks a rule or gets a 500" (seed: request_search.Seed) with scenarios {
  set_time_limit(5m)
  request_search.run(play, seed, set_up_users)
}

// The first test lets a `:shared` route send anything. This one plays a scene twice, changing only
// a secret, and fails if any route then sends an outsider something different.
test "only a host can tell what a reader's email address is" with scenarios {
  set_time_limit(5m)
  two_worlds.run(play, worlds => {
    (host, (bo, _)) = (signed_in("host"), invited("bo"))
    _ = worlds.secretly_either(
      owner: host,
      outsiders: [bo, anonymous()],
      () => host.post_call(Server.people.invite("Ann", "ann@example.com")),
      () => host.post_call(Server.people.invite("Ann", "amy@example.com")),
    )

    make_awkward_calls(host, [bo, anonymous()])
  })
}

// What a newcomer may use comes after `except`, so that a route that's added later is refused too.
const only_for_readers = """
  /_calls/* except /_calls/account/* /_calls/reset/* /_calls/session /_calls/sign_out
  """

// This is called for each of two readers, on one server.
fn set_up_users(name: Str) -> Customer {
  (user, signed_out, host) = (reader(name), reader("old-{name}"), signed_in("host"))
  expect signed_out.post("/_calls/sign_out", "").status() == 204
  (leaver, leaver_id) = invited("left-{name}", :host)
  host.send(Server.people.set_disabled(leaver_id, true))
  newcomer = joined("new-{name}")

  host.send(Server.people.invite("late-{name}", "late-{name}@example.com"))
  host.send(Server.people.withdraw(id_of(host, "late-{name}")))
  set_up_seasons(host, user, name)
  Customer {
    people: [user],
    staff: [host],
    staff_only: ["/_calls/people/*", "/_calls/hosting/*", "/_calls/plans/*", "/_calls/mending/*"],
    refused: [
      (signed_out, "/_calls/account/me"),
      (newcomer, only_for_readers),
      (leaver, only_for_readers),
    ],
  }
}

// This sends the requests that the test can't make up by itself.
fn set_up_seasons(host: TestClient, user: TestClient, name: Str) {
  (id, title) = (new_season(host, 1), "The life of {name}")
  about = About { author: "{name} the elder", pages: 100, pitch: "It's about {name}." }
  user.send(Server.books.nominate(id, title, about))
  _ = user.send(Server.books.update(id, book_called(user, id, title).id, Edit.of(about, about)))
  user.send(nomination(id, "Kim"))
  user.send(Server.books.withdraw(id, Seen.of(book_called(user, id, "Kim"))))
  vote(user, voting_season(host, 1, [title, "Emma"]), [title])
  plan = Plan {
    date: time.Date.parse("2027-04-06"),
    starts: time.TimeOfDay.of(19, 30, 0),
    place: "The library",
  }

  published = published_season(host)
  arrange(host, published, 1, plan)
  host.send(dropping(host, published, "Dune"))
  host.send(swapping(host, published, 1, 2))
  host.send(taking_back(host, published))
}
