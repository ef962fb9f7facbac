// Helpers that set a season up for the scenes.
import calls { Edit, ExportCall, Seen }
import server/scenarios { TestClient }
import ../share/season { MeetingCount }
import ./books { About, Book }
import ./hosting
import ./people { reader }
import ./plans { Plan }
import ./voting
import ./state { Author }
import ./seasons { Details, Season }

// Returns the season's id.
pub fn new_season(host: TestClient, meetings: MeetingCount) -> Text {
  host.send(Server.hosting.start(Details { name: "Spring", meetings }))
}

pub fn seen_now(client: TestClient, id: Str) -> Seen<Season> {
  Seen.of(client.send(Server.seasons.one(id)).season)
}

pub fn nomination(id: Str, title: Str, author: Author = "Anon") -> ExportCall<()> {
  Server.books.nominate(id, title, About { author, pages: none, pitch: "" })
}

pub fn book_called(client: TestClient, id: Str, title: Str) -> Book {
  listed = client.send(Server.books.list(id))
  listed.first_where(it => it.book.title == title)?.book else panic("not nominated")
}

// The call that opens voting on the season as it is now.
pub fn opening(host: TestClient, id: Str) -> ExportCall<()> {
  listed = host.send(Server.books.list(id)).map(it => it.book)
  Server.hosting.open_voting(seen_now(host, id), Seen.of(listed))
}

// Returns the id of a season whose voting is open. The host has nominated these titles, in order.
pub fn voting_season(host: TestClient, meetings: MeetingCount, titles: [Str]) -> Text {
  id = new_season(host, meetings)
  for title in titles { host.send(nomination(id, title)) }
  host.send(opening(host, id))
  id
}

pub fn tick(client: TestClient, id: Str, title: Str, is_ticked: Bool = true) -> ExportCall<()> {
  Server.voting.set_tick(book_called(client, id, title).id, id, is_ticked)
}

pub fn vote(client: TestClient, id: Str, titles: [Str]) {
  for title in titles { client.send(tick(client, id, title)) }
}

pub fn close(host: TestClient, id: Str) {
  host.send(Server.hosting.close_voting(seen_now(host, id)))
}

// Returns a closed season of four meetings, and Ann's client. This is its count, worked by hand:
//
//            ticked by       round 1   round 2   round 3   round 4
//   Walden   nobody          0         0         0         0
//   Beloved  di, ed          2         2 wins
//   Kim      ed              1         1         1/2       1/2
//   Emma     ann, bo, cy     3 wins
//   Dune     ann, bo, cy     3         3/2       3/2 wins
//   Ulysses  ann, di         2         3/2       1         5/6 wins
//
// The host's ballot is blank.
pub fn counted_season(host: TestClient) -> (Text, TestClient) {
  id = voting_season(host, 4, ["Walden", "Beloved", "Kim", "Emma", "Dune", "Ulysses"])
  vote(reader("ed"), id, ["Kim", "Beloved"])
  ann = reader("ann")
  vote(ann, id, ["Ulysses", "Dune", "Emma"])
  vote(reader("bo"), id, ["Dune", "Emma"])
  vote(reader("cy"), id, ["Dune", "Emma"])
  vote(reader("di"), id, ["Ulysses", "Beloved"])
  vote(host, id, ["Dune"])
  host.send(tick(host, id, "Dune", is_ticked: false))
  close(host, id)
  (id, ann)
}

// Returns the id of a published season, whose books are Dune and then Emma.
pub fn published_season(host: TestClient) -> Text {
  id = voting_season(host, 2, ["Emma", "Dune", "Kim"])
  vote(host, id, ["Dune"])
  close(host, id)
  host.send(Server.hosting.publish(seen_now(host, id)))
  id
}

// `two_worlds` can't make up these calls, whose arguments have to agree with a saved row. Each of
// `others` tries them, and then the host makes them.
pub fn make_awkward_calls(host: TestClient, others: [TestClient]) {
  (early, late) = (new_season(host, 1), voting_season(host, 1, ["Emma", "Dune"]))
  host.send(nomination(early, "Kim"))
  vote(host, late, ["Dune"])
  close(host, late)
  seen = seen_now(host, late)
  for caller in others + [host] {
    replies = [
      caller.post_call(Server.books.withdraw(early, Seen.of(book_called(host, early, "Kim")))),
      caller.post_call(
        Server.hosting.update(late, Edit.of(seen.value.details, seen.value.details))
      ),
      caller.post_call(Server.plans.arrange(late, 1, Edit.of(Plan {}, Plan { place: "Bo's" }))),
      caller.post_call(Server.hosting.publish(seen)),
    ]

    expect replies.all(reply => (reply.status() == 200) == (caller == host))
  }
}
