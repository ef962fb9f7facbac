// Helpers that set a season up for the scenes.
import calls { Edit, ExportCall, Seen }
import time
import server/scenarios { TestClient }
import ../../share/season { MeetingCount }
import ../books { About, Book }
import ../history { Fate, Showing, Verdict }
import ../hosting
import ../mending
import ../plans { Plan }
import ../program { Version }
import ../seasons { Details, Season }
import ../texts { Author, Reason }
import ../voting
import ./accounts { reader }

// Returns the season's id.
pub fn new_season(host: TestClient, meetings: MeetingCount) -> Text {
  host.send(Server.hosting.start(Details { name: "Spring", meetings }))
}

pub fn seen_now(client: TestClient, id: Str) -> Seen<Season> {
  Seen.of(client.send(Server.seasons.one(id)).season)
}

pub fn nomination(id: Str, title: Str, author: Author = "Anon") -> ExportCall<()> {
  Server.books.nominate(id, title, About { author, pages: none, pitch: "" })
}

pub fn book_called(client: TestClient, id: Str, title: Str) -> Book {
  listed = client.send(Server.books.list(id))
  listed.first_where(it => it.book.title == title)?.book else panic("not nominated")
}

// The call that opens voting on the season as it is now.
pub fn opening(host: TestClient, id: Str) -> ExportCall<()> {
  listed = host.send(Server.books.list(id)).map(it => it.book)
  Server.hosting.open_voting(seen_now(host, id), Seen.of(listed))
}

// Returns the id of a season whose voting is open. The host has nominated these titles, in order.
pub fn voting_season(host: TestClient, meetings: MeetingCount, titles: [Str]) -> Text {
  voting_season_of(host, meetings, titles.map(title => (Text(title), Text("Anon"))))
}

// The same, given each book's title and author.
pub fn voting_season_of(host: TestClient, meetings: MeetingCount, listed: [(Text, Text)]) -> Text {
  id = new_season(host, meetings)
  for (title, author) in listed { host.send(nomination(id, title, author: author)) }
  host.send(opening(host, id))
  id
}

pub fn tick(client: TestClient, id: Str, title: Str, is_ticked: Bool = true) -> ExportCall<()> {
  Server.voting.set_tick(book_called(client, id, title).id, id, is_ticked)
}

pub fn vote(client: TestClient, id: Str, titles: [Str]) {
  for title in titles { client.send(tick(client, id, title)) }
}

// For books that may share a title. A place is one in the order of nomination, from 0.
pub fn vote_by_place(client: TestClient, id: Str, places: [Int]) {
  listed = client.send(Server.books.list(id))
  for place in places {
    client.send(Server.voting.set_tick(listed[place].book.id, id, true))
  }
}

pub fn close(host: TestClient, id: Str) {
  host.send(Server.hosting.close_voting(seen_now(host, id)))
}

pub fn publishing(host: TestClient, id: Str) -> ExportCall<()> {
  Server.hosting.publish(seen_now(host, id))
}

pub fn publish(host: TestClient, id: Str) { host.send(publishing(host, id)) }

// Returns a closed season of four meetings, and Ann's client. This is its count, worked by hand:
//
//            ticked by       round 1   round 2   round 3   round 4
//   Walden   nobody          0         0         0         0
//   Beloved  di, ed          2         2 wins
//   Kim      ed              1         1         1/2       1/2
//   Emma     ann, bo, cy     3 wins
//   Dune     ann, bo, cy     3         3/2       3/2 wins
//   Ulysses  ann, di         2         3/2       1         5/6 wins
//
// The host's ballot is blank.
pub fn counted_season(host: TestClient) -> (Text, TestClient) {
  id = voting_season(host, 4, ["Walden", "Beloved", "Kim", "Emma", "Dune", "Ulysses"])
  vote(reader("ed"), id, ["Kim", "Beloved"])
  ann = reader("ann")
  vote(ann, id, ["Ulysses", "Dune", "Emma"])
  vote(reader("bo"), id, ["Dune", "Emma"])
  vote(reader("cy"), id, ["Dune", "Emma"])
  vote(reader("di"), id, ["Ulysses", "Beloved"])
  vote(host, id, ["Dune"])
  host.send(tick(host, id, "Dune", is_ticked: false))
  close(host, id)
  (id, ann)
}

// Returns the id of a published season, whose books are Dune and then Emma.
pub fn published_season(host: TestClient) -> Text {
  id = voting_season(host, 2, ["Emma", "Dune", "Kim"])
  vote(host, id, ["Dune"])
  close(host, id)
  publish(host, id)
  id
}

// Returns a season of three meetings to mend, and its readers' clients, in this order:
//
//   Ann   Emma, Beloved, Rebecca
//   Bo    Kim, Beloved
//   Cy    Dune
//   Di    Emma, Rebecca, Ivanhoe
//   Ed    Dune, Kim
//
// The rounds choose Emma with 2 votes, Dune with 2, and Kim with 1 and 1/2.
pub fn season_to_mend(host: TestClient, is_published: Bool = true) -> (Text, List<TestClient>) {
  id = voting_season(host, 3, ["Emma", "Dune", "Kim", "Beloved", "Rebecca", "Ulysses", "Ivanhoe"])
  readers = ["Ann", "Bo", "Cy", "Di", "Ed"].map(name => reader(name))
  vote(readers[0], id, ["Emma", "Beloved", "Rebecca"])
  vote(readers[1], id, ["Kim", "Beloved"])
  vote(readers[2], id, ["Dune"])
  vote(readers[3], id, ["Emma", "Rebecca", "Ivanhoe"])
  vote(readers[4], id, ["Dune", "Kim"])
  close(host, id)
  if is_published { publish(host, id) }
  (id, readers)
}

pub fn offer_for(host: TestClient, id: Str, title: Str) -> mending.Offer {
  host.send(Server.mending.offer(id, book_called(host, id, title).id))
}

// The call that drops this book, for the one that would come in now.
pub fn dropping(
  host: TestClient,
  id: Str,
  title: Str,
  reason: Reason = "Out of print",
) -> ExportCall<()> {
  Server.mending.replace(Seen.of(offer_for(host, id, title)), reason)
}

pub fn version_now(host: TestClient, id: Str) -> Seen<Version> {
  Seen.of(Version { season_id: id, revision: host.send(Server.program.one(id))?.revision else 0 })
}

pub fn taking_back(host: TestClient, id: Str) -> ExportCall<()> {
  Server.mending.take_back(version_now(host, id))
}

pub fn swapping(host: TestClient, id: Str, first: Int, second: Int) -> ExportCall<()> {
  Server.mending.swap(version_now(host, id), first, second)
}

pub fn on_day(text: Str) -> Plan { Plan { date: time.Date.parse(text) } }

// This is blank if the client can't see such a meeting.
fn plan_now(client: TestClient, id: Str, number: Int) -> Plan {
  client.send(Server.program.one(id))?.meetings.get(number - 1)?.plan else Plan {}
}

fn arranging(client: TestClient, id: Str, number: Int, plan: Plan) -> ExportCall<Plan> {
  Server.plans.arrange(id, number, Edit.of(plan_now(client, id, number), plan))
}

pub fn arrange(client: TestClient, id: Str, number: Int, plan: Plan) {
  _ = client.send(arranging(client, id, number, plan))
  expect plan_now(client, id, number) == plan
}

pub fn lineup(client: TestClient, id: Str) -> Text {
  shown = client.send(Server.program.one(id)) else panic("there's no program to see")
  shown.meetings.map(meeting => meeting.book.title).join(", ")
}

pub fn counts(client: TestClient, id: Str) -> List<Int> {
  shown = client.send(Server.program.one(id)) else panic("there's no program to see")
  shown.shares.map(share => share.pleased)
}

pub fn counted(verdict: Verdict, fans: Int, voters: Int) -> Fate {
  :counted(Showing { verdict, fans, voters })
}

// `two_worlds` can't make up these calls, whose arguments have to agree with a saved row. Each of
// `others` tries them, and then the host makes them.
pub fn make_awkward_calls(host: TestClient, others: [TestClient]) {
  (early, late) = (new_season(host, 1), voting_season(host, 2, ["Emma", "Dune", "Kim"]))
  host.send(nomination(early, "Kim"))
  vote(host, late, ["Dune"])
  close(host, late)
  (details, drop) = (seen_now(host, late).value.details, dropping(host, late, "Dune"))
  (arrangement, publication) =
    (arranging(host, late, 1, Plan { place: "Bo's" }), publishing(host, late))
  for caller in others + [host] {
    replies = [
      caller.post_call(Server.books.withdraw(early, Seen.of(book_called(host, early, "Kim")))),
      caller.post_call(Server.hosting.update(late, Edit.of(details, details))),
      caller.post_call(arrangement),
      caller.post_call(publication),
      caller.post_call(Server.mending.offer(late, book_called(host, late, "Dune").id)),
      caller.post_call(drop),
      caller.post_call(swapping(host, late, 1, 2)),
      caller.post_call(taking_back(host, late)),
    ]

    expect replies.all(reply => (reply.status() == 200) == (caller == host))
  }
}
