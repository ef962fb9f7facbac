// Helpers that set a season up for the scenes.
import calls { ExportCall, Seen }
import server/scenarios { TestClient }
import ../share/season { MeetingCount }
import ./books { About, Book }
import ./hosting
import ./state { Author }
import ./seasons { Details, Season }

// Returns the season's id.
pub fn new_season(host: TestClient, meetings: MeetingCount) -> Text {
  host.send(Server.hosting.start(Details { name: "Spring", meetings }))
}

pub fn seen_now(client: TestClient, id: Str) -> Seen<Season> {
  Seen.of(client.send(Server.seasons.one(id)).season)
}

pub fn nomination(id: Str, title: Str, author: Author = "Anon") -> ExportCall<()> {
  Server.books.nominate(id, title, About { author, pages: none, pitch: "" })
}

pub fn book_called(client: TestClient, id: Str, title: Str) -> Book {
  listed = client.send(Server.books.list(id))
  listed.first_where(it => it.book.title == title)?.book else panic("not nominated")
}
