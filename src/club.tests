// Helpers that set a season up for the scenes.
import calls { Seen }
import server/scenarios { TestClient }
import ../share/season { MeetingCount }
import ./hosting
import ./seasons { Details, Season }

// Returns the season's id.
pub fn new_season(host: TestClient, meetings: MeetingCount) -> Text {
  host.send(Server.hosting.start(Details { name: "Spring", meetings }))
}

pub fn seen_now(client: TestClient, id: Str) -> Seen<Season> {
  Seen.of(client.send(Server.seasons.one(id)).season)
}
