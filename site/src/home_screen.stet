// The first screen lists the club's seasons.
import ../../src/seasons
import ./layout { Shell }

view HomeScreen() at "/" in Shell {
  live listed = await Server.seasons.list()

  <header>
    <h1>"Seasons"</h1>
  </header>
  if @listed.is_empty() { <p class="empty">"There are no seasons yet."</p> }
  for season in @listed { <h2>{season.name}</h2> }
}
