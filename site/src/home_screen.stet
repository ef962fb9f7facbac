// The first screen lists the club's seasons.
import ../../src/seasons
import ./layout { Layout }

view HomeScreen() at "/" in Layout {
  live listed = await Server.seasons.list()

  <header>
    <h1>"Seasons"</h1>
    <button on.click={Server.sign_out("/")}>"Sign out"</button>
  </header>
  if @listed.is_empty() { <p class="empty">"There are no seasons yet."</p> }
  for season in @listed { <h2>{season.name}</h2> }
}
