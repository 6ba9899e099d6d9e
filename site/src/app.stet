// The frame of the page, and the choice of screen.
import icons { Icon }
import site
import widgets/tooltips
import ./book
import ./screens/standings_screen { StandingsScreen }

// Screens are chosen by the query string, so the page works from any folder of any static host.
const config = site.Config { base: "./" }

view Page() {
  <div class="shell">
    <header>
      <a class="brand" href="?"><Icon name={icons.sprout}/>"Turf Plot Score Book"</a>
    </header>
    <main class="flow">
      if not book.is_loading and book.open_trial is some(trial) {
        <StandingsScreen trial={trial} walks={book.walks}/>
      }
    </main>
    <tooltips.Tooltips/>
  </div>
}
