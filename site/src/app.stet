// The frame of the page, and the choice of screen.
import icons { Icon }
import router
import site
import widgets/tooltips
import ./book
import ./rules/trial { Trial }
import ./screens/scoring_screen { ScoringScreen }
import ./screens/standings_screen { StandingsScreen }
import ./screens/start_walk { StartWalk }

// Screens are chosen by the query string, so the page works from any folder of any static host.
const config = site.Config { base: "./" }

view Page() {
  if book.is_loading {
    <main class="flow" aria-busy="true"></main>
  } else if router.query("walk") is some(id)
      and book.walk(id) is some(walk)
      and book.trial(walk.trial_id) is some(trial) {
    <ScoringScreen key={id} trial={trial} walk={walk} first_plot={router.query("plot")?.to_int()}/>
  } else if book.open_trial is some(trial) {
    <Shell trial={trial}/>
  }
}

view Shell(trial: Trial) {
  <div class="shell">
    <header>
      <a class="brand" href="?"><Icon name={icons.sprout}/>"Turf Plot Score Book"</a>
      <div class="actions"><StartWalk trial_id={trial.id}/></div>
    </header>
    <main class="flow" key={trial.id}>
      <StandingsScreen trial={trial} walks={book.walks}/>
    </main>
    <tooltips.Tooltips/>
  </div>
}
