// The frame of the page, and the choice of screen.
import icons { Icon }
import router
import site
import widgets/dialog
import widgets/toasts
import widgets/tooltips
import ./book
import ./intake
import ./keeping { BrowserKeeper, Keeper }
import ./overwrites
import ./rules/sample
import ./rules/sheet { sheets_in }
import ./rules/traits { AddedTraits }
import ./rules/trial { Trial }
import ./rules/walk { Walk }
import ./screens/drought_screen { DroughtScreen }
import ./screens/grass_screen { GrassScreen }
import ./screens/new_trial_screen { NewTrialScreen }
import ./screens/plots_screen { PlotsScreen }
import ./screens/raters_screen { RatersScreen }
import ./screens/scoring_screen { ScoringScreen }
import ./screens/side_by_side_table { SideBySideTable }
import ./screens/standings_screen { StandingsScreen }
import ./screens/start_walk { StartWalk }
import ./screens/trait_choice { TraitChoice }
import ./screens/trial_menu { TrialMenu }
import ./screens/trial_screen { TrialScreen }
import ./screens/walks_screen { WalksScreen }
import ./shelf
import ./showing

// Screens are chosen by the query string, so the page works from any folder of any static host.
// It also opens without a network, as it has to in a field.
const config = site.Config { base: "./", offline: site.Offline { files: ["icon.svg"] } }

with Keeper = BrowserKeeper {}

// No handler can go around these functions, whose claims say that no saved score is lost.
claim never uses shelf.write_walk except [book.add_walk, book.change_walk]
claim never uses shelf.erase_walk except [book.discard_walk]
claim never uses shelf.write_trial except [book.add_trial, book.change_trial]
claim never uses shelf.erase_trial except [book.discard_trial]
claim never uses AddedTraits.remove except [book.remove_trait]
claim never uses Walk.set_details except [book.amend_walk]
claim never uses Walk.set_traits except [book.amend_walk, overwrites.forget_unticked]

// Only a backup, or what this tab has itself scored, is merged into the book.
claim never uses book.merge_walk except [intake.take_in, overwrites.restore_scores]
claim never uses overwrites.remember except [book.mark_here]
claim never uses overwrites.forget_unticked except [book.amend_walk, overwrites.restore_scores]

view Page() {
  if shelf.is_loading {
    <main class="flow" aria-busy="true"></main>
  } else if not shelf.has_records() {
    <NoRecords/>
  } else if router.query("walk") is some(id)
      and book.walk(id) is some(walk)
      and book.trial(walk.trial_id) is some(trial) {
    <ScoringScreen
      key={id}
      trial={trial}
      walk={walk}
      first_plot={router.query("plot")?.to_int()}
      first_trait={router.query("trait")}
    />
  } else if showing.trial is some(trial) {
    <Shell trial={trial}/>
  } else {
    <main class="flow"><StorageWarnings/><NewTrialScreen/></main>
  }
}

view NoRecords() {
  <main class="flow">
    <h1>"This browser wouldn't open the score book"</h1>
    <p>
      "Any scores that it has are left as they are. Reload the page, and if that doesn't help, see "
      "that the browser lets this site keep data."
    </p>
  </main>
}

table Screen | label: Str {
  standings  | "Standings"
  drought    | "Drought"
  plots      | "Plots"
  raters     | "Raters"
  walks      | "Walks"
  trial      | "Trial"
  new_trial  | "New trial"
}

live screen = Screen.from_name(router.query("view") else "") else :standings

view Shell(trial: Trial) {
  live sheets = sheets_in(showing.trait.id, showing.walks)

  <div class="shell">
    <title>"{@screen.label} · Turf Plot Score Book"</title>
    <header>
      <a class="brand" href="?"><Icon name={icons.sprout}/><span>"Turf Plot Score Book"</span></a>
      <nav>
        <NavLink to={:standings}><Icon name={icons.trophy}/></NavLink>
        <NavLink to={:drought}><Icon name={icons.sun}/></NavLink>
        <NavLink to={:plots}><Icon name={icons.layout_grid}/></NavLink>
        <NavLink to={:raters}><Icon name={icons.scale}/></NavLink>
        <NavLink to={:walks}><Icon name={icons.notebook_text}/></NavLink>
      </nav>
      <div class="actions"><TrialMenu open={trial}/><StartWalk trial_id={trial.id}/></div>
    </header>
    <main class="flow" key={trial.id}>
      <StorageWarnings/>
      if trial.id == sample.id and @screen is :standings {
        <p class="sample-note">
          "This trial is made up. Try a walk through it, or "
          <a href="?view=new_trial">"set up your own"</a>
          "."
        </p>
      }
      if @screen is :standings | :drought | :plots | :raters { <TraitChoice/> }
      match @screen {
        :standings if asked_grass(trial) is some(grass) => <GrassScreen
          key={grass}
          trial={trial}
          sheets={@sheets}
          grass={grass}
        />
        :standings => {
          <StandingsScreen trial={trial} trait={showing.trait} sheets={@sheets}/>
          if showing.traits.size > 1 {
            <SideBySideTable trial={trial} traits={showing.traits} walks={showing.walks}/>
          }
        }
        :drought => <DroughtScreen trial={trial} trait={showing.trait} sheets={@sheets}/>
        :plots => <PlotsScreen trial={trial} trait={showing.trait} sheets={@sheets}/>
        :raters => <RatersScreen trial={trial} sheets={@sheets}/>
        :walks => <WalksScreen trial={trial} traits={showing.traits} walks={showing.walks}/>
        :trial => <TrialScreen trial={trial} traits={showing.traits} walks={showing.walks}/>
        :new_trial => <NewTrialScreen/>
      }
    </main>
    <dialog.ConfirmDialog/>
    <toasts.ToastList/>
    <tooltips.Tooltips/>
  </div>
}

fn asked_grass(trial: Trial) -> Size? {
  grass = try Size.of(try router.query("grass")?.to_int())
  if grass < trial.field.grasses.size { grass } else { none }
}

view StorageWarnings() {
  if shelf.has_save_failed {
    <p class="alert danger">
      "This browser isn't saving. Save a backup before you close the page."
    </p>
  }
  if shelf.unreadable_count > 0 {
    <p class="alert warning">
      "{shelf.unreadable_count.with_noun("saved record", "saved records")} can't be read. That's left as it is, and isn't in these results."
    </p>
  }
}

view NavLink(to: Screen, children: view()) {
  <a href="?view={to.name}" aria-current={if to == @screen { "page" }}>
    children() {to.label}
  </a>
}
