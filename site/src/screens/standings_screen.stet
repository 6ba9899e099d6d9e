// The first screen, which says which grasses hold up through every season.
import locale
import ../rules/ratings { Ratings }
import ../rules/seasons { Season, Seasons, far_behind, min_low_scores }
import ../rules/sheet { Sheet }
import ../rules/standings { Standing, Standings, min_scores, min_walks }
import ../rules/traits { Trait, quality }
import ../rules/trial { Trial }
import ../rules/walk { least_alive }
import ./season_chart { SeasonChart }
import ./standings_table { StandingsTable }
import ./trait_choice { ShownTrait }

pub view StandingsScreen(trial: Trial, trait: Trait, sheets: [Sheet]) {
  live overall = Standings.of(Ratings.of(trial, sheets))
  live by_season = Seasons.of(trial, sheets)
  live ranked = @overall.in_order().filter(it => it.is_ranked())
  live unranked = @overall.in_order().filter(it => not it.is_ranked())
  live holding = @ranked.filter(it => @by_season.form(it.grass) is :holds_up)
  live leaders = (if @holding.is_empty() { @ranked } else { @holding }).first_items(4).list()

  <header>
    <hgroup>
      <p class="eyebrow">"Standings"<ShownTrait/></p>
      <h1>{headline(trial, trait, @overall, @holding, @by_season)}</h1>
      <p id="summary">{summary(@overall)}</p>
    </hgroup>
  </header>
  if not @ranked.is_empty() {
    <section>
      <h2>"Season by season"</h2>
      <p class="muted">"Points above or below the middle grass, which is the dashed line."</p>
      <SeasonChart
        trial={trial}
        by_season={@by_season}
        grasses={@ranked.map(it => it.grass)}
        picked_first={@leaders.map(it => it.grass)}
      />
    </section>
    <section>
      <h2>"The table"</h2>
      <p class="muted">
        "Score is what a grass would get on a typical walk. Each season shows its lead over the "
        "middle grass, from all years together, and to hold up it has to be level or ahead in all four. "
        "Even then, it fell away if it was ranked {far_behind} or more below the middle in any one season "
        "of any one year. Nor does it hold up if the plain mean of its scores, as entered, was under "
        "{least_alive} in any such season in which it has {min_low_scores} or more scores, ranked or not, even if the "
        "turf was only dormant. The earliest is named."
      </p>
      <StandingsTable trial={trial} overall={@overall} by_season={@by_season}/>
    </section>
  }
  if not @unranked.is_empty() { <Unranked trial={trial} grasses={@unranked}/> }
}

fn headline(
  trial: Trial,
  trait: Trait,
  overall: Standings,
  holding: [Standing],
  by_season: Seasons,
) -> Text {
  names = holding.map(it => trial.field.grasses[it.grass])
  unranked_seasons = Season.all.filter(season => not by_season.has_ranks(season))
  if not overall.grasses.any(it => it.is_ranked()) {
    "No grass can be ranked yet"
  } else if trait != quality {
    first_rank(trial, trait, overall)
  } else if not unranked_seasons.is_empty() {
    "Still waiting for {locale.list(unranked_seasons.map(season => Text(season.name)))}"
  } else {
    match names.size {
      0 => "No grass has held up through every season"
      1 => "{names[0]} holds up through every season"
      2..=4 => "{locale.list(names)} hold up through every season"
      else => "{names.size} grasses hold up through every season"
    }
  }
}

// Some traits are only scored in one season, so no grass could hold up in them.
fn first_rank(trial: Trial, trait: Trait, overall: Standings) -> Text {
  names = overall.grasses
    .filter(it => overall.rank(it.grass) == 1)
    .map(it => trial.field.grasses[it.grass])
  match names.size {
    1 => "{names[0]} leads in {trait.name}"
    2..=4 => "{locale.list(names)} lead in {trait.name}"
    else => "{names.size} grasses lead in {trait.name}"
  }
}

fn summary(overall: Standings) -> Text {
  scores = overall.grasses.sum(it => it.score_count)
  if scores == 0 {
    return "Start a walk, and the page will lead you from plot to plot."
  }

  "{scores.with_noun("score", "scores")} of {overall.grasses.size} grasses, with each walk's rater and day taken out."
}

view Unranked(trial: Trial, grasses: [Standing]) {
  <section>
    <h2>"Not ranked"</h2>
    <p class="muted">
      "A grass needs {min_scores} scores over {min_walks} walks, and a walk only counts toward those if it "
      "also scored another grass that has enough. So a grass can have too few even if it shows more here. "
      "It also needs a chain of such walks that links it to most of the grasses that have enough."
    </p>
    <ul class="list" id="unranked">
      for standing in grasses {
        <li>
          <div>
            <a class="grass" href="?grass={standing.grass}">
              {trial.field.grasses[standing.grass]}
            </a>
            <small>
              "{standing.score_count.with_noun("score", "scores")} on {standing.walk_count.with_noun("walk", "walks")}"
            </small>
          </div>
          <span class="badge">
            if standing.verdict is :unlinked { "Not linked to the rest" } else { "Too few scores" }
          </span>
        </li>
      }
    </ul>
  </section>
}
