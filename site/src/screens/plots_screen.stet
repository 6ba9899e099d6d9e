// A map of the field, showing the plots that disagree with others of the same grass.
import locale
import ../parts/field_map { FieldMap }
import ../parts/figures { Lead, tint_strength }
import ../parts/scale { percent }
import ../rules/agreement {
  Finding, Report, disagrees_from, min_comparisons, recent_walks, stray_from,
}
import ../rules/points { from_parts, signed }
import ../rules/sheet { Sheet }
import ../rules/traits { Trait }
import ../rules/trial { Trial }
import ./plot_detail { PlotDetail, describe_finding }
import ./trait_choice { ShownTrait }

pub view PlotsScreen(trial: Trial, trait: Trait, sheets: [Sheet]) {
  var chosen: Int? = none
  live reports = agreement.reports(trial, sheets)
  live odd = agreement.odd_ones(@reports)
  live shown = @reports.first_where(it => @chosen == it.plot.number()) else @odd.first()

  fn choose(report: Report) {
    @chosen = report.plot.number()
    Window.scroll_into_view("plot-detail")
  }

  <header>
    <hgroup>
      <p class="eyebrow">"Plots"<ShownTrait/></p>
      <h1>{headline(@reports, @odd.size)}</h1>
      <p>
        "The bars show how far a plot was from the others of its grass on each walk. It's flagged if it's "
        "typically {disagrees_from} points away, over all its walks or over the last {recent_walks}."
      </p>
    </hgroup>
  </header>
  <FieldMap field={trial.field} label="The field">
    view tile(plot) {
      report = @reports.first_where(it => it.plot == plot) else return
      <Tile
        trial={trial}
        report={report}
        is_current={@shown?.plot == plot}
        on.choose={choose(report)}
      />
    }
  </FieldMap>
  if @shown is some(report) {
    <PlotDetail key={report.plot.number()} trial={trial} report={report} reports={@reports}/>
  }
  <div class="columns">
    <section>
      <h2>"Plots to go and look at"</h2>
      if @odd.is_empty() {
        <p class="muted">"None. Pick any plot on the map to see its record."</p>
      }
      <ul class="list" id="odd">
        for report in @odd key report.plot.number() {
          <li>
            <div>
              <button class="link" on.click={choose(report)}>
                "Plot {report.plot.number()}, {trial.field.grasses[report.plot.grass]}"
              </button>
              <small>{describe_finding(report.finding)}</small>
            </div>
            <Lead points={report.finding.gap()}/>
          </li>
        }
      </ul>
    </section>
    <Strays trial={trial} trait={trait} reports={@reports}/>
  </div>
}

fn headline(reports: [Report], odd: Int) -> Text {
  if reports.all(it => it.finding is :too_few_walks) {
    return "Plots can be compared after {min_comparisons} walks"
  }

  match odd {
    0 => "No plot disagrees with the others of its grass"
    1 => "1 plot disagrees with the others of its grass"
    else => "{odd} plots disagree with the others of their grass"
  }
}

view Tile(trial: Trial, report: Report, is_current: Bool, on.choose) {
  live name = trial.field.grasses[report.plot.grass]
  live gap = report.finding.gap()

  <button
    class="plain tile"
    class.below={(@gap else 0) < 0}
    class.odd={report.finding.is_odd()}
    class.set-aside={trial.plots_set_aside.has(report.plot.number())}
    style.--strength="{tint_strength(@gap else 0)}%"
    aria-current={is_current}
    aria-label="Plot {report.plot.number()}"
    data-tip="{@name}. {describe_finding(report.finding)}"
    on.click={on.choose()}
  >
    <small>
      "{report.plot.number()}"
      if trial.field.columns() <= 12 { <span class="wide-only">" {@name}"</span> }
    </small>
    <svg viewBox="0 -4 100 8" preserveAspectRatio="none" aria-hidden="true">
      <path d={bars(report)}/>
    </svg>
    <b>{@gap.map(signed) else "–"}</b>
  </button>
}

// A baseline, with a bar above or below it for each walk's gap.
fn bars(report: Report) -> Text {
  var path = "M0,0H100"
  for at, comparison in report.comparisons {
    path.add(" M{percent(at, -1, report.comparisons.size)},0V{-from_parts(comparison.gap)}")
  }

  path
}

view Strays(trial: Trial, trait: Trait, reports: [Report]) {
  live strays = agreement.strays(trial, reports)

  <section>
    <h2>"Scores to check"</h2>
    if @strays.is_empty() {
      <p class="muted">"No other score is {stray_from} points from the rest of its grass."</p>
    }
    if reports.any(it => it.finding.is_odd()) {
      <p class="muted">
        "On a plot that disagrees, a score is only listed if it's also {stray_from} from that plot's own gap."
      </p>
    }
    <ul class="list" id="strays">
      for (plot, stray) in @strays key (plot.number(), stray.walk_id) {
        <li>
          <div>
            <a href="?walk={stray.walk_id}&plot={plot.number()}&trait={trait.id}">
              "Plot {plot.number()} got {stray.score} from {stray.rater}"
            </a>
            <small>"{trial.field.grasses[plot.grass]}, {locale.date(stray.date)}"</small>
          </div>
          <Lead points={from_parts(stray.gap)}/>
        </li>
      }
    </ul>
  </section>
}
