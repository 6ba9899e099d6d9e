import locale
import ../book
import ../parts/line_chart { Dot, Line, LineChart }
import ../parts/timeline { Timeline }
import ../rules/agreement { Finding, Report }
import ../rules/points { Points, from_parts, signed }
import ../rules/trial { Trial }

pub fn describe_finding(finding: Finding) -> Text {
  match finding {
    :too_few_walks => "Too few walks have scored it with another plot of its grass."
    :agrees(_) => "It agrees with the others."
    :disagrees(gap) => "It's usually {distance(gap)} the others."
    :disagrees_lately(gap) => "Lately it's been {distance(gap)} the others."
  }
}

fn distance(gap: Points) -> Text {
  if gap < 0 { "{-gap} points below" } else { "{gap} points above" }
}

// One plot's gap on each walk, beside those of the other plots of its grass.
pub view PlotDetail(trial: Trial, report: Report, reports: [Report]) {
  live number = report.plot.number()
  live is_set_aside = trial.plots_set_aside.has(@number)
  live family = reports.filter(it => it.plot.grass == report.plot.grass)

  <section id="plot-detail">
    <header>
      <hgroup>
        <h2>"Plot {@number}, {trial.field.grasses[report.plot.grass]}"</h2>
        <p>
          {describe_finding(report.finding)}
          if @is_set_aside { " Its scores are kept, and are left out of the standings." }
        </p>
      </hgroup>
      <button
        on.click={book.change_trial(trial.id, it => it.set_plot_aside(@number, not @is_set_aside))}
      >
        if @is_set_aside { "Count this plot again" } else { "Set this plot aside" }
      </button>
    </header>
    if Timeline.over(@family.flat_map(it => it.comparisons.map(one => one.date))) is some(span) {
      <LineChart
        label="Each plot's gap from the others, walk by walk"
        lines={@family.map(it => line_for(it, span))}
        ticks={span.ticks()}
        droughts={span.bands(trial.droughts)}
        picked_first={[@number]}
        shows_leads={true}
      />
    }
  </section>
}

fn line_for(report: Report, span: Timeline) -> Line {
  dots = report.comparisons.map(it => {
    gap = from_parts(it.gap)
    some(Dot {
      x: span.x(it.date),
      value: gap,
      tip: "{it.rater} gave {it.score} on {locale.date(it.date)}: {signed(gap)}",
    })
  })

  Line { id: report.plot.number(), name: "Plot {report.plot.number()}", dots }
}
