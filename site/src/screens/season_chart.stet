import ../parts/line_chart { Dot, Line, LineChart, Tick }
import ../rules/points { signed }
import ../rules/seasons { Season, Seasons }
import ../rules/trial { Trial }

pub view SeasonChart(trial: Trial, by_season: Seasons, grasses: [Int], picked_first: [Int]) {
  <LineChart
    label="Each grass's lead in each season"
    lines={grasses.map(grass => line_for(trial, by_season, grass))}
    ticks={Season.all.map(season => Tick { x: place(season), label: season.label })}
    picked_first={picked_first}
    shows_leads={true}
  />
}

fn place(season: Season) -> F64 { 5.0 + 30.0 * F64(Int(season)) }

fn line_for(trial: Trial, by_season: Seasons, grass: Int) -> Line {
  name = trial.field.grasses[grass]
  dots = Season.all.map(season => by_season.lead(grass, season).map(lead => Dot {
    x: place(season),
    value: lead,
    tip: "{name} in {season.name}: {signed(lead)}",
  }))

  Line { id: grass, name, dots }
}
