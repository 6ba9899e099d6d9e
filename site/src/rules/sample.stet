// A made-up trial, so that the page has something to show on a first visit. Its scores come from a
// known truth, which lets the tests check that the analysis finds what was planted.
import random
import time
import ./field { Plot }
import ./layout
import ./seasons
import ./traits { Trait, quality }
import ./trial { Drought, Trial }
import ./walk { Score, Walk }

pub const id = "sample"

// `quality` is for spring, summer, autumn and winter. A drought costs a grass up to `wilt` points,
// and it takes `days_to_heal` to get them back. `color` is the same all year, but for half of that
// loss.
table Grass  | label: Str   | quality: [F64; 4]    | wilt: F64 | days_to_heal: F64 | color: F64 {
  bellwether | "Bellwether" | [7.1, 7.0, 7.2, 6.2] | 1.7       | 20.0              | 6.4
  ironside   | "Ironside"   | [6.5, 7.2, 6.7, 5.6] | 0.9       | 30.0              | 5.6
  kestrel    | "Kestrel"    | [7.7, 6.0, 7.5, 5.8] | 3.5       | 26.0              | 7.9
  larkspur   | "Larkspur"   | [6.8, 5.7, 6.1, 4.6] | 2.7       | 70.0              | 6.9
  marram     | "Marram"     | [5.4, 6.8, 5.9, 4.2] | 1.1       | 22.0              | 4.4
  northgate  | "Northgate"  | [6.1, 5.4, 6.6, 6.6] | 2.9       | 45.0              | 7.1
  old_common | "Old Common" | [4.6, 4.9, 4.8, 3.7] | 2.4       | 110.0             | 4.7
  pennywort  | "Pennywort"  | [5.7, 5.8, 5.4, 4.9] | 2.2       | 55.0              | 5.9
  quickstep  | "Quickstep"  | [7.3, 5.9, 5.6, 4.0] | 3.2       | 150.0             | 6.7
  saltmarsh  | "Saltmarsh"  | [5.1, 6.4, 6.3, 5.2] | 1.6       | 34.0              | 5.1
  tamarack   | "Tamarack"   | [6.6, 6.7, 6.9, 5.5] | 2.0       | 28.0              | 6.1
  vesper     | "Vesper"     | [5.9, 7.3, 5.8, 3.2] | 1.2       | 40.0              | 5.4
  // These two are in a nursery row, which the usual walks skip.
  tf_207     | "TF-207"     | [6.5, 6.5, 6.5, 6.5] | 2.0       | 30.0              | 6.0
  tf_311     | "TF-311"     | [6.0, 6.0, 6.0, 6.0] | 2.0       | 30.0              | 6.0
}

table Person | label: Str | lean: F64 {
  ines       | "Ines"     | 0.0
  marcus     | "Marcus"   | -1.1
  priya      | "Priya"    | 1.0
  tomas      | "Tomas"    | 0.3
  wen        | "Wen"      | -0.4
}

const map = """
  Marram, Kestrel, Old Common, Tamarack, Quickstep, Ironside, Pennywort, Vesper, Bellwether
  Larkspur, Saltmarsh, Northgate, Vesper, Bellwether, Larkspur, Kestrel, Northgate, Marram
  Ironside, Pennywort, Quickstep, Saltmarsh, Old Common, Tamarack, Northgate, Ironside, Kestrel
  Tamarack, Bellwether, Marram, Larkspur, Pennywort, Vesper, Quickstep, Saltmarsh, Old Common
  -, -, -, -, TF-311, TF-311, TF-207, TF-207, TF-207
  """

const color = Trait.named("Color")

const nursery_row = 5
const compacted_plot = 304
const leaky_plot = 403

fn date(year: Int, month: Int, day: Int) -> time.Date {
  time.Date.of(year, month, day) else panic("the sample's dates exist")
}

fn drought() -> Drought {
  Drought { first_day: date(2026, 7, 1), last_day: date(2026, 8, 16) }
}

pub fn sample_trial() -> Trial {
  field = layout.read_map(map) catch _ { panic("the sample's map is valid") }
  var trial = Trial { id, name: "Sample: lawn grasses", field, droughts: [drought()] }
  _ = trial.added_traits.add(color.name)
  trial
}

// `from` and `to` are steps of the route. The nursery is its last five.
table Outing     | from: Size | to: Size | note: Str {
  usual          | 0          | 41       | ""
  rained_off     | 0          | 21       | "Stopped for rain"
  nursery        | 36         | 41       | "Nursery row only"
  end_of_nursery | 38         | 41       | "Nursery row only"
}

data Visit { day: time.Date, person: Person, outing: Outing = :usual }

// The trial is walked every other week, and weekly as it recovers. Often a second person goes too.
fn schedule() -> List<Visit> {
  var visits = List<Visit>()
  for week in 0..51 {
    if week % 2 == 1 and not (37 <= week <= 43) { continue }
    turn = visits.size
    visits.push(Visit { day: days_in(week * 7), person: Person.all[turn % 5] })
    if week % 4 != 0 { continue }
    outing: Outing = if week % 12 == 4 { :rained_off } else { :usual }
    visits.push(Visit {
      day: days_in(week * 7 + 1),
      person: Person.all[(turn + 1 + week % 3) % 5],
      outing,
    })
  }

  visits + [
    Visit { day: date(2026, 10, 22), person: :wen, outing: :end_of_nursery },
    Visit { day: date(2026, 11, 19), person: :wen, outing: :nursery },
  ]
}

fn days_in(days: Int) -> time.Date {
  date(2025, 12, 1).plus_days(days) else panic("that's in 2026")
}

pub fn sample_walks() -> List<Walk> {
  trial = sample_trial()
  var rng = random.new(7)
  for_quality = schedule().map(visit => walk_for(trial, visit, edit rng))

  // Color has walks of its own, so that the others still match a backup of the sample without it.
  growing = schedule().filter(it => 5 <= it.day.month <= 9 and it.outing is :usual)
  for_quality + growing.map(visit => color_walk_for(trial, visit, edit rng))
}

fn color_walk_for(trial: Trial, visit: Visit, edit rng: random.Rng) -> Walk {
  day = visit.day.plus_days(2) else panic("that's in 2026")

  // Only two people score Color, and they share enough weeks to have leans.
  person: Person = if visit.day.weekday() == 1 { :ines } else { :marcus }
  var walk = Walk("{id}-{day}", id, [color.id], day, person.label)
  for plot in trial.route.through(trial.field) {
    grass = grass_in(trial, plot)
    seen = grass.color - grass.wilt * stress(grass, day) / 2.0 + person.lean + 0.33 * rng.normal()
    score = Score(seen.round().to_int_clamped(1, 9))
    walk.enter(
      color.id,
      plot.number(),
      if plot.row == nursery_row { :skipped } else { :scored(score) },
    )
  }

  walk
}

fn walk_for(trial: Trial, visit: Visit, edit rng: random.Rng) -> Walk {
  Visit { day, person, outing } = visit
  var walk = Walk("{id}-{day}", id, [quality.id], day, person.label, outing.note)
  bias = person.lean + 0.12 * rng.normal()
  for plot in trial.route.through(trial.field)[outing.from..outing.to] {
    if (plot.row == nursery_row and outing is :usual) or rng.chance(0.025) {
      walk.enter(quality.id, plot.number(), :skipped)
      continue
    }

    seen = true_quality(grass_in(trial, plot), day) + ground(plot, day) + bias + 0.33 * rng.normal()
    for score in keyed(Score(seen.round().to_int_clamped(1, 9)), plot, day) {
      walk.enter(quality.id, plot.number(), :scored(score))
    }
  }

  walk
}

// On one walk a thumb slipped twice, and only the first slip was put right.
fn keyed(meant: Score, plot: Plot, day: time.Date) -> List<Score> {
  match (day == date(2026, 4, 20), plot.number()) {
    (true, 102) => [2, meant]
    (true, 205) => [2]
    else => [meant]
  }
}

fn grass_in(trial: Trial, plot: Plot) -> Grass {
  Grass.all.first_where(it => it.label == trial.field.grasses[plot.grass])
    else panic("it's in the map")
}

fn true_quality(grass: Grass, day: time.Date) -> F64 {
  grass.quality[Int(seasons.season_of(day.month, :north))] - grass.wilt * stress(grass, day)
}

// This rises from 0 to 1 during the drought, and falls again as the grass heals.
fn stress(grass: Grass, day: time.Date) -> F64 {
  days_dry = F64(time.days_between(drought().first_day, day))
  days_healing = F64(time.days_between(drought().last_day, day))
  fraction = if days_healing > 0.0 {
    1.0 - days_healing / grass.days_to_heal
  } else {
    days_dry / 20.0
  }

  fraction.clamp(0.0, 1.0)
}

// One plot has always been poor, and a valve began to leak beside another in the autumn.
fn ground(plot: Plot, day: time.Date) -> F64 {
  if plot.number() == compacted_plot { return -2.3 }
  if plot.number() == leaky_plot and day >= date(2026, 9, 20) { return 2.2 }
  0.0
}
