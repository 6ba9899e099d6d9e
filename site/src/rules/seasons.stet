// Standings for each season, and which grasses hold up through all four.
import time
import ./points { Points }
import ./ratings { Ratings, as_entered }
import ./sheet { Sheet }
import ./standings { Standings }
import ./trial { Hemisphere, Trial }
import ./walk { Score, least_alive }

part proofs/seasons

pub table Season | label: Str {
  spring         | "Spring"
  summer         | "Summer"
  autumn         | "Autumn"
  winter         | "Winter"
}

pub table season_of(month: time.Month, hemisphere: Hemisphere) -> Season {
  3..=5  | :north => :spring
  6..=8  | :north => :summer
  9..=11 | :north => :autumn
  _      | :north => :winter
  3..=5  | :south => :autumn
  6..=8  | :south => :winter
  9..=11 | :south => :spring
  _      | :south => :summer
}

// A grass fell away if it was this far below the middle, or further, in one season of one year.
pub const far_behind: Points = 1.0

// It takes this many scores in one season of one year to show that a grass was as good as dead.
pub const min_low_scores = 2

// One season of one year, known by when it begins.
pub data SingleSeason { year: Int, month: time.Month, season: Season }

// The claims have a calendar of their own, in which a season is three months from its first.
spec fn first_month(season: Season, hemisphere: Hemisphere) -> Int {
  (north, south) = match season {
    :spring => (3, 9)
    :summer => (6, 12)
    :autumn => (9, 3)
    :winter => (12, 6)
  }

  if hemisphere is :north { north } else { south }
}

spec fn is_in_season(date: time.Date, season: Season, hemisphere: Hemisphere) -> Bool {
  (date.month + 12 - first_month(season, hemisphere)) % 12 < 3
}

spec fn is_during(date: time.Date, single: SingleSeason) -> Bool {
  0 <= (date.year - single.year) * 12 + date.month - single.month < 3
}

// December goes with the January and February that follow it.
fn single_season_of(date: time.Date, hemisphere: Hemisphere) -> SingleSeason {
  season = season_of(date.month, hemisphere)
  if date.month < 3 {
    SingleSeason { year: date.year - 1, month: 12, season }
  } else {
    SingleSeason { year: date.year, month: date.month / 3 * 3, season }
  }
}

pub fn SingleSeason.describe(self) -> Text {
  if @month == 12 {
    "{@season.name} {@year}–{((@year + 1) % 100).zero_pad(2)}"
  } else {
    "{@season.name} {@year}"
  }
}

// A single season's own scores, and how they rank the grasses.
pub data SeasonRecord { single: SingleSeason, ratings: Ratings, standings: Standings }

// In `standings`, each season is polished by itself, from its walks in every year. That hides one
// bad year among good ones, so `records` has each season of each year too.
pub data Seasons { standings: [Standings; 4], records: List<SeasonRecord> }

pub fn Seasons.of(trial: Trial, sheets: [Sheet]) -> Seasons {
  // Each season is ranked on all the walks of its three months, and on no others.
  claim every season: Season {
    spec its_sheets = sheets.filter(sheet => is_in_season(sheet.date, season, trial.hemisphere))
    result.standings[Int(season)] == Standings.of(Ratings.of(trial, its_sheets))
  }

  claim every record in result.records {
    spec its_sheets = sheets.filter(sheet => is_during(sheet.date, record.single))
    record.single.month == first_month(record.single.season, trial.hemisphere)
      and record.ratings == Ratings.of(trial, its_sheets)
      and record.standings == Standings.of(Ratings.of(trial, its_sheets))
  }

  // No single season that has a walk is missed.
  claim every sheet in sheets {
    any record in result.records { is_during(sheet.date, record.single) }
  }

  singles = Set.of(sheets.map(sheet => single_season_of(sheet.date, trial.hemisphere))).keys()
  Seasons {
    standings: [
      standings_in(:spring, trial, sheets), standings_in(:summer, trial, sheets),
      standings_in(:autumn, trial, sheets), standings_in(:winter, trial, sheets),
    ],
    records: singles.map(single => record_of(single, trial, sheets)),
  }
}

fn standings_in(season: Season, trial: Trial, sheets: [Sheet]) -> Standings {
  spec its_sheets = sheets.filter(sheet => is_in_season(sheet.date, season, trial.hemisphere))
  claim result == Standings.of(Ratings.of(trial, its_sheets))

  in_season = sheets.filter(sheet => season_of(sheet.date.month, trial.hemisphere) == season)
  Standings.of(Ratings.of(trial, in_season))
}

fn record_of(single: SingleSeason, trial: Trial, sheets: [Sheet]) -> SeasonRecord {
  proved require single.month == first_month(single.season, trial.hemisphere)
  spec its_sheets = sheets.filter(sheet => is_during(sheet.date, single))
  claim result.single == single
    and result.ratings == Ratings.of(trial, its_sheets)
    and result.standings == Standings.of(Ratings.of(trial, its_sheets))

  in_single = sheets.filter(sheet => single_season_of(sheet.date, trial.hemisphere) == single)
  prove identical(in_single, its_sheets)
  ratings = Ratings.of(trial, in_single)
  SeasonRecord { single, ratings, standings: Standings.of(ratings) }
}

pub fn Seasons.lead(self, grass: Int, season: Season) -> Points? {
  // The claims on `form` go by this, so a slip here would change them too.
  claim every lead: Points {
    (result == some(lead)) == (@standings[Int(season)].grasses[grass].verdict == :ranked(lead))
  }

  @standings[Int(season)].grasses[grass].lead()
}

pub fn Seasons.has_ranks(self, season: Season) -> Bool {
  @standings[Int(season)].grasses.any(it => it.is_ranked())
}

// The single season in which a grass fell furthest behind, and the earliest of those if they tie.
fn Seasons.fall(self, grass: Int) -> SingleSeason? {
  leads = @records.filter_map(it => (try it.standings.grasses[grass].lead(), it.single))
  (lowest, single) = try leads.min_by(((lead, it)) => (lead, it.year, it.month))
  if lowest <= -far_behind { single } else { none }
}

// The earliest single season in which a grass was as good as dead, whether or not it ranks it.
fn Seasons.first_low(self, grass: Int) -> SingleSeason? {
  lows = @records.filter(it => has_low_mean(it.ratings.cells[grass]))
  lows.min_by(it => (it.single.year, it.single.month))?.single
}

// It compares totals, so that nothing is rounded.
fn has_low_mean(row: [List<Score>]) -> Bool {
  claim result == (row.sum(scores => scores.size) >= 2 and is_under_two(row))

  (total, count) = (row.sum(scores => scores.sum(it => Int(it))), row.sum(scores => scores.size))
  count >= min_low_scores and Points.units(total * 10) < least_alive * count
}

// A grass that's below the middle in any season `slips`, and that's its worst season. Only one that
// doesn't slip is said to have fallen away, and only one that did neither to have been too low.
pub type Form =
  | holds_up
  | slips(Season)
  | fell_away(SingleSeason)
  | too_low(SingleSeason)
  | unproven

pub spec fn never_fell(seasons: Seasons, grass: Int) -> Bool {
  every record in seasons.records {
    if record.standings.grasses[grass].lead() is some(lead) { lead > -1.0 }
  }
}

// Whether the plain mean of a grass's scores is under 2.0. Each score has the same weight.
spec fn is_under_two(row: [List<Score>]) -> Bool {
  row.sum(scores => scores.sum(it => Int(it))) < 2 * row.sum(scores => scores.size)
}

spec fn was_too_low(record: SeasonRecord, grass: Int) -> Bool {
  record.ratings.cells[grass].sum(scores => scores.size) >= 2
    and is_under_two(record.ratings.cells[grass])
}

pub fn Seasons.form(self, grass: Int) -> Form {
  // Nothing is assumed about a season in which the grass is unranked.
  claim (result is :holds_up)
    == ((every season: Season { @lead(grass, season) is some(lead) and lead >= 0 })
      and never_fell(self, grass)
      and not @records.any(record => was_too_low(record, grass)))
  claim (result is :slips(_))
    == any season: Season { @lead(grass, season) is some(lead) and lead < 0 }
  claim if result is :unproven {
    never_fell(self, grass) and not @records.any(record => was_too_low(record, grass))
  }

  // A low mean never hides a fall, and the single season that's named is the earliest that had one.
  claim if result is :too_low(single) {
    never_fell(self, grass)
      and @records.any(record => record.single == single and was_too_low(record, grass))
      and every other in @records {
        if was_too_low(other, grass) {
          (single.year, single.month) <= (other.single.year, other.single.month)
        }
      }
  }

  // It takes a rank in a single season to have fallen away in it. The one that's named has the
  // lowest lead, and is the earliest of those.
  claim if result is :fell_away(single) {
    any record in @records {
      record.single == single
        and record.standings.grasses[grass].lead() is some(lead)
        and lead <= -1.0
        and every other in @records {
          if other.standings.grasses[grass].lead() is some(theirs) {
            (lead, single.year, single.month) <= (theirs, other.single.year, other.single.month)
          }
        }
    }
  }

  claim if result is :slips(worst) {
    @lead(grass, worst) is some(low) and low < 0 and every season: Season {
      if @lead(grass, season) is some(lead) { low <= lead }
    }
  }

  var form = Form.holds_up, lowest: Points = 0
  for season in Season.all {
    match @lead(grass, season) {
      some(lead) => if lead < lowest { (form, lowest) = (:slips(season), lead) }
      none => if form is :holds_up { form = :unproven }
    }
  }

  if form is :slips(_) { return form }
  if @fall(grass) is some(single) { return :fell_away(single) }
  if @first_low(grass) is some(single) { :too_low(single) } else { form }
}

// Take any season of any year, and rank it on its own walks. No grass that's said to hold up is a
// point behind there. Ranked or not, nor has it two or more scores with a plain mean under 2.0.
pub proof fn no_bad_season_is_hidden(
  trial: Trial,
  sheets: [Sheet],
  grass: Size,
  single: SingleSeason,
) {
  require grass < trial.field.grasses.size
  require single.month == first_month(single.season, trial.hemisphere)

  spec its_sheets = sheets.filter(sheet => is_during(sheet.date, single))
  claim if Seasons.of(trial, sheets) returns seasons
      and seasons.form(grass) returns :holds_up
      and Standings.of(Ratings.of(trial, its_sheets)) returns own
      and own.grasses[grass].verdict is :ranked(lead) {
    lead > -1.0
  }

  claim if Seasons.of(trial, sheets) returns seasons
      and seasons.form(grass) returns :holds_up
      and Ratings.of(trial, its_sheets) returns ratings
      and ratings.cells[grass].sum(scores => scores.size) >= 2 {
    not is_under_two(ratings.cells[grass])
  }

  if Seasons.of(trial, sheets) returns seasons and Ratings.of(trial, its_sheets) returns ratings {
    if sheets.first_where(sheet => is_during(sheet.date, single)) is some(first) {
      prove every record in seasons.records {
        if is_during(first.date, record.single) {
          record.single == single and record.ratings == ratings
        }
      }

      prove any record in seasons.records {
        record.ratings == ratings and record.standings == Standings.of(ratings)
      }
    } else {
      // A season with no walks has no scores.
      prove ratings.cells[grass].is_empty()
    }
  }
}

// A grass whose two or more scores in one season of one year are all 1s never holds up.
pub proof fn dead_turf_never_holds_up(
  trial: Trial,
  sheets: [Sheet],
  grass: Size,
  single: SingleSeason,
) {
  require grass < trial.field.grasses.size
  require single.month == first_month(single.season, trial.hemisphere)

  spec its_sheets = sheets.filter(sheet => is_during(sheet.date, single))
  claim if Seasons.of(trial, sheets) returns seasons
      and seasons.form(grass) returns :holds_up
      and Ratings.of(trial, its_sheets) returns ratings
      and ratings.cells[grass].sum(scores => scores.size) >= 2 {
    any sheet in its_sheets { as_entered(trial, sheet, grass).any(score => score > 1) }
  }

  no_bad_season_is_hidden(trial, sheets, grass, single)
  if Ratings.of(trial, its_sheets) returns ratings {
    only_ones_are_under_two(ratings.cells[grass])

    if ratings.cells[grass].sum(scores => scores.size) >= 2 {
      prove is_under_two(ratings.cells[grass])
        or any sheet in its_sheets { as_entered(trial, sheet, grass).any(score => score > 1) }
    }
  }
}
