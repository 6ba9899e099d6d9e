// Standings for each season, and which grasses hold up through all four.
import time
import ./points { Points }
import ./ratings { Ratings }
import ./standings { Standings }
import ./trial { Hemisphere, Trial }
import ./walk { Walk }

pub table Season | label: Str {
  spring         | "Spring"
  summer         | "Summer"
  autumn         | "Autumn"
  winter         | "Winter"
}

pub table season_of(month: time.Month, hemisphere: Hemisphere) -> Season {
  3..=5  | :north => :spring
  6..=8  | :north => :summer
  9..=11 | :north => :autumn
  _      | :north => :winter
  3..=5  | :south => :autumn
  6..=8  | :south => :winter
  9..=11 | :south => :spring
  _      | :south => :summer
}

// Each season is polished by itself, from its walks in every year.
pub data Seasons { standings: [Standings; 4] }

pub fn Seasons.of(trial: Trial, walks: [Walk]) -> Seasons {
  Seasons {
    standings: [
      standings_in(:spring, trial, walks), standings_in(:summer, trial, walks),
      standings_in(:autumn, trial, walks), standings_in(:winter, trial, walks),
    ],
  }
}

fn standings_in(season: Season, trial: Trial, walks: [Walk]) -> Standings {
  in_season = walks.filter(walk => season_of(walk.date.month, trial.hemisphere) == season)
  Standings.of(Ratings.of(trial, in_season))
}

pub fn Seasons.lead(self, grass: Int, season: Season) -> Points? {
  @standings[Int(season)].grasses[grass].lead()
}

pub fn Seasons.has_ranks(self, season: Season) -> Bool {
  @standings[Int(season)].grasses.any(it => it.lead() is not none)
}

// A grass that's below the middle in any season `slips`, and that's its worst season.
pub type Form = holds_up | slips(Season) | unproven

pub fn Seasons.form(self, grass: Int) -> Form {
  // Nothing is assumed about a season in which the grass is unranked.
  claim (result is :holds_up)
    == every season: Season { @lead(grass, season) is some(lead) and lead >= 0 }
  claim if result is :slips(worst) {
    @lead(grass, worst) is some(low) and low < 0 and every season: Season {
      if @lead(grass, season) is some(lead) { low <= lead }
    }
  }

  var form = Form.holds_up, lowest: Points = 0
  for season in Season.all {
    match @lead(grass, season) {
      some(lead) => if lead < lowest { (form, lowest) = (:slips(season), lead) }
      none => if form is :holds_up { form = :unproven }
    }
  }

  form
}
