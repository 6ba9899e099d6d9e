// A trial that's already here keeps its own settings when a backup is opened. These are the ones
// that could make the two devices show different results.
import time
import ./backup { Backup }
import ./raters { is_same_name }
import ./trial { Drought, Trial }
import ./walk { Walk }

pub data Visit { date: time.Date, rater: Text }

fn visit_of(walk: Walk) -> Visit { Visit { date: walk.date, rater: walk.rater } }

// A walk that's set aside goes by the date and the rater that it has here.
pub type Difference =
  | drought(Drought)
  | plot_set_aside(Int)
  | walk_set_aside(Visit)
  | other_visit(here: Visit, in_backup: Visit)

spec fn is_left_behind(difference: Difference, file: Backup, trial: Trial, walks: [Walk]) -> Bool {
  match difference {
    :drought(drought) => file.trial.droughts.has(drought) and not trial.droughts.has(drought)
    :plot_set_aside(number) => trial.field.plots.any(plot => plot.number() == number)
      and file.trial.plots_set_aside.has(number)
      and not trial.plots_set_aside.has(number)
    :walk_set_aside(here) => any mine in walks {
      (here.date, here.rater) == (mine.date, mine.rater)
        and not mine.is_set_aside
        and any theirs in file.walks { theirs.id == mine.id and theirs.is_set_aside }
    }
    :other_visit(here, in_backup) => any mine in walks {
      any theirs in file.walks {
        theirs.id == mine.id
          and (here.date, here.rater) == (mine.date, mine.rater)
          and (in_backup.date, in_backup.rater) == (theirs.date, theirs.rater)
          and not (mine.date == theirs.date and is_same_name(mine.rater, theirs.rater))
      }
    }
  }
}

// `trial` and `walks` are what's here.
pub fn differences(file: Backup, trial: Trial, walks: [Walk]) -> List<Difference> {
  claim every difference in result { is_left_behind(difference, file, trial, walks) }

  // Nothing is left behind without a word.
  claim every drought in file.trial.droughts {
    trial.droughts.has(drought) or result.has(:drought(drought))
  }

  claim every plot in trial.field.plots {
    if file.trial.plots_set_aside.has(plot.number()) {
      trial.plots_set_aside.has(plot.number()) or result.has(:plot_set_aside(plot.number()))
    }
  }

  claim every mine in walks {
    every theirs in file.walks {
      if theirs.id == mine.id and theirs.is_set_aside {
        mine.is_set_aside or result.has(:walk_set_aside(visit_of(mine)))
      }
    }
  }

  claim every mine in walks {
    every theirs in file.walks {
      if theirs.id == mine.id {
        (mine.date == theirs.date and is_same_name(mine.rater, theirs.rater))
          or result.has(:other_visit(visit_of(mine), visit_of(theirs)))
      }
    }
  }

  droughts = file.trial.droughts.filter(it => not trial.droughts.has(it))
  plots = trial.field.plots
    .map(plot => plot.number())
    .filter(it => file.trial.plots_set_aside.has(it) and not trial.plots_set_aside.has(it))
  droughts.map(it => Difference.drought(it))
    + plots.map(it => Difference.plot_set_aside(it))
    + walks.flat_map(mine => file.walks.flat_map(theirs => between_copies(mine, theirs)))
}

fn between_copies(mine: Walk, theirs: Walk) -> List<Difference> {
  var found = List<Difference>()
  if mine.id != theirs.id { return found }
  if theirs.is_set_aside and not mine.is_set_aside { found.push(:walk_set_aside(visit_of(mine))) }
  if mine.date != theirs.date or not is_same_name(mine.rater, theirs.rater) {
    found.push(:other_visit(visit_of(mine), visit_of(theirs)))
  }

  found
}
