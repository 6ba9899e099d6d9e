import ./helpers { day, trial_of, walk_of }

fn plain() -> Trial { trial_of("A,B,C") }

fn dry_from(first: Str) -> Drought {
  Drought { first_day: day(first), last_day: day("2025-07-31") }
}

fn visit(date: Str, rater: Str) -> Visit { Visit { date: day(date), rater } }

// A copy of one walk, which has the same id whatever is passed.
fn one_walk(date: Str = "2025-06-10", rater: Str = "Ada", is_set_aside: Bool = false) -> Walk {
  var walk = walk_of(plain(), "2025-06-10", "Ada", "765")
  walk.set_details(day(date), rater, "")
  walk.set_aside(is_set_aside)
  walk
}

fn between_walks(mine: Walk, theirs: Walk) -> List<Difference> {
  differences(Backup { trial: plain(), walks: [theirs] }, plain(), [mine])
}

test "a drought is listed unless one here has both of its days" {
  here = Trial { ..plain(), droughts: [dry_from("2025-07-01")] }
  longer = Trial { ..plain(), droughts: [dry_from("2025-06-30")] }
  expect differences(Backup { trial: here, walks: [] }, here, []).is_empty()
  expect differences(Backup { trial: plain(), walks: [] }, here, []).is_empty()
  expect differences(Backup { trial: longer, walks: [] }, here, [])
    == [:drought(dry_from("2025-06-30"))]
}

test "what's set aside is listed only if it counts here" {
  file = Backup { trial: Trial { ..plain(), plots_set_aside: [101, 102] }, walks: [] }
  expect differences(file, Trial { ..plain(), plots_set_aside: [102, 103] }, [])
    == [:plot_set_aside(101)]
  expect between_walks(one_walk(is_set_aside: true), one_walk(is_set_aside: each(true, false)))
    .is_empty()
}

test "a walk can be both set aside and moved, and goes by its date here" {
  here = visit("2025-06-10", "Ada")
  expect between_walks(one_walk(), one_walk(date: "2025-06-11", is_set_aside: true))
    == [:walk_set_aside(here), :other_visit(here, visit("2025-06-11", "Ada"))]
}

test "a rater's name in other capitals is no difference, and nor is another walk" {
  expect between_walks(one_walk(), one_walk(rater: "ADA")).is_empty()
  expect between_walks(one_walk(), walk_of(plain(), "2025-06-24", "Bo", "765")).is_empty()
}
