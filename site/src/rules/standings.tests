import random
import ./helpers { sheet_of, trial_of }
import ./trial { Trial }

const two_each = "A,A,B,B,C,C"

fn standings_for(trial: Trial, sheets: [Str]) -> Standings {
  Standings.of(Ratings.of(trial, sheets.map(marks => sheet_of(trial, "2026-05-04", "Ada", marks))))
}

fn verdicts(standings: Standings) -> Text {
  standings.grasses.map(it => it.lead().map(points.signed) else it.verdict.name).join(" ")
}

test "a generous rater doesn't lift the grasses that only they scored" {
  // By plain averages, C's 6.5 would beat A's 6.
  standings = standings_for(trial_of(two_each), ["66 44 ..", "66 44 ..", ".. 77 67", ".. 77 76"])
  expect verdicts(standings) == "+2.0 0.0 −0.5"
  expect [0, 1, 2].map(grass => standings.typical_score(grass)) == [some(7.5), some(5.5), some(5.0)]
}

test "a skip doesn't lower its grass, or count as a score" {
  standings = standings_for(trial_of(two_each), ["8x 66 44", "x8 66 44", "88 66 44"])
  expect verdicts(standings) == "+2.0 0.0 −2.0"
  expect standings.grasses.map(it => it.score_count) == [4, 6, 6]
}

test "three scores are too few, and so is one walk" {
  expect verdicts(standings_for(trial_of(two_each), ["9x 66 44", "99 66 44"]))
    == "too_few_scores +1.0 −1.0"
  expect verdicts(standings_for(trial_of("A,A,A,A,B,B,B,B"), ["8888 4444"]))
    == "too_few_scores too_few_scores"
  expect verdicts(standings_for(trial_of(two_each), []))
    == "too_few_scores too_few_scores too_few_scores"
}

test "a grass that's scored alone has too few scores, until two walks compare it" {
  apart: List<Str> = ["99 .. ..", "99 .. ..", ".. 66 44", ".. 66 44"]
  expect verdicts(standings_for(trial_of(two_each), apart)) == "too_few_scores +1.0 −1.0"
  expect verdicts(standings_for(trial_of(two_each), apart + ["77 66 .."]))
    == "too_few_scores +1.0 −1.0"
  expect verdicts(standings_for(trial_of(two_each), apart + ["77 66 ..", "77 66 .."]))
    == "+1.0 0.0 −2.0"
}

const five = "A,A,B,B,C,C,D,D,E,E"

test "striking out one grass can leave the next one short, and so on" {
  chain: List<Str> = ["66 44 .. .. ..", "66 44 99 .. ..", ".. .. 99 88 ..", ".. .. .. 88 77"]
  expect verdicts(standings_for(trial_of(five), chain))
    == "+1.0 −1.0 too_few_scores too_few_scores too_few_scores"

  // Once the last has enough, so have they all.
  expect standings_for(trial_of(five), chain + [".. .. .. 88 77"]).grasses.all(it => it.is_ranked())
}

test "the majority is of the grasses that are left" {
  sheets: List<Str> = ["66 44 .. .. ..", "66 44 .. .. ..", ".. .. 99 88 ..", ".. .. 99 88 7."]
  expect verdicts(standings_for(trial_of(five), sheets))
    == "unlinked unlinked unlinked unlinked too_few_scores"

  // Here C and D have enough only by way of E, which hasn't.
  expect verdicts(standings_for(trial_of(five), sheets[..3] + [".. .. 99 .. 7.", ".. .. .. 88 7."]))
    == "+1.0 −1.0 too_few_scores too_few_scores too_few_scores"
}

test "what's set aside isn't counted" {
  var trial = trial_of("A,A,A,B,B,B")
  var sheets =
    ["881 666", "881 666", "111 999"].map(marks => sheet_of(trial, "2026-05-04", "Ada", marks))
  sheets[2].is_set_aside = true
  trial.plots_set_aside.push(103)
  expect verdicts(Standings.of(Ratings.of(trial, sheets))) == "+1.0 −1.0"
}

test "equal grasses share a rank, and unranked ones come last" {
  standings = standings_for(trial_of("A,B,C,D"), ["x 5 7 7"; 4])
  expect [0, 1, 2, 3].map(grass => standings.rank(grass)) == [none, some(3), some(1), some(1)]
  expect standings.in_order().map(it => it.grass) == [2, 3, 1, 0]
}

type Middling = Int where 3 <= it <= 7
type Lean = Int where -2 <= it <= 2

fn marks_for(scores: [Middling?], lean: Int) -> Text {
  scores.map(score => score.map(it => "{it + lean}") else "x").join("")
}

test "no rater's lean changes any verdict" (walks: [([Middling?; 8], Lean)]) {
  trial = trial_of("A,B,C,D\nD,A,B,C")
  fair = walks.map(((scores, _)) => marks_for(scores, 0))
  leaning = walks.map(((scores, lean)) => marks_for(scores, lean))
  expect standings_for(trial, leaning.map(it => it[..])).grasses
    == standings_for(trial, fair.map(it => it[..])).grasses
}

test "two full walks rank every grass" (first: [Middling; 6], second: [Middling; 6]) {
  sheets = [first, second].map(scores => scores.map(score => "{score}").join(""))
  expect standings_for(trial_of(two_each), [sheets[0], sheets[1]]).grasses.all(it => it.is_ranked())
}

// A sheet says which of ten plots a walk scored, two to a grass.
fn scores_of(sheet: [Bool; 10], grass: Int) -> Int {
  sheet[grass * 2..grass * 2 + 2].count(it => it)
}

fn has_enough_with(others: [Int], grass: Int, sheets: [[Bool; 10]]) -> Bool {
  counts = sheets
    .filter(plots => others.any(other => other != grass and scores_of(plots, other) > 0))
    .map(plots => scores_of(plots, grass))
  counts.sum() >= 4 and counts.count(it => it > 0) >= 2
}

// A plain model of who has enough scores, which strikes out one grass at a time.
fn model_enough(sheets: [[Bool; 10]]) -> List<Int> {
  var left: List<Int> = [0, 1, 2, 3, 4]
  while left.find_where(grass => not has_enough_with(left, grass, sheets)) is some(short) {
    left.remove(short)
  }

  left
}

fn model_ranked(sheets: [[Bool; 10]]) -> List<Int> {
  enough = model_enough(sheets)
  enough.filter(start => {
    var group: List<Int> = [start]
    for _ in 0..5 {
      group = enough.filter(
        grass => sheets.any(
          plots => scores_of(plots, grass) > 0 and group.any(member => scores_of(plots, member) > 0)
        )
      )
    }

    group.size >= 2 and group.size * 2 > enough.size
  })
}

// Most walks keep to one side of the field, so that islands are common.
test "just the grasses that a plain model ranks are ranked" (seed: Int) {
  var rng = random.new(seed), sheets = List<[Bool; 10]>()
  for _ in 0..rng.below(12) {
    (from, to) = [(0, 4), (4, 10), (0, 4), (4, 10), (2, 6), (0, 2)][rng.below(6)]
    var plots = [false; 10]
    for plot in from..to { plots[plot] = rng.chance(0.8) }
    sheets.push(plots)
  }

  texts = sheets.map(
    plots => plots.map(is_scored => if is_scored { "{1 + rng.below(9)}" } else { "x" }).join("")
  )
  standings = standings_for(trial_of(five), texts.map(it => it[..]))
  expect standings.grasses.filter(it => it.is_ranked()).map(it => it.grass) == model_ranked(sheets)
  expect standings.grasses.filter(it => it.verdict is not :too_few_scores).map(it => it.grass)
    == model_enough(sheets)
}

test "one odd walk doesn't outvote two others because it came first" {
  // X and Y are in a nursery, which has walks of its own. Two full walks of three put them on top.
  sheets: List<Str> =
    ["66 55 44 22 11", "66 55 44 88 77", "66 55 44 88 77"] + List.filled(4, ".. .. .. 88 77")
  expect verdicts(standings_for(trial_of("A,A,B,B,C,C,X,X,Y,Y"), sheets))
    == "0.0 −1.0 −2.0 +2.0 +1.0"
}

// With four plots, half of the means are halfway between two tenths.
test "a grass that got the same scores on every walk has their mean as its score" (seed: Int) {
  var rng = random.new(seed)
  steady = List.filled_by(4, _ => 1 + rng.below(9))
  sheets = List.filled_by(
    2 + rng.below(5),
    _ => (steady + List.filled_by(12, _ => 1 + rng.below(9))).map(it => "{it}").join(""),
  )
  standings =
    standings_for(trial_of("A,A,A,A\nB,B,B,B\nC,C,C,C\nD,D,D,D"), sheets.map(it => it[..]))
  expect standings.typical_score(0) == Points.units((steady.sum() * 10 + 2) / 4)
}

test "a score that's exactly halfway goes up, though its lead and the level aren't whole parts" {
  sheets: List<Str> = [
    "8568 6597 6494 6398",
    "8568 4653 3445 8364",
    "8568 8985 7679 7547",
    "8568 8333 9884 6334",
  ]
  expect standings_for(trial_of("A,A,A,A\nB,B,B,B\nC,C,C,C\nD,D,D,D"), sheets).typical_score(0)
    == 6.8
}
