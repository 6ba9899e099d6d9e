import ./helpers { sample_sheets, sheet_of, trial_of }
import ./sample

fn reports_for(trial: Trial, sheets: [Str]) -> List<Report> {
  reports(trial, sheets.map(marks => sheet_of(trial, "2026-05-04", "Ada", marks)))
}

fn findings(map: Str, sheets: [Str]) -> List<Finding> {
  reports_for(trial_of(map), sheets).map(it => it.finding)
}

test "one bad plot is blamed, and the good ones beside it aren't" {
  expect findings("A,A,A,B", ["7725", "5515", "9955"])
    == [:agrees(0), :agrees(0), :disagrees(-4), :too_few_walks]
}

test "with two plots, there's no telling which is wrong" {
  expect findings("A,A,B", ["755", "755", "755"])[..2] == [:disagrees(2), :disagrees(-2)]
}

test "a skip is no disagreement" {
  expect findings("A,A,A,B", ["77x5", "77x5", "7775", "7775"])[..3]
    == [:agrees(0), :agrees(0), :too_few_walks]
}

test "a point and a half is the least that counts" {
  expect findings("A,A,B", ["765", "765", "755", "755"])[0] == :disagrees(1.5)
  expect findings("A,A,B", ["765", "765", "755"])[0] == :agrees(1)
}

test "a plot that has just gone wrong is found, though its record is good" {
  good: List<Str> = List.filled(6, "7775")
  expect findings("A,A,A,B", good + ["7745", "7745"])[2] == :agrees(0)
  expect findings("A,A,A,B", good + ["7745", "7745", "7745"])[2] == :disagrees_lately(-3)
}

test "a single wild score is a stray, and not an odd plot" {
  trial = trial_of("A,A,A,B")
  all = reports_for(trial, ["7775", "7475", "7755"])
  expect odd_ones(all).is_empty()
  expect strays(trial, all).map(((plot, it)) => (plot.number(), Int(it.score))) == [(102, 4)]
}

fn stray_scores(trial: Trial, sheets: [Str]) -> List<(Int, Int)> {
  strays(trial, reports_for(trial, sheets)).map(((plot, it)) => (plot.number(), Int(it.score)))
}

test "on a plot that disagrees, a score has to be 3.0 from both its grass and the plot's gap" {
  low: List<Str> = List.filled(5, "7755")
  expect stray_scores(trial_of("A,A,A,B"), low + ["7735", "7725", "7795"]) == [(103, 2)]

  // The gap that's shown for this one is its last five walks', which is −4.0.
  lately = List.filled(6, "7775") + ["7735", "7735", "7735", "9925"]
  expect stray_scores(trial_of("A,A,A,B"), lately.map(it => it[..])) == [(103, 2)]
}

test "a plot that's set aside has no scores to check" {
  trial = Trial { ..trial_of("A,A,A,B"), plots_set_aside: [103] }
  expect stray_scores(trial, ["7775", "7775", "7715"]).is_empty()
}

test "the faults that were planted in the sample are found" {
  all = reports(sample.sample_trial(), sample_sheets())
  expect odd_ones(all).map(it => "{it.plot.number()} {it.finding.name}")
    == ["304 disagrees", "403 disagrees_lately"]

  // The slip is 205's. 202 and 408 are each 3.0 above 304 on a walk that has no score for the
  // other.
  expect strays(sample.sample_trial(), all).map(((plot, _)) => plot.number()) == [202, 205, 408]
}

test "what's set aside is no yardstick" {
  var trial = trial_of("A,A,A,B")
  var sheets = ["7555", "7555", "7555"].map(marks => sheet_of(trial, "2026-05-04", "Ada", marks))
  trial.set_plot_aside(103, true)
  expect reports(trial, sheets)[1].finding == :disagrees(-2)
  sheets[0].is_set_aside = true
  expect reports(trial, sheets)[1].finding == :too_few_walks
}
