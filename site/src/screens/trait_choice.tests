import json
import random
import test_tabs { BrowserTab, css, open_tab, role }
import ../helpers {
  Walked, by_ada, heading, old_trial, old_walk, open_april, open_with, rows, start_walk,
  with_traits,
}
import ../rules/helpers as rule_helpers { july, walk_of }
import ../rules/trial { Trial }

with test_tabs

fn choose(tab: BrowserTab, trait: Str) { tab.click(css(".segmented button", text: trait)) }

fn eyebrow(tab: BrowserTab) -> Text { tab.texts(css(".eyebrow")).join("") }

// The marks for both rows, in Quality and in Color.
fn both(quality: Str, color: Str) -> Text { "Quality: {quality} {quality}, Color: {color} {color}" }

fn ranks(tab: BrowserTab) -> List<Text> {
  rows(tab, "standings").map(row => Text(row.cut_text(" Not yet").0.cut_text(" Weakest").0))
}

test "a trial from before there were traits has the same figures, and none to choose" {
  tab = open_tab("/")
  tab.store_file("trials/trial", old_trial.bytes)
  for date in ["2025-04-01", "2025-04-08"] { tab.store_file("walks/{date}", old_walk(date).bytes) }
  tab.store(:local, "open trial", "trial")
  tab.reload()
  expect ranks(tab) == ["Bent 1 8.0", "Fescue 2 6.0", "Rye 3 4.0"]
  expect tab.count(css(".alert, .segmented")) == 0 and not tab.screen().contains("Quality")
  tab.click("Walks")
  expect rows(tab, "walks") == ["Apr 8, 2025 Ada 6 0 Complete", "Apr 1, 2025 Ada 6 0 Complete"]
}

test "each trait has its own standings, and outside Quality the heading names the first rank" {
  tab = open_april(both("864", "357"), both("864", "357"))
  expect heading(tab) == "Still waiting for summer, autumn, and winter"
  expect eyebrow(tab) == "Standings · Quality" and ranks(tab)[0] == "Bent 1 8.0"
  choose(tab, "Color")
  expect heading(tab) == "Rye leads in Color" and eyebrow(tab) == "Standings · Color"
  expect ranks(tab) == ["Rye 1 7.0", "Fescue 2 5.0", "Bent 3 3.0"]
  tab.click(css("#standings a", text: "Rye"))
  expect eyebrow(tab) == "All grasses · Color"
  expect rows(tab, "scores") == ["Apr 8, 2025 Ada 7 7 +2.0", "Apr 1, 2025 Ada 7 7 +2.0"]
}

test "the heading names all that share the first rank, or says that there's none" {
  (color, headline) =
    each(("757", "Bent and Rye lead in Color"), ("xxx", "No grass can be ranked yet"))
  tab = open_april(both("864", color), both("864", color))
  choose(tab, "Color")
  expect heading(tab) == headline
}

test "the ranks, their order and the heading go by the Score as shown, and not by the lead" {
  // In the first, Fescue's lead is 0.0 and Rye's is +0.1. In the second, Bent's and Fescue's are
  // 0.0.
  (colors, expected, headline) = each(
    (
      ["757 588", "485 877", "445 858", "588 666"],
      "Fescue 1 6.6, Rye 1 6.6, Bent 3 6.0",
      "Fescue and Rye lead in Color",
    ),
    (
      ["564 456", "665 885", "845 554", "454 785"],
      "Fescue 1 5.6, Bent 2 5.5, Rye 3 4.5",
      "Fescue leads in Color",
    ),
  )
  walks = List.filled_by(4, at => ("2025-04-0{at + 1}", "Color: {colors[at]}"))
  tab = open_with(with_traits(["Color"]), by_ada(walks))
  choose(tab, "Color")
  expect ranks(tab).join(", ") == expected and heading(tab) == headline
}

test "a skip can leave a grass short in one trait alone" {
  tab = open_april(both("864", "357"), "Quality: 864 864, Color: 357 35x")
  expect ranks(tab) == ["Bent 1 8.0", "Fescue 2 6.0", "Rye 3 4.0"]
  choose(tab, "Color")
  expect ranks(tab) == ["Fescue 1 5.0", "Bent 2 3.0"]
  expect tab.texts(css("#unranked li")) == ["Rye 3 scores on 2 walks Too few scores"]
}

test "each trait has its own leans, and the choice lasts except in a trial that lacks it" {
  (usual, bos) = (both("874", "456"), both("652", "567"))
  tab = open_with(
    with_traits(["Color"]),
    [("2025-04-01", "Ada", usual), ("2025-04-02", "Bo", bos), ("2025-04-03", "Cy", usual)],
    "/?view=raters",
  )
  expect tab.texts(css("#leans li")) == ["Bo 1 walk −2.0", "Ada 1 walk 0.0", "Cy 1 walk 0.0"]
  choose(tab, "Color")
  expect tab.texts(css("#leans li")) == ["Ada 1 walk 0.0", "Cy 1 walk 0.0", "Bo 1 walk +1.0"]
  expect eyebrow(tab) == "Raters · Color"
  tab.click("Standings")
  tab.reload()
  expect heading(tab) == "Rye leads in Color"

  for (added, shown) in [("Disease", "Quality"), ("COLOR", "COLOR")] {
    other = Trial { ..with_traits([added]), id: added }
    tab.store_file("trials/{other.id}", json.encode(other).bytes)
    tab.store(:local, "open trial", other.id)
    tab.reload()
    expect eyebrow(tab) == "Standings · {shown}"
  }
}

fn comebacks(tab: BrowserTab) -> List<Text> { tab.texts(css("#recovery tbody td:last-child")) }

test "a drought is judged in each trait, and a walk for one leaves the other as it was" {
  trial = Trial { ..with_traits(["Color"]), droughts: [july()] }
  walks: List<(Text, Text)> = [
    ("2025-06-10", both("876", "761")), ("2025-06-24", both("876", "761")),
    ("2025-07-15", both("654", "431")), ("2025-07-29", both("654", "431")),
    ("2025-08-14", both("876", "741")), ("2025-08-28", both("876", "761")),
  ]
  tab = open_with(trial, by_ada(walks), "/?view=drought")
  expect comebacks(tab) == ["By day 14", "By day 14", "By day 14"]
  in_quality = tab.screen()
  choose(tab, "Color")
  expect comebacks(tab) == ["By day 14", "By day 28", "Under 2.0 before it"]
  expect eyebrow(tab) == "Drought · Color" and not tab.screen().lower_ascii().contains("dead")

  dis = walk_of(trial, "2025-08-20", "Di", "Color: 771 771")
  tab.store_file("walks/{dis.id}", json.encode(dis).bytes)
  tab.reload()
  expect comebacks(tab) == ["–", "–", "Under 2.0 before it"]
  choose(tab, "Quality")
  expect tab.screen() == in_quality
}

fn open_three_walks(last: Str) -> BrowserTab {
  walks = by_ada([("04-01 04-08", "Quality: 864 864, Color: 353 357"), ("04-15", last)])
  open_with(with_traits(["Color"]), walks, "/?view=plots")
}

test "plots disagree in one trait, and one that's set aside is left out of all" {
  tab = open_three_walks("Quality: 864 864, Color: 353 357")
  expect heading(tab) == "No plot disagrees with the others of its grass"
  choose(tab, "Color")
  expect tab.texts(css(".tile b")) == ["0.0", "0.0", "−4.0", "0.0", "0.0", "+4.0"]
  expect tab.texts(css("#odd button")) == ["Plot 103, Rye", "Plot 203, Rye"]
  expect eyebrow(tab) == "Plots · Color"
  tab.click("Set this plot aside")
  tab.click("Standings")
  for trait in ["Color", "Quality"] {
    choose(tab, trait)
    expect tab.texts(css("#unranked li")) == ["Rye 3 scores on 3 walks Too few scores"]
  }
}

test "a stray score leads to its own trait" {
  tab = open_three_walks("Quality: 864 864, Color: 313 357")
  choose(tab, "Color")
  tab.click("Plot 102 got 1 from Ada")
  tab.click("Score 5")
  expect tab.texts(css(".tile"))[1] == "102 6 5*"
}

// All the figures on the screens that show results, without the words around them.
fn figures(tab: BrowserTab) -> List<Text> {
  ["/", "/?view=drought", "/?view=plots", "/?view=raters", "/?grass=2"].flat_map(address => {
    tab.visit(address)
    tab.texts(
      css(
        "#summary, #standings tr, #unranked li, #recovery td:not(:last-child), .tile b, #strays li, #leans li, .initials, #scores tr"
      )
    )
  })
}

test "each trait's figures are those of a trial that was scored for it alone" {
  set_time_limit(3m)
  var rng = random.new(each(0..3))
  dates = ["06-10", "06-11", "06-24", "07-15", "07-16", "07-29", "08-14", "08-15", "08-28"]
  var together = List<Walked>(), apart = Map<Text, List<Walked>>()
  for date in dates {
    (rater, left_out) = (["Ada", "Bo"][rng.below(2)], rng.below(6))
    var parts = List<Text>()
    for at, trait in ["Quality", "Color"] {
      if at == left_out { continue }
      marks = List
        .filled_by(6, _ => ["1", "3", "4", "5", "5", "6", "7", "8", "9", "x", "."][rng.below(11)])
        .join("")
      parts.push("{trait}: {marks}")
      apart.get_or_insert(trait, []).push(("2025-{date}", rater, marks))
    }

    together.push(("2025-{date}", rater, parts.join(",")))
  }

  trait = each("Quality", "Color")
  alone = open_with(Trial { ..with_traits([]), id: "alone", droughts: [july()] }, apart[trait])
  expected = figures(alone)
  tab = open_with(Trial { ..with_traits(["Color"]), droughts: [july()] }, together)
  choose(tab, trait)
  expect figures(tab) == expected and expected.size > 20
}
