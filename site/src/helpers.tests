import json
import test_tabs { BrowserTab, css, open_tab, role }
import ./rules/helpers { trial_of, walk_of }
import ./rules/trial { Trial }

// A walk's date, its rater and its marks, as `walk_of` takes them.
pub type Walked = (Text, Text, Text)

// Opens the page in a browser that has already saved this trial and these walks.
pub fn open_with(trial: Trial, walks: [Walked], address: Str = "/") -> BrowserTab {
  tab = open_tab("/")
  tab.store_file("trials/{trial.id}", json.encode(trial).bytes)
  for (date, rater, marks) in walks {
    walk = walk_of(trial, date, rater, marks)
    tab.store_file("walks/{walk.id}", json.encode(walk).bytes)
  }

  tab.store(:local, "open trial", trial.id)
  tab.visit(address)
  tab
}

pub fn rows(tab: BrowserTab, table_id: Str) -> List<Text> { tab.texts(css("#{table_id} tbody tr")) }

pub fn heading(tab: BrowserTab) -> Text { tab.texts(css("h1")).join("") }

pub fn small_trial() -> Trial { trial_of("Bent, Fescue, Rye\nRye, Bent, Fescue") }

pub fn two_like_rows() -> Trial { trial_of("Bent, Fescue, Rye\nBent, Fescue, Rye") }

pub fn with_traits(names: [Str]) -> Trial {
  var trial = two_like_rows()
  for name in names { _ = trial.added_traits.add(name) }
  trial
}

// Ada's walks. Each stretch has some dates, which are in 2025 unless they give a year, and the
// marks that she gave on each of them.
pub fn by_ada(stretches: [(Text, Text)]) -> List<Walked> {
  var walks = List<Walked>()
  for (dates, marks) in stretches {
    for date in dates.words() {
      walks.push((if date.size == "MM-DD".size { "2025-{date}" } else { date }, "Ada", marks))
    }
  }

  walks
}

// Ada walks a trial that has Color too, on 1 and 8 April.
pub fn open_april(first: Str, second: Str) -> BrowserTab {
  open_with(with_traits(["Color"]), by_ada([("04-01", first), ("04-08", second)]))
}

// The names of the lines that the chart has picked out.
pub fn picked(tab: BrowserTab) -> List<Text> { tab.texts(css(".chip[aria-pressed=true]")) }

// Two walks in each season, of which Bo's is always two points more generous than Ada's. On Ada's,
// Bent, Fescue and Rye get 6, 5 and 7 in spring, 6, 4 and 2 in summer, 7, 5 and 6 in autumn, and 5,
// 4 and 3 in winter.
pub const small_year: List<Walked> = [
  ("2025-04-07", "Ada", "657 765"), ("2025-04-08", "Bo", "879 987"),
  ("2025-07-07", "Ada", "642 264"), ("2025-07-08", "Bo", "864 486"),
  ("2025-10-06", "Ada", "756 675"), ("2025-10-07", "Bo", "978 897"),
  ("2025-12-01", "Ada", "543 354"), ("2025-12-02", "Bo", "765 576"),
]

// It clicks the box of each trait in `toggled`.
pub fn start_walk(tab: BrowserTab, rater: Str, toggled: [Str] = []) {
  tab.click("Start a walk")
  for trait in toggled { tab.click(role(:checkbox, trait)) }
  tab.type("Rater", rater)
  tab.click("Start")
}

// Picks from a walk's menu in the log. The walk goes by a name such as "Ada on Apr 1, 2025".
pub fn pick_action(tab: BrowserTab, walk: Str, item: Str) {
  tab.click("Actions for {walk}")
  tab.click(item)
}

// The tab has to be on New trial.
pub fn create_trial(tab: BrowserTab, name: Str, map: Str) {
  tab.type("Name", name)
  tab.type(css("textarea"), map)
  tab.click("Create the trial")
}

pub fn text(tab: BrowserTab, id: Str) -> Text { tab.texts(css("#{id}")).join("") }

pub fn press_each(tab: BrowserTab, keys: Str) {
  for key in keys.words() { tab.press(key) }
}

pub fn asked(tab: BrowserTab) -> Text { "{text(tab, "trait")} at {text(tab, "plot")}" }

pub fn save_backup(tab: BrowserTab) -> Text {
  tab.visit("/?view=trial")
  tab.click("Save a backup")
  tab.downloads().last()?.text() else panic("a file was saved")
}

// Returns what the page says about it.
pub fn open_file(tab: BrowserTab, text: Str) -> Text {
  tab.visit("/?view=trial")
  choose_file(tab, "backup.json", text)
  tab.texts(css(".toast")).join("")
}

pub fn choose_file(tab: BrowserTab, name: Str, text: Str) {
  tab.add_file(name, "application/json", text.bytes)
  tab.type(css("input[type=file]"), name)
}

// An element's own styles, with no spaces or final semicolon.
pub fn style(tab: BrowserTab, target: Str) -> Text {
  text = (tab.attribute(target, "style") else "").replace(" ", "")
  text.strip_suffix(";") else text
}

// `two_like_rows`, and a walk that scored 8, 6 and 4, as the page saved them before it had traits.
pub const old_trial =
  `{"id":"trial","name":"Test trial","field":{"grasses":["Bent","Fescue","Rye"],`
    + `"plots":[{"row":1,"column":1,"grass":0},{"row":1,"column":2,"grass":1},`
    + `{"row":1,"column":3,"grass":2},{"row":2,"column":1,"grass":0},{"row":2,"column":2,"grass":1},`
    + `{"row":2,"column":3,"grass":2}]},"route":"serpentine","hemisphere":"north","droughts":[],`
    + `"plots_set_aside":[]}`

pub fn old_walk(date: Str) -> Text {
  record = `{"id":"DATE","trial_id":"trial","date":"DATE","rater":"Ada","note":"",`
    + `"is_set_aside":false,"marks":[[101,[{"scored":8}]],[102,[{"scored":6}]],[103,[{"scored":4}]],`
    + `[203,[{"scored":4}]],[202,[{"scored":6}]],[201,[{"scored":8}]]]}`
  record.replace("DATE", date)
}
