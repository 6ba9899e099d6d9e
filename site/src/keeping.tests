import json
import sim
import test_tabs { BrowserTab, css, open_tab, wait }
import ./helpers { create_trial, heading, open_file, rows, small_trial, start_walk }
import ./rules/backup { Backup }

type Reply = agrees | refuses | stays_silent

// Like a browser, it remembers that it has agreed.
type FakeKeeper { reply: Reply, is_agreed: Bool = false }

FakeKeeper is Keeper {
  fn has_agreed(self) -> Keeper.has_agreed {
    if @is_agreed { :yes } else { :no }
  }

  fn ask(edit self) -> Keeper.ask {
    if @reply is :stays_silent { Sim.delay(1_000_000_000) }
    @is_agreed = @reply is :agrees
    if @is_agreed { :yes } else { :no }
  }
}

fn words(tab: BrowserTab) -> Text { tab.texts(css("#keeping")).join("") }

const agreed = "This browser has agreed to keep the scores. Save backups all the same"
const not_agreed = "This browser hasn't agreed to keep the scores, and may clear them"

test "a visit that only looks asks for nothing"
    with test_tabs, Keeper = FakeKeeper { reply: :agrees } {
  set_time_limit(2m)
  tab = open_tab("/")
  for screen in ["Drought", "Plots", "Raters", "Walks", "Trials", "New trial"] { tab.click(screen) }
  expect Keeper.has_agreed.calls.is_empty()
  tab.visit("/?view=trial")
  expect words(tab).starts_with(not_agreed) and words(tab).ends_with("Save backups often.")
  expect Keeper.ask.calls.is_empty()
}

type Occasion = new_trial | backup | walk

fn act(tab: BrowserTab, occasion: Occasion) {
  match occasion {
    :new_trial => {
      tab.visit("/?view=new_trial")
      create_trial(tab, "North field", "Rye, Bent")
    }
    :backup => _ = open_file(tab, json.encode(Backup { trial: small_trial(), walks: [] }))
    :walk => {
      start_walk(tab, "Ada")
      tab.visit("/?view=trial")
    }
  }
}

test "a trial, a backup or a walk asks, until the browser has agreed"
    with test_tabs, Keeper = FakeKeeper { reply: :agrees } {
  set_time_limit(2m)
  tab = open_tab("/")
  occasion = each(Occasion.new_trial, :backup, :walk)
  act(tab, occasion)
  expect Keeper.ask.calls.size == 1 and words(tab).starts_with(agreed)
  tab.reload()
  expect words(tab).starts_with(agreed)
  act(tab, occasion)
  expect Keeper.ask.calls.size == 1
}

test "a refusal or no answer holds nothing up, and it asks again next time"
    with test_tabs, Keeper = FakeKeeper { reply: each(Reply.refuses, :stays_silent) } {
  set_time_limit(2m)
  tab = open_tab("/")
  act(tab, :new_trial)
  expect heading(tab) == "North field" and words(tab).starts_with(not_agreed)
  start_walk(tab, "Ada")
  tab.press("7")
  expect Keeper.ask.calls.size == 2
  tab.visit("/?view=walks")
  expect rows(tab, "walks") == ["Mar 1, 2027 Ada 1 0 Partial"]
  tab.visit("/?view=trial")
  expect words(tab).starts_with(not_agreed)
}
