// Sets up a trial, from a map of a field that's already sown or by drawing lots for a new one.
import json { Json }
import page
import router
import unicode
import widgets/tabs
import ../book
import ../keeping
import ../parts/field_plan { FieldPlan }
import ../rules/field { Column, Field, max_columns, max_rows }
import ../rules/layout
import ../rules/trial { Trial }
import ../shelf
import ../showing

table Source | label: Str {
  map        | "I have a field map"
  lots       | "Draw lots for me"
}

Source is Json

type Blocks = Int where 1 <= it <= max_rows, "Give a number from 1 to 999."
type Plan = ready(Field) | refused(Text)

// All that's in the form. It's kept until the trial is created, since a map takes long to type, and
// lots can't be drawn the same way twice.
data Draft {
  name: Text = "",
  source: Source = :map,
  map: Text = "",
  names: Text = "",
  blocks: Blocks? = 3,
  columns: Column? = 6,
  seed: Int,
}

Draft is Json { is_saved = true }

fn first_draft() -> Draft {
  json.try_decode<Draft>(shelf.read_draft() else "")
    else Draft { seed: Random.below(1_000_000_000) }
}

pub view NewTrialScreen() {
  var draft = first_draft()
  var has_tried = false
  live plan: Plan = if @draft.source is :map {
    plan_from_map(@draft.map)
  } else {
    plan_by_lots(@draft.names, @draft.blocks, @draft.columns, @draft.seed)
  }

  live problem: Text? = if @plan is :refused(why) {
    why
  } else if @draft.name.is_blank() {
    "Give the trial a name."
  } else {
    none
  }

  task keep_draft {
    restart on @draft

    shelf.write_draft(json.encode(@draft))
  }

  fn create() {
    @has_tried = true
    :ready(field) = @plan else return
    if @problem is not none { return }
    trial = Trial { id: page.uuid(), name: unicode.trim(@draft.name), field }
    book.add_trial(trial)
    showing.open_trial(trial.id)
    shelf.write_draft(none)
    router.push("?view=trial")
    keeping.ask()
  }

  <header>
    <hgroup>
      <p class="eyebrow">"New trial"</p>
      <h1>"Lay out the field"</h1>
      <p>
        "Check the map before you create it, since scores are tied to plots and the layout can't change later."
      </p>
    </hgroup>
  </header>
  <form on.submit={create()}>
    <label>"Name" <input placeholder="Tall fescue, sown 2026" value={edit @draft.name}/></label>
    <tabs.Tabs
      id="source"
      aria-label="Layout"
      items={Source.all}
      selected={@draft.source}
      on.select={@draft.source = value}
    >
      view label(tab) { {tab.label} }
    </tabs.Tabs>
    <tabs.Panel id="source" class="stack">
      if @draft.source is :map {
        <label>
          "Field map"
          <textarea
            rows="4"
            spellcheck="false"
            placeholder="Kestrel, Marram, Vesper\nVesper, Kestrel, Marram"
            value={edit @draft.map}
          ></textarea>
          <small>
            "Paste from a spreadsheet, or type a line for each row with commas between the grasses. A dash is a gap."
          </small>
        </label>
      } else {
        <label>
          "Grasses"
          <textarea rows="4" spellcheck="false" value={edit @draft.names}></textarea>
          <small>"One on each line."</small>
        </label>
        <div class="row lots">
          <label>
            "Plots of each grass" <input inputmode="numeric" value={edit @draft.blocks}/>
          </label>
          <label>"Plots in a row" <input inputmode="numeric" value={edit @draft.columns}/></label>
          <button type="button" on.click={@draft.seed += 1}>"Draw again"</button>
        </div>
      }
    </tabs.Panel>
    if @plan is :ready(field) { <FieldPlan field={field}/> }
    if @has_tried and @problem is some(why) { <p class="danger" role="alert">{why}</p> }
    <footer><button class="primary">"Create the trial"</button></footer>
  </form>
}

fn plan_from_map(map: Str) -> Plan {
  :ready(layout.read_map(map) catch problem { return :refused(problem.message()) })
}

fn plan_by_lots(names: Str, blocks: Blocks?, columns: Column?, seed: Int) -> Plan {
  count = blocks else return :refused("Say how many plots each grass gets.")
  width = columns else return :refused("Say how many plots are in a row, up to {max_columns}.")
  :ready(layout.draw_lots(names, count, width, seed) catch problem {
    return :refused(problem.message())
  })
}
