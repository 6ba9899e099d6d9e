import fields
import extra/data_table { column }
import ../parts/figures { Lead }
import ../rules/drought/comeback { Comeback, close_enough }
import ../rules/drought/recovery { Recovery }
import ../rules/points { Points }
import ../rules/traits { Trait, quality }
import ../rules/trial { Trial }
import ../rules/walk { least_alive }

data Row {
  grass: Int,
  name: Text,
  before: Points?,
  during: Points?,
  after: Points?,
  loss: Points?,
  net_change: Points?,
  days: Int?,
  comeback: Text,
}

pub Row is fields.Fields

pub view RecoveryTable(trial: Trial, trait: Trait, recoveries: [Recovery]) {
  live columns = [
    column("name", "Grass", cell_class: "title"),
    column("before", "Before"),
    column("during", "In drought"),
    column("after", "After"),
    column("net_change", "Net change"),
    column("loss", "Change in drought", cell_class: "half"),
    column("days", "Back to within {close_enough}", cell_class: "half"),
  ]
  live table = data_table.table(
    recoveries.map(it => row_for(trial, trait, it)),
    row => "{row.grass}",
    @columns,
    default_sort: "-after",
  )

  <data_table.Table table={@table} label="Recovery" id="recovery" class="figures">
    view cell(row, field) {
      match field {
        "name" => <a class="grass" href="?grass={row.grass}">{row.name}</a>
        "loss" => <Lead points={row.loss}/>
        "net_change" => <Lead points={row.net_change}/>
        "days" => <span class.muted={row.days is none}>{row.comeback}</span>
        else => {
          text = @table.cell_text(row, field)
          if text.is_empty() { "–" } else { {text} }
        }
      }
    }
  </data_table.Table>
  if @table.page_count > 1 { <data_table.Footer table={@table}/> }
}

fn row_for(trial: Trial, trait: Trait, recovery: Recovery) -> Row {
  Row {
    grass: recovery.grass,
    name: trial.field.grasses[recovery.grass],
    before: recovery.before,
    during: recovery.during,
    after: recovery.after,
    loss: recovery.loss(),
    net_change: recovery.net_change(),
    days: if recovery.comeback is :by_day(day) { day } else { none },
    comeback: describe(recovery.comeback, trait),
  }
}

fn describe(comeback: Comeback, trait: Trait) -> Text {
  match comeback {
    :by_day(day) => "By day {day}"
    :not_by_day(day) => "Not by day {day}"
    :fell_again(day) => "Fell again by day {day}"
    :dead_before if trait == quality => "Dead before it"
    :dead_before => "Under {least_alive} before it"
    :unknown => "–"
  }
}
