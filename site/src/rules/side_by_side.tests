import ./helpers { trial_of, walk_of }
import ./traits { quality }

test "the rows are in Quality's order, and no name is left to be read as a date or a formula" {
  trial = trial_of("3-4,B,C\n3-4,B,C")
  traits = [quality, Trait.named("1-2"), Trait.named("=A")]
  walks = ["2025-04-01", "2025-04-08"].map(
    date => walk_of(trial, date, "Ada", "Quality: x46 x46, 1-2: 775 775")
  )
  expect csv.rows(spreadsheet(traits, rows_for(trial, traits, walks)), ',').map(it => it.join(","))
    == [
      "grass,Quality,Quality rank,'1-2,1-2 rank,'=A,'=A rank",
      "C,6.0,1,5.0,3,,",
      "B,4.0,2,7.0,1,,",
      "'3-4,,,7.0,1,,",
    ]
}
