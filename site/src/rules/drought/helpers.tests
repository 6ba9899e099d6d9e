import ../helpers as rule_helpers { july, sheet_of, trial_of }
import ../trial { Trial }
import ./recovery { Study }

pub fn study(sheets: [(Str, Str, Str)]) -> Study {
  trial = Trial { ..trial_of("A,A,B,B"), droughts: [july()] }
  Study.of(trial, sheets.map(((date, rater, marks)) => sheet_of(trial, date, rater, marks)), july())
}

pub const strict_then_generous: [(Str, Str, Str)] = [
  ("2025-06-02", "Ada", "77 55"), ("2025-06-16", "Ada", "77 55"),
  ("2025-07-14", "Ada", "33 44"), ("2025-07-28", "Ada", "33 44"),
  ("2025-08-10", "Bo", "77 77"), ("2025-08-30", "Bo", "77 77"),
]

pub const both_back: [(Str, Str, Str)] = [("2025-08-10", "Ada", "77 55")]
