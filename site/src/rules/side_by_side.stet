// Each grass's score and rank in every trait. Nothing combines them.
import fields
import ./points { Points }
import ./ratings { Ratings }
import ./sheet { sheets_in }
import ./standings { Standings }
import ./traits { Trait }
import ./trial { Trial }
import ./walk { Walk }

// Each list has an item for each trait, which is none where the grass is unranked.
pub data Row { grass: Int, name: Text, typical_scores: List<Points?>, ranks: List<Int?> }
pub Row is fields.Fields

// The rows are in the first trait's order, with the unranked last.
pub fn rows_for(trial: Trial, traits: [Trait], walks: [Walk]) -> List<Row> {
  require not traits.is_empty()
  claim result.size == trial.field.grasses.size
  claim every grass in 0..result.size { result.any(row => row.grass == grass) }

  // Each figure is the one in that trait's own standings.
  claim every row in result {
    every at, trait in traits {
      spec own = Standings.of(Ratings.of(trial, sheets_in(trait.id, walks)))
      row.typical_scores[at] == own.typical_score(row.grass)
        and row.ranks[at] == own.rank(row.grass)
    }
  }

  by_trait = traits.map(trait => Standings.of(Ratings.of(trial, sheets_in(trait.id, walks))))
  rows = List.filled_by(trial.field.grasses.size, grass => Row {
    grass,
    name: trial.field.grasses[grass],
    typical_scores: by_trait.map(it => it.typical_score(grass)),
    ranks: by_trait.map(it => it.rank(grass)),
  })

  sorted_by_trait(rows, 0, true)
}

// `trait` is a position among the traits. Rows that tie stay in the order that they're given in.
pub fn sorted_by_trait(rows: [Row], trait: Size, is_best_first: Bool) -> List<Row> {
  claim is_permutation(result, rows)

  // The unranked are last, in either direction.
  claim every at in 1..result.size {
    if result[at].ranks[trait] is some(rank) {
      result[at - 1].ranks[trait] is some(above)
        and if is_best_first { above <= rank } else { above >= rank }
    }
  }

  rows.sorted_by(row => match row.ranks[trait] {
    some(rank) => (0, if is_best_first { rank } else { -rank })
    none => (1, 0)
  })
}
