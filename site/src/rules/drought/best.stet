// Which grasses came out of a drought best.
import ../walk { least_alive }
import ./readings { ends_dead, last_of }
import ./recovery { Recovery }

spec fn came_through(row: Recovery) -> Bool {
  row.after is some(after) and after >= 2.0 and not ends_dead(row.readings)
}

// The grasses that came out of the drought best. Net change doesn't say, since dead turf loses
// nothing. Nor does After alone, since a typical score hides a late death.
pub fn best_of(recoveries: [Recovery]) -> List<Recovery> {
  // No grass is called the best unless it came through, or while another that did has a higher
  // After.
  claim every winner in result {
    came_through(winner) and winner.after is some(top) and every other in recoveries {
      if came_through(other) and other.after is some(after) { after <= top }
    }
  }

  // Nobody who ties is left out, and there's a best as soon as any grass came through.
  claim every winner in result {
    result == recoveries.filter(it => came_through(it) and it.after == winner.after)
  }

  claim result.is_empty() == not recoveries.any(came_through)

  top = recoveries.filter(it => not ended_dead(it)).filter_map(it => it.after).max() else return []
  if top < least_alive { return [] }
  recoveries.filter(it => it.after == top and not ended_dead(it))
}

fn ended_dead(row: Recovery) -> Bool {
  claim result == ends_dead(row.readings)

  last_of(row.readings) is some(last) and last.score < least_alive
}
