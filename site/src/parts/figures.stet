// The small figures that several screens show.
import ../rules/points { Points, signed }

// A difference in points, tinted by its size and direction.
pub view Lead(points: Points?) {
  if points is some(known) {
    <span class="lead" class.below={known < 0} style.--strength="{tint_strength(known)}%">
      {signed(known)}
    </span>
  } else {
    <span class="lead unknown">"–"</span>
  }
}

// In percent. It stops short of a tint that would make the figure hard to read.
pub fn tint_strength(points: Points) -> Int { min(points.units.abs() * 3, 66) }
