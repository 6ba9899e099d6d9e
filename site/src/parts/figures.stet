// The small figures that several screens show.
import ../rules/points { Points, signed }

// A difference in points, tinted by its size and direction.
pub view Lead(points: Points?) {
  if points is some(known) {
    <span class="lead" class.below={known < 0} style.--strength="{min(known.units.abs() * 3, 66)}%">
      {signed(known)}
    </span>
  } else {
    <span class="lead unknown">"–"</span>
  }
}
