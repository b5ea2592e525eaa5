// Drips, both as they're foreseen and as they fall.
import ../rules/course { Course }
import ../rules/drips { Drip }
import ../rules/wrap { Spot }
import ./marks { warning }
import ./pen { Pen, dashed_line, disc, polygon, ring }

const drop_green = "#3f6b2c"

fn paint_drop(pen: Pen, at: Spot, radius: F64) {
  disc(pen, at, radius, drop_green)
  polygon(
    pen,
    [at.shifted(-radius, 0), at.shifted(0, -2.4 * radius), at.shifted(radius, 0)],
    drop_green,
  )
  disc(pen, at.shifted(-0.3 * radius, -0.2 * radius), 0.35 * radius, "#e6f0a8")
}

// Plumb lines from the cloth that will be wet, with a ring wherever one lands on other cloth.
pub fn paint_plumb_lines(pen: Pen, course: Course, drips: [Drip]) {
  for drip in drips {
    source = course.stations[drip.from].at
    is_hit = drip.onto is not none
    dashed_line(pen, [source, drip.lands_at], 1.1, if is_hit { warning } else { "{drop_green}70" })
    if is_hit { ring(pen, drip.lands_at, 8.0, 1.5, warning) }
    paint_drop(pen, source.shifted(0, min(15.0, drip.lands_at.y - source.y)), 2.6)
  }
}
