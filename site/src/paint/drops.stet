// Drips, both as they're foreseen and as they fall.
import ../rules/course { Course }
import ../rules/drips { Drip }
import ../rules/mill { Mill, patches_per_drop }
import ../rules/wrap { Spot }
import ./marks { warning }
import ./pen { Pen, dashed_line, disc, polygon, ring }

const drop_green = "#3f6b2c"

fn paint_drop(pen: Pen, at: Spot, radius: F64) {
  disc(pen, at, radius, drop_green)
  polygon(
    pen,
    [at.shifted(-radius, 0), at.shifted(0, -2.4 * radius), at.shifted(radius, 0)],
    drop_green,
  )
  disc(pen, at.shifted(-0.3 * radius, -0.2 * radius), 0.35 * radius, "#e6f0a8")
}

// Plumb lines from the cloth that will be wet, with a ring wherever one lands on other cloth.
pub fn paint_plumb_lines(pen: Pen, course: Course, drips: [Drip]) {
  for drip in drips {
    source = course.stations[drip.from].at
    is_hit = drip.onto is not none
    dashed_line(pen, [source, drip.lands_at], 1.1, if is_hit { warning } else { "{drop_green}70" })
    if is_hit { ring(pen, drip.lands_at, 9.0, 2.5, warning) }
    paint_drop(pen, source.shifted(0, min(15.0, drip.lands_at.y - source.y)), 2.6)
  }
}

// A bead swells and then falls, so as to land at the very step when the mill stains the cloth.
pub fn paint_falling_drops(pen: Pen, mill: Mill, creep: F64) {
  for index, drip in mill.drips {
    passed = (mill.patch_at(drip.from) else continue) + 1
    period = patches_per_drop(mill.drips, index)
    age = F64(passed % period) + creep
    bead = mill.course.stations[drip.from].at.shifted(0, 8)
    falling_steps = max(bead.distance_to(drip.lands_at), 1.0).sqrt() * 1.3
    fallen = max(1.0 - (F64(period) - age) / falling_steps, 0.0)
    paint_drop(pen, bead.toward(drip.lands_at, fallen * fallen), min(age / 4.0, 3.0))
    if passed >= period and age < 9.0 { paint_splash(pen, drip.lands_at, age / 9.0) }
  }
}

fn paint_splash(pen: Pen, at: Spot, age: F64) {
  for spread in [-12.0, -5.0, 6.0, 13.0] {
    disc(pen, at.shifted(spread * age, -3.0 - 36.0 * age * (1.0 - age)), 2.0 - age, drop_green)
  }
}
