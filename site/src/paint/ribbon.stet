// The cloth, and the rollers and reels that carry it.
import browser
import math { tau }
import ../rules/dye { Dye }
import ../rules/geometry { Point }
import ../rules/house { fixed_points }
import ../rules/wrap { Spot, roller_radius, signed_radius, wrap }
import ./color { Color, color_of }
import ./pen { Pen, disc, line, numeral, ring }

pub const cloth_width = 7.0
pub const undyed = color_of(Dye {})

const outline = "#2b1d12"
const brass = "#e0a655"

pub fn line_of(path: [Point]) -> List<Spot> { wrap(path).map(bend => bend.at) }

pub fn paint_plain_cloth(pen: Pen, spots: [Spot], width: F64) {
  line(pen, spots.map(spot => spot.shifted(4, 6)), width, "#2a160826")
  line(pen, spots, width + 1.8, outline)
  line(pen, spots, width, undyed.css())
}

// `points` runs from reel to reel. `wound` is how far the cloth has moved, which is what turns the
// rollers.
pub fn paint_rollers(pen: Pen, points: [Point], wound: F64 = 0.0) {
  for index in 1..points.size - 1 {
    at = Spot.of(points[index])
    is_movable = index <= points.size - fixed_points
    disc(pen, at, 8.6, outline)
    disc(pen, at, 7.6, if is_movable { brass } else { "#7d8088" })
    for spoke in 0..3 {
      angle = wound / signed_radius(points, index) / 3.0 + F64(spoke) * tau / 3.0
      disc(pen, at.shifted(6.6 * angle.cos(), 6.6 * angle.sin()), 1.1, outline)
    }

    if is_movable {
      numeral(pen, "{index}", at.shifted(0, 0.5), 9.0, outline, brass)
    } else {
      disc(pen, at, 2.0, outline)
    }
  }
}

// A spoked reel, with cloth on it. `fullness` runs from 0 to 1.
pub fn paint_reel(pen: Pen, axle: Point, fullness: F64, color: Color, wound: F64 = 0.0) {
  at = Spot.of(axle)
  ring(pen, at.shifted(4, 6), 28.0, 4.0, "#2a160826")
  ring(pen, at, 28.0, 4.5, outline)
  ring(pen, at, 28.0, 2.5, "#96643a")
  if fullness > 0.0 {
    radius = roller_radius + 3.0 + 12.0 * fullness.sqrt()
    disc(pen, at, radius + 0.9, outline)
    disc(pen, at, radius, color.css())
    for layer in 1..=3 { ring(pen, at, radius - 3.5 * F64(layer), 0.6, "#00000030") }
  }

  for spoke in 0..6 {
    angle = wound / 60.0 + F64(spoke) * tau / 6.0
    line(pen, [at, at.shifted(27.0 * angle.cos(), 27.0 * angle.sin())], 2.0, "#6a4526")
  }

  disc(pen, at, 8.0, "#6a4526")
  disc(pen, at, 2.5, outline)
}
