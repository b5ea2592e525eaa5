// The line that taut cloth really takes: straight between rollers, and round the outside of each.
// The same line is drawn, measured and checked for snags.
import math { pi, tau }
import ./geometry { Point, house_height, house_width }

// This is measured to the middle of the cloth's thickness.
pub const roller_radius = 10.0

// An arc is made of straight pieces, each of which turns at most this many radians.
const arc_step = 0.3

// Unlike a Point, a spot can be between whole centimeters.
pub data Spot { x: F64, y: F64 }

// A corner of the line, and the span that the cloth is on as it leaves there.
pub data Bend { at: Spot, span: Size }

pub fn Spot.new(x: F64, y: F64) -> Spot { Spot { x, y } }

pub fn Spot.of(point: Point) -> Spot { Spot { x: F64(point.x), y: F64(point.y) } }

pub fn Spot.rounded(self) -> Point {
  Point(@x.round().to_int_clamped(0, house_width), @y.round().to_int_clamped(0, house_height))
}

pub fn Spot.distance_to(self, other: Spot) -> F64 { (other.x - @x).hypot(other.y - @y) }

pub fn Spot.shifted(self, x: F64, y: F64) -> Spot { Spot(@x + x, @y + y) }

pub fn Spot.toward(self, other: Spot, share: F64) -> Spot {
  Spot { x: @x + (other.x - @x) * share, y: @y + (other.y - @y) * share }
}

// The line starts on the first span, and never goes back to one or skips one.
pub spec fn takes_spans_in_turn(bends: [Bend]) -> Bool {
  every later in 0..bends.size {
    bends[later].span <= (if later == 0 { 0 } else { bends[later - 1].span + 1 })
      and every earlier in 0..later { bends[earlier].span <= bends[later].span }
  }
}

pub fn wrap(path: [Point]) -> List<Bend> {
  claim takes_spans_in_turn(result)
  claim if path.size < 2 { result.is_empty() } else { result.last()?.span == path.size - 2 }

  var bends = List<Bend>()
  if path.size < 2 { return bends }

  for index, center in path {
    invariant takes_spans_in_turn(bends)
    invariant if index == 0 {
      bends.is_empty()
    } else {
      bends.last()?.span == min(index - 1, path.size - 2)
    }

    radius = signed_radius(path, index)
    spec before = bends
    for done, heading in headings_round(path, index) {
      invariant if done == 0 {
        identical(bends, before)
      } else {
        bends.last()?.span == min(index, path.size - 2)
      }

      at = Spot {
        x: F64(center.x) + radius * heading.sin(),
        y: F64(center.y) - radius * heading.cos(),
      }

      bends.push(Bend { at, span: min(index, path.size - 2) })
    }
  }

  bends
}

// Positive if the cloth goes clockwise round this point of the path, as it does at both ends.
pub fn signed_radius(path: [Point], index: Int) -> F64 {
  is_end = index == 0 or index == path.size - 1
  if is_end or turn_at(path, index) >= 0.0 { roller_radius } else { -roller_radius }
}

// The directions that the cloth passes through while it's touching this point's roller.
fn headings_round(path: [Point], index: Int) -> List<F64> {
  claim result.size > 0

  if index == 0 { return [bearing(path, 0) + lean(path, 0)] }
  arriving = bearing(path, index - 1) + lean(path, index - 1)
  if index == path.size - 1 { return [arriving] }

  sweep = turn_at(path, index) + lean(path, index) - lean(path, index - 1)

  // A roller that's nearly in line with its neighbors is only brushed.
  if sweep * signed_radius(path, index) <= 0.0 { return [arriving + sweep / 2.0] }

  pieces = (sweep.abs() / arc_step).ceil().to_int_clamped(1)
  List.filled_by(pieces + 1, piece => arriving + sweep * F64(piece) / F64(pieces))
}

// The direction of a span, from axle to axle.
fn bearing(path: [Point], span: Int) -> F64 {
  F64(path[span + 1].y - path[span].y).atan2(F64(path[span + 1].x - path[span].x))
}

// How far cloth leans from its span's bearing, to get from over one roller to under the next.
fn lean(path: [Point], span: Int) -> F64 {
  offset = signed_radius(path, span) - signed_radius(path, span + 1)
  (offset / path[span].distance_to(path[span + 1])).clamp(-1.0, 1.0).asin()
}

fn turn_at(path: [Point], index: Int) -> F64 {
  (bearing(path, index) - bearing(path, index - 1) + pi).floor_mod(tau) - pi
}
