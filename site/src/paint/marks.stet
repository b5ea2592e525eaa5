// What's drawn over the dye house to help with threading it.
import browser
import ../rules/editor { Editor, hanging_place }
import ../rules/geometry { Point }
import ../rules/house { floor_level, stave_thickness }
import ../rules/snags { Snag }
import ../rules/threading { Change, Crossing, Threading }
import ../rules/wrap { Spot, wrap }
import ./pen { Pen, block, dashed_line, disc, line, numeral, ring, tag }
import ./ribbon { cloth_width, line_of, paint_plain_cloth }

pub const warning = "#d2321e"
pub const ink = "#1c2f66"
pub const ivory = "#fffaf0"

pub fn paint_snags(pen: Pen, path: [Point], snags: [Snag]) {
  bends = wrap(path)
  for snag in snags {
    first = bends.find_where(bend => bend.span == snag.span) else continue
    last = bends.find_where(bend => bend.span > snag.span) else (bends.size - 1)
    line(pen, bends[first..=last].map(bend => bend.at), 4.0, warning)
    match snag.on {
      :woodwork(solid) => block(pen, solid, "{warning}70")
      :roller(point) => ring(pen, Spot.of(point), 18.0, 2.5, warning)
    }
  }
}

pub fn paint_crossing(pen: Pen, crossing: Crossing) {
  for span in [crossing.first, crossing.second] {
    dashed_line(pen, [Spot.of(span.from), Spot.of(span.to)], 3.0, warning)
  }
}

pub fn paint_selection(pen: Pen, roller: Point) {
  ring(pen, Spot.of(roller), 18.0, 4.0, ivory)
  ring(pen, Spot.of(roller), 18.0, 2.0, ink)
}

// The end of the cloth dangles from the last roller, and the rinse beckons.
pub fn paint_loose_end(pen: Pen, threading: Threading, seconds: F64) {
  from = line_of(threading.path()).last() else Spot.of(threading.feed).shifted(22, 0)
  sag = (F64(floor_level - stave_thickness) - cloth_width - from.y).clamp(0.0, 40.0)
  dangling = List.filled_by(9, link => {
    share = F64(link) / 8.0
    from.shifted(4.0 * share * (seconds * 2.0 - share * 3.0).sin(), sag * share)
  })

  paint_plain_cloth(pen, dangling, cloth_width)

  tie_point = Spot.of(threading.finish[0])
  ring(pen, tie_point, 15.0 + 1.5 * (seconds * 4.0).sin(), 2.0, ink)
  tag(pen, "Tie on here", tie_point.shifted(0, -31), ivory, ink)
}

// Shows what pressing at the pointer would do, including whether it would be refused.
pub fn paint_preview(pen: Pen, editor: Editor, pointer: Point, reach: F64) {
  threading = editor.threading
  has_spare = editor.spare_rollers() > 0
  match editor.target_at(pointer, reach) {
    :roller(index) => ring(pen, Spot.of(threading.rollers[index]), 18.0, 2.0, "{ivory}c0")
    :cloth(_) if has_spare => paint_ghost_roller(pen, pointer, "+")
    :wall if has_spare and not threading.is_tied => {
      place = hanging_place(pointer.x, pointer.y)
      paint_next_span(pen, threading, :insert(threading.rollers.size, place), place)
      paint_ghost_roller(pen, place, "{threading.rollers.size + 1}")
    }
    :tie_point if not threading.is_tied =>
      paint_next_span(pen, threading, :tie, threading.finish[0])
    else => {}
  }
}

fn paint_next_span(pen: Pen, take threading: Threading, change: Change, to: Point) {
  ends = [Spot.of(threading.last_point()), Spot.of(to)]
  var color = ivory
  _ = threading.apply(change) catch _ { color = warning }
  dashed_line(pen, ends, 3.0, color)
}

fn paint_ghost_roller(pen: Pen, at: Point, text: Str) {
  disc(pen, Spot.of(at), 10.0, "{ivory}d0")
  ring(pen, Spot.of(at), 10.0, 1.2, ink)
  numeral(pen, text, Spot.of(at), 11.0, ink, ivory)
}

// Chalk marks on the wall of the first room, for a new player to follow.
pub fn paint_chalk_guide(pen: Pen, threading: Threading) {
  marks: List<Point> = [Point(200, 240), Point(300, 415), Point(450, 80)]
  path = [threading.feed] + marks + [threading.finish[0]]
  dashed_line(pen, path.map(Spot.of), 1.6, "{ivory}c0")
  for index, mark in marks { paint_ghost_roller(pen, mark, "{index + 1}") }
}
