// Points and straight lines, in whole centimeters so that "do these meet?" has an exact answer.
// As on a canvas, x runs to the right and y runs down.
import json { Json }

pub const house_width = 900
pub const house_height = 480

pub type X = Int where 0 <= it <= house_width
pub type Y = Int where 0 <= it <= house_height

pub data Point is Json { x: X, y: Y }
pub data Segment { from: Point, to: Point }
pub data Rect { left: X, top: Y, right: X, bottom: Y }

pub fn Point.new(x: X, y: Y) -> Point { Point { x, y } }

pub fn Point.distance_to(self, other: Point) -> F64 { F64(other.x - @x).hypot(F64(other.y - @y)) }

// Positive if the point is on the right of someone who travels along the segment, negative if it's
// on their left, and zero if it's in line.
pub fn Segment.side_of(self, point: Point) -> Int {
  (@to.x - @from.x) * (point.y - @from.y) - (@to.y - @from.y) * (point.x - @from.x)
}

fn Segment.has_to_one_side(self, other: Segment) -> Bool {
  (first, second) = (@side_of(other.from), @side_of(other.to))
  (first > 0 and second > 0) or (first < 0 and second < 0)
}

fn Segment.bounds(self) -> Rect {
  Rect(min(@from.x, @to.x), min(@from.y, @to.y), max(@from.x, @to.x), max(@from.y, @to.y))
}

// Whether the two have any point in common, so touching counts.
pub fn Segment.meets(self, other: Segment) -> Bool {
  if @has_to_one_side(other) or other.has_to_one_side(self) { return false }
  @bounds().overlaps(other.bounds())
}

// Whether going on to `next` would run back along this segment, or either would have no length.
pub fn Segment.folds_back(self, next: Point) -> Bool {
  onward = (@to.x - @from.x) * (next.x - @to.x) + (@to.y - @from.y) * (next.y - @to.y)
  @side_of(next) == 0 and onward <= 0
}

pub fn Segment.distance_to(self, point: Point) -> F64 {
  if @from == @to { return @from.distance_to(point) }
  (run, fall) = (F64(@to.x - @from.x), F64(@to.y - @from.y))
  (x, y) = (F64(point.x - @from.x), F64(point.y - @from.y))
  share = ((x * run + y * fall) / (run * run + fall * fall)).clamp(0.0, 1.0)
  (x - share * run).hypot(y - share * fall)
}

pub fn Segment.enters(self, rect: Rect) -> Bool {
  falling = Segment { from: Point(rect.left, rect.top), to: Point(rect.right, rect.bottom) }
  rising = Segment { from: Point(rect.left, rect.bottom), to: Point(rect.right, rect.top) }

  // A line can't pass through a rectangle without meeting one of its diagonals.
  rect.has(@from) or rect.has(@to) or @meets(falling) or @meets(rising)
}

pub fn Rect.new(left: X, top: Y, right: X, bottom: Y) -> Rect { Rect { left, top, right, bottom } }

pub fn Rect.width(self) -> Int { @right - @left }
pub fn Rect.height(self) -> Int { @bottom - @top }

pub fn Rect.has(self, point: Point) -> Bool {
  @left <= point.x <= @right and @top <= point.y <= @bottom
}

fn Rect.overlaps(self, other: Rect) -> Bool {
  @left <= other.right and other.left <= @right and @top <= other.bottom and other.top <= @bottom
}

// Whether the point that's `s / whole` of the way along `a` is the one that's `t / whole` of the
// way along `b`. This is what it means for two lines to cross, without any of the code above.
pub spec fn coincide(a: Segment, s: Int, b: Segment, t: Int, whole: Int) -> Bool {
  whole > 0
    and 0 <= s <= whole
    and 0 <= t <= whole
    and a.from.x * (whole - s) + a.to.x * s == b.from.x * (whole - t) + b.to.x * t
    and a.from.y * (whole - s) + a.to.y * s == b.from.y * (whole - t) + b.to.y * t
}

pub proof fn no_meeting_is_missed(a: Segment, s: Int, b: Segment, t: Int, whole: Int) {
  require coincide(a, s, b, t, whole)
  claim a.meets(b)

  // The shared point is in line with a, so b's ends can't both be on one side of a.
  prove a.side_of(b.from) * (whole - t) + a.side_of(b.to) * t == 0

  // The same holds the other way round.
  prove b.side_of(a.from) * (whole - s) + b.side_of(a.to) * s == 0

  ranges_overlap(a.side_of(b.from), a.side_of(b.to), t, 0, 0, s, whole)
  ranges_overlap(b.side_of(a.from), b.side_of(a.to), s, 0, 0, t, whole)

  // It's also within both segments' bounds.
  ranges_overlap(a.from.x, a.to.x, s, b.from.x, b.to.x, t, whole)
  ranges_overlap(a.from.y, a.to.y, s, b.from.y, b.to.y, t, whole)
}

// If two segments that are joined end to start share any other point, the second folds back.
pub proof fn no_fold_is_missed(a: Segment, s: Int, b: Segment, t: Int, whole: Int) {
  require a.to == b.from and coincide(a, s, b, t, whole) and (s < whole or t > 0)
  claim a.folds_back(b.to)

  opposed(a.to.x - a.from.x, a.to.y - a.from.y, whole - s, b.to.x - b.from.x, b.to.y - b.from.y, t)
}

// If m steps of (x, y) are undone by n steps of (u, v), those two are in line and opposed.
proof fn opposed(x: Int, y: Int, m: Int, u: Int, v: Int, n: Int) {
  require m >= 0 and n >= 0 and m + n > 0 and x * m + u * n == 0 and y * m + v * n == 0
  claim x * v - y * u == 0 and x * u + y * v <= 0
}

// If some blend of a and b equals a blend of c and d, then those two ranges overlap.
proof fn ranges_overlap(a: Int, b: Int, s: Int, c: Int, d: Int, t: Int, whole: Int) {
  require whole > 0 and 0 <= s <= whole and 0 <= t <= whole
  require a * (whole - s) + b * s == c * (whole - t) + d * t
  claim min(a, b) <= max(c, d) and min(c, d) <= max(a, b)
}
