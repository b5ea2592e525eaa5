type Small = Int where 0 <= it <= 4

fn line(x1: X, y1: Y, x2: X, y2: Y) -> Segment {
  Segment { from: Point(x1, y1), to: Point(x2, y2) }
}

// Tries every pair of fractions that a meeting on so small a grid could need.
fn share_a_point(a: Segment, b: Segment) -> Bool {
  for whole in 17..=32 {
    for s in 0..=whole {
      for t in 0..=whole {
        same_x = a.from.x * (whole - s) + a.to.x * s == b.from.x * (whole - t) + b.to.x * t
        same_y = a.from.y * (whole - s) + a.to.y * s == b.from.y * (whole - t) + b.to.y * t
        if same_x and same_y { return true }
      }
    }
  }

  false
}

test "lines meet just when they share a point" (
  p: (Small, Small, Small, Small),
  q: (Small, Small, Small, Small),
) {
  (a, b) = (line(p.0, p.1, p.2, p.3), line(q.0, q.1, q.2, q.3))
  expect a.meets(b) == share_a_point(a, b)
}

test "touching and overlapping count as meeting, but being in line doesn't" {
  expect line(0, 0, 10, 0).meets(line(5, 0, 5, 9))
  expect line(0, 0, 10, 0).meets(line(8, 0, 20, 0))
  expect not line(0, 0, 10, 0).meets(line(11, 0, 20, 0))
}

test "a line folds back only by returning along itself" {
  expect line(0, 0, 10, 0).folds_back(Point(4, 0))
  expect line(0, 0, 10, 0).folds_back(Point(10, 0))
  expect not line(0, 0, 10, 0).folds_back(Point(4, 1))
  expect not line(0, 0, 10, 0).folds_back(Point(14, 0))
}

test "distance is to the nearest part of a line" {
  expect line(0, 0, 10, 0).distance_to(Point(4, 7)) == 7.0
  expect line(0, 0, 10, 0).distance_to(Point(13, 4)) == 5.0
}

test "a line enters a rectangle by ending in it or by cutting a corner" {
  rect = Rect(10, 10, 30, 30)
  expect line(0, 20, 12, 20).enters(rect)
  expect line(0, 22, 22, 0).enters(rect)
  expect not line(0, 19, 19, 0).enters(rect)
}
