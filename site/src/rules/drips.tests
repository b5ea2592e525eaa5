import ./geometry { Point, Rect }
import ./samples { one_dip, overhang, path_through, sample_house }

// The span that each drip falls from, and the one that it falls on.
fn hits(house: House, speed: Speed) -> List<(Int, Int)> {
  course = Course(house, path_through(house, overhang()))
  find_drips(house, course, speed).filter_map(drip => {
    some((Int(course.stations[drip.from].span), Int(course.stations[try drip.onto].span)))
  })
}

test "wet cloth drips on the spans below it" {
  // Span 3 leans out under the start of span 4, and span 1 runs under the rest.
  expect hits(sample_house(), 35) == [(4, 3), (4, 1), (4, 1), (4, 1)]
}

test "slow cloth stops dripping nearer to the vat" { expect hits(sample_house(), 15) == [(4, 3)] }

test "only the first span that a drop meets is stained" {
  from_top = hits(sample_house(), 55).filter(hit => hit.0 == 5)
  expect not from_top.is_empty() and from_top.all(hit => hit.1 == 4)
}

test "a timber shelters the cloth under it" {
  expect hits(House { ..sample_house(), timbers: [Rect(150, 245, 385, 255)] }, 35) == [(4, 3)]
}

test "drops that miss the cloth fall straight into the vat, or to the floor" {
  course = Course(sample_house(), path_through(sample_house(), one_dip()))
  drips = find_drips(sample_house(), course, 40)
  expect drips.all(drip => drip.onto is none and drip.lands_at.x == course.stations[drip.from].at.x)
  expect drips.first()?.lands_at.y == 342.0 and drips.last()?.lands_at.y == 452.0
}

test "a span that's nearly upright doesn't stain itself at its own roller" {
  // The cloth leaves roller 3 at x = 530, and meets the far side of roller 4 at x = 520.
  rollers = [Point(220, 410), Point(400, 200), Point(520, 200), Point(530, 320)]
  course = Course(sample_house(), path_through(sample_house(), rollers))
  drips = find_drips(sample_house(), course, 60)
  expect drips.size > 5 and drips.all(drip => drip.onto is none)
}
