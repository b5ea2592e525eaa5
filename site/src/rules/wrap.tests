import ./orders { Order }
import ./samples { random_path }

test "cloth goes round the outside of a roller, whichever way it turns" {
  end_y = each(0, 200)
  bends = wrap([Point(0, 100), Point(100, 100), Point(100, end_y)])
  touching = bends[1..bends.size - 1]
  expect touching.all(bend => bend.at.distance_to(Spot { x: 100.0, y: 100.0 }).is_near(10.0, 0.001))
  middle = touching[touching.size / 2].at
  expect middle.x > 100.0 and (middle.y > 100.0) == (end_y == 0)
}

test "a right angle adds a quarter of the roller's girth" {
  bends = wrap([Point(0, 100), Point(100, 100), Point(100, 200)])
  var length = 0.0
  for i in 1..bends.size { length += bends[i - 1].at.distance_to(bends[i].at) }
  expect length.is_near(215.7, 0.1)
}

expect wrap([Point(5, 5)]).is_empty()

test "taut cloth has no kinks, and doesn't cut through a roller" (order: Order, seed: u32) {
  set_time_limit(120s)
  path = random_path(order, seed)
  line = wrap(path).map(bend => bend.at)
  for index in 2..line.size {
    (a, b, c) = (line[index - 2], line[index - 1], line[index])
    onward = (b.x - a.x) * (c.x - b.x) + (b.y - a.y) * (c.y - b.y)
    expect onward > 0.0
    expect path.all(axle => b.toward(c, 0.5).distance_to(Spot.of(axle)) > 9.5)
  }
}
