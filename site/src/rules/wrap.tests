test "cloth goes round the outside of a roller, whichever way it turns" {
  end_y = each(0, 200)
  bends = wrap([Point(0, 100), Point(100, 100), Point(100, end_y)])
  touching = bends[1..bends.size - 1]
  expect touching.all(bend => bend.at.distance_to(Spot { x: 100.0, y: 100.0 }).is_near(10.0, 0.001))
  middle = touching[touching.size / 2].at
  expect middle.x > 100.0 and (middle.y > 100.0) == (end_y == 0)
}

test "a right angle adds a quarter of the roller's girth" {
  bends = wrap([Point(0, 100), Point(100, 100), Point(100, 200)])
  var length = 0.0
  for i in 1..bends.size { length += bends[i - 1].at.distance_to(bends[i].at) }
  expect length.is_near(215.7, 0.1)
}

expect wrap([Point(5, 5)]).is_empty()
