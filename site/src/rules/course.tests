import ./geometry { Rect }
import ./samples { one_dip, overhang, path_through, sample_house }

test "a course is measured along the cloth" {
  course = Course(sample_house(), path_through(sample_house(), one_dip()))
  expect course.stretches.map(stretch => stretch.medium) == [:air, :vat(0), :air, :rinse, :air]
  expect course.dip_count() == 1

  // 140 along, 15 round the roller and 242 down to the surface.
  expect course.stretches[0].length() == 395

  // 69 down, 15 round, 160 along, 15 round and 69 up.
  expect course.stretches[1].length() == 330
  expect course.stretches.sum(stretch => stretch.length()) == course.length()
}

test "the stations touch every roller, in the threaded order" {
  path = path_through(sample_house(), each(one_dip(), overhang()))
  var touched = List<Point>()
  for station in Course(sample_house(), path).stations {
    for point in path {
      is_touching = station.at.distance_to(Spot.of(point)) < 11.0
      if is_touching and touched.last() != point { touched.push(point) }
    }
  }

  expect touched == path
}

test "only cloth in front of a window is in the breeze" {
  house = House { ..sample_house(), windows: [Rect(500, 50, 599, 150)] }
  breezy =
    Course(house, path_through(house, one_dip())).stations.filter(station => station.is_breezy)
  expect breezy.size == 20 and breezy.all(station => station.span == 4)
}

expect Course(sample_house(), [Point(60, 100)]).length() == 0
