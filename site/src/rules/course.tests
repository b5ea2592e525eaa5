import ./geometry { Rect }
import ./orders { Order }
import ./samples { one_dip, overhang, path_through, random_path, sample_house }
import ./threading { span }

test "a course is measured along the cloth" {
  course = Course(sample_house(), path_through(sample_house(), one_dip()))
  expect course.stretches.map(stretch => stretch.medium) == [:air, :vat(0), :air, :rinse, :air]
  expect course.dip_count() == 1

  // 140 along, 15 round the roller and 242 down to the surface.
  expect course.stretches[0].length() == 395

  // 69 down, 15 round, 160 along, 15 round and 69 up.
  expect course.stretches[1].length() == 330
  expect course.stretches.sum(stretch => stretch.length()) == course.length()
}

fn rollers_touched(course: Course) -> List<Point> {
  var touched = List<Point>()
  for station in course.stations {
    for point in course.path {
      is_touching = station.at.distance_to(Spot.of(point)) < 11.0
      if is_touching and touched.last() != point { touched.push(point) }
    }
  }

  touched
}

test "the stations touch every roller, in the threaded order" {
  path = path_through(sample_house(), each(one_dip(), overhang()))
  expect rollers_touched(Course(sample_house(), path)) == path
}

test "a roller is touched whether it's in line, nearly so, or at the tip of a hairpin" {
  last = each(Point(500, 100), Point(500, 101), Point(500, 99), Point(90, 130), Point(90, 70))
  path: List<Point> = [Point(60, 100), Point(300, 100), last]
  expect rollers_touched(Course(sample_house(), path)) == path
}

test "in any room, any cloth that can run follows its path" (order: Order, seed: u32) {
  set_time_limit(120s)
  path = random_path(order, seed)
  course = Course(order.house(), path)
  expect rollers_touched(course) == path
  expect Set.of(course.stations.map(station => station.span)).size == path.size - 1
  for index, station in course.stations {
    // It's no further from its own span than a roller's rim is, and the cloth has no gaps.
    expect span(path, station.span).distance_to(station.at.rounded()) < 11.0
    expect index == 0 or station.at.distance_to(course.stations[index - 1].at) < 7.5
  }
}

// Walks the taut line in steps of about a millimeter, and says how far it goes in each medium.
fn paced_out(house: House, path: [Point]) -> List<(Medium, F64)> {
  var lengths = List<(Medium, F64)>()
  line = wrap(path).map(bend => bend.at)
  for index in 1..line.size {
    length = line[index - 1].distance_to(line[index])
    paces = (length * 10.0).to_int_clamped(1)
    for pace in 0..paces {
      spot = line[index - 1].toward(line[index], F64(pace) / F64(paces))
      medium = house.medium_at(spot.rounded())
      if lengths.last()?.0 != medium { lengths.push((medium, 0.0)) }
      lengths[lengths.size - 1].1 += length / F64(paces)
    }
  }

  lengths
}

test "every dip and airing is measured to within 5 cm" (order: Order, seed: u32) {
  set_time_limit(120s)
  path = random_path(order, seed)
  (stretches, paced) = (Course(order.house(), path).stretches, paced_out(order.house(), path))
  expect stretches.map(stretch => stretch.medium) == paced.map(pair => pair.0)
  for index, stretch in stretches { expect F64(stretch.length()).is_near(paced[index].1, 5.0) }
}

test "only cloth in front of a window is in the breeze" {
  house = House { ..sample_house(), windows: [Rect(500, 50, 599, 150)] }
  breezy =
    Course(house, path_through(house, one_dip())).stations.filter(station => station.is_breezy)
  expect breezy.size == 20 and breezy.all(station => station.span == 4)
}

expect Course(sample_house(), [Point(60, 100)]).length() == 0
