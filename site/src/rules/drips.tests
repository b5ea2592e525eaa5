import ./geometry { Point, Rect }
import ./mill { Mill }
import ./orders { Order }
import ./samples { one_dip, overhang, path_through, random_path, sample_house }
import ./wrap { Bend, wrap }

// The span that each drip falls from, and the one that it falls on.
fn hits(house: House, speed: Speed) -> List<(Int, Int)> {
  course = Course(house, path_through(house, overhang()))
  find_drips(house, course, speed).filter_map(drip => {
    some((Int(course.stations[drip.from].span), Int(course.stations[try drip.onto].span)))
  })
}

test "wet cloth drips on the spans below it" {
  // Span 3 leans out under the start of span 4, and span 1 runs under the rest.
  expect hits(sample_house(), 35) == [(4, 3), (4, 1), (4, 1), (4, 1)]
}

test "slow cloth stops dripping nearer to the vat" { expect hits(sample_house(), 15) == [(4, 3)] }

test "only the first span that a drop meets is stained" {
  from_top = hits(sample_house(), 55).filter(hit => hit.0 == 5)
  expect not from_top.is_empty() and from_top.all(hit => hit.1 == 4)
}

test "a timber shelters the cloth under it" {
  expect hits(House { ..sample_house(), timbers: [Rect(150, 245, 385, 255)] }, 35) == [(4, 3)]
}

test "drops that miss the cloth fall straight into the vat, or to the floor" {
  course = Course(sample_house(), path_through(sample_house(), one_dip()))
  drips = find_drips(sample_house(), course, 40)
  expect drips.all(drip => drip.onto is none and drip.lands_at.x == course.stations[drip.from].at.x)
  expect drips.first()?.lands_at.y == 342.0 and drips.last()?.lands_at.y == 452.0
}

test "a span that's nearly upright doesn't stain itself at its own roller" {
  // The cloth leaves roller 3 at x = 530, and meets the far side of roller 4 at x = 520.
  rollers = [Point(220, 410), Point(400, 200), Point(520, 200), Point(530, 320)]
  course = Course(sample_house(), path_through(sample_house(), rollers))
  drips = find_drips(sample_house(), course, 60)
  expect drips.size > 5 and drips.all(drip => drip.onto is none)
}

test "cloth that has had its final rinse stops a drop, but isn't stained by it" {
  house = Order.azure.house()
  rollers = [Point(400, 260), Point(650, 410), Point(700, 220), Point(840, 200)]
  drip = find_drips(house, Course(house, path_through(house, rollers)), 50)[5]

  // That's on the span that rises to the bolt, above the water at 392.
  expect drip.lands_at.rounded() == Point(829, 369) and drip.onto is none
  check_falls(house, path_through(house, rollers), 50)
}

test "an early dip in the trough doesn't shelter the cloth from later drops" {
  // The cloth goes through a wide trough, on to the vat, and back over the span between the two.
  house = House { ..sample_house(), feed: Point(590, 290), trough: Rect(500, 380, 860, 452) }
  rollers = [
    Point(560, 420), Point(500, 290), Point(380, 290), Point(330, 410), Point(280, 200),
    Point(620, 200),
  ]
  path = path_through(house, rollers)
  is_tied = each(true, false)
  course = Course(house, if is_tied { path[..] } else { path[..=rollers.size] })
  stained = find_drips(house, course, 60).filter_map(drip => drip.onto)
  expect course.stretches[1].medium == :rinse
  expect Set.of(stained.map(onto => Int(course.stations[onto].span))).has(2)
}

// The heights at which the cloth passes under a spot.
fn cloth_under(course: Course, spot: Spot) -> List<F64> {
  var heights = List<F64>()
  for index in 1..course.stations.size {
    (a, b) = (course.stations[index - 1].at, course.stations[index].at)
    share = (spot.x - a.x) / (b.x - a.x)
    height = a.y + share * (b.y - a.y)
    if 0.0 < share < 1.0 and height > spot.y { heights.push(height) }
  }

  heights
}

fn check_falls(house: House, path: [Point], speed: Speed) {
  course = Course(house, path)
  stops = house.solids() + (house.vats.map(vat => vat.tub) + [house.trough]).map(liquid_in)
  for drip in find_drips(house, course, speed) {
    source = course.stations[drip.from].at
    last_wet = course.stations[..=drip.from].find_last_where(it => it.medium != :air)
      else panic("dry cloth drips")
    expect course.stations[last_wet].medium is :vat(_) and 5 * (drip.from - last_wet) <= 10 * speed
    expect drip.lands_at.x.is_near(source.x, 0.001) and source.y < drip.lands_at.y <= 452.0

    heights = cloth_under(course, source)
    expect heights.all(height => height > drip.lands_at.y - 0.001)
    tops = stops.filter(it => F64(it.left) <= source.x <= F64(it.right)).map(it => F64(it.top))
    expect not tops.any(top => source.y < top < drip.lands_at.y)

    if drip.onto is some(onto) {
      expect course.stations[onto].at.distance_to(drip.lands_at) < 7.5
    } else if heights.any(height => height < drip.lands_at.y + 0.001) {
      rinsed = course.stations[course.stretches[course.stretches.size - 1].start..]
      expect rinsed.any(station => station.at.distance_to(drip.lands_at) < 7.5)
    } else {
      expect drip.lands_at.y == 452.0 or tops.any(top => top == drip.lands_at.y)
    }
  }
}

test "in any room, drops fall from wet cloth to the first thing below" (
  order: Order,
  seed: u32,
  speed: Speed,
) {
  set_time_limit(120s)
  check_falls(order.house(), random_path(order, seed), speed)
}

test "in any room, cloth drips every 45 cm for ten seconds after each dip" (
  order: Order,
  seed: u32,
  speed: Speed,
) {
  set_time_limit(120s)
  course = Course(order.house(), random_path(order, seed))
  drips = find_drips(order.house(), course, speed)
  var since_dip: Int? = none
  for index, station in course.stations {
    if station.medium != :air {
      since_dip = if station.medium == :rinse { none } else { some(0) }
      continue
    }

    carried = since_dip else continue
    since_dip = carried + 5
    is_due = 0 < carried < 10 * speed and carried % 45 == 0
    is_dripping = drips.any(drip => drip.from == index)

    // On or over one of its own span's rollers, the wet may just run down the cloth.
    axles = course.path[station.span..=station.span + 1]
    may_trickle = axles.any(axle => (F64(axle.x) - station.at.x).abs() < 11.0)
    expect is_dripping == is_due or (is_due and may_trickle)
  }
}

// The taut cloth, a centimeter at a time. From here on, the model knows nothing of stations.
fn centimeters_of(path: [Point]) -> List<Bend> {
  bends = wrap(path)
  var cloth = List<Bend>(), walked = 0.0
  for index in 1..bends.size {
    (from, to) = (bends[index - 1], bends[index].at)
    length = from.at.distance_to(to)
    while F64(cloth.size) < walked + length {
      cloth.push(Bend { ..from, at: from.at.toward(to, (F64(cloth.size) - walked) / length) })
    }

    walked += length
  }

  cloth
}

// The centimeter that's straight under another, unless wood or a liquid comes first.
fn centimeter_under(cloth: [Bend], stops: [Rect], above: Int) -> Int? {
  spot = cloth[above].at
  var under: Int? = none, depth = 452.0
  for stop in stops {
    if F64(stop.left) <= spot.x <= F64(stop.right) and F64(stop.top) >= spot.y {
      depth = min(depth, F64(stop.top))
    }
  }

  for index in 1..cloth.size {
    (a, b) = (cloth[index - 1].at, cloth[index].at)
    if (a.x < spot.x) != (b.x < spot.x) and (index - above).abs() > 1 and spot.y < b.y < depth {
      under = index
      depth = b.y
    }
  }

  under
}

// For each centimeter, the span that its drops would stain, if it's wet and there is one. The mill
// places things to a patch, so a drop has to land a patch clear of whatever would excuse it.
fn spans_at_risk(house: House, path: [Point], cloth: [Bend], speed: Speed) -> List<Size?> {
  stops = house.solids() + (house.vats.map(vat => vat.tub) + [house.trough]).map(liquid_in)
  media = cloth.map(it => house.medium_at(it.at.rounded()))
  rinsed = media.find_last_where(it => it == :rinse) else panic("the cloth isn't tied on")
  List.filled_by(cloth.size, index => {
    dipped = try media[..=index].find_last_where(it => it != :air)
    is_wet = media[dipped] != :rinse and 0 < index - dipped <= 10 * speed
    (at, span) = (cloth[index].at, cloth[index].span)
    if not is_wet or at.distance_to(Spot.of(path[span])) < 10.001 { return none }

    under = try centimeter_under(cloth, stops, index)
    hit = cloth[under]
    is_at_axle = hit.at.distance_to(Spot.of(path[hit.span])) < 11.2
    runs_down = hit.span == span or (hit.span == span + 1 and is_at_axle)
    is_wound = (hit.span == 0 and is_at_axle) or (under - index).abs() > 4000 - 25
    washes_off = under > rinsed or media[under..=min(under + 12, rinsed)].has(:rinse)
    if runs_down or is_wound or washes_off { none } else { some(hit.span) }
  })
}

// Each unbroken 20 cm that's at risk has stained the bolt, whether it's over one span or several.
fn check_overhangs(house: House, path: [Point], speed: Speed) {
  var mill = Mill(house, path, speed)
  mill.run_to_end()
  stations = mill.course.stations
  stains = mill.patches.flat_map(patch => patch.stains.filter(stain => stain.dye.blue > 0))
  culprits = stains.map(stain => mill.drips[stain.drip])

  cloth = centimeters_of(path)
  risks = spans_at_risk(house, path, cloth, speed)
  for runs in [risks.chunks_by(risk => risk), risks.chunks_by(risk => risk is none)] {
    var end = 0
    for run in runs {
      end += run.size
      if run[0] is none or run.size < 20 { continue }
      expect culprits.any(drip => {
        run.has(drip.onto.map(onto => stations[onto].span))
          and cloth[end - run.size..end].any(it => it.at.distance_to(stations[drip.from].at) < 5.0)
      })
    }
  }
}

test "in any room, every 20 cm of wet cloth that hangs over a span stains it" (
  order: Order,
  seed: u32,
  speed: Speed,
) {
  set_time_limit(120s)
  check_overhangs(order.house(), random_path(order, seed), speed)
}
