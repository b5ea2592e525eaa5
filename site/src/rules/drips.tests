import ./geometry { Point, Rect }
import ./orders { Order }
import ./samples {
  finished_along, one_dip, over_the_rinse, overhang, path_through, random_path, sample_house,
}
import ./wrap { Bend, wrap }

// The span that each drip falls from, and the one that it falls on.
fn hits(house: House, speed: Speed) -> List<(Int, Int)> {
  course = Course(house, path_through(house, overhang()))
  find_drips(house, course, speed).filter_map(drip => {
    some((Int(course.stations[drip.from].span), Int(course.stations[try drip.onto].span)))
  })
}

test "wet cloth drips on the spans below it" {
  // Span 3 leans out under the start of span 4, and span 1 runs under most of the rest. Span 2
  // is between two regular drips, so it gets one of its own.
  expect hits(sample_house(), 35) == [(4, 3), (4, 1), (4, 1), (4, 1), (4, 2)]
}

test "slow cloth stops dripping nearer to the vat" { expect hits(sample_house(), 15) == [(4, 3)] }

test "only the first span that a drop meets is stained" {
  from_top = hits(sample_house(), 55).filter(hit => hit.0 == 5)
  expect not from_top.is_empty() and from_top.all(hit => hit.1 == 4)
}

test "a timber shelters the cloth under it" {
  expect hits(House { ..sample_house(), timbers: [Rect(150, 245, 385, 255)] }, 35) == [(4, 3)]
}

test "drops that miss the cloth fall straight into the vat, or to the floor" {
  course = Course(sample_house(), path_through(sample_house(), one_dip()))
  drips = find_drips(sample_house(), course, 40)
  expect drips.all(drip => drip.onto is none and drip.lands_at.x == course.stations[drip.from].at.x)
  expect drips.first()?.lands_at.y == 342.0 and drips.last()?.lands_at.y == 452.0
}

test "a span that's nearly upright doesn't stain itself at its own roller" {
  // The cloth leaves roller 3 at x = 530, and meets the far side of roller 4 at x = 520.
  rollers = [Point(220, 410), Point(400, 200), Point(520, 200), Point(530, 320)]
  course = Course(sample_house(), path_through(sample_house(), rollers))
  drips = find_drips(sample_house(), course, 60)
  expect drips.size > 5 and drips.all(drip => drip.onto is none)
}

test "cloth that has had its final rinse stops a drop, but isn't stained by it" {
  house = Order.azure.house()
  path = path_through(house, over_the_rinse)
  drip = find_drips(house, Course(house, path), 50)[5]

  // That's on the span that rises to the bolt, above the water at 392.
  expect drip.lands_at.rounded() == Point(829, 369) and drip.onto is none
  check_falls(house, path, 50)
}

test "an early dip in the trough doesn't shelter the cloth from later drops" {
  // The cloth goes through a wide trough, on to the vat, and back over the span between the two.
  house = House { ..sample_house(), feed: Point(590, 290), trough: Rect(500, 380, 860, 452) }
  rollers = [
    Point(560, 420), Point(500, 290), Point(380, 290), Point(330, 410), Point(280, 200),
    Point(620, 200),
  ]
  path = path_through(house, rollers)
  is_tied = each(true, false)
  course = Course(house, if is_tied { path[..] } else { path[..=rollers.size] })
  stained = find_drips(house, course, 60).filter_map(drip => drip.onto)
  expect course.stretches[1].medium == :rinse
  expect Set.of(stained.map(onto => Int(course.stations[onto].span))).has(2)
}

// The heights at which the cloth passes under a spot.
fn cloth_under(course: Course, spot: Spot) -> List<F64> {
  var heights = List<F64>()
  for index in 1..course.stations.size {
    (a, b) = (course.stations[index - 1].at, course.stations[index].at)
    share = (spot.x - a.x) / (b.x - a.x)
    height = a.y + share * (b.y - a.y)
    if 0.0 < share < 1.0 and height > spot.y { heights.push(height) }
  }

  heights
}

fn check_falls(house: House, path: [Point], speed: Speed) {
  course = Course(house, path)
  stops = house.solids() + (house.vats.map(vat => vat.tub) + [house.trough]).map(liquid_in)
  for drip in find_drips(house, course, speed) {
    source = course.stations[drip.from].at
    last_wet = course.stations[..=drip.from].find_last_where(it => it.medium != :air)
      else panic("dry cloth drips")
    expect course.stations[last_wet].medium is :vat(_) and 5 * (drip.from - last_wet) <= 10 * speed
    expect drip.lands_at.x.is_near(source.x, 0.001) and source.y < drip.lands_at.y <= 452.0

    heights = cloth_under(course, source)
    expect heights.all(height => height > drip.lands_at.y - 0.001)
    tops = stops.filter(it => F64(it.left) <= source.x <= F64(it.right)).map(it => F64(it.top))
    expect not tops.any(top => source.y < top < drip.lands_at.y)

    if drip.onto is some(onto) {
      expect course.stations[onto].at.distance_to(drip.lands_at) < 7.5
    } else if drip.lands_at.y != 452.0 and not tops.any(top => top == drip.lands_at.y) {
      expect heights.any(height => height < drip.lands_at.y + 0.001)
      rinsed = course.stations[course.stretches[course.stretches.size - 1].start..]
      expect rinsed.any(station => station.at.distance_to(drip.lands_at) < 7.5)
    }
  }
}

test "cloth that lies just at a vat's surface doesn't catch the drops" {
  house = Order.azure.house()
  rollers = [Point(184, 240), Point(364, 314), Point(608, 314), Point(559, 178), Point(787, 293)]
  check_falls(house, path_through(house, rollers), 33)
}

test "in any room, drops fall from wet cloth to the first thing below" (
  order: Order,
  seed: u32,
  speed: Speed,
) {
  set_time_limit(120s)
  check_falls(order.house(), random_path(order, seed), speed)
}

// Whether every station from one drip to the other would stain the same span.
fn share_an_overhang(obstacles: Obstacles, course: Course, a: Drip, b: Drip) -> Bool {
  for from in min(a.from, b.from)..=max(a.from, b.from) {
    fall = let_fall(obstacles, course, from)
    if spans_of(course, fall) != spans_of(course, a) or not leaves_blue(course, fall) {
      return false
    }
  }

  true
}

test "in any room, wet cloth drips every 45 cm, and otherwise just once from an overhang" (
  order: Order,
  seed: u32,
  speed: Speed,
) {
  set_time_limit(120s)
  course = Course(order.house(), random_path(order, seed))
  drips = find_drips(order.house(), course, speed)
  expect Set.of(drips.map(drip => drip.from)).size == drips.size
  obstacles = Obstacles(order.house(), course)
  lone_drips = drips.filter(a => drips.count(b => share_an_overhang(obstacles, course, a, b)) == 1)

  var since_dip: Int? = none
  for index, station in course.stations {
    if station.medium != :air {
      since_dip = if station.medium == :rinse { none } else { some(0) }
      continue
    }

    carried = since_dip else continue
    since_dip = carried + 5
    is_due = 0 < carried < 10 * speed and carried % 45 == 0
    is_dripping = drips.any(drip => drip.from == index)

    // On or over one of its own span's rollers, the wet may just run down the cloth.
    axles = course.path[station.span..=station.span + 1]
    may_trickle = axles.any(axle => (F64(axle.x) - station.at.x).abs() < 11.0)
    is_lone = lone_drips.any(drip => drip.from == index)
    expect is_dripping == is_due or (is_due and may_trickle) or is_lone
  }
}

// The taut cloth, a centimeter at a time. From here on, the model knows nothing of stations.
fn centimeters_of(path: [Point]) -> List<Bend> {
  bends = wrap(path)
  var cloth = List<Bend>(), walked = 0.0
  for index in 1..bends.size {
    (from, to) = (bends[index - 1], bends[index].at)
    length = from.at.distance_to(to)
    while F64(cloth.size) < walked + length {
      cloth.push(Bend { ..from, at: from.at.toward(to, (F64(cloth.size) - walked) / length) })
    }

    walked += length
  }

  cloth
}

// The centimeter that's straight under another, unless wood or a liquid comes first.
fn centimeter_under(cloth: [Bend], stops: [Rect], above: Int) -> Int? {
  spot = cloth[above].at
  var under: Int? = none, depth = 452.0
  for stop in stops {
    if F64(stop.left) <= spot.x <= F64(stop.right) and F64(stop.top) >= spot.y {
      depth = min(depth, F64(stop.top))
    }
  }

  for index in 1..cloth.size {
    (a, b) = (cloth[index - 1].at, cloth[index].at)
    if (a.x < spot.x) != (b.x < spot.x) and (index - above).abs() > 1 and spot.y < b.y < depth {
      under = index
      depth = b.y
    }
  }

  under
}

// Whether cloth is on this axle's roller, or within 5 cm of leaving or meeting it.
fn is_at(spot: Spot, axle: Point) -> Bool { spot.distance_to(Spot.of(axle)) < 11.2 }

// A centimeter of cloth, and if it's wet, the span that it hangs over. A drop that lands at a
// roller may be put down to the span on either side.
data Hanging {
  at: Spot,
  span: Size,
  over: Size? = none,
  would_stain: Bool = false,
  is_mid_span: Bool = false,
}

// The mill places things to a patch, so a drop has to land a patch clear of what would excuse it.
fn hang_out(house: House, path: [Point], speed: Speed) -> List<Hanging> {
  cloth = centimeters_of(path)
  stops = house.solids() + (house.vats.map(vat => vat.tub) + [house.trough]).map(liquid_in)
  media = cloth.map(it => house.medium_at(it.at.rounded()))
  rinsed = media.find_last_where(it => it == :rinse) else panic("the cloth isn't tied on")
  List.filled_by(cloth.size, index => {
    (at, span) = (cloth[index].at, cloth[index].span)
    dipped = media[..=index].find_last_where(it => it != :air) else return Hanging { at, span }
    is_wet = media[dipped] != :rinse and 0 < index - dipped <= 10 * speed
    if not is_wet or at.distance_to(Spot.of(path[span])) < 10.001 { return Hanging { at, span } }

    under = centimeter_under(cloth, stops, index) else return Hanging { at, span }
    hit = cloth[under]
    runs_down = hit.span == span or path[span..=span + 1].any(axle => is_at(hit.at, axle))
    is_wound = is_at(hit.at, path[0]) or (under - index).abs() > 4000 - 25
    washes_off = under > rinsed or media[under..=min(under + 12, rinsed)].has(:rinse)
    Hanging {
      at,
      span,
      over: hit.span,
      would_stain: not (runs_down or is_wound or washes_off),
      is_mid_span: not path.any(axle => is_at(hit.at, axle)),
    }
  })
}

fn has_20_cm(run: [Hanging], counts: fn(Hanging) -> Bool) -> Bool {
  run.chunks_by(counts).any(part => counts(part[0]) and part.size >= 20)
}

// Each unbroken 20 cm that would stain the bolt has done so, whether it's over one span or several.
fn check_overhangs(house: House, path: [Point], speed: Speed) {
  mill = finished_along(house, path, speed)
  stains = mill.patches.flat_map(patch => patch.stains.filter(stain => stain.dye.blue > 0))
  sources = stains.map(stain => mill.course.stations[mill.drips[stain.drip].from])

  cloth = hang_out(house, path, speed)
  over_one = cloth
    .chunks_by(it => it.over)
    .filter(run => has_20_cm(run, it => it.would_stain and it.is_mid_span))
  over_any =
    cloth.chunks_by(it => it.over is none).filter(run => has_20_cm(run, it => it.would_stain))
  for run in over_one + over_any {
    // Its drip may fall just past its edge, by less than the gap between two stations.
    expect run.any(
      it => sources.any(from => from.span == it.span and from.at.x.is_near(it.at.x, 7.5))
    )
  }
}

test "in any room, every 20 cm of wet cloth that hangs over a span stains it" (
  order: Order,
  seed: u32,
  speed: Speed,
) {
  set_time_limit(120s)
  check_overhangs(order.house(), random_path(order, seed), speed)
}
