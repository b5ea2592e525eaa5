// Where wet cloth drips, and what each drip lands on.
import ./cloth { Speed, patch_count, patch_length }
import ./course { Course }
import ./geometry { Rect, house_width }
import ./house { House, floor_level, liquid_in }
import ./wrap { Spot, roller_radius }

// Cloth drips for this long after it leaves a vat, so faster winding carries the wet further.
pub const wet_seconds = 10

const stations_between_drips = 9
const lane_width = 10

// `from` and `onto` are stations, and `onto` is none if the drops stain no cloth.
pub data Drip { from: Size, onto: Size?, lands_at: Spot }

// How many patches pass under a drip while the cloth is still over it. If the two places are a
// whole cloth apart, only the leader does.
pub fn Drip.patches_beneath(self) -> Size {
  onto = @onto else return 0
  max(patch_count - (onto - @from).abs(), 0)
}

// Whatever this drip stains still has the final rinse ahead of it.
pub spec fn lands_before_rinse(drip: Drip, course: Course) -> Bool {
  if drip.onto is some(onto) and course.final_rinse() is some(rinse) { onto < rinse } else { true }
}

// Wet cloth drips at regular places, and also from every overhang that those miss.
pub fn find_drips(house: House, course: Course, speed: Speed) -> List<Drip> {
  claim every drip in result { lands_before_rinse(drip, course) }

  obstacles = Obstacles(house, course)
  var drips = List<Drip>(), staining = List<Drip>()
  for index in 1..course.stretches.size {
    if course.stretches[index - 1].medium is not :vat(_) { continue }
    airing = course.stretches[index]
    dry_from = min(airing.start + wet_seconds * speed / patch_length, airing.end)
    for from in airing.start..dry_from {
      drip = let_fall(obstacles, course, from)
      if is_on_roller(course, from) or is_trickle(course, drip) { continue }
      is_regular = from > airing.start and (from - airing.start) % stations_between_drips == 0
      if is_regular { drips.push(drip) }
      if leaves_blue(course, drip) { staining.push(drip) }
    }
  }

  for overhang in overhangs(course, staining) {
    if not overhang.any(drip => drips.has(drip)) { drips.push(overhang[overhang.size / 2]) }
  }

  drips
}

// An overhang is an unbroken run of one span's stations, which would all stain the same span.
fn overhangs(course: Course, staining: [Drip]) -> List<List<Drip>> {
  proved require every drip in staining { lands_before_rinse(drip, course) }
  claim every overhang in result {
    every drip in overhang { lands_before_rinse(drip, course) }
  }

  var found = List<List<Drip>>()
  for index, drip in staining {
    goes_on = index > 0
      and staining[index - 1].from + 1 == drip.from
      and spans_of(course, staining[index - 1]) == spans_of(course, drip)
    if goes_on { found[found.size - 1].push(drip) } else { found.push([drip]) }
  }

  found
}

fn spans_of(course: Course, drip: Drip) -> (Size, Size)? {
  (course.stations[drip.from].span, course.stations[try drip.onto].span)
}

// A drip can't stand for its overhang if it only wets the leader, or lands on the brink of a rinse.
fn leaves_blue(course: Course, drip: Drip) -> Bool {
  onto = drip.onto else return false
  drip.patches_beneath() > 0 and course.stations.get(onto + 1)?.medium != :rinse
}

fn is_on_roller(course: Course, index: Size) -> Bool {
  station = course.stations[index]
  station.at.distance_to(Spot.of(course.path[station.span])) < roller_radius + 1.0
}

// On a span so steep that it overhangs only its own roller, the wet just runs down the cloth.
fn is_trickle(course: Course, drip: Drip) -> Bool {
  onto = drip.onto else return false
  spans_on = course.stations[onto].span - course.stations[drip.from].span
  spans_on == 0 or (spans_on == 1 and is_on_roller(course, onto))
}

// What a drop can land on. Drips are found again at every move of a drag, so the room is cut into
// upright lanes, each with the stations that the cloth passes through it to reach.
data Obstacles { surfaces: List<Rect>, lanes: List<List<Size>> }

fn Obstacles.new(house: House, course: Course) -> Obstacles {
  liquids = house.vats.map(vat => liquid_in(vat.tub)) + [liquid_in(house.trough)]
  var lanes = List.filled(house_width / lane_width + 1, List<Size>())
  for index in 1..course.stations.size {
    (before, here) = (lane_of(course.stations[index - 1].at), lane_of(course.stations[index].at))
    for lane in min(before, here)..=max(before, here) { lanes[lane].push(index) }
  }

  Obstacles { surfaces: house.solids() + liquids, lanes }
}

fn lane_of(spot: Spot) -> Size { spot.rounded().x / lane_width }

// A drop falls straight down, and stops at the first thing that it meets.
fn let_fall(obstacles: Obstacles, course: Course, from: Size) -> Drip {
  claim lands_before_rinse(result, course)

  source = course.stations[from]
  x = source.at.x
  y = surface_below(obstacles.surfaces, source.at)
  var drip = Drip { from, onto: none, lands_at: Spot { x, y } }
  for index in obstacles.lanes[lane_of(source.at)] {
    (before, here) = (course.stations[index - 1], course.stations[index])
    if from <= index <= from + 1 or (before.at.x < x) == (here.at.x < x) { continue }
    under = before.at.toward(here.at, (x - before.at.x) / (here.at.x - before.at.x))
    if source.at.y < under.y < drip.lands_at.y {
      drip = Drip { from, onto: index, lands_at: under }
    }
  }

  // Cloth streams with water from the final rinse to the bolt, so there a drop is washed off.
  if drip.onto is some(onto) and course.final_rinse() is some(rinse) and onto >= rinse {
    drip.onto = none
  }

  drip
}

fn surface_below(surfaces: [Rect], spot: Spot) -> F64 {
  var level = F64(floor_level)
  for rect in surfaces {
    is_under = F64(rect.left) <= spot.x <= F64(rect.right) and F64(rect.top) >= spot.y
    if is_under { level = min(level, F64(rect.top)) }
  }

  level
}
