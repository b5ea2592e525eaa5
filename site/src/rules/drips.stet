// Where wet cloth drips, and what each drip lands on.
import ./cloth { Speed, patch_length }
import ./course { Course }
import ./house { House, floor_level, liquid_in }
import ./wrap { Spot, roller_radius }

// Cloth drips for this long after it leaves a vat, so faster winding carries the wet further.
pub const wet_seconds = 10

const stations_between_drips = 9

// `from` and `onto` are stations, and `onto` is none if the drops stain no cloth.
pub data Drip { from: Size, onto: Size?, lands_at: Spot }

// Whatever this drip stains still has the final rinse ahead of it.
pub spec fn lands_before_rinse(drip: Drip, course: Course) -> Bool {
  if drip.onto is some(onto) and course.final_rinse() is some(rinse) { onto < rinse } else { true }
}

pub fn find_drips(house: House, course: Course, speed: Speed) -> List<Drip> {
  claim every drip in result { lands_before_rinse(drip, course) }

  var drips = List<Drip>()
  for index in 1..course.stretches.size {
    if course.stretches[index - 1].medium is not :vat(_) { continue }
    airing = course.stretches[index]
    dry_from = min(airing.start + wet_seconds * speed / patch_length, airing.end)
    for from in airing.start + stations_between_drips..dry_from by stations_between_drips {
      drip = let_fall(house, course, from)
      if not is_on_roller(course, from) and not is_trickle(course, drip) { drips.push(drip) }
    }
  }

  drips
}

fn is_on_roller(course: Course, index: Size) -> Bool {
  station = course.stations[index]
  station.at.distance_to(Spot.of(course.path[station.span])) < roller_radius + 1.0
}

// On a span so steep that it overhangs only its own roller, the wet just runs down the cloth.
fn is_trickle(course: Course, drip: Drip) -> Bool {
  onto = drip.onto else return false
  spans_on = course.stations[onto].span - course.stations[drip.from].span
  spans_on == 0 or (spans_on == 1 and is_on_roller(course, onto))
}

// A drop falls straight down, and stops at the first thing that it meets.
fn let_fall(house: House, course: Course, from: Size) -> Drip {
  claim lands_before_rinse(result, course)

  source = course.stations[from]
  x = source.at.x
  var drip = Drip { from, onto: none, lands_at: Spot { x, y: surface_below(house, source.at) } }
  for index in 1..course.stations.size {
    (before, here) = (course.stations[index - 1], course.stations[index])
    if from <= index <= from + 1 or (before.at.x < x) == (here.at.x < x) { continue }
    under = before.at.toward(here.at, (x - before.at.x) / (here.at.x - before.at.x))
    if source.at.y < under.y < drip.lands_at.y {
      drip = Drip { from, onto: index, lands_at: under }
    }
  }

  // Cloth streams with water from the final rinse to the bolt, so there a drop is washed off.
  if drip.onto is some(onto) and course.final_rinse() is some(rinse) and onto >= rinse {
    drip.onto = none
  }

  drip
}

fn surface_below(house: House, spot: Spot) -> F64 {
  liquids = house.vats.map(vat => liquid_in(vat.tub)) + [liquid_in(house.trough)]
  var level = F64(floor_level)
  for rect in house.solids() + liquids {
    is_under = F64(rect.left) <= spot.x <= F64(rect.right) and F64(rect.top) >= spot.y
    if is_under { level = min(level, F64(rect.top)) }
  }

  level
}
