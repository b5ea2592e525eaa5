import ./dye { in_points }
import ./geometry { Rect }
import ./orders { Order }
import ./samples {
  finished, finished_along, one_dip, over_the_rinse, overhang, path_through, random_path,
  sample_house,
}

fn seconds_in(mill: Mill, stretch: Int) -> F64 {
  F64(mill.course.stretches[stretch].length()) / F64(mill.speed)
}

test "the head's shade follows from the lengths and the speed" {
  var mill = Mill(sample_house(), path_through(sample_house(), one_dip()), each(10, 23, 41, 60))

  // The formula leaves out the little that drips away, and the vat's weakening during a dip.
  mill.liquors[0] = Liquor { dye: 300_000 * 1_000_000, volume: 1_000_000 }
  mill.drips.clear()
  mill.run_to_end()
  soaked = 30.0 * (1.0 - (-seconds_in(mill, 1) / 3.0).exp())
  aired = soaked * (1.0 - (-seconds_in(mill, 2) / 10.0).exp())
  expect in_points(mill.patches[0].shade()).is_near(aired, 0.2)
  expect mill.elapsed() == (mill.course.length() + 4000) * 1000 / mill.speed
}

// The share that's still to go after so many seconds. It's e^(−seconds / pace), as compounded once
// in every 5 cm.
fn share_left(seconds: F64, pace: F64, speed: Speed) -> F64 {
  step = 5.0 / F64(speed)
  (1.0 + step / pace).pow(-seconds / step)
}

test "in any room, each dip and airing does what its length and the speed predict" (
  order: Order,
  seed: u32,
  speed: Speed,
) {
  set_time_limit(120s)
  house = order.house()
  var mill = Mill(house, random_path(order, seed), speed)

  // As above, the vats are too vast to weaken, and nothing drips.
  mill.liquors =
    house.vats.map(vat => Liquor { dye: vat.strength * 10_000 * 100_000_000, volume: 100_000_000 })
  mill.drips.clear()
  mill.run_to_end()

  var loose = 0.0, blue = 0.0
  for index, stretch in mill.course.stretches {
    seconds = seconds_in(mill, index)
    match stretch.medium {
      :vat(vat) => loose += max(F64(house.vats[vat].strength) - loose, 0.0)
        * (1.0 - share_left(seconds, 3.0, speed))
      :air => {
        spots =
          mill.course.stations[stretch.start..stretch.end].map(station => station.at.rounded())
        breezy = F64(5 * spots.count(spot => house.windows.any(it => it.has(spot)))) / F64(speed)
        left = loose * share_left(seconds - breezy, 10.0, speed) * share_left(breezy, 5.0, speed)
        blue += loose - left
        loose = left
      }
      :rinse => loose = 0.0
    }

    for patch in [0, 401, 799] {
      dye = mill.diaries[patch][index].dye
      expect in_points(dye.loose).is_near(loose, 0.03) and in_points(dye.blue).is_near(blue, 0.03)
    }
  }

  expect mill.patches.all(patch => in_points(patch.shade()).is_near(blue, 0.03))
}

test "every patch leaves with just the blue that it had before the rinse" {
  mill = finished(sample_house(), overhang(), 50)
  for index, patch in mill.patches {
    aired = mill.diaries[index][2].dye
    expect aired.loose > 0 and patch.all_dye() == Dye { loose: 0, blue: aired.blue }
  }
}

test "a drop that lands after the rinse leaves nothing on the bolt" {
  mill = finished(Order.azure.house(), over_the_rinse, 50)
  expect mill.patches.count(patch => patch.all_dye().loose > 0) == 0
  for index, patch in mill.patches { expect patch.shade() == mill.diaries[index][2].dye.blue }

  // The three drips that land before the rinse still stain.
  stains = mill.patches.flat_map(patch => patch.stains)
  expect Set.of(stains.map(stain => Int(stain.drip))) == Set.of([3, 4, 7])
}

// The mill checks this as it starts, and its proofs rest on it.
test "in any room, cloth that's tied on ends with a rinse, and then air" (order: Order, seed: u32) {
  set_time_limit(120s)
  course = Course(order.house(), random_path(order, seed))
  expect course.stretches.map(stretch => stretch.medium) is [.., :air, :rinse, :air]
  expect course.final_rinse() == course.stretches[course.stretches.size - 2].end - 1
}

test "the vat loses what the cloth takes, so the tail is paler than the head" {
  mill = finished(sample_house(), one_dip(), 20)
  taken = mill.diaries.sum(diary => diary[1].dye.loose)
  expect mill.liquors[0].dye == sample_house().vats[0].fresh_liquor().dye - taken
  for index in 1..patch_count {
    expect mill.patches[index].shade() <= mill.patches[index - 1].shade()
  }

  // The vat holds 284 × 102 / 2 patches' worth, so it ends at 30 × e^(−800 / 14484).
  expect in_points(mill.liquors[0].strength()).is_near(28.39, 0.02)
  expect in_points(mill.patches[0].shade() - mill.patches[799].shade()) > 1.0
}

test "a run that's given tired vats goes on from them, and dyes paler" {
  first = finished(sample_house(), one_dip(), 20)
  second = finished_along(sample_house(), first.course.path, 20, vats: first.liquors)
  expect first.found == sample_house().fresh_liquors() and second.found == first.liquors
  taken = second.diaries.sum(diary => diary[1].dye.loose)
  expect second.liquors[0].dye == first.liquors[0].dye - taken

  // Its head takes up where the first one's tail left off.
  expect in_points(second.patches[0].shade()).is_near(in_points(first.patches[799].shade()), 0.1)
}

test "a drop stains the patch that's under it as it falls" {
  mill = finished(sample_house(), overhang(), 35)
  drip = mill.drips.find_last_where(drip => drip.onto is not none) else panic("nothing is hit")
  behind = mill.drips[drip].from - (mill.drips[drip].onto else 0)
  for index, patch in mill.patches {
    was_under = index >= behind and (index - behind + 1) % patches_per_drop(mill.drips, drip) == 0
    expect patch.stains.any(stain => stain.drip == drip) == was_under
  }
}

// In Perse's room, 27 cm of wet cloth hangs over a span that's 39 m further back.
fn long_way_round() -> List<Point> {
  [
    Point(480, 215), Point(580, 165), Point(705, 400), Point(840, 410), Point(840, 28),
    Point(805, 365), Point(800, 28), Point(35, 30), Point(765, 55), Point(775, 305),
    Point(640, 110), Point(745, 355), Point(590, 80), Point(45, 165),
  ]
}

test "the head stains the tail, even if it hangs over that for less than a meter" {
  mill = finished(Order.perse.house(), long_way_round(), 20)
  expect mill.drips.any(drip => drip.onto is not none)
  expect mill.patches.any(patch => patch.shade() > patch.ground.blue)
}

type Gap = Int where 0 < it < 800

test "a drip stains any cloth that's ever under it, ahead or behind" (gap: Gap, is_ahead: Bool) {
  set_time_limit(120s)
  house = Order.perse.house()
  var mill = Mill(house, path_through(house, long_way_round()), 20)
  (from, onto) = if is_ahead { (100, 100 + gap) } else { (900, 900 - gap) }
  mill.drips = [Drip { ..mill.drips[0], from, onto }]
  mill.run_to_end()
  expect mill.patches.any(patch => not patch.stains.is_empty())
}

test "cloth that nothing drips on has no stains" {
  expect finished(sample_house(), one_dip(), 60).patches.all(patch => patch.stains.is_empty())
}

test "a breeze saves more of the dye from the rinse" {
  breezy = House { ..sample_house(), windows: [Rect(450, 50, 650, 150)] }
  gain = finished(breezy, one_dip(), 60).patches[0].shade()
    - finished(sample_house(), one_dip(), 60).patches[0].shade()
  expect 1.0 < in_points(gain) < 2.0
}

test "a finished mill stays as it is" {
  mill = finished(sample_house(), one_dip(), 30)
  var again = copy mill
  again.advance()
  expect (again.course, again.speed, again.drips) == (mill.course, mill.speed, mill.drips)
  expect (again.steps, again.liquors, again.beads) == (mill.steps, mill.liquors, mill.beads)
  expect again.diaries == mill.diaries
  expect again.patches.map(it => (it.ground, it.stains))
    == mill.patches.map(it => (it.ground, it.stains))
}
