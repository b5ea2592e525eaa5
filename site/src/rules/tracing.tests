import ./cloth { Speed }
import ./course { Stretch }
import ./geometry { Point }
import ./orders { Order }
import ./samples {
  finished, finished_along, overhang, random_path, sample_house, solution, streaky_path,
}

fn streaky_bolt() -> Mill { finished(sample_house(), overhang(), 35) }

test "every stain is traced to a span that hangs over the one that it fell on" {
  mill = streaky_bolt()
  sources = mill.patches.flat_map(patch => patch.stains.map(stain => source_of(mill, stain.drip)))
  expect Set.of(sources) == Set.of([1, 2, 3].map(onto => Source { from: 4, onto }))
}

test "40 cm of wet cloth over the next span streaks it, though that's less than the drips' spacing" {
  rollers = [
    Point(125, 330), Point(170, 430), Point(335, 410), Point(355, 30), Point(425, 430),
    Point(460, 40), Point(845, 30), Point(835, 200), Point(640, 190), Point(705, 100),
    Point(540, 120), Point(605, 435),
  ]
  mill = finished(Order.mazarine.house(), rollers, 35)
  streaks = mill.patches.flat_map(patch => patch.stains.filter(is_streak))
  expect streaks.any(stain => source_of(mill, stain.drip) == Source { from: 10, onto: 11 })
}

test "a patch's replay agrees with its diary, to a fifth of a point" {
  mill = streaky_bolt()
  patch = each(0, 10)
  looks = looks_along_course(mill, patch)
  for index, stretch in mill.course.stretches {
    (replayed, written) = (looks[stretch.end - 1], mill.diaries[patch][index].dye)
    expect (replayed.blue - written.blue).abs() + (replayed.loose - written.loose).abs() < 2000
  }
}

// How these patches really look at each station, as the mill runs.
fn watch(take mill: Mill, patches: [Int]) -> List<List<Dye>> {
  var seen = List.filled(patches.size, List<Dye>())
  while not mill.is_finished() {
    mill.advance()
    for index, patch in patches {
      if patch < mill.steps <= patch + mill.course.stations.size {
        seen[index].push(mill.patches[patch].all_dye())
      }
    }
  }

  seen
}

// A dip is replayed at the strength that it ended with. While a patch passes through, each of the
// dips takes at most a patch's worth of liquor at every step.
fn weakening_during(stretch: Stretch, fresh: Mill) -> Int {
  :vat(vat) = stretch.medium else return 0
  liquor = fresh.liquors[vat]
  (stretch.end - stretch.start + 1) * fresh.course.dip_count() * liquor.strength() / liquor.volume
}

test "in any room, a trace has the colors that its patch had at every station" (
  order: Order,
  seed: u32,
  speed: Speed,
) {
  set_time_limit(120s)
  path = streaky_path(order, seed, speed)
  (fresh, mill) = (Mill(order.house(), path, speed), finished_along(order.house(), path, speed))
  patches = streaked_patches(mill) + [0, Int(seed) % 800, 799]
  for index, seen in watch(fresh, patches) {
    looks = looks_along_course(mill, patches[index])
    expect looks.size == seen.size
    for stretch in mill.course.stretches {
      leeway = weakening_during(stretch, fresh)
      for place in stretch.start..stretch.end {
        expect looks[place].blue == seen[place].blue
        expect (looks[place].loose - seen[place].loose).abs() <= leeway
      }
    }
  }
}

test "the tail finds the vat at its weakest" {
  mill = streaky_bolt()
  expect liquors_met(mill, 799)[0].strength() == mill.liquors[0].strength()
  expect liquors_met(mill, 0)[0].strength() > 298_000
}

test "a trace shows each of two vats as its patch found that one" {
  mill = finished(Order.coventry.house(), solution(:coventry).rollers, 35)
  expect liquors_met(mill, 799).map(it => it.strength()) == mill.liquors.map(it => it.strength())

  // Both start at 34.
  expect mill.liquors.all(it => it.strength() < 330_000)
  expect liquors_met(mill, 0).all(it => 330_000 < it.strength() < 340_000)
}

test "in any room, a patch's diary accounts for all of its blue" (
  order: Order,
  seed: u32,
  speed: Speed,
) {
  set_time_limit(120s)
  house = order.house()
  mill = finished_along(house, random_path(order, seed), speed)
  stretches = mill.course.stretches
  deepest =
    stretches.sum(it => if it.medium is :vat(vat) { house.vats[vat].strength * 10_000 } else { 0 })
  for index, patch in mill.patches {
    diary = mill.diaries[index]
    expect diary.size == stretches.size and diary.last()?.dye == Dye { blue: patch.shade() }
    for i in 1..diary.size {
      expect stretches[i].medium == :air or diary[i].dye.blue == diary[i - 1].dye.blue
    }

    // Each dip adds no more than its vat's strength, so a deep shade takes several.
    expect patch.ground.blue <= deepest

    // The page lists a patch's stains by their drips, so no two may share one.
    expect Set.of(patch.stains.map(stain => stain.drip)).size == patch.stains.size
  }
}

type Percent = Int where 0 <= it <= 100

test "in any room, however tired its vats, a strip is just what the bolt's head will be" (
  order: Order,
  seed: u32,
  speed: Speed,
  left: Percent,
) {
  set_time_limit(120s)
  vats = order.house().fresh_liquors().map(fresh => Liquor { ..fresh, dye: fresh.dye * left / 100 })
  path = random_path(order, seed)
  strip = head_of(Mill(order.house(), path, speed, vats: vats))
  expect strip == finished_along(order.house(), path, speed, vats: vats).patches[0].ground
}
