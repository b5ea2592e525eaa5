import ./cloth { Speed }
import ./dye { Dye }
import ./geometry { Point }
import ./orders { Order }
import ./samples { finished, streaky_path }

const terms = Terms { shade: 300, fade: 20, seconds: 100 }
const perfect = Findings { shade: 300, fade: 20, streaks: 0, seconds: 100 }

test "a bolt is measured by its ground color, and its visible stains are counted" {
  stains: List<Stain> = [
    Stain { drip: 0, drop: 99_000, dye: Dye { blue: 90_000 } },
    Stain { drip: 1, drop: 99_000, dye: Dye { blue: 4999 } },
  ]
  patches = [
    Patch { ground: Dye { blue: 320_000, loose: 50_000 } },
    Patch { ground: Dye { blue: 280_000 }, stains },
    Patch { ground: Dye { blue: 290_000 } },
  ]
  expect findings_of(patches, 7) == Findings { shade: 297, fade: 40, streaks: 1, seconds: 7 }
}

test "a shade matches within one point" {
  matches = [289, 290, 310, 311].map(shade => terms.compare(Findings { ..perfect, shade }))
  expect matches == [:too_pale, :exact, :exact, :too_deep]
}

test "each fault costs one seal, and the wrong shade costs the sale" {
  expect terms.award(perfect) == 3
  expect terms.award(Findings { ..perfect, fade: 21 }) == 2
  expect terms.award(Findings { ..perfect, streaks: 1 }) == 2
  expect terms.award(Findings { ..perfect, seconds: 101 }) == 2
  expect terms.award(Findings { ..perfect, shade: 311 }) is none
}

// At 51 cm/s, a drop lands on the very middle of this cloth, not long before the rinse.
fn stained_in_the_middle() -> Mill {
  rollers = [
    Point(299, 275), Point(530, 344), Point(329, 205), Point(355, 30), Point(845, 30),
    Point(835, 200), Point(709, 134), Point(540, 120), Point(583, 413),
  ]
  finished(Order.mazarine.house(), rollers, 51)
}

test "one drop doesn't change what the rinse is said to have taken from the bolt" {
  mill = stained_in_the_middle()
  expect not mill.patches[400].stains.is_empty() and mill.patches[401].stains.is_empty()
  expect rinsed_out(mill) == to_tenths(mill.diaries[401][2].dye.loose)
}

// Runs the mill, and adds up the loose dye that each patch's ground takes into the water.
fn check_rinsed_out(take mill: Mill) {
  var lost = 0
  while not mill.is_finished() {
    for stretch in mill.course.stretches {
      if stretch.medium == :rinse and mill.patch_at(stretch.start - 1) is some(patch) {
        lost += mill.patches[patch].ground.loose
      }
    }

    mill.advance()
  }

  expect rinsed_out(mill) == to_tenths(lost / 800)
}

test "in any room, the rinse's take is the ground's average, as the shade is" (
  order: Order,
  seed: u32,
  speed: Speed,
) {
  set_time_limit(120s)
  check_rinsed_out(Mill(order.house(), streaky_path(order, seed, speed), speed))
}
