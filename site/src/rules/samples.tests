// Houses and paths for other tests.
import random
import ./cloth { Speed }
import ./course { Course }
import ./drips { find_drips }
import ./editor { hanging_place }
import ./geometry { Point, Rect }
import ./house { House, Vat }
import ./orders { Order }
import ./snags { find_snags }
import ./threading { Change }

// This is laid out so that its lengths can be worked out by hand. The vat's surface is at 342.
pub fn sample_house() -> House {
  House {
    feed: Point(60, 100),
    vats: [Vat { tub: Rect(150, 330, 450, 452), strength: 30 }],
    trough: Rect(760, 380, 860, 452),
  }
}

// Along, straight down into the vat, along its bottom, straight up, and away to the rinse.
pub fn one_dip() -> List<Point> {
  [Point(200, 100), Point(220, 410), Point(380, 410), Point(400, 100), Point(700, 100)]
}

pub fn path_through(house: House, rollers: [Point]) -> List<Point> {
  var threading = house.unthreaded()
  threading.rethread(rollers, true)
  threading.path()
}

// Out of the vat and back over the span that goes into it, which is therefore dripped on.
pub fn overhang() -> List<Point> {
  [
    Point(60, 260), Point(330, 300), Point(380, 410), Point(420, 230), Point(200, 180),
    Point(700, 100),
  ]
}

// A speed and a threading that earn all three seals.
pub fn solution(order: Order) -> (Speed, List<(Int, Int)>) {
  match order {
    :milk => (29, [(200, 240), (300, 415), (450, 80)])
    :watchet => (29, [(200, 220), (260, 415), (350, 50), (440, 415), (540, 50), (610, 250)])
    :plunket => (
      38,
      [
        (405, 405), (510, 430), (505, 150), (585, 340), (560, 205), (840, 430), (790, 30),
        (215, 155),
      ],
    )
    :azure => (
      31,
      [
        (115, 220), (520, 420), (365, 35), (545, 65), (560, 430), (595, 30), (600, 430), (680, 60),
        (725, 410),
      ],
    )
    :coventry => (
      35,
      [
        (100, 315), (200, 430), (245, 205), (310, 420), (305, 105), (570, 210), (470, 420),
        (640, 395), (640, 225), (690, 325),
      ],
    )
    :mazarine => (
      34,
      [
        (140, 290), (155, 410), (350, 360), (280, 45), (455, 430), (495, 65), (850, 30), (835, 195),
        (650, 200), (740, 135), (590, 120), (580, 430),
      ],
    )
    :perse => (
      25,
      [
        (270, 320), (290, 350), (470, 410), (320, 85), (525, 430), (475, 105), (595, 85),
        (635, 430), (635, 110), (795, 430), (755, 115), (595, 50), (320, 30), (155, 170),
      ],
    )
  }
}

// A path that the mill would run: the order's solution, after up to 300 tries at changing it. A few
// leave it with several dips, and many leave nothing of the solution.
pub fn random_path(order: Order, seed: u32) -> List<Point> {
  house = order.house()
  var rng = random.new(seed), threading = house.unthreaded()
  threading.rethread(solution(order).1.map(((x, y)) => Point(x, y)), true)
  for _ in 0..rng.below(300) {
    count = threading.rollers.size
    at = hanging_place(rng.below(900), rng.below(480))
    change: Change = match rng.below(8) {
      0 if count > 1 => :remove(rng.below(count))
      1..=4 if count < order.rollers => :insert(rng.below(count + 1), at)
      else => :move(rng.below(count), at)
    }

    var changed = copy threading
    changed.apply(change) catch _ { continue }
    if find_snags(house, changed.path()).is_empty() { threading = changed }
  }

  threading.path()
}

// Most paths drip on nothing. Of thirty, this is the one that's dripped on most as it nears the
// rinse, where a stain has the least time to air.
pub fn streaky_path(order: Order, seed: u32, speed: Speed) -> List<Point> {
  house = order.house()
  paths = List.filled_by(30, index => random_path(order, seed +% u32(index)))
  paths.max_by(path => {
    course = Course(house, path)
    find_drips(house, course, speed).sum(drip => 100 * (drip.onto else 0) / course.stations.size)
  }) else panic("there are thirty paths")
}
