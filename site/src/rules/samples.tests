// Houses, threadings and finished runs for other tests. A threading is its rollers' Points.
import random
import ./cloth { Speed }
import ./course { Course }
import ./drips { find_drips }
import ./dye { Liquor }
import ./editor { hanging_place }
import ./geometry { Point, Rect }
import ./house { House, Vat }
import ./ledger { Plan }
import ./mill { Mill }
import ./orders { Order }
import ./snags { find_snags }
import ./threading { Change }

// This is laid out so that its lengths can be worked out by hand. The vat's surface is at 342.
pub fn sample_house() -> House {
  House {
    feed: Point(60, 100),
    vats: [Vat { tub: Rect(150, 330, 450, 452), strength: 30 }],
    trough: Rect(760, 380, 860, 452),
  }
}

// Along, straight down into the vat, along its bottom, straight up, and away to the rinse.
pub fn one_dip() -> List<Point> {
  [Point(200, 100), Point(220, 410), Point(380, 410), Point(400, 100), Point(700, 100)]
}

pub fn path_through(house: House, rollers: [Point]) -> List<Point> {
  var threading = house.unthreaded()
  threading.rethread(rollers, true)
  threading.path()
}

// Out of the vat and back over the span that goes into it, which is therefore dripped on.
pub fn overhang() -> List<Point> {
  [
    Point(60, 260), Point(330, 300), Point(380, 410), Point(420, 230), Point(200, 180),
    Point(700, 100),
  ]
}

// Milk blue's room: along the marks on its wall.
pub const chalk_marks: List<Point> = [Point(200, 240), Point(300, 415), Point(450, 80)]

// Milk blue's room: the cloth comes up from roller 3 and leans back, so it drips first of all on
// the span that went down to it.
pub const leaning_back: List<Point> = [
  Point(150, 240), Point(310, 325), Point(410, 420), Point(200, 60),
]

// Azure's room: through vat B, and out over the rinse. At 50 cm/s, three drips land just before
// the rinse, of which one leaves only faint stains, and others land after it.
pub const over_the_rinse: List<Point> = [
  Point(400, 260), Point(650, 410), Point(700, 220), Point(840, 200),
]

// Azure's room: through the little vat A alone.
pub const through_little_vat: List<Point> = [
  Point(115, 220), Point(175, 420), Point(215, 200), Point(500, 200),
]

pub fn tied_plan(rollers: [Point], speed: Speed) -> Plan { Plan { rollers, is_tied: true, speed } }

// A plan that earns all three seals.
pub fn solution(order: Order) -> Plan {
  match order {
    :milk => tied_plan(chalk_marks, 29)
    :watchet => tied_plan(
      [
        Point(200, 220), Point(260, 415), Point(350, 50), Point(440, 415), Point(540, 50),
        Point(610, 250),
      ],
      29,
    )
    :plunket => tied_plan(
      [
        Point(405, 405), Point(510, 430), Point(505, 150), Point(585, 340), Point(560, 205),
        Point(840, 430), Point(790, 30), Point(215, 155),
      ],
      38,
    )
    :azure => tied_plan(
      [
        Point(115, 220), Point(520, 420), Point(365, 35), Point(545, 65), Point(560, 430),
        Point(595, 30), Point(600, 430), Point(680, 60), Point(725, 410),
      ],
      31,
    )
    :coventry => tied_plan(
      [
        Point(100, 315), Point(200, 430), Point(245, 205), Point(310, 420), Point(305, 105),
        Point(570, 210), Point(470, 420), Point(640, 395), Point(640, 225), Point(690, 325),
      ],
      35,
    )
    :mazarine => tied_plan(
      [
        Point(140, 290), Point(155, 410), Point(350, 360), Point(280, 45), Point(455, 430),
        Point(495, 65), Point(850, 30), Point(835, 195), Point(650, 200), Point(740, 135),
        Point(590, 120), Point(580, 430),
      ],
      34,
    )
    :perse => tied_plan(
      [
        Point(270, 320), Point(290, 350), Point(470, 410), Point(320, 85), Point(525, 430),
        Point(475, 105), Point(595, 85), Point(635, 430), Point(635, 110), Point(795, 430),
        Point(755, 115), Point(595, 50), Point(320, 30), Point(155, 170),
      ],
      25,
    )
  }
}

// A path that the mill would run: the order's solution, after up to 300 tries at changing it. A few
// leave it with several dips, and many leave nothing of the solution.
pub fn random_path(order: Order, seed: u32) -> List<Point> {
  house = order.house()
  var rng = random.new(seed), threading = house.unthreaded()
  threading.rethread(solution(order).rollers, true)
  for _ in 0..rng.below(300) {
    count = threading.rollers.size
    at = hanging_place(rng.below(900), rng.below(480))
    change: Change = match rng.below(8) {
      0 if count > 1 => :remove(rng.below(count))
      1..=4 if count < order.rollers => :insert(rng.below(count + 1), at)
      else => :move(rng.below(count), at)
    }

    var changed = copy threading
    changed.apply(change) catch _ { continue }
    if find_snags(house, changed.path()).is_empty() { threading = changed }
  }

  threading.path()
}

// Most paths drip on nothing. Of thirty, this is the one that's dripped on most as it nears the
// rinse, where a stain has the least time to air.
pub fn streaky_path(order: Order, seed: u32, speed: Speed) -> List<Point> {
  house = order.house()
  paths = List.filled_by(30, index => random_path(order, seed +% u32(index)))
  paths.max_by(path => {
    course = Course(house, path)
    find_drips(house, course, speed).sum(drip => 100 * (drip.onto else 0) / course.stations.size)
  }) else panic("there are thirty paths")
}

// A whole run along a path, such as `random_path` gives. The vats are fresh unless they're given.
pub fn finished_along(
  house: House,
  path: [Point],
  speed: Speed,
  vats: List<Liquor>? = none,
) -> Mill {
  var mill = Mill(house, path, speed, vats: vats)
  mill.run_to_end()
  mill
}

// A whole run from fresh vats, with the cloth threaded round these rollers and tied on.
pub fn finished(house: House, rollers: [Point], speed: Speed) -> Mill {
  finished_along(house, path_through(house, rollers), speed)
}
