// A house and a path for other tests, laid out so that its lengths can be worked out by hand.
import ./geometry { Point, Rect }
import ./house { House, Vat }

// The vat's surface is at 342.
pub fn sample_house() -> House {
  House {
    feed: Point(60, 100),
    vats: [Vat { tub: Rect(150, 330, 450, 452), strength: 30 }],
    trough: Rect(760, 380, 860, 452),
  }
}

// Along, straight down into the vat, along its bottom, straight up, and away to the rinse.
pub fn one_dip() -> List<Point> {
  [Point(200, 100), Point(220, 410), Point(380, 410), Point(400, 100), Point(700, 100)]
}

pub fn path_through(house: House, rollers: [Point]) -> List<Point> {
  var threading = house.unthreaded()
  threading.rethread(rollers, true)
  threading.path()
}

// Out of the vat and back over the span that goes into it, which is therefore dripped on.
pub fn overhang() -> List<Point> {
  [
    Point(60, 260), Point(330, 300), Point(380, 410), Point(420, 230), Point(200, 180),
    Point(700, 100),
  ]
}
