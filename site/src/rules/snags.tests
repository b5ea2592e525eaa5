import random
import ./editor { hanging_place }
import ./orders { Order }
import ./samples { one_dip, path_through, sample_house }
import ./wrap { Spot }

expect find_snags(sample_house(), path_through(sample_house(), one_dip())).is_empty()

test "cloth can't leave a vat through its side" {
  path = path_through(sample_house(), [Point(300, 410)])
  expect find_snags(sample_house(), path)
    == [Snag { span: 1, on: :woodwork(Rect(442, 330, 450, 452)) }]
}

test "cloth can't pass through a timber" {
  house = House { ..sample_house(), timbers: [Rect(500, 14, 520, 200)] }
  expect find_snags(house, path_through(house, one_dip())).map(snag => snag.span) == [4]
}

test "cloth can't graze a roller that isn't its own" {
  path = [Point(60, 100), Point(400, 100), Point(400, 200), Point(200, 125)]
  expect find_snags(sample_house(), path) == [Snag { span: 0, on: :roller(Point(200, 125)) }]
}

fn is_inside(rect: Rect, spot: Spot, depth: F64) -> Bool {
  F64(rect.left) + depth < spot.x < F64(rect.right) - depth
    and F64(rect.top) + depth < spot.y < F64(rect.bottom) - depth
}

// A tub is wood, apart from a hollow that's open at the top and has 8 cm walls.
fn is_in_wood(house: House, spot: Spot, depth: F64) -> Bool {
  tubs = house.vats.map(vat => vat.tub) + [house.trough]
  house.timbers.any(timber => is_inside(timber, spot, depth)) or tubs.any(tub => {
    hollow = Rect(tub.left + 8, 0, tub.right - 8, tub.bottom - 8)
    is_inside(tub, spot, depth) and not is_inside(hollow, spot, -depth)
  })
}

test "in any room, a span scrapes if it goes into wood, and not if it stays clear" (
  order: Order,
  seed: u32,
) {
  house = order.house()
  var rng = random.new(seed)
  path = List.filled_by(2, _ => hanging_place(rng.below(900), rng.below(480)))
  if path[0] == path[1] { return }

  line = wrap(path)
  spots = List.filled_by(1001, step => line[0].at.toward(line[1].at, F64(step) / 1000.0))
  if find_snags(house, path).is_empty() {
    expect not spots.any(spot => is_in_wood(house, spot, 1.0))
  } else {
    expect spots.any(spot => is_in_wood(house, spot, -1.0))
  }
}

fn straddles(from: Spot, to: Spot, a: Spot, b: Spot) -> Bool {
  side_a = (to.x - from.x) * (a.y - from.y) - (to.y - from.y) * (a.x - from.x)
  side_b = (to.x - from.x) * (b.y - from.y) - (to.y - from.y) * (b.x - from.x)
  side_a * side_b < 0.0
}

// The proof is about the line from axle to axle, so this checks the line round the rollers.
test "cloth that rubs nowhere doesn't cross itself on its way round the rollers" (seed: u32) {
  var rng = random.new(seed), threading = sample_house().unthreaded()
  for _ in 0..25 {
    var longer = copy threading
    at = Point(20 + rng.below(160), 20 + rng.below(160))
    longer.apply(:insert(longer.rollers.size, at)) catch _ { continue }
    if rubs(longer.path()).is_empty() { threading = longer }
  }

  line = wrap(threading.path()).map(bend => bend.at)
  for j in 1..line.size {
    for i in 1..j - 1 {
      (a, b, c, d) = (line[i - 1], line[i], line[j - 1], line[j])
      expect not (straddles(a, b, c, d) and straddles(c, d, a, b))
    }
  }
}
