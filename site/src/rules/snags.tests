import random
import ./samples { one_dip, path_through, sample_house }
import ./wrap { Spot }

expect find_snags(sample_house(), path_through(sample_house(), one_dip())).is_empty()

test "cloth can't leave a vat through its side" {
  path = path_through(sample_house(), [Point(300, 410)])
  expect find_snags(sample_house(), path)
    == [Snag { span: 1, on: :woodwork(Rect(442, 330, 450, 452)) }]
}

test "cloth can't pass through a timber" {
  house = House { ..sample_house(), timbers: [Rect(500, 14, 520, 200)] }
  expect find_snags(house, path_through(house, one_dip())).map(snag => snag.span) == [4]
}

test "cloth can't graze a roller that isn't its own" {
  path = [Point(60, 100), Point(400, 100), Point(400, 200), Point(200, 125)]
  expect find_snags(sample_house(), path) == [Snag { span: 0, on: :roller(Point(200, 125)) }]
}

fn straddles(from: Spot, to: Spot, a: Spot, b: Spot) -> Bool {
  side_a = (to.x - from.x) * (a.y - from.y) - (to.y - from.y) * (a.x - from.x)
  side_b = (to.x - from.x) * (b.y - from.y) - (to.y - from.y) * (b.x - from.x)
  side_a * side_b < 0.0
}

// The proof is about the line from axle to axle, so this checks the line round the rollers.
test "cloth that rubs nowhere doesn't cross itself on its way round the rollers" (seed: u32) {
  var rng = random.new(seed), threading = sample_house().unthreaded()
  for _ in 0..25 {
    var longer = copy threading
    at = Point(20 + rng.below(160), 20 + rng.below(160))
    longer.apply(:insert(longer.rollers.size, at)) catch _ { continue }
    if rubs(longer.path()).is_empty() { threading = longer }
  }

  line = wrap(threading.path()).map(bend => bend.at)
  for j in 1..line.size {
    for i in 1..j - 1 {
      (a, b, c, d) = (line[i - 1], line[i], line[j - 1], line[j])
      expect not (straddles(a, b, c, d) and straddles(c, d, a, b))
    }
  }
}
