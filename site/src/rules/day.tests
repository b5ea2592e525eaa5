import json
import ./cloth { Speed }
import ./geometry { Point }
import ./samples {
  chalk_marks, finished_along, leaning_back, solution, through_little_vat, tied_plan,
}
import ./snags { find_snags }
import ./verdict { Tenths, to_tenths }

fn milk_at(speed: Speed) -> Plan { tied_plan(chalk_marks, speed) }

// A run from the day's vats, which hasn't been counted. The plan has to be one that the page would
// run.
fn next_bolt(day: Day, plan: Plan) -> Mill {
  (house, threading) = (day.order.house(), plan.threading(day.order))
  expect threading.is_tied and find_snags(house, threading.path()).is_empty()
  finished_along(house, threading.path(), plan.speed, vats: day.vats)
}

// Returns the bolt's shade and its seals.
fn dye_for(edit day: Day, customer: Customer, plan: Plan) -> ignorable (Tenths, Int?) {
  mill = next_bolt(day, plan)
  expect day.count(Job { customer, turn: day.turn }, plan, mill)
  (day.bolts[0].attempt.findings.shade, day.bolts[0].seals)
}

fn strengths(day: Day) -> List<Tenths> { day.vats.map(vat => to_tenths(vat.strength())) }

test "each room's customers want these shades, on its order's other terms" {
  expect Order.all.map(order => Customer.all.map(it => it.terms(order).shade)) == [
    [200, 200, 150, 100],
    [360, 360, 270, 180],
    [440, 440, 330, 220],
    [530, 530, 390, 260],
    [620, 620, 460, 310],
    [760, 760, 570, 380],
    [940, 940, 700, 470],
  ]
  expect Customer.third.terms(:azure) == Terms { shade: 390, fade: 45, seconds: 275 }
}

test "each room's day starts with six bolts and its own sack" {
  expect Order.all.map(order => Day(order, Plan {}).woad_left()) == [2, 2, 3, 3, 4, 4, 5]
  expect Order.all.all(order => Day(order, Plan {}).cloth_left() == 6)
}

test "a day ends when all four are served, though there's cloth left" {
  var day = Day(:milk, Plan {})
  expect dye_for(edit day, :first, milk_at(29)) == (199, some(3)) and strengths(day) == [246]
  expect dye_for(edit day, :second, milk_at(29)) == (188, none) and strengths(day) == [232]
  expect day.feed(0) is none and strengths(day) == [242]
  expect day.feed(0) is none and strengths(day) == [252]
  expect day.feed(0) == :sack_is_empty
  expect dye_for(edit day, :second, milk_at(29)) == (193, some(3)) and strengths(day) == [238]
  expect dye_for(edit day, :third, milk_at(41)) == (145, some(3)) and not day.is_over()
  expect dye_for(edit day, :fourth, milk_at(60)) == (97, some(3)) and strengths(day) == [217]
  expect day.is_over() and day.cloth_left() == 1
}

test "a bolt is judged for its own customer alone, and the day ends with the cloth" {
  var day = Day(:milk, Plan {})
  dye_for(edit day, :first, milk_at(29))
  for shade in [105, 101, 97, 93, 89] {
    expect dye_for(edit day, :second, milk_at(60)) == (shade, none)
  }

  expect day.is_over() and day.is_waiting(:fourth) and strengths(day) == [199]
  expect day.feed(0) == :day_is_over and day.woad_left() == 2
  mill = next_bolt(day, milk_at(60))
  expect not day.count(Job { customer: :fourth, turn: day.turn }, milk_at(60), mill)
}

test "a measure is one point in Milk blue's vat, and is refused if that's past fresh" {
  var day = Day(:milk, Plan {})
  expect day.feed(0) == :past_fresh
  dye_for(edit day, :first, milk_at(29))
  before = day.vats[0].strength()
  expect day.feed(0) is none and day.vats[0].strength() == before + 10_000
  expect day.feed(0) == :past_fresh and day.woad_left() == 1 and strengths(day) == [256]
}

test "a smaller vat gains more from a measure" {
  var day = Day(:azure, Plan {})
  plan = tied_plan(through_little_vat, 40)
  expect dye_for(edit day, :third, plan) == (315, none) and strengths(day) == [516, 220]
  expect day.feed(1) == :past_fresh
  expect day.feed(0) is none and strengths(day) == [550, 220]
  expect day.feed(0) is none and strengths(day) == [585, 220]
  expect day.feed(0) == :past_fresh and day.woad_left() == 1
}

test "Perse's sack is enough for a second bolt of the deepest blue" {
  var day = Day(:perse, Plan {}), rollers = solution(:perse).rollers
  expect dye_for(edit day, :first, tied_plan(rollers, 25)) == (939, some(3))
  expect strengths(day) == [245, 274]
  for vat in [0, 0, 0, 1, 1] { expect day.feed(vat) is none }
  expect strengths(day) == [269, 290]
  expect dye_for(edit day, :second, tied_plan(rollers, 23)) == (943, some(3))
  rollers[7] = Point(635, 335)
  rollers[9] = Point(794, 374)
  expect dye_for(edit day, :third, tied_plan(rollers, 24)) == (698, some(3))
}

test "a measure that's taken straight back leaves the next bolt as it would have been" {
  var day = Day(:milk, milk_at(29))
  expect day.take_back() is none
  dye_for(edit day, :first, milk_at(29))
  expect day.take_back() is none
  var unfed = copy day
  expect day.feed(0) is none and day.take_back() == 0 and day.take_back() is none
  expect day.vats == unfed.vats and day.woad_left() == 2
  expect dye_for(edit day, :second, milk_at(29)) == (188, none) and strengths(day) == [232]
  dye_for(edit unfed, :second, milk_at(29))
  expect day.bolts == unfed.bolts
}

test "a measure is spent once a bolt draws on its vat, and holds back those before it" {
  var day = Day(:perse, Plan {})
  dye_for(edit day, :first, solution(:perse))
  for vat in [1, 0, 1] { expect day.feed(vat) is none }
  dye_for(edit day, :second, through(:a))
  expect day.feed(0) is none and day.take_back() == 0

  // The bolt took nothing from vat B.
  expect day.take_back() == 1 and strengths(day)[1] == 282
  before = copy day
  expect day.take_back() is none and day == before and day.woad_left() == 3
}

test "no measure comes back once the day is over, even one that no bolt drew on" {
  var day = Day(:milk, Plan {})
  dye_for(edit day, :first, milk_at(29))
  expect day.feed(0) is none
  for _ in 0..5 {
    expect day.vat_to_take_back_from() == 0
    dye_for(edit day, :second, tied_plan([], 60))
  }

  expect day.take_back() is none and strengths(day) == [256]
}

type Route = a | b | both | neither
type Step = feed_a | feed_b | take_back | dye(Route)

// A way through those of Perse's vats.
fn through(route: Route) -> Plan {
  tied_plan(
    match route {
      :a => [Point(320, 300), Point(400, 400), Point(430, 85), Point(151, 28)]
      :b => [
        Point(400, 250), Point(450, 100), Point(640, 100), Point(660, 400), Point(800, 400),
        Point(825, 30), Point(151, 28),
      ]
      :both => solution(:perse).rollers
      :neither => [Point(125, 240)]
    },
    60,
  )
}

// The model remembers each measure's vat as it was before, and forgets that if a bolt changes it.
test "taking back agrees with a plain stack of measures" (steps: List<Step>) {
  set_time_limit(120s)
  var day = Day(:perse, Plan {}), stack = List<(Size, Liquor?)>()
  dye_for(edit day, :first, solution(:perse))
  for step in steps {
    var vats = copy day.vats
    match step {
      :feed_a | :feed_b => {
        vat: Size = if step == :feed_a { 0 } else { 1 }
        if day.feed(vat) is none { stack.push((vat, vats[vat])) }
      }
      :take_back => {
        if day.cloth_left() > 0 and stack.last() is some((vat, some(before))) {
          expect day.take_back() == vat
          vats[vat] = before
          _ = stack.pop()
        } else {
          expect day.take_back() is none
        }

        expect day.vats == vats
      }
      :dye(route) => {
        if day.cloth_left() == 0 { continue }
        dye_for(edit day, :second, through(route))
        for edit fed in stack {
          if day.vats[fed.0] != vats[fed.0] { fed.1 = none }
        }
      }
    }

    expect day.woad_left() == 5 - stack.size
  }
}

test "a run isn't counted if a measure was fed and taken back meanwhile" {
  var day = Day(:milk, Plan {})
  dye_for(edit day, :first, milk_at(29))
  (job, mill) = (Job { customer: :second, turn: day.turn }, next_bolt(day, milk_at(29)))
  expect day.feed(0) is none and day.take_back() == 0 and day.last_deed() == :took_back
  expect not day.count(job, milk_at(29), mill)
  expect day.feed(0) is none and day.last_deed() == :fed
}

test "a run isn't counted twice, or for a customer who's been served" {
  var day = Day(:milk, Plan {})
  first = next_bolt(day, milk_at(29))
  expect day.count(Job { customer: :first, turn: day.turn }, milk_at(29), first)
  expect not day.count(Job { customer: :second, turn: day.turn }, milk_at(29), first)
  second = next_bolt(day, milk_at(27))
  expect not day.count(Job { customer: :first, turn: day.turn }, milk_at(27), second)
    and day.cloth_left() == 5
}

test "a run isn't counted after any deed, whatever its vats are" {
  var day = Day(:milk, Plan {})
  deed = Deed.all[each(0..Deed.all.size)]
  if deed is :fed | :took_back { dye_for(edit day, :second, milk_at(29)) }
  if deed == :took_back { expect day.feed(0) is none }
  (job, mill) = (Job { customer: :first, turn: day.turn }, next_bolt(day, milk_at(29)))
  match deed {
    // This one misses the vat.
    :dyed => dye_for(edit day, :third, tied_plan([], 60))
    :fed => expect day.feed(0) is none
    :took_back => expect day.take_back() == 0
    :restarted => day.restart()
  }

  before = copy day
  expect not day.count(job, milk_at(29), mill) and day == before and day.last_deed() == deed
  expect json.decode<Day>(json.encode(day)).last_deed() == deed
}

test "the next bolt is for the picked customer while they wait, and then for the first who does" {
  var day = Day(:milk, Plan {})
  day.pick(:third)
  expect day.next_job()?.customer == :third
  dye_for(edit day, :third, milk_at(42))
  expect day.next_job()?.customer == :first
}

test "a restart keeps the threading and the best, and a day that's part done doesn't score" {
  var day = Day(:milk, milk_at(33))
  expect not day.is_part_done()
  dye_for(edit day, :first, milk_at(29))
  expect day.feed(0) is none and day.is_part_done()
  day.pick(:fourth)
  day.restart()
  expect day == Day { ..Day(:milk, milk_at(33)), turn: 3 }
}

// Plays a day that sells these bolts, and wastes the rest of its cloth.
fn best_after(edit day: Day, sales: [(Customer, Plan)]) -> Score? {
  day.restart()
  for (customer, plan) in sales { dye_for(edit day, customer, plan) }
  while not day.is_over() { dye_for(edit day, :fourth, tied_plan([], 60)) }
  day.best
}

test "the best day has the most customers served, and then the most seals" {
  var day = Day(:milk, Plan {})
  streaky = (Customer.first, tied_plan(leaning_back, 35))
  clean = (Customer.first, milk_at(29))
  expect best_after(edit day, []) == Score { served: 0, seals: 0 }
  expect best_after(edit day, [streaky]) == Score { served: 1, seals: 2 }
  expect best_after(edit day, [clean]) == Score { served: 1, seals: 3 }
  expect best_after(edit day, [streaky]) == Score { served: 1, seals: 3 }
  expect Score { served: 2, seals: 0 } > Score { served: 1, seals: 3 }
}

test "each room's day is saved by itself, and one that has been tampered with isn't read" {
  var days = Days {}
  dye_for(edit days.open(:milk, milk_at(29)), :first, milk_at(29))
  expect days.open(:milk, Plan {}).feed(0) is none
  milk = copy days.open(:milk, Plan {})
  days.open(:azure, Plan {}).restart()
  expect days.find(:milk) == milk and days.find(:azure)?.turn == 1 and days.find(:perse) is none

  saved = json.encode(days)
  expect json.try_decode<Days>(saved) == days
  for (right, wrong) in [(`"fed":[0]`, `"fed":[]`), (`"milk"`, `"perse"`)] {
    expect json.try_decode<Days>(saved.replace(right, wrong)) is none
  }
}

// For each customer in turn: the vats to feed first, the speed and the rollers.
fn faultless_day(order: Order) -> List<(List<Size>, Speed, List<Point>)> {
  usual = solution(order).rollers
  match order {
    :milk => [([], 29, usual), ([0], 29, usual), ([], 41, usual), ([], 60, usual)]
    :watchet => {
      later = [
        Point(215, 215), Point(260, 415), Point(355, 45), Point(425, 420), Point(545, 50),
        Point(635, 275),
      ]
      [([], 29, usual), ([0, 0], 29, later), ([], 39, later), ([], 57, later)]
    }
    :plunket => [
      ([], 37, usual),
      ([0, 1], 35, usual),
      (
        [],
        37,
        [
          Point(370, 350), Point(495, 385), Point(530, 190), Point(700, 430), Point(689, 43),
          Point(156, 160),
        ],
      ),
      (
        [],
        43,
        [Point(495, 345), Point(525, 225), Point(750, 405), Point(764, 28), Point(141, 170)],
      ),
    ]
    :azure => [
      ([], 29, usual),
      ([1, 1, 1], 28, usual),
      (
        [],
        43,
        [
          Point(115, 220), Point(520, 420), Point(545, 50), Point(560, 430), Point(605, 30),
          Point(600, 430), Point(680, 60), Point(725, 410),
        ],
      ),
      (
        [],
        60,
        [
          Point(165, 240), Point(520, 420), Point(545, 50), Point(560, 430), Point(605, 30),
          Point(600, 430), Point(690, 70),
        ],
      ),
    ]
    :coventry => [
      ([], 34, usual),
      ([0, 0, 1], 33, usual),
      ([], 44, usual),
      (
        [],
        60,
        [
          Point(100, 315), Point(200, 430), Point(250, 195), Point(310, 420), Point(335, 28),
          Point(600, 210), Point(470, 420), Point(640, 225),
        ],
      ),
    ]
    :mazarine => [
      ([], 33, usual),
      ([0, 0, 1, 1], 32, usual),
      (
        [],
        45,
        [
          Point(145, 330), Point(350, 405), Point(420, 38), Point(455, 430), Point(455, 28),
          Point(874, 28), Point(795, 155), Point(685, 195), Point(775, 130), Point(585, 125),
          Point(570, 428),
        ],
      ),
      (
        [],
        44,
        [
          Point(300, 395), Point(335, 28), Point(445, 365), Point(455, 28), Point(750, 150),
          Point(575, 120), Point(575, 393),
        ],
      ),
    ]
    :perse => [
      ([], 25, usual),
      ([0, 0, 1, 1, 1], 23, usual),
      (
        [],
        34,
        [
          Point(340, 240), Point(340, 390), Point(435, 415), Point(430, 85), Point(540, 430),
          Point(565, 90), Point(635, 420), Point(650, 95), Point(815, 405), Point(825, 30),
          Point(151, 28),
        ],
      ),
      (
        [],
        43,
        [
          Point(480, 430), Point(490, 195), Point(535, 430), Point(575, 85), Point(640, 425),
          Point(660, 325), Point(855, 365), Point(849, 28), Point(31, 58),
        ],
      ),
    ]
  }
}

test "every day can earn all twelve seals" {
  set_time_limit(120s)
  order = Order.all[each(0..Order.all.size)]
  var day = Day(order, Plan {})
  for index, (feeds, speed, rollers) in faultless_day(order) {
    for vat in feeds { expect day.feed(vat) is none }
    dye_for(edit day, Customer.all[index], tied_plan(rollers, speed))
  }

  expect day.best == Score { served: 4, seals: 12 }
}
