import ./dye { in_points, per_point }

// Takes a patch through each medium for so many seconds, with a vast vat of strength 30.
fn shade_after(steps: [(Medium, Int)]) -> F64 {
  var patch = Patch {}
  var liquors: List<Liquor> = [Liquor { dye: 30 * per_point * 100_000, volume: 100_000 }]
  for (medium, seconds) in steps {
    for _ in 0..seconds * 10 { patch.dwell(Stay { medium, time: 100 }, edit liquors) }
  }

  in_points(patch.shade())
}

expect travel_time(150, 25) == 6000
expect travel_time(150, 50) == 3000

test "dye that's rinsed before it's aired leaves nothing" {
  expect shade_after([(:vat(0), 60), (:rinse, 1), (:air, 60)]) == 0.0
}

test "a dip and an airing follow their curves" {
  // 30 × (1 − e^(−6/3)) × (1 − e^(−10/10)) is 16.4.
  expect shade_after([(:vat(0), 6), (:air, 10), (:rinse, 1), (:air, 60)]).is_near(16.4, 0.2)
}

test "two short dips go deeper than the longest single one" {
  expect 29.9 < shade_after([(:vat(0), 600), (:air, 600)]) <= 30.0
  expect shade_after([(:vat(0), 8), (:air, 30), (:vat(0), 8), (:air, 30)]) > 50.0
}

test "a stain needs air too" {
  var patch = Patch { stains: [Stain { drip: 0, drop: 1000, dye: Dye { loose: 1000 } }] }
  var liquors = List<Liquor>()
  patch.dwell(Stay { medium: :air, time: 2500 }, edit liquors)
  patch.dwell(Stay { medium: :rinse, time: 100 }, edit liquors)
  expect patch.all_dye() == Dye { loose: 0, blue: 200 }
}
