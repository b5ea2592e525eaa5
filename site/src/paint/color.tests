test "cloth is yellowish green from the vat, and blue once it's aired" {
  (wet, aired) = (color_of(Dye { loose: 250_000 }), color_of(Dye { blue: 250_000 }))
  expect wet.green > wet.red > wet.blue + 100.0
  expect aired.blue > aired.green > aired.red
}

test "cloth of the swatch's shade has the swatch's color, and deeper is always darker" {
  for shade in 1..1300 {
    expect color_of(Dye { blue: shade * 1000 }).css() == color_of_shade(shade).css()
    expect color_of_shade(shade).green < color_of_shade(shade - 1).green
  }
}

expect color_of_shade(5000) == color_of_shade(1300)
