import ./dye { Dye }

const terms = Terms { shade: 300, fade: 20, seconds: 100 }
const perfect = Findings { shade: 300, fade: 20, streaks: 0, seconds: 100 }

test "a bolt is measured by its ground color, and its visible stains are counted" {
  stains: List<Stain> = [
    Stain { drip: 0, dye: Dye { blue: 90_000 } },
    Stain { drip: 1, dye: Dye { blue: 4999 } },
  ]
  patches = [
    Patch { ground: Dye { blue: 320_000, loose: 50_000 } },
    Patch { ground: Dye { blue: 280_000 }, stains },
    Patch { ground: Dye { blue: 290_000 } },
  ]
  expect measure(patches, 7) == Findings { shade: 297, fade: 40, streaks: 1, seconds: 7 }
}

test "a shade matches within one point" {
  matches = [289, 290, 310, 311].map(shade => terms.compare(Findings { ..perfect, shade }))
  expect matches == [:too_pale, :exact, :exact, :too_deep]
}

test "each fault costs one seal, and the wrong shade costs the sale" {
  expect terms.award(perfect) == 3
  expect terms.award(Findings { ..perfect, fade: 21 }) == 2
  expect terms.award(Findings { ..perfect, streaks: 1 }) == 2
  expect terms.award(Findings { ..perfect, seconds: 101 }) == 2
  expect terms.award(Findings { ..perfect, shade: 311 }) is none
}
