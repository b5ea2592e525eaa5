type SealCount = Int where 0 <= it <= 3

const terms = Terms { shade: 200, fade: 2, seconds: 1 }

// A bolt that earns so many seals, or is sent back.
fn earning(seals: SealCount?) -> Findings {
  earned = seals else return Findings { shade: 0, fade: 0, streaks: 0, seconds: 0 }
  Findings { shade: 200, fade: 3 - earned, streaks: 3 - earned, seconds: 3 - earned }
}

test "an account keeps its latest twelve bolts, and its best sale for good" {
  var account = Account {}
  account.record(Plan {}, earning(2), terms)
  for _ in 0..13 { account.record(Plan {}, earning(none), terms) }
  expect account.attempts.map(attempt => attempt.number)
    == [14, 13, 12, 11, 10, 9, 8, 7, 6, 5, 4, 3, 1]
  expect account.best == 2
}

type Repeats = Int where 1 <= it <= 14

test "the daybook is the latest twelve and the best, of all the bolts that were ever dyed" (
  runs: List<(SealCount?, Repeats)>,
) {
  var account = Account {}, dyed = List<Attempt>(), best: (Int, Int)? = none
  for seals in runs.flat_map(((earned, repeats)) => List.filled(repeats, earned)) {
    number = dyed.size + 1
    dyed.insert(0, Attempt {
      number,
      plan: Plan { speed: 10 + number % 50 },
      findings: earning(seals),
    })

    if seals is some(earned) and earned >= (best?.1 else 0) { best = (number, earned) }

    account.record(dyed[0].plan, dyed[0].findings, terms)
    expect account.attempts == dyed.filter(it => it.number > number - 12 or best?.0 == it.number)
    expect find_best(account.attempts, terms).map(it => account.attempts[it].number) == best?.0
  }
}

test "a saved plan that crosses itself, or has too many rollers, isn't threaded" {
  crossed = Plan { rollers: [Point(400, 250), Point(400, 100), Point(200, 300)] }
  crowded = Plan { rollers: List.filled_by(5, i => Point(100 + 50 * i, 100)) }
  expect each(crossed, crowded).threading(:milk).rollers.is_empty()
  expect crowded.threading(:perse).rollers == crowded.rollers
}

test "a saved plan that goes under the floor isn't threaded" {
  tunnel = Plan { rollers: [Point(100, 470), Point(600, 470)], is_tied: true }
  expect tunnel.threading(:milk).rollers.is_empty()
}
