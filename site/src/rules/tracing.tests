import ./cloth { Speed }
import ./orders { Order }
import ./samples { overhang, path_through, random_path, sample_house }

fn streaky_bolt() -> Mill {
  var mill = Mill(sample_house(), path_through(sample_house(), overhang()), 35)
  mill.run_to_end()
  mill
}

test "every stain is traced to a span that hangs over the one that it fell on" {
  mill = streaky_bolt()
  sources = mill.patches.flat_map(patch => patch.stains.map(stain => source_of(mill, stain.drip)))
  expect Set.of(sources) == Set.of([Source { from: 4, onto: 3 }, Source { from: 4, onto: 1 }])
}

test "a patch's replay agrees with its diary, to a fifth of a point" {
  mill = streaky_bolt()
  patch = each(0, 10)
  looks = looks_along_course(mill, patch)
  for index, stretch in mill.course.stretches {
    (replayed, written) = (looks[stretch.end - 1], mill.diaries[patch][index].dye)
    expect (replayed.blue - written.blue).abs() + (replayed.loose - written.loose).abs() < 2000
  }
}

test "the tail finds the vat at its weakest" {
  mill = streaky_bolt()
  expect liquors_met(mill, 799)[0].strength() == mill.liquors[0].strength()
  expect liquors_met(mill, 0)[0].strength() > 298_000
}

test "in any room, a patch's diary accounts for all of its blue" (
  order: Order,
  seed: u32,
  speed: Speed,
) {
  set_time_limit(120s)
  house = order.house()
  var mill = Mill(house, random_path(order, seed), speed)
  mill.run_to_end()
  stretches = mill.course.stretches
  deepest =
    stretches.sum(it => if it.medium is :vat(vat) { house.vats[vat].strength * 10_000 } else { 0 })
  for index, patch in mill.patches {
    diary = mill.diaries[index]
    expect diary.size == stretches.size and diary.last()?.dye == Dye { blue: patch.shade() }
    for i in 1..diary.size {
      expect stretches[i].medium == :air or diary[i].dye.blue == diary[i - 1].dye.blue
    }

    // Each dip adds no more than its vat's strength, so a deep shade takes several.
    expect patch.ground.blue <= deepest

    // The page lists a patch's stains by their drips, so no two may share one.
    expect Set.of(patch.stains.map(stain => stain.drip)).size == patch.stains.size
  }
}
