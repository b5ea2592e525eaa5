import ./samples { overhang, path_through, sample_house }

fn streaky_bolt() -> Mill {
  var mill = Mill(sample_house(), path_through(sample_house(), overhang()), 35)
  mill.run_to_end()
  mill
}

test "every stain is traced to a span that hangs over the one that it fell on" {
  mill = streaky_bolt()
  sources = mill.patches.flat_map(patch => patch.stains.map(stain => source_of(mill, stain.drip)))
  expect Set.of(sources) == Set.of([Source { from: 4, onto: 3 }, Source { from: 4, onto: 1 }])
}

test "a patch's replay agrees with its diary, to a fifth of a point" {
  mill = streaky_bolt()
  patch = each(0, 10)
  looks = looks_along_course(mill, patch)
  for index, stretch in mill.course.stretches {
    (replayed, written) = (looks[stretch.end - 1], mill.diaries[patch][index].dye)
    expect (replayed.blue - written.blue).abs() + (replayed.loose - written.loose).abs() < 2000
  }
}

test "the tail finds the vat at its weakest" {
  mill = streaky_bolt()
  expect liquors_met(mill, 799)[0].strength() == mill.liquors[0].strength()
  expect liquors_met(mill, 0)[0].strength() > 298_000
}
