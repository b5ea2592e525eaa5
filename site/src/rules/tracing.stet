// Following a patch of a finished bolt back through the mill.
import ./cloth { Patch, Stain, step_time }
import ./dye { Dye, Liquor }
import ./mill { Mill }
import ./verdict { Tenths, is_streak, to_tenths }

const stain_reach = 8

// The span that a drip fell from, and the one that it fell on.
pub data Source { from: Size, onto: Size }

pub fn source_of(mill: Mill, drip: Size) -> Source {
  onto = mill.drips[drip].onto else panic("a drip that misses the cloth can't have stained it")
  stations = mill.course.stations
  Source { from: stations[mill.drips[drip].from].span, onto: stations[onto].span }
}

// What each of a patch's stains is said to have added to its shade.
pub fn blue_added(patch: Patch) -> List<Tenths> {
  // As they're shown, the ground and the stains sum to the whole, and none is out by a tenth.
  claim to_tenths(patch.ground.blue) + result.sum() == to_tenths(patch.shade())
  claim result.size == patch.stains.size
  claim every index, stain in patch.stains { (result[index] * 1000 - stain.dye.blue).abs() < 1000 }

  var added = List<Tenths>(), blue = Int(patch.ground.blue)
  for done, stain in patch.stains {
    invariant blue == patch.ground.blue + patch.stains[..done].sum(it => it.dye.blue)
    invariant to_tenths(patch.ground.blue) + added.sum() == to_tenths(blue)

    added.push(to_tenths(blue + stain.dye.blue) - to_tenths(blue))
    blue += stain.dye.blue
  }

  added
}

pub fn streaked_patches(mill: Mill) -> List<Int> {
  var found = List<Int>()
  for index, patch in mill.patches {
    if patch.stains.any(is_streak) { found.push(index) }
  }

  found
}

// A stain is too narrow to point at exactly, so this finds the nearest that's close to a patch.
pub fn nearby_stain(mill: Mill, pointed: Int) -> Int? {
  for distance in 0..=stain_reach {
    for index in [pointed - distance, pointed + distance] {
      if mill.patches.get(index) is some(patch) and not patch.stains.is_empty() { return index }
    }
  }

  none
}

// The ground that a run would give its head. The rest of the cloth needn't be waited for.
pub fn head_of(take mill: Mill) -> Dye {
  while mill.steps < mill.course.stations.size { mill.advance() }
  mill.patches[0].ground
}

// The vats as this patch last found them. One that it didn't visit was never weakened.
pub fn liquors_met(mill: Mill, patch: Int) -> List<Liquor> {
  var liquors = copy mill.liquors
  for index in 0..mill.course.stretches.size { restore_vat(edit liquors, mill, patch, index) }
  liquors
}

fn restore_vat(edit liquors: List<Liquor>, mill: Mill, patch: Int, stretch: Int) {
  :vat(vat) = mill.course.stretches[stretch].medium else return
  strength = mill.diaries[patch][stretch].vat_strength else return
  liquors[vat].dye = strength * liquors[vat].volume
}

// How the patch looked at every station. Its diary only has the end of each stretch, so the
// stations in between are worked out again.
pub fn looks_along_course(mill: Mill, patch: Int) -> List<Dye> {
  var looks = List<Dye>(), replayed = Patch {}, liquors = copy mill.liquors
  for index, stretch in mill.course.stretches {
    restore_vat(edit liquors, mill, patch, index)
    for place in stretch.start..stretch.end {
      station = mill.course.stations[place]
      replayed.dwell(station.stay(step_time(patch + place, mill.speed)), edit liquors)
      if mill.drips.any(drip => drip.from == place) { replayed.ground.shed() }
      for stain in mill.patches[patch].stains {
        if mill.drips[stain.drip].onto == place {
          replayed.stains.push(Stain { ..stain, dye: Dye { loose: stain.drop } })
        }
      }

      looks.push(replayed.all_dye())
    }

    replayed.ground = mill.diaries[patch][index].ground
  }

  looks
}
