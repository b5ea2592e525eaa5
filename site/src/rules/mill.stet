// One run of the mill. A plain leader is threaded first, and draws the cloth in behind it, so every
// patch makes the whole journey. At each step, every patch moves on by one station.
import ./cloth {
  Patch, Speed, Stain, Stay, are_no_stronger, cloth_length, dye_in, dye_in_vats, is_fast,
  is_weathered, keeps_stains, patch_count, patch_length, step_time, travel_time,
}
import ./course { Course, Station }
import ./drips { Drip, find_drips, lands_before_rinse }
import ./dye { Amount, Dye, Liquor, Milliseconds }
import ./geometry { Point }
import ./house { House }

// How a patch was when it left a stretch, and if that was a dip, how strong the vat was then.
// `dye` is its ground and its stains together.
pub data Entry { dye: Dye, ground: Dye, vat_strength: Amount? }

pub type Mill {
  pub readonly course: Course,
  pub readonly speed: Speed,
  pub readonly drips: List<Drip>,
  // The vats as the run found them, and as they are now.
  pub readonly found: List<Liquor>,
  pub readonly liquors: List<Liquor>,
  // The first patch is the head of the cloth.
  pub readonly patches: List<Patch>,
  pub readonly diaries: List<List<Entry>>,
  pub readonly steps: Size,
  // The dye that has gathered at each drip, and hasn't yet fallen.
  beads: List<Amount>,
}
  claim @patches.size == patch_count and @steps <= @course.stations.size + patch_count
  claim are_no_stronger(@found, @liquors)
  claim every drip in @drips { lands_before_rinse(drip, @course) }
  // Each patch has stayed once at every station that it has reached, in order, for one step's time.
  claim every index, patch in @patches {
    patch.stays.size == (place_of(index, @steps) + 1).clamp(0, @course.stations.size)
      and every place, stay in patch.stays {
        stay == @course.stations[place].stay(step_time(index + place, @speed))
      }
  }
  // Every stain can be traced to a drip that lands on cloth.
  claim every patch in @patches {
    every stain in patch.stains {
      stain.drip < @drips.size and @drips[stain.drip].onto is not none
    }
  }
  // From the final rinse on, the cloth has no loose dye.
  claim @course.final_rinse() is some(rinse)
    and every index, patch in @patches { place_of(index, @steps) < rinse or is_fast(patch) }

// A patch's station. Below 0 it's on the feed reel, and past the last one it's on the bolt.
spec fn place_of(patch: Int, steps: Int) -> Int { steps - 1 - patch }

// The harm that must never happen: a customer getting cloth whose dye would wash out.
pub proof fn finished_bolt_is_fast(mill: Mill) {
  require mill.is_finished()
  claim mill.patches.size == 800 and every patch in mill.patches { is_fast(patch) }
}

// Every patch of a finished bolt has been through every stretch, and was in that dye, air or water
// for the stretch's length over the speed, to within a millisecond.
pub proof fn time_follows_from_length(mill: Mill, patch: Int, index: Int) {
  require mill.is_finished() and 0 <= patch < patch_count
  require 0 <= index < mill.course.stretches.size

  spec stretch = mill.course.stretches[index]
  spec centimeters = 5 * (stretch.end - stretch.start)
  spec stays = mill.patches[patch].stays[stretch.start..stretch.end]

  claim stretch.length() == centimeters
  claim every stay in stays { stay.medium == stretch.medium }
  claim (stays.sum(stay => stay.time) * mill.speed - centimeters * 1000).abs() < mill.speed

  stays_add_up(mill, patch, stretch.start, stretch.end)
}

// A run takes the time that was promised for it, which is the course and 40 m over the speed.
pub proof fn run_takes_its_time(mill: Mill) {
  require mill.is_finished()
  claim mill.elapsed() == run_time(mill.course, mill.speed)
  claim mill.elapsed() == (5 * mill.course.stations.size + 4000) * 1000 / mill.speed
}

// A run of stays takes as long as the clock says, since each begins when the one before it ends.
proof fn stays_add_up(mill: Mill, patch: Int, start: Int, end: Int) {
  require 0 <= patch < patch_count and 0 <= start <= end <= mill.patches[patch].stays.size
  claim mill.patches[patch].stays[start..end].sum(stay => stay.time)
    == (patch + end) * 5000 / mill.speed - (patch + start) * 5000 / mill.speed

  if start < end { stays_add_up(mill, patch, start, end - 1) }
}

// The vats are fresh, unless `vats` says how earlier work left them.
pub fn Mill.new(house: House, path: [Point], speed: Speed, vats: List<Liquor>? = none) -> Mill {
  claim result.found == (vats else house.fresh_liquors()) and result.liquors == result.found
  claim result.course.path == path and result.speed == speed and result.steps == 0
  claim every patch in result.patches { patch.ground == Dye {} and patch.stains.is_empty() }
  claim every bead in result.beads { bead == 0 }

  // These are the drips that the plumb lines are drawn from, so no other can stain the bolt.
  claim identical(result.drips, find_drips(house, Course(house, path), speed))

  course = Course(house, path)
  if course.final_rinse() is none { panic("the cloth isn't tied on through the rinse") }
  drips = find_drips(house, course, speed)
  found = vats else house.fresh_liquors()
  Mill {
    beads: List.filled(drips.size, 0),
    course,
    speed,
    drips,
    found,
    liquors: found,
    patches: List.filled(patch_count, Patch {}),
    diaries: List.filled(patch_count, List<Entry>()),
    steps: 0,
  }
}

// The run ends when the tail has left the last station.
pub fn Mill.total_steps(self) -> Int { @course.stations.size + patch_count }

pub fn Mill.is_finished(self) -> Bool {
  claim result == (place_of(799, @steps) >= @course.stations.size)

  @steps >= @total_steps()
}

pub fn Mill.elapsed(self) -> Milliseconds { travel_time(@steps * patch_length, @speed) }

pub fn run_time(course: Course, speed: Speed) -> Milliseconds {
  travel_time(course.length() + cloth_length, speed)
}

// Which patch is at a station, or none if the leader is there.
pub fn Mill.patch_at(self, station: Int) -> Int? { patch_after(@steps, station) }

fn patch_after(steps: Size, station: Int) -> Int? {
  index = steps - 1 - station
  if 0 <= index < patch_count { index } else { none }
}

// How many patches go to make each of a drip's drops. They differ, so that drips don't keep time.
pub fn patches_per_drop(drips: [Drip], index: Size) -> Int {
  (usual, beneath) = (37 + index * 11 % 23, drips[index].patches_beneath())

  // A drop has to fall while there's cloth to catch it, however briefly that is.
  if 0 < beneath < usual { beneath } else { usual }
}

// What a stay does to the ground, in vats that are no stronger than these.
spec fn is_dyed(before: Dye, after: Dye, stay: Stay, liquors: [Liquor]) -> Bool {
  :vat(vat) = stay.medium else return is_weathered(before, after, stay)
  after.blue == before.blue
    and vat < liquors.size
    and before.loose <= after.loose <= max(before.loose, liquors[vat].strength())
}

// The first half of a step: a patch stays at its station, if it's at one.
spec fn has_dwelt(
  before: Patch,
  after: Patch,
  station: Station?,
  time: Milliseconds,
  liquors: [Liquor],
) -> Bool {
  here = station else return identical(after, before)
  is_dyed(before.ground, after.ground, here.stay(time), liquors)
    and after.stays == before.stays + [here.stay(time)]
    and after.stains.size == before.stains.size
    and keeps_stains(before, after, here.stay(time))
}

// The second half: it loses loose dye only where a drip falls from, and is stained only where one
// lands. A new stain names that drip, and has no blue yet.
spec fn has_dripped(before: Patch, after: Patch, place: Int, drips: [Drip]) -> Bool {
  after.stays == before.stays
    and after.ground.blue == before.ground.blue
    and after.ground.loose <= before.ground.loose
    and (after.ground.loose == before.ground.loose or any drip in drips { drip.from == place })
    and before.stains.size <= after.stains.size
    and every i, stain in after.stains {
      if i < before.stains.size {
        stain == before.stains[i]
      } else {
        stain.dye.blue == 0
          and stain.dye.loose == stain.drop
          and stain.drip < drips.size
          and drips[stain.drip].onto is some(onto)
          and onto == place
      }
    }
}

spec fn Mill.total_dye(self) -> Int { dye_in_vats(@liquors) + @patches.sum(dye_in) + @beads.sum() }

pub fn Mill.advance(edit self) {
  claim identical(@course, old @course) and identical(@drips, old @drips) and @speed == old @speed
  claim @found == old @found
  claim @patches.size == old @patches.size
  claim if old @is_finished() { identical(self, old self) } else { @steps == old @steps + 1 }

  // No dye comes from nowhere, and no vat gets stronger.
  claim @total_dye() <= old @total_dye() and are_no_stronger(old @liquors, @liquors)

  // Each patch dwells for as long as the step takes on the clock, and then drips. That's all.
  claim old @is_finished() or every index in 0..patch_count {
    place = place_of(index, @steps)
    any between: Patch {
      has_dwelt(
        (old @patches)[index],
        between,
        @course.stations.get(place),
        @elapsed() - old @elapsed(),
        old @liquors,
      ) and has_dripped(between, @patches[index], place, @drips)
    }
  }

  if @is_finished() { return }
  time = step_time(@steps, @speed)
  @steps += 1
  dwell(edit @patches, edit @liquors, @course.stations, @steps, time)
  shed_drops(edit @patches, edit @beads, @drips, @steps)
  @write_diaries()
}

pub fn Mill.run_to_end(edit self) {
  claim @is_finished() and identical(@course, old @course) and @speed == old @speed
  claim @total_dye() <= old @total_dye() and are_no_stronger(old @liquors, @liquors)
  claim @found == old @found
  claim terminates

  while not @is_finished() {
    decreases @total_steps() - @steps

    @advance()
  }
}

fn dwell(
  edit patches: List<Patch>,
  edit liquors: List<Liquor>,
  stations: [Station],
  steps: Size,
  time: Milliseconds,
) {
  claim patches.size == old patches.size and are_no_stronger(old liquors, liquors)
  claim patches.sum(dye_in) + dye_in_vats(liquors)
    <= (old patches).sum(dye_in) + dye_in_vats(old liquors)
  claim every i in 0..patches.size {
    has_dwelt((old patches)[i], patches[i], stations.get(place_of(i, steps)), time, old liquors)
  }

  for index in max(steps - stations.size, 0)..min(steps, patches.size) {
    invariant patches.size == old patches.size and are_no_stronger(old liquors, liquors)

    patches[index].dwell(stations[steps - 1 - index].stay(time), edit liquors)
  }
}

fn shed_drops(edit patches: List<Patch>, edit beads: List<Amount>, drips: [Drip], steps: Size) {
  claim patches.size == old patches.size
  claim patches.sum(dye_in) + beads.sum() <= (old patches).sum(dye_in) + (old beads).sum()
  claim every i in 0..patches.size {
    has_dripped((old patches)[i], patches[i], place_of(i, steps), drips)
  }

  for index, drip in drips {
    invariant patches.sum(dye_in) + beads.sum() <= (old patches).sum(dye_in) + (old beads).sum()

    source = patch_after(steps, drip.from) else continue
    beads[index] += patches[source].ground.shed()
    if (source + 1) % patches_per_drop(drips, index) != 0 { continue }

    drop = replace(edit beads[index], 0)
    onto = drip.onto else continue
    target = patch_after(steps, onto) else continue
    patches[target].stains.push(Stain { drip: index, drop, dye: Dye { loose: drop } })
  }
}

fn Mill.write_diaries(edit self) {
  for stretch in @course.stretches {
    index = @patch_at(stretch.end - 1) else continue
    vat_strength = if stretch.medium is :vat(vat) { some(@liquors[vat].strength()) } else { none }
    patch = @patches[index]
    @diaries[index].push(Entry { dye: patch.all_dye(), ground: patch.ground, vat_strength })
  }
}
