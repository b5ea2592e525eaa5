// One run of the mill. A plain leader is threaded first, and draws the cloth in behind it, so every
// patch makes the whole journey. At each step, every patch moves on by one station.
import ./cloth { Patch, Speed, Stain, cloth_length, patch_count, patch_length, travel_time }
import ./course { Course }
import ./drips { Drip, find_drips }
import ./dye { Amount, Dye, Liquor, Milliseconds }
import ./geometry { Point }
import ./house { House }

// How a patch was when it left a stretch, and if that was a dip, how strong the vat was then.
pub data Entry { dye: Dye, vat_strength: Amount? }

pub type Mill {
  pub readonly course: Course,
  pub readonly speed: Speed,
  pub readonly drips: List<Drip>,
  pub readonly liquors: List<Liquor>,
  // The first patch is the head of the cloth.
  pub readonly patches: List<Patch>,
  pub readonly diaries: List<List<Entry>>,
  pub readonly steps: Size,
  // The dye that has gathered at each drip, and hasn't yet fallen.
  beads: List<Amount>,
}

pub fn Mill.new(house: House, path: [Point], speed: Speed) -> Mill {
  course = Course(house, path)
  drips = find_drips(house, course, speed)
  Mill {
    beads: List.filled(drips.size, 0),
    course,
    speed,
    drips,
    liquors: house.vats.map(vat => vat.fresh_liquor()),
    patches: List.filled(patch_count, Patch {}),
    diaries: List.filled(patch_count, List<Entry>()),
    steps: 0,
  }
}

// The run ends when the tail has left the last station.
pub fn Mill.total_steps(self) -> Int { @course.stations.size + patch_count }

pub fn Mill.is_finished(self) -> Bool { @steps >= @total_steps() }

pub fn Mill.elapsed(self) -> Milliseconds { travel_time(@steps * patch_length, @speed) }

pub fn run_time(course: Course, speed: Speed) -> Milliseconds {
  travel_time(course.length() + cloth_length, speed)
}

// Which patch is at a station, or none if the leader is there.
pub fn Mill.patch_at(self, station: Int) -> Int? {
  index = @steps - 1 - station
  if 0 <= index < @patches.size { index } else { none }
}

// How many patches go to make each of a drip's drops. They differ, so that drips don't keep time.
pub fn patches_per_drop(drip: Size) -> Int { 37 + drip * 11 % 23 }

spec fn is_airing(course: Course, steps: Int, patch: Int) -> Bool {
  station = steps - 1 - patch
  0 <= station < course.stations.size and course.stations[station].medium == :air
}

pub fn Mill.advance(edit self) {
  // In a running mill, only cloth that's in the air changes its blue.
  claim @patches.size == old @patches.size
  claim every index in 0..@patches.size {
    is_airing(@course, @steps, index)
      or @patches[index].ground.blue == (old @patches)[index].ground.blue
  }

  if @is_finished() { return }
  started = @elapsed()
  @steps += 1
  @dwell(@elapsed() - started)
  @shed_drops()
  @write_diaries()
}

pub fn Mill.run_to_end(edit self) {
  while not @is_finished() { @advance() }
}

fn Mill.dwell(edit self, time: Milliseconds) {
  for index in max(@steps - @course.stations.size, 0)..min(@steps, @patches.size) {
    station = @course.stations[@steps - 1 - index]
    @patches[index].dwell(station.stay(time), edit @liquors)
  }
}

fn Mill.shed_drops(edit self) {
  for index, drip in @drips {
    source = @patch_at(drip.from) else continue
    @beads[index] += @patches[source].ground.shed()
    if (source + 1) % patches_per_drop(index) != 0 { continue }

    drop = Dye { loose: replace(edit @beads[index], 0) }
    onto = drip.onto else continue
    target = @patch_at(onto) else continue
    @patches[target].stains.push(Stain { drip: index, dye: drop })
  }
}

fn Mill.write_diaries(edit self) {
  for stretch in @course.stretches {
    index = @patch_at(stretch.end - 1) else continue
    vat_strength = if stretch.medium is :vat(vat) { some(@liquors[vat].strength()) } else { none }
    @diaries[index].push(Entry { dye: @patches[index].all_dye(), vat_strength })
  }
}
