// What woad does to cloth. It soaks in loose and yellowish green, and only the air turns it into
// the blue that a rinse can't shift. Amounts are whole numbers, so every run is exactly repeatable.
import json { Json }

pub type Amount = Int where it >= 0
pub type Milliseconds = Int where it >= 0
pub type Volume = Int where it > 0

// Shades are told in points, from 0 for undyed cloth to about 100 for the deepest blue.
pub const per_point = 10_000

// Each of these is how long its process takes to get about two thirds of the way.
const soaking_time = 3000
const airing_time = 10_000

// A drip takes one part in this many of the loose dye from the cloth that passes it.
const drip_share = 120

pub fn in_points(amount: Int) -> F64 { F64(amount) / F64(per_point) }

// The dye in a vat, whose volume is counted in patches of cloth.
pub data Liquor is Json { dye: Amount, volume: Volume }

// The most loose dye that cloth can take up from this liquor.
pub fn Liquor.strength(self) -> Amount {
  claim result * @volume <= @dye < (result + 1) * @volume

  @dye / @volume
}

pub data Dye { loose: Amount = 0, blue: Amount = 0 }

// Whether `part` is to `whole` as `time` is to `time + pace`, rounded down.
pub spec fn is_portion(part: Int, whole: Int, time: Int, pace: Int) -> Bool {
  0 <= part <= whole and part * (time + pace) <= whole * time < (part + 1) * (time + pace)
}

// A dip makes no blue, and brings the loose dye toward the vat's strength at a pace of 3 seconds.
pub spec fn is_soaked(before: Dye, after: Dye, strength: Int, time: Int) -> Bool {
  after.blue == before.blue
    and is_portion(after.loose - before.loose, max(strength - before.loose, 0), time, 3000)
}

// Air makes blue only out of loose dye, at a pace of 10 seconds.
pub spec fn is_aired(before: Dye, after: Dye, time: Int) -> Bool {
  after.blue + after.loose == before.blue + before.loose
    and is_portion(after.blue - before.blue, before.loose, time, 10_000)
}

pub spec fn is_rinsed(before: Dye, after: Dye) -> Bool {
  after.loose == 0 and after.blue == before.blue
}

pub fn Dye.soak(edit self, edit liquor: Liquor, time: Milliseconds) {
  claim is_soaked(old self, self, old liquor.strength(), time)

  // The vat loses just what the cloth gains.
  claim @loose >= old @loose and @loose + liquor.dye == old @loose + old liquor.dye
  claim liquor.strength() <= old liquor.strength()

  // However long a dip is, it can't pass the vat's strength. That's why deep shades need several.
  claim @loose <= max(old @loose, old liquor.strength())

  taken = portion(max(liquor.strength() - @loose, 0), time, soaking_time)
  @loose += taken
  liquor.dye -= taken
}

pub fn Dye.air(edit self, time: Milliseconds) {
  claim is_aired(old self, self, time)

  turned = portion(@loose, time, airing_time)
  @loose -= turned
  @blue += turned
}

// Gives up a little loose dye to a drip, and returns how much.
pub fn Dye.shed(edit self) -> ignorable Amount {
  claim @blue == old @blue and @loose + result == old @loose

  lost = @loose / drip_share
  @loose -= lost
  lost
}

pub fn Dye.rinse(edit self) {
  claim is_rinsed(old self, self)

  @loose = 0
}

// One short step of a process that slows as it nears its end.
fn portion(amount: Amount, time: Milliseconds, pace: Milliseconds) -> Amount {
  require pace > 0
  claim result <= amount

  amount * time / (time + pace)
}
