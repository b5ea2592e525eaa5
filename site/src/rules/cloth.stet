// The cloth is a row of short patches, each of which is dyed by where it is and for how long.
import ./dye { Amount, Dye, Liquor, Milliseconds, is_aired, is_rinsed, is_soaked }

// Lengths are in centimeters, and speeds in centimeters a second.
pub const patch_length = 5
pub const patch_count = 800
pub const cloth_length = patch_length * patch_count
pub const slowest = 10
pub const fastest = 60

pub type Length = Int where it >= 0
pub type Speed = Int where slowest <= it <= fastest

pub fn travel_time(length: Length, speed: Speed) -> Milliseconds {
  // This is the length over the speed, to within a millisecond.
  claim result * speed <= length * 1000 < (result + 1) * speed

  length * 1000 / speed
}

// How long the cloth takes to move on by one patch, once it has made this many steps. It varies by
// a millisecond, so that rounding never builds up.
pub fn step_time(steps: Size, speed: Speed) -> Milliseconds {
  claim result == (steps + 1) * 5000 / speed - steps * 5000 / speed

  travel_time((steps + 1) * patch_length, speed) - travel_time(steps * patch_length, speed)
}

pub type Medium = air | vat(index: Size) | rinse

// A moment that a patch spends in one place. A breeze makes its time in the air count double.
pub data Stay { medium: Medium, time: Milliseconds, is_breezy: Bool = false }

// Which of the run's drips a drop fell from, how much loose dye it landed with, and what has become
// of that.
pub data Stain { drip: Size, drop: Amount, dye: Dye }

// Stains are kept apart from the ground color, so that each can be traced to its drip.
pub data Patch {
  ground: Dye = Dye {},
  stains: List<Stain> = [],
  // Every stay that has acted on this patch, in order. Only proofs have this.
  stays: ProofOnly<List<Stay>> = proof_only([]),
}

pub fn Patch.shade(self) -> Int { @ground.blue + @stains.sum(stain => stain.dye.blue) }

// The ground and the stains together, as they look.
pub fn Patch.all_dye(self) -> Dye {
  Dye { loose: @ground.loose + @stains.sum(stain => stain.dye.loose), blue: @shade() }
}

// Whether all of a patch's dye is blue, with none loose in its ground or its stains.
pub spec fn is_fast(patch: Patch) -> Bool {
  patch.ground.loose == 0 and every stain in patch.stains { stain.dye.loose == 0 }
}

pub spec fn dye_in(patch: Patch) -> Int {
  patch.ground.loose
    + patch.ground.blue
    + patch.stains.sum(stain => stain.dye.loose + stain.dye.blue)
}

pub spec fn dye_in_vats(liquors: [Liquor]) -> Int { liquors.sum(liquor => liquor.dye) }

pub spec fn are_no_stronger(before: [Liquor], after: [Liquor]) -> Bool {
  after.size == before.size and every i in 0..before.size {
    after[i].strength() <= before[i].strength()
      and after[i].dye <= before[i].dye
      and after[i].volume == before[i].volume
  }
}

// What a stay does to a stain. It does the same to the ground, except that a vat soaks that.
pub spec fn is_weathered(before: Dye, after: Dye, stay: Stay) -> Bool {
  match stay.medium {
    :air => is_aired(before, after, if stay.is_breezy { 2 * stay.time } else { stay.time })
    :rinse => is_rinsed(before, after)
    :vat(_) => after == before
  }
}

// Each stain that was there before is still there, and has only been weathered.
pub spec fn keeps_stains(before: Patch, after: Patch, stay: Stay) -> Bool {
  before.stains.size <= after.stains.size and every i, stain in before.stains {
    after.stains[i].drip == stain.drip
      and after.stains[i].drop == stain.drop
      and is_weathered(stain.dye, after.stains[i].dye, stay)
  }
}

pub fn Patch.dwell(edit self, stay: Stay, edit liquors: List<Liquor>) {
  // Nothing but the air makes blue, and the rinse leaves nothing else.
  claim @stains.size == old @stains.size and keeps_stains(old self, self, stay)
  claim are_no_stronger(old liquors, liquors) and @stays == old @stays + [stay]
  claim match stay.medium {
    :vat(index) => is_soaked(old @ground, @ground, (old liquors)[index].strength(), stay.time)
    else => is_weathered(old @ground, @ground, stay) and liquors == old liquors
  }

  // Dye only moves between the vats and the cloth, until the rinse takes some.
  spec total = dye_in(old self) + dye_in_vats(old liquors)
  claim dye_in(self) + dye_in_vats(liquors) <= total
  claim stay.medium == :rinse or dye_in(self) + dye_in_vats(liquors) == total

  @stays = proof_only(@stays + [stay])
  match stay.medium {
    :vat(index) => @ground.soak(edit liquors[index], stay.time)
    :air => {
      exposure = if stay.is_breezy { stay.time * 2 } else { stay.time }
      @ground.air(exposure)
      for edit stain in @stains { stain.dye.air(exposure) }
    }
    :rinse => {
      @ground.rinse()
      for edit stain in @stains { stain.dye.rinse() }
    }
  }
}
