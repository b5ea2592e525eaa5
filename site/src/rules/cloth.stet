// The cloth is a row of short patches, each of which is dyed by where it is and for how long.
import ./dye { Amount, Dye, Liquor, Milliseconds }

// Lengths are in centimeters, and speeds in centimeters a second.
pub const patch_length = 5
pub const patch_count = 800
pub const cloth_length = patch_length * patch_count
pub const slowest = 10
pub const fastest = 60

pub type Length = Int where it >= 0
pub type Speed = Int where slowest <= it <= fastest

pub fn travel_time(length: Length, speed: Speed) -> Milliseconds {
  // This is the length over the speed, to within a millisecond.
  claim result * speed <= length * 1000 < (result + 1) * speed

  length * 1000 / speed
}

pub type Medium = air | vat(index: Size) | rinse

// The dye that one drop left, and which of the run's drips it fell from.
pub data Stain { drip: Size, dye: Dye }

// Stains are kept apart from the ground color, so that each can be traced to its drip.
pub data Patch { ground: Dye = Dye {}, stains: List<Stain> = [] }

pub fn Patch.shade(self) -> Int { @ground.blue + @stains.sum(stain => stain.dye.blue) }

// The ground and the stains together, as they look.
pub fn Patch.all_dye(self) -> Dye {
  Dye { loose: @ground.loose + @stains.sum(stain => stain.dye.loose), blue: @shade() }
}

pub fn Patch.dwell(edit self, medium: Medium, time: Milliseconds, edit liquors: List<Liquor>) {
  // Nothing but the air makes blue, and the rinse leaves nothing else.
  claim if medium != :air { @ground.blue == old @ground.blue }
  claim @stains.size == old @stains.size
  claim if medium != :air {
    every i in 0..@stains.size { @stains[i].dye.blue == (old @stains)[i].dye.blue }
  }

  claim if medium == :rinse {
    @ground.loose == 0 and every stain in @stains { stain.dye.loose == 0 }
  }

  match medium {
    :vat(index) => @ground.soak(edit liquors[index], time)
    :air => {
      @ground.air(time)
      for edit stain in @stains { stain.dye.air(time) }
    }
    :rinse => {
      @ground.rinse()
      for edit stain in @stains { stain.dye.rinse() }
    }
  }
}
