// What the customer makes of a finished bolt.
import json { Json }
import ./cloth { Patch, Stain }
import ./dye { per_point }
import ./mill { Mill }

// Shades are judged in tenths of a point, just as they're shown, so a figure never seems to
// disagree with its verdict.
pub type Tenths = Int

pub const shade_tolerance: Tenths = 10

// A fainter stain than this can't be seen.
const faintest_streak = per_point / 2

// `fade` is the most that the ground color may vary along the bolt.
pub data Terms { shade: Tenths, fade: Tenths, seconds: Int }

pub data Findings is Json { shade: Tenths, fade: Tenths, streaks: Int, seconds: Int }

pub type Match = too_pale | exact | too_deep
pub type Seal = level | clean | prompt

pub fn to_tenths(amount: Int) -> Tenths { (amount * 10 + per_point / 2) / per_point }

pub fn show(tenths: Tenths) -> Text { (F64(tenths) / 10.0).to_fixed(1) }

pub fn is_streak(stain: Stain) -> Bool { stain.dye.blue >= faintest_streak }

pub fn inspect(mill: Mill) -> Findings {
  // The shade is the average blue of the 800 patches' ground, to the nearest tenth of a point.
  claim -500 * 800
    <= mill.patches.sum(patch => patch.ground.blue) - result.shade * 1000 * 800
    < 500 * 800

  // No two patches differ by more than the fade, and some two differ by that much.
  claim every a in mill.patches {
    every b in mill.patches { a.ground.blue - b.ground.blue < result.fade * 1000 + 500 }
  }

  claim any a in mill.patches {
    any b in mill.patches { a.ground.blue - b.ground.blue >= result.fade * 1000 - 500 }
  }

  // A bolt passes as clean just when it has no stain of half a point or more.
  claim (result.streaks == 0) == every patch in mill.patches {
    every stain in patch.stains { stain.dye.blue < 5000 }
  }

  claim (result.seconds - 1) * 1000 < mill.elapsed() <= result.seconds * 1000

  findings_of(mill.patches, mill.elapsed().ceil_div(1000))
}

fn findings_of(patches: [Patch], seconds: Int) -> Findings {
  grounds = patches.map(patch => Int(patch.ground.blue))
  Findings {
    shade: to_tenths(grounds.sum() / grounds.size),
    fade: to_tenths((grounds.max() else 0) - (grounds.min() else 0)),
    streaks: patches.sum(patch => patch.stains.count(is_streak)),
    seconds,
  }
}

// How much loose dye the cloth took into the rinse, and so lost. Like the shade, it's the average
// of the ground.
pub fn rinsed_out(mill: Mill) -> Tenths {
  var lost = 0
  for index in 1..mill.course.stretches.size {
    if mill.course.stretches[index].medium == :rinse {
      lost += mill.diaries.sum(diary => diary[index - 1].ground.loose)
    }
  }

  to_tenths(lost / mill.diaries.size)
}

pub fn Terms.compare(self, findings: Findings) -> Match {
  claim (result == :exact) == (@shade - 10 <= findings.shade <= @shade + 10)
  claim if result == :too_pale { findings.shade < @shade }
  claim if result == :too_deep { findings.shade > @shade }

  if findings.shade < @shade - shade_tolerance { return :too_pale }
  if findings.shade > @shade + shade_tolerance { :too_deep } else { :exact }
}

pub fn Terms.is_met(self, seal: Seal, findings: Findings) -> Bool {
  match seal {
    :level => findings.fade <= @fade
    :clean => findings.streaks == 0
    :prompt => findings.seconds <= @seconds
  }
}

// How many seals the bolt is given, or none if it's sent back.
pub fn Terms.award(self, findings: Findings) -> Int? {
  // However well it's made otherwise, nobody is sold the wrong blue.
  claim (result is none) == (@compare(findings) != :exact)
  claim if result is some(seals) {
    seals
      == Int(findings.fade <= @fade)
        + Int(findings.streaks == 0)
        + Int(findings.seconds <= @seconds)
  }

  if @compare(findings) != :exact { return none }
  Seal.all.count(seal => @is_met(seal, findings))
}
