// The figures that the maker carves by. None is given unless all of its own readings are known.
import ./notebook { ModeNumber, Target }
import ./plate { Plate }

// The hertz lost for each gram lost since the session just before, if the weight fell.
pub fn hertz_per_gram(plate: Plate, mode: ModeNumber, session: Size) -> F64? {
  claim (result is not none)
    == (session > 0
      and plate.peak_of(mode, session - 1) is not none
      and plate.peak_of(mode, session) is not none
      and plate.sessions[session].entry.grams < plate.sessions[session - 1].entry.grams)

  if session == 0 { return none }
  before = try plate.peak_of(mode, session - 1)
  after = try plate.peak_of(mode, session)
  grams_before = plate.sessions[session - 1].entry.grams
  grams_after = plate.sessions[session].entry.grams
  if grams_after < grams_before {
    (before.hertz - after.hertz) / (grams_before - grams_after)
  } else {
    none
  }
}

// Where the last session leaves a mode, by so many hertz.
pub type Standing = unknown | reached | below(gap: F64) | above(gap: F64, grams_to_go: F64?)

// Any smaller gap is printed as 0.0.
const least_gap = 0.05

pub fn standing(plate: Plate, target: Target) -> Standing {
  spec latest = plate.sessions.size - 1
  claim (result is :unknown) == (plate.peak_of(target.mode, latest) is none)
  claim if result is :above(_, grams) {
    (grams is not none) == (hertz_per_gram(plate, target.mode, latest) is some(rate) and rate > 0.0)
  }

  last = plate.sessions.size - 1
  peak = plate.peak_of(target.mode, last) else return :unknown
  gap = peak.hertz - target.hertz
  if gap.abs() < least_gap { return :reached }
  if gap < 0.0 { return :below(-gap) }
  if hertz_per_gram(plate, target.mode, last) is some(rate) and rate > 0.0 {
    :above(gap, gap / rate)
  } else {
    :above(gap, none)
  }
}

// How modes 2 and 5 stand to each other and to the weight. The stiffness is in millions.
pub data Balance { ratio: F64, stiffness: F64 }

pub fn balance(plate: Plate, session: Size) -> Balance? {
  claim (result is none) == (plate.peak_of(2, session) is none or plate.peak_of(5, session) is none)

  second = try plate.peak_of(2, session)
  fifth = try plate.peak_of(5, session)
  mean = (second.hertz + fifth.hertz) / 2.0
  Balance {
    ratio: fifth.hertz / second.hertz,
    stiffness: plate.sessions[session].entry.grams * (mean * mean / 1e6),
  }
}
