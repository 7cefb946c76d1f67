// The figures that the maker carves by. Each is none unless all of its own readings are known.
import ./notebook { ModeNumber }
import ./plate { Plate }

// The hertz lost for each gram lost since the session just before, if the weight fell.
pub fn hertz_per_gram(plate: Plate, mode: ModeNumber, session: Size) -> F64? {
  if session == 0 { return none }
  before = try plate.peak_of(mode, session - 1)
  after = try plate.peak_of(mode, session)
  grams_before = plate.sessions[session - 1].grams
  grams_after = plate.sessions[session].grams
  if grams_after < grams_before {
    (before.hertz - after.hertz) / (grams_before - grams_after)
  } else {
    none
  }
}
