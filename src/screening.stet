// Sorts a recording's taps into the clean ones and those that are rejected.
import ./blurred_tops { has_blurred_top }
import ./bounce { is_struck_twice }
import ./clipping { is_inside_scale }
import ./flat_tops { has_flat_top }
import ./notebook { Rate }
import ./recording { Tap, least_loudness }

// A shorter tap can't tell two low resonances apart.
const shortest_tap_ms = 100

pub table Reason | text: Str {
  full_scale     | "clipped at full scale"
  flat_top       | "clipped, with a flat top"
  silent         | "silent"
  too_short      | "shorter than 0.1 s"
  too_faint      | "too faint"
  struck_twice   | "struck twice"
}

// A spectrum can only be made from one of these.
pub type CleanTap {
  pub readonly rate: Rate,
  pub readonly samples: List<F64>,
  pub readonly background: F64?,
}
  claim every sample in @samples { -0.99 < sample < 0.99 }
  claim not has_flat_top(@samples) and not has_blurred_top(@samples, @rate)

// `number` counts a recording's taps from 1, and `seconds` is when this one starts.
pub data Rejection { number: Int, seconds: F64, reason: Reason }

pub data Screened { clean: List<CleanTap>, rejected: List<Rejection> }

// Why a tap has to be rejected, or none if it has to be kept.
pub spec fn verdict(tap: Tap) -> Reason? {
  if any sample in tap.samples { not is_inside_scale(sample) } { return :full_scale }
  if has_flat_top(tap.samples) or has_blurred_top(tap.samples, tap.rate) { return :flat_top }
  if every sample in tap.samples { sample == tap.samples[0] } { return :silent }
  if tap.samples.size < tap.rate / 10 { return :too_short }
  if tap.loudness < 0.05 { return :too_faint }
  if is_struck_twice(tap) { :struck_twice } else { none }
}

pub spec fn kept(taps: [Tap]) -> [Tap] { taps.filter(tap => verdict(tap) is none) }

// Whether it gives the number, the time and the fault of one of the taps.
pub spec fn Rejection.is_true_of(self, taps: [Tap]) -> Bool {
  tap = taps.get(@number - 1) else return false
  verdict(tap) == @reason and identical(@seconds, F64(tap.start) / F64(tap.rate))
}

fn fault(tap: Tap) -> Reason? {
  claim result == verdict(tap)

  match clipping.find(tap.samples, tap.rate, may_be_hum: false) {
    some(:at_full_scale) => return :full_scale
    some(:below_full_scale) => return :flat_top
    none => {}
  }

  if tap.samples.all(sample => sample == tap.samples[0]) { return :silent }
  if tap.samples.size < tap.rate * shortest_tap_ms / 1000 { return :too_short }
  if tap.loudness < least_loudness { return :too_faint }
  if is_struck_twice(tap) { return :struck_twice }
  none
}

pub fn screen(taps: [Tap]) -> Screened {
  // No tap is dropped, and one that reaches full scale is listed as clipped.
  claim result.clean.size + result.rejected.size == taps.size
  claim every index, tap in taps {
    if tap.samples.any(sample => sample.abs() >= 0.99) {
      result.rejected.any(listed => listed.number == index + 1 and listed.reason is :full_scale)
    }
  }

  // The clean taps are those that have no fault, in order and unchanged.
  claim result.clean.size == kept(taps).size and every at, tap in kept(taps) {
    result.clean[at].rate == tap.rate and identical(result.clean[at].samples, tap.samples)
  }

  // Each of the others is listed once, in order, under its own number.
  claim every index, tap in taps {
    if verdict(tap) is some(reason) {
      any listed in result.rejected { listed.number == index + 1 and listed.reason == reason }
    }
  }

  claim every listed in result.rejected { listed.is_true_of(taps) }
  claim every at in 1..result.rejected.size {
    result.rejected[at - 1].number < result.rejected[at].number
  }

  var clean = List<CleanTap>(), rejected = List<Rejection>()
  for index, tap in taps {
    if fault(tap) is some(reason) {
      seconds = F64(tap.start) / F64(tap.rate)
      rejected.push(Rejection { number: index + 1, seconds, reason })
    } else {
      clean.push(CleanTap { rate: tap.rate, samples: tap.samples, background: tap.background() })
    }
  }

  Screened { clean, rejected }
}
