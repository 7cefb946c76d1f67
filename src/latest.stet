// Which sessions --last shows. The whole plate is still read, matched and named, so that what's
// shown reads as it does in full.

pub data Count { sessions: Size } where sessions >= 1

pub Count is Shown {
  fn text(self) -> Text { "{@sessions}" }
}

pub Count is FromText {
  misfit = "has to be a whole number from 1"

  // A number that's too large to hold shows every session, just as the largest Size does.
  fn read(text: Str) -> Count? {
    sessions = try text.bytes.parse_size_clamped()
    if sessions >= 1 { Count { sessions } } else { none }
  }
}

// The position of the first session that's shown, out of `total`. All that follow it are shown too.
pub fn first_shown(total: Size, wanted: Count?) -> Size {
  claim total - result == if wanted is some(count) { min(count.sessions, total) } else { total }

  if wanted is some(count) and count.sessions < total { total - count.sessions } else { 0 }
}
