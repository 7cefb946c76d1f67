// Reads a list of samples, and splits it into its taps.
import ./blurred_tops { has_blurred_top }
import ./clipping { is_inside_scale, is_plainly_clipped }
import ./notebook { Rate, Recorder }

// One tap, from just before its strike until the next. Full scale is 1, and `start` is the
// position of its first sample in the recording. `loudness` is the share of the recording's loudest
// sound that it reaches, and `before` has the samples that lead up to it.
pub data Tap {
  rate: Rate,
  start: Size,
  samples: List<F64>,
  loudness: F64 = 1.0,
  before: List<F64> = [],
}

pub spec fn Tap.end(self) -> Int { @start + @samples.size }

pub data BadSample { line: Int }

// A tap's `before` is this long, which is more than a cycle of mains hum.
const before_ms = 25

// Strikes are found in blocks of this length.
const blocks_per_second = 100

// A strike is this many times as loud as the blocks that are remembered from just before it.
const strike_rise = 3.0
const remembered_blocks = 10

// A sound below this share of the recording's loudest is handling noise, and not a strike.
const faintest_strike = 0.01

// A tap has to reach this share to be measured.
pub const least_loudness = 0.05

// A strike may take this many blocks to build up from the one share to the other.
const building_blocks = 2

spec fn sample_lines(text: Str) -> [[u8]] {
  text.trim_prefix("\u{feff}")
    .parts('\n')
    .filter(line => not (line.trim().is_empty() or line.trim().starts_with("#")))
}

// Reads one number from each line, and scales it so that full scale is 1.
pub fn parse_samples(text: Str, recorder: Recorder) -> List<F64> {
  // Each line that isn't blank or a comment gives one sample, in order.
  claim if succeeds {
    result.size == sample_lines(text).size and every at, line in sample_lines(text) {
      notebook.parse_number(line.trim()) is some(number)
        and identical(result[at], (number / recorder.full_scale).clamp(-1.0, 1.0))
    }
  }

  var samples = List<F64>(), line = 0
  for raw_line in text.trim_prefix("\u{feff}").split('\n') {
    line += 1
    word = raw_line.trim()
    if word.is_empty() or word.starts_with("#") { continue }
    number = notebook.parse_number(word) else fail BadSample { line }

    // A sample beyond full scale is just as clipped as one at it.
    samples.push((number / recorder.full_scale).clamp(-1.0, 1.0))
  }

  samples
}

// The distance from the lowest sample to the highest, which a constant offset doesn't change.
pub fn swing(samples: [F64]) -> F64 {
  first = samples.first() else return 0.0
  var lowest = first, highest = first
  for sample in samples {
    lowest = min(lowest, sample)
    highest = max(highest, sample)
  }

  highest - lowest
}

// The swing of what was already sounding when the plate was struck, if that was recorded.
pub fn Tap.background(self) -> F64? {
  if @before.is_empty() { none } else { swing(@before) }
}

fn block_swings(samples: [F64], rate: Rate) -> List<F64> {
  claim every block in 0..result.size { block * (rate / blocks_per_second) < samples.size }

  samples.chunks(rate / blocks_per_second).map(block => swing(block))
}

fn loudest(levels: [F64]) -> F64 { levels.max_by(level => level) else 0.0 }

// Returns the block at which each sudden rise to `faintest` or more starts.
fn find_rises(levels: [F64], faintest: F64) -> List<Size> {
  claim every block in result { block < levels.size }
  claim every at in 1..result.size { result[at - 1] < result[at] }

  var starts = List<Size>()
  if levels.is_empty() { return starts }
  background = levels.sorted_by(level => level)[levels.size / 10]
  for block, level in levels {
    // The strike may have begun at the very end of the block before.
    start = max(block - 1, 0)
    if starts.last() is some(last) and start - last < remembered_blocks { continue }
    before = levels[..start].last_items(remembered_blocks).max_by(each => each) else background
    if level >= faintest and level > strike_rise * before { starts.push(start) }
  }

  starts
}

// Returns the block at which each strike starts, given each block's swing. The firm strikes are
// found by themselves, so that a faint sound just before one can't move it or swallow it.
fn find_strikes(levels: [F64]) -> List<Size> {
  claim every block in result { block < levels.size }
  claim every at in 1..result.size { result[at - 1] < result[at] }

  firm = Set.of(find_rises(levels, least_loudness * loudest(levels)))

  // A hum's swing varies from block to block, which could pass for a rise as the recording starts.
  stretches = levels.chunks(remembered_blocks).filter(each => each.size == remembered_blocks)
  quietest = stretches.map(stretch => loudest(stretch)).min_by(level => level) else 0.0
  faint = Set.of(find_rises(levels, max(faintest_strike * loudest(levels), strike_rise * quietest)))

  var starts = List<Size>()
  for block in 0..levels.size {
    if firm.has(block) or (faint.has(block) and is_apart_from(firm, block)) { starts.push(block) }
  }

  starts
}

fn is_apart_from(strikes: Set<Size>, block: Size) -> Bool {
  strikes.all(strike => block < strike - building_blocks or block >= strike + remembered_blocks)
}

// Whether what comes before the first strike is quiet enough to be just the room's hum. A strike
// has to stand out over that, so it's under a third of the recording's swing.
fn may_be_hum(lead_in: [F64], recording: [F64]) -> Bool {
  strike_rise * swing(lead_in) < swing(recording)
}

// Returns the sample at which each tap starts. A recording in which no strike stands out is taken
// as one tap, so none is dropped unheard.
fn find_starts(samples: [F64], rate: Rate) -> List<Size> {
  claim not result.is_empty() and every start in result { start <= samples.size }
  claim every at in 1..result.size { result[at - 1] <= result[at] }
  claim not is_plainly_clipped(samples[..result[0]])
  claim may_be_hum(samples[..result[0]], samples) or not has_blurred_top(samples[..result[0]], rate)

  block_size = rate / blocks_per_second
  strikes = find_strikes(block_swings(samples, rate))
  var starts: List<Size> = strikes.map(block => block * block_size)
  first = starts.first() else return [0]

  // Noise can hide the strike of a clipped tap, and the maker still has to be told of that one.
  lead_in = samples[..first]
  if clipping.find(lead_in, rate, may_be_hum(lead_in, samples)) is not none { starts.insert(0, 0) }

  starts
}

pub fn split_taps(samples: [F64], rate: Rate) -> List<Tap> {
  // The taps are the recording's own samples, one after another up to its end.
  claim not result.is_empty() and result[result.size - 1].end() == samples.size
  claim every at in 1..result.size { result[at - 1].end() == result[at].start }
  claim every tap in result {
    tap.rate == rate and identical(tap.samples, samples[tap.start..tap.end()])
  }

  // Nothing that's plainly clipped is left out.
  claim not is_plainly_clipped(samples[..result[0].start])
  claim every at, sample in samples {
    is_inside_scale(sample) or any tap in result { tap.start <= at < tap.end() }
  }

  starts = find_starts(samples, rate)
  loudest_sound = loudest(block_swings(samples, rate))
  List.filled_by(starts.size, index => {
    start = starts[index]
    end = starts.get(index + 1) else samples.size
    reached = loudest(block_swings(samples[start..end], rate))
    loudness = if reached < loudest_sound { reached / loudest_sound } else { 1.0 }
    before = copy samples[..start].last_items(rate * before_ms / 1000)
    Tap { rate, start, samples: copy samples[start..end], loudness, before }
  })
}
