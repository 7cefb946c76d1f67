# Notes

## Open questions
None.

## Rules that must always hold
1. A tap that's rejected, for any reason, never shapes a spectrum, and I'm always told which it was
   and why. A clipped tap is always rejected, and a plain, single tap in a quiet room never is.
2. A peak is shown only at a frequency at which the plate rang, and a plain resonance is found, even
   if it's faint, heavily damped or cut short. Telling it from a hump or a hum never changes its
   reading.
3. Each peak is in at most one track, and a track has at most one peak in each session.
4. A track breaks where I can see it if its peak could as well be another resonance, or if I wrote a
   `break` line. That line only removes its own peak's join to the session before.
5. A peak bears a mode's number exactly when I named a peak of its own unbroken track so. No session
   has two peaks of one mode, no peak has two modes, and naming never changes a peak, a join or a
   break.
6. A mode's figures come from its own peaks, and a missing reading is never filled in.
7. Every note name agrees with my tuning pitch.
8. My sessions stay in the order that I wrote them down.
9. Every reading, name and figure that's shown with `--last` is the same as without it.
10. My notebook and my recordings are never overwritten, and saving a chart never destroys anything
    but an earlier chart.

## Other rules

### Taps
- A link to a recording is that same recording, so a session can't name both.
- A strike is a sound three times as loud as the tenth of a second before it. A recording with no
  strike counts as one tap. What comes before the first strike is left out, unless it's clipped, and
  then it's listed as tap 1.
- Loudness is the swing from the lowest sample to the highest within 0.01 s. A sound below 5% that
  comes just before a strike doesn't change that strike's tap. It's listed as a tap of its own if
  it's more than about 0.02 s ahead.
- A tap has a flat top if it holds its highest or lowest value for three samples and then falls away
  sharply, or stays close to that value for far longer than a round crest would. Silence isn't a
  flat top.
- A top that's tilted or rough is flat too if it's level, to 4% of its height, once a filter of up
  to 30 Hz is undone. It has to be among the highest crests, within 0.1 s of the tap's loudest
  moment. Before the first strike, it counts only in a sound that's a third as loud as the loudest.
- A tap is struck twice if a sudden new sound comes that its ringing didn't foretell, so tones that
  beat don't count. A second strike that's 0.1 s later or more, and three times as loud as what came
  before, is split off as a tap of its own instead.
- Rejected taps don't change the exit code.

### Peaks
- The first second of each clean tap is averaged by power, so a harder tap counts for more.
- Levels are counted from each session's own strongest point in the band, even if that's a hum, and
  can't be compared between rows.
- A peak rises at least 4 dB above the valleys beside it, clears the recording's noise, and is
  within 45 dB of the strongest.
- The noise is measured in each tap's second half. In a tap of under half a second the plate still
  rings there, so what can be foretold of that sound doesn't count as noise. More taps let a peak
  stand closer to the noise, but only as far as they're about equally noisy.
- A peak also has to ring on after the strike. With the strike faded out, it loses at most 22 dB,
  and stays 0.5 dB above the mean of the levels 1.5 half widths to either side. One that's narrower
  than the shortest tap can ring has to top both sides. A summit that holds an eighth of all the
  sound is spared this test.
- A steady tone, at any frequency, is a summit which is mostly still sounding in the second half of
  the taps, and fades by less than 1.5 dB a second. Where noise or a neighbor blurs it, it may seem
  to fade by up to 9, unless it plainly began with a strike. One that swells or dips, as a beat
  does, isn't steady. A resonance over a much weaker hum is still a peak.

### Matches
- A resonance is expected to move by anything from nothing up to the weight's own proportion. Two
  peaks are joined if they miss that span by at most 100 cents, and every rival for either of them
  misses it by at least twice as much plus 25 cents.
- A peak that isn't joined is marked as doubtful if a peak of the next session misses by at most 200
  cents, and otherwise as not found.
- An octave on each side of the band is searched too, as far as the sample rate allows, and a peak
  there is a rival for a match. It's never shown or joined, so the track of a resonance that leaves
  the band ends as if it had gone unheard. The band has to end below half of the sample rate.
- A hump or a steady tone is no rival, even from outside the band. A peak that a `break` line has
  broken off still is one.
- A session with no clean taps keeps its row and breaks every track.

### `mode`, `break` and `target` lines
- A mode's number is written in digits, so `mode 05` repeats `mode 5`.
- Peaks are used as they're printed. A `mode` or `break` line is compared with them to nine
  decimals, and a target with all of its own. Exactly 3% is within 3%.
- A `mode` or `break` line inside the band is refused as `no peak` whenever nothing is within 3%,
  even if the nearest is outside the band or two are equally far. Within 3%, a tie is `two peaks`,
  even with a peak outside the band.
- Two `break` lines may find the same peak. One in the first session has no join to remove, but
  still has to find its peak.
- Of several slips, I'm told of the first `mode` or `break` line that finds no single peak, or else
  of the first that contradicts one above it. One that gives both `two peaks` and `two modes` is
  refused as the first.
- A rate that's positive gives the grams to go, even if it's printed as 0.00.

### The chart and the commands
- Modes take the colors that the lettered peaks use least, and up to nine modes all differ. Targets
  are labeled below the last session, on as many lines as it takes to keep the labels apart.
- A frequency that's halfway between two notes takes the upper one. Black keys are named as sharps.
- A crowded peak's label shrinks to its frequency, or is left to its tooltip and the report. No
  label covers a break from the row above. Long titles and session names are cut short on the chart.
- The N of `--last` is written in digits alone, and can be of any size. `demo` refuses the option.
- With `--last`, the first session shown keeps its change of weight and its rate, and every mode
  keeps its section and its target. The chart's caption says `last 3 of 20 sessions`, and a peak in
  its top row has a hollow dot only if its track begins there.
- With `--last`, the top row's labels keep their places, even one that made way for a break that's
  no longer drawn. If only earlier sessions have rejected taps, the chart says `No taps were
  rejected in the sessions shown.`
- `chart -o` replaces an empty file too, unless it's a recording of the plate. `demo` needs a new or
  empty folder.
