# Reviews

Bugs 1, 2, 4 and 6 and gaps 3 and 5 have since been dealt with, within the limits in README.md. The
others are open, and so is the end of bug 6: silence after a tap still gets it past the 0.1 s limit.

## 8 January 2027, at a7ed230

I built the program and ran it on about 8,000 made-up recordings of 3 to about 30 resonances, at 8
to 48 kHz: plain, damped, cut short, clipped, beating, bouncing, and under hiss, hum and rumble. I
also tried odd numbers, line endings and names, very narrow and wide bands, `--last` with good and
bad N, saving through a link and over the plate's own files, and one recording of 600 taps (9 s).
I found three bugs, all in judging the sound. I found none in `--last`, the notebook or saving, and
nothing panicked.

Each input below is `p/a.txt`, made with this Python, and is read by `tapchart report p`:

    from math import exp, pi, sin, tanh
    def tap(seconds, gain):  # a plate that rings at 90, 170 and 350 Hz
        return [gain * sum(a * exp(-pi * f * i / 44100 / 50) * sin(2 * pi * f * i / 44100)
                for f, a in [(90, .3), (170, .2), (350, .2)]) for i in range(int(seconds * 44100))]
    def save(xs): open("p/a.txt", "w").write("".join("%d\n" % round(32768 * x) for x in xs))
    open("p/notebook.txt", "w").write("plate: P\npitch: 440\nrate: 44100\nfull scale: 32768\n"
                                      "session: s\nweight: 70\ntaps: a.txt\n")

`save(tap(1, 1))` rightly gives one tap, and peaks at 90.0, 170.0 and 350.1 Hz.

### Bug 1. A tap that's clipped before the recorder's input is kept, and gives false peaks

The tap is cut off hard at half of full scale, as by a preamplifier. It then passes a 5 Hz high-pass
filter, such as an ordinary sound input has to keep out a constant offset, which tilts the flat tops.

    xs, last, y = [], 0, 0
    for x in [0] * 13230 + tap(1, 3):
        x = max(-.5, min(.5, x)); y = .9993 * (y + x - last); last = x; xs.append(y)
    save(xs)

- **Right:** `0 of 1 tap`, listed as clipped, which is the answer without the filter (1 for .9993).
  SPEC.md says that clipped taps are rejected and listed, and README.md that this covers one that
  "was cut off" below full scale. See also rules 1 and 6 in NOTES.md. The limits given there are for
  soft distortion, tops of under three samples and heavy hiss, and this is none of them.
- **Seen:** `1 tap`, nothing rejected, and 14 peaks. Eleven are false, from 249.2 Hz at −28 dB to
  872.8 Hz. A 1 Hz filter (.99986) does the same. Of 100 drawn plates that were overdriven two to
  four times and filtered at 5 Hz, 94 were kept, and 94 had false peaks.

### Bug 2. A short tap that's accepted loses its strongest resonance

    save(tap(.12, 1))

- **Right:** three peaks, as `tap(.2, 1)` gives. Rule 7 says that a plain resonance is found even if
  it's cut short, and only a tap under 0.1 s is too short to be measured. README.md's limits don't
  cover it: there's no noise, hum or near neighbor, and it's the strongest of the three.
- **Seen:** `1 tap`, nothing rejected, and only `170.1 Hz −5 dB` and `350.2 Hz −8 dB`. The chart
  draws its highest summit at 90 Hz, with no dot or label. A lone 70 Hz resonance in a tap of 0.14 s
  gives no peak at all. It's the same at 8 kHz, and with silence before the strike. These plates'
  peaks were all found from 0.18 s up.

### Bug 3. The quiet before the first strike is listed as a clipped tap

One clean tap follows 0.3 s of faint mains hum, at under half of 1% of full scale.

    save([x + .004 * sin(2 * pi * 50 * i / 44100) + .0005 * sin(2 * pi * 150 * i / 44100)
          for i, x in enumerate([0] * 13230 + tap(1, 1))])

- **Right:** `1 tap`. The plate was struck once, nothing was clipped, and a sound below 1% of the
  loudest isn't a tap.
- **Seen:** `1 of 2 taps`, and `rejected a.txt, tap 1 at 0.0 s: clipped, with a flat top`. The peaks
  are right, but the maker is told of a tap that was never made, and the real ones count from 2.
  With hum it takes just this shape, and a little hiss cures it. But I also saw it in 1 of 600
  recordings with faint rumble, and in a recording that starts with 0.1 s of zeros and then has an
  offset of 10 steps in 32,768, with one step of hiss.

### Gaps for the owner to decide

These follow README.md or NOTES.md, but each could mislead a maker without a warning.

1. **Should a bounce after 0.15 s be rejected too?** One that's 0.17 s late and 0.8 as hard is kept.
   It splits 350 Hz into 347.4 and 352.6 Hz, and adds a peak at 122.8 Hz:
   `save([0] * 13230 + [x + y for x, y in zip(tap(1.2, 1), [0] * 7497 + tap(1.2, .8))])`.
2. **Should soft overload be rejected?** `save([.5 * tanh(2 * x) for x in tap(1, 3)])` is kept, with
   ten false peaks.
3. **Should the maker be able to break a wrong join?** From 70 to 68 g, let 350 and 380 Hz fall to
   322 and 349 Hz, which is far more than the weight did. Mode 5, at 350, is joined to 349. With a
   target of 340, `modes` says `9.3 Hz above, about 46.5 g to go`, though the mode is already 18 Hz
   below. Writing `mode 5: 322` in the second session is refused as `two peaks`.
4. **Should the maker be told of sound that wasn't listened to?** A tap that isn't three times as
   loud as the hiss or hum before it is no strike. One such tap, 2 s into a recording, gave `1 tap`
   and `no prominent peaks`, though the same tap at 0.3 s gave all three peaks. Three such taps before
   one that was five times as hard gave `1 tap`, with nothing listed.
5. **Should a refused `mode` line tell of the rejected taps?** If all of its session's taps are
   clipped, the run stops with `no peak … since none was found in this session`. The clipping is
   never mentioned, though rule 1 says that the maker is always told.
6. **Should a chart that's been drawn on be spared?** `chart -o` replaced one with a circle added.

## 8 January 2027, second review, at 9f0d2e6

I looked where the review above didn't, on about 5,000 made-up recordings: sessions that mix unlike
taps, rates from 100 to 1,000,000, fingertip strikes, echoes, drift, lost samples, and a workshop's
other sounds. I also tried odd file names and encodings, pipes and links among the recordings,
control characters in the SVG, saving to devices and from four runs at once, 2,000 sessions (7 s),
and a recording of 20 minutes (23 s, 1.3 GB), and I looked at three charts in a browser. I found
four more bugs, all in judging the sound. Nothing panicked, and no file was harmed.

The numbers go on from those above. The inputs use the Python above, and this:

    from math import cos
    from random import gauss, seed
    room = [0] * 13230
    def tone(f, a, q): return [a * exp(-pi * f * i / 44100 / q) * sin(2 * pi * f * i / 44100)
                               for i in range(44100)]

### Bug 4. Mild hiss hides hard clipping, and the tap gives false peaks

The tap is overdriven four times, and cut off at a quarter of full scale. The recorder then adds
hiss that's 48 dB below the flat tops. Unlike bug 1, there's no filter, and the tops are level.

    seed(1); save([max(-.25, min(.25, x)) + gauss(0, .001) for x in room + tap(1, 2)])

- **Right:** `0 of 1 tap`, listed as clipped, which is the answer without the hiss. See SPEC.md, and
  rules 1 and 6. NOTES.md excuses only a *slight* flat top under *heavy* hiss. This one isn't slight,
  and under the same hiss an unclipped tap of a smaller size gives just its three peaks.
- **Seen:** `1 tap`, nothing rejected, and 13 peaks. Ten are false, from 249.5 Hz at −27 dB to
  872.0 Hz. Of 100 drawn plates that were overdriven 1.5 to 4 times under this hiss, 14 were kept at
  44.1 kHz and 29 at 8 kHz, all with false peaks. Clipped on one side only, 31 and 56 were kept.

### Bug 5. A fan's drone is shown as a resonance

The room has a narrow band of noise around 240 Hz, at 0.3% of full scale. It sounds before the
strike, and goes on without fading.

    seed(7); xs, y, z = [], 0, 0
    for x in room + tap(1, 1):
        y, z = 1.99886 * cos(2 * pi * 240 / 44100) * y - .99886 * z + gauss(0, 5e-6), y
        xs.append(x + y)
    save(xs)

- **Right:** the plate's three peaks, as with a pure 240 Hz hum in its place. Rule 6 allows a peak
  only where the plate rang, and NOTES.md says that it has to clear the recording's noise. It's no
  hump, and it's six semitones from the nearest resonance, so README.md's limits don't cover it.
- **Seen:** a fourth peak, `239.9 Hz −29 dB`. Five of the seeds 1 to 8 give one, between 234 and
  244 Hz. So did 20 of 80 drawn plates with three taps each, under a like drone at 210 Hz.

### Bug 6. A tap that's cut short takes away a resonance that a whole tap had found

This goes further than bug 2, since the session has a whole, clean tap too. The recording is stopped
0.12 s after a second tap, which is twice as hard.

    t = [a + b + c for a, b, c in zip(tone(70, .3, 50), tone(170, .2, 50), tone(350, .2, 50))]
    save(room + [x / 2 for x in t] + t[:5292])

- **Right:** peaks at 70, 170 and 350 Hz, which the first tap gives by itself. See rule 7.
- **Seen:** `2 taps`, nothing rejected, and only 170.0 and 350.1 Hz. The strongest resonance is gone.
  With a last tap of 0.11 to 0.2 s that was three times as hard, 12 of 80 drawn plates lost one.

Silence after a tap also gets it past the limit of 0.1 s. `save(room + tap(.05, 1))` is rightly
rejected, but `save(room + tap(.05, 1) + [0] * 44100)` gives `1 tap` and only 350.8 Hz.

### Bug 7. A faint resonance is read up to 14 cents off, an octave from its only neighbor

    save(room + [x + y for x, y in zip(tone(170, .5, 30), tone(350, .015, 30))])

- **Right:** 349.0 to 351.0 Hz. README.md says that well-spaced resonances in a quiet recording come
  within 5 cents, and this has no noise. By itself, the faint tone is read as 349.9 Hz.
- **Seen:** `352.9 Hz −34 dB`. At −26 dB (.05 for .015) it's still about 6 cents off. Against a
  target, 2.9 Hz is more than a gram of the demo's wood.

### More gaps for the owner to decide

7. **Should a sound that isn't the plate be left out?** Any sound from 5% of the loudest is averaged
   as a tap. A knock on the bench after three taps gives `4 taps`, and a peak at 239.9 Hz that none
   of the three has: `save(room + tap(1, 1) * 3 + tone(240, .1, 25))`.
8. **Should two hums that beat be left out?** NOTES.md says that a beat isn't steady, so two motors
   a hertz apart give a peak at 240.0 Hz, though they sounded before the strike:
   `save([x + .003 * sin(2 * pi * 240 * i / 44100) + .001 * sin(2 * pi * 241 * i / 44100) for i, x in enumerate(room + tap(1, 1))])`.
9. **Should a tap that lost some samples be rejected?** If the recorder drops 6 ms, 0.2 s into the
   ring, the tap is kept and 90 Hz is read as 88.6: `t = tap(1, 1); save(room + t[:8820] + t[9076:])`.
10. **Should a mode keep its name in a close-up?** On the demo, `--low 330 --high 372` draws mode 5
    as `a`, in another color than its target, and `modes` says `unknown` for every session. That's
    because it was named at 418 Hz, outside the band, and nothing says so.
11. **Should the keys' names be readable in a wide band?** With `--low 20 --high 3900`, they're wider
    than their keys, so their ends are lost on the black keys beside them.
