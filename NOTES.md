# Notes

## Open questions
- The spec gives no file format. A plate is a folder with a hand-written notebook, and a recording
  is a text file with one sample on each line. Does the maker's recorder export something else?
- The spec doesn't say when a match is doubtful. The rule here prefers a break to a guess, and its
  margins haven't been tried on a real plate.

## Rules that must always hold
1. A clipped tap never shapes a spectrum, and I'm always told which one it was.
2. Each peak is in at most one track, and a track has at most one peak in each session.
3. If a peak could as well be another resonance, its line breaks where I can see it.
4. Every note name agrees with my tuning pitch.
5. My sessions stay in the order that I wrote them down.
6. A peak is shown at the frequency at which the plate rang.
7. My notebook and my recordings are never overwritten.
