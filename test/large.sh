#!/bin/sh
# Charts far more than a maker would record: 50 sessions, each of ten taps at 96 kHz. Then
# follows the same plate toward all 99 targets.
set -eu

mkdir plate
awk 'BEGIN {
  for (i = 0; i < 960000; i++) {
    phase = 6.283185307 * 352 * (i % 96000) / 96000
    printf "%.6f\n", 0.5 * exp(-phase / 100) * sin(phase) + 0.002 * (rand() - 0.5)
  }
}' > plate/taps.txt

printf 'plate: Large\npitch: 440\nrate: 96000\nfull scale: 1\n' > plate/notebook.txt
for session in $(seq 50); do
  printf 'session: %s\nweight: 70\ntaps: taps.txt\n' "$session" >> plate/notebook.txt
done

"$PROGRAM" chart plate -o large.svg
test "$(grep -c '>10 taps<' large.svg)" = 50
test "$(grep -cE '<title>a: (351\.9|352\.[01]) Hz' large.svg)" = 50
test "$(grep -c ' dB</title>' large.svg)" = 50

seq -f 'target %g: 350' 99 > named
awk '{ print } /^taps/ { print "mode 99: 350" }' plate/notebook.txt >> named
mv named plate/notebook.txt
"$PROGRAM" modes plate > out
test "$(grep -c '^mode ' out)" = 99
test "$(grep -c ' g  unknown$' out)" = 4900
test "$(grep -cE ' g  (351\.9|352\.[01]) Hz' out)" = 50
test "$(grep -cE 'target 350.0 Hz: (1\.9|2\.[01]) Hz above$' out)" = 1
