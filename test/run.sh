#!/bin/sh
# Runs the built program, $PROGRAM, on recordings that awk makes. It starts in an empty folder.
set -eu

expect_text() {
  grep -qF -- "$2" "$1" || { echo "expected '$2' in $1, but got: $(cat "$1")"; exit 1; }
}

# Prints a second of a 16-bit tap, given its frequency and its amplitude.
tap() {
  awk -v hertz="$1" -v amplitude="$2" 'BEGIN {
    for (i = 0; i < 44100; i++) {
      phase = 6.283185307 * hertz * i / 44100
      x = amplitude * exp(-phase / 100) * sin(phase)
      printf "%d\n", (x > 32767 ? 32767 : x < -32768 ? -32768 : x)
    }
  }'
}

mkdir plate
{ tap 207.5 20000; tap 500 60000; tap 207.5 15000; } > plate/taps.txt
cat > plate/notebook.txt <<END
plate: Fondo
pitch: 415
rate: 44100
full scale: 32768
session: lunedì
weight: 110
taps: taps.txt
END

"$PROGRAM" report plate > out
expect_text out 'lunedì: 110 g, 2 of 3 taps'
expect_text out '207.5 Hz  La2  0 dB'
expect_text out 'rejected taps.txt, tap 2 at 1.0 s: clipped at full scale'
test "$(grep -c ' dB' out)" = 1

"$PROGRAM" demo -o tavola
"$PROGRAM" report tavola > out
test "$(grep -c ' dB' out)" = 48
test "$(grep -c 'clipped at full scale' out)" = 3
test "$(grep -c 'ends: doubtful match' out)" = 2
test "$(grep -c 'ends: not found again' out)" = 1

"$PROGRAM" chart tavola -o tavola.svg 2> err
test "$(grep -c '^tapchart: rejected' err)" = 3
test "$(grep -c 'class="spectrum"' tavola.svg)" = 7
"$PROGRAM" chart tavola 2> err | cmp - tavola.svg

# The demo names modes 1, 2 and 5 once, and they're followed through all seven sessions.
test "$(grep -c '<title>M[125]: ' tavola.svg)" = 21
expect_text tavola.svg '>M5 target 350.0<'
"$PROGRAM" modes tavola > out 2> err
test "$(grep -c '^mode [125]$' out)" = 3
test "$(grep -c ' stiffness ' out)" = 7
expect_text out 'target 350.0 Hz: 11.9 Hz above'
test "$(grep -c '^tapchart: rejected' err)" = 3

# README.md shows these two.
"$PROGRAM" report tavola --last 1 > out 2> err
cmp - out <<END
Tavola armonica in abete (La3 = 442 Hz)

2 febbraio, catena: 72.6 g, 4 taps
  M1   85.8 Hz  Fa1 −38    −9 dB
  M2  170.9 Hz  Fa2 −45    −1 dB
  c   245.6 Hz  Si2 −17   −13 dB
  M5  361.9 Hz  Fa♯3 −46    0 dB
  h   451.6 Hz  La3 +37   −16 dB
  i   500.0 Hz  Si3 +13   −13 dB
END
"$PROGRAM" modes tavola --last 1 > out 2> err
cmp - out <<END
Tavola armonica in abete (La3 = 442 Hz)

mode 1
  2 febbraio, catena  72.6 g  85.8 Hz  Fa1 −38

mode 2
  2 febbraio, catena  72.6 g  170.9 Hz  Fa2 −45

mode 5
  2 febbraio, catena  72.6 g  361.9 Hz  Fa♯3 −46
  target 350.0 Hz: 11.9 Hz above

modes 2 and 5
  2 febbraio, catena  ratio  2.12  stiffness  5.15
END

# A break line takes one join away, and mode 5's name stops there.
cp -R tavola rotta
echo 'break: 362' >> rotta/notebook.txt
"$PROGRAM" report rotta > out
test "$(grep -c 'ends: doubtful match' out)" = 3
test "$(grep -c '^  M5 ' out)" = 6

# One that finds no peak is refused, after the rejected taps.
echo 'break: 999' >> rotta/notebook.txt
code=0
"$PROGRAM" report rotta > out 2> err || code=$?
test "$code" = 1
test ! -s out
test "$(head -3 err | grep -c '^tapchart: rejected')" = 3
expect_text err '"break" has no peak'

# The last three sessions read as in full, and the tap that was rejected before them is still told.
"$PROGRAM" report tavola | sed -n '1,2p; /^19 gennaio/,$p' > expected
"$PROGRAM" report tavola --last 3 2> err | cmp - expected
test "$(grep -c '^tapchart: rejected' err)" = 1
"$PROGRAM" chart tavola --last 3 -o tavola.svg 2> err
test "$(grep -c 'class="spectrum"' tavola.svg)" = 3
expect_text tavola.svg 'last 3 of 7 sessions'

# A link to the notebook is no way around the rule that only a chart is replaced.
cp tavola/notebook.txt kept
ln -s tavola/notebook.txt link.svg
code=0
"$PROGRAM" chart tavola -o link.svg 2> err || code=$?
test "$code" = 3
cmp kept tavola/notebook.txt

# Nor does a link let a recording count twice.
ln -s taps.txt plate/again.txt
echo 'taps: again.txt' >> plate/notebook.txt
code=0
"$PROGRAM" report plate > out 2> err || code=$?
test "$code" = 1
expect_text err 'lunedì: again.txt is named twice, first as taps.txt'

"$PROGRAM" --help > out
expect_text out usage
