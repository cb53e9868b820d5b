#!/bin/sh
# Tests the output and exit codes of the built program, $PROGRAM. It runs in an empty folder.
set -eu

# Runs a command, saves what it prints in the files out and err, and checks its exit code.
expect_exit() {
  expected_code=$1
  shift
  code=0
  "$@" > out 2> err || code=$?
  if [ "$code" != "$expected_code" ]; then
    echo "$*: expected exit code $expected_code, but got $code: $(cat err)"
    exit 1
  fi
}

expect_text() {
  grep -qF -- "$2" "$1" || { echo "expected '$2' in $1, but got: $(cat "$1")"; exit 1; }
}

# These are the textbook ratios and regions of a round drum.
printf 'circle 356\ndrive 0 0\n' > round.drum
expect_exit 0 "$PROGRAM" round.drum
expect_text out ' 1  1.000  231.0        1  moves'
expect_text out ' 2  1.593  368.0        2  still'
expect_text out ' 6  2.295  530.0        2  moves'

# Only its rings move, even among patterns as high as these.
expect_exit 0 "$PROGRAM" round.drum -n 46
[ "$(awk '$5 == "moves" { printf "%s ", $1 }' out)" = '1 6 15 30 ' ]

expect_exit 2 "$PROGRAM" missing
expect_text err 'no such file or folder'

expect_exit 0 "$PROGRAM" --help
expect_text out usage

# The drum file is never written over, by whatever name.
cp round.drum original
ln -s round.drum soft
ln round.drum hard
ln -s . here
for name in soft hard here/round.drum "$PWD/round.drum"; do
  for option in -o --sound; do
    expect_exit 1 "$PROGRAM" round.drum -n 1 --grid 300 "$option" "$name"
    expect_text err 'which holds the drum'
    expect_exit 1 "$PROGRAM" "$name" -n 1 --grid 300 "$option" round.drum
    expect_text err 'which holds the drum'
  done
done
cmp round.drum original

# The tuned drum goes beside its picture, even outside the working folder, and only beside a .svg.
printf 'circle 356\ndrive 0 0\ntension 1..9\n' | tee open.drum > original
tuning='--aim 1=A3 -n 1 --grid 300'
mkdir work pictures
for name in ../pictures/a.svg "$PWD/pictures/b.SVG" ../pictures/c ../pictures/d.svgz ../pictures/e_svg
do
  (cd work && "$PROGRAM" ../open.drum $tuning -o "$name" > ../out)
done
[ "$(LC_ALL=C ls -A pictures | tr '\n' ' ')" = 'a.svg a.tuned.drum b.SVG b.tuned.drum c d.svgz e_svg ' ]
[ -z "$(ls -A work)" ]

# A drum that comes down a pipe can only be read once.
cat open.drum | "$PROGRAM" /dev/stdin $tuning -o piped.svg > out
printf 'circle 356\ndrive 0 0\ntension 9\n' | cmp - piped.tuned.drum

# The file that it came from is still the drum file.
cp open.drum piped.tuned.drum
echo old > piped.svg
cat piped.tuned.drum | expect_exit 1 "$PROGRAM" /dev/stdin $tuning -o piped.svg
expect_text err piped.tuned.drum
cmp piped.tuned.drum original
echo old | cmp - piped.svg

# No link lets the tuned drum replace the drum file, the picture or any other file.
ln -s open.drum soft.tuned.drum
ln open.drum hard.tuned.drum
for name in soft hard; do
  expect_exit 1 "$PROGRAM" open.drum $tuning -o $name.svg
  expect_text err 'which holds the drum'
done
cmp open.drum original
ln -s linked.tuned.drum linked.svg
expect_exit 1 "$PROGRAM" open.drum $tuning -o linked.svg
expect_text err 'would replace the picture'
expect_text linked.svg '<svg '
echo notes > notes
ln -s notes planted.tuned.drum
expect_exit 3 "$PROGRAM" open.drum $tuning -o planted.svg
echo notes | cmp - notes
cmp open.drum original

# An output that's a pipe isn't read to see whether it holds the drum, since that would never end.
mkfifo fifo
timeout 20 cat fifo > from_fifo &
expect_exit 0 timeout 20 "$PROGRAM" round.drum -n 1 --grid 300 -o fifo
wait
expect_text from_fifo '</svg>'

for example in "$(dirname "$0")"/../examples/*.drum; do
  expect_exit 0 "$PROGRAM" "$example" -o sand.svg
  expect_text sand.svg 'class="sand"'
  expect_text sand.svg ">$(basename "$example")<"

  # Unless it's told otherwise, it lists 12 patterns, and pours 9,000 grains for each pitch.
  [ "$(grep -c -e moves -e still out)" = 12 ]
  [ "$(awk -F h0 '/class="sand"/ { print NF - 1 }' sand.svg | sort -u)" = 9000 ]
  cp out "$(basename "$example" .drum).tables"
done

# In theory the tabla's pitches begin 301.66, 571.78, 571.78 and 865.22 Hz.
expect_text tabla.tables ' 1  1.000   301.6 '
expect_text tabla.tables ' 2  1.895   571.7 '
expect_text tabla.tables ' 4  2.866   864.6 '
