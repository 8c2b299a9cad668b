#!/bin/sh
# Tests the output and exit codes of the built program, $PROGRAM. It runs in an empty folder.
set -eu

# Runs a command, saves what it prints in the files out and err, and checks its exit code.
expect_exit() {
  expected_code=$1
  shift
  code=0
  "$@" > out 2> err || code=$?
  if [ "$code" != "$expected_code" ]; then
    echo "$*: expected exit code $expected_code, but got $code: $(cat err)"
    exit 1
  fi
}

expect_text() {
  grep -qF -- "$2" "$1" || { echo "expected '$2' in $1, but got: $(cat "$1")"; exit 1; }
}

cp "$(dirname "$0")/../examples/embryo.planes" sample

expect_exit 1 "$PROGRAM" info sample
expect_text out '21 planes, 20 placed and 1 uncertain'

expect_exit 1 "$PROGRAM" label sample
expect_text out '5,516,intact,placed,0,1,phase,0,'
expect_text err '1 plane is uncertain and left unplaced'

expect_exit 1 "$PROGRAM" extract sample gfp --position 0 --color GFP --complete
expect_text gfp/map.csv '0,4,GFP,1,filled,18,1'
expect_text gfp/pixels.npy "'shape': (1, 3, 1, 2, 3, 4)"

expect_exit 1 "$PROGRAM" extract sample movies --format tiff --color GFP
expect_text out 'file:   p0.tif, 3 rounds'
expect_text movies/map.csv '0,4,GFP,1,filled,18,1,p0.tif,5'
expect_text err '1 plane is uncertain and left unplaced'

expect_exit 2 "$PROGRAM" extract sample other --format png
expect_text err 'tiff'

expect_exit 2 "$PROGRAM" extract sample gfp
expect_text err 'already exists'

# A plain rename would replace an empty folder, and a plain test wouldn't see a dangling link.
mkdir empty
ln -s nowhere dangling
for target in empty dangling; do
  expect_exit 2 "$PROGRAM" extract sample "$target"
  expect_text err 'already exists'
done
rmdir empty
[ "$(readlink dangling)" = nowhere ]
[ ! -e nowhere ]

to_full_disk() { "$PROGRAM" "$@" > /dev/full; }

for command in info label; do
  expect_exit 2 to_full_disk "$command" sample
  expect_text err 'standard output: the disk is full'
done

# The sample's first plane makes a file with nothing to warn of.
head -c 132 sample > sound
expect_exit 1 to_full_disk extract sound unsummarized
expect_text err "the subset was written, but its summary wasn't"
expect_text unsummarized/map.csv '0,0,phase,0,filled,0,0'

cat sample | expect_exit 2 "$PROGRAM" label /dev/stdin
expect_text err "it's a pipe"

expect_exit 2 "$PROGRAM" label missing
expect_text err 'no such file or folder'

expect_exit 0 "$PROGRAM" --help
expect_text out usage
