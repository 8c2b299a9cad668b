# Microscope Plane Sorter

`plane-sorter` works out the position, time, color and depth of every plane in an interrupted
microscope file, and extracts regular subsets. The planes carry no labels, so it replays the
header's loops against the recorded pauses, skips, losses and restarts. It counts both forward and
backward, and leaves a plane unplaced if more than one place fits. [FORMAT.md](FORMAT.md) describes
the file.

## Running it
Build it with `stet build`, which writes `tmp/main`. The sample below was written by
examples/microscope.py. Everything counts from 0, and `p1 t2 GFP z0` is short for position 1,
round 2, color GFP and depth 0.

`info` tells what happened:

    $ tmp/main info examples/embryo.planes
    pixels:  4 x 3, uint16
    loops:   time (6) > position (2) > color (2) > depth (2)
    colors:  phase, GFP (every 2 rounds from round 0)
    planned: 36 planes
    found:   21 planes, 20 placed and 1 uncertain
    after 5 planes: skipped 3 planes from p1 t0 phase z1
    after 9 planes: paused at p0 t2 phase z0, resumed at p0 t2 phase z0
    after 14 planes: lost 1 to 2 planes
    after 15 planes: restarted at p0 t4 phase z0
    plane-sorter: 1 plane is uncertain and left unplaced

`label` prints a CSV row for each plane. `offset` is where its pixels start in the file.

    $ tmp/main label examples/embryo.planes
    plane,offset,pixels,status,position,time,color,depth,note
    0,108,intact,placed,0,0,phase,0,
    ...
    14,1260,intact,uncertain,,,,,one of 2 places from p1 t2 GFP z0 to p1 t2 GFP z1
    15,1380,intact,placed,0,4,phase,0,
    ...

`extract` writes a subset to a folder, which mustn't exist yet:

    $ tmp/main extract examples/embryo.planes tmp/gfp --color GFP --time 0-4/2
    subset: position (2 of 2), time (3 of 6), color (1 of 2), depth (2 of 2)
    filled: 6
    holes:  2 uncertain, 2 skipped, 2 unrecorded
    plane-sorter: 1 plane is uncertain and left unplaced

| Option | Chooses | Default |
|-|-|-|
| `--position`, `--depth` | indexes, such as `3`, `0-9`, `0-20/5` (every fifth) or `1,4-6` | all |
| `--time` | rounds, in the same way | up to the last with an intact, placed plane |
| `--color NAME` | a color. Repeat it for more | all |
| `--complete` | only the rounds in which the subset has no hole | |
| `--keep first` | the first intact plane of a place that was taken again | the last |

The folder has two files. `pixels.npy` is a NumPy array whose axes are position, time, color,
depth, y and x, with zeros in the holes. `map.csv` has a row for each of the array's planes, in the
same order, with its place and one of these statuses:

| Status | Meaning |
|-|-|
| `filled` | It holds the plane whose number is in the last column |
| `not_due` | The color isn't taken in this round |
| `uncertain` | An unplaced plane could belong here |
| `contradicted` | The records around here don't add up |
| `damaged` | The plane is in the file, but its pixels are cut short or fail their checksum |
| `lost`, `skipped`, `paused` | The loops passed this place for that reason |
| `unrecorded` | Nothing in the file shows that the loops got here |

The exit code is 0 if all is well. It's 1 if the work was done but the file has damage or uncertain
planes, even outside the subset, and 2 if the work wasn't done.

## What's proved
- If the records that were read are true, no plane gets a wrong label, whatever was skipped, lost,
  paused or restarted. So a plane that could belong in two places is never placed.
- If those records add up, a plane is left unplaced only if it really could belong in two places.
- Every plane that was read is labeled or called uncertain, once.
- Places are numbered in the order of the header's loops, and no two share a number.
- The plane that's chosen for a cell is an intact one that's labeled with that place, and a cell is
  a hole only if there's none.
- The only thing written to disk is the subset's folder, and the call that makes it is never asked
  to replace one.

## What's checked on every run
- Each plane that's extracted is checked against its checksum again as it's copied.
- Each place that's worked out from its number is checked by numbering it again.

## What's only tested
- Reading the header and the records, finding the way past damage, and keeping a contradiction from
  spoiling the labels elsewhere in the file.
- Which rounds a color is due in, that the numbering has no gaps, and where a skip ends. These are
  compared with real loops, in all 24 orders.
- That the printed labels and the map are right, and that extracted pixels match byte for byte.
  These are compared with a simulated microscope, on generated runs with crashes and spoiled bytes.
- The options, the choice between two takes, and the reason given for each hole.
- That the folder appears whole or not at all, despite a kill, a power loss, a failing disk or a
  second run, and that it replaces nothing.
