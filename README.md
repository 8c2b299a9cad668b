# Microscope Plane Sorter

`plane-sorter` works out the position, time, color and depth of every plane in an interrupted
microscope file, and extracts regular subsets. The planes carry no labels, so it replays the
header's loops against the recorded pauses, skips, losses and restarts. It counts both forward and
backward, and leaves a plane unplaced if more than one place fits. [FORMAT.md](FORMAT.md) describes
the file.

## Running it
Build it with `stet build`, which writes `tmp/main`. The sample below was written by
examples/microscope.py. Everything counts from 0, and `p1 t2 GFP z0` is short for position 1,
round 2, color GFP and depth 0.

`info` tells what happened:

    $ tmp/main info examples/embryo.planes
    pixels:  4 x 3, uint16
    loops:   time (6) > position (2) > color (2) > depth (2)
    colors:  phase, GFP (every 2 rounds from round 0)
    planned: 36 planes
    found:   21 planes, 20 placed and 1 uncertain
    after 5 planes: skipped 3 planes from p1 t0 phase z1
    after 9 planes: paused at p0 t2 phase z0, resumed at p0 t2 phase z0
    after 14 planes: lost 1 to 2 planes
    after 15 planes: restarted at p0 t4 phase z0
    plane-sorter: 1 plane is uncertain and left unplaced

`label` prints a CSV row for each plane. `offset` is where its pixels start in the file.

    $ tmp/main label examples/embryo.planes
    plane,offset,pixels,status,position,time,color,depth,note
    0,108,intact,placed,0,0,phase,0,
    ...
    14,1260,intact,uncertain,,,,,one of 2 places from p1 t2 GFP z0 to p1 t2 GFP z1
    15,1380,intact,placed,0,4,phase,0,
    ...

`extract` writes a subset to a folder, which mustn't exist yet:

    $ tmp/main extract examples/embryo.planes tmp/gfp --color GFP --time 0-4/2
    subset: position (2 of 2), time (3 of 6), color (1 of 2), depth (2 of 2)
    filled: 6
    holes:  2 uncertain, 2 skipped, 2 unrecorded
    plane-sorter: 1 plane is uncertain and left unplaced

| Option | Chooses | Default |
|-|-|-|
| `--position`, `--depth` | indexes, such as `3`, `0-9`, `0-20/5` (every fifth) or `1,4-6` | all |
| `--time` | rounds, in the same way | up to the last with an intact, placed plane that isn't rejected |
| `--color NAME` | a color | all |
| `--complete` | only the rounds in which some cell of the subset is due, every due cell is filled, and no stack is mixed | |
| `--keep first` | the first take of a stack or a place that was taken again | the last |
| `--reject LIST` | [planes to leave out](#rejecting-planes), by their numbers in `label` | none |
| `--format tiff` | [a TIFF for each position](#tiffs-for-fiji), to open in Fiji | `npy` |

Repeat `--position`, `--time`, `--color`, `--depth` or `--reject` to add to what it chooses. If
`--complete` leaves no round, the request is refused.

With `--format npy`, the folder has two files. `pixels.npy` is a NumPy array whose axes are position, time, color,
depth, y and x, with zeros in the holes. `map.csv` has a row for each of the array's planes, in the
same order, with its place, one of these statuses, and the `plane` and `pass` that fill it:

| Status | Meaning |
|-|-|
| `filled` | It holds the plane whose number is in the `plane` column |
| `not_due` | The color isn't taken in this round |
| `rejected` | It would be filled, but for `--reject` |
| `uncertain` | An unplaced plane could belong here |
| `contradicted` | The records around here don't add up |
| `damaged` | The plane is in the file, but its pixels are cut short or fail their checksum |
| `lost`, `skipped`, `paused` | The loops passed this place for that reason |
| `unrecorded` | Nothing in the file shows that the loops got here |

Placed planes, intact or not, fall into *passes*, numbered from 0 in the file's order. The next
pass begins after a restart, a pause that resumed at an earlier place, a record that's missing or
can't be read, or records that don't add up. Several of those between two placed planes count once.

A *stack* is the depths of one position, round and color. A pass has it *whole* if it has an intact
plane for each of the header's depths, whatever `--depth` asks for. The stack comes from the last
such pass, or the first under `--keep first`. If there's none, each of its places gets its last
intact plane, or its first. A stack is *mixed* if its filled cells in the subset come from several
passes. The summary then has a fourth line, such as `mixed:  2 stacks`, in which a stack that's
asked for twice counts twice. The exit code isn't affected. A pass can stop having a stack whole
if one of its planes is [rejected](#rejecting-planes).

The exit code is 0 if all is well. It's 1 if the work was done but the file has damage, uncertain
planes or records that don't add up, even outside the subset, and 2 if the work wasn't done.

## Rejecting planes
A plane can be intact and still useless, such as a blurred one. `--reject` lists such planes, in the
same way as `--time`, and they're never written in either format.

    $ tmp/main extract examples/embryo.planes tmp/sharp --position 0 --color GFP --reject 3,17-18
    subset: position (1 of 2), time (5 of 6), color (1 of 2), depth (2 of 2)
    filled: 3
    holes:  4 not_due, 3 rejected
    plane-sorter: 1 plane is uncertain and left unplaced

Order and repeats don't matter, and a plane may be outside the subset, but a number past the file's
last plane is refused. Rejecting a damaged or uncertain plane changes nothing.

If a rejected plane's place has another intact, placed take that isn't rejected, the cell is still
filled, and the rejected plane's pass no longer has that stack whole. So the stack moves to another
pass that has it whole. If the place has no such take, the cell is a `rejected` hole, and the rest of
its stack is chosen as if that plane weren't rejected.

If no pass is left with the stack whole, each cell keeps the plane that it would have without
`--reject`. If that plane is rejected, the cell gets its place's last usable take that isn't, or the
first under `--keep first`, even if that mixes the stack.

Without `--time`, rejected planes don't count toward where the rounds end. If that leaves an array no
round, the request is refused.

## TIFFs for Fiji
With `--format tiff`, the folder gets `map.csv` and an ImageJ hyperstack for each position. A name
such as `p07.tif` has as many digits as the header's last position.

    $ tmp/main extract examples/embryo.planes tmp/movies --format tiff --color GFP
    subset: position (1 of 2), time (3 of 6), color (1 of 2), depth (2 of 2)
    filled: 6
    holes:  none
    file:   p0.tif, 3 rounds
    plane-sorter: 1 plane is uncertain and left unplaced

Positions go in rising order, once each, and each has its own rounds. Without `--time`, those are
the rounds in which some chosen color is due, up to the last in which the position has a filled
cell. `--complete` then judges each position alone. A position that's left with no filled cell, like
position 1 above, gets no file, and if that's all of them, the request is refused. The summary
counts the files as positions, and the longest one's rounds as time.

A TIFF is uncompressed, in the original pixel type, and has a page for each cell. Color varies
fastest, then depth and then round. Fiji numbers the frames from 1 whichever rounds they are, so go
by a page's label, such as `p1 t4 GFP z0`. A hole is zeros, and its label adds its status, as in
`p2 t2 GFP z0 (lost)`. A filled cell of a mixed stack adds `(mixed)`. `map.csv` has a row for each
page, in order, and two more columns: `file`, and `page`, from 0 in each file.

## Limits
- **The microscope has to record every loss,** though it needn't know how many planes it lost. An
  unrecorded one is caught by the next record that says where the loops stood, and the planes since
  the last such record become uncertain. Nothing can reveal it if a restart, an unreadable record or
  the end of the file comes first, or if a vague loss or an unreadable record since the last such
  record could account for it. Those planes may then get wrong labels.
- **A skip lasts one turn** of the position loop. A position that stays switched off needs a new
  skip record each time that the loop passes it.
- **Records don't say which run they're from.** An appended file is noticed by its header, but if
  that's missing or damaged, its planes can be labeled as this run's and extracted as later takes.
  The only warning is of damage.
- **A spoiled record leaves the planes after it uncertain,** since it might have been a restart.
  They're only placed if a later record says where the loops stood, and a run may have none.
- **A placed plane is used even if an uncertain one might be a later take** of its place.
- **Plane numbers can move if the file is damaged later,** since a plane whose record can't be read has
  no number. So a `--reject` list has to come from `label` on the file as it is now.
- **Passes follow the file's order,** so a repeated or misordered piece of a file can bring back a take
  that was replaced.
- **A TIFF's last rounds, or its whole position, can be rejected away** with no hole to show for it.
- **If the disk fails at the very end,** the exit code can be 2 with the whole folder there.
- **Color names go into CSV as they are,** apart from CSV's own quoting, so a spreadsheet would run
  one that begins with `=`. A name with a control character or an invisible direction mark makes the
  whole file be refused, to protect the terminal. So does a private-use character from U+10FE80 to
  U+10FEFF.
- **A TIFF that would reach 4 GiB has tags for its first page alone,** as ImageJ's own do. It still
  has every label and pixel, but other programs may show only one page. If even the first page would
  end past 4 GiB, as it does after some 60 million labels, the request is refused.
- **Some extreme inputs are slow.** 200,000 planes with 255 colors and 2^32 - 1 planned rounds take
  20 to 60 seconds to label or extract. `--complete` or `--format tiff` with 15,000 listed rounds out
  of a million takes 5 to 20. Refusing a TIFF of 100 million pages takes about 15. Rejecting the same
  million planes 14,000 times over takes about 5.

## What's proved
The proofs about labels, cells and warnings start from the decoded records, and take it on trust that
those are all from one run. Reading the file and the options, choosing which cells are in the subset,
and printing or copying the answers are [only tested](#whats-only-tested).

**Labels.** Any record that isn't a plane or a loss, or that can't be read, divides the file into
*stretches*. A stretch *adds up* if its planes and losses fit the loops and the records at its ends.

- If a stretch's records, and those at its ends, tell all that happened there, none of its planes
  gets a wrong label, whatever the rest of the file says. So a plane that could belong in two places
  is never placed. But a loss that was never recorded can still [make labels wrong](#limits).
- If a stretch adds up, a plane in it is left unplaced only if it really could belong in two places.
  If it doesn't add up, none of its planes is placed.
- Every plane that was read is labeled or called uncertain, once.
- If a file's records don't add up, that's noticed, and if they all do, there's no false alarm. That
  the warnings name the right stretches, and all of them, is only tested.
- Places are counted in the order of the header's loops, once each and with no gaps. A color has
  places only in its first round and every period after that. This count never overflows, for any
  header that's accepted.
- A skip passes over the rest of that turn of the position loop, and nothing else.

**Which plane fills a cell**

- It's intact, labeled with that place, and not rejected. A cell is a hole only if there's no such
  plane.
- If a place has intact, placed planes and all are rejected, its hole is called `rejected`. That no
  other hole is called so is only tested.
- If any pass has a stack whole, all the stack's filled depths come from the last such pass, or the
  first under `--keep first`. Where a pass begins is only tested.
- If no pass has it whole and nothing is rejected, each place gets the last plane that can fill it, or
  the first. If none has it whole after the rejections, each place keeps the plane that it would have
  without them. If that one is rejected, it gets the last that can fill it, or the first.
- If no plane at either of two places of a stack is rejected, they only come from different passes if
  they would without `--reject`. A stack that was taken whole can still be mixed if you
  [reject a plane](#rejecting-planes) at a depth that you ask for.

**What's written**

- Every offset and size in a TIFF's tags fits in 32 bits, and no page that has tags ends past 4 GiB.
  That the tags point to the right bytes, and that a smaller file has them for every page, is only
  tested.
- Files are written only by the library call that makes a folder all at once. It works in a hidden
  folder beside the new one, which a crash can leave behind. It's never asked to replace a folder
  that has anything in it. That it leaves an empty one alone too is only tested.

## What's checked on every run
- Each plane that's extracted is checked against its checksum again as it's copied.
- A number is checked to be within the loops before it's turned into a place.

## What's only tested
A simulated microscope makes runs with generated loops, colors and plane sizes. They have skips,
pauses, restarts, recorded and unrecorded losses, crashes, junk and spoiled bytes. The output is
compared with where each plane was really taken, and with a model that shares no code with the
program. That tests:

- Reading the records, finding every readable plane and restart past damage, and printing the labels
  and warnings.
- Stopping at another file that was appended, whatever values its header holds.
- Choosing a subset, with strides, repeated and reordered picks, `--keep` and `--reject`, and where
  its rounds end.
- Where passes begin, which stacks are mixed, and which rounds `--complete` keeps.
- The map, the reason given for each hole, and that extracted pixels match byte for byte.
- Each position's TIFF: its rounds, tags, pages, labels and map rows, and that it's the same
  whichever other positions are asked for. The tests read it with their own code, and not with Fiji.

Those runs have at most 135 places. Fixed cases test the rest:

- Reading the header, refusing bad options, what `info` prints, lost output, large files, and deep
  stacks with a great many passes or rejections.
- That numbers are printed without thousands commas.
- TIFFs on each side of the limits at 4 GiB, their names, and a great many pages or files.
- A file that grows or changes during an extraction.
- That the folder appears whole or not at all, despite a kill, a power loss, a failing disk or a
  second run, and that it replaces nothing.
- That Ctrl-C leaves nothing half written.
