# Microscope Plane Sorter

A shared microscope saves its pictures, called *planes*, in one file, in the order that it takes
them. It loops over stage position, time, color and depth, but the planes carry no labels. So once
someone pauses it, skips a position or restarts it, you can no longer tell which is which by counting.

`plane-sorter` replays the loops against the interruptions that the file records, and works out where
each plane belongs. It then extracts the subset that you ask for, as a NumPy array or as TIFFs for
Fiji, with a map of what's missing. If a plane could belong in more than one place, it's reported as
*uncertain* and left unplaced. [FORMAT.md](FORMAT.md) describes the file.

## A first extraction
Run `stet build` in this folder, which writes the program to `tmp/main`. This command then takes the
GFP planes of every second round from a sample file, which examples/microscope.py wrote. It puts them
in the folder `tmp/gfp`, which mustn't exist yet.

    $ tmp/main extract examples/embryo.planes tmp/gfp --color GFP --time 0-4/2
    subset: position (2 of 2), time (3 of 6), color (1 of 2), depth (2 of 2)
    filled: 6
    holes:  2 uncertain, 2 skipped, 2 unrecorded
    plane-sorter: 1 plane is uncertain and left unplaced

The first three lines are the *summary*, and the last is a warning about the file. The subset has 12
*cells*, one for each combination of its positions, rounds, colors and depths. Six are filled with a
plane, and the other six are *holes*. The pixels are in `pixels.npy`, and the map says what each cell
holds:

    $ cat tmp/gfp/map.csv
    position,time,color,depth,status,plane,pass
    0,0,GFP,0,filled,2,0
    0,0,GFP,1,filled,3,0
    ...
    1,0,GFP,0,skipped,,
    ...

The exit code is 0 if all is well. It's 1, as it is here, if the work was done but the file has
damage, uncertain planes or records that don't add up, even outside the subset. It's 2 if the work
wasn't done.

## The words used here
Everything counts from 0, and numbers are printed without thousands commas.

- A *round* is one turn of the time loop. Some colors are only *due* every few rounds.
- A *place* is a position, a round, a color and a depth. `p1 t2 GFP z0` is short for position 1,
  round 2, color GFP and depth 0.
- A *stack* is all the depths of one position, round and color.
- A plane is *intact* if its pixels are all there and match their checksum, and *placed* if only one
  place fits it. It's *usable* if it's both.
- A *take* of a place is a usable plane from there. A place can have several if the loops went back.
- A *pass* is a part of the run in which the loops didn't go back. The next pass begins after a
  restart, a pause that resumed at an earlier place, a record that's missing or can't be read, or
  records that don't add up. Several of those between two placed planes count once. Every placed
  plane, intact or not, is in a pass, and passes are numbered in the file's order.
- A stack is *mixed* if its filled cells in the subset come from several passes.

## Looking at a file
`info` tells what was planned and what happened:

    $ tmp/main info examples/embryo.planes
    pixels:  4 x 3, uint16
    loops:   time (6) > position (2) > color (2) > depth (2)
    colors:  phase, GFP (every 2 rounds from round 0)
    planned: 36 planes
    found:   21 planes, 20 placed and 1 uncertain
    after 5 planes: skipped 3 planes from p1 t0 phase z1
    after 9 planes: paused at p0 t2 phase z0, resumed at p0 t2 phase z0
    after 14 planes: lost 1 to 2 planes
    after 15 planes: restarted at p0 t4 phase z0
    plane-sorter: 1 plane is uncertain and left unplaced

`label` prints a CSV row for each plane, with its number and its place. It finds the place by counting
both forward and backward from the records. `offset` is where the plane's pixels start in the file.

    $ tmp/main label examples/embryo.planes
    plane,offset,pixels,status,position,time,color,depth,note
    0,108,intact,placed,0,0,phase,0,
    ...
    14,1260,intact,uncertain,,,,,one of 2 places from p1 t2 GFP z0 to p1 t2 GFP z1
    15,1380,intact,placed,0,4,phase,0,
    ...

## Choosing a subset
| Option of `extract` | What it chooses | Default |
|-|-|-|
| `--position`, `--depth` | Indexes, such as `3`, `0-9`, `0-20/5` (every fifth) or `1,4-6` | All |
| `--time` | Rounds, in the same way | Up to the last that has a take that isn't rejected |
| `--color NAME` | A color | All |
| `--complete` | Only the rounds in which some cell of the subset is due, every due cell is filled, and no stack is mixed | Off |
| `--keep first` | [The first take](#which-plane-fills-a-cell) of a stack or a place that was taken again | The last |
| `--reject LIST` | Planes to leave out, by their numbers in `label` | None |
| `--format tiff` | [A TIFF for each position](#tiffs-for-fiji), in place of one array | `npy` |

Repeat `--position`, `--time`, `--color`, `--depth` or `--reject` to add to what it chooses. If
`--complete` leaves no round, the request is refused.

A plane can be intact and still useless, such as a blurred one. List such planes with `--reject`, in
the same way as rounds, and they're never written in either format:

    $ tmp/main extract examples/embryo.planes tmp/sharp --position 0 --color GFP --reject 3,17-18
    subset: position (1 of 2), time (5 of 6), color (1 of 2), depth (2 of 2)
    filled: 3
    holes:  4 not_due, 3 rejected
    plane-sorter: 1 plane is uncertain and left unplaced

Order and repeats don't matter in that list, and a plane may be outside the subset, but a number past
the file's last plane is refused. Rejecting a damaged or uncertain plane changes nothing. Without
`--time`, rejected planes don't count toward where the rounds end, and if that leaves an array no
round, the request is refused.

## Which plane fills a cell
A cell is filled if its place has a take that isn't rejected. If it has several, the program tries to
keep the stack from one pass. "Last" below means "first" under `--keep first`.

1. A pass has a stack *whole* if it has a take of each of the header's depths, whatever `--depth` asks
   for. If any pass does, the stack comes from the last such pass.
2. If no pass does and nothing is rejected, each place gets its last take.
3. If a rejected plane's place has another take that isn't rejected, the rejected plane's pass no
   longer has that stack whole. So the stack moves to another pass that has it whole.
4. If all of a place's takes are rejected, its cell is a `rejected` hole, and the rest of its stack is
   chosen as if they weren't rejected.
5. If the rejections leave no pass with the stack whole, each cell keeps the plane that it would have
   without `--reject`. If that plane is rejected, the cell gets its place's last take that isn't.

Rules 2 and 5 can mix a stack. Say that planes 0 1 2 and 3 4 5 are one stack, taken twice. Then
`--depth 1-2` gives 4 5, and adding `--reject 4` gives 1 2. But `--reject 0,4` leaves neither pass
whole, so it gives 1 5, which is mixed.

If any stack is mixed, the summary has a fourth line, such as `mixed:  2 stacks`, in which a stack
that's asked for twice counts twice. The exit code isn't affected.

## What's written
### An array
With `--format npy`, the folder has two files. `pixels.npy` is a NumPy array whose axes are position,
time, color, depth, y and x, with zeros in the holes. `map.csv` has a row for each cell, in the same
order, with its place, its status, and the `plane` and `pass` that fill it. If a hole has several
reasons, as it may after a restart, its status is the first of these that applies.

| Status | Meaning |
|-|-|
| `filled` | It holds the plane whose number is in the `plane` column |
| `not_due` | The color isn't taken in this round |
| `rejected` | It would be filled, but for `--reject` |
| `uncertain` | An unplaced plane could belong here |
| `contradicted` | The records around here don't add up |
| `damaged` | The plane is in the file, but its pixels are cut short or fail their checksum |
| `lost`, `skipped`, `paused` | The loops passed this place for that reason |
| `unrecorded` | Nothing in the file shows that the loops got here |

### TIFFs for Fiji
With `--format tiff`, the folder gets `map.csv` and an ImageJ hyperstack for each position. A name
such as `p07.tif` has as many digits as the header's last position.

    $ tmp/main extract examples/embryo.planes tmp/movies --format tiff --color GFP
    subset: position (1 of 2), time (3 of 6), color (1 of 2), depth (2 of 2)
    filled: 6
    holes:  none
    file:   p0.tif, 3 rounds
    plane-sorter: 1 plane is uncertain and left unplaced

Positions go in rising order, once each, and each has its own rounds. Without `--time`, those are
the rounds in which some chosen color is due, up to the last in which the position has a filled
cell. `--complete` then judges each position alone. A position that's left with no filled cell, like
position 1 above, gets no file, and if that's all of them, the request is refused. The summary
counts the files as positions, and the longest one's rounds as time.

A TIFF is uncompressed, in the original pixel type, and has a page for each cell. Color varies
fastest, then depth and then round. Fiji numbers the frames from 1 whichever rounds they are, so go
by a page's label, such as `p1 t4 GFP z0`. A hole is zeros, and its label adds its status, as in
`p2 t2 GFP z0 (lost)`. A filled cell of a mixed stack adds `(mixed)`. `map.csv` has a row for each
page, in order, and two more columns: `file`, and `page`, from 0 in each file.

## Limits
- **The microscope has to record every loss,** though it needn't know how many planes it lost. An
  unrecorded one is caught by the next record that says where the loops stood, and the planes since
  the last such record become uncertain. Nothing can reveal it if a restart, an unreadable record or
  the end of the file comes first, or if a vague loss or an unreadable record since the last such
  record could account for it. Those planes may then get wrong labels.
- **A skip lasts one turn** of the position loop. A position that stays switched off needs a new
  skip record each time that the loop passes it.
- **Records don't say which run they're from.** An appended file is noticed by its header, but if
  that's missing or damaged, its planes can be labeled as this run's and extracted as later takes.
  The only warning is of damage.
- **A spoiled record leaves the planes after it uncertain,** since it might have been a restart.
  They're only placed if a later record says where the loops stood, and a run may have none.
- **A placed plane is used even if an uncertain one might be a later take** of its place.
- **Plane numbers can move if the file is damaged later,** since a plane whose record can't be read has
  no number. So a `--reject` list has to come from `label` on the file as it is now.
- **Passes follow the file's order,** so a repeated or misordered piece of a file can bring back a take
  that was replaced.
- **A TIFF's last rounds, or its whole position, can be rejected away** with no hole to show for it.
- **If the disk fails at the very end,** the exit code can be 2 with the whole folder there.
- **Color names go into CSV as they are,** apart from CSV's own quoting, so a spreadsheet would run
  one that begins with `=`. A name with a control character or an invisible direction mark makes the
  whole file be refused, to protect the terminal. So does a private-use character from U+10FE80 to
  U+10FEFF.
- **A TIFF that would reach 4 GiB has tags for its first page alone,** as ImageJ's own do. It still
  has every label and pixel, but other programs may show only one page. If even the first page would
  end past 4 GiB, as it does after some 60 million labels, the request is refused.
- **Some extreme inputs are slow.** 200,000 planes with 255 colors and 2^32 - 1 planned rounds take
  20 to 60 seconds to label or extract. `--complete` or `--format tiff` with 15,000 listed rounds out
  of a million takes 5 to 20. Refusing a TIFF of 100 million pages takes about 15. Rejecting the same
  million planes 14,000 times over takes about 5.

## What's proved
`stet prove` shows that the statements below hold for every input. They start from the records once
those have been read, and take it on trust that they're all from one run. Reading the file and the
options, choosing which cells are in the subset, and printing or copying the answers are
[only tested](#whats-only-tested).

**Planes get the right labels.** Pauses, skips, restarts and the other records that aren't a plane or
a loss divide a file into *stretches*, and so does a record that can't be read. A stretch *adds up* if
its planes and losses fit the loops and the records at its ends.

- No plane gets a wrong label if the microscope recorded all that happened in its stretch and at both
  ends, whatever is wrong with the rest of the file. So a plane that could belong in two places is
  never placed. A loss that was never recorded can still [make labels wrong](#limits).
- The program doesn't give up on a plane needlessly. In a stretch that adds up, it places every plane
  that can belong in only one place. In one that doesn't add up, it places none.
- No plane that was read is dropped or listed twice.
- If a file's records don't add up, the program notices, and if they all do, there's no false alarm.
  That the warnings name the right stretches, and all of them, is only tested.
- The program counts places in the order of the header's loops, and misses or repeats none. It counts
  a color only in the rounds in which it's due, and no header that it accepts can overflow the count.
- A skip passes over the rest of that turn of the position loop, and nothing else.

**Cells get the right planes.**

- A cell never holds a plane that's damaged, rejected, unplaced or labeled with another place, and
  it's never a hole if a plane could fill it.
- A stack isn't mixed if some pass still has it whole after any rejections. It comes from the last
  such pass, or the first under `--keep first`. Where a pass begins is only tested.
- If no pass has the stack whole, each cell gets the plane that
  [rule 2 or rule 5](#which-plane-fills-a-cell) gives it.
- If you reject all of a place's takes, its hole is called `rejected`. That no other hole is called so
  is only tested.
- If you reject nothing at the depths that you ask for, rejecting other planes never makes that stack
  mixed. If you do reject a plane there, it can be mixed, even though it was taken whole.

**Writing stays within bounds.**

- No offset or size in a TIFF's tags overflows its 32 bits, and no page that has tags ends past 4 GiB.
  That the tags point to the right bytes, and that a smaller file has them for every page, is only
  tested.
- The program writes files only through a library call that makes a folder all at once, and never asks
  that call to replace a folder that has anything in it. That it leaves an empty one alone too is only
  tested. The call works in a hidden folder beside the new one, which a crash can leave behind.

## What's checked on every run
- Each plane that's extracted is checked against its checksum again as it's copied.
- A count of places is checked to be within the loops before it's turned into a place.

## What's only tested
`stet test --scripts` runs the tests. Those that run whole commands are in src/scenes/, in a file for
each subject, and the scripts in test/ try the built program.

A simulated microscope makes runs with generated loops, colors and plane sizes. They have skips,
pauses, restarts, recorded and unrecorded losses, crashes, junk and spoiled bytes. The output is
compared with where each plane was really taken, and with a model that shares no code with the
program. Those runs have at most 135 places, and they test these things:

- The program finds every readable plane and restart, even past damage, and prints the right labels
  and warnings.
- It stops at another file that was appended, whatever values that file's header holds.
- A subset has the right cells, with strides, repeated and reordered picks, `--keep` and `--reject`,
  and its rounds end where they should.
- Passes begin where they should, mixed stacks are reported, and `--complete` keeps the right rounds.
- The map gives the right reason for each hole, and extracted pixels match byte for byte.
- Each position's TIFF has the right rounds, tags, pages, labels and map rows, and is the same
  whichever other positions are asked for. The tests read it with their own code, and not with Fiji.

Fixed cases test the rest:

- Headers are read correctly, and bad headers and options get the right refusal.
- `info` prints the right lines, numbers have no thousands commas, and lost output is reported.
- Large files work, and so do deep stacks with a great many passes or rejections.
- TIFFs are named and written correctly on each side of the limits at 4 GiB, and with a great many
  pages or files.
- A file that grows or changes during an extraction never puts wrong pixels in the output.
- The folder appears whole or not at all, despite a kill, a power loss, a failing disk or a second
  run, and it replaces nothing. Ctrl-C leaves nothing half written.
- The examples on this page run as shown.
