# Reviews

## 2027-01-08, of a1c97f6
One bug, which takes an unusual file. None was found in `--reject`.

### Bug: an appended file's planes replace this run's, if its header is whole but would be refused
**Input.** Two files end to end. The second's header has a good checksum, and a color name that ends
in a tab. Write them with examples/microscope.py, and run `tmp/main extract both out --complete`:

    from microscope import Writer
    with open("both", "wb") as file:
        for color, pixel, planes in [("GFP", b"a", 2), ("RFP\t", b"X", 4)]:
            run = Writer(file, width=1, height=1, pixel_size=1, order="TPCZ", positions=1, rounds=4,
                         depths=1, colors=[(color, 1, 0)])
            for _ in range(planes):
                run.plane(pixel)

**Right answer.** Two rounds, with pixels `aa`, and the warning that another file's header begins,
as it is without the tab. FORMAT.md says that the reader stops at "a whole header with a good
checksum". README.md only excuses a header that's "missing or damaged", and this is neither.

**What it did.** It wrote four rounds, `XXXX`, which are the other run's RFP planes, and the map calls
them GFP. Neither real GFP plane was extracted. The exit code is 1, but the warnings are only of stray
bytes and missing records. It's the same with U+200E in the name, or with version 2 in the header.

### For the owner to decide
- **Rejecting a plane outside the subset can splice a stack inside it.** This widens NOTES.md's open
  question. Planes 0 to 3 are a whole stack, and 4 and 5 retake its first two depths. `--depth 1-3`
  gives 1 2 3. Add `--reject 0`, and it gives 5 2 3, which is reported as mixed, and `--complete`
  refuses it. Yet 1 2 3 are all good and from one pass, and mixing fills no extra cell of this subset.
- **A TIFF can lose its last rounds, or its whole position, with no word of the rejection.** With two
  positions and two rounds, `--format tiff --reject 1,3` writes no p1.tif, says `holes:  none` and
  exits with 0. That follows the rules, but only `position (1 of 2)` shows it.
- **These limits in README.md can hurt, and behave as it says.** An earlier ticket accepted them.
  - An unrecorded loss before the end of the file shifts the later labels, with exit code 0.
  - An appended file whose header is damaged replaces this run's planes, as in the bug above.
  - One flipped bit in the second of 100 records leaves 98 planes uncertain, if no later record gives
    a place.
  - `--complete` keeps a round even if an uncertain plane may be its retake.
  - A color named `=1+1` goes into the CSV as a formula.

### What was tried, and was right
- 8,800 generated runs and 35,000 requests, against a new model in Python. They had any loop order,
  periodic colors, odd names, every kind of record, crashes and spoiled bytes, and every option in both
  formats. Labels, maps, pixels, TIFF pages and labels, and exit codes all agreed. None of those runs
  had records that don't add up, which were tried only in one large file.
- The sample cut at every byte, and with a bit flipped in every byte. Pixels that spell `MREC` or
  `MPLANES`, and a file inside a plane. 20,000 different characters in a color's name.
- The edges of `--reject`'s list, odd folder names, links, pipes and closed output.
- A source that's changed, cut, grown or replaced during an extraction, a second extraction to the
  same name, Ctrl-C, and SIGKILL followed by another try.
- A header with 2^56 places, 20,000 TIFFs, 500,000 damaged planes, and 737,280 planes at 1,536 positions
  with 15,000 rejections, each in under 3 seconds. A TIFF of 4.5 GB took 14, and matched byte for byte.

Fiji and NumPy weren't at hand, so the files were read with the review's own code.

## 2027-01-08, of c3db23e
A second look at the same code, where the review above didn't go. One small bug, in a hole's status.
No plane got a wrong label from true records. The bug above is still open.

### Bug: holes inside a contradiction aren't called `contradicted` if its end is before its start
**Input.** The loops restart at round 6, and one plane later a mark says that round 2 is next. Write it
with examples/microscope.py, and run `tmp/main extract back out --time 0-7`:

    from microscope import Writer
    with open("back", "wb") as file:
        run = Writer(file, width=1, height=1, pixel_size=1, order="TPCZ", positions=1, rounds=8,
                     depths=1, colors=[("GFP", 1, 0)])
        run.record("RSTR", 0, 6, 0, 0)
        run.plane(b"a")
        run.record("MARK", 0, 2, 0, 0)

**Right answer.** Rounds 3 to 5 are `contradicted`. NOTES.md gives that status to a hole "between the
ends of such a stretch", and they get it if the 6 and the 2 are swapped.

**What it did.** It called rounds 3 to 5 `unrecorded`, and only 1 and 6 `contradicted`. In other files
such holes were `lost`, `skipped`, `paused` or `damaged`, which README.md's table ranks lower. The
pixels, the warnings and the exit code are right. The tests' model agrees with the program, so if only
a stretch that runs forward was meant, it's NOTES.md that's wrong.

### For the owner to decide
- **A `--reject` list can hit the wrong planes once the file is damaged,** since a plane whose record
  can't be read has no number (NOTES.md). With planes `abcXe` and then `DONE`, `--reject 3` leaves out
  X. Flip a bit in b's record, and the same command extracts X and drops e, with no `rejected` hole.
  The exit code is 1, but no warning says that the numbers have moved.
- **A repeated or misordered piece of a file can bring back a take that was replaced.** Write plane X,
  a mark, a restart at round 0, planes a and b, and `DONE`. That extracts as `ab`. Repeat the first two
  records at the end, or move them there, and it's `Xb`, even with `--complete`. Passes follow the
  file's order, as README.md says, though the records' numbers show that X is older. The exit code
  is 1, with "records are missing or out of order".
- **A position that stays off after one skip record gets another position's planes,** as README.md's
  limits imply. With two positions, write a plane, a skip of p1 and two more planes of p0. The last is
  extracted as p1 t1, with exit code 0.
- **Two trifles.** If the disk fails its very last sync, the exit code is 2, yet the whole folder is
  there. A color's name is refused if it has a private-use character from U+10FE80 to U+10FEFF, which
  FORMAT.md allows.

### What was tried, and was right
- 20,000 generated runs against a new brute-force model, 8,812 of them with records that don't add up.
  They also had senseless records, and pieces of the file deleted, repeated, swapped or zeroed. Labels,
  passes, arrays, exit codes and the stretches that the warnings name all agreed. So did the holes'
  statuses, apart from the bug.
- 90 TIFFs read with Java's ImageIO, in each pixel type, from 1 x 1 to 65,535 wide or tall. Every page
  matched. That doesn't check ImageJ's labels, and Fiji and NumPy still weren't at hand.
- Failing reads, writes, syncs, locks and renames, injected into the built program, and a limit on file
  size. None left a partial folder. Also `nohup`, umasks, a group's shared folder, 1,536 TIFFs with 64
  descriptors, and a source that grows while it's first read.
- A link, and the source itself, in the hidden folder's place. Paths that are long or aren't UTF-8,
  mistyped options, and every Unicode character in a color's name.
- 10 million planes took 18 seconds to label and 35 to 50 to extract, in 2.2 GB. A tail of 20 GiB of
  zeros, 5,000 cut planes of 8 MiB, damaged planes full of `M`, and 500,000 vague losses or
  contradictions each took under 6 seconds to read.
