# Reviews

## 2027-01-08, of a1c97f6
One bug, which takes an unusual file. None was found in `--reject`.

### Bug: an appended file's planes replace this run's, if its header is whole but would be refused
**Input.** Two files end to end. The second's header has a good checksum, and a color name that ends
in a tab. Write them with examples/microscope.py, and run `tmp/main extract both out --complete`:

    from microscope import Writer
    with open("both", "wb") as file:
        for color, pixel, planes in [("GFP", b"a", 2), ("RFP\t", b"X", 4)]:
            run = Writer(file, width=1, height=1, pixel_size=1, order="TPCZ", positions=1, rounds=4,
                         depths=1, colors=[(color, 1, 0)])
            for _ in range(planes):
                run.plane(pixel)

**Right answer.** Two rounds, with pixels `aa`, and the warning that another file's header begins,
as it is without the tab. FORMAT.md says that the reader stops at "a whole header with a good
checksum". README.md only excuses a header that's "missing or damaged", and this is neither.

**What it did.** It wrote four rounds, `XXXX`, which are the other run's RFP planes, and the map calls
them GFP. Neither real GFP plane was extracted. The exit code is 1, but the warnings are only of stray
bytes and missing records. It's the same with U+200E in the name, or with version 2 in the header.

### For the owner to decide
- **Rejecting a plane outside the subset can splice a stack inside it.** This widens NOTES.md's open
  question. Planes 0 to 3 are a whole stack, and 4 and 5 retake its first two depths. `--depth 1-3`
  gives 1 2 3. Add `--reject 0`, and it gives 5 2 3, which is reported as mixed, and `--complete`
  refuses it. Yet 1 2 3 are all good and from one pass, and mixing fills no extra cell of this subset.
- **A TIFF can lose its last rounds, or its whole position, with no word of the rejection.** With two
  positions and two rounds, `--format tiff --reject 1,3` writes no p1.tif, says `holes:  none` and
  exits with 0. That follows the rules, but only `position (1 of 2)` shows it.
- **These limits in README.md can hurt, and behave as it says.** An earlier ticket accepted them.
  - An unrecorded loss before the end of the file shifts the later labels, with exit code 0.
  - An appended file whose header is damaged replaces this run's planes, as in the bug above.
  - One flipped bit in the second of 100 records leaves 98 planes uncertain, if no later record gives
    a place.
  - `--complete` keeps a round even if an uncertain plane may be its retake.
  - A color named `=1+1` goes into the CSV as a formula.

### What was tried, and was right
- 8,800 generated runs and 35,000 requests, against a new model in Python. They had any loop order,
  periodic colors, odd names, every kind of record, crashes and spoiled bytes, and every option in both
  formats. Labels, maps, pixels, TIFF pages and labels, and exit codes all agreed. None of those runs
  had records that don't add up, which were tried only in one large file.
- The sample cut at every byte, and with a bit flipped in every byte. Pixels that spell `MREC` or
  `MPLANES`, and a file inside a plane. 20,000 different characters in a color's name.
- The edges of `--reject`'s list, odd folder names, links, pipes and closed output.
- A source that's changed, cut, grown or replaced during an extraction, a second extraction to the
  same name, Ctrl-C, and SIGKILL followed by another try.
- A header with 2^56 places, 20,000 TIFFs, 500,000 damaged planes, and 737,280 planes at 1,536 positions
  with 15,000 rejections, each in under 3 seconds. A TIFF of 4.5 GB took 14, and matched byte for byte.

Fiji and NumPy weren't at hand, so the files were read with the review's own code.
