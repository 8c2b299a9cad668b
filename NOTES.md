# Notes

## Rules that must always hold
1. A skipped plane never shifts the labels of the planes after it. A plane that gets a label gets
   the place where it was really taken.
2. A plane that could belong in two places is reported as uncertain and left unplaced. A plane that
   can belong in only one is placed.
3. Places follow the header's loops, and a color takes no turn in a round in which it isn't due.
4. No plane after another file's whole header is ever labeled or extracted.
5. Extracted pixels match the originals byte for byte.
6. A cell of a subset only ever holds an intact plane that's from that very place and isn't rejected.
   It's a hole only if there's no such plane, and then the map says so.
7. If any pass has a stack whole, all of that stack's extracted planes come from one such pass. A
   rejected plane only counts as missing from its pass if another take can fill its place.
8. If no plane at the subset's own places is rejected, rejecting planes at other places never makes
   a stack in the subset mixed.
9. Which plane fills a place never depends on what else is asked for, apart from `--keep` and
   `--reject`, and a position's whole TIFF is the same whichever other positions are asked for.
10. A round that `--complete` keeps lacks no due plane of the subset, and has no mixed stack. For
    TIFFs, each position is a subset of its own.
11. A TIFF page's label, its map row and its place in the hyperstack all agree with where its pixels
    were taken.
12. An extraction appears whole or not at all, and never changes anything that was there before.

## Other rules
**Reading a file**
- Every command reads the whole file, to check each plane's pixels. It has to be a regular file. If
  the microscope is still writing it, only what was there at the start is read.
- A damaged header is refused, since nothing can be labeled without it. If it has several faults,
  the refusal is for the first that's met in reading it from the start, and the checksum comes last.
- Pixels that match their checksum and are followed by a record are just pixels, even if they spell
  another file's header.
- Bytes that aren't a record only end a pass if the records' numbers show that one is missing.

**Refusing a request**
- Both ends of a range have to be in the file's loops, or for `--reject` among its planes, even if
  its stride never reaches the last.
- `--reject` is checked first, and then position, time, color and depth. If the file has no planes,
  the refusal of `--reject` is "--reject was given, but this file has no planes".
- If every usable plane is rejected, an array is still written if `--time` is given. TIFFs are
  refused with "no position has a plane to write", as they are if the file has no usable plane, or
  if `--complete` leaves no round.
- If one position is too large for a TIFF, the whole request is refused before anything is written.

**Writing a subset**
- Indexes and colors are extracted in the order that they're asked for, and twice if asked for twice.
  Only the positions of TIFFs go in rising order, once each.
- The map calls a hole `contradicted` if it's between the ends of a stretch that doesn't add up, or
  if the stretch's planes and losses could reach it when they're counted from either end. Whichever
  end comes first, "between" runs from the earlier place up to, but not including, the later.
- An extraction is written in the hidden folder `.partial-tree-of-NAME`, beside its own. Ctrl-C,
  SIGTERM and SIGHUP remove that. After SIGKILL, a second Ctrl-C or a power loss, it stays until the
  next extraction to the same name.

**Printing**
- If the output of `info` or `label` can't be written, the exit code is 2. If only an extraction's
  summary can't be, the folder stays, and that's a warning, with exit code 1.
