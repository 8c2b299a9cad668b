# Notes

## Open questions
- **Is rule 14 meant to hold when a plane inside the subset is rejected as well?** Say that 0 1 2 and
  3 4 5 are two whole takes of a stack. `--depth 1-2 --reject 4` gives 1 2. Reject 0 too, which is
  outside the subset, and no pass is left whole, so it gives 1 5, which is mixed. For now the rule
  only compares with rejecting nothing. It can't cover this case without breaking rule 5 or 8: with
  0 and 4 rejected, depth 2 would have to be plane 2 for `--depth 1-2`, and plane 5 for `--depth 0,2`.

## Rules that must always hold
1. A skipped plane never shifts the labels of the planes after it. A plane that gets a label gets
   the place where it was really taken.
2. A plane that could belong in two places is reported as uncertain and left unplaced. A plane that
   can belong in only one is placed.
3. Places follow the header's loops, and a color takes no turn in a round in which it isn't due.
4. Extracted pixels match the originals byte for byte.
5. Every cell of a subset holds an intact plane from that very place, or the map calls it a hole. No
   cell is a hole if there's such a plane that isn't rejected.
6. An extraction appears whole or not at all, and never changes anything that was there before.
7. If any pass has a stack whole, all of that stack's extracted planes come from one such pass. A
   rejected plane only counts as missing from its pass if another take can fill its place.
8. Which plane fills a place never depends on what else is asked for, apart from `--keep` and
   `--reject`.
9. A round that `--complete` keeps lacks no due plane of the subset, and has no mixed stack. For
   TIFFs, each position is a subset of its own.
10. A TIFF page's label, its map row and its place in the hyperstack all agree with where its pixels
    were taken.
11. A position's TIFF is the same whichever other positions are asked for.
12. No rejected plane is ever extracted.
13. No plane after another file's whole header is ever labeled or extracted.
14. Rejecting planes whose places are outside the subset never makes a stack in it mixed.

## Other rules
- Every command reads the whole file, to check each plane's pixels. It has to be a regular file. If
  the microscope is still writing it, only what was there at the start is read.
- If the output of `info` or `label` can't be written, the exit code is 2. If only an extraction's
  summary can't be, the folder stays, and that's a warning, with exit code 1.
- An extraction is written in the hidden folder `.partial-tree-of-NAME`, beside its own. Ctrl-C,
  SIGTERM and SIGHUP remove that. After SIGKILL, a second Ctrl-C or a power loss, it stays until the
  next extraction to the same name.
- A damaged header is refused, since nothing can be labeled without it.
- Pixels that match their checksum and are followed by a record are just pixels, even if they spell
  another file's header.
- If the planes and losses between two records that give places don't add up, all those planes are
  uncertain. So are those of a count that runs past the end of the loops.
- The map calls a hole `contradicted` if it's between the ends of such a stretch, or if the
  stretch's planes and losses could reach it when they're counted from either end. Whichever end comes
  first, "between" runs from the earlier place up to, but not including, the later.
- Bytes that aren't a record only end a pass if the records' numbers show that one is missing.
- Indexes and colors are extracted in the order that they're asked for, and twice if asked for twice.
  Only the positions of TIFFs go in rising order, once each.
- If one position is too large for a TIFF, the whole request is refused before anything is written.
- "no position has a plane to write" is also the refusal for TIFFs if the file has no usable plane,
  if every usable plane is rejected, or if `--complete` leaves no round.
- A hole in a mixed stack is labeled with its status alone.
- No number in `info`, a summary or a warning has thousands commas, as in `planned: 4100 planes`.
- Both ends of a range have to be in the file's loops, even if its stride never reaches the last.
  For `--reject`, both have to be planes of the file.
- `--reject` is checked before the other options are. If the file has no planes, the refusal is
  "--reject was given, but this file has no planes".
- With `--time`, an array is written even if every usable plane is rejected.
- If a hole has several reasons, as it may after a restart, the map gives the first in README.md's table.
