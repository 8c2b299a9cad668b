# The microscope's file format
A file is a header followed by records, in the order that things happened. Numbers are unsigned and
little-endian, and indexes count from 0. A checksum is the CRC-32 of zip and PNG.

## Header
| Bytes | Field |
|-|-|
| 7 | `MPLANES` |
| 1 | The version, 1 |
| 2, 2 | A plane's width and height, in pixels |
| 1 | The bytes in a pixel: 1 or 2 for an unsigned integer, or 4 for a float |
| 4 | The loops, outermost first: `P` position, `T` time, `C` color and `Z` depth, in any order |
| 4, 4, 4 | The numbers of positions, rounds and depths |
| 1 | The number of colors |
| 4, 4, 1, n | For each color: its period, its first round, the size n of its name, and the name |
| 4 | The checksum of all the above |

A *round* is a turn of the time loop. A color is *due* in its first round and every period after
that: with period 3 and first round 1, in rounds 1, 4, 7 and so on. Otherwise the loops pass over it.

Only a first round may be 0. Names are UTF-8, differ from each other, and have no control
characters, line or paragraph separators, marks that change the direction of text, or private-use
characters from U+10FE80 to U+10FEFF.
Positions × rounds × colors × depths is at most 2^56.

## Records
| Bytes | Field |
|-|-|
| 4 | `MREC` |
| 4 | The record's number: 0 for the first, and one more for each, even across a restart |
| 4 | Its kind |
| 32 | Its fields, of 4 bytes each, and then zeros |
| 4 | The checksum of the 44 bytes above |

A *place* is four fields: position, round, color and depth. It has to be one that's due. The loops
start at the first such place.

| Kind | Fields | What happened |
|-|-|-|
| `TAKE` | the pixels' checksum | The next place's plane was taken. Its pixels follow the record, row by row |
| `LOST` | fewest, most | That many places went by, and their planes weren't saved. A most of 2^32 - 1 means any number |
| `MARK` | place | Nothing, but this place is next |
| `PAUS` | place, place | The user paused with the first place next. The loops went on at the second, which may be the same, later or earlier |
| `SKIP` | place | With this place next, the user skipped the rest of this turn of the position loop |
| `RSTR` | place | The user restarted at this place. Where the loops had got to isn't known |
| `DONE` | | The loops reached their end. A restart may still follow |

## Damage
A file may stop anywhere, and a restart may be appended to a record that was only partly written.

- A plane whose pixels are cut short or fail their checksum still used up its place. The reader
  looks for the next record from the start of those pixels.
- Other bytes that aren't a record are passed over, up to the next `MREC` with a good checksum.
- What was cut short can still pass its checksum, if the restart begins with the very bytes that it
  lacks. It then counts as whole. So where no record follows, the search starts 47 bytes back.
- If the search meets a whole header with a good checksum, another file was appended. The reader
  stops there, even if the two headers are the same. Its fields only have to be laid out as above,
  and may hold any values, even another version.
- If a record's number isn't the next one, or its kind or fields make no sense, anything may have
  happened there, even a restart. The planes after it can only be placed by counting back from a
  later record.
