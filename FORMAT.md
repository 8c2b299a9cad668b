# The microscope's file format
A file is a header followed by records, in the order that things happened. Numbers are unsigned and
little-endian, and indexes count from 0. A checksum is the CRC-32 of zip and PNG.

## Header
| Bytes | Field |
|-|-|
| 7 | `MPLANES` |
| 1 | The version, 1 |
| 2, 2 | A plane's width and height, in pixels |
| 1 | The bytes in a pixel: 1 or 2 for an unsigned integer, or 4 for a float |
| 4 | The loops, outermost first: `P` position, `T` time, `C` color and `Z` depth, in any order |
| 4, 4, 4 | The numbers of positions, rounds and depths |
| 1 | The number of colors |
| 4, 4, 1, n | For each color: its period, its first round, the size n of its name, and the name |
| 4 | The checksum of all the above |

A *round* is a turn of the time loop. A color is *due* in its first round and every period after
that: with period 3 and first round 1, in rounds 1, 4, 7 and so on. Otherwise the loops pass over it.

Only a first round may be 0. Names are UTF-8, differ from each other, and have no control
characters. Positions × rounds × colors × depths is at most 2^56.
