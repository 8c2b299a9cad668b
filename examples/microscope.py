"""Writes files in the format of FORMAT.md. Run it to write the sample, embryo.planes."""
import struct
import zlib


class Writer:
    def __init__(self, file, *, width, height, pixel_size, order, positions, rounds, depths, colors):
        """Each color is (name, period, first round)."""
        header = b"MPLANES" + struct.pack(
            "<BHHB4sIIIB", 1, width, height, pixel_size, order.encode(),
            positions, rounds, depths, len(colors))
        for name, period, first_round in colors:
            header += struct.pack("<IIB", period, first_round, len(name.encode())) + name.encode()
        self.file, self.records = file, 0
        self._write_checked(header)

    def record(self, kind, *fields):
        """A place is four fields: position, round, color and depth."""
        packed = struct.pack(f"<I4s{len(fields)}I", self.records, kind.encode(), *fields)
        self._write_checked((b"MREC" + packed).ljust(44, b"\0"))
        self.records += 1

    def plane(self, pixels):
        self.record("TAKE", zlib.crc32(pixels))
        self.file.write(pixels)

    def _write_checked(self, data):
        self.file.write(data + struct.pack("<I", zlib.crc32(data)))


def write_sample(file):
    run = Writer(file, width=4, height=3, pixel_size=2, order="TPCZ", positions=2, rounds=6,
                 depths=2, colors=[("phase", 1, 0), ("GFP", 2, 0)])
    # Plane n's pixels count up from 100 n.
    pictures = (struct.pack("<12H", *range(100 * n, 100 * n + 12)) for n in range(100))

    def take(count):
        for _ in range(count):
            run.plane(next(pictures))

    take(5)
    run.record("SKIP", 1, 0, 0, 1)
    take(4)
    run.record("PAUS", 0, 2, 0, 0, 0, 2, 0, 0)
    take(5)
    run.record("LOST", 1, 2)
    take(1)
    run.record("RSTR", 0, 4, 0, 0)
    take(6)


if __name__ == "__main__":
    with open("embryo.planes", "wb") as sample:
        write_sample(sample)
