// NumPy's .npy format, version 1.0: a short header, and then the array's bytes.
import ./header { PixelType }

const signature: [u8] = [0x93, 'N', 'U', 'M', 'P', 'Y', 1, 0]
const alignment = 64

table type_code(pixel: PixelType) -> Str {
  :uint8   => "|u1"
  :uint16  => "<u2"
  :float32 => "<f4"
}

// What comes before the bytes of an array of two or more axes, the last of which varies fastest.
pub fn preamble(pixel: PixelType, shape: [Int]) -> List<u8> {
  sizes = shape.map(size => "{size}").join(", ")
  fields = "\{'descr': '{type_code(pixel)}', 'fortran_order': False, 'shape': ({sizes}), }"
  start = signature.size + 2
  padded_size = (start + fields.size + 1).round_up(alignment) - start
  concat([signature, u16(padded_size).le_bytes(), fields.pad_end(padded_size - 1), "\n"])
}

test "a preamble, worked by hand" {
  fields = `{'descr': '<u2', 'fortran_order': False, 'shape': (3, 4), }`
  expect preamble(:uint16, [3, 4])
    == concat([[0x93], "NUMPY", [1, 0, 118, 0], fields, " ".repeat(58), "\n"])
}
