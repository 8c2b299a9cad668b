import system { FakeDisk }

with Fs, Disk, FileInfo, FileControl = FakeDisk.new()

// Copies a plane that was "abcd" when it was first read, from a file that now has these contents.
fn copied_from(contents: Str) -> List<u8> {
  Fs.files["run"] = contents.bytes
  pixels = Pixels { offset: 2, checksum: crc.crc32(0, "abcd"), is_intact: true }
  var out = List<u8>()
  copy_plane(io.open("run"), pixels, 4, chunk => out.extend(chunk))
  out
}

test "a plane that has changed since it was labeled stops the extraction" {
  expect copied_from("..abcd..") == "abcd".bytes
  expect copied_from("..abXd..") fails io.Error { reason: :changed, .. }
  expect copied_from("..abc") fails io.Error { reason: :changed, .. }
}

test "a hole has exactly a plane's size" {
  size = each(1, 65_535, 65_536, 65_537, 200_000)
  var out = List<u8>()
  write_zeros(size, chunk => out.extend(chunk))
  expect out == List.filled(size, u8(0))
}
