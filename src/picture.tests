test "a file in another format is taken to be whole" {
  expect fault_in(each("hills", "GIF89a", "Ridge", "\u{0}\u{0}\u{0}\u{1c}ftypavif")) is none
}

test "a PNG's ending counts only where a chunk starts" {
  chunk = concat([u32(png_end.size).be_bytes(), "tEXt", png_end, "...."])
  expect fault_in(concat([png_start, chunk])) == :cut_short

  // This one has its end, and only the dots in place of a checksum are wrong.
  expect fault_in(concat([png_start, chunk, png_end])) == :damaged
}

test "a JPEG's scan may have restart markers, escaped bytes and padding" {
  scan: [u8] = [0xff, 0xd8, 0xff, 0xda, 0, 2, 0xff, 0xd0, 9, 9, 0xff, 0, 9, 9, 0xff, 0xd7, 9, 0xff]
  expect fault_in(scan) == :cut_short
  expect fault_in(concat([scan, [0xff, 0xd9]])) is none
}

test "whatever a file holds, adding to a whole picture leaves it whole" (
  body: List<u8>,
  more: List<u8>,
) {
  file = concat([each(png_start, jpeg_start, riff_start), body])
  expect fault_in(file) == :cut_short or fault_in(concat([file, more])) == fault_in(file)
}
