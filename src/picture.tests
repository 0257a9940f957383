test "a file in another format is taken to be whole" {
  expect not is_cut_short(each("hills", "GIF89a", "Ridge", "\u{0}\u{0}\u{0}\u{1c}ftypavif"))
}

test "a PNG's ending counts only where a chunk starts" {
  chunk = concat([u32(png_end.size).be_bytes(), "tEXt", png_end, "...."])
  expect is_cut_short(concat([png_start, chunk]))
  expect not is_cut_short(concat([png_start, chunk, png_end]))
}

test "a JPEG's scan may have restart markers, escaped bytes and padding" {
  scan: [u8] = [0xff, 0xd8, 0xff, 0xda, 0, 2, 0xff, 0xd0, 9, 9, 0xff, 0, 9, 9, 0xff, 0xd7, 9, 0xff]
  expect is_cut_short(scan)
  expect not is_cut_short(concat([scan, [0xff, 0xd9]]))
}

test "whatever a file holds, adding to a whole picture leaves it whole" (
  body: List<u8>,
  more: List<u8>,
) {
  file = concat([each(png_start, jpeg_start, webp_start), body])
  expect is_cut_short(file) or not is_cut_short(concat([file, more]))
}
