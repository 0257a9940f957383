// Tells whether a file is a picture, and whether its download stopped partway or left a hole. Its
// pixels aren't decoded.
import crc

const png_start: [u8] = [0x89, 'P', 'N', 'G', '\r', '\n', 0x1a, '\n']
const png_end: [u8] = [0, 0, 0, 0, 'I', 'E', 'N', 'D', 0xae, 0x42, 0x60, 0x82]
const jpeg_start: [u8] = [0xff, 0xd8, 0xff]
const webp_start: [u8] = ['R', 'I', 'F', 'F']

// Whether a name that ends like this promises a PNG, a JPEG or a WebP. Servers mix the three, so it
// doesn't say which.
pub fn is_promised_by(suffix: Str) -> Bool {
  lower = suffix.lower_ascii()
  [".png", ".jpg", ".jpeg", ".webp"].any(ending => lower.ends_with(ending))
}

// Whether the file begins as a PNG, a JPEG or a WebP.
pub fn has_signature(file: [u8]) -> Bool {
  // Sounds and films begin with RIFF too. The kind of file comes after its size.
  if file.starts_with(webp_start) { return file.size >= 12 and file[8..].starts_with("WEBP") }
  file.starts_with(png_start) or file.starts_with(jpeg_start)
}

// Whether the file is the start of a PNG, a JPEG or a WebP, and lacks its end. Bytes after the end
// do no harm, and a file in any other format is taken to be whole.
pub fn is_cut_short(file: [u8]) -> Bool {
  if file.starts_with(png_start) { return not png_ends(file) }
  if file.starts_with(jpeg_start) { return not jpeg_ends(file) }
  if file.starts_with(webp_start) { return not webp_ends(file) }

  // It may have stopped before it showed its format. Zeros are space that was only reserved.
  last = file.find_last_where(byte => byte != 0) else return true
  [png_start, jpeg_start, webp_start].any(start => start.starts_with(file[..last + 1]))
}

// Whether the file is a PNG with a wrong checksum before its end. The other formats have none.
pub fn is_damaged(file: [u8]) -> Bool {
  if not file.starts_with(png_start) { return false }

  var at = png_start.size
  while file.be32(at) is some(length) and not file[at..].starts_with(png_end) {
    // The checksum covers the chunk's type and its bytes, but not its length.
    end = at + 8 + Int(length)
    checksum = file.be32(end) else return false
    if checksum != crc.crc32(0, file[at + 4..end]) { return true }
    at = end + 4
  }

  false
}

// A chunk has a length, a type, that many bytes and a checksum.
fn png_ends(file: [u8]) -> Bool {
  var at = png_start.size
  while file.be32(at) is some(length) {
    if file[at..].starts_with(png_end) { return true }
    at += 12 + Int(length)
  }

  false
}

// A marker is 0xff and a code. Segments are stepped over, since one may hold a whole thumbnail.
fn jpeg_ends(file: [u8]) -> Bool {
  var at = 0
  while at + 1 < file.size {
    match (file[at], file[at + 1]) {
      (0xff, 0xd9) => return true

      // An escaped byte, a marker that has no segment, or padding.
      (0xff, 0x00 | 0x01 | 0xd0..=0xd8 | 0xff) => at += 1
      (0xff, _) => {
        length = file.be16(at + 2) else return false
        at += 2 + Int(length)
      }
      else => at += 1
    }
  }

  false
}

// The header gives the size of all that follows it.
fn webp_ends(file: [u8]) -> Bool { file.le32(4) is some(size) and file.size >= 8 + Int(size) }
