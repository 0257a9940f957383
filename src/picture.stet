// Tells whether a file is a picture, and whether its download stopped partway or left a hole. Its
// pixels aren't decoded.
import crc

const png_start: [u8] = [0x89, 'P', 'N', 'G', '\r', '\n', 0x1a, '\n']
const png_end: [u8] = [0, 0, 0, 0, 'I', 'E', 'N', 'D', 0xae, 0x42, 0x60, 0x82]
const jpeg_start: [u8] = [0xff, 0xd8, 0xff]

// A WebP is one kind of RIFF file. Sounds and films are others.
const riff_start: [u8] = ['R', 'I', 'F', 'F']

// Whether a name that ends like this promises a PNG, a JPEG or a WebP. Servers mix the three, so it
// doesn't say which.
pub fn is_promised_by(suffix: Str) -> Bool {
  lower = suffix.lower_ascii()
  [".png", ".jpg", ".jpeg", ".webp"].any(ending => lower.ends_with(ending))
}

// Whether the file begins as a PNG, a JPEG or a WebP.
pub fn has_signature(file: [u8]) -> Bool {
  // A RIFF file's kind comes after its size.
  if file.starts_with(riff_start) { return file.size >= 12 and file[8..].starts_with("WEBP") }
  file.starts_with(png_start) or file.starts_with(jpeg_start)
}

// What a failed download can leave, and how to finish the words "the file is".
pub table Fault | text: Str {
  empty         | "empty"
  cut_short     | "cut short"
  damaged       | "damaged"
}

// Returns the first fault that fits. A PNG, a JPEG or a RIFF file is cut short if it lacks its end,
// and only a PNG has checksums to show that it's damaged. Bytes after the end do no harm, and a
// file in any other format is taken to be whole.
pub fn fault_in(file: [u8]) -> Fault? {
  claim (result == some(:empty)) == file.is_empty()

  if file.is_empty() { return :empty }
  if file.starts_with(png_start) { return png_fault(file) }
  if is_non_png_cut_short(file) { :cut_short } else { none }
}

fn is_non_png_cut_short(file: [u8]) -> Bool {
  if file.starts_with(jpeg_start) { return not jpeg_ends(file) }
  if file.starts_with(riff_start) { return not riff_ends(file) }

  // It may have stopped before it showed its format. Zeros are space that was only reserved.
  last = file.find_last_where(byte => byte != 0) else return true
  [png_start, jpeg_start, riff_start].any(start => start.starts_with(file[..last + 1]))
}

fn png_fault(file: [u8]) -> Fault? {
  if not chunks_lead_to_end(file, (_, _) => true) { return :cut_short }

  is_sound = chunks_lead_to_end(file, (start, end) => has_right_checksum(file[start..end]))
  if is_sound { none } else { :damaged }
}

// Whether chunks that pass a test lead from a PNG's start to its end mark. A chunk has a length, a
// type, that many bytes and a checksum. The test is given where one starts and where it says that
// it ends, which in a file that was cut short may be past the last byte.
fn chunks_lead_to_end(file: [u8], passes: fn(Int, Int) -> Bool) -> Bool {
  var at = png_start.size
  while file.be32(at) is some(length) {
    if file[at..].starts_with(png_end) { return true }
    end = at + 12 + Int(length)
    if not passes(at, end) { return false }
    at = end
  }

  false
}

// The checksum covers the chunk's type and its bytes, but not its length.
fn has_right_checksum(chunk: [u8]) -> Bool {
  end = chunk.size - 4
  chunk.be32(end) == some(crc.crc32(0, chunk[4..end]))
}

// A marker is 0xff and a code. Segments are stepped over, since one may hold a whole thumbnail.
fn jpeg_ends(file: [u8]) -> Bool {
  var at = 0
  while at + 1 < file.size {
    match (file[at], file[at + 1]) {
      (0xff, 0xd9) => return true

      // An escaped byte, a marker that has no segment, or padding.
      (0xff, 0x00 | 0x01 | 0xd0..=0xd8 | 0xff) => at += 1
      (0xff, _) => {
        length = file.be16(at + 2) else return false
        at += 2 + Int(length)
      }
      else => at += 1
    }
  }

  false
}

// The header gives the size of all that follows it.
fn riff_ends(file: [u8]) -> Bool { file.le32(4) is some(size) and file.size >= 8 + Int(size) }
