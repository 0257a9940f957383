import system { FakeDisk }

with Fs, Disk, FileInfo, FileControl = FakeDisk.new()

const png: [u8] = embed "samples/hills.png"
const jpeg: [u8] = embed "samples/hills.jpg"
const webp: [u8] = embed "samples/dot.webp"

const tile_path = "map/3/5/2.png"

fn put(path: Str, contents: [u8]) { Fs.files[path] = copy contents }

// Whole pictures that differ only in their last bytes.
fn png_of(label: Str) -> List<u8> { concat([png, label]) }

fn finding(suffix: Str = ".png") -> Finding {
  io.make_folders("map")
  folder = Folder.open("map", suffix, [png_of("error"), copy "no data".bytes])
  folder.examine_all([Tile { zoom: 3, column: 5, row: 2 }])[0]
}

test "a file is usable unless it's empty or is an error tile, byte for byte" {
  (contents, expected) = each(
    (png_of("hills"), Finding.usable),
    (png_of("errors"), Finding.usable),
    (png_of("erroR"), Finding.usable),
    (List<u8>(), Finding.empty),
    (png_of("error"), Finding.error_tile),
    (copy "no data".bytes, Finding.error_tile),
  )

  put(tile_path, contents)
  expect finding() == expected
}

test "a tile is missing if nothing has its exact name" {
  put(each("map/3/5/2.png.part", "map/3/5/2.jpg", "map/3/2/5.png", "map/3/5", "map/3"), png)
  expect finding() == :missing
}

test "a link is judged by what it leads to, even outside the folder" {
  (contents, expected) = each(
    (png_of("hills"), Finding.usable),
    (List<u8>(), Finding.empty),
    (png_of("error"), Finding.error_tile),
  )

  put("shared.png", contents)
  io.make_folders("map/3/5")
  file_details.make_symlink("../../../shared.png", "map/3/5/2.png")
  expect finding() == expected
}

test "a link that leads nowhere, or to itself, is broken" {
  io.make_folders("map/3/5")
  target: Path = if each(true, false) { "gone.png" } else { "2.png" }
  file_details.make_symlink(target, "map/3/5/2.png")
  expect finding() == :broken_link
}

test "a broken link in place of a column's folder is named as the cause" {
  io.make_folders("map/3")
  target: Path = if each(true, false) { "gone" } else { "5" }
  file_details.make_symlink(target, "map/3/5")
  expect finding() == :broken_link
}

test "a folder isn't a tile" {
  put("{tile_path}/inside", png)
  expect finding() == :not_a_file
}

test "a file that can't be opened is unreadable" {
  put(tile_path, png)
  Fs.denied = [tile_path]
  expect finding() == :unreadable
}

test "a failing disk never makes an absent tile pass" {
  (contents, truth) = each(
    (png_of("hills"), Finding.usable),
    (List<u8>(), Finding.empty),
    (png_of("error"), Finding.error_tile),
  )

  put(tile_path, contents)
  folder = Folder.open("map", ".png", [png_of("error")])
  simulate(() => {
    found = folder.examine_all([Tile { zoom: 3, column: 5, row: 2 }])
    expect found == [truth] or found == [:unreadable]
  })
}

test "a large error tile is compared to its last byte" {
  sample = "e".repeat(3_000_000)
  put("map/3/5/2.png", png_of("{sample}1"))
  put("map/3/5/3.png", png_of("{sample}2"))
  tiles = [Tile { zoom: 3, column: 5, row: 2 }, Tile { zoom: 3, column: 5, row: 3 }]
  expect Folder.open("map", ".png", [png_of("{sample}1")]).examine_all(tiles)
    == [:error_tile, :usable]
}

test "findings stay in order across batches" {
  for row in 0..200 by 3 { put("map/8/0/{row}.png", png) }
  tiles = List.filled_by(200, row => Tile { zoom: 8, column: 0, row })
  expect Folder.open("map", ".png", []).examine_all(tiles)
    == tiles.map(tile => if tile.row % 3 == 0 { Finding.usable } else { Finding.missing })
}

test "the map has to be a folder" {
  put("file", png)
  expect Folder.open("nothing", ".png", []) fails io.Error { reason: :missing, .. }
  expect Folder.open("file", ".png", []) fails io.Error { reason: :not_folder, .. }
}

// A thumbnail is a whole picture inside a segment, so a JPEG's ending also appears early in it.
fn jpeg_with_thumbnail() -> List<u8> {
  concat([jpeg[..2], [0xff, 0xe1], u16(jpeg.size + 2).be_bytes(), jpeg, jpeg[2..]])
}

fn finding_of(contents: [u8], suffix: Str = ".png") -> Finding {
  put("map/3/5/2{suffix}", contents)
  finding(suffix)
}

test "a whole picture is usable, whatever follows its end" {
  whole = each(copy png, copy jpeg, jpeg_with_thumbnail(), copy webp)
  expect finding_of(concat([whole, each("", "\n", "\u{0}\u{0}", "<!-- cached -->")])) == :usable
}

test "a picture is absent wherever its download stopped" {
  whole = each(copy png, copy jpeg, jpeg_with_thumbnail(), copy webp)
  for size in 1..whole.size { expect finding_of(whole[..size]) == :cut_short }
  expect finding_of([]) == :empty
}

// Some downloaders give a file its full size first. A WebP has no ending to show that by.
test "a PNG or a JPEG is absent if zeros stand for what wasn't downloaded" {
  whole = each(copy png, copy jpeg, jpeg_with_thumbnail())
  for size in 0..whole.size {
    expect finding_of(concat([whole[..size], List.filled(whole.size - size, u8(0))])) != :usable
  }
}

// The checksum as the PNG standard defines it, a bit at a time.
fn checksum_of(bytes: [u8]) -> u32 {
  var sum = ~u32(0)
  for byte in bytes {
    sum = sum ^ u32(byte)
    for _ in 0..8 {
      sum = if (sum & 1) == 1 { (sum >> 1) ^ 0xedb8_8320 } else { sum >> 1 }
    }
  }

  ~sum
}

fn chunk_of(kind: Str, body: [u8]) -> List<u8> {
  checked = concat([kind, body])
  concat([u32(body.size).be_bytes(), checked, checksum_of(checked).be_bytes()])
}

table Kind | text: Str {
  header   | "IHDR"
  pixels   | "IDAT"
  note     | "tEXt"
  unknown  | "prVt"
}

type Change = u8 where it != 0

test "a PNG is usable just if each chunk before its end has the right checksum" (
  contents: [(Kind, List<u8>); 3],
  change: Change,
  place: u16,
  more: List<u8>,
) {
  suffix = each(".png", ".jpg", ".pbf", "")
  chunks = contents.map(((kind, body)) => chunk_of(kind.text, body))
  end = chunk_of("IEND", "")
  whole = concat([png[..8], chunks.join(""), end])
  expect finding_of(concat([whole, more]), suffix) == :usable

  for at in 0..chunks.size {
    // Any byte of the chunk's kind, its body or its checksum.
    var spoiled = copy chunks
    byte = 4 + Int(place) % (chunks[at].size - 4)
    spoiled[at][byte] = chunks[at][byte] ^ change
    start = concat([png[..8], spoiled.join("")])
    expect finding_of(concat([start, end, more]), suffix).text == "damaged"
    expect finding_of(start, suffix) == :cut_short
    expect finding_of(concat([whole, spoiled[at], end]), suffix) == :usable
  }
}

test "a PNG is absent wherever its download left a hole" {
  size = each(1, 12, 100)
  for at in 0..=png.size - size {
    holed = concat([png[..at], List.filled(size, u8(0)), png[at + size..]])
    expect (finding_of(holed) == :usable) == (holed == png)
  }
}

const picture_endings: List<Text> = [".png", ".jpg", ".jpeg", ".webp"]

// Each bit of `capitals` stands for one character.
fn in_capitals(text: Str, capitals: Int) -> Text {
  List
    .filled_by(text.size, at => {
      letter = text[at..at + 1]
      if ((capitals >> at) & 1) == 1 { letter.upper_ascii() } else { letter.lower_ascii() }
    })
    .join("")
}

test "under a picture's ending, in any capitals, each format passes and a page doesn't" {
  (stem, ending) = (each("", "@2x", ".pbf"), each(picture_endings))
  for capitals in 0..1 << ending.size {
    suffix = stem + in_capitals(ending, capitals)
    for whole in [png, jpeg, webp] { expect finding_of(whole, suffix) == :usable }
    expect finding_of("<html>", suffix).text == "not a picture"
  }
}

test "what begins as something else is absent just where it's named as a picture" (rest: List<u8>) {
  start = each("<html>", "\u{feff}", "\{", "\n", "GIF89a", "\u{0}x", "RIFF\u{4}\u{0}\u{0}\u{0}WAVE")
  for contents in [concat([start, rest]), concat([start, rest, png, jpeg, webp])] {
    for suffix in picture_endings { expect finding_of(contents, suffix).text == "not a picture" }
    for suffix in ["", ".pbf", ".gif", "png", ".apng", ".png8", ".png.gz", ".jpe"] {
      expect finding_of(contents, suffix) == :usable
    }
  }
}

test "a picture is absent if any byte that marks its format is wrong" {
  (whole, marks) = each((png, "********"), (jpeg, "***"), (webp, "****    ****"))
  for at, mark in marks.bytes {
    if mark != '*' { continue }
    for change in 1..=255 {
      changed = concat([whole[..at], [whole[at] ^ u8(change)], whole[at + 1..]])
      expect finding_of(changed).text == "not a picture"
    }
  }
}

test "an empty file, an error tile and a cut picture are called that under any suffix" {
  suffix = each(picture_endings + ["", ".pbf"])
  expect finding_of("", suffix) == :empty
  expect finding_of("no data", suffix) == :error_tile
  expect finding_of(each(png[..3], png[..20], webp[..10], "\u{0}".bytes), suffix) == :cut_short
}
