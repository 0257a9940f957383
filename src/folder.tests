import system { FakeDisk }

with Fs, Disk, FileInfo, FileControl = FakeDisk.new()

const png: [u8] = embed "samples/hills.png"
const jpeg: [u8] = embed "samples/hills.jpg"
const webp: [u8] = embed "samples/dot.webp"

const tile_path = "map/3/5/2.png"

fn put(path: Str, contents: [u8]) { Fs.files[path] = copy contents }

// Whole pictures that differ only in their last bytes.
fn png_of(label: Str) -> List<u8> { concat([png, label]) }

fn finding() -> Finding {
  io.make_folders("map")
  folder = Folder.open("map", ".png", [png_of("error"), copy "no data".bytes])
  folder.examine_all([Tile { zoom: 3, column: 5, row: 2 }])[0]
}

test "a file is usable unless it's empty or is an error tile, byte for byte" {
  (contents, expected) = each(
    (png_of("hills"), Finding.usable),
    (png_of("errors"), Finding.usable),
    (png_of("erroR"), Finding.usable),
    (List<u8>(), Finding.empty),
    (png_of("error"), Finding.error_tile),
    (copy "no data".bytes, Finding.error_tile),
  )

  put(tile_path, contents)
  expect finding() == expected
}

test "a tile is missing if nothing has its exact name" {
  put(each("map/3/5/2.png.part", "map/3/5/2.jpg", "map/3/2/5.png", "map/3/5", "map/3"), png)
  expect finding() == :missing
}

test "a link is judged by what it leads to, even outside the folder" {
  (contents, expected) = each(
    (png_of("hills"), Finding.usable),
    (List<u8>(), Finding.empty),
    (png_of("error"), Finding.error_tile),
  )

  put("shared.png", contents)
  io.make_folders("map/3/5")
  file_details.make_symlink("../../../shared.png", "map/3/5/2.png")
  expect finding() == expected
}

test "a link that leads nowhere, or to itself, is broken" {
  io.make_folders("map/3/5")
  target: Path = if each(true, false) { "gone.png" } else { "2.png" }
  file_details.make_symlink(target, "map/3/5/2.png")
  expect finding() == :broken_link
}

test "a broken link in place of a column's folder is named as the cause" {
  io.make_folders("map/3")
  target: Path = if each(true, false) { "gone" } else { "5" }
  file_details.make_symlink(target, "map/3/5")
  expect finding() == :broken_link
}

test "a folder isn't a tile" {
  put("{tile_path}/inside", png)
  expect finding() == :not_a_file
}

test "a file that can't be opened is unreadable" {
  put(tile_path, png)
  Fs.denied = [tile_path]
  expect finding() == :unreadable
}

test "a failing disk never makes an absent tile pass" {
  (contents, truth) = each(
    (png_of("hills"), Finding.usable),
    (List<u8>(), Finding.empty),
    (png_of("error"), Finding.error_tile),
  )

  put(tile_path, contents)
  folder = Folder.open("map", ".png", [png_of("error")])
  simulate(() => {
    found = folder.examine_all([Tile { zoom: 3, column: 5, row: 2 }])
    expect found == [truth] or found == [:unreadable]
  })
}

test "a large error tile is compared to its last byte" {
  sample = "e".repeat(3_000_000)
  put("map/3/5/2.png", png_of("{sample}1"))
  put("map/3/5/3.png", png_of("{sample}2"))
  tiles = [Tile { zoom: 3, column: 5, row: 2 }, Tile { zoom: 3, column: 5, row: 3 }]
  expect Folder.open("map", ".png", [png_of("{sample}1")]).examine_all(tiles)
    == [:error_tile, :usable]
}

test "findings stay in order across batches" {
  for row in 0..200 by 3 { put("map/8/0/{row}.png", png) }
  tiles = List.filled_by(200, row => Tile { zoom: 8, column: 0, row })
  expect Folder.open("map", ".png", []).examine_all(tiles)
    == tiles.map(tile => if tile.row % 3 == 0 { Finding.usable } else { Finding.missing })
}

test "the map has to be a folder" {
  put("file", png)
  expect Folder.open("nothing", ".png", []) fails io.Error { reason: :missing, .. }
  expect Folder.open("file", ".png", []) fails io.Error { reason: :not_folder, .. }
}

// A thumbnail is a whole picture inside a segment, so a JPEG's ending also appears early in it.
fn jpeg_with_thumbnail() -> List<u8> {
  concat([jpeg[..2], [0xff, 0xe1], u16(jpeg.size + 2).be_bytes(), jpeg, jpeg[2..]])
}

fn finding_of(contents: [u8]) -> Finding {
  put(tile_path, contents)
  finding()
}

test "a whole picture is usable, whatever follows its end" {
  whole = each(copy png, copy jpeg, jpeg_with_thumbnail(), copy webp)
  expect finding_of(concat([whole, each("", "\n", "\u{0}\u{0}", "<!-- cached -->")])) == :usable
}

test "a picture is absent wherever its download stopped" {
  whole = each(copy png, copy jpeg, jpeg_with_thumbnail(), copy webp)
  for size in 1..whole.size { expect finding_of(whole[..size]) == :cut_short }
  expect finding_of([]) == :empty
}

// Some downloaders give a file its full size first. A WebP has no ending to show that by.
test "a PNG or a JPEG is absent if zeros stand for what wasn't downloaded" {
  whole = each(copy png, copy jpeg, jpeg_with_thumbnail())
  for size in 0..whole.size {
    expect finding_of(concat([whole[..size], List.filled(whole.size - size, u8(0))])) != :usable
  }
}
