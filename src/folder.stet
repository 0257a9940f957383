// Looks at the files in a map folder. Nothing here writes.
import cores
import file_details
import io
import ./grid { Tile }
import ./picture
import ./survey { Finding }

// Far more than any tile. A stray link to a huge file mustn't use up the memory.
const max_tile_bytes = 256 << 20

pub type Folder {
  top: Path,
  suffix: Text,  // what follows the row in a tile's file name
  error_tiles: List<List<u8>>,
}

// Fails unless `top` is a folder, so that a mistyped name isn't reported as a blank map.
pub fn Folder.open(top: Path, suffix: Str, take error_tiles: List<List<u8>>) -> Folder {
  stat = io.stat(top) else fail io.error(top, :missing)
  if stat.kind != :folder { fail io.error(top, :not_folder) }
  Folder { top, suffix, error_tiles }
}

pub fn Folder.knows_error_tile(self) -> Bool { not @error_tiles.is_empty() }

// The path of a tile's file from the top of the folder.
pub fn Folder.name_of(self, tile: Tile) -> Text { "{tile.zoom}/{tile.column}/{tile.row}{@suffix}" }

// Returns a finding for each tile, in order. Several cores look at once, to keep a slow card busy.
pub fn Folder.examine_all(self, tiles: [Tile]) -> List<Finding> {
  batches = tiles.chunks(64).map(batch => copy batch)
  cores.map(batches, batch => batch.map(tile => @examine(tile))).flat_map(findings => findings)
}

fn Folder.examine(self, tile: Tile) -> Finding {
  // A lookup that fails or finds no file never passes for a tile.
  claim (result == :usable) == (Folder.examine_file(_, _) returned :usable)

  @look_up(tile) catch e {
    if e.reason is :is_folder | :not_file { :not_a_file } else { :unreadable }
  }
}

fn Folder.look_up(self, tile: Tile) -> Finding {
  zoom_folder = with_links("{@top}/{tile.zoom}")
  column_folder = with_links("{zoom_folder}/{tile.column}")
  path = with_links("{column_folder}/{tile.row}{@suffix}")
  if leads_somewhere(path) { return @examine_file(file_details.open_regular_file(path)) }

  if is_broken_link(path) or is_broken_link(column_folder) or is_broken_link(zoom_folder) {
    :broken_link
  } else {
    :missing
  }
}

// Maps share tiles by links, and keep whole zooms on other disks, so a link may lead anywhere.
fn with_links(path: Path) -> Path { path.any_links() }

// A lookup fails with `invalid` if links form a loop.
fn leads_somewhere(path: Path) -> Bool {
  stat = io.stat(path) catch io.Error { reason: :invalid, .. } { none }
  stat is not none
}

fn is_broken_link(path: Path) -> Bool {
  stat = io.stat_no_follow(path) catch io.Error { reason: :invalid | :not_folder, .. } { none }
  stat?.kind == some(:link) and not leads_somewhere(path)
}

fn Folder.examine_file(self, file: io.File) -> Finding {
  claim never uses files except [files.read]
  claim every contents: List<u8> {
    if succeeds and io.holds(file.name, contents) {
      (result == :usable)
        == (contents.size > 0
          and not @error_tiles.has(contents)
          and picture.fault_in(contents) is not some(:cut_short | :damaged)
          and (picture.has_signature(contents) or not picture.is_promised_by(@suffix)))
    }
  }

  // Nothing that opens with a tag or a brace, as a server's refusal does, passes for a picture.
  claim every contents: List<u8> {
    if succeeds and io.holds(file.name, contents) and contents.first() is some('<' | '{') {
      result != :usable or not picture.is_promised_by(@suffix)
    }
  }

  bytes = file.read_all(max_tile_bytes)
  if @error_tiles.has(bytes) { return :error_tile }
  match picture.fault_in(bytes) {
    some(:empty) => :empty
    some(:cut_short) => :cut_short
    some(:damaged) => :damaged
    none if not picture.has_signature(bytes) and picture.is_promised_by(@suffix) => :not_a_picture
    none => :usable
  }
}
