// The whole command, with --fold.
import random
import server/scenarios { CommandResult, run_command, write_file }
import ../hikes
import ../main { pbf_tiles, png, table_under, with_map }

// Every other tile is absent along `dashed_route`, and has cover.
const dashed_tiles = "3/0/0 3/2/0 3/4/0 3/6/0 3/7/0 1/0/0 2/2/0"
const dashed_route = "0.5 0.5\n7.5 0.5\n"

fn run_folded(length: Str, route: Str) -> CommandResult {
  run_command("map - -z 3 -m 0.25 --suffix .pbf --fold {length}", input: route)
}

const two_gaps = "3/0/0 3/2/0 3/3/0 3/5/0 3/6/0"

const creek: Str = embed "../samples/creek.gpx"
const creek_tiles = "16/10602/23090 15/5301/11545"
const on_creek = "map - -z 16 -m 50m --suffix .pbf"

// The length of a row of a GPX table, to within a metre.
fn metres_of(cells: [Text]) -> Int {
  [from, to] = cells[1..3].filter_map(km => km.replace(".", "").to_int()) else panic("two numbers")
  to - from
}

// A plain model of folding, on the cells of a table as it's printed without --fold.
fn folded_cells(plain: [List<Text>], metres: Int) -> List<List<Text>> {
  var rows = copy plain
  for at in reverse 1..plain.size - 1 {
    (before, sliver, after) = (plain[at - 1][0], plain[at][0], plain[at + 1][0])
    hides_a_gap = before == "sharp" or sliver == "blank"
    if before != after or hides_a_gap or metres_of(plain[at]) >= metres { continue }

    (first, last) = (rows[at - 1], rows[at + 1])
    rows[at - 1] = [before, first[1], last[2], first[3], last[4]]
    rows.remove_range(at, at + 2)
  }

  rows
}

test "a row takes in several slivers, and the first line counts the rows" with scenarios {
  expected = """
    Weak stretches: 1 blurry, 0 blank.
    Checked at zoom 3 with a margin of 0.25. Distances are in tiles.
    Folding saved 4 rows.
    No --error-tile was given, so copies of one would pass as usable.

    Stretch   From     To  Starts at    Ends at
    sharp    0.000  0.250  0.500,0.500  0.750,0.500
    blurry   0.250  5.750  0.750,0.500  6.250,0.500
    sharp    5.750  7.000  6.250,0.500  7.500,0.500

    Tiles to fetch: 3 of 8 checked
      3/1/0.pbf  missing  blurry, from zoom 1
      3/3/0.pbf  missing  blurry, from zoom 1
      3/5/0.pbf  missing  blurry, from zoom 2

    """
  with_map(pbf_tiles(dashed_tiles), () => {
    expect run_folded(each("0.6", "0.500002", "9".repeat(400)), dashed_route)
      == CommandResult { exit_code: 1, stdout: expected }
  })
}

test "the rows that folding saved are given even if there are none" with scenarios {
  expected = """
    Weak stretches: 3 blurry, 0 blank.
    Checked at zoom 3 with a margin of 0.25. Distances are in tiles.
    Folding saved 0 rows.
    No --error-tile was given, so copies of one would pass as usable.

    Stretch   From     To  Starts at    Ends at
    sharp    0.000  0.250  0.500,0.500  0.750,0.500
    blurry   0.250  1.750  0.750,0.500  2.250,0.500
    sharp    1.750  2.250  2.250,0.500  2.750,0.500
    blurry   2.250  3.750  2.750,0.500  4.250,0.500
    sharp    3.750  4.250  4.250,0.500  4.750,0.500
    blurry   4.250  5.750  4.750,0.500  6.250,0.500
    sharp    5.750  7.000  6.250,0.500  7.500,0.500

    Tiles to fetch: 3 of 8 checked
      3/1/0.pbf  missing  blurry, from zoom 1
      3/3/0.pbf  missing  blurry, from zoom 1
      3/5/0.pbf  missing  blurry, from zoom 2

    """
  with_map(pbf_tiles(dashed_tiles), () => {
    expect run_folded(each("0.5", "0.49", "0"), dashed_route)
      == CommandResult { exit_code: 1, stdout: expected }
  })
}

test "a stretch that's just as long as the length to fold keeps its row" with scenarios {
  expected = """
    Weak stretches: 0 blurry, 2 blank.
    Checked at zoom 3 with a margin of 0. Distances are in tiles.
    Folding saved 0 rows.
    No --error-tile was given, so copies of one would pass as usable.

    Stretch   From     To  Starts at    Ends at
    sharp    0.000  0.500  0.500,0.500  1.000,0.500
    blank    0.500  1.500  1.000,0.500  2.000,0.500
    sharp    1.500  3.500  2.000,0.500  4.000,0.500
    blank    3.500  4.500  4.000,0.500  5.000,0.500
    sharp    4.500  5.000  5.000,0.500  5.500,0.500

    Tiles to fetch: 2 of 6 checked
      3/1/0.pbf  missing  blank
      3/4/0.pbf  missing  blank

    """
  with_map(pbf_tiles(two_gaps), () => {
    expect run_command("map - -z 3 -m 0 --suffix .pbf --fold 2", input: "0.5 0.5\n5.5 0.5\n")
      == CommandResult { exit_code: 1, stdout: expected }
  })
}

test "a sliver is shorter than the length by over a millionth of a tile" with scenarios {
  (length, blank_rows, saved_rows) = each(("1.5000009", 2, 0), ("1.5000011", 1, 2))
  with_map(pbf_tiles(two_gaps), () => {
    lines = run_folded(length, "0.25 0.5\n6.5 0.5\n").stdout.lines()
    expect lines[0] == "Weak stretches: 0 blurry, {blank_rows} blank."
    expect lines[2] == "Folding saved {saved_rows} rows."
  })
}

test "a short stretch between a blurry and a blank one isn't a sliver" with scenarios {
  expected = """
    Weak stretches: 1 blurry, 1 blank.
    Checked at zoom 3 with a margin of 0.25. Distances are in tiles.
    Folding saved 2 rows.
    No --error-tile was given, so copies of one would pass as usable.

    Stretch   From     To  Starts at    Ends at
    sharp    0.000  0.250  0.500,0.500  0.750,0.500
    blurry   0.250  1.750  0.750,0.500  2.250,0.500
    sharp    1.750  2.250  2.250,0.500  2.750,0.500
    blank    2.250  5.750  2.750,0.500  6.250,0.500
    sharp    5.750  6.000  6.250,0.500  6.500,0.500

    Tiles to fetch: 3 of 7 checked
      3/1/0.pbf  missing  blurry, from zoom 2
      3/3/0.pbf  missing  blank
      3/5/0.pbf  missing  blank

    """
  with_map(pbf_tiles("3/0/0 3/2/0 3/4/0 3/6/0 2/0/0"), () => {
    expect run_folded("1", "0.5 0.5\n6.5 0.5\n") == CommandResult { exit_code: 1, stdout: expected }
  })
}

test "a gap between sharp stretches keeps its row, however long the length to fold" with scenarios {
  expected = """
    Weak stretches: 0 blurry, 1 blank.
    Checked at zoom 3 with a margin of 0. Distances are in tiles.
    Folding saved 0 rows.
    No --error-tile was given, so copies of one would pass as usable.

    Stretch   From     To  Starts at    Ends at
    sharp    0.000  1.500  0.500,0.500  2.000,0.500
    blank    1.500  2.500  2.000,0.500  3.000,0.500
    sharp    2.500  4.000  3.000,0.500  4.500,0.500

    Tiles to fetch: 1 of 5 checked
      3/2/0.pbf  missing  blank

    """
  with_map(pbf_tiles("3/0/0 3/1/0 3/3/0 3/4/0"), () => {
    expect run_command("map - -z 3 -m 0 --suffix .pbf --fold 100", input: "0.5 0.5\n4.5 0.5\n")
      == CommandResult { exit_code: 1, stdout: expected }
  })
}

test "a short gap is never folded into sharp neighbours, or a blank one into blurry"
    with scenarios {
  (tiles, verdict) = each(
    ("3/0/0 3/1/0 3/3/0 3/4/0", "Weak stretches: 0 blurry, 1 blank."),
    ("3/0/0 3/1/0 3/3/0 3/4/0 2/1/0", "Weak stretches: 1 blurry, 0 blank."),
    ("3/3/0 2/0/0 2/2/0", "Weak stretches: 2 blurry, 1 blank."),
  )

  with_map(pbf_tiles(tiles), () => {
    result = run_folded("100", "0.5 0.5\n4.5 0.5\n")
    expect result.exit_code == 1
    expect result.stdout.lines()[0] == verdict
  })
}

test "each part is folded by itself, in metres, and the totals stay" with scenarios {
  expected = """
    Weak stretches: 3 blurry, 0 blank.
    Checked at zoom 16 with a margin of 50 m. Distances are in km.
    Folding saved 2 rows.
    Tiles coarser than zoom 12 don't count as cover.
    No --error-tile was given, so copies of one would pass as usable.

    Part 1: Creek Path
    Stretch   From     To  Starts at            Ends at
    sharp    0.000  0.256  46.85100,-121.76000  46.85100,-121.75664
    blurry   0.256  1.130  46.85100,-121.75664  46.85110,-121.75664
    sharp    1.130  1.165  46.85110,-121.75664  46.85110,-121.75710

    Part 2: Creek Path
    Stretch   From     To  Starts at            Ends at
    sharp    0.000  0.035  46.85120,-121.75710  46.85120,-121.75664
    blurry   0.035  0.437  46.85120,-121.75664  46.85120,-121.75664
    sharp    0.437  0.644  46.85120,-121.75664  46.85123,-121.75664
    blurry   0.644  0.845  46.85123,-121.75664  46.85130,-121.75400

    In all: 2.010 km, 1.406 blurry, 0.000 blank.

    Tiles to fetch: 1 of 2 checked
      16/10603/23090.pbf  missing  blurry, from zoom 15

    """
  with_map(pbf_tiles(creek_tiles), () => {
    expect run_command("{on_creek} --fold 100.5m", input: creek)
      == CommandResult { exit_code: 1, stdout: expected }
    expect run_command("{on_creek} --fold 100.5m --fetch-list", input: creek)
      == CommandResult { exit_code: 1, stdout: "16/10603/23090.pbf\n" }
  })
}

test "a length to fold is refused in the other kind of route's unit" with scenarios {
  (length, input, wanted) = each(
    ("50", creek, "metres for a GPX route, such as 50m"),
    ("50m", dashed_route, "tiles for grid coordinates, such as 0.5"),
  )

  with_map(pbf_tiles(creek_tiles), () => {
    expect run_command("map - -z 16 --fold {length} {each("", "--fetch-list")}", input: input)
      == CommandResult {
        exit_code: 2,
        stderr: "trailtiles: --fold has to be a number of {wanted}\n",
      }
  })
}

test "folding changes the rows and their counts as in the model, and nothing else" (seed: u64)
    with scenarios {
  hike = hikes.from_seed(seed)
  arguments = "map - -z {hike.zoom} -m 0.1 --max-overzoom 1"

  // Each part is walked there and back twice, so that it passes the same gaps again.
  input = hikes.gpx_of(hike.parts.map(part => part + part.reversed() + part + part.reversed()))
  with_map([], () => {
    var rng = random.new(seed)
    for name in run_command("{arguments} --fetch-list", input: input).stdout.lines() {
      [_, column, row] = name.trim_suffix(".png").split('/').filter_map(number => number.to_int())
        else panic("a tile's name has three numbers")
      if rng.chance(0.5) { write_file("map/{name}", png) }
      if rng.chance(0.2) {
        write_file("map/{hike.zoom - 1}/{column / 2}/{row / 2}.png", png)
      }
    }

    plain = run_command(arguments, input: input)
    plain_tables = List.filled_by(hike.parts.size, at => table_under("Part {at + 1}", plain.stdout))
    lengths = plain_tables.flat_map(rows => rows.map(cells => metres_of(cells)))

    // The model only sees rounded lengths, so the limit keeps clear of them.
    var metres = lengths[rng.below(lengths.size)]
    while lengths.any(length => (length - metres).abs() <= 1) { metres += 1 }

    result = run_command("{arguments} --fold {metres}m", input: input)
    folded_tables = plain_tables.map(rows => folded_cells(rows, metres))
    for at, rows in folded_tables { expect table_under("Part {at + 1}", result.stdout) == rows }

    shown = folded_tables.flat_map(rows => rows.map(cells => cells[0]))
    (blurry, blank) = (shown.count(name => name == "blurry"), shown.count(name => name == "blank"))
    lines = result.stdout.lines()
    expect lines[0]
      == if plain.exit_code == 0 {
        "The whole route is sharp."
      } else {
        "Weak stretches: {blurry} blurry, {blank} blank."
      }

    expect lines[2] == "Folding saved {lengths.size - shown.size} rows."
    expect result.exit_code == plain.exit_code
    expect result.stdout.cut_text("\nIn all: ").1 == plain.stdout.cut_text("\nIn all: ").1
    expect run_command("{arguments} --fold {metres}m --fetch-list", input: input)
      == run_command("{arguments} --fetch-list", input: input)
  })
}
