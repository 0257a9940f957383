// The whole command, on routes in grid coordinates: their reports and their tiles to fetch.
import server/scenarios { CommandResult, run_command, write_file }
import ../main {
  absence_of, arguments_for, files_of, pbf_tiles, png, tile_name, usual, usual_files, with_map,
}
import ../stretches
import ../trails

fn in_thousandths(distance: Int) -> Text {
  rounded = (distance + 500_000) / 1_000_000
  "{rounded / 1000}.{(rounded % 1000).zero_pad(3)}"
}

fn position_of(place: stretches.Place) -> Text {
  "{in_thousandths(place.point.x)},{in_thousandths(place.point.y)}"
}

test "the report has the stretches, and what's wrong with each absent tile" with scenarios {
  expected = """
    Weak stretches: 1 blurry, 1 blank.
    Checked at zoom 3 with a margin of 0.25. Distances are in tiles.

    Stretch   From     To  Starts at    Ends at
    sharp    0.000  1.250  0.500,0.500  1.750,0.500
    blurry   1.250  2.750  1.750,0.500  3.250,0.500
    sharp    2.750  3.250  3.250,0.500  3.750,0.500
    blank    3.250  5.000  3.750,0.500  5.500,0.500

    Tiles to fetch: 3 of 6 checked
      3/2/0.png  empty file  blurry, from zoom 2
      3/4/0.png  error tile  blank
      3/5/0.png  missing     blank

    """
  with_map(usual_files(), () => {
    expect run_command(usual) == CommandResult { exit_code: 1, stdout: expected }
  })
}

test "a sharp route ends with 0, and the report says if no error tile was sought" with scenarios {
  expected = """
    The whole route is sharp.
    Checked at zoom 3 with a margin of 0. Distances are in tiles.
    No --error-tile was given, so copies of one would pass as usable.

    Stretch   From     To  Starts at    Ends at
    sharp    0.000  1.000  0.500,0.500  1.500,0.500

    Tiles to fetch: 0 of 2 checked

    """
  with_map(usual_files(), () => {
    expect run_command("map - -z 3 -m 0", input: "0.5 0.5\n1.5 0.5")
      == CommandResult { stdout: expected }
  })
}

test "a stretch starts where the last one ends, even halfway between thousandths" with scenarios {
  with_map(usual_files(), () => {
    result = run_command("map - -z 3 -m 0", input: "0.4995 0.5\n3.5 0.5")
    expect result.stdout.lines()[4..8] == [
      "Stretch   From     To  Starts at    Ends at",
      "sharp    0.000  1.500  0.500,0.500  2.000,0.500",
      "blurry   1.500  2.501  2.000,0.500  3.000,0.500",
      "sharp    2.501  3.001  3.000,0.500  3.500,0.500",
    ]
  })
}

test "a tile that's only clipped at a corner has a row of no length" with scenarios {
  expected = """
    Weak stretches: 1 blurry, 0 blank.
    Checked at zoom 3 with a margin of 0. Distances are in tiles.
    No --error-tile was given, so copies of one would pass as usable.

    Stretch   From     To  Starts at    Ends at
    sharp    0.000  0.500  0.600,0.700  1.000,1.000
    blurry   0.500  0.500  1.000,1.000  1.000,1.000
    sharp    0.500  2.000  1.000,1.000  2.400,1.300

    Tiles to fetch: 1 of 5 checked
      3/1/0.pbf  missing  blurry, from zoom 2

    """
  input = "# Ridge loop\r\n0.6, 0.7 # car park\r1.4,1.3\n\n2.4 1.3\n"
  with_map(pbf_tiles("3/0/0 3/0/1 3/1/1 3/2/1 2/0/0"), () => {
    expect run_command("map - -z 3 -m 0 --suffix .pbf", input: input)
      == CommandResult { exit_code: 1, stdout: expected }
  })
}

// What `trace_route` returns is proved, so this is about how it reaches the page.
test "the report counts and lists every stretch" (seed: u64) with scenarios {
  trail = trails.from_seed(seed)
  traced = stretches.trace_route(trail.legs(), trail.margin, trail.zoom, trail.survey())
  rows = traced.map(each => {
    distances = "{in_thousandths(each.from.distance)} {in_thousandths(each.to.distance)}"
    "{each.quality.name} {distances} {position_of(each.from)} {position_of(each.to)}"
  })

  blurry = rows.count(row => row.starts_with("blurry"))
  blank = rows.count(row => row.starts_with("blank"))
  with_map(files_of(trail), () => {
    result = run_command(arguments_for(trail))
    lines = result.stdout.lines().map(line => line.words().list().join(" "))
    top = if trail.zoom > trail.max_overzoom { 5 } else { 4 }
    expect lines[top..top + rows.size + 1] == rows + [""]
    expect blurry + blank == 0 or lines[0] == "Weak stretches: {blurry} blurry, {blank} blank."
  })
}

test "fetching what's listed makes the route sharp" with scenarios {
  with_map(usual_files(), () => {
    result = run_command("{usual} --fetch-list")
    expect result == CommandResult { exit_code: 1, stdout: "3/2/0.png\n3/4/0.png\n3/5/0.png\n" }

    for name in result.stdout.lines() { write_file("map/{name}", png) }
    expect run_command("{usual} --fetch-list") == CommandResult {}
  })
}

test "the verdict, the exit code and the tiles to fetch are as in the model" (seed: u64)
    with scenarios {
  trail = trails.from_seed(seed)
  touched = trail.touched_tiles()
  absent = touched.filter(tile => not trail.usable.has(tile))
  exit_code: u8 = if absent.is_empty() { 0 } else { 1 }
  arguments = arguments_for(trail)
  rows = absent.map(tile => {
    effect = trail.shown_zoom(tile).map(zoom => "blurry, from zoom {zoom}") else "blank"
    "{tile_name(tile)} {absence_of(tile).reason} {effect}"
  })

  with_map(files_of(trail), () => {
    expect run_command("{arguments} --fetch-list")
      == CommandResult { exit_code, stdout: absent.map(tile => "{tile_name(tile)}\n").join("") }

    result = run_command(arguments)
    lines = result.stdout.lines().map(line => line.words().list().join(" "))
    expect result.exit_code == exit_code
    expect (lines[0] == "The whole route is sharp.") == absent.is_empty()
    expect lines[0].ends_with(" 0 blank.") == (trail.worst_of(touched) == :blurry)
    expect lines.last_items(rows.size + 1)
      == ["Tiles to fetch: {absent.size} of {touched.size} checked"] + rows
  })
}

test "the route may come from standard input, and the margin is half a tile" with scenarios {
  with_map(usual_files(), () => {
    expect run_command("map - -z 3 --fetch-list", input: "0.1 0.499") == CommandResult {}
    expect run_command("map - -z 3 --fetch-list", input: "0.1 0.5")
      == CommandResult { exit_code: 1, stdout: "3/0/1.png\n" }
  })
}

test "a leg across the date line goes the long way round" with scenarios {
  with_map(usual_files(), () => {
    expect run_command("map - -z 2 -m 0.25 --fetch-list", input: "3.9 1.5\n0.1 1.5")
      == CommandResult { exit_code: 1, stdout: "2/0/1.png\n2/1/1.png\n2/2/1.png\n2/3/1.png\n" }
  })
}

test "a comment doesn't hide the rest of a route whose lines end with CR" with scenarios {
  with_map(usual_files(), () => {
    write_file("route", "0.5 0.5 # car park\r5.5 0.5 # summit\r")
    expect run_command("{usual} --fetch-list")
      == CommandResult { exit_code: 1, stdout: "3/2/0.png\n3/4/0.png\n3/5/0.png\n" }
  })
}

test "a point that's a billionth off the grid is refused by its line" with scenarios {
  message = "line 3: off the grid, which runs from 0 to 8 at zoom 3"
  with_map(pbf_tiles("3/0/0"), () => {
    expect run_command(
      "map - -z 3 -m 0 --suffix .pbf",
      input: "# start\n0.5 0.5\n8.000000001 0.5\n",
    ) == CommandResult { exit_code: 2, stderr: "trailtiles: -: {message}\n" }
  })
}
