// The whole command, on coarser tiles that cover absent ones, and on the limit on that cover.
import server/scenarios { CommandResult, main_host, run_command, write_file }
import ../grid
import ../main {
  arguments_for, file_of, files_of, pbf_tiles, png, tile_name, usual_files, with_map,
}
import ../trails

// The tile at this zoom that the route `summit` is in.
fn over_summit(zoom: grid.Zoom) -> Text {
  tile_name(grid.Tile { zoom, column: 136_613 >> (18 - zoom), row: 92_762 >> (18 - zoom) })
}

const summit = "136613.5 92762.5"  // at zoom 18

test "the world's tile is no cover for a trail at zoom 16" with scenarios {
  with_map([file_of("map/0/0/0.png", png)], () => {
    result = run_command("map - -z 16", input: "10601.5 23091.5\n10602.5 23091.5\n")
    expect result.stdout.lines()[0] == "Weak stretches: 0 blurry, 1 blank."
  })
}

test "the report gives the coarsest zoom that counts as cover" with scenarios {
  expected = """
    Weak stretches: 1 blurry, 1 blank.
    Checked at zoom 16 with a margin of 0.25. Distances are in tiles.
    Tiles coarser than zoom 12 don't count as cover.
    No --error-tile was given, so copies of one would pass as usable.

    Stretch   From     To  Starts at            Ends at
    sharp    0.000  0.250  10606.500,23091.500  10606.750,23091.500
    blurry   0.250  1.250  10606.750,23091.500  10607.750,23091.500
    blank    1.250  2.000  10607.750,23091.500  10608.500,23091.500

    Tiles to fetch: 2 of 3 checked
      16/10607/23091.pbf  missing  blurry, from zoom 12
      16/10608/23091.pbf  missing  blank

    """
  with_map(pbf_tiles("0/0/0 11/331/721 12/662/1443 16/10606/23091"), () => {
    write_file("route", "10606.5 23091.5\n10608.5 23091.5\n")
    expect run_command("map route -z 16 -m 0.25 --suffix .pbf")
      == CommandResult { exit_code: 1, stdout: expected }
  })
}

test "with a limit that reaches zoom 0, the world's tile is cover" with scenarios {
  expected = """
    Weak stretches: 1 blurry, 0 blank.
    Checked at zoom 16 with a margin of 0.25. Distances are in tiles.
    No --error-tile was given, so copies of one would pass as usable.

    Stretch   From     To  Starts at            Ends at
    blurry   0.000  1.000  10601.500,23091.500  10602.500,23091.500

    Tiles to fetch: 2 of 2 checked
      16/10601/23091.pbf  missing  blurry, from zoom 0
      16/10602/23091.pbf  missing  blurry, from zoom 0

    """
  limit = each(16, 30)
  with_map([file_of("map/0/0/0.pbf", "world\n")], () => {
    write_file("route", "10601.5 23091.5\n10602.5 23091.5\n")
    expect run_command("map route -z 16 -m 0.25 --suffix .pbf --max-overzoom {limit}")
      == CommandResult { exit_code: 1, stdout: expected }
  })
}

test "with a limit of 0, nothing is blurry" with scenarios {
  expected = """
    Weak stretches: 0 blurry, 1 blank.
    Checked at zoom 3 with a margin of 0.25. Distances are in tiles.
    Tiles coarser than zoom 3 don't count as cover.
    No --error-tile was given, so copies of one would pass as usable.

    Stretch   From     To  Starts at    Ends at
    sharp    0.000  0.250  0.500,0.500  0.750,0.500
    blank    0.250  1.000  0.750,0.500  1.500,0.500

    Tiles to fetch: 1 of 2 checked
      3/1/0.pbf  missing  blank

    """
  with_map(pbf_tiles("2/0/0 3/0/0"), () => {
    write_file("route", "0.5 0.5\n1.5 0.5\n")
    expect run_command("map route -z 3 -m 0.25 --suffix .pbf --max-overzoom 0")
      == CommandResult { exit_code: 1, stdout: expected }
  })
}

test "the limit is given even for a sharp route, unless every zoom counts" with scenarios {
  limit = each(0..=4)
  with_map(usual_files(), () => {
    result = run_command("map - -z 3 -m 0 -e error.png --max-overzoom {limit}", input: "0.5 0.5")
    expect result.exit_code == 0
    expect result.stdout.lines()[2]
      == if limit < 3 { "Tiles coarser than zoom {3 - limit} don't count as cover." } else { "" }
  })
}

test "a long leg through a gap shows the one tile and the cover that it passes" with scenarios {
  top = """
    Weak stretches: 1 blurry, 3 blank.
    Checked at zoom 8 with a margin of 0.25. Distances are in tiles.
    Tiles coarser than zoom 4 don't count as cover.
    No --error-tile was given, so copies of one would pass as usable.

    Stretch    From      To  Starts at      Ends at
    blank     0.000  13.750  2.500,70.500   16.250,70.500
    blurry   13.750  21.250  16.250,70.500  23.750,70.500
    blank    21.250  34.750  23.750,70.500  37.250,70.500
    sharp    34.750  35.250  37.250,70.500  37.750,70.500
    blank    35.250  40.000  37.750,70.500  42.500,70.500

    Tiles to fetch: 40 of 41 checked

    """
  absent = List.filled_by(41, at => 2 + at).filter(column => column != 37)
  to_fetch = absent.map(column => {
    name = "8/{column}/70.pbf"
    effect = if 16 <= column <= 23 { "blurry, from zoom 5" } else { "blank" }
    "  {name.pad_end(11)}  missing  {effect}\n"
  })

  with_map(pbf_tiles("8/37/70 5/2/8"), () => {
    expect run_command("map - -z 8 -m 0.25 --suffix .pbf", input: "2.5 70.5\n42.5 70.5\n")
      == CommandResult { exit_code: 1, stdout: top + to_fetch.join("") }
  })
}

test "a coarser tile is cover, or is warned of, only within the limit" with scenarios {
  zoom = each(0..18)
  counts = zoom >= 14
  cover = over_summit(zoom)
  with_map([file_of("map/{cover}", png)], () => {
    output = run_command("map - -z 18 -m 0", input: summit).stdout
    expect output.contains(if counts { "1 blurry, 0 blank" } else { "0 blurry, 1 blank" })
    expect output.ends_with(if counts { "blurry, from zoom {zoom}\n" } else { "blank\n" })

    main_host().edit_disk(disk => { disk.denied = ["map/{cover}"] })
    expect run_command("map - -z 18 -m 0", input: summit).stderr
      == if counts { "trailtiles: {cover} can't be read, and counts as absent\n" } else { "" }
  })
}

test "the limit on cover changes neither the tiles to fetch nor the exit code" (
  seed: u64,
  max_overzoom: grid.Zoom,
) with scenarios {
  trail = trails.from_seed(seed)
  other = arguments_for(trails.Trail { ..trail, max_overzoom })
  with_map(files_of(trail), () => {
    result = run_command("{arguments_for(trail)} --fetch-list")
    expect run_command("{other} --fetch-list") == result
    expect run_command(other).exit_code == result.exit_code
  })
}
