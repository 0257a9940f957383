// The whole command, on GPX routes: their reports, their parts, margins in metres and bad files.
import server/scenarios { CommandResult, run_command, write_file }
import ../hikes
import ../main { File, file_of, pbf_tiles, png, table_under, with_map }

const ridge: [u8] = embed "../samples/ridge.gpx"

fn ridge_files() -> List<File> {
  fine = pbf_tiles("16/10602/23090 16/10604/23090 16/10604/23089 16/10604/23088")
  coarse = pbf_tiles("15/5301/11545 15/5300/11544 15/5300/11545 15/5301/11544 15/5302/11545")
  fine + coarse + [file_of("ridge.gpx", ridge)]
}

// A GPX file of one track. Each segment is written as in "46.85,-121.76 46.9,-121.7".
fn track_file(segments: [Str]) -> Text {
  var text = "<gpx version='1.0' creator='hand'><trk>\n"
  for segment in segments {
    points = segment.words().map(point => "<trkpt lat='{point.replace(",", "' lon='")}'/>")
    text.add("<trkseg>{points.join("")}</trkseg>\n")
  }

  text + "</trk></gpx>\n"
}

const tarn: Str = embed "../samples/tarn.gpx"
const bay: Str = embed "../samples/bay.gpx"

fn is_at(position: Str, spot: hikes.Spot) -> Bool {
  [lat, lon] = position.split(',').filter_map(number => number.to_float()) else return false
  lat.is_near(spot.lat, 0.000_005_1) and lon.is_near(spot.lon, 0.000_005_1)
}

test "a GPX file is reported in kilometres and degrees" with scenarios {
  expected = """
    The whole route is sharp.
    Checked at zoom 15 with a margin of 0.5 tiles. Distances are in km.
    Tiles coarser than zoom 11 don't count as cover.
    No --error-tile was given, so copies of one would pass as usable.

    Part 1: Ridge Trail
    Stretch   From     To  Starts at            Ends at
    sharp    0.000  1.508  46.85000,-121.76000  46.85610,-121.74550

    In all: 1.508 km, 0.000 blurry, 0.000 blank.

    Tiles to fetch: 0 of 6 checked

    """
  with_map(ridge_files() + pbf_tiles("15/5302/11544"), () => {
    expect run_command("map ridge.gpx -z 15 --suffix .pbf") == CommandResult { stdout: expected }
  })
}

test "a long leg is measured on the ground as it lies on the grid" with scenarios {
  expected = """
    Weak stretches: 0 blurry, 1 blank.
    Checked at zoom 7 with a margin of 0 tiles. Distances are in km.
    Tiles coarser than zoom 3 don't count as cover.
    No --error-tile was given, so copies of one would pass as usable.

    Part 1
    Stretch     From       To  Starts at          Ends at
    sharp      0.000  212.197  60.00000,10.00000  61.60640,12.10420
    blank    212.197  385.089  61.60640,12.10420  62.91523,13.90089
    sharp    385.089  396.286  62.91523,13.90089  63.00000,14.02000

    In all: 396.286 km, 0.000 blurry, 172.891 blank.

    Tiles to fetch: 1 of 5 checked
      7/68/35.pbf  missing  blank

    """
  with_map(pbf_tiles("7/67/37 7/67/36 7/68/36 7/68/34"), () => {
    expect run_command("map - -z 7 -m 0 --suffix .pbf", input: track_file(["60,10 63,14.02"]))
      == CommandResult { exit_code: 1, stdout: expected }
  })
}

test "a position has no minus before zero, and a name can't control the terminal" with scenarios {
  input = "<gpx><rte><name>A&#x9b;2J</name><rtept lat='-0.000001' lon='-0.000004'/></rte></gpx>"
  with_map([], () => {
    lines = run_command("map - -z 10", input: input).stdout.lines()
    expect lines.has("Part 1: A\u{fffd}2J")
    expect lines.has("blank    0.000  0.000  0.00000,0.00000  0.00000,0.00000")
  })
}

test "each part has its own table, and nothing joins one to the next" with scenarios {
  expected = """
    Weak stretches: 2 blurry, 0 blank.
    Checked at zoom 14 with a margin of 250.5 m. Distances are in km.
    Tiles coarser than zoom 10 don't count as cover.
    No --error-tile was given, so copies of one would pass as usable.

    Part 1
    Stretch   From     To  Starts at            Ends at
    blurry   0.000  0.000  -41.29500,174.79500  -41.29500,174.79500

    Part 2: Bay & <Bluff> Tāne
    Stretch   From     To  Starts at            Ends at
    sharp    0.000  1.630  -41.29000,174.77000  -41.29000,174.78948
    blurry   1.630  1.673  -41.29000,174.78948  -41.29000,174.79000

    Part 3: Bay & <Bluff> Tāne
    Stretch   From     To  Starts at            Ends at
    sharp    0.000  1.670  -41.29000,174.86300  -41.30500,174.86300

    In all: 3.343 km, 0.043 blurry, 0.000 blank.

    Tiles to fetch: 1 of 7 checked
      14/16147/10258.pbf  empty file  blurry, from zoom 12

    """
  tiles = "14/16145/10258 14/16146/10258 14/16146/10259 14/16147/10259 14/16150/10258"
  with_map(pbf_tiles("{tiles} 14/16150/10259 12/4036/2564"), () => {
    write_file("map/14/16147/10258.pbf", "")
    expect run_command("map - -z 14 -m 250.5m --suffix .pbf", input: "\u{feff}{bay}")
      == CommandResult { exit_code: 1, stdout: expected }
  })
}

test "the weak stretches of all parts are counted, and summed before rounding" with scenarios {
  // Each part is 0.4 m long, and the first ends where the second starts.
  input = track_file(["1,0.1 1.0000036,0.1", "1.0000036,0.1 1.0000072,0.1", "1,100 1.0000036,100"])
  with_map([], () => {
    lines = run_command("map - -z 10 -m 0", input: input).stdout.lines()
    expect lines[0] == "Weak stretches: 0 blurry, 3 blank."
    expect lines.count(line => line.starts_with("blank    0.000  0.000  ")) == 3
    expect lines.has("In all: 0.001 km, 0.000 blurry, 0.001 blank.")
    expect lines.has("Tiles to fetch: 2 of 2 checked")
  })
}

test "parts have the tiles and the tables that they'd have alone" (seed: u64) with scenarios {
  hike = hikes.from_seed(seed)
  arguments = "map - -z {hike.zoom} -m 0.3 --max-overzoom 1"
  with_map([], () => {
    whole = hikes.gpx_of(hike.parts)
    tiles =
      run_command("{arguments} --fetch-list", input: whole).stdout.lines().map(line => copy line)
    for at, tile in tiles {
      if at % 3 > 0 { write_file("map/{tile}", png) }
    }

    report = run_command(arguments, input: whole).stdout
    var needed = Set<Text>()
    for index, part in hike.parts {
      alone = hikes.gpx_of([part])
      for tile in run_command("{arguments} --fetch-list", input: alone).stdout.lines() {
        needed.add(tile)
      }

      rows = table_under("Part {index + 1}", report)
      expect rows == table_under("Part 1", run_command(arguments, input: alone).stdout)
      expect rows[0][1] == "0.000" and is_at(rows[0][3], part[0])
      expect is_at(rows[rows.size - 1][4], part[part.size - 1])
      for at in 1..rows.size { expect rows[at][1] == rows[at - 1][2] }
    }

    listed = run_command("{arguments} --fetch-list", input: whole).stdout
    expect listed.lines().map(line => copy line).sorted() == needed.keys().sorted()
  })
}

test "a point may be in an entity, and a track's name may follow its points" with scenarios {
  input = `
    <!DOCTYPE gpx [<!ENTITY hut "<trkpt lat='46.8512' lon='-121.7531'/>">]>
    <gpx version="1.1" creator="hand" xmlns="http://www.topografix.com/GPX/1/1">
    <trk><trkseg><trkpt lat="46.8500" lon="-121.7600"/>&hut;</trkseg><name> Hut
      Path </name></trk>
    <trk><trkseg><trkpt lat="46.8505" lon="-121.7590"/></trkseg></trk>
    </gpx>
    `
  expected = """
    Weak stretches: 1 blurry, 0 blank.
    Checked at zoom 16 with a margin of 20 m. Distances are in km.
    Tiles coarser than zoom 12 don't count as cover.
    No --error-tile was given, so copies of one would pass as usable.

    Part 1: Hut Path
    Stretch   From     To  Starts at            Ends at
    sharp    0.000  0.295  46.85000,-121.76000  46.85065,-121.75624
    blurry   0.295  0.542  46.85065,-121.75624  46.85120,-121.75310

    Part 2
    Stretch   From     To  Starts at            Ends at
    sharp    0.000  0.000  46.85050,-121.75900  46.85050,-121.75900

    In all: 0.542 km, 0.247 blurry, 0.000 blank.

    Tiles to fetch: 1 of 2 checked
      16/10603/23090.pbf  missing  blurry, from zoom 15

    """
  with_map(pbf_tiles("16/10602/23090 15/5301/11545"), () => {
    expect run_command("map - -z 16 -m 20m --suffix .pbf", input: input)
      == CommandResult { exit_code: 1, stdout: expected }
  })
}

test "a Garmin route is checked along the path between its points" with scenarios {
  expected = """
    Weak stretches: 1 blurry, 0 blank.
    Checked at zoom 16 with a margin of 20 m. Distances are in km.
    Tiles coarser than zoom 12 don't count as cover.
    No --error-tile was given, so copies of one would pass as usable.

    Part 1: Tarn Loop
    Stretch   From     To  Starts at            Ends at
    sharp    0.000  0.294  46.85000,-121.76000  46.85062,-121.75624
    blurry   0.294  0.782  46.85062,-121.75624  46.85129,-121.75624
    sharp    0.782  1.068  46.85129,-121.75624  46.85140,-121.76000

    In all: 1.068 km, 0.487 blurry, 0.000 blank.

    Tiles to fetch: 1 of 2 checked
      16/10603/23090.pbf  missing  blurry, from zoom 15

    """
  with_map(pbf_tiles("16/10602/23090 15/5301/11545"), () => {
    expect run_command("map - -z 16 -m 20m --suffix .pbf", input: tarn)
      == CommandResult { exit_code: 1, stdout: expected }
  })
}

test "a bad point on a Garmin route's path is refused by its number" with scenarios {
  message = "part 1, point 3: lat has to be a number from -85.05 to 85.05"
  with_map(pbf_tiles("16/10602/23090"), () => {
    expect run_command("map - -z 16 -m 20m --suffix .pbf", input: tarn.replace("46.8512", "86"))
      == CommandResult { exit_code: 2, stderr: "trailtiles: -: {message}\n" }
  })
}

test "a Garmin path outside extensions is ignored" with scenarios {
  input = `
    <gpx version="1.0" creator="planner" xmlns="http://www.topografix.com/GPX/1/0"
      xmlns:gpxx="http://www.garmin.com/xmlschemas/GpxExtensions/v3">
    <rte><rtept lat="40" lon="-1">
      <gpxx:RoutePointExtension><gpxx:rpt lat="41" lon="1"/></gpxx:RoutePointExtension>
    </rtept>
    <rtept lat="42" lon="-1"/></rte>
    </gpx>
    `
  expected = """
    The whole route is sharp.
    Checked at zoom 1 with a margin of 0 tiles. Distances are in km.
    No --error-tile was given, so copies of one would pass as usable.

    Part 1
    Stretch   From       To  Starts at          Ends at
    sharp    0.000  222.639  40.00000,-1.00000  42.00000,-1.00000

    In all: 222.639 km, 0.000 blurry, 0.000 blank.

    Tiles to fetch: 0 of 1 checked

    """
  with_map(pbf_tiles("1/0/0"), () => {
    expect run_command("map - -z 1 -m 0 --suffix .pbf", input: input)
      == CommandResult { stdout: expected }
  })
}

test "a margin may be in metres" with scenarios {
  expected = """
    Weak stretches: 1 blurry, 1 blank.
    Checked at zoom 16 with a margin of 50 m. Distances are in km.
    Tiles coarser than zoom 12 don't count as cover.
    No --error-tile was given, so copies of one would pass as usable.

    Part 1: Ridge Trail
    Stretch   From     To  Starts at            Ends at
    sharp    0.000  0.264  46.85000,-121.76000  46.85058,-121.75664
    blurry   0.264  0.798  46.85058,-121.75664  46.85172,-121.74983
    sharp    0.798  1.415  46.85172,-121.74983  46.85528,-121.74565
    blank    1.415  1.508  46.85528,-121.74565  46.85610,-121.74550

    In all: 1.508 km, 0.533 blurry, 0.093 blank.

    Tiles to fetch: 2 of 6 checked
      16/10603/23090.pbf  missing  blurry, from zoom 15
      16/10605/23089.pbf  missing  blank

    """
  with_map(ridge_files(), () => {
    expect run_command("map ridge.gpx -z 16 -m {each("50m", "050.0m", "50.m")} --suffix .pbf")
      == CommandResult { exit_code: 1, stdout: expected }
  })
}

test "metres are as many tiles everywhere as they are nearest the pole" with scenarios {
  expected = """
    10/317/694.pbf
    10/318/695.pbf
    10/318/696.pbf
    10/318/697.pbf
    10/318/698.pbf
    10/318/699.pbf

    """
  input = track_file(["-54,-68.3 -54.9,-68.3"])
  with_map(pbf_tiles("10/317/695 10/317/696 10/317/697 10/317/698 10/317/699"), () => {
    expect run_command("map - -z 10 -m 6200m --suffix .pbf --fetch-list", input: input)
      == CommandResult { exit_code: 1, stdout: expected }
  })
}

test "every tile that's within the margin on the ground is checked" (seed: u64) with scenarios {
  hike = hikes.from_seed(seed)
  arguments = "map - -z {hike.zoom} -m {hike.metres}m --max-overzoom 0 --fetch-list"
  with_map([], () => {
    listed = run_command(arguments, input: hikes.gpx_of(hike.parts)).stdout.lines()
    for tile in hike.tiles_reached() { expect listed.has(tile) }
  })
}

test "a margin in metres that's too wide is refused, with the limit" with scenarios {
  (options, message) = each(
    ("-z 18 -m 11000m", "comes to over 100 tiles at this zoom, which is the limit"),
    ("-z 0 -m 5000000m", "reaches a pole, and can come to 100 tiles at most"),
  )

  with_map(ridge_files(), () => {
    expect run_command("map ridge.gpx {options} --suffix .pbf")
      == CommandResult { exit_code: 2, stderr: "trailtiles: --margin {message}\n" }
  })
}

test "a GPX file that can't be checked whole ends with 2, and is named" with scenarios {
  (contents, message) = each(
    (track_file(["1,1"]).replace("</gpx>", ""), "line 4: not well-formed: it's cut short"),
    (" <kml/>", "not GPX: the root isn't the gpx element of GPX 1.0 or 1.1"),
    (track_file([""]), "no trkseg or rte has any points"),
    (track_file(["1,1 86,1"]), "part 1, point 2: lat has to be a number from -85.05 to 85.05"),
  )

  with_map([], () => {
    write_file("bad.gpx", contents)
    expect run_command("map bad.gpx -z 3")
      == CommandResult { exit_code: 2, stderr: "trailtiles: bad.gpx: {message}\n" }
  })
}

test "a GPX file that was cut short after a point is refused" with scenarios {
  with_map(ridge_files(), () => {
    write_file("ridge.gpx", ridge.cut_bytes("   <trkpt lat=\"46.8512\"").0)
    result = run_command("map ridge.gpx -z 16 -m 50m --suffix .pbf")
    expect result.exit_code == 2 and result.stdout == ""
    expect result.stderr.starts_with("trailtiles: ridge.gpx: line 9: not well-formed: ")
  })
}

test "a track whose namespace is mistyped refuses the file" with scenarios {
  input = `
    <gpx version="1.1" creator="handheld" xmlns="http://www.topografix.com/GPX/1/1">
    <trk><trkseg><trkpt lat="40" lon="-90"/></trkseg></trk>
    <trk xmlns="https://www.topografix.com/GPX/1/1"><trkseg><trkpt lat="40" lon="90"/></trkseg></trk>
    </gpx>
    `
  with_map(pbf_tiles("1/0/0"), () => {
    result = run_command("map - -z 1 -m 0 --suffix .pbf", input: input)
    expect result.exit_code == 2 and result.stdout == ""
    expect result.stderr.starts_with("trailtiles: -: line 3: a trkpt has to be in ")
  })
}

test "a part that crosses the date line is refused" with scenarios {
  input = track_file(["-16.8,179.9", "-16.8,-179.99 -16.8,-179.999 -16.8,179.999"])
  message = "part 2, point 3: it's over 180 degrees of longitude from the point before it"
  with_map(pbf_tiles("0/0/0"), () => {
    expect run_command("map - -z 12 -m 50m --suffix .pbf", input: input)
      == CommandResult { exit_code: 2, stderr: "trailtiles: -: {message}\n" }
  })
}
