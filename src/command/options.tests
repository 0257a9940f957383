// The whole command, on options at their limits, and on input that can't be checked.
import server/scenarios { CommandResult, run_command }
import ../main { file_of, usual, usual_files, web_page, with_map }

const too_wide = "trailtiles: --margin is in tiles, and can be 100 at most\n"

test "input that can't be checked ends with 2, and no report" with scenarios {
  (arguments, message) = each(
    ("nothing route -z 3", "nothing: no such file or folder"),
    ("map nothing -z 3", "nothing: no such file or folder"),
    ("map route -z 3 -e nothing", "nothing: no such file or folder"),
    ("map route -z 3 -e map/3/2/0.png", "map/3/2/0.png: the error tile is empty"),
    ("map route -z 2", "route: line 2: off the grid, which runs from 0 to 4 at zoom 2"),
    ("map error.png -z 3", "error.png: line 1: expected a column and a row, such as 12.5 7.25"),
    ("map - -z 3", "-: the route has no points"),
    (
      "map route -z 3 -m -1",
      "--margin has to be a number of tiles, such as 0.5, or of metres, such as 200m",
    ),
    ("map route -z 3 -m 200m", "--margin can be in metres only for a GPX route"),
  )

  with_map(usual_files(), () => {
    expect run_command(arguments)
      == CommandResult { exit_code: 2, stderr: "trailtiles: {message}\n" }
  })
}

test "a wrong option ends with 2" with scenarios {
  (options, message) = each(
    ("", "--zoom is needed"),
    ("-z 31", "has to be from 0 to 30"),
    ("-z 3 --max-overzoom 31", "--max-overzoom: has to be from 0 to 30"),
    ("-z 3 --max-overzoom -1", "--max-overzoom: has to be from 0 to 30"),
    ("-z 3 --max-overzoom 1.5", "--max-overzoom has to be an integer"),
    ("-z 3 --max-overzoom four", "--max-overzoom has to be an integer"),
    ("-z 3 --suffix /tile.png", "can't contain a slash"),
  )

  with_map(usual_files(), () => {
    result = run_command("map route {options}")
    expect result.exit_code == 2 and result.stdout == "" and result.stderr.contains(message)
  })
}

test "an option with one value can't be given twice, however it's spelled" with scenarios {
  (name, starts, values) = each(
    ("--zoom", "--zoom ,--zoom=,-z ,-z", "4 3"),
    ("--margin", "--margin ,--margin=,-m ,-m", "0 0.5"),
    ("--max-overzoom", "--max-overzoom ,--max-overzoom=", "0 4"),
    ("--suffix", "--suffix ,--suffix=", ".pbf .png"),
    ("--fold", "--fold ,--fold=", "0 1"),
  )

  zoom = if name == "--zoom" { "" } else { "-z 3" }
  uses_of_option =
    starts.split(',').list().flat_map(start => values.words().map(value => start + value))
  with_map(usual_files(), () => {
    for first in uses_of_option {
      for second in uses_of_option {
        result = run_command("{first} map - {zoom} {second} --fetch-list", input: "0.5 0.5")
        expect result.exit_code == 2 and result.stdout == "" and result.stderr.contains(name)
      }
    }
  })
}

test "--error-tile and --fetch-list may be repeated" with scenarios {
  with_map(usual_files(), () => {
    expect run_command("{usual} --fetch-list -e error.png --fetch-list")
      == CommandResult { exit_code: 1, stdout: "3/2/0.png\n3/4/0.png\n3/5/0.png\n" }
  })
}

test "a margin that was meant as metres, and lacks its m, is refused" with scenarios {
  with_map(usual_files(), () => {
    expect run_command("map route -z 3 -m 1000") == CommandResult { exit_code: 2, stderr: too_wide }
  })
}

test "a margin is refused just when it's above 100, as read to nine places" with scenarios {
  whole = each("99", "100", "0100", "101", "1073741824", "1073741825", "9".repeat(40))
  fraction = each("", ".", ".0000000009", ".000000001", ".999999999")
  is_allowed = whole == "99" or (whole is "100" | "0100" and fraction is "" | "." | ".0000000009")
  with_map(usual_files(), () => {
    result = run_command("map - -z 0 -m {whole}{fraction} --fetch-list", input: "0.5 0.5")
    expect result
      == if is_allowed {
        CommandResult { exit_code: 1, stdout: "0/0/0.png\n" }
      } else {
        CommandResult { exit_code: 2, stderr: too_wide }
      }
  })
}

test "a margin of 100 is checked, and another format is taken on trust" with scenarios {
  expected = """
    The whole route is sharp.
    Checked at zoom 0 with a margin of 100. Distances are in tiles.
    No --error-tile was given, so copies of one would pass as usable.

    Stretch   From     To  Starts at    Ends at
    sharp    0.000  0.000  0.500,0.500  0.500,0.500

    Tiles to fetch: 0 of 1 checked

    """
  with_map([file_of("map/0/0/0.pbf", web_page)], () => {
    expect run_command("map - -z 0 -m 100 --suffix .pbf", input: "0.5 0.5\n")
      == CommandResult { stdout: expected }
  })
}
