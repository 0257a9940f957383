// The whole command, on the files that may stand in a tile's place, and on error tiles.
import codec
import server/scenarios { CommandResult, main_host, run_command, write_file }
import ../main { file_of, pbf_tiles, png, usual, usual_files, web_page, with_map }

// README.md's one-pixel PNG, with zeros in place of its pixel's bytes.
fn png_with_hole() -> List<u8> {
  dot = codec.from_base64(
    "iVBORw0KGgoAAAANSUhEUgAAAAEAAAABCAAAAAA6fptVAAAACklEQVR4nGNoAAAAggCBd81ytgAAAABJRU5ErkJggg=="
  ) else panic("it's base64")
  concat([dot[..41], List.filled(10, u8(0)), dot[51..]])
}

test "tiles may have another suffix" with scenarios {
  with_map(usual_files(), () => {
    write_file("map/3/0/0@2x.jpg", png)
    expect run_command("map - -z 3 -m 0 --suffix @2x.jpg --fetch-list", input: "0.5 0.5\n1.5 0.5")
      == CommandResult { exit_code: 1, stdout: "3/1/0@2x.jpg\n" }
  })
}

test "a tile whose download stopped halfway is to be fetched" with scenarios {
  with_map(usual_files(), () => {
    write_file("map/3/0/0.png", png)
    write_file("map/3/1/0.png", png[..png.size / 2])
    expect run_command("map - -z 3 -m 0 --fetch-list", input: "0.5 0.5\n1.5 0.5")
      == CommandResult { exit_code: 1, stdout: "3/1/0.png\n" }
  })
}

test "a PNG with a hole in it is to be fetched, and is no cover" with scenarios {
  with_map(usual_files(), () => {
    for tile in ["3/0/0", "2/0/0"] { write_file("map/{tile}.png", png_with_hole()) }
    result = run_command("map - -z 3 -m 0", input: "0.5 0.5")
    expect result.exit_code == 1
    expect result.stdout.ends_with("Tiles to fetch: 1 of 1 checked\n  3/0/0.png  damaged  blank\n")
  })
}

test "a web page is neither a tile nor cover, and the other reasons come first" with scenarios {
  expected = """
    Weak stretches: 0 blurry, 1 blank.
    Checked at zoom 3 with a margin of 0.25. Distances are in tiles.

    Stretch   From     To  Starts at    Ends at
    blank    0.000  4.000  0.500,0.500  4.500,0.500

    Tiles to fetch: 5 of 5 checked
      3/0/0.png  empty file     blank
      3/1/0.png  not a picture  blank
      3/2/0.png  error tile     blank
      3/3/0.png  cut short      blank
      3/4/0.png  not a picture  blank

    """
  with_map([file_of("error.png", "no data\n")], () => {
    for column, contents in ["", web_page, "no data\n", "RIFF", "Forbidden\n"] {
      write_file("map/3/{column}/0.png", contents)
    }

    write_file("map/2/0/0.png", web_page)
    expect run_command("map - -z 3 -m 0.25 -e error.png", input: "0.5 0.5\n4.5 0.5\n")
      == CommandResult { exit_code: 1, stdout: expected }
  })
}

test "a server's refusal is to be fetched under a longer suffix, in capitals" with scenarios {
  with_map(usual_files(), () => {
    write_file("map/1/0/0@2x.JPeG", `{"message":"Not Authorized"}` + "\n")
    expect run_command("map - -z 1 -m 0.25 --suffix @2x.JPeG --fetch-list", input: "0.5 0.5\n")
      == CommandResult { exit_code: 1, stdout: "1/0/0@2x.JPeG\n" }
  })
}

test "a tile that can't be read is absent, with a warning" with scenarios {
  with_map(usual_files(), () => {
    main_host().edit_disk(disk => { disk.denied = ["map/3/0/0.png"] })
    expect run_command("map - -z 3 --fetch-list", input: "0.1 0.1") == CommandResult {
      exit_code: 1,
      stdout: "3/0/0.png\n",
      stderr: "trailtiles: 3/0/0.png can't be read, and counts as absent\n",
    }
  })
}

test "every error tile that's named counts as absent" with scenarios {
  with_map(usual_files(), () => {
    write_file("other.png", "no data")
    write_file("map/3/1/0.png", "no data")
    expect run_command("{usual} -e other.png --fetch-list")
      == CommandResult { exit_code: 1, stdout: "3/1/0.png\n3/2/0.png\n3/4/0.png\n3/5/0.png\n" }
  })
}

test "two error tiles, a folder and a file of zeros are absent, each by name" with scenarios {
  expected = """
    Weak stretches: 1 blurry, 1 blank.
    Checked at zoom 3 with a margin of 0. Distances are in tiles.

    Stretch   From     To  Starts at    Ends at
    sharp    0.000  0.500  0.500,0.500  1.000,0.500
    blurry   0.500  3.500  1.000,0.500  4.000,0.500
    blank    3.500  4.000  4.000,0.500  4.500,0.500

    Tiles to fetch: 4 of 5 checked
      3/1/0.pbf  error tile  blurry, from zoom 2
      3/2/0.pbf  error tile  blurry, from zoom 1
      3/3/0.pbf  not a file  blurry, from zoom 1
      3/4/0.pbf  cut short   blank

    """
  with_map(pbf_tiles("3/0/0 2/0/0 1/0/0"), () => {
    for path in ["one.pbf", "map/3/1/0.pbf", "map/2/1/0.pbf"] { write_file(path, "no data\n") }
    for path in ["two.pbf", "map/3/2/0.pbf"] { write_file(path, "try later\n") }
    write_file("map/3/3/0.pbf/inside", "hills\n")
    write_file("map/3/4/0.pbf", "\u{0}".repeat(4))
    arguments = "map - -z 3 -m 0 --suffix .pbf -e one.pbf -e two.pbf"
    expect run_command(arguments, input: "0.5 0.5\n4.5 0.5\n")
      == CommandResult { exit_code: 1, stdout: expected }
  })
}

test "an error tile that's empty is refused, even under another suffix" with scenarios {
  with_map(pbf_tiles("3/0/0"), () => {
    write_file("error.pbf", "")
    expect run_command("map - -z 3 -m 0 --suffix .pbf -e error.pbf", input: "0.5 0.5\n")
      == CommandResult { exit_code: 2, stderr: "trailtiles: error.pbf: the error tile is empty\n" }
  })
}

test "an error tile that's cut short is refused, as it would match no copy" with scenarios {
  with_map(usual_files(), () => {
    write_file("error.png", png[..png.size / 2])
    expect run_command(usual) == CommandResult {
      exit_code: 2,
      stderr: "trailtiles: error.png: the error tile is cut short\n",
    }
  })
}

test "an error tile that's damaged is refused, as it would match no copy" with scenarios {
  with_map(usual_files(), () => {
    write_file("error.png", png_with_hole())
    expect run_command(usual) == CommandResult {
      exit_code: 2,
      stderr: "trailtiles: error.png: the error tile is damaged\n",
    }
  })
}
