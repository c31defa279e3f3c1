// These tests run the real main on a simulated machine.
import file_details
import io
import sim
import system
import server/scenarios {
  CommandResult, check_all_or_nothing, main_host, read_file, read_file_bytes, remove_file,
  run_command, start_command, wait, write_file,
}

const header = "min_score,max_score,rate,weight,points\n"

// The point at 0.3 pulls the one at 0.2 into its block.
const first_curve =
  "{header}0.1,0.1,0.000000000,1,1\n0.2,0.3,0.250000000,4,2\n0.9,0.9,1.000000000,2,1\n"

fn with_logs(scene: fn()) {
  scenarios.run(
    main,
    autostart: false,
    files: [
      ("logs/eu/1.csv", "score,outcome,weight\n0.1,0,1\n0.2,1,1\n"),
      ("logs/us/1.log", "0.3 0 3\n0.9 1 2\n"),
      ("logs/us/1.txt", "0.5 1 1\n"),
    ],
    scene,
  )
}

test "the logs of a tree are fitted together" with scenarios {
  with_logs(() => {
    expect run_command("--once logs curve") == CommandResult {
      stderr: "info: scanned reason=start logs=2 points=4 malformed_lines=0 unfinished_lines=0 unreadable=0\n",
    }

    expect read_file("curve") == first_curve
  })
}

// Runs --once on a tree that has just `files`, and returns what it logged.
fn expect_rows(files: [(Text, Text)], rows: [Str], options: Str = "") -> Text {
  has_labels = options.contains("--by-region") or options.contains("--days")
  first_line = if has_labels { "region,days,last_day,{header}" } else { copy header }
  var logged = ""
  scenarios.run(main, autostart: false, () => {
    for (name, text) in files { write_file("logs/{name}", text) }
    run = run_command("--once logs curve {options}")
    expect run.exit_code == 0 and read_file("curve") == "{first_line}{rows.join("\n")}\n"
    logged = run.stderr
  })

  logged
}

test "a header gives the order of the lines below it, and gets no warning" with scenarios {
  logged = expect_rows(
    [("eu.csv", "outcome,score,weight\n0,0.1,1\n1,0.9,1\n0,0.3,2\n")],
    ["0.1,0.3,0.000000000,3,2", "0.9,0.9,1.000000000,1,1"],
  )
  expect not logged.contains("warn")
}

test "a header's order lasts until the next header, and only in its own log" with scenarios {
  joined = "0.1,0,1\nweight,outcome,score\n3,1,0.2\nscore,outcome,weight\n0.3,0,1\n"
    + "score,weight,outcome\n0.8,2,1\n"
  _ = expect_rows(
    [("a.csv", joined), ("b.csv", "0.9,1,0.5\n")],
    ["0.1,0.1,0.000000000,1,1", "0.2,0.3,0.750000000,4,2", "0.8,0.9,1.000000000,2.5,2"],
  )
}

test "a header may be quoted or in capitals, and other names change no order" with scenarios {
  export = "\u{feff}\"Outcome\",\"Weight\",\"Score\"\r\n0,2,0.25\r\nlabel,prediction,weight\r\n"
    + "1,1,0.25\r\nscore,score,weight\r\n# score,outcome,weight\r\n1,4,7\r\n"
  logged = expect_rows(
    [("a.csv", export), ("b.log", "WEIGHT\tscore\toutcome\n5 0.5 0.5\n")],
    ["0.25,0.25,0.333333333,3,2", "0.5,0.5,0.500000000,5,1", "7,7,1.000000000,4,1"],
  )
  expect logged.count("warn: malformed line") == 2
}

test "lost+found is left out only at the top, and a copy of a log counts" with scenarios {
  _ = expect_rows(
    [
      ("lost+found/a.csv", "0.9,0,5\n"),
      ("eu/lost+found/b.csv", "0.2,0,1\n"),
      ("eu/c.csv", "0.6,1,1\n"),
      ("eu/copy.csv", "0.6,1,1\n"),
    ],
    ["0.2,0.2,0.000000000,1,1", "0.6,0.6,1.000000000,2,2"],
  )
}

test "--by-region adds a curve for each folder at the top that has points" with scenarios {
  _ = expect_rows(
    [
      ("eu/a.csv", "0.1,0,1\n0.2,1,1\n"),
      ("eu/north/b.csv", "0.4,1,2\n"),
      ("US/a.csv", "0.3,0,3\n"),
      ("top.csv", "0.9,1,2\n"),
      ("jp/empty.csv", "score,outcome,weight\n"),
      (`x,"y"/a.csv`, "0.05,0,1\n"),
    ],
    [
      ",,,0.05,0.1,0.000000000,2,2",
      ",,,0.2,0.3,0.250000000,4,2",
      ",,,0.4,0.9,1.000000000,4,2",
      "US,,,0.3,0.3,0.000000000,3,1",
      "eu,,,0.1,0.1,0.000000000,1,1",
      "eu,,,0.2,0.4,1.000000000,3,2",
      `"x,""y""",,,0.05,0.05,0.000000000,1,1`,
    ],
    "--by-region",
  )
}

test "regions are written and ordered as their bytes, and quoted only if need be" with scenarios {
  // Each has a folder's name and its field. As text, the escape for 0x80 would come after the é.
  regions: List<(List<u8>, List<u8>)> = [
    (concat([" a"]), concat([" a"])),
    (concat(["a"]), concat(["a"])),
    (concat(["a\nb"]), concat(["\"a\nb\""])),
    (concat(["a\rb"]), concat(["\"a\rb\""])),
    (concat(["a\""]), concat([`"a"""`])),
    (concat(["a,"]), concat([`"a,"`])),
    ([0x80], [0x80]),
    (concat(["é"]), concat(["é"])),
  ]
  scenarios.run(main, autostart: false, () => {
    var expected = concat(["region,days,last_day,{header},,,1,1,1.000000000,8,8\n"])
    for (name, field) in regions {
      write_file("logs/{system.decode_file_name(name)}/a.csv", "1,1,1\n")
      expected.extend(concat([field, ",,,1,1,1.000000000,1,1\n"]))
    }

    expect run_command("--once logs curve --by-region").exit_code == 0
    expect read_file_bytes("curve") == expected
  })
}

test "--days adds windows of calendar days from the shortest up, and a repeat counts once"
    with scenarios {
  logged = expect_rows(
    [
      ("2028-02-20.csv", "0.1,1,1\n"),
      ("2028-02-21.csv", "0.2,1,1\n"),
      ("2028-02-27.csv", "0.3,0,3\n"),
      ("2028-02-28.csv", "0.4,1,1\n"),
      ("2028-03-01.csv", "0.5,0,1\n"),
    ],
    [
      ",,,0.1,0.3,0.400000000,5,3",
      ",,,0.4,0.5,0.500000000,2,2",
      ",3,2028-03-01,0.4,0.5,0.500000000,2,2",
      ",10,2028-03-01,0.2,0.3,0.250000000,4,2",
      ",10,2028-03-01,0.4,0.5,0.500000000,2,2",
    ],
    "--days 10 --days 3 --days 10",
  )
  expect logged.contains(" undated=0\n")
}

test "every region's window ends with the last day that has a point anywhere" with scenarios {
  logged = expect_rows(
    [
      ("eu/2026-12-30.csv", "0.2,1,1\n"),
      ("eu/2026-12-31.csv", "0.3,0,3\n"),
      ("jp/2027-01-01.csv", "outcome,score,weight\n1,0.6,2\n"),
      ("jp/2027-01-02.csv", "score,outcome,weight\noops\n0.7,0,1"),
      ("us/2026-12-30.csv", "0.6,0,2\n"),
    ],
    [
      ",,,0.2,0.3,0.250000000,4,2",
      ",,,0.6,0.6,0.500000000,4,2",
      ",2,2027-01-01,0.3,0.3,0.000000000,3,1",
      ",2,2027-01-01,0.6,0.6,1.000000000,2,1",
      "eu,,,0.2,0.3,0.250000000,4,2",
      "eu,2,2027-01-01,0.3,0.3,0.000000000,3,1",
      "jp,,,0.6,0.6,1.000000000,2,1",
      "jp,2,2027-01-01,0.6,0.6,1.000000000,2,1",
      "us,,,0.6,0.6,0.000000000,2,1",
    ],
    "--by-region --days 2",
  )
  expect logged.contains(" undated=0\n")
}

test "a log is in a window by the last real date in its path" with scenarios {
  logged = expect_rows(
    [
      ("2027-01-07/a.csv", "0.5,1,1\n"),
      ("2027-01-09/eu_2027-01-07T09.log", "0.5,1,2\n"),
      ("2027-01-07/2027-02-29.csv", "0.5,1,4\n"),
      ("2027-01-07/2027-01-06.csv", "0.5,1,8\n"),
      ("2027-01-081.csv", "0.5,1,16\n"),
      ("12027-01-08.csv", "0.5,1,32\n"),
      ("20270108.csv", "0.5,1,64\n"),
    ],
    [
      ",,,0.5,0.5,1.000000000,127,7",
      ",1,2027-01-07,0.5,0.5,1.000000000,7,3",
    ],
    "--days 1",
  )
  expect logged.contains(" undated=3\n")
}

test "a window has no rows if no dated log has a point" with scenarios {
  logged = expect_rows(
    [("eu/a.csv", "0.1,0,1\n"), ("eu/2027-01-07.csv", "")],
    [",,,0.1,0.1,0.000000000,1,1"],
    "--days 3660",
  )
  expect logged.contains(" undated=1\n")
}

test "--days has to be a whole number from 1 to 3660" with scenarios {
  days = each("0", "3661", "-1", "1.5", "week", "99999999999999999999", "")
  with_logs(() => {
    run = run_command("--once logs curve --days 7 --days {days}")
    expect run.exit_code == 2 and run.stderr.contains("--days") and read_file("curve") is none
  })
}

test "either option changes the header, even with no points" with scenarios {
  with_logs(() => {
    option = each("--by-region", "--days 1")
    run = run_command("--once logs curve --suffix .none {option}")
    expect read_file("curve") == "region,days,last_day,{header}"
    expect run.stderr.contains("undated") == (option == "--days 1")
  })
}

test "--score-places sets how the scores are written" with scenarios {
  _ = expect_rows(
    [("eu/a.csv", "0.10433,0,1\n0.2071,1,1\n0.29999,0,3\n0.9,1,2\n")],
    ["0.10,0.10,0.000000000,1,1", "0.21,0.30,0.250000000,4,2", "0.90,0.90,1.000000000,2,1"],
    "--score-places 2",
  )
}

test "--score-places takes a tie away from zero, and gives zero no sign" with scenarios {
  log = "-0.125,0,1\n-0.004,0.1,1\n0.145,0.2,1\n0.3449999,0.3,1\n0.995,0.4,1.5\n2.675,1,1\n"
  _ = expect_rows(
    [("a.csv", log)],
    [
      "-0.13,-0.13,0.000000000,1,1",
      "0.00,0.00,0.100000000,1,1",
      "0.15,0.15,0.200000000,1,1",
      "0.34,0.34,0.300000000,1,1",
      "1.00,1.00,0.400000000,1.5,1",
      "2.68,2.68,1.000000000,1,1",
    ],
    "--score-places 2",
  )
}

test "--score-places 0 writes no decimal point" with scenarios {
  _ = expect_rows(
    [("a.csv", "-0.4,0,1\n300.5,1,1\n612.4,0,1\n850,1,2\n1e21,1,1\n")],
    [
      "0,0,0.000000000,1,1", "301,612,0.500000000,2,2",
      "850,1000000000000000000000,1.000000000,3,2",
    ],
    "--score-places 0",
  )
}

test "--score-places writes very small and very large scores with no exponent" with scenarios {
  log = "1e-7,0,1\n0.000947371125867339,0,1\n0.30000000000000004,1,1\n0.9999999996,0,2\n1e23,1,1\n"
  _ = expect_rows(
    [("a.csv", log)],
    [
      "0.000000100,0.000947371,0.000000000,2,2",
      "0.300000000,1.000000000,0.333333333,3,2",
      "100000000000000000000000.000000000,100000000000000000000000.000000000,1.000000000,1,1",
    ],
    "--score-places 9",
  )
}

test "--score-places applies to every region and window" with scenarios {
  _ = expect_rows(
    [
      ("eu/2027-01-06.csv", "0.12345,1,1\n"),
      ("eu/2027-01-07.csv", "outcome,score,weight\n0,0.5,1\n"),
      ("us/2027-01-06.csv", "0.87654,1,2\n"),
    ],
    [
      ",,,0.123,0.500,0.500000000,2,2",
      ",,,0.877,0.877,1.000000000,2,1",
      ",1,2027-01-07,0.500,0.500,0.000000000,1,1",
      "eu,,,0.123,0.500,0.500000000,2,2",
      "eu,1,2027-01-07,0.500,0.500,0.000000000,1,1",
      "us,,,0.877,0.877,1.000000000,2,1",
    ],
    "--by-region --days 1 --score-places 3",
  )
}

test "scores that are written alike are one score" with scenarios {
  log: List<(Text, Text)> = [("a.csv", "0.121,0,1\n0.124,1,1\n")]
  _ = expect_rows(log, ["0.12,0.12,0.500000000,2,2"], "--score-places 2")
  _ = expect_rows(log, ["0.121,0.121,0.000000000,1,1", "0.124,0.124,1.000000000,1,1"])
  _ = expect_rows(
    [("a.csv", "0.104,1,2\n0.101,0,1\n0.14499999999999999,1,1\n")],
    ["0.10,0.10,0.666666667,3,2", "0.15,0.15,1.000000000,1,1"],
    "--score-places 2",
  )
}

test "with --score-places, the curve is the fit of the rounded scores" with scenarios {
  _ = expect_rows(
    [("a.csv", "0.101,0,1\n0.104,1,1\n0.196,1,1\n0.204,1,1\n")],
    ["0.10,0.10,0.500000000,2,2", "0.20,0.20,1.000000000,2,2"],
    "--score-places 2",
  )
  _ = expect_rows(
    [("a.csv", "0.06,0,1\n0.14,1,3\n0.2,0.5,2\n0.9,1,1\n")],
    ["0.1,0.2,0.666666667,6,3", "0.9,0.9,1.000000000,1,1"],
    "--score-places 1",
  )
  _ = expect_rows(
    [("a.csv", "-0.005,0,1\n-0.004,0,3\n0.004,1,1\n0.1449,0.4,1\n0.145,0.5,1\n0.154,1,1\n")],
    [
      "-0.01,-0.01,0.000000000,1,1",
      "0.00,0.00,0.250000000,4,2",
      "0.14,0.14,0.400000000,1,1",
      "0.15,0.15,0.750000000,2,2",
    ],
    "--score-places 2",
  )
}

test "scores that are written alike are one score in every region and window" with scenarios {
  _ = expect_rows(
    [
      ("eu/2027-01-06.csv", "0.498,0,1\n"),
      ("eu/2027-01-07.csv", "0.499,0.5,1\n"),
      ("us/2027-01-07.csv", "outcome,score,weight\n1,0.503,2\n"),
    ],
    [
      ",,,0.50,0.50,0.625000000,4,3",
      ",1,2027-01-07,0.50,0.50,0.833333333,3,2",
      "eu,,,0.50,0.50,0.250000000,2,2",
      "eu,1,2027-01-07,0.50,0.50,0.500000000,1,1",
      "us,,,0.50,0.50,1.000000000,2,1",
      "us,1,2027-01-07,0.50,0.50,1.000000000,2,1",
    ],
    "--by-region --days 1 --score-places 2",
  )
}

test "cutting one of two scores that are written alike leaves the other" with scenarios {
  scenarios.run(main, autostart: false, () => {
    write_file("logs/a.csv", "0.121,0,1\n0.124,1,1\n")
    _program = start_command("logs curve --score-places 2")
    wait(1s)
    expect read_file("curve") == "{header}0.12,0.12,0.500000000,2,2\n"
    in_tree(top => top.open_to_write("a.csv").resize(10))
    wait(1s)
    expect read_file("curve") == "{header}0.12,0.12,0.000000000,1,1\n"
  })
}

test "a running program keeps to --score-places as logs change" with scenarios {
  with_logs(() => {
    _program = start_command("logs curve --score-places 2")
    wait(1s)
    expect read_file("curve")
      == "{header}0.10,0.10,0.000000000,1,1\n0.20,0.30,0.250000000,4,2\n"
        + "0.90,0.90,1.000000000,2,1\n"
    in_tree(top => top.save("us/1.log", "0.995 1 1\n"))
    wait(1s)
    expect read_file("curve") == "{header}0.10,0.10,0.000000000,1,1\n0.20,1.00,1.000000000,2,2\n"
  })
}

test "--score-places has to be a whole number from 0 to 9" with scenarios {
  count = each("10", "-1", "1.5", "two", "99999999999999999999", "")
  with_logs(() => {
    run = run_command("--once logs curve --score-places {count}")
    expect run.exit_code == 2 and run.stderr.contains("--score-places") and run.stdout == ""
    expect read_file("curve") is none
  })
}

test "--help lists --score-places" with scenarios {
  with_logs(() => {
    expect run_command("--help").stdout.contains("--score-places N")
  })
}

test "the largest weights give exact rates, even if they differ by a hair" with scenarios {
  log = "0.1,1,999999999.999999999\n0.1,0,1000000000\n0.2,1,1000000000\n0.2,0,1000000000\n"
    + "0.3,0.5,1000000000\n"
  _ = expect_rows(
    [("a.csv", log)],
    ["0.1,0.1,0.500000000,1999999999.999999999,2", "0.2,0.3,0.500000000,3000000000,3"],
  )
}

test "--once names each log whose last line has no newline, and succeeds" with scenarios {
  logged = expect_rows(
    [
      ("eu/whole.csv", "0.1,0,1\n"),
      ("empty.csv", ""),
      ("jp.csv", "0.7,1,1"),
      ("us/export.csv", "0.5,1,1\n0.9,0,25"),
    ],
    ["0.1,0.1,0.000000000,1,1", "0.5,0.5,1.000000000,1,1"],
  )
  expect logged.lines().filter(line => line.starts_with("warn")) == [
    `warn: the last line has no newline, so it doesn't count file="jp.csv"`,
    `warn: the last line has no newline, so it doesn't count file="us/export.csv"`,
  ]
}

test "a running program doesn't warn of a line that's still being written" with scenarios {
  with_logs(() => {
    write_file("logs/us/export.csv", "0.9,0,25")
    program = start_command("logs curve --rescan-every 1s")
    wait(3s)
    expect read_file("curve") == first_curve and not program.stderr().contains("warn")
  })
}

test "--suffix chooses the logs" with scenarios {
  with_logs(() => {
    expect run_command("--once logs curve --suffix .txt").exit_code == 0
    expect read_file("curve") == "{header}0.5,0.5,1.000000000,1,1\n"
    expect run_command("--once logs curve --suffix .none").exit_code == 0
    expect read_file("curve") == header
  })
}

test "the tree is rescanned as often as --rescan-every says, or every ten minutes" with scenarios {
  (option, interval) = each(
    ("--rescan-every 2s", 2s),
    ("--rescan-every 90s", 90s),
    ("", 10m),
    ("--rescan-every 1h", 1h),
  )
  with_logs(() => {
    program = start_command("logs curve {option}")
    wait(500ms)
    for _ in 0..2 {
      // Neither change has an event, so only a rescan can find them.
      main_host().edit_disk(disk => { disk.files["logs/us/1.log"] = [] })
      remove_file("curve")
      wait(interval - 1s)
      expect read_file("curve") is none
      wait(1s)
      expect read_file("curve") == "{header}0.1,0.1,0.000000000,1,1\n0.2,0.2,1.000000000,1,1\n"
    }

    expect program.stderr().count("scanned reason=schedule") == 2
  })
}

test "a tree that can't be watched is polled as often as --rescan-every says" with scenarios {
  with_logs(() => {
    main_host().edit_disk(disk => { disk.max_watches = 0 })
    program = start_command("logs curve --rescan-every 1s")
    wait(3500ms)
    expect program.stderr().count("scanned reason=unwatched") == 3
  })
}

test "a rescan interval has to be a time above zero" with scenarios {
  with_logs(() => {
    expect run_command("logs curve --rescan-every {each("0s", "-1s", "often")}").exit_code == 2
    expect read_file("curve") is none
  })
}

test "a wrong command line leaves the files alone" with scenarios {
  with_logs(() => {
    write_file("curve", "earlier")
    expect run_command("lgos curve")
      == CommandResult { exit_code: 1, stderr: "calibrate: \"lgos\": no such file or folder\n" }
    expect run_command("logs missing/curve").exit_code == 1
    expect run_command("logs logs/us/1.log").exit_code == 2
    expect run_command("logs logs/new.csv").exit_code == 2 and read_file("logs/new.csv") is none
    expect read_file("curve") == "earlier" and read_file("logs/us/1.log") == "0.3 0 3\n0.9 1 2\n"
  })
}

test "a first curve that can't be written is an error, even if it had to wait" with scenarios {
  with_logs(() => {
    main_host().edit_disk(disk => { disk.denied = ["logs/eu/1.csv"] })
    expect start_command("logs missing/curve").wait_for_exit(6s) == 1
  })
}

test "no curve is written if a log can't be read" with scenarios {
  with_logs(() => {
    main_host().edit_disk(disk => { disk.denied = ["logs/eu/1.csv"] })
    expect run_command("--once logs curve").exit_code == 1
    expect read_file("curve") is none
  })
}

test "whatever fails, the curve is the old one or the new one" with scenarios {
  with_logs(() => {
    write_file("curve", header)
    check_all_or_nothing("--once logs curve")
  })
}

// Runs `action` on the simulated machine, as another program would.
fn in_tree(action: fn(io.Folder) fails io.Error) {
  main_host().run_function(() => action(io.Folder.open_to_edit("logs")) catch e { panic("{e}") })
}

fn with_linked_log(scene: fn()) {
  files: [(Str, [u8]); 2] = [("logs/a.csv", "1,0,1\n2,0,1\n"), ("logs/m.csv", "9,1,1\n")]
  scenarios.run(main, autostart: false, files: files, () => {
    in_tree(top => file_details.make_hard_link_in(top, "a.csv", "latest.csv"))
    scene()
  })
}

// This is more than a scan of that tree takes.
const file_operations = 250

// None of these changes a point, and there's a name for each point at all times.
type Renaming = remove(name: Text) | relink(name: Text) | reuse_inode

fn rename_in(top: io.Folder, renaming: Renaming) {
  match renaming {
    :remove(name) => top.remove(name)
    :relink(name) => {
      top.remove(name)
      file_details.make_hard_link_in(top, "m.csv", name)
    }
    // Both logs are exported again, and the second gets the inode that the first had.
    :reuse_inode => {
      top.remove("latest.csv")
      top.rename("a.csv", "m.csv")
      top.save("a.csv", "1,0,1\n2,0,1\n")
      file = top.open_to_write("m.csv")
      file.resize(0)
      file.add("9,1,1\n")
    }
  }
}

test "a link that's removed while it's being traced gets no warning" with scenarios {
  operation = each(1..=file_operations)
  with_linked_log(() => {
    in_tree(top => file_details.make_symlink_below(top, "link", "a.csv"))
    (run, removed) = sim.pause_at_file_operation(
      operation,
      1m,
      () => run_command("--once logs curve"),
      _ => in_tree(top => top.remove("link")),
    )

    if operation == file_operations { expect removed is none }
    expect run.exit_code == 0 and not run.stderr.contains("warn")
  })
}

// --once has no later event to put a mistake right.
test "wherever a scan has got to when names change, it counts each file once" with scenarios {
  name: Text = each("a.csv", "latest.csv")
  renaming = each(Renaming.remove(name), :relink(name), :reuse_inode)
  operation = each(1..=file_operations)
  with_linked_log(() => {
    (run, renamed) = sim.pause_at_file_operation(
      operation,
      1m,
      () => run_command("--once logs curve"),
      _ => in_tree(top => rename_in(top, renaming)),
    )

    if operation == file_operations { expect renamed is none }
    expect run.exit_code == 0
    expect read_file("curve") == "{header}1,2,0.000000000,2,2\n9,9,1.000000000,1,1\n"
  })
}

// A log with one point in its first 64 KiB and one after, so that it takes two reads.
fn long_log() -> Text {
  padding = "#".pad_end(40_000)
  "1,0,1\n{padding}\n{padding}\n2,0,1\n"
}

// Each moves the long log's points or rewrites them. `to` is free, or is a log with no point.
type Disturbance =
  | rename(to: Text)
  | copy_and_empty(to: Text)
  | copy_and_refill(to: Text)
  | rename_folder(to: Text)
  | export_again

fn disturb(top: io.Folder, disturbance: Disturbance) {
  name = "eu/a.csv"
  bytes = top.read(name)
  match disturbance {
    :rename(to) => {
      top.rename(name, to)
      top.save(name, "")
    }
    :copy_and_empty(to) | :copy_and_refill(to) => {
      top.open_to_write(to).add(bytes)
      log = top.open_to_write(name)
      log.resize(0)
      if disturbance is :copy_and_refill(_) { log.add("{"#".pad_end(50_000)}\n".repeat(2)) }
    }
    :rename_folder(to) => top.rename("eu", to)
    :export_again => top.open_to_write(name).write_at(0, bytes.replace(",0,", ",1,"))
  }
}

// A point may go to a place that's read before its own, or after.
fn each_disturbance() -> Disturbance {
  match each(0..5) {
    0 => :rename(each("a.csv", "z.csv"))
    1 => :copy_and_empty(each("a.csv", "new.csv", "z.csv"))
    2 => :copy_and_refill(each("a.csv", "new.csv", "z.csv"))
    3 => :rename_folder(each("br", "za"))
    else => :export_again
  }
}

fn with_long_log(scene: fn()) {
  files: [(Str, [u8]); 2] = [("logs/a.csv", ""), ("logs/z.csv", "")]
  scenarios.run(main, autostart: false, files: files, scene)
}

// Once the log has aged, only its times can show that it has changed.
fn bring_long_log() {
  in_tree(top => {
    top.make_folders("eu")
    top.save("eu/a.csv", long_log())
  })

  wait(40ms)
}

// The curves of what the tree held before and after.
fn true_curves(disturbance: Disturbance) -> List<Text?> {
  rate = if disturbance is :export_again { 1 } else { 0 }
  ["{header}1,2,0.000000000,2,2\n", "{header}1,2,{rate}.000000000,2,2\n"]
}

test "wherever --once has got to when points move or are rewritten, its curve is a true one"
    with scenarios {
  disturbance = each_disturbance()
  operation = each(1..=file_operations)
  with_long_log(() => {
    bring_long_log()
    (run, disturbed) = sim.pause_at_file_operation(
      operation,
      1m,
      () => run_command("--once logs curve"),
      _ => in_tree(top => disturb(top, disturbance)),
    )

    if operation == file_operations { expect disturbed is none }
    expect run.exit_code == 0 and true_curves(disturbance).has(read_file("curve"))
  })
}

// Returns each curve that a dashboard sees in the next while.
fn curves_seen() -> List<Text?> {
  var seen = List<Text?>()
  for _ in 0..30 {
    seen.push_unique(read_file("curve"))
    wait(10ms)
  }

  seen
}

test "so is every curve that a live program saves, at its start or later" with scenarios {
  set_time_limit(120s)
  is_starting = each(true, false)
  disturbance = each_disturbance()
  operation = each(1..=file_operations)
  with_long_log(() => {
    if is_starting { bring_long_log() }
    _program = start_command("logs curve")
    if not is_starting {
      wait(1s)
      bring_long_log()
    }

    earlier = read_file("curve")
    (seen, disturbed) = sim.pause_at_file_operation(
      operation,
      1m,
      () => curves_seen(),
      _ => in_tree(top => disturb(top, disturbance)),
    )

    if operation == file_operations { expect disturbed is none }
    curves = true_curves(disturbance)
    expect seen.all(curve => curve == earlier or curves.has(curve))
    wait(1s)
    expect read_file("curve") == curves[if disturbed is none { 0 } else { 1 }]
  })
}

type Churn = export_again | rename_log | rename_folder | append | add_log

fn churn_once(top: io.Folder, churn: Churn, count: Int) {
  match churn {
    :export_again => top.open_to_write("eu/a.csv").write_at(0, "1,0,1\n#{count}\n#")
    :rename_log => top.rename(top.list_names("eu").map(name => "eu/{name}")[0], "eu/{count}.csv")
    :rename_folder => top.rename(if count == 0 { "eu" } else { "eu{count - 1}" }, "eu{count}")
    :append => top.open_to_write("eu/a.csv").add("3,0,1\n")
    :add_log => top.save("eu/{count}.csv", "3,0,1\n")
  }
}

test "--once gives up if logs never stop moving or being rewritten, but not if they only grow"
    with scenarios {
  churn = each(Churn.all)
  with_long_log(() => {
    bring_long_log()
    write_file("curve", "earlier")
    program = start_command("--once logs curve")
    var count = 0
    while not program.stderr().contains("scanned") {
      expect count < if churn is :append | :add_log { 500 } else { 30_000 }
      in_tree(top => churn_once(top, churn, count))
      count += 1
      wait(1ms)
    }

    if churn is :append | :add_log {
      expect program.wait_for_exit(1s) == 0 and program.stderr().lines().size == 1
      expect read_file("curve") is some(curve) and curve.starts_with("{header}1,3,0.000000000,")
    } else {
      expect program.wait_for_exit(1s) == 1 and read_file("curve") == "earlier"
      expect program.stderr().ends_with("wasn't written, since the logs kept changing\n")
    }
  })
}
