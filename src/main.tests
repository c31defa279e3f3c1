// These tests run the real main on a simulated machine.
import server/scenarios {
  CommandResult, check_all_or_nothing, main_host, read_file, remove_file, run_command,
  start_command, wait, write_file,
}

const header = "min_score,max_score,rate,weight,points\n"

// The point at 0.3 pulls the one at 0.2 into its block.
const first_curve =
  "{header}0.1,0.1,0.000000000,1,1\n0.2,0.3,0.250000000,4,2\n0.9,0.9,1.000000000,2,1\n"

fn with_logs(scene: fn()) {
  scenarios.run(
    main,
    autostart: false,
    files: [
      ("logs/eu/1.csv", "score,outcome,weight\n0.1,0,1\n0.2,1,1\n"),
      ("logs/us/1.log", "0.3 0 3\n0.9 1 2\n"),
      ("logs/us/1.txt", "0.5 1 1\n"),
    ],
    scene,
  )
}

test "the logs of a tree are fitted together" with scenarios {
  with_logs(() => {
    expect run_command("--once logs curve") == CommandResult {
      stderr: "info: scanned reason=start logs=2 points=4 malformed_lines=0 unfinished_lines=0 unreadable=0\n",
    }

    expect read_file("curve") == first_curve
  })
}

test "--suffix chooses the logs" with scenarios {
  with_logs(() => {
    expect run_command("--once logs curve --suffix .txt").exit_code == 0
    expect read_file("curve") == "{header}0.5,0.5,1.000000000,1,1\n"
    expect run_command("--once logs curve --suffix .none").exit_code == 0
    expect read_file("curve") == header
  })
}

test "the tree is rescanned as often as --rescan-every says, or every ten minutes" with scenarios {
  (option, interval) = each(
    ("--rescan-every 2s", 2s),
    ("--rescan-every 90s", 90s),
    ("", 10m),
    ("--rescan-every 1h", 1h),
  )
  with_logs(() => {
    program = start_command("logs curve {option}")
    wait(500ms)
    for _ in 0..2 {
      // Neither change has an event, so only a rescan can find them.
      main_host().edit_disk(disk => { disk.files["logs/us/1.log"] = [] })
      remove_file("curve")
      wait(interval - 1s)
      expect read_file("curve") is none
      wait(1s)
      expect read_file("curve") == "{header}0.1,0.1,0.000000000,1,1\n0.2,0.2,1.000000000,1,1\n"
    }

    expect program.stderr().count("scanned reason=schedule") == 2
  })
}

test "a tree that can't be watched is polled as often as --rescan-every says" with scenarios {
  with_logs(() => {
    main_host().edit_disk(disk => { disk.max_watches = 0 })
    program = start_command("logs curve --rescan-every 1s")
    wait(3500ms)
    expect program.stderr().count("scanned reason=unwatched") == 3
  })
}

test "a rescan interval has to be a time above zero" with scenarios {
  with_logs(() => {
    expect run_command("logs curve --rescan-every {each("0s", "-1s", "often")}").exit_code == 2
    expect read_file("curve") is none
  })
}

test "a wrong command line leaves the files alone" with scenarios {
  with_logs(() => {
    write_file("curve", "earlier")
    expect run_command("lgos curve")
      == CommandResult { exit_code: 1, stderr: "calibrate: \"lgos\": no such file or folder\n" }
    expect run_command("logs missing/curve").exit_code == 1
    expect run_command("logs logs/us/1.log").exit_code == 2
    expect run_command("logs logs/new.csv").exit_code == 2 and read_file("logs/new.csv") is none
    expect read_file("curve") == "earlier" and read_file("logs/us/1.log") == "0.3 0 3\n0.9 1 2\n"
  })
}

test "a first curve that can't be written is an error, even if it had to wait" with scenarios {
  with_logs(() => {
    main_host().edit_disk(disk => { disk.denied = ["logs/eu/1.csv"] })
    expect start_command("logs missing/curve").wait_for_exit(6s) == 1
  })
}

test "no curve is written if a log can't be read" with scenarios {
  with_logs(() => {
    main_host().edit_disk(disk => { disk.denied = ["logs/eu/1.csv"] })
    expect run_command("--once logs curve").exit_code == 1
    expect read_file("curve") is none
  })
}

test "whatever fails, the curve is the old one or the new one" with scenarios {
  with_logs(() => {
    write_file("curve", header)
    check_all_or_nothing("--once logs curve")
  })
}
