// These tests run the loop on a fake disk, with simulated time.
import error
import file_details
import io
import system { Disks, FakeDisk, FakeLog }
import unix { FakeWatch }
import /src/fit/model { Sample }
import /src/logs/listing { Tree }
import /src/logs/plan { Plan }

fn first_disk() -> FakeDisk {
  var disk = FakeDisk.new()
  disk.files["logs/eu/a.csv"] = "1,0.2,1\n2,0.4,1\n".bytes
  disk.files["logs/us/b.csv"] = "3,0,2\n".bytes
  disk
}

with Fs, Disk, Disks, FileInfo, FileControl = first_disk(),
  Watch = FakeWatch.new(),
  Log = FakeLog.new()

// The curve with b.csv, whose point merges those of a.csv, and the curve without it.
const merged = "1,3,0.150000000,4,3"
const split = "1,1,0.200000000,1,1 2,2,0.400000000,1,1"

fn new_calibration(output: Path, plan: Plan) -> Calibration {
  Calibration.new(Tree { top: "logs", suffixes: [".csv"] }, output, plan, 5s)
}

fn while_watching(scene: concurrent fn() fails io.Error | error.Error) {
  while_keeping(Plan {}, scene)
}

fn while_keeping(plan: Plan, scene: concurrent fn() fails io.Error | error.Error) {
  tasks.cancel_when(
    () => run("logs", new_calibration("curve", plan), 10m),
    () => {
      _ = tasks.sleep(1s)
      scene() catch e { panic("the scene failed: {e}") }
    },
  )
}

fn rows(path: Path) -> Text { io.read_text(path).lines()[1..].join(" ") }

fn curve_after(time: Duration) -> Text {
  _ = tasks.sleep(time)
  rows("curve")
}

fn curve_from_scratch(plan: Plan = Plan {}) -> Text {
  var calibration = new_calibration("expected", plan)
  var no_events = Events.unwatched()
  calibration.scan("test", edit no_events)
  calibration.publish()
  rows("expected")
}

fn was_logged(text: Str) -> Bool { Log.lines.any(line => line.contains(text)) }

test "an append is folded in without a rescan" {
  while_watching(() => {
    expect rows("curve") == merged
    io.append_lines("logs/eu/a.csv", "4,1,1\n")
    expect curve_after(100ms) == "{merged} 4,4,1.000000000,1,1"
    expect Log.lines.size == 1 and was_logged("scanned reason=start")
  })
}

test "a header gives the order of appended lines, until it's cut" {
  io.remove_tree("logs/us")
  io.save("logs/eu/a.csv", "outcome,score,weight\n")
  while_watching(() => {
    io.append_lines("logs/eu/a.csv", "1,0.4,2\n")
    expect curve_after(100ms) == "0.4,0.4,1.000000000,2,1"
    io.open_to_write("logs/eu/a.csv").resize(0)
    io.append_lines("logs/eu/a.csv", "1,0.4,2\n")
    expect curve_after(100ms) == "1,1,0.400000000,2,1"
  })
}

fn bytes_read() -> Int {
  Disk.read_at_yielding.calls.sum(call => if call.result is some(:ok(count)) { count } else { 0 })
}

test "a change to one log reads no other, and lists no folder" {
  is_append = each(true, false)
  while_watching(() => {
    (bytes_before, listings_before) = (bytes_read(), FileInfo.read_folder.calls.size)
    expect bytes_before > 0 and listings_before > 0

    log = io.open_to_write("logs/eu/a.csv")
    if is_append { log.add("4,1,1\n") } else { log.write_at(0, "0") }
    _ = tasks.sleep(1m)  // This takes in the retries too, which have nothing to do.
    expect bytes_read() - bytes_before <= if is_append { log.size() } else { 2 * log.size() }
    expect FileInfo.read_folder.calls.size == listings_before
    expect rows("curve") != merged
  })
}

// Each line adds a point to the last block, 10 ms after the one before.
fn write_without_pause(line_count: Int, after_each: fn(Int) fails io.Error) {
  log = io.open_to_write("logs/eu/a.csv")
  for written in 1..=line_count {
    log.add("4,1,1\n")
    _ = tasks.sleep(10ms)
    after_each(written)
  }
}

fn points_in_curve() -> Int {
  io.read_text("curve").lines()[1..].sum(row => {
    row.split(',').last()?.to_int() else panic("a row ends with its count")
  })
}

test "the curve keeps up with a writer that never pauses" {
  while_watching(() => {
    // There were three points at the start, and the last 100 ms may be missing.
    write_without_pause(100, written => { expect points_in_curve() >= 3 + written - 10 })
  })
}

test "a burst of appends shows in the curve all at once" {
  while_watching(() => {
    write_without_pause(3, _ => { expect rows("curve") == merged })
    expect curve_after(100ms) == "{merged} 4,4,1.000000000,3,3"
  })
}

test "a writer that never pauses doesn't hold up a retry" {
  while_watching(() => {
    file_details.chmod("logs/us/b.csv", 0)
    write_without_pause(600, _ => {})
    expect rows("curve").starts_with(split)
  })
}

test "a writer that never pauses doesn't hold up a scheduled rescan" {
  while_watching(() => {
    Fs.files["logs/us/b.csv"] = []  // This has no event.
    expect curve_after(10m - 2s) == merged
    write_without_pause(200, _ => {})
    expect rows("curve").starts_with(split)
  })
}

// Runs `change` just after the program's next read of a log.
fn during_next_read(change: fn() fails io.Error) {
  reads_before = Disk.read_at_yielding.calls.size
  while Disk.read_at_yielding.calls.size == reads_before { _ = tasks.sleep(1ms) }
  change()
}

// It takes many reads, and has one point.
fn long_log() -> Text { "4,1,1\n{"{"#".pad_end(60_000)}\n".repeat(20)}" }

test "points aren't doubled if their log is emptied while its copy is being read" {
  io.save("logs/eu/c.csv", long_log())
  expected = "{merged} 4,4,1.000000000,1,1"
  while_watching(() => {
    io.copy_file("logs/eu/c.csv", "logs/us/c.csv")
    during_next_read(() => io.open_to_write("logs/eu/c.csv").resize(0))
    for _ in 0..100 { expect curve_after(10ms) == expected }
  })
}

test "appends and new logs that never let up don't hold up the curve" {
  io.save("logs/eu/c.csv", long_log())
  while_watching(() => {
    log = io.open_to_write("logs/eu/c.csv")
    for written in 1..=300 {
      log.add("4,1,1\n")
      io.make_folders("logs/us/{written}")
      io.save("logs/us/{written}/new.csv", "4,1,1\n")

      // A hundred rounds take about a second.
      expect points_in_curve() >= 2 * (written - 100)
    }

    expect curve_after(2s) == "{merged} 4,4,1.000000000,601,601" and Log.lines.size == 1
  })
}

// Each export has one point that's unlike the last one's.
fn export_for(time: Duration, after_each: fn(Duration) fails io.Error) {
  log = io.open_to_write("logs/us/b.csv")
  start = Clock.monotonic()
  var count = 0
  while Clock.monotonic() < start + time {
    count += 1
    log.write_at(0, "3,0,{100_000 + count}\n")
    _ = tasks.sleep(10ms)
    after_each(Clock.monotonic() - start)
  }
}

test "a log that never holds still is warned of and left out, and the others are followed" {
  while_watching(() => {
    var appended = 0, last_append = 6s
    export_for(20s, time => {
      if time < 5s { expect rows("curve") == merged }
      if time < last_append + 600ms { return }
      expect points_in_curve() == 2 + appended
      io.append_lines("logs/eu/a.csv", "4,1,1\n")
      (appended, last_append) = (appended + 1, time)
    })

    expect Log.lines.filter(line => line.starts_with("warn"))
      == [`warn: it keeps changing as it's read, so the curve may lack its points path="us/b.csv"`]
    expected = curve_from_scratch()
    expect curve_after(500ms) == expected

    // Once it has held still, it's waited for again.
    _ = tasks.sleep(5s)
    export_for(3s, _ => { expect rows("curve") == expected })
  })
}

type Loss = truncated | replaced | rotated | removed | folder_moved_out

test "however a file's points go, the block that they merged splits" {
  loss = each(Loss.all)
  while_watching(() => {
    match loss {
      :truncated => io.open_to_write("logs/us/b.csv").resize(0)
      :replaced => io.save("logs/us/b.csv", "# This export is empty.\n")
      :rotated => io.rename("logs/us/b.csv", "logs/us/b.csv.1")
      :removed => io.remove("logs/us/b.csv")
      :folder_moved_out => io.rename("logs/us", "archive")
    }

    expect curve_after(100ms) == split and was_logged(`withdrew file file="us/b.csv"`)
  })
}

test "a log with two names counts once, changes through either and goes with the last" {
  io.remove_tree("logs/us")
  io.remove("logs/eu/a.csv")
  io.save("logs/eu/d.csv", "0.1,0,1\n0.2,1,1\n0.3,0,3\n")
  first = "0.1,0.1,0.000000000,1,1"
  while_watching(() => {
    file_details.make_hard_link("logs/eu/d.csv", "logs/latest.csv")
    expect curve_after(100ms) == "{first} 0.2,0.3,0.250000000,4,2"
    io.open_to_write("logs/latest.csv").resize(16)
    expect curve_after(100ms) == "{first} 0.2,0.2,1.000000000,1,1"
    io.remove("logs/eu/d.csv")
    expect curve_after(100ms) == "{first} 0.2,0.2,1.000000000,1,1"
    expect not was_logged("reason=removed")
    io.append_lines("logs/latest.csv", "0.9,1,2\n")
    expect curve_after(100ms) == "{first} 0.2,0.9,1.000000000,3,2"
    io.remove("logs/latest.csv")
    expect curve_after(100ms) == ""
  })
}

test "a region's curve follows its logs and their names" {
  eu = "eu,,,1,1,0.200000000,1,1 eu,,,2,2,0.400000000,1,1"
  while_keeping(Plan { by_region: true }, () => {
    expect rows("curve") == ",,,{merged} {eu} us,,,3,3,0.000000000,2,1"
    file_details.make_hard_link("logs/us/b.csv", "logs/eu/b.csv")
    file_details.make_hard_link("logs/us/b.csv", "logs/eu/c.csv")
    expect curve_after(100ms) == ",,,{merged} eu,,,{merged} us,,,3,3,0.000000000,2,1"
    io.rename("logs/us", "logs/br")
    expect curve_after(100ms) == ",,,{merged} br,,,3,3,0.000000000,2,1 eu,,,{merged}"
    io.append_lines("logs/eu/c.csv", "3,0,4\n")
    heavier = "1,3,0.075000000,8,4"
    expect curve_after(100ms) == ",,,{heavier} br,,,3,3,0.000000000,6,2 eu,,,{heavier}"
    io.remove("logs/eu/b.csv")
    io.rename("logs/eu/c.csv", "logs/c.csv")
    io.remove_tree("logs/br")
    expect curve_after(100ms) == ",,,{heavier} {eu}"
  })
}

fn start_with_only(name: Str, text: Str) {
  io.remove_tree("logs")
  top = io.Folder.open_or_create("logs")
  if name.cut_last('/') is (folder, some(_)) { top.make_folders(folder) }
  top.save(name, text)
}

fn window_after(time: Duration) -> Text {
  curve_after(time).split(' ').filter(row => not row.starts_with(",,,")).join(" ")
}

test "a window moves on at a day's first point, and back when that day has none" {
  start_with_only("2027-01-05.csv", "0.2,1,1\n")
  io.save("logs/2027-01-06.csv", "0.3,0,3\n")
  first = ",2,2027-01-06,0.2,0.3,0.250000000,4,2"
  while_keeping(Plan { windows: Set.of([2]) }, () => {
    expect window_after(0s) == first
    io.save("logs/2027-01-07.csv", "score,outcome,weight\n")
    expect window_after(100ms) == first
    io.append_lines("logs/2027-01-07.csv", "0.9,1,2\n")
    expect window_after(100ms)
      == ",2,2027-01-07,0.3,0.3,0.000000000,3,1 ,2,2027-01-07,0.9,0.9,1.000000000,2,1"
    io.open_to_write("logs/2027-01-07.csv").resize(0)
    expect window_after(100ms) == first
  })
}

fn rows_of_one_point(starts: [Str]) -> Text {
  starts.map(start => "{start}0.5,0.5,1.000000000,2,1").join(" ")
}

test "a file with several names is in a curve once, if one name fits its region and window" {
  start_with_only("eu/2027-01-07.csv", "0.5,1,2\n")
  while_keeping(Plan { by_region: true, windows: Set.of([1]) }, () => {
    io.make_folders("logs/us")
    file_details.make_hard_link("logs/eu/2027-01-07.csv", "logs/eu/latest.csv")
    file_details.make_hard_link("logs/eu/2027-01-07.csv", "logs/us/2027-01-01.csv")
    expect curve_after(100ms)
      == rows_of_one_point([",,,", ",1,2027-01-07,", "eu,,,", "eu,1,2027-01-07,", "us,,,"])
    io.remove("logs/eu/2027-01-07.csv")
    expect curve_after(100ms)
      == rows_of_one_point([",,,", ",1,2027-01-01,", "eu,,,", "us,,,", "us,1,2027-01-01,"])
    io.rename("logs/us", "logs/br")
    expect curve_after(100ms)
      == rows_of_one_point([",,,", ",1,2027-01-01,", "br,,,", "br,1,2027-01-01,", "eu,,,"])
  })
}

test "a new last day is saved even if no point has moved" {
  start_with_only("2027-01-06.csv", "0.5,1,2\n")
  while_keeping(Plan { windows: Set.of([1]) }, () => {
    file_details.make_hard_link("logs/2027-01-06.csv", "logs/9999-12-31.csv")
    expect curve_after(100ms) == rows_of_one_point([",,,", ",1,9999-12-31,"])
  })
}

test "a log that stays unreadable no longer gives the last day" {
  start_with_only("2027-01-06.csv", "0.5,1,2\n")
  io.save("logs/2027-01-07.csv", "0.1,0,1\n")
  while_keeping(Plan { windows: Set.of([1]) }, () => {
    file_details.chmod("logs/2027-01-07.csv", 0)
    expect window_after(1s) == ",1,2027-01-07,0.1,0.1,0.000000000,1,1"
    expect curve_after(5s) == rows_of_one_point([",,,", ",1,2027-01-06,"])
  })
}

test "a move of the windows reads no other log, and lists no folder" {
  start_with_only("eu/2027-01-06.csv", "0.5,1,2\n")
  io.save("logs/eu/2027-01-07.csv", "")
  while_keeping(Plan { by_region: true, windows: Set.of([1, 2]) }, () => {
    (first, bytes_before) = (rows("curve"), bytes_read())
    listings_before = FileInfo.read_folder.calls.size
    log = io.open_to_write("logs/eu/2027-01-07.csv")
    log.add("4,1,1\n")
    expect curve_after(100ms).contains("eu,1,2027-01-07,4,4,")
    log.resize(0)
    expect curve_after(100ms) == first
    expect bytes_read() - bytes_before == "4,1,1\n".size
    expect FileInfo.read_folder.calls.size == listings_before
  })
}

test "lost events lead to a rescan" {
  while_watching(() => {
    Fs.files["logs/us/b.csv"] = []  // This has no event.
    Watch.emit(-1, :events_lost, false, 0, [])
    expect curve_after(100ms) == split and was_logged("scanned reason=events_lost")
  })
}

test "a change that has no event is found by the next scheduled rescan" {
  while_watching(() => {
    Fs.files["logs/us/b.csv"] = []
    expect curve_after(9m) == merged
    expect curve_after(1m) == split and was_logged("scanned reason=schedule")
  })
}

test "a rescan puts back a curve that someone removed or changed" {
  is_removed = each(true, false)
  are_events_lost = each(true, false)
  while_watching(() => {
    if is_removed { io.remove("curve") } else { io.save("curve", "edited\nby hand\n") }
    if are_events_lost { Watch.emit(-1, :events_lost, false, 0, []) }
    expect curve_after(if are_events_lost { 100ms } else { 10m }) == merged
  })
}

test "a link out of the tree is warned of once, and no link is followed" {
  io.rename("logs/us", "disk")
  file_details.make_symlink("eu/a.csv", "logs/latest.csv")
  is_there_at_start = each(true, false)
  if is_there_at_start { file_details.make_symlink("../disk", "logs/us") }
  while_watching(() => {
    if not is_there_at_start { file_details.make_symlink("../disk", "logs/us") }
    warning = `warn: a link leads out of the tree, and isn't followed link="us"`
    for time in [100ms, 10m, 10m, 10m] {
      expect curve_after(time) == split
      expect Log.lines.filter(line => not line.contains("scanned")) == [warning]
    }

    expect Log.lines.count(line => line.contains("reason=schedule")) == 3
  })
}

test "a tree that goes away is followed again when it's back" {
  while_watching(() => {
    io.rename("logs", "aside")
    expect curve_after(6s) == "" and was_logged("scanned reason=tree_removed")
    io.rename("aside", "logs")
    expect curve_after(6s) == merged
    io.remove("logs/us/b.csv")
    expect curve_after(100ms) == split
  })
}

test "a rescan moves the watch to the folder that the tree's path now leads to" {
  io.rename("logs", "first")
  file_details.make_symlink("first", "logs")
  while_watching(() => {
    io.make_folders("second")
    io.remove("logs")
    file_details.make_symlink("second", "logs")
    expect curve_after(10m) == ""
    io.append_lines("second/c.csv", "4,1,1\n")
    expect curve_after(100ms) == "4,4,1.000000000,1,1"
  })
}

test "the points of an export that the tree's link has left are soon withdrawn" {
  io.rename("logs", "first")
  file_details.make_symlink("first", "logs")
  while_watching(() => {
    io.make_folders("second")
    io.save("second/c.csv", "4,1,1\n")
    io.remove("logs")
    file_details.make_symlink("second", "logs")
    expect curve_after(5s) == "4,4,1.000000000,1,1" and was_logged("scanned reason=tree_replaced")
  })
}

test "the tree is polled if the system has no watches left" {
  Fs.max_watches = each(0, 2)
  while_watching(() => {
    io.remove("logs/us/b.csv")
    expect curve_after(6s) == split and was_logged("can't watch the tree")
  })
}

test "a watch that fails is started again, and nothing is missed meanwhile" {
  while_watching(() => {
    Watch.read.answer_next(:failed(:other))
    io.append_lines("logs/eu/a.csv", "# This ends the wait that's under way.\n")
    _ = tasks.sleep(1s)
    io.remove("logs/us/b.csv")
    expect curve_after(6s) == split and was_logged("scanned reason=watch_failed")
  })
}

test "a watch that keeps failing doesn't make the program spin" {
  while_watching(() => {
    for _ in 0..3 { Watch.read.answer_next(:failed(:other)) }
    io.append_lines("logs/eu/a.csv", "# This ends the wait that's under way.\n")
    for failures in 1..=3 {
      _ = tasks.sleep(5100ms)
      expect Log.lines.count(line => line.contains("reason=watch_failed")) == failures
    }
  })
}

test "a new folder is followed even if there's no watch left for it" {
  Fs.max_watches = 3
  while_watching(() => {
    io.make_folders("logs/jp")
    _ = tasks.sleep(1s)
    io.append_lines("logs/jp/c.csv", "4,1,1\n")
    expect curve_after(6s) == "{merged} 4,4,1.000000000,1,1"
  })
}

test "a log that's unreadable for a moment doesn't show in the curve" {
  while_watching(() => {
    file_details.chmod("logs/us/b.csv", 0)
    expect curve_after(1s) == merged and was_logged("can't read")
    file_details.chmod("logs/us/b.csv", 0o644)
    expect curve_after(100ms) == merged
  })
}

test "a log that can be read again, or a folder's new mode, needs no rescan" {
  while_watching(() => {
    file_details.chmod("logs/us/b.csv", 0)
    expect curve_after(6s) == split
    file_details.chmod("logs/us/b.csv", 0o644)
    file_details.chmod("logs/eu", 0o750)
    expect curve_after(6s) == merged and Log.lines.count(line => line.contains("scanned")) == 1
  })
}

test "a log that was once left out gets a second try the next time too" {
  while_watching(() => {
    file_details.chmod("logs/us/b.csv", 0)
    expect curve_after(5s) == split
    file_details.chmod("logs/us/b.csv", 0o644)
    expect curve_after(5s) == merged
    file_details.chmod("logs/us/b.csv", 0)
    expect curve_after(1s) == merged
  })
}

test "an earlier run's curve stays until a log that's unreadable at the start is retried" {
  io.save("curve", "header\nearlier\n")
  file_details.chmod("logs/us/b.csv", 0)
  while_watching(() => {
    expect curve_after(3s) == "earlier"
    expect curve_after(2s) == split
  })
}

test "a log that stays unreadable is left out, and the others are still followed" {
  while_watching(() => {
    file_details.chmod("logs/us", 0)
    expect curve_after(6s) == split
    io.save("logs/eu/a.csv", "1,1,2\n")
    expect curve_after(100ms) == "1,1,1.000000000,2,1"
    file_details.chmod("logs/us", 0o755)
    expect curve_after(6s) == "1,3,0.500000000,4,2"
  })
}

const day_log = "0.1,0,1\n0.2,1,1\n0.3,0,3\n"

fn expect_day_is_followed() {
  expect curve_after(7s) == "0.1,0.1,0.000000000,1,1 0.2,0.3,0.250000000,4,2"
  io.open_to_write("logs/eu/2027-01-07/a.csv").resize(16)
  expect curve_after(100ms) == "0.1,0.1,0.000000000,1,1 0.2,0.2,1.000000000,1,1"
}

// Changes the disk as a writer that modes don't stop. A change that waits, as for a sync, lets the
// program in too.
fn as_root(change: fn() fails io.Error) {
  Fs.ignores_modes = true
  change() catch e { panic("{e}") }
  Fs.ignores_modes = false
  _ = tasks.sleep(1ms)  // The program has to meet this change before the next one lets it in.
}

test "a folder that's made while its parent can't be read is followed once it can be" {
  start_with_only("eu/empty.csv", "")
  (mode, closed_for) = (each(0, 0o644), each(10ms, 1s, 12s))
  while_watching(() => {
    file_details.chmod("logs/eu", mode)
    as_root(() => file_details.make_folder("logs/eu/2027-01-07", 0o755, durable: false))
    as_root(() => io.save("logs/eu/2027-01-07/a.csv", day_log))
    _ = tasks.sleep(closed_for)
    file_details.chmod("logs/eu", 0o755)
    expect_day_is_followed()
  })
}

test "a folder that's put right before its parent is followed" {
  start_with_only("eu/2027-01-07/a.csv", day_log)
  file_details.chmod("logs/eu/2027-01-07", 0)
  while_watching(() => {
    file_details.chmod("logs/eu", 0)
    _ = tasks.sleep(1s)
    as_root(() => file_details.chmod("logs/eu/2027-01-07", 0o755))
    _ = tasks.sleep(1s)
    file_details.chmod("logs/eu", 0o755)
    expect_day_is_followed()
  })
}

test "a lost+found that can't be read holds nothing up" {
  io.make_folders("logs/lost+found")
  file_details.chmod("logs/lost+found", 0)
  while_watching(() => {
    expect rows("curve") == merged
    file_details.chmod("logs/lost+found", 0)  // This has an event.
    io.append_lines("logs/eu/a.csv", "4,1,1\n")
    expect curve_after(100ms) == "{merged} 4,4,1.000000000,1,1" and Log.lines.size == 1
  })
}

test "a curve that can't be written is tried again" {
  while_watching(() => {
    Fs.free_bytes = 0
    io.remove("logs/us/b.csv")
    expect curve_after(1s) == merged and was_logged("can't write the curve")
    Fs.free_bytes = 1_000_000
    expect curve_after(5s) == split
  })
}

test "a curve that becomes a link to a log doesn't overwrite it" {
  while_watching(() => {
    io.remove("curve")
    file_details.make_symlink("logs/eu/a.csv", "curve")
    io.remove("logs/us/b.csv")
    _ = tasks.sleep(1s)
    expect io.read_text("logs/eu/a.csv") == "1,0.2,1\n2,0.4,1\n"
    expect was_logged("can't write the curve")

    io.remove("curve")
    expect curve_after(5s) == split
  })
}

test "a tree that can't be reached doesn't stop the curve from being emptied" {
  is_denied = each(true, false)
  io.make_folders("site")
  io.rename("logs", "site/logs")
  file_details.make_symlink("site/logs", "logs")
  while_watching(() => {
    if is_denied {
      file_details.chmod("site", 0)
    } else {
      io.remove("logs")
      file_details.make_symlink("logs", "logs")
    }

    expect curve_after(10m + 6s) == ""
  })
}

// These writes can't fail, so a simulation's faults all go to the watcher.
fn truncate_and_append() {
  Fs.files["logs/us/b.csv"] = []
  Watch.after(0s, :written, "logs/us/b.csv")
  Fs.files["logs/eu/a.csv"] = "1,0.2,1\n2,0.4,1\n4,1,1\n".bytes
  Watch.after(10ms, :written, "logs/eu/a.csv")
  _ = tasks.sleep(1s)
}

test "after a fault that shows, the curve is put right without waiting for a rescan" {
  while_watching(() => {
    // A lost reply from the watch drops events with no sign of it. The next test has those.
    simulate(except: [:lost_reply], () => truncate_and_append())

    // A call that gets no answer takes 30 s to time out.
    expect curve_after(1m) == "{split} 4,4,1.000000000,1,1"
  })
}

test "after any fault, the curve is right by the next scheduled rescan" {
  while_watching(() => {
    simulate(() => truncate_and_append())
    expect curve_after(10m) == "{split} 4,4,1.000000000,1,1"
  })
}

type Folder = eu | us

table Name | text: Text {
  a        | "a"
  b        | "b"
  monday   | "2027-01-04"
  tuesday  | "2027-01-05"
}

data LogFile { folder: Folder, name: Name }

type Action =
  | append(LogFile, List<Sample>)
  | rewrite_in_place(LogFile, List<Sample>)
  | replace(LogFile, List<Sample>)
  | truncate(LogFile, size: u8)
  | rotate(LogFile)
  | rename(LogFile, to: LogFile)
  | remove_folder(Folder)
  | rename_folder(Folder, to: Folder)
  | rewrite_unseen(LogFile, List<Sample>)
  | pause(milliseconds: u8)

fn LogFile.path(self) -> Path { "logs/{@folder.name}/{@name.text}.csv" }

fn LogFile.create(self) -> io.File {
  io.make_folders("logs/{@folder.name}")
  io.open_to_write(@path())
}

fn as_lines(samples: [Sample]) -> Text {
  samples.map(sample => "{sample.score},{F64(sample.halves) / 2.0},{sample.weight}\n").join("")
}

fn act(action: Action) {
  match action {
    :append(log, samples) => log.create().add(as_lines(samples))
    :rewrite_in_place(log, samples) => log.create().write_at(0, as_lines(samples))
    :replace(log, samples) => io.save(log.path(), as_lines(samples))
    :truncate(log, size) => {
      file = log.create()
      file.resize(Int(size) % (file.size() + 1))
    }
    :rotate(log) => io.rename(log.path(), "{log.path()}.1")
    :rename(log, to) => io.rename(log.path(), to.path())
    :remove_folder(folder) => io.remove_tree("logs/{folder.name}")
    :rename_folder(folder, to) => io.rename("logs/{folder.name}", "logs/{to.name}")
    :rewrite_unseen(log, samples) => {
      Fs.files["logs/{log.folder.name}/{log.name.text}.csv"] = as_lines(samples).bytes

      // The system reports that events were lost, and then has nothing more to say of this one.
      Watch.emit(-1, :events_lost, false, 0, [])
    }
    :pause(milliseconds) => { _ = tasks.sleep(Duration.from_ms(milliseconds)) }
  }
}

fn act_all(actions: [Action]) {
  for action in actions {
    // The other writer, or an earlier action, may have left no way to do this one. A save is busy
    // if the other writer removes its temporary file.
    act(action) catch e {
      if e.reason is not :missing | :not_empty | :exists | :busy { panic("{e}") }
    }
  }
}

test "after two writers have done anything at once, the curve is the one from scratch" (
  first: List<Action>,
  second: List<Action>,
) {
  while_watching(() => {
    _ = tasks.all(() => act_all(first), () => act_all(second))
    expected = curve_from_scratch()
    expect curve_after(1s) == expected
  })
}

test "after two writers have done anything at once, so is each region's and window's" (
  first: List<Action>,
  second: List<Action>,
) {
  plan = Plan { by_region: true, windows: Set.of([1, 2]) }
  while_keeping(plan, () => {
    _ = tasks.all(() => act_all(first), () => act_all(second))
    expected = curve_from_scratch(plan)
    expect curve_after(1s) == expected
  })
}

// Copies the program's log to `file` for a while, as `2>&1 | tee` does.
fn tee(file: io.File, edit copied: Size, time: Duration) {
  end = Clock.monotonic() + time
  while Clock.monotonic() < end {
    for line in Log.lines[copied..].map(line => "{line}\n") {
      file.add(line)
      copied += 1
    }

    _ = tasks.sleep(100ms)
  }
}

test "whatever happened, the program goes quiet even if its own log is in the tree" (
  actions: List<Action>,
  is_named_like_a_log: Bool,
  is_curve_blocked: Bool,
) {
  while_watching(() => {
    if is_curve_blocked { relink("curve", "missing/curve") }
    act_all(actions)
    own_log = io.open_to_write(if is_named_like_a_log { "logs/own.csv" } else { "logs/own.out" })
    var copied: Size = 0
    tee(own_log, edit copied, 5s)
    settled = copied
    tee(own_log, edit copied, 5s)

    // A curve that can't be written is reported at each retry, and that line may be counted.
    expect copied - settled <= if is_curve_blocked { 2 } else { 0 }
  })
}

// Each site has a tree. The link `logs` leads to one, either directly or by the link `current`.
type Site = blue | green | spare

type Move =
  | point_logs_at(Site)
  | point_current_at(Site)
  | rename(Site, to: Site)
  | append(Site, Sample)
  | pause(tenths_of_a_second: u8)

fn Site.path(self) -> Path {
  match self {
    :blue => "blue"
    :green => "green"
    :spare => "spare"
  }
}

fn relink(link: Path, target: Path) {
  io.remove(link)
  file_details.make_symlink(target, link)
}

fn make_move(move: Move) {
  match move {
    :point_logs_at(site) => relink("logs", "{site.path()}/logs")
    :point_current_at(site) => relink("current", site.path())
    :rename(site, to) => io.rename(site.path(), to.path()) catch e {
      if e.reason is not :missing | :not_empty | :exists { fail e }
    }
    :append(site, sample) => {
      io.make_folders("{site.path()}/logs")
      io.append_lines("{site.path()}/logs/c.csv", as_lines([sample]))
    }
    :pause(tenths) => { _ = tasks.sleep(100ms * Int(tenths)) }
  }
}

test "wherever the tree's path comes to lead, the curve follows what's there" (moves: List<Move>) {
  io.make_folders("blue")
  io.rename("logs", "blue/logs")
  io.make_folders("green/logs")
  relink("current", "blue")
  relink("logs", "current/logs")
  while_watching(() => {
    for move in moves { make_move(move) }

    // It may take one retry interval to notice, and another to give up on a tree that's gone.
    expected = curve_from_scratch()
    expect curve_after(10100ms) == expected
    if io.stat("logs") is none { return }

    io.append_lines("logs/c.csv", "9,1,1\n")
    with_append = curve_from_scratch()
    expect curve_after(100ms) == with_append
  })
}

table Level | path: Text {
  top       | ""
  region    | "eu"
  month     | "eu/01"
  day       | "eu/01/07"
}

table Mode   | bits: Int {
  open       | 0o755
  closed     | 0
  list_only  | 0o644
  enter_only | 0o311
}

type Upset =
  | set_mode(Level, Mode)
  | make(Level)
  | remove(Level)
  | deny_unseen(Level)
  | lose_events
  | pause(tenths_of_a_second: u8)

fn Level.folder(self) -> Path { Path.inside("logs", @path) else "logs" }

fn make_upset(upset: Upset) {
  match upset {
    :set_mode(level, mode) => as_root(() => {
      // A needless change would have an event, and that could hide a folder that was missed.
      if file_details.metadata(level.folder(), false) is some(now) and now.mode != mode.bits {
        file_details.chmod(level.folder(), mode.bits)
      }
    })
    :make(level) => for step in Level.all[..Int(level) + 1] {
      as_root(() => {
        if not io.exists(step.folder()) {
          file_details.make_folder(step.folder(), 0o755, durable: false)
        }
      })
    }
    :remove(level) => as_root(() => {
      if level is not :top { io.remove_tree(level.folder(), durable: false) }
    })
    // A file server may refuse a folder, and later allow it, with no event.
    :deny_unseen(level) => if level is not :top {
      Fs.denied = ["logs/{level.path}"]
      Watch.emit(-1, :events_lost, false, 0, [])
      _ = tasks.sleep(1s)
      Fs.denied = []
    }
    :lose_events => Watch.emit(-1, :events_lost, false, 0, [])
    :pause(tenths) => { _ = tasks.sleep(100ms * Int(tenths)) }
  }
}

test "whatever couldn't be read, and in whatever order it's put right, every folder is followed" (
  upsets: List<Upset>,
  first_opened: List<Level>,
) {
  closed = each(Level.all)
  while_watching(() => {
    for upset in [Upset.make(closed), :set_mode(closed, :closed)] { make_upset(upset) }
    for upset in upsets + [Upset.make(:day)] { make_upset(upset) }
    for level in first_opened + Level.all { make_upset(:set_mode(level, :open)) }
    _ = tasks.sleep(10100ms)
    for level in Level.all {
      io.append_lines("{level.folder()}/c.csv", "9,1,1\n")
      expected = curve_from_scratch()
      expect curve_after(100ms) == expected
    }
  })
}
