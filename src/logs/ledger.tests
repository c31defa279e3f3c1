import file_details
import system { FakeDisk, FakeLog }
import /src/fit/fit { Fit }
import /src/fit/points

with Fs, Disk, FileInfo, FileControl = FakeDisk.new(), Log = FakeLog.new()

// A Ledger, and the scores that it has reported and not withdrawn.
type Follower { ledger: Ledger, scores: List<F64> = [] }

fn Follower.new() -> Follower {
  Follower { ledger: Ledger.new(Tree { top: "logs", suffixes: [".csv"] }) }
}

// Returns the number of changes that were reported.
fn Follower.look_at(edit self, path: Str) -> Int {
  var feed = Feed.new(Fit.new())
  @ledger.reconcile([path], edit feed)
  changes = feed.batch
  for change in changes {
    score = points.value_of(change.score)
    if change.tally.points > 0 {
      @scores.push(score)
    } else {
      _ = @scores.remove(@scores.find(score) else panic("a point was withdrawn twice"))
    }
  }

  @scores.sort_by(score => score)
  changes.size
}

// Writes in place, and leaves the file's time as it was.
fn write(name: Str, text: Str) { Fs.files["logs/{name}"] = text.bytes }

fn following(text: Str) -> Follower {
  write("eu/a.csv", text)
  write("europe.csv", "9,1,1\n")
  var follower = Follower.new()
  _ = follower.look_at("")
  follower
}

test "an append reports only the new points, and a rescan reports none" {
  var follower = following("1,0,1\n2,0,")
  write("eu/a.csv", "1,0,1\n2,0,1\n3,0,1\n")
  expect follower.look_at("eu/a.csv") == 2
  expect follower.look_at("") == 0
  expect follower.scores == [1.0, 2.0, 3.0, 9.0] and Log.lines.is_empty()
}

test "a truncated file's points are withdrawn" {
  var follower = following("1,0,1\n2,0,1\n")
  write("eu/a.csv", "1,0,1\n2,0")
  _ = follower.look_at("eu/a.csv")
  expect follower.scores == [1.0, 9.0]
  expect Log.lines == [`info: withdrew file file="eu/a.csv" reason=truncated points=2`]
}

test "a rewrite deep inside a file is noticed, whether or not the file grew" {
  padding = "# padding\n".repeat(10_000)
  var follower = following("{padding}1,0,1\n{padding}")
  write("eu/a.csv", "{padding}2,0,1\n{padding}{each("", "# more\n")}")
  _ = follower.look_at("eu/a.csv")
  expect follower.scores == [2.0, 9.0]
  expect Log.lines == [`info: withdrew file file="eu/a.csv" reason=replaced points=1`]
}

test "removing a folder withdraws what was in it, and nothing else" {
  var follower = following("1,0,1\n")
  io.remove_tree("logs/eu")
  _ = follower.look_at(each("", "eu", "eu/a.csv"))
  expect follower.scores == [9.0]
  expect Log.lines == [`info: withdrew file file="eu/a.csv" reason=removed points=1`]
}

test "what can't be read is withdrawn and logged once, and comes back when it can be" {
  var follower = following("1,0,1\n")
  path: Text = each("eu", "eu/a.csv")
  full_path = follower.ledger.tree.top.inside(path) else panic("it's below the top")
  file_details.chmod(full_path, 0)
  for _ in 0..3 { _ = follower.look_at("") }
  expect follower.scores == [9.0] and follower.ledger.unreadable_paths() == [path]
  expect Log.lines.size == 2 and Log.lines[0].contains("reason=unreadable")

  file_details.chmod(full_path, 0o700)
  _ = follower.look_at(path)
  expect follower.scores == [1.0, 9.0] and follower.ledger.unreadable_paths().is_empty()
}

test "looking at a folder forgets the failures in it, and no others" {
  var follower = following("1,0,1\n")
  file_details.chmod("logs/eu/a.csv", 0)
  file_details.chmod("logs/europe.csv", 0)
  _ = follower.look_at("")
  io.remove_tree("logs/eu")
  _ = follower.look_at("eu")
  expect follower.ledger.unreadable_paths() == ["europe.csv"]
}

test "the summary counts logs, points, malformed and unfinished lines, and failures" {
  write("locked.csv", "5,1,1\n")
  file_details.chmod("logs/locked.csv", 0)
  follower = following("1,0,1\nbad\n2,0,1\nworse\n3,0")
  expect follower.ledger.summary()
    == Summary { logs: 2, points: 3, malformed_lines: 2, unfinished_lines: 1, unreadable: 1 }
}

test "a file with two names is one log, and a copy is another" {
  write("eu/a.csv", "1,0,1\nbad\n2,0")
  file_details.make_hard_link("logs/eu/a.csv", "logs/latest.csv")
  io.copy_file("logs/eu/a.csv", "logs/copy.csv")
  var follower = Follower.new()
  _ = follower.look_at("")
  expect follower.ledger.summary()
    == Summary { logs: 2, points: 2, malformed_lines: 2, unfinished_lines: 2 }
}

test "whichever call to the disk fails, no stale point stays, and a retry recovers" {
  var follower = following("1,0,1\n")
  write("eu/a.csv", "2,0,1\n3,0,1\n")
  Fs.failing_calls = [each(0..40)]
  _ = follower.look_at("")
  expect not follower.scores.has(1.0)

  Fs.failing_calls = []
  for path in follower.ledger.unreadable_paths() { _ = follower.look_at(path) }
  expect follower.scores == [2.0, 3.0, 9.0]
}

test "malformed lines are logged once each, up to a limit" {
  var follower = following("1,0,1\n{"1,2,1\n".repeat(25)}2,0,1\n")
  _ = follower.look_at("")
  expect follower.scores == [1.0, 2.0, 9.0] and Log.lines.size == 21
  expect Log.lines[0]
    == `warn: malformed line file="eu/a.csv" line=2 problem=the outcome isn't a number from 0 to 1`
  expect Log.lines[20] == `warn: more malformed lines file="eu/a.csv" count=5`
}

test "malformed lines that come one at a time are counted less and less often" {
  var follower = following("")
  for count in 1..=30 {
    write("eu/a.csv", "bad\n".repeat(count))
    _ = follower.look_at("eu/a.csv")
  }

  expect Log.lines[20..]
    == List.filled_by(4, at => "warn: more malformed lines file=\"eu/a.csv\" count={1 << at}")

  // A file that's replaced starts again.
  write("eu/a.csv", "worse\n")
  _ = follower.look_at("eu/a.csv")
  expect Log.lines.size == 26 and Log.lines[25].contains("line=1 ")
}

// A retry that compared every failure with every path would run out of the test's time.
test "retrying years of unreadable logs takes time in proportion to them" {
  paths: List<Text> = List.filled_by(100_000, at => "archive/region{at % 20}/{at / 20}.csv")
  failures = Map.of(paths, path => (copy path, FsError.denied))
  var ledger = Ledger { tree: Tree { top: "logs", suffixes: [".csv"] }, unreadable: failures }
  ledger.record_failures(paths, failures)
  expect ledger.unreadable.size == paths.size and Log.lines.is_empty()
}
