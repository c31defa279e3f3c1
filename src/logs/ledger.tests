import file_details
import system { FakeDisk, FakeLog }
import tasks
import /src/fit/points

with Fs, Disk, FileInfo, FileControl = FakeDisk.new(), Log = FakeLog.new()

// A Ledger, and the scores that it has reported and not withdrawn.
type Follower { ledger: Ledger, scores: List<F64> = [] }

fn Follower.new() -> Follower {
  Follower { ledger: Ledger.new(Tree { top: "logs", suffixes: [".csv"] }) }
}

// Returns the number of changes that were reported.
fn Follower.look_at(edit self, path: Str) -> Int { @look_at_all([path]) }

fn Follower.look_at_all(edit self, paths: [Text]) -> Int {
  var feeds = Feeds.new(Map())
  @ledger.reconcile(paths, edit feeds)
  changes = feeds.open.get(scopes.everything)?.batch else return 0
  for change in changes {
    score = points.value_of(change.score)
    if change.tally.points > 0 {
      @scores.push(score)
    } else {
      _ = @scores.remove(@scores.find(score) else panic("a point was withdrawn twice"))
    }
  }

  @scores.sort_by(score => score)
  changes.size
}

// Writes in place, and leaves the file's time as it was.
fn write(name: Str, text: Str) { Fs.files["logs/{name}"] = text.bytes }

fn following(text: Str) -> Follower {
  write("eu/a.csv", text)
  write("europe.csv", "9,1,1\n")
  var follower = Follower.new()
  _ = follower.look_at("")
  follower
}

test "an append reports only the new points, and a rescan reports none" {
  var follower = following("1,0,1\n2,0,")
  write("eu/a.csv", "1,0,1\n2,0,1\n3,0,1\n")
  expect follower.look_at("eu/a.csv") == 2
  expect follower.look_at("") == 0
  expect follower.scores == [1.0, 2.0, 3.0, 9.0] and Log.lines.is_empty()
}

test "a truncated file's points are withdrawn" {
  var follower = following("1,0,1\n2,0,1\n")
  write("eu/a.csv", "1,0,1\n2,0")
  _ = follower.look_at("eu/a.csv")
  expect follower.scores == [1.0, 9.0]
  expect Log.lines == [`info: withdrew file file="eu/a.csv" reason=truncated points=2`]
}

test "a rewrite deep inside a file is noticed, whether or not the file grew" {
  padding = "# padding\n".repeat(10_000)
  var follower = following("{padding}1,0,1\n{padding}")
  write("eu/a.csv", "{padding}2,0,1\n{padding}{each("", "# more\n")}")
  _ = follower.look_at("eu/a.csv")
  expect follower.scores == [2.0, 9.0]
  expect Log.lines == [`info: withdrew file file="eu/a.csv" reason=replaced points=1`]
}

test "removing a folder withdraws what was in it, and nothing else" {
  var follower = following("1,0,1\n")
  io.remove_tree("logs/eu")
  _ = follower.look_at(each("", "eu", "eu/a.csv"))
  expect follower.scores == [9.0]
  expect Log.lines == [`info: withdrew file file="eu/a.csv" reason=removed points=1`]
}

test "what can't be read is withdrawn and logged once, and comes back when it can be" {
  var follower = following("1,0,1\n")
  path: Text = each("eu", "eu/a.csv")
  full_path = follower.ledger.tree.top.inside(path) else panic("it's below the top")
  file_details.chmod(full_path, 0)
  for _ in 0..3 { _ = follower.look_at("") }
  expect follower.scores == [9.0] and follower.ledger.unreadable_paths() == [path]
  expect Log.lines.size == 2 and Log.lines[0].contains("reason=unreadable")

  file_details.chmod(full_path, 0o700)
  _ = follower.look_at(path)
  expect follower.scores == [1.0, 9.0] and follower.ledger.unreadable_paths().is_empty()
}

test "looking at a folder forgets the failures in it, and no others" {
  var follower = following("1,0,1\n")
  file_details.chmod("logs/eu/a.csv", 0)
  file_details.chmod("logs/europe.csv", 0)
  _ = follower.look_at("")
  io.remove_tree("logs/eu")
  _ = follower.look_at("eu")
  expect follower.ledger.unreadable_paths() == ["europe.csv"]
}

test "a link is warned of again only if it was seen to be gone" {
  var follower = following("")
  io.make_folders("disk")
  file_details.make_symlink("../../disk", "logs/eu/us")
  for mode in [0o755, 0, 0o755] {
    file_details.chmod("logs/eu", mode)
    for path in ["eu", "europe.csv", ""] { _ = follower.look_at(path) }
  }

  expect Log.lines.count(line => line.contains(`link="eu/us"`)) == 1
  io.remove("logs/eu/us")
  _ = follower.look_at("eu/us")
  file_details.make_symlink("../../disk", "logs/eu/us")
  _ = follower.look_at("eu/us")
  expect Log.lines.count(line => line.contains(`link="eu/us"`)) == 2
}

test "the summary counts logs, points, malformed and unfinished lines, and failures" {
  write("locked.csv", "5,1,1\n")
  file_details.chmod("logs/locked.csv", 0)
  follower = following("1,0,1\nbad\n2,0,1\nworse\n3,0")
  expect follower.ledger.summary()
    == Summary { logs: 2, points: 3, malformed_lines: 2, unfinished_lines: 1, unreadable: 1 }
}

test "a file with two names is one log, and a copy is another" {
  write("eu/a.csv", "1,0,1\nbad\n2,0")
  file_details.make_hard_link("logs/eu/a.csv", "logs/latest.csv")
  io.copy_file("logs/eu/a.csv", "logs/copy.csv")
  var follower = Follower.new()
  _ = follower.look_at("")
  expect follower.ledger.summary()
    == Summary { logs: 2, points: 2, malformed_lines: 2, unfinished_lines: 2 }
}

fn following_with_link(text: Str) -> Follower {
  var follower = following(text)
  file_details.make_hard_link("logs/eu/a.csv", "logs/latest.csv")
  expect follower.look_at("latest.csv") == 0
  follower
}

test "a change through a name that then goes isn't missed" {
  var follower = following_with_link("1,0,1\n2,0,1\n")
  top = io.Folder.open_to_edit("logs")
  name = each("eu/a.csv", "latest.csv")
  top.open_to_write(name).resize(6)
  if each(true, false) { top.remove(name) } else { top.save(name, "") }
  _ = follower.look_at(name)
  expect follower.scores == [1.0, 9.0]
}

test "a log that can't be read is one failure, and comes back through either name" {
  var follower = following_with_link("1,0,1\n")
  file_details.chmod("logs/latest.csv", 0)
  _ = follower.look_at(each("", "eu/a.csv", "latest.csv"))
  expect follower.scores == [9.0] and follower.ledger.summary().unreadable == 1

  file_details.chmod("logs/latest.csv", 0o644)
  _ = follower.look_at(each("eu/a.csv", "latest.csv"))
  expect follower.scores == [1.0, 9.0] and follower.ledger.unreadable_paths().is_empty()
}

test "a log's points stay if the folder of one of its names can't be read" {
  var follower = following_with_link("1,0,1\n")
  file_details.chmod("logs/eu", 0)
  expect follower.look_at(each("", "eu")) == 0 and follower.scores == [1.0, 9.0]
}

test "a longer copy that takes a log's place counts as an append" {
  var follower = following("1,0,1\n")
  io.save("logs/eu/a.csv", "1,0,1\n2,0,1\n")
  expect follower.look_at("eu/a.csv") == 1 and Log.lines.is_empty()
}

// A real disk gives a removed file's inode to the next new one. A rename and a rewrite look alike.
test "a new file that gets an old one's inode isn't taken for a link to it" {
  var follower = following("1,0,1\n")
  io.rename("logs/eu/a.csv", "logs/europe.csv")
  io.open_to_write("logs/europe.csv").write_at(0, "8,1,1\n")
  io.save("logs/eu/a.csv", "2,0,1\n")
  _ = follower.look_at_all(each(["europe.csv", "eu"], ["eu", "europe.csv"]))
  expect follower.scores == [2.0, 8.0]
  expect Log.lines.sorted() == [
    `info: withdrew file file="eu/a.csv" reason=replaced points=1`,
    `info: withdrew file file="europe.csv" reason=replaced points=1`,
  ]
}

// The read may have met the other version, in a way that the checksum happens to meet too.
test "a log that was rewritten and put back since a pass is disturbed, and one that grew isn't" {
  var follower = following("1,0,1\n")
  pass = follower.ledger.take_pass()
  _ = tasks.sleep(1s)
  log = io.open_to_write("logs/eu/a.csv")
  is_append = each(true, false)
  if is_append {
    log.add("2,0,1\n")
  } else {
    for text in ["1,1,1\n", "1,0,1\n"] { log.write_at(0, text) }
  }

  review = follower.ledger.review(pass, [""], [])
  expect review.changed.has("eu/a.csv") and review.disturbed.has("eu/a.csv") != is_append
}

test "a folder that's closed after a pass is read again as one path" {
  var follower = following("1,0,1\n")
  pass = follower.ledger.take_pass()
  (folder, path): (Path, Text) = each(("logs/eu", "eu"), ("logs", ""))
  file_details.chmod(folder, 0)
  paths = follower.ledger.review(pass, [""], []).paths_to_read()
  expect paths.keys().filter(other => listing.is_within(other, path)) == [path]
}

test "whichever call to the disk fails, no stale point stays, and a retry recovers" {
  var follower = if each(false, true) {
    following_with_link("1,0,1\n")
  } else {
    following("1,0,1\n")
  }

  io.open_to_write("logs/eu/a.csv").write_at(0, "2,0,1\n3,0,1\n")
  Fs.failing_calls = [each(0..40)]
  _ = follower.look_at("")
  expect not follower.scores.has(1.0)

  Fs.failing_calls = []
  for path in follower.ledger.unreadable_paths() { _ = follower.look_at(path) }
  expect follower.scores == [2.0, 3.0, 9.0]
}

test "malformed lines are logged once each, up to a limit" {
  var follower = following("1,0,1\n{"1,2,1\n".repeat(25)}2,0,1\n")
  _ = follower.look_at("")
  expect follower.scores == [1.0, 2.0, 9.0] and Log.lines.size == 21
  expect Log.lines[0]
    == `warn: malformed line file="eu/a.csv" line=2 problem=the outcome isn't a number from 0 to 1`
  expect Log.lines[20] == `warn: more malformed lines file="eu/a.csv" count=5`
}

test "malformed lines that come one at a time are counted less and less often" {
  var follower = following("")
  for count in 1..=30 {
    write("eu/a.csv", "bad\n".repeat(count))
    _ = follower.look_at("eu/a.csv")
  }

  expect Log.lines[20..]
    == List.filled_by(4, at => "warn: more malformed lines file=\"eu/a.csv\" count={1 << at}")

  // A file that's replaced starts again.
  write("eu/a.csv", "worse\n")
  _ = follower.look_at("eu/a.csv")
  expect Log.lines.size == 26 and Log.lines[25].contains("line=1 ")
}

// A retry that compared every failure with every path would run out of the test's time.
test "retrying years of unreadable logs takes time in proportion to them" {
  paths: List<Text> = List.filled_by(100_000, at => "archive/region{at % 20}/{at / 20}.csv")
  failures = Map.of(paths, path => (copy path, FsError.denied))
  var ledger = Ledger { tree: Tree { top: "logs", suffixes: [".csv"] }, unreadable: failures }
  ledger.record_failures(paths, failures)
  expect ledger.unreadable.size == paths.size and Log.lines.is_empty()
}

table Place | path: Text   | is_log: Bool {
  monday    | "eu/1.csv"   | true
  tuesday   | "eu/2.csv"   | true
  latest    | "latest.csv" | true
  today     | "today.csv"  | true
  rotated   | "1.csv.old"  | false
}

type Edit =
  | append(Place)
  | cut(Place)
  | replace(Place)
  | link(Place, to: Place)
  | rename(Place, to: Place)
  | remove(Place)
  | remove_folder

type Step = change(Edit) | deliver_one_event | deliver_events

// Changes the tree, and keeps its own account of what's in it. Every point has a different score.
type Writer {
  files: List<List<F64>> = [],
  file_at: Map<Place, Size> = Map(),
  last_score: F64 = 0.0,
  events: List<Text> = [],
  // The names that may not have been seen yet, and whether each has been written through.
  unseen: Map<Place, Bool> = Map(),
}

fn Writer.apply(edit self, change: Edit) {
  top = io.Folder.open_to_edit("logs")
  top.make_folders("eu")
  match change {
    :append(place) => {
      if not @file_at.has(place) { return @apply(:replace(place)) }
      @last_score += 1.0
      top.append_lines(place.path, "{@last_score},1,1\n")
      @files[@file_at[place]].push(@last_score)
      @note_write(place)
    }
    :cut(place) => {
      edit scores = @files[@file_at.get(place) else return]
      _ = scores.pop()
      top.open_to_write(place.path).resize(scores.sum(score => "{score},1,1\n".size))
      @note_write(place)
    }
    :replace(place) => {
      @last_score += 1.0
      top.save(place.path, "{@last_score},1,1\n")
      @files.push([@last_score])
      @note_name(place, @files.size - 1)
    }
    :link(place, to) => {
      file = @file_at.get(place) else return
      if @file_at.get(to) == file { return }
      top.remove(to.path)
      file_details.make_hard_link_in(top, place.path, to.path)
      @note_name(to, file)
    }
    :rename(place, to) => {
      file = @file_at.get(place) else return
      if @file_at.get(to) == file { return }
      top.rename(place.path, to.path)
      @note_name(place, none)
      @note_name(to, file)
    }
    :remove(place) => {
      top.remove(place.path)
      @note_name(place, none)
    }
    :remove_folder => {
      top.remove_tree("eu")
      for place in [Place.monday, Place.tuesday] { @rebind(place, none) }
      @events.push("eu")
    }
  }
}

// A change through a name that isn't a log's may wait for a rescan, which looks at "".
fn Writer.note_write(edit self, place: Place) {
  @events.push(if place.is_log { place.path } else { "" })
  if @unseen.has(place) { @unseen[place] = true }
}

fn Writer.note_name(edit self, place: Place, file: Size?) {
  @rebind(place, file)
  @events.push(place.path)
}

// So may a change through a name that's gone before it was seen.
fn Writer.rebind(edit self, place: Place, file: Size?) {
  if @unseen.get(place) == true { @events.push("") }
  @unseen[place] = false
  if file is some(index) { @file_at[place] = index } else { _ = @file_at.swap_remove(place) }
}

fn Writer.logs(self) -> List<List<F64>> {
  named = Set.of(@file_at.filter_map((place, file) => if place.is_log { file } else { none }))
  named.map(file => @files[file])
}

fn deliver_events(edit writer: Writer, edit follower: Follower) {
  _ = follower.look_at_all(replace(edit writer.events, []))
  writer.unseen.clear()
  expect follower.scores == writer.logs().flat_map(scores => scores).sorted_by(score => score)
  expect follower.ledger.summary()
    == Summary { logs: writer.logs().size, points: follower.scores.size }
}

test "however files are named and changed, each point on disk counts once" (steps: List<Step>) {
  io.make_folders("logs")
  var writer = Writer {}, follower = Follower.new()
  if each(false, true) {
    for change in [Edit.append(:monday), :link(:monday, :latest), :append(:tuesday)] {
      writer.apply(change)
    }

    deliver_events(edit writer, edit follower)
  }

  for step in steps {
    match step {
      :change(change) => writer.apply(change)
      :deliver_one_event => if not writer.events.is_empty() {
        _ = follower.look_at(writer.events.remove(0))
      }
      :deliver_events => deliver_events(edit writer, edit follower)
    }
  }

  deliver_events(edit writer, edit follower)
}
