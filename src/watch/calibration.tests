// These tests compare the saved file with a slow model, which goes by the ticket's words and by a
// writer's own account of the tree. It shares no code with what places or fits the points.
import file_details
import system { Disks, FakeDisk, FakeLog }
import unix { FakeWatch }
import /src/fit/model { Halves, Sample, SmallScore }
import /src/fit/places { Places }
import /src/fit/points { Score, value_of }

with Fs, Disk, Disks, FileInfo, FileControl = FakeDisk.new(),
  Watch = FakeWatch.new(),
  Log = FakeLog.new()

table Region | folder: Text {
  top        | ""
  eu         | "eu"
  us         | "us"
}

table Day   | text: Text   | number: Int? {
  undated   | "latest"     | none
  first     | "2026-12-29" | 1
  third     | "2026-12-31" | 3
  fourth    | "2027-01-01" | 4
  far_ahead | "2037-01-05" | 3661
}

data Name { region: Region, day: Day }

fn Name.path(self) -> Text { "{@region.folder}/{@day.text}.csv".trim_prefix("/") }

type Edit =
  | append(Name, List<Sample>)
  | empty(Name)
  | replace(Name, List<Sample>)
  | replace_with_longer(Name, Sample)
  | link(Name, to: Name)
  | rename(Name, to: Name)
  | remove(Name)
  | move_folder(is_from_eu: Bool)

type Writer {
  score_places: Places?,
  files: List<List<Sample>> = [],
  file_at: Map<Name, Size> = Map(),
}

// If scores will be rounded, each is logged up to 0.4 of the last place away from its sample's.
fn Writer.logged_score(self, sample: Sample) -> F64 {
  count = @score_places else return F64(sample.score)
  tenths = 3 * sample.halves + sample.weight - 5
  F64.from_decimal(sample.score * 10.pow(count + 1) + tenths, -count - 1)
}

fn Writer.as_lines(self, samples: [Sample]) -> Text {
  samples.map(it => "{@logged_score(it)},{F64(it.halves) / 2.0},{it.weight}\n").join("")
}

// Returns the paths that have an event.
fn Writer.apply(edit self, change: Edit) -> List<Text> {
  top = io.Folder.open_or_create("logs")
  for folder in ["eu", "us"] { top.make_folders(folder) }
  match change {
    :append(name, samples) => {
      file = @file_at.get(name) else return @apply(:replace(name, samples))
      top.open_to_write(name.path()).add(@as_lines(samples))
      @files[file].extend(samples)
      [name.path()]
    }
    :empty(name) => {
      @files[@file_at.get(name) else return []].clear()
      top.open_to_write(name.path()).resize(0)
      [name.path()]
    }
    :replace(name, samples) => {
      top.save(name.path(), @as_lines(samples))
      @files.push(samples)
      @file_at[name] = @files.size - 1
      [name.path()]
    }
    :replace_with_longer(name, sample) => {
      file = @file_at.get(name) else return []
      @apply(:replace(name, @files[file] + [sample]))
    }
    :link(name, to) => {
      file = @file_at.get(name) else return []
      if name == to { return [] }
      top.remove(to.path())
      file_details.make_hard_link_in(top, name.path(), to.path())
      @file_at[to] = file
      [to.path()]
    }
    :rename(name, to) => {
      file = @file_at.get(name) else return []
      if @file_at.get(to) == file { return [] }
      top.rename(name.path(), to.path())
      _ = @file_at.swap_remove(name)
      @file_at[to] = file
      [name.path(), to.path()]
    }
    :remove(name) => {
      top.remove(name.path())
      _ = @file_at.swap_remove(name)
      [name.path()]
    }
    :move_folder(is_from_eu) => {
      (from, to) = if is_from_eu { (Region.eu, Region.us) } else { (Region.us, Region.eu) }
      top.remove_tree(to.folder)
      top.rename(from.folder, to.folder)
      @file_at.retain((name, _) => name.region != to)
      @file_at = Map.of_pairs(@file_at.map((name, file) => {
        (if name.region == from { Name { region: to, day: name.day } } else { name }, file)
      }))

      ["eu", "us"]
    }
  }
}

fn Writer.last_day(self) -> Day {
  days = @file_at.filter_map((name, file) => if @files[file].is_empty() { none } else { name.day })
  days.max_by(day => Int(day)) else :undated
}

// A sample's score is the whole number that its logged score rounds to.
fn as_shown(score: Score, score_places: Places?) -> Text {
  value_of(score).to_fixed(score_places else 0)
}

// The totals are so small that a float rounds each rate as exact arithmetic does.
fn Writer.rows(self, region: Region, days: Int?) -> List<Text> {
  last_day = @last_day()
  window = match days {
    some(count) => "{count},{last_day.text}"
    none => ","
  }

  members = Set.of(@file_at.filter_map((name, file) => {
    if region is not :top and name.region != region { return none }
    count = days else return file
    (day, last) = (try name.day.number, try last_day.number)
    if last - count < day <= last { file } else { none }
  }))

  model.fit(members.keys().flat_map(file => @files[file])).map(block => {
    rate = F64(block.tally.hits) / F64(block.tally.weight) / 1e9
    (low, high) = (as_shown(block.low, @score_places), as_shown(block.high, @score_places))
    "{region.folder},{window},{low},{high},{rate.to_fixed(9)},"
      + "{block.tally.weight / 1_000_000_000},{block.tally.points}"
  })
}

fn Writer.all_rows(self, plan: Plan) -> List<Text> {
  var rows = List<Text>()
  for region in Region.all {
    if region is not :top and not plan.by_region { continue }
    rows.append(@rows(region, none))
    for days in plan.windows.keys().sorted() { rows.append(@rows(region, days)) }
  }

  rows
}

fn saved_rows(edit calibration: Calibration, paths: [Text]) -> List<Text> {
  var no_events = Events.unwatched()
  calibration.refresh(paths, edit no_events)
  calibration.publish()
  io.read_text(calibration.output).lines()[1..].map(line => copy line)
}

fn every_kind_of_plan() -> [Plan; 3] {
  [
    Plan { by_region: true, windows: Set.of([3660, 1, 3, 2]) },
    Plan { by_region: true },
    Plan { windows: Set.of([4]) },
  ]
}

// A burst of changes is handled as one. Three could write through a name that comes and goes
// unseen, which may wait for a rescan, so a burst has at most two.
test "after any changes, each curve is the textbook fit of the files that belong to it" (
  bursts: List<(Edit, Edit?)>,
  score_places: Places?,
) {
  io.make_folders("logs")
  plan = Plan { ..every_kind_of_plan()[each(0..3)], score_places }
  tree = Tree { top: "logs", suffixes: [".csv"] }
  var writer = Writer { score_places }
  var calibration = Calibration.new(tree, "curve", plan, 5s)
  var plain = Calibration.new(tree, "plain", Plan { score_places }, 5s)
  for (first, second) in bursts {
    var paths = writer.apply(first)
    if second is some(change) { paths.append(writer.apply(change)) }
    rows = saved_rows(edit calibration, paths)
    expect rows == writer.all_rows(plan)
    expect rows.filter_map(row => copy try row.strip_prefix(",,,")) == saved_rows(edit plain, paths)

    dated =
      writer.file_at.filter_map((name, file) => if name.day is :undated { none } else { file })
    expect calibration.ledger.undated_count()
      == Set.of(writer.file_at.values()).difference(Set.of(dated)).size
  }
}

fn number_in(row: Str, field: Int) -> F64 {
  row.split(',').get(field)?.to_float() else panic("a row's fields are numbers")
}

// The scores are close together, at any size, so that many are written alike.
test "in a curve as it's written, every point's score falls in exactly one row" (
  lines: List<(SmallScore, Halves)>,
  start: Int,
  dropped_digits: Halves,
  count: Places,
) {
  scores = lines.map(((step, _)) => {
    F64.from_decimal(start / 100 + 3 * step, -count - dropped_digits)
  })

  var log = ""
  for at, line in lines { log.add("{scores[at]},{F64(line.1) / 2.0},1\n") }
  io.Folder.open_or_create("logs").save("a.csv", log)
  var calibration = Calibration.new(
    Tree { top: "logs", suffixes: [".csv"] },
    "curve",
    Plan { score_places: count },
    5s,
  )
  rows = saved_rows(edit calibration, [""])

  var counts = List.filled(rows.size, 0)
  for score in scores {
    written = number_in(places.with_places(score, count), 0)
    matches = rows.filter(row => number_in(row, 0) <= written <= number_in(row, 1))
    expect matches.size == 1
    counts[rows.find(matches[0]) else never] += 1
  }

  expect counts.map(it => F64(it)) == rows.map(row => number_in(row, 4))
}
