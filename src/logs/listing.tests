import file_details
import system { FakeDisk }

fn disk_with(paths: [Str]) -> FakeDisk {
  var disk = FakeDisk.new()
  for path in paths { disk.files["logs/{path}"] = [] }
  disk
}

with Fs, Disk, FileInfo, FileControl = disk_with([
  "top.csv",
  "eu/1.csv",
  "eu/1.csv.1",
  "eu/.2.csv",
  "eu/old.csv/3.log",
  "europe/4.csv",
  ".staging/5.csv",
])

fn find(paths: [Text]) -> Found {
  found = Tree { top: "logs", suffixes: [".csv", ".log"] }.find_logs(paths)
  expect found.stamps.logs.keys() == found.logs.keys()
  Found { ..found, stamps: Stamps {} }
}

fn Found.names(self) -> Set<Text> { Set.of(@logs.keys()) }

test "rotated files, hidden ones and links aren't logs" {
  file_details.make_symlink("top.csv", "logs/latest.csv")
  file_details.make_symlink("eu", "logs/linked")
  expect find([""]).names() == Set.of(["top.csv", "eu/1.csv", "eu/old.csv/3.log", "europe/4.csv"])
  expect find(["latest.csv", "linked", "linked/1.csv", "eu/1.csv.1", ".staging/5.csv"]) == Found {}
}

test "a link is reported if it leads out, whatever its name and whether or not its target exists" {
  for path in ["disk/us/1.csv", "disk/shut/jp/1.csv", "logs2/1.csv"] { Fs.files[path] = [] }
  file_details.chmod("disk/shut", 0)
  file_details.chmod("logs/europe", 0)
  file_details.make_symlink("../disk/us", "logs/.away")
  file_details.make_symlink("old.csv", "logs/eu/.deep")
  out: LinkWarning? = :leads_out
  (name, target, warning): (Text, Path, LinkWarning?) = each(
    ("us", "../disk/us", out),
    ("us.csv", "/here/disk/us", out),
    ("eu/us.log", "../../disk/us/1.csv", out),
    ("eu/lost+found", "../../disk/us", out),
    ("up", "..", out),
    ("beside", "../logs2", out),
    ("jp", "../disk/shut/jp", out),
    ("readme", "../disk/us/1.csv", out),
    ("broken.csv", "../disk/gone", out),
    ("broken.csv", "../disk/us/1.csv/below", out),
    ("broken.csv", "gone/../../disk", out),
    ("chain", ".away/1.csv", out),
    ("chain", "top.csv/../.away", out),
    ("detour", "../disk/../logs/eu", :unknown),
    ("latest.csv", "/here/logs/europe/4.csv", :unknown),
    (".us", "../disk/us", none),
    (".staging/us", "../../disk/us", none),
    ("lost+found", "../disk/us", none),
    ("broken.csv", "eu/gone", none),
    ("broken.csv", "/here/logs/gone/below", none),
    ("chain", "eu/.deep/../..", none),
    ("loop.csv", "loop.csv", none),
    ("latest.csv", "eu/1.csv", none),
    ("latest.csv", "/here/logs/eu/1.csv", none),
    ("latest.csv", "europe/4.csv", none),
    ("around", "../logs/eu", none),
    ("top", ".", none),
  )
  file_details.make_symlink(target, Path.inside("logs", name) else panic("it's below the top"))
  found = find([each("", name)])
  expect found.links.get(name) == warning and found.links.all((link, _) => link == name)
  expect found.logs.all((log, _) => not is_within(log, name)) and not found.failures.has(name)
}

test "a link may come back in by the link that the tree's own path goes through" {
  file_details.make_symlink("logs", "current")
  (top, target, warning): (Path, Path, LinkWarning?) = each(
    ("/here/current", "/here/current/eu", none),
    ("/here/current", "../current/eu", none),
    ("/here/current", "/here/current/../disk", :leads_out),
    ("current", "/here/logs/eu", none),
    ("current", "/here/current/eu", :unknown),
    ("current", "/mnt/current/us", :unknown),
    ("logs", "/mnt/logs/us", :leads_out),
  )
  file_details.make_symlink(target, "logs/link")
  expect Tree { top, suffixes: [] }.find_logs([""]).links.get("link") == warning
}

test "a path may name a file, a folder or nothing" {
  found = find(["eu", "top.csv", "gone", "top.csv/below"])
  expect found.names() == Set.of(["top.csv", "eu/1.csv", "eu/old.csv/3.log"])
  expect found == Found { logs: found.logs }
}

test "a folder that can't be listed is reported, and the rest is found" {
  file_details.chmod("logs/eu", 0)
  found = find(each([""], ["eu", "europe", "top.csv"]))
  expect found.names() == Set.of(["top.csv", "europe/4.csv"])
  expect found.failures == Map.of_pairs([("eu", FsError.denied)])
}

test "a hidden folder that can't be listed isn't a failure" {
  file_details.chmod("logs/.staging", 0)
  expect find([""]).failures.is_empty()
}

test "only the top's lost+found is ignored, wherever a listing starts" {
  kept: List<Text> = ["eu/lost+found/6.csv", "lost+found.csv", "lost+found2/7.csv"]
  for path in kept + ["lost+found/8.csv"] { Fs.files["logs/{path}"] = [] }
  if each(true, false) { file_details.chmod("logs/lost+found", 0) }
  found =
    find(each([""], ["eu", "lost+found", "lost+found/8.csv", "lost+found.csv", "lost+found2"]))
  expect found.logs.keys().filter(name => name.contains("lost+found")).sorted() == kept
  expect found.failures.is_empty()
}

test "a missing tree is reported" {
  io.remove_tree("logs")
  expect find(["eu"]) == Found { failures: Map.of_pairs([("", FsError.missing)]) }
}

test "a log isn't taken for removed because the tree's path has left its pinned folder" {
  var tree = Tree { top: "logs", suffixes: [".csv"] }
  tree.pin()
  io.rename("logs", "aside")
  if each(true, false) { io.make_folders("logs") }
  expect tree.has_moved() and tree.find_logs([""]).failures.has("")
  expect tree.open("top.csv") fails io.Error { reason: :changed, .. }
}

expect is_within("eu/1.csv", "eu") and is_within("eu", "eu") and is_within("eu", "")
expect not is_within("europe/4.csv", "eu") and not is_within("eu", "eu/1.csv")

type Piece = a | b | slash

fn spelled(pieces: [Piece]) -> Text {
  pieces.map(piece => if piece is :slash { "/" } else { "{piece}" }).join("")
}

test "asking about the folders above a name agrees with asking about each path" (
  name: List<Piece>,
  others: List<List<Piece>>,
  prefix_size: u8,
) {
  text = spelled(name)
  paths = others.map(other => spelled(other)) + [text.first_bytes(prefix_size)]
  expect is_within_any(text, path => paths.has(path)) == paths.any(path => is_within(text, path))
}
