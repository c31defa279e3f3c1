// Which files in the tree are logs. Paths are relative to its top, which is "".
pub module

import file_details
import io
import system { FsError }
import ./links { LinkWarning }
import ./stamps { Stamp, Stamps }

// A log is a regular file whose name ends with one of `suffixes`. Symbolic links aren't followed.
pub data Tree { top: Path, suffixes: List<Text>, pinned: FileId? = none }

// What a file or a folder is, whatever its name. Once it's removed, a new one may get the same id.
pub data FileId { device: Int, inode: Int }

internal fn FileId.of(stat: io.Stat) -> FileId { FileId { device: stat.device, inode: stat.inode } }

internal data Found {
  logs: Map<Text, FileId> = Map(),
  links: Map<Text, LinkWarning> = Map(),
  failures: Map<Text, FsError> = Map(),
  stamps: Stamps = Stamps {},
}

// Hidden files and folders are left out, since that's where tools keep their unfinished copies. So
// is the lost+found of a disk that's mounted at the top.
pub fn is_ignored(path: Str) -> Bool {
  path.starts_with(".") or path.contains("/.") or is_within(path, "lost+found")
}

// Whether `name` is `path` or lies below it.
pub spec fn lies_within(name: Str, path: Str) -> Bool {
  path.size == 0 or name == path or (path.bytes + ['/']).is_prefix_of(name.bytes)
}

internal spec fn is_among(name: Str, paths: [Text]) -> Bool {
  any path in paths { lies_within(name, path) }
}

internal fn is_within(name: Str, path: Str) -> Bool {
  claim result == lies_within(name, path)

  rest = name.strip_prefix(path) else return false
  path.is_empty() or rest.is_empty() or rest.starts_with("/")
}

// Whether `name` lies within any path that `is_listed`. It asks only about `name` and the folders
// above it, so it takes no longer if a whole tree is listed.
pub fn is_within_any(name: Str, is_listed: fn(Str) -> Bool) -> Bool {
  var path = name
  while not is_listed(path) {
    (folder, some(_)) = path.cut_last('/') else return is_listed("")
    path = folder
  }

  true
}

// Whether a failure shows that there's no log at a path, as opposed to one that can't be read.
internal fn means_gone(reason: FsError) -> Bool {
  reason is :missing | :not_folder | :is_folder | :not_file | :link
}

// Whether a save to `output` would now land in the tree. A save follows a link even to a file that
// isn't there yet, which `io.is_within` doesn't.
pub fn Tree.contains(self, output: Path) -> Bool {
  target = file_details.resolve_link(output)
  io.is_within(target, @top) catch e {
    // A tree that can't be reached has no logs, and the curve has to be able to say so.
    _ = io.Folder.open_to_read(@top) catch _ { return false }
    fail e
  }
}

// The top's path can come to lead elsewhere with no event, as when a link is repointed or a folder
// above it is moved. Until the next pin, only the folder that it leads to now can be read, so the
// logs of two trees are never mixed.
internal fn Tree.pin(edit self) { @pinned = @current_folder() }

pub fn Tree.has_moved(self) -> Bool { @current_folder() != @pinned }

// Returns none if the top can't be opened. It's for a listing to say why.
fn Tree.current_folder(self) -> FileId? {
  id_of(io.Folder.open_to_read(@top)) catch _ { none }
}

fn id_of(folder: io.Folder) -> FileId? { FileId.of(try folder.stat()) }

// The top is never kept open, since that would hide its removal from a watch.
fn Tree.open_top(self) -> io.Folder {
  top = io.Folder.open_to_read(@top)
  if @pinned is not none and id_of(top) != @pinned { fail io.error(@top, :changed) }
  top
}

// It's true if there's no telling.
pub fn Tree.may_be_folder(self, path: Str) -> Bool {
  (@open_top().stat(path)?.kind is some(:folder)) catch _ { true }
}

internal fn Tree.open(self, name: Str) -> io.File {
  // A top that's gone may come back, so it doesn't show that this log was removed.
  top = @open_top() catch e {
    fail if means_gone(e.reason) { io.error(@top, :changed) } else { e }
  }

  top.open(name)
}

// Lists the logs at or below `paths`, the links there that may lead out, and what couldn't be
// listed.
internal fn Tree.find_logs(self, paths: [Text]) -> Found {
  claim every name, _ in result.logs { is_among(name, paths) }

  var found = Found { stamps: Stamps { time: Clock.now() } }
  top = @open_top() catch e {
    found.failures[""] = e.reason
    return found
  }

  for path in paths {
    if is_ignored(path) { continue }
    @find_below(top, path, edit found) catch e {
      if not means_gone(e.reason) { found.failures[path] = e.reason }
    }
  }

  found
}

fn Tree.find_below(self, top: io.Folder, path: Str, edit found: Found) {
  claim every name, _ in found.logs { (old found.logs).has(name) or lies_within(name, path) }

  stat = top.stat(path) else return
  @examine(top, path, stat, edit found)
  if stat.kind is not :folder { return }

  entries = top.walk(
    path,
    enter: below => not is_ignored(joined(path, below)),
    on_failure: (below, e) => {
      if not means_gone(e.reason) { found.failures[joined(path, below)] = e.reason }
    },
  )

  for entry in entries {
    @examine(top, joined(path, entry.name), entry.stat, edit found)
  }
}

fn Tree.examine(self, top: io.Folder, name: Str, stat: io.Stat, edit found: Found) {
  if is_ignored(name) { return }
  if stat.kind is :folder { found.stamps.folders[name] = stat }
  if stat.kind is :file and @has_log_name(name) {
    found.logs[name] = FileId.of(stat)

    // If it has gone or can't be reached, it's for opening it to say so.
    details = file_details.metadata_in(top, name) catch _ { none }
    found.stamps.logs[name] = Stamp { stat, changed: details?.changed else stat.modified }
  }

  if stat.kind is :link and links.warning_for(@top, top, name) is some(warning) {
    found.links[name] = warning
  }
}

pub fn Tree.has_log_name(self, name: Str) -> Bool {
  @suffixes.any(suffix => name.ends_with(suffix))
}

fn joined(folder: Str, below: Str) -> Text {
  claim lies_within(result, folder)

  if folder.is_empty() or below.is_empty() { "{folder}{below}" } else { "{folder}/{below}" }
}
