// Which files in the tree are logs. Paths are relative to its top, which is "".
pub module

import file_details
import io
import system { FsError }

// A log is a regular file whose name ends with one of `suffixes`. Links aren't followed.
pub data Tree { top: Path, suffixes: List<Text> }

internal data Found { logs: Set<Text> = Set(), failures: Map<Text, FsError> = Map() }

// Hidden files and folders are left out, since that's where tools keep their unfinished copies.
pub fn is_hidden(path: Str) -> Bool { path.starts_with(".") or path.contains("/.") }

// Whether `name` is `path` or lies below it.
pub spec fn lies_within(name: Str, path: Str) -> Bool {
  path.size == 0 or name == path or (path.bytes + ['/']).is_prefix_of(name.bytes)
}

internal fn is_within(name: Str, path: Str) -> Bool {
  claim result == lies_within(name, path)

  rest = name.strip_prefix(path) else return false
  path.is_empty() or rest.is_empty() or rest.starts_with("/")
}

// Whether a failure shows that there's no log at a path, as opposed to one that can't be read.
internal fn means_gone(reason: FsError) -> Bool {
  reason is :missing | :not_folder | :is_folder | :not_file | :link
}

fn Tree.is_log(self, path: Str, stat: io.Stat) -> Bool {
  stat.kind is :file and not is_hidden(path) and @suffixes.any(suffix => path.ends_with(suffix))
}

// Whether a save to `output` would now land in the tree. A save follows a link even to a file that
// isn't there yet, which `io.is_within` doesn't.
pub fn Tree.contains(self, output: Path) -> Bool {
  target = file_details.resolve_link(output)
  io.is_within(target, @top) catch e {
    // A tree that can't be reached has no logs, and the curve has to be able to say so.
    _ = io.Folder.open_to_read(@top) catch _ { return false }
    fail e
  }
}

// The top is never kept open, since that would hide its removal from a watch.
internal fn Tree.open(self, name: Str) -> io.File { io.Folder.open_to_read(@top).open(name) }

// Lists the logs at or below `paths`, and what couldn't be listed.
internal fn Tree.find_logs(self, paths: [Text]) -> Found {
  var found = Found {}
  top = io.Folder.open_to_read(@top) catch e {
    found.failures[""] = e.reason
    return found
  }

  for path in paths {
    if is_hidden(path) { continue }
    @find_below(top, path, edit found) catch e {
      if not means_gone(e.reason) { found.failures[path] = e.reason }
    }
  }

  found
}

fn Tree.find_below(self, top: io.Folder, path: Str, edit found: Found) {
  stat = top.stat(path) else return
  if @is_log(path, stat) { found.logs.add(path) }
  if stat.kind is not :folder { return }

  entries = top.walk(path, enter: below => not is_hidden(below), on_failure: (below, e) => {
    if not means_gone(e.reason) { found.failures[joined(path, below)] = e.reason }
  })

  for entry in entries {
    name = joined(path, entry.name)
    if @is_log(name, entry.stat) { found.logs.add(name) }
  }
}

fn joined(folder: Str, below: Str) -> Text {
  if folder.is_empty() or below.is_empty() { "{folder}{below}" } else { "{folder}/{below}" }
}
