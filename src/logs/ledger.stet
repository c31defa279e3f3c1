// Remembers what each log has contributed, and reconciles that with what's on disk.
pub module

import io
import logging
import sorted { SortedMap }
import system { FsError }
import xxh
import /src/fit/feed { Feed }
import /src/fit/tallies { Measure, point_total }
import ./contents { Contents }
import ./listing { Tree }

const chunk_bytes = 1 << 16

// One read of a file names this many malformed lines, and then only counts them.
const max_lines_named = 20

// Paths are relative to the top of the tree, which is "".
pub type Ledger {
  tree: Tree,
  logs: SortedMap<Text, Contents> = SortedMap.new(),
  unreadable: Map<Text, FsError> = Map(),
}
  claim @logs.is_valid()

pub data Summary { logs: Int, points: Int, unfinished_lines: Int, unreadable: Int }

type Withdrawal = removed | truncated | replaced | unreadable

// A total over all the points that are remembered.
pub spec fn Ledger.total(self, measure: Measure) -> Int {
  @logs.entries().sum(entry => point_total(entry.value.points, measure))
}

// Whether the fit was fed just what the ledger came to remember, less just what it forgot.
pub spec fn is_in_step(was: Ledger, now: Ledger, feed_was: Feed, feed_now: Feed) -> Bool {
  every measure: Measure {
    feed_now.total(measure) - feed_was.total(measure) == now.total(measure) - was.total(measure)
  }
}

pub fn Ledger.new(take tree: Tree) -> Ledger {
  claim every measure: Measure { result.total(measure) == 0 }

  Ledger { tree }
}

// Returns the logs and folders that couldn't be read when they were last tried.
pub fn Ledger.unreadable_paths(self) -> List<Text> { @unreadable.keys() }

pub fn Ledger.summary(self) -> Summary {
  var summary = Summary { logs: 0, points: 0, unfinished_lines: 0, unreadable: @unreadable.size }
  for (_, log) in @logs.pairs() {
    summary.logs += 1
    summary.points += log.points.size
    if log.has_unfinished_line() { summary.unfinished_lines += 1 }
  }

  summary
}

// Looks again at everything at or below `paths`, and feeds the fit each point that has come or
// gone. It goes only by what it finds, so it needn't know what happened there, or in what order.
pub fn Ledger.reconcile(edit self, paths: [Text], edit feed: Feed) {
  claim is_in_step(old self, self, old feed, feed)

  var found = @tree.find_logs(paths)
  for name in @logs_within(paths) {
    if found.logs.has(name) { continue }
    is_hidden_by_failure = found.failures.any((path, _) => listing.is_within(name, path))
    @withdraw(name, if is_hidden_by_failure { :unreadable } else { :removed }, edit feed)
  }

  for name in found.logs {
    @follow(name, edit feed) catch e {
      is_gone = listing.means_gone(e.reason)
      @withdraw(name, if is_gone { :removed } else { :unreadable }, edit feed)
      if not is_gone { found.failures[name] = e.reason }
    }
  }

  @record_failures(paths, found.failures)
}

fn Ledger.logs_within(self, paths: [Text]) -> Set<Text> {
  var names = Set<Text>()
  for path in paths {
    for (name, _) in sorted.with_prefix(@logs.iter(), path).pairs() {
      if listing.is_within(name, path) { names.add(name) }
    }
  }

  names
}

// A failure is logged once, however often it's retried.
fn Ledger.record_failures(edit self, paths: [Text], failures: Map<Text, FsError>) {
  for path, reason in failures {
    if @unreadable.get(path) != reason {
      logging.error("can't read", [("path", "{path}"), ("reason", "{reason}")])
    }
  }

  @unreadable.retain((name, _) => not paths.any(path => listing.is_within(name, path)))
  for path, reason in failures { @unreadable[path] = reason }
}

fn Ledger.follow(edit self, name: Str, edit feed: Feed) {
  claim is_in_step(old self, self, old feed, feed)

  file = @tree.open(name)
  if @logs.get(name) is some(known) and rewrite_of(file, known) is some(reason) {
    @withdraw(name, reason, edit feed)
  }

  var log = @logs.remove(name) else Contents.new()
  read_rest(file, name, edit log, edit feed) catch e {
    @remember(name, log)  // The fit has been given what was read before the failure.
    fail e
  }

  @remember(name, log)
}

fn Ledger.remember(edit self, name: Str, take log: Contents) {
  proved require not @logs.has(name)
  claim every measure: Measure {
    @total(measure) == (old self).total(measure) + point_total((old log).points, measure)
  }

  _ = @logs.put(name, log)
}

// Returns none if the file still begins with all that was read from it. Nothing short of reading it
// shows that: a file that's rewritten in place keeps its inode, and may keep its time or have
// grown.
fn rewrite_of(file: io.File, known: Contents) -> Withdrawal? {
  if file.size() < known.size { return :truncated }
  var hash = xxh.Xxh64.new()
  each_chunk(file, 0, known.size, chunk => hash.add(chunk))
  if hash.digest() == known.checksum() { none } else { :replaced }
}

fn read_rest(file: io.File, name: Str, edit log: Contents, edit feed: Feed) {
  claim every measure: Measure {
    feed.total(measure) - (old feed).total(measure)
      == point_total(log.points, measure) - point_total((old log).points, measure)
  }

  var malformed_count = 0
  each_chunk(file, log.size, file.size(), chunk => {
    invariant every measure: Measure {
      feed.total(measure) - (old feed).total(measure)
        == point_total(log.points, measure) - point_total((old log).points, measure)
    }

    first_new = log.points.size
    log.add(chunk, line => {
      malformed_count += 1
      if malformed_count <= max_lines_named {
        logging.warn("malformed line", [
          ("file", "{name}"),
          ("line", "{line.line_number}"),
          ("problem", line.problem.message),
        ])
      }
    })

    feed.add(log.points[first_new..])
  })

  if malformed_count > max_lines_named {
    unnamed = malformed_count - max_lines_named
    logging.warn("more malformed lines", [("file", "{name}"), ("count", "{unnamed}")])
  }
}

// Stops early if the file is truncated meanwhile. That change has an event of its own, and the
// checksum then covers just the bytes that were really read.
fn each_chunk(file: io.File, from: Size, to: Size, handle: fn([u8])) {
  var buffer = List.filled(chunk_bytes, u8(0)), at: Int = from
  while at < to {
    count = file.read_at(at, edit buffer[..min(chunk_bytes, to - at)])
    if count == 0 { return }
    handle(buffer[..count])
    at += count
  }
}

fn Ledger.withdraw(edit self, name: Str, reason: Withdrawal, edit feed: Feed) {
  claim is_in_step(old self, self, old feed, feed)
  claim not @logs.has(name)
  claim if (old @logs).get(name) is some(log) {
    every measure: Measure {
      feed.total(measure) == (old feed).total(measure) - point_total(log.points, measure)
    }
  }

  log = @logs.remove(name) else return
  feed.withdraw(log.points)
  logging.info("withdrew file", [
    ("file", "{name}"),
    ("reason", "{reason}"),
    ("points", "{log.points.size}"),
  ])
}
