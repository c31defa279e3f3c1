// Remembers what each log has contributed, and reconciles that with what's on disk.
pub module

import io
import logging
import sorted { SortedMap }
import system { FsError }
import xxh
import /src/fit/feed { Feed }
import /src/fit/tallies { Measure, point_total }
import ./contents { Contents }
import ./listing { Tree }

part proofs/ledger

const chunk_bytes = 1 << 16

// This many of a file's malformed lines are named, and the rest only counted. A limit for each read
// wouldn't do: if the program's own log is in the tree, each warning is another malformed line.
const max_lines_named = 20

// Paths are relative to the top of the tree, which is "".
pub type Ledger {
  pub readonly tree: Tree,
  logs: SortedMap<Text, Contents> = SortedMap.new(),
  unreadable: Map<Text, FsError> = Map(),
}
  claim @logs.is_valid()

pub data Summary {
  logs: Int = 0,
  points: Int = 0,
  malformed_lines: Int = 0,
  unfinished_lines: Int = 0,
  unreadable: Int = 0,
}

type Withdrawal = removed | truncated | replaced | unreadable

// A total over all the points that are remembered.
pub spec fn Ledger.total(self, measure: Measure) -> Int {
  @logs.entries().sum(entry => point_total(entry.value.points, measure))
}

// Whether the fit was fed just what the ledger came to remember, less just what it forgot.
pub spec fn is_in_step(was: Ledger, now: Ledger, feed_was: Feed, feed_now: Feed) -> Bool {
  every measure: Measure {
    feed_now.total(measure) - feed_was.total(measure) == now.total(measure) - was.total(measure)
  }
}

// Whether `now` begins with bytes that have the size and the checksum of `was`.
spec fn seems_appended(was: [u8], now: [u8]) -> Bool {
  was.size <= now.size and xxh.xxh64_spec(now[..was.size], 0) == xxh.xxh64_spec(was, 0)
}

spec fn Ledger.is_fooled_by(self, name: Str, bytes: [u8]) -> Bool {
  @logs.get(name) is some(log)
    and seems_appended(log.bytes, bytes)
    and not log.bytes.is_prefix_of(bytes)
}

spec fn is_among(name: Str, paths: [Text]) -> Bool {
  any path in paths { listing.lies_within(name, path) }
}

spec fn was_followed(name: Str) -> Bool {
  any Ledger.follow(_, followed, _, _) returned _ { followed == name }
}

spec fn has_failed(name: Str) -> Bool {
  (any Tree.open(_, opened) failed _ { opened == name })
    or (any Ledger.follow(_, followed, _, _) failed _ { followed == name })
}

spec fn is_same_but_for(name: Str, was: Ledger, now: Ledger) -> Bool {
  every other: Text {
    other == name or identical(now.logs.get(other), was.logs.get(other))
  }
}

pub fn Ledger.new(take tree: Tree) -> Ledger {
  claim every measure: Measure { result.total(measure) == 0 }

  Ledger { tree }
}

pub fn Ledger.pin_tree(edit self) { @tree.pin() }

// Returns the logs and folders that couldn't be read when they were last tried.
pub fn Ledger.unreadable_paths(self) -> List<Text> { @unreadable.keys() }

pub fn Ledger.summary(self) -> Summary {
  var summary = Summary { unreadable: @unreadable.size }
  for (_, log) in @logs.pairs() {
    summary.logs += 1
    summary.points += log.points.size
    summary.malformed_lines += log.malformed_count
    if log.has_unfinished_line() { summary.unfinished_lines += 1 }
  }

  summary
}

// Looks again at everything at or below `paths`, and feeds the fit each point that has come or
// gone. It goes only by what it finds, so it needn't know what happened there, or in what order.
pub fn Ledger.reconcile(edit self, paths: [Text], edit feed: Feed) {
  claim is_in_step(old self, self, old feed, feed)

  // Nothing at or below `paths` is kept unless its file has just been read, without a failure.
  claim every name: Text {
    if is_among(name, paths) and @logs.has(name) { was_followed(name) }
  }

  // Each log that the listing has is read and kept, unless opening or reading it fails.
  claim any Tree.find_logs(_, asked) returned listed {
    asked == paths
      and every name in listed.logs { was_followed(name) and @logs.has(name) or has_failed(name) }
  }

  var found = @tree.find_logs(paths)
  known = @logs_within(paths)
  for name in known {
    invariant is_in_step(old self, self, old feed, feed)
    invariant every other: Text {
      if is_among(other, paths) and @logs.has(other) { _rest.has(other) or found.logs.has(other) }
    }

    if found.logs.has(name) { continue }
    is_hidden_by_failure = listing.is_within_any(name, path => found.failures.has(path))
    @withdraw(name, if is_hidden_by_failure { :unreadable } else { :removed }, edit feed)
  }

  for name in found.logs {
    invariant is_in_step(old self, self, old feed, feed)
    invariant every other: Text {
      if is_among(other, paths) and @logs.has(other) { _rest.has(other) or was_followed(other) }
    }

    invariant every other in found.logs {
      _rest.has(other) or was_followed(other) and @logs.has(other) or has_failed(other)
    }

    @follow(name, @tree.open(name), edit feed) catch e {
      is_gone = listing.means_gone(e.reason)
      @withdraw(name, if is_gone { :removed } else { :unreadable }, edit feed)
      if not is_gone { found.failures[name] = e.reason }
    }
  }

  @record_failures(paths, found.failures)
}

fn Ledger.logs_within(self, paths: [Text]) -> Set<Text> {
  claim every name: Text {
    if is_among(name, paths) and @logs.has(name) { result.has(name) }
  }

  var names = Set<Text>()
  for at, path in paths {
    prove every name: Text {
      if listing.lies_within(name, path) and @logs.has(name) {
        has_name(sorted.entries_with_prefix(@logs.entries(), path), name)
      }
    } by {
      if listing.lies_within(name, path) and @logs.has(name) {
        prefix_finds(@logs.entries(), path, name)
      }
    }

    for entry in sorted.with_prefix(@logs.iter(), path) {
      invariant _rest.is_valid() and not _rest.is_reversed()
      invariant every name: Text {
        if is_among(name, paths[..at]) and @logs.has(name) { names.has(name) }
      }

      invariant every name: Text {
        if listing.lies_within(name, path) and @logs.has(name) {
          names.has(name) or has_name(_rest.entries(), name)
        }
      }

      if listing.is_within(entry.key, path) { names.add(entry.key) }
    }
  }

  names
}

// A failure is logged once, however often it's retried.
fn Ledger.record_failures(edit self, paths: [Text], failures: Map<Text, FsError>) {
  for path, reason in failures {
    if @unreadable.get(path) != reason {
      logging.error("can't read", [("path", "{path}"), ("reason", "{reason}")])
    }
  }

  looked_at = Set.of(paths)
  @unreadable.retain((name, _) => not listing.is_within_any(name, path => looked_at.has(path)))
  for path, reason in failures { @unreadable[path] = reason }
}

fn Ledger.follow(edit self, name: Str, file: io.File, edit feed: Feed) {
  claim is_in_step(old self, self, old feed, feed)
  claim is_same_but_for(name, old self, self)
  claim @logs.has(name) or fails
  claim never uses files except [files.read]

  // If the file holds still while it's read, its points are all that's remembered of it, whatever
  // it held before. The exception is a rewrite that has the same checksum.
  claim every bytes: List<u8> {
    if succeeds and io.holds(file.name, bytes) and not (old self).is_fooled_by(name, bytes) {
      @logs.get(name) is some(log) and log.points == contents.points_in(bytes)
    }
  }

  if @logs.get(name) is some(known) and rewrite_of(file, known) is some(reason) {
    @withdraw(name, reason, edit feed)
  }

  var log = @logs.remove(name) else Contents.new()
  read_rest(file, name, edit log, edit feed) catch e {
    @remember(name, log)  // The fit has been given what was read before the failure.
    fail e
  }

  @remember(name, log)
}

fn Ledger.remember(edit self, name: Str, take log: Contents) {
  proved require not @logs.has(name)
  claim is_same_but_for(name, old self, self)
  claim @logs.get(name) is some(kept) and identical(kept, old log)
  claim every measure: Measure {
    @total(measure) == (old self).total(measure) + point_total((old log).points, measure)
  }

  _ = @logs.put(name, log)
}

// Returns none if the file still begins with all that was read from it. Nothing short of reading it
// shows that: a file that's rewritten in place keeps its inode, and may keep its time or have
// grown.
fn rewrite_of(file: io.File, known: Contents) -> Withdrawal? {
  claim every bytes: List<u8> {
    if succeeds and io.holds(file.name, bytes) {
      (result is none) == seems_appended(known.bytes, bytes)
    }
  }

  if file.size() < known.size { return :truncated }
  if checksum_of_start(file, known.size) == known.checksum() { none } else { :replaced }
}

// This and `read_rest` stop early if the file is truncated meanwhile. That change has an event of
// its own, and a log's checksum then covers just the bytes that were really read.
fn checksum_of_start(file: io.File, size: Size) -> u64 {
  claim every bytes: List<u8> {
    if succeeds and io.holds(file.name, bytes) and size <= bytes.size {
      result == xxh.xxh64_spec(bytes[..size], 0)
    }
  }

  var hash = xxh.Xxh64.new(), buffer = List.filled(chunk_bytes, u8(0)), at = 0
  spec var hashed: List<u8> = []
  while at < size {
    invariant contents.has_hashed(hash, hashed) and hashed.size == at and at <= size
    invariant every bytes: List<u8> {
      if io.holds(file.name, bytes) { hashed.is_prefix_of(bytes) }
    }

    count = file.read_at(at, edit buffer[..min(chunk_bytes, size - at)])
    if count == 0 { break }
    spec before = hash
    hash.add(buffer[..count])
    proof xxh.adds_join64(xxh.Xxh64.new(), before, hash, hashed, buffer[..count])
    spec hashed = hashed + buffer[..count]
    at += count
  }

  proof contents.digest_is_right(hash, hashed)
  hash.digest()
}

fn read_rest(file: io.File, name: Str, edit log: Contents, edit feed: Feed) {
  claim every bytes: List<u8> {
    if succeeds and io.holds(file.name, bytes) and (old log).bytes.is_prefix_of(bytes) {
      log.bytes == bytes
    }
  }

  claim every measure: Measure {
    feed.total(measure) - (old feed).total(measure)
      == point_total(log.points, measure) - point_total((old log).points, measure)
  }

  end = file.size()
  malformed_before = log.malformed_count
  var buffer = List.filled(chunk_bytes, u8(0)), malformed_count = malformed_before
  while log.size < end {
    invariant every bytes: List<u8> {
      if io.holds(file.name, bytes) and (old log).bytes.is_prefix_of(bytes) {
        log.bytes.is_prefix_of(bytes) and end == bytes.size
      }
    }

    count = file.read_at(log.size, edit buffer[..min(chunk_bytes, end - log.size)])
    if count == 0 { break }
    first_new = log.points.size
    log.add(buffer[..count], line => {
      malformed_count += 1
      if malformed_count <= max_lines_named {
        logging.warn("malformed line", [
          ("file", "{name}"),
          ("line", "{line.line_number}"),
          ("problem", line.problem.message),
        ])
      }
    })

    feed.add(log.points[first_new..])
  }

  report_unnamed(name, malformed_before, malformed_count)
}

// The count of the lines that weren't named is logged when it reaches 1, 2, 4 and so on.
fn report_unnamed(name: Str, malformed_before: Size, malformed_now: Size) {
  before = u64(max(malformed_before - max_lines_named, 0))
  now = u64(max(malformed_now - max_lines_named, 0))
  if now.leading_zeros() < before.leading_zeros() {
    logging.warn("more malformed lines", [("file", "{name}"), ("count", "{now}")])
  }
}

fn Ledger.withdraw(edit self, name: Str, reason: Withdrawal, edit feed: Feed) {
  claim is_in_step(old self, self, old feed, feed)
  claim is_same_but_for(name, old self, self)
  claim not @logs.has(name)
  claim if (old @logs).get(name) is some(log) {
    every measure: Measure {
      feed.total(measure) == (old feed).total(measure) - point_total(log.points, measure)
    }
  }

  log = @logs.remove(name) else return
  feed.withdraw(log.points)
  logging.info("withdrew file", [
    ("file", "{name}"),
    ("reason", "{reason}"),
    ("points", "{log.points.size}"),
  ])
}
