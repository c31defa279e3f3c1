// Remembers what each log has contributed, and reconciles that with what's on disk.
pub module

import io
import logging
import system { FsError }
import time { Date }
import xxh
import /src/fit/feeds { Feeds }
import /src/fit/scopes { Scope, everything }
import /src/fit/tallies { Measure }
import ./contents { Contents }
import ./days { day_of, is_later }
import ./listing { FileId, Found, Tree, is_among }
import ./contribution { Contribution }
import ./names { Names }
import ./plan { Plan }
import ./stamps { Stamp, Stamps }

part placing, reviewing

const chunk_bytes = 1 << 16

// This many of a file's malformed lines are named, and the rest only counted. A limit for each read
// wouldn't do: if the program's own log is in the tree, each warning is another malformed line.
const max_lines_named = 20

// Paths are relative to the top of the tree, which is "".
pub type Ledger {
  pub readonly tree: Tree,
  pub readonly plan: Plan = Plan {},
  names: Names = Names.new(),
  // A log is a file and not a name, so it counts once however many names it has.
  logs: Map<FileId, Contribution> = Map(),
  unreadable: Map<Text, FsError> = Map(),
  // The symbolic links that have been warned of.
  links: Set<Text> = Set(),
  // The files whose names or points may have changed since `place_logs`.
  unplaced: Set<FileId> = Set(),
  newest: Newest? = none,
  pass: Pass = Pass {},
}
  // A log's points go with its last name.
  claim every id, _ in @logs { @names.has_file(id) }
  claim every _, log in @logs { log.contents.score_places == @plan.score_places }
  claim @plan.has_one_curve() or every id, log in @logs {
    @unplaced.has(id) or is_placed(log, @names.names_of(id), @plan, @newest?.day)
  }

pub data Summary {
  logs: Int = 0,
  points: Int = 0,
  malformed_lines: Int = 0,
  unfinished_lines: Int = 0,
  unreadable: Int = 0,
}

type Withdrawal = removed | truncated | replaced | unreadable | changing

// A log whose last name now leads to the file `id`.
type Replaced { name: Text, id: FileId, log: Contribution }

// A total over the remembered points of the logs that are in `scope`.
pub spec fn Ledger.total(self, scope: Scope, measure: Measure) -> Int {
  @logs.values().sum(log => log.total(scope, measure))
}

// Whether each fit was fed just what the ledger came to remember, less just what it forgot.
pub spec fn is_in_step(was: Ledger, now: Ledger, feeds_were: Feeds, feeds_now: Feeds) -> Bool {
  every scope: Scope, measure: Measure {
    feeds_now.total(scope, measure) - feeds_were.total(scope, measure)
      == now.total(scope, measure) - was.total(scope, measure)
  }
}

spec fn held_by(replaced: [Replaced], scope: Scope, measure: Measure) -> Int {
  replaced.sum(each => each.log.total(scope, measure))
}

// Whether `now` begins with bytes that have the size and the checksum of `was`.
spec fn seems_appended(was: [u8], now: [u8]) -> Bool {
  was.size <= now.size and xxh.xxh64_spec(now[..was.size], 0) == xxh.xxh64_spec(was, 0)
}

spec fn Ledger.is_fooled_by(self, id: FileId, bytes: [u8]) -> Bool {
  @logs.get(id) is some(log)
    and seems_appended(log.contents.bytes, bytes)
    and not log.contents.bytes.is_prefix_of(bytes)
}

spec fn was_followed(id: FileId) -> Bool {
  any Ledger.follow(_, followed, _, _, _) returned _ { followed == id }
}

spec fn has_failed(id: FileId) -> Bool {
  any Ledger.read_through(_, _, tried, _, _) failed _ { tried == id }
}

spec fn failed_to_open(name: Str) -> Bool {
  any Tree.open(_, opened) failed _ { opened == name }
}

// Whether the file `id` has just been read and is kept, or else isn't kept for a good reason.
spec fn Ledger.is_current(self, id: FileId) -> Bool {
  if @logs.has(id) { was_followed(id) } else { has_failed(id) or not @names.has_file(id) }
}

spec fn is_due(due: Set<FileId>, file: FileId?) -> Bool {
  if file is some(id) { due.has(id) } else { true }
}

spec fn is_same_but_for(id: FileId, was: Ledger, now: Ledger) -> Bool {
  identical(now.names, was.names) and every other: FileId {
    other == id or identical(now.logs.get(other), was.logs.get(other))
  }
}

pub fn Ledger.new(take tree: Tree, take plan: Plan = Plan {}) -> Ledger {
  claim every scope: Scope, measure: Measure { result.total(scope, measure) == 0 }

  Ledger { tree, plan }
}

pub fn Ledger.pin_tree(edit self) { @tree.pin() }

// Returns the logs and folders that couldn't be read when they were last tried.
pub fn Ledger.unreadable_paths(self) -> List<Text> { @unreadable.keys() }

// Returns one name of each log whose last line has no newline.
pub fn Ledger.unfinished_logs(self) -> List<Text> {
  @logs.filter_map((id, log) => if log.contents.has_unfinished_line() {
    @names.name_of(id)
  } else {
    none
  })
}

pub fn Ledger.summary(self) -> Summary {
  var summary = Summary { unreadable: @unreadable.size }
  for _, log in @logs {
    summary.logs += 1
    summary.points += log.contents.points.size
    summary.malformed_lines += log.contents.malformed_count
    if log.contents.has_unfinished_line() { summary.unfinished_lines += 1 }
  }

  summary
}

// Looks again at everything at or below `paths`, and feeds the fits each point that has come or
// gone. It goes only by what it finds, so it needn't know what happened there, or in what order.
pub fn Ledger.reconcile(edit self, paths: [Text], edit feeds: Feeds) {
  claim is_in_step(old self, self, old feeds, feeds)

  // Each file that has a name at or below `paths`, or had one, has just been read. It's kept unless
  // that failed, or it has no name left.
  claim every name: Text {
    if is_among(name, paths) and @names.file_of(name) is some(id) { @is_current(id) }
  }

  claim every name: Text {
    if is_among(name, paths) and (old @names).file_of(name) is some(id) { @is_current(id) }
  }

  // Each log name that the listing has is kept, unless it can't be opened.
  claim any Tree.find_logs(_, asked) returned listed {
    asked == paths
      and every name, _ in listed.logs { @names.file_of(name) is not none or failed_to_open(name) }
  }

  var found = @tree.find_logs(paths)
  @record_links(paths, found)
  var due = @update_names(paths, found, edit feeds)
  var looked_at = copy paths

  // There's another round only if a name turns out to have changed since it was listed.
  while not due.is_empty() {
    invariant is_in_step(old self, self, old feeds, feeds)
    invariant every name, _ in found.logs {
      @names.file_of(name) is not none or failed_to_open(name)
    }

    invariant every name: Text {
      if is_among(name, paths) and @names.file_of(name) is some(id) {
        due.has(id) or @is_current(id)
      }
    }

    invariant every name: Text {
      if is_among(name, paths) and (old @names).file_of(name) is some(id) {
        due.has(id) or @is_current(id)
      }
    }

    round = replace(edit due, Set())
    for id in round {
      invariant is_in_step(old self, self, old feeds, feeds)
      invariant every name, _ in found.logs {
        @names.file_of(name) is not none or failed_to_open(name)
      }

      invariant every name: Text {
        if is_among(name, paths) and @names.file_of(name) is some(file) {
          due.has(file) or _rest.has(file) or @is_current(file)
        }
      }

      invariant every name: Text {
        if is_among(name, paths) and (old @names).file_of(name) is some(file) {
          due.has(file) or _rest.has(file) or @is_current(file)
        }
      }

      name = @names.name_of(id) else continue
      looked_at.push(name)
      @read_through(name, id, edit due, edit feeds) catch e {
        found.failures[name] = e.reason
        @withdraw(id, name, :unreadable, edit feeds)
      }
    }
  }

  @record_failures(looked_at, found.failures)
  @pass.stamps = take found.stamps
}

// Returns the files that have a name at or below `paths`, or had one. A file that has lost a name
// has to be read again through another, since it may have been changed through that one first.
fn Ledger.update_names(edit self, paths: [Text], found: Found, edit feeds: Feeds) -> Set<FileId> {
  proved require every name, _ in found.logs { is_among(name, paths) }
  claim is_in_step(old self, self, old feeds, feeds)
  claim every name, id in found.logs { @names.file_of(name) == id }
  claim every name: Text {
    if is_among(name, paths) {
      is_due(result, @names.file_of(name)) and is_due(result, (old @names).file_of(name))
    }
  }

  // Every old name goes before a new one is added, since a new file may have an old one's id.
  var due = Set<FileId>(), replaced = List<Replaced>()
  known = @names.within(paths)
  for name, id in known {
    invariant every scope: Scope, measure: Measure {
      feeds.total(scope, measure) - (old feeds).total(scope, measure)
        == @total(scope, measure)
          + held_by(replaced, scope, measure)
          - (old self).total(scope, measure)
    }

    invariant every other: Text {
      @names.file_of(other)
        == if known.has(other)
            and not _rest.has(other)
            and found.logs.get(other) != known.get(other) {
              none
            } else {
              (old @names).file_of(other)
            }
    }

    invariant every other, file in known {
      _rest.has(other) or found.logs.get(other) == file or due.has(file)
    }

    invariant every each in replaced { found.logs.get(each.name) == each.id }
    invariant every each in replaced { each.log.contents.score_places == @plan.score_places }

    if found.logs.get(name) == id { continue }
    due.add(id)
    log = @remove_name(name, id) else continue
    if found.logs.get(name) is some(new_id) {
      replaced.push(Replaced { name, id: new_id, log })
    } else {
      is_hidden_by_failure = listing.is_within_any(name, path => found.failures.has(path))
      withdraw_log(log, name, if is_hidden_by_failure { :unreadable } else { :removed }, edit feeds)
    }
  }

  while replaced.pop() is some(each) {
    invariant every scope: Scope, measure: Measure {
      feeds.total(scope, measure) - (old feeds).total(scope, measure)
        == @total(scope, measure)
          + held_by(replaced, scope, measure)
          - (old self).total(scope, measure)
    }

    invariant every other in replaced { found.logs.get(other.name) == other.id }
    invariant every other in replaced { other.log.contents.score_places == @plan.score_places }
    invariant every other: Text {
      if is_among(other, paths) and @names.file_of(other) is some(file) {
        found.logs.get(other) == file
      }
    }

    @pass_on(each, edit feeds)
  }

  for name, id in found.logs {
    invariant is_in_step(old self, self, old feeds, feeds)
    invariant every other: Text {
      if is_among(other, paths) and @names.file_of(other) is some(file) {
        found.logs.get(other) == file
      }
    }

    invariant every other, file in found.logs {
      _rest.has(other) or @names.file_of(other) == file and due.has(file)
    }

    invariant every other, file in known { found.logs.get(other) == file or due.has(file) }

    @add_name(name, id)
    due.add(id)
  }

  due
}

fn Ledger.add_name(edit self, name: Str, id: FileId) {
  proved require @names.file_of(name) is none or @names.file_of(name) == id

  @note_change(id)
  @names.add(name, id)
}

// If that was the file's last name, this forgets its log and returns it.
fn Ledger.remove_name(edit self, name: Str, id: FileId) -> Contribution? {
  proved require @names.file_of(name) == id

  @note_change(id)
  @pass.lost.add(name)
  @names.remove(name)
  if @names.has_file(id) { none } else { @logs.swap_remove(id) }
}

// A file that takes a log's place may begin with the same bytes, as when rsync brings a longer
// copy. So it starts with the old one's points, and reading it shows whether they stay.
fn Ledger.pass_on(edit self, take replaced: Replaced, edit feeds: Feeds) {
  proved require @names.file_of(replaced.name) is none
    or @names.file_of(replaced.name) == replaced.id
  proved require replaced.log.contents.score_places == @plan.score_places

  Replaced { name, id, log } = take replaced
  @add_name(name, id)
  if @logs.has(id) { withdraw_log(log, name, :replaced, edit feeds) } else { @remember(id, log) }
}

// Reads the file `id`. If `name` no longer leads to it, this corrects the names instead, and the
// files that it affects become due.
fn Ledger.read_through(edit self, name: Str, id: FileId, edit due: Set<FileId>, edit feeds: Feeds) {
  proved require @names.file_of(name) == id
  claim is_in_step(old self, self, old feeds, feeds)
  claim succeeds or Tree.open failed _ or io.File.stat failed _ or Ledger.follow failed _
  claim every other in old due { due.has(other) }
  claim if succeeds { due.has(id) or @logs.has(id) and was_followed(id) }
  claim every other: FileId {
    other == id
      or due.has(other)
      or @logs.has(other) == (old @logs).has(other)
        and @names.has_file(other) == (old @names).has_file(other)
  }

  claim every other: Text {
    @names.file_of(other) == (old @names).file_of(other)
      or other == name
        and if @names.file_of(name) is some(now) { due.has(now) } else { failed_to_open(name) }
  }

  // What's read from a file is remembered under that file's own id.
  claim before Ledger.follow(_, followed, _, source, _) {
    last io.File.stat(asked) returned stat
      and asked.name == source.name
      and followed == FileId.of(stat)
  }

  file = @tree.open(name) catch e {
    if not listing.means_gone(e.reason) { fail e }
    due.add(id)
    if @remove_name(name, id) is some(log) { withdraw_log(log, name, :removed, edit feeds) }
    return
  }

  opened = FileId.of(file.stat())
  if opened == id { return @follow(id, name, file, edit feeds) }

  due.extend([id, opened])
  match @remove_name(name, id) {
    some(log) => @pass_on(Replaced { name, id: opened, log }, edit feeds)
    none => @add_name(name, opened)
  }
}

// A link is warned of once, for as long as it's there. A listing that fails doesn't show it gone.
fn Ledger.record_links(edit self, paths: [Text], found: Found) {
  looked_at = Set.of(paths)
  @links.retain(name => {
    found.links.has(name)
      or not listing.is_within_any(name, path => looked_at.has(path))
      or listing.is_within_any(name, path => found.failures.has(path))
  })

  for name, warning in found.links {
    if @links.add(name) { logging.warn(warning.message, [("link", "{name}")]) }
  }
}

// A failure is logged once, however often it's retried.
fn Ledger.record_failures(edit self, paths: [Text], failures: Map<Text, FsError>) {
  for path, reason in failures {
    if @unreadable.get(path) != reason {
      logging.error("can't read", [("path", "{path}"), ("reason", "{reason}")])
    }
  }

  looked_at = Set.of(paths)
  @unreadable.retain((name, _) => not listing.is_within_any(name, path => looked_at.has(path)))
  for path, reason in failures { @unreadable[path] = reason }
}

fn Ledger.follow(edit self, id: FileId, name: Str, file: io.File, edit feeds: Feeds) {
  proved require @names.has_file(id)
  claim is_in_step(old self, self, old feeds, feeds)
  claim is_same_but_for(id, old self, self)
  claim @logs.has(id) or fails
  claim never uses files except [files.read]

  // If the file holds still while it's read, its points are all that's remembered of it, whatever
  // it held before. The exception is a rewrite that has the same checksum.
  claim every bytes: List<u8> {
    if succeeds and io.holds(file.name, bytes) and not (old self).is_fooled_by(id, bytes) {
      @logs.get(id) is some(log)
        and log.contents.points == contents.points_in(bytes, @plan.score_places)
    }
  }

  if @logs.get(id) is some(known) and rewrite_of(file, known.contents) is some(reason) {
    @pass.lost.add(name)
    @withdraw(id, name, reason, edit feeds)
  }

  var log = @logs.swap_remove(id) else Contribution.new(@plan.score_places)
  if log.contents.points.is_empty() { @pass.has_new_log = true }
  read_rest(file, name, edit log, edit feeds) catch e {
    @remember(id, log)  // The fits have been given what was read before the failure.
    fail e
  }

  @remember(id, log)
}

fn Ledger.remember(edit self, id: FileId, take log: Contribution) {
  proved require @names.has_file(id) and not @logs.has(id)
  proved require log.contents.score_places == @plan.score_places
  claim is_same_but_for(id, old self, self)
  claim @logs.get(id) is some(kept) and identical(kept, old log)
  claim every scope: Scope, measure: Measure {
    @total(scope, measure) == (old self).total(scope, measure) + (old log).total(scope, measure)
  }

  @note_change(id)
  @logs[id] = log
}

// Returns none if the file still begins with all that was read from it. Nothing short of reading it
// shows that: a file that's rewritten in place keeps its inode, and may keep its time or have
// grown.
fn rewrite_of(file: io.File, known: Contents) -> Withdrawal? {
  claim every bytes: List<u8> {
    if succeeds and io.holds(file.name, bytes) {
      (result is none) == seems_appended(known.bytes, bytes)
    }
  }

  if file.size() < known.size { return :truncated }
  if checksum_of_start(file, known.size) == known.checksum() { none } else { :replaced }
}

// This and `read_rest` stop early if the file is truncated meanwhile. A review finds that,
// and a log's checksum then covers just the bytes that were really read.
fn checksum_of_start(file: io.File, size: Size) -> u64 {
  claim every bytes: List<u8> {
    if succeeds and io.holds(file.name, bytes) and size <= bytes.size {
      result == xxh.xxh64_spec(bytes[..size], 0)
    }
  }

  var hash = xxh.Xxh64.new(), buffer = List.filled(chunk_bytes, u8(0)), at = 0
  spec var hashed: List<u8> = []
  while at < size {
    invariant contents.has_hashed(hash, hashed) and hashed.size == at and at <= size
    invariant every bytes: List<u8> {
      if io.holds(file.name, bytes) { hashed.is_prefix_of(bytes) }
    }

    count = file.read_at(at, edit buffer[..min(chunk_bytes, size - at)])
    if count == 0 { break }
    spec before = hash
    hash.add(buffer[..count])
    proof xxh.adds_join64(xxh.Xxh64.new(), before, hash, hashed, buffer[..count])
    spec hashed = hashed + buffer[..count]
    at += count
  }

  proof contents.digest_is_right(hash, hashed)
  hash.digest()
}

fn read_rest(file: io.File, name: Str, edit log: Contribution, edit feeds: Feeds) {
  claim every bytes: List<u8> {
    if succeeds and io.holds(file.name, bytes) and (old log).contents.bytes.is_prefix_of(bytes) {
      log.contents.bytes == bytes
    }
  }

  claim every scope: Scope, measure: Measure {
    feeds.total(scope, measure) - (old feeds).total(scope, measure)
      == log.total(scope, measure) - (old log).total(scope, measure)
  }

  end = file.size()
  malformed_before = log.contents.malformed_count
  var buffer = List.filled(chunk_bytes, u8(0)), malformed_count = malformed_before
  while log.contents.size < end {
    invariant every bytes: List<u8> {
      if io.holds(file.name, bytes) and (old log).contents.bytes.is_prefix_of(bytes) {
        log.contents.bytes.is_prefix_of(bytes) and end == bytes.size
      }
    }

    count =
      file.read_at(log.contents.size, edit buffer[..min(chunk_bytes, end - log.contents.size)])
    if count == 0 { break }
    log.add(buffer[..count], edit feeds, line => {
      malformed_count += 1
      if malformed_count <= max_lines_named {
        logging.warn("malformed line", [
          ("file", "{name}"),
          ("line", "{line.line_number}"),
          ("problem", line.problem.message),
        ])
      }
    })
  }

  report_unnamed(name, malformed_before, malformed_count)
}

// The count of the lines that weren't named is logged when it reaches 1, 2, 4 and so on.
fn report_unnamed(name: Str, malformed_before: Size, malformed_now: Size) {
  before = u64(max(malformed_before - max_lines_named, 0))
  now = u64(max(malformed_now - max_lines_named, 0))
  if now.leading_zeros() < before.leading_zeros() {
    logging.warn("more malformed lines", [("file", "{name}"), ("count", "{now}")])
  }
}

fn Ledger.withdraw(edit self, id: FileId, name: Str, reason: Withdrawal, edit feeds: Feeds) {
  claim is_in_step(old self, self, old feeds, feeds)
  claim is_same_but_for(id, old self, self)
  claim not @logs.has(id)
  claim if (old @logs).get(id) is some(log) {
    every scope: Scope, measure: Measure {
      feeds.total(scope, measure) == (old feeds).total(scope, measure) - log.total(scope, measure)
    }
  }

  if @logs.swap_remove(id) is some(log) { withdraw_log(log, name, reason, edit feeds) }
}

fn withdraw_log(log: Contribution, name: Str, reason: Withdrawal, edit feeds: Feeds) {
  claim every scope: Scope, measure: Measure {
    feeds.total(scope, measure) == (old feeds).total(scope, measure) - log.total(scope, measure)
  }

  log.withdraw(edit feeds)
  logging.info("withdrew file", [
    ("file", "{name}"),
    ("reason", "{reason}"),
    ("points", "{log.contents.points.size}"),
  ])
}
