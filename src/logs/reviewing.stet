// Looks at the tree again after logs have been read, to tell whether they held still meanwhile.
part of ledger

// What one or more calls of `reconcile` met.
pub type Pass {
  // The tree as it was before the logs were read.
  stamps: Stamps = Stamps {},
  // The names that lost points, which may have gone to another log.
  lost: Set<Text> = Set(),
  has_new_log: Bool = false,
}

pub type Review {
  stamps: Stamps,
  // Whether anything at all may have changed during the pass.
  pub readonly is_quiet: Bool,
  // The logs that may have changed, and the paths that have stopped being readable.
  pub readonly changed: Set<Text>,
  // The logs that have changed in some way other than by growing.
  pub readonly disturbed: Set<Text>,
}

// Whether it only read on in logs that it already held part of. Otherwise, a log may have been
// emptied and refilled before it was first read, or been moved past a listing, and left no sign.
pub fn Pass.had_baseline(self) -> Bool { not @has_new_log and @stamps.folders.is_empty() }

// Returns what has changed, with a folder that can't be read standing for the logs in it.
pub fn Review.paths_to_read(self) -> Set<Text> {
  @changed.filter(name => {
    (folder, some(_)) = name.cut_last('/') else return name.is_empty() or not @changed.has("")
    not listing.is_within_any(folder, path => @changed.has(path))
  })
}

pub fn Ledger.take_pass(edit self) -> Pass { replace(edit @pass, Pass {}) }

// Ends a pass that read what `review` found changed, and so stands for all that it listed.
pub fn Ledger.take_pass_after(edit self, review: Review) -> Pass {
  Pass { ..@take_pass(), stamps: review.stamps }
}

// `paths` are what the pass was of, and `heard` are any others that may have changed since. It
// reads no new points, so it can't fall behind a writer.
pub fn Ledger.review(self, pass: Pass, paths: [Text], heard: [Text]) -> Review {
  claim never uses files except [files.read]

  found = @tree.find_logs(paths + heard)
  var changed = found.stamps.logs_changed_since(pass.stamps)
  changed.extend(@names.within(heard).keys().filter(name => not found.logs.has(name)))
  changed.extend(found.failures.keys().filter(path => not @is_unreadable(path)))

  var disturbed = changed.filter(name => {
    found.stamps.shows_rewrite(name, pass.stamps) or not @is_still_there(name)
  })

  for name, stamp in pass.stamps.logs {
    if not @has_all_of(name, stamp) {
      changed.add(name)
      disturbed.add(name)
    }
  }

  is_quiet = changed.is_empty() and found.stamps.has_same_folders(pass.stamps)
  if not is_quiet { disturbed.add_all(pass.lost) }
  Review { stamps: take found.stamps, is_quiet, changed, disturbed }
}

// Withdraws a log that won't hold still, until it's next read.
pub fn Ledger.leave_out(edit self, name: Str, edit feeds: Feeds) {
  claim is_in_step(old self, self, old feeds, feeds)

  if @names.file_of(name) is some(id) { @withdraw(id, name, :changing, edit feeds) }
}

fn Ledger.is_unreadable(self, name: Str) -> Bool {
  listing.is_within_any(name, path => @unreadable.has(path))
}

// Whether the file that's now at `name` begins with all that's held under that name.
fn Ledger.is_still_there(self, name: Str) -> Bool {
  id = @names.file_of(name) else return true
  log = @logs.get(id) else return true
  (rewrite_of(@tree.open(name), log.contents) is none) catch _ { false }
}

// Whether a log that was listed was then read, without having gone or shrunk in between.
fn Ledger.has_all_of(self, name: Str, stamp: Stamp) -> Bool {
  id = FileId.of(stamp.stat)
  if @names.file_of(name) != id { return @is_unreadable(name) }
  log = @logs.get(id) else return true  // It couldn't be read, which has been logged.
  log.contents.size >= stamp.stat.size
}
