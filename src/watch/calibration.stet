// Passes the changes in the logs to the fit, and the fit to its file.
pub module

import error
import io
import logging
import /src/fit/blocks { Pool, as_pools }
import /src/fit/feed { Feed }
import /src/fit/fit { Fit }
import /src/fit/tallies { Measure, total }
import /src/logs/ledger { Ledger }
import /src/logs/listing { Tree }
import ./curve

pub type Calibration {
  ledger: Ledger,
  fit: Fit,
  output: Path,
  is_published: Bool = false,
  last_saved: ProofOnly<List<Pool>> = proof_only([]),
}
  // The fit holds just the points that the ledger remembers.
  claim every measure: Measure { total(@fit.entries(), measure) == @ledger.total(measure) }
  // A save is skipped only if the fit is the same as at the last one.
  claim if @is_published { @last_saved == as_pools(@fit.blocks()) }

pub fn Calibration.new(take tree: Tree, output: Path) -> Calibration {
  Calibration { ledger: Ledger.new(tree), fit: Fit.new(), output }
}

pub fn Calibration.unreadable_paths(self) -> List<Text> { @ledger.unreadable_paths() }

pub fn Calibration.unfinished_logs(self) -> List<Text> { @ledger.unfinished_logs() }

pub fn Calibration.pin_tree(edit self) { @ledger.pin_tree() }

pub fn Calibration.has_tree_moved(self) -> Bool { @ledger.tree.has_moved() }

// Brings the fit up to date with everything at or below `paths`.
pub fn Calibration.refresh(edit self, paths: [Text]) {
  spec before = @fit
  var feed = Feed.new(replace(edit @fit, Fit.new()))
  @ledger.reconcile(paths, edit feed)
  if feed.has_changes { @is_published = false }
  @fit = feed.finish()
  proof if @is_published { fit.history_does_not_matter(before, @fit) }
}

// Refreshes the whole tree. The curve is then saved again, in case someone has changed its file.
pub fn Calibration.scan(edit self, reason: LogLine) {
  @refresh([""])
  @is_published = false
  summary = @ledger.summary()
  logging.info("scanned", [
    ("reason", reason),
    ("logs", "{summary.logs}"),
    ("points", "{summary.points}"),
    ("malformed_lines", "{summary.malformed_lines}"),
    ("unfinished_lines", "{summary.unfinished_lines}"),
    ("unreadable", "{summary.unreadable}"),
  ])
}

// Replaces the curve's file in one step, unless it's up to date.
pub fn Calibration.publish(edit self) {
  claim never uses files except [files.read, io.save]
  claim before io.save(path, text, _) {
    path == old @output and text == curve.render((old @fit).blocks())
  }

  // A link may change at any time, so each save has its own check that it can't replace a log.
  claim before io.save(path, _, _) { last Tree.contains(old @ledger.tree, path) returned false }

  claim if succeeds { @is_published and (old @is_published or io.save returned _) }
  claim @last_saved == old @last_saved or io.save returned _

  if @is_published { return }
  if @ledger.tree.contains(@output) { fail error.other("CURVE has to be outside LOGS") }
  io.save(@output, curve.render(@fit.blocks()))
  @is_published = true
  @last_saved = proof_only(as_pools(@fit.blocks()))
}
