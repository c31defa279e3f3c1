// Passes the changes in the logs to the fits, and the fits to their file.
pub module

import error
import io
import logging
import time { Date }
import /src/fit/feeds { Feeds, Fits, total_in }
import /src/fit/scopes { Scope }
import /src/fit/tallies { Measure }
import /src/logs/ledger { Ledger }
import /src/logs/listing { Tree }
import /src/logs/plan { Plan }
import ./curve
import ./events { Events }
import ./steady { Patience }

// Logs are read only in the way that checks that they held still.
claim never uses Ledger.reconcile except [steady.read]

pub type Calibration {
  ledger: Ledger,
  fits: Fits = Map(),
  output: Path,
  patience: Patience,
  is_published: Bool = false,
  last_saved: ProofOnly<(Fits, Date?)> = proof_only((Map(), none)),
}
  // Each fit holds just the points that the ledger remembers for it.
  claim every scope: Scope, measure: Measure {
    total_in(@fits, scope, measure) == @ledger.total(scope, measure)
  }
  // Each log is in just the curves that it belongs to.
  claim @ledger.is_settled()
  // A save is skipped only if the fits and the last day are the same as at the last one.
  claim if @is_published { identical(@last_saved, (@fits, @ledger.last_day())) }

pub fn Calibration.new(
  take tree: Tree,
  output: Path,
  take plan: Plan,
  patience: Duration,
) -> Calibration {
  Calibration { ledger: Ledger.new(tree, plan), output, patience: Patience { time: patience } }
}

pub fn Calibration.unreadable_paths(self) -> List<Text> { @ledger.unreadable_paths() }

// Returns the logs and folders that kept changing while they were read, until `retry` finds them
// still.
pub fn Calibration.restless_paths(self) -> List<Text> { @patience.restless.keys() }

pub fn Calibration.unfinished_logs(self) -> List<Text> { @ledger.unfinished_logs() }

pub fn Calibration.pin_tree(edit self) { @ledger.pin_tree() }

pub fn Calibration.has_tree_moved(self) -> Bool { @ledger.tree.has_moved() }

pub fn Calibration.may_be_folder(self, path: Str) -> Bool { @ledger.tree.may_be_folder(path) }

// Brings the fits up to date with everything at or below `paths`.
pub fn Calibration.refresh(edit self, paths: [Text], edit events: Events) {
  for path in @read(paths, edit events) {
    if @patience.restless.add(path) { warn_of_restless(path) }
  }
}

// Reads again whatever couldn't be read, or wouldn't hold still.
pub fn Calibration.retry(edit self, edit events: Events) {
  paths = @unreadable_paths() + @restless_paths()
  if paths.is_empty() { return }
  given_up = @read(paths, edit events)
  for path in given_up.difference(@patience.restless) { warn_of_restless(path) }
  @patience.restless = given_up
}

fn warn_of_restless(path: Str) {
  logging.warn("it keeps changing as it's read, so the curve may lack its points", [
    ("path", "{path}"),
  ])
}

// Returns the paths that it gave up on.
fn Calibration.read(edit self, paths: [Text], edit events: Events) -> Set<Text> {
  last_day = @ledger.last_day()
  var feeds = Feeds.new(replace(edit @fits, Map()))
  given_up = steady.read(edit @ledger, paths, @patience, edit events, edit feeds)
  @ledger.place_logs(edit feeds)
  if feeds.has_changes() or @ledger.last_day() != last_day { @is_published = false }
  @fits = feeds.finish()
  given_up
}

// Refreshes the whole tree. The curve is then saved again, in case someone has changed its file.
pub fn Calibration.scan(edit self, reason: LogLine, edit events: Events) {
  @refresh([""], edit events)
  @is_published = false
  summary = @ledger.summary()
  var fields: List<(LogLine, LogLine)> = [
    ("reason", reason),
    ("logs", "{summary.logs}"),
    ("points", "{summary.points}"),
    ("malformed_lines", "{summary.malformed_lines}"),
    ("unfinished_lines", "{summary.unfinished_lines}"),
    ("unreadable", "{summary.unreadable}"),
  ]

  if @ledger.plan.has_windows() { fields.push(("undated", "{@ledger.undated_count()}")) }
  logging.info("scanned", fields)
}

// Replaces the curve's file in one step, unless it's up to date.
pub fn Calibration.publish(edit self) {
  claim never uses files except [files.read, io.save]
  claim before io.save(path, text, _) {
    path == old @output
      and text == curve.render(old @ledger.plan, old @fits, (old @ledger).last_day())
  }

  // A link may change at any time, so each save has its own check that it can't replace a log.
  claim before io.save(path, _, _) { last Tree.contains(old @ledger.tree, path) returned false }

  claim if succeeds { @is_published and (old @is_published or io.save returned _) }
  claim identical(@last_saved, old @last_saved) or io.save returned _

  if @is_published { return }
  if @ledger.tree.contains(@output) { fail error.other("CURVE has to be outside LOGS") }
  io.save(@output, curve.render(@ledger.plan, @fits, @ledger.last_day()))
  @is_published = true
  @last_saved = proof_only((@fits, @ledger.last_day()))
}
