// calibrate LOGS CURVE [--by-region] [--days N]... [--score-places N]
//                      [--suffix SUFFIX]... [--rescan-every DURATION] [--once]
//
// Keeps an isotonic fit of the prediction logs below LOGS in the file CURVE.
import cli
import io
import logging
import ./fit/places { Places }
import ./fit/scopes { Days }
import ./logs/listing { Tree }
import ./logs/plan { Plan }
import ./watch/calibration { Calibration }
import ./watch/events { Events }
import ./watch/watcher

// Saving the curve is the only way in which any file is changed.
claim never uses files except [files.read, Calibration.publish]

// Keeps a calibration curve current with a tree of prediction logs.
data Options {
  logs: cli.File,                // the folder of logs
  curve: cli.File,               // the CSV file to write, outside that folder
  by_region: Bool,               // add curves for each folder directly under LOGS
  days: List<Days>,              // add curves of the last N days, by the dates in the logs' paths
  score_places: Places?,         // round the scores to N decimal places, and write exactly N
  suffixes: List<Text>,          // how a log's name ends, in place of .csv and .log
  rescan_every: Interval = 10m,  // how often to look for changes that had no event
  once: Bool,                    // write the curve and exit
}

Options is cli.Cli {
  logs as "LOGS"
  curve as "CURVE"
  days as "--days N"
  score_places as "--score-places N"
  suffixes as "--suffix SUFFIX"
  rescan_every as "--rescan-every DURATION"
}

type Interval = Duration where it > 0s

const default_suffixes: List<Text> = [".csv", ".log"]

// How long logs may keep changing. A live program has the other logs to get back to.
const patience_once = 20s
const patience_live = 5s

fn run_once(top: Path, take calibration: Calibration) -> u8 {
  var events = Events.if_needed(top)
  calibration.pin_tree()
  calibration.scan("start", edit events)
  for name in calibration.unfinished_logs() {
    logging.warn("the last line has no newline, so it doesn't count", [("file", "{name}")])
  }

  if not calibration.unreadable_paths().is_empty() {
    return io.report(1, "calibrate: the curve wasn't written, since some logs can't be read")
  }

  if not calibration.restless_paths().is_empty() {
    return io.report(1, "calibrate: the curve wasn't written, since the logs kept changing")
  }

  calibration.publish()
  0
}

fn run(options: Options) -> u8 {
  (top, output) = (options.logs.path(), options.curve.path())
  _ = io.Folder.open_to_read(top)  // A mistyped folder mustn't replace the curve with an empty one.

  suffixes = if options.suffixes.is_empty() { default_suffixes } else { options.suffixes }
  tree = Tree { top, suffixes }
  if tree.contains(output) {
    return cli.report(cli.invalid("calibrate", "CURVE has to be outside LOGS"))
  }

  plan = Plan {
    by_region: options.by_region,
    windows: Set.of(options.days),
    score_places: options.score_places,
  }

  patience = if options.once { patience_once } else { patience_live }
  calibration = Calibration.new(tree, output, plan, patience)
  if options.once { return run_once(top, calibration) }

  // A signal needs no handler, since the curve is replaced in one step and nothing else is saved.
  watcher.run(top, calibration, options.rescan_every)
  0
}

fn main() -> u8 {
  options = cli.read<Options>("calibrate") catch e { return cli.report(e) }
  run(options) catch e { io.report(1, "calibrate: {e}") }
}
