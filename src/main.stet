// calibrate LOGS CURVE [--suffix SUFFIX]...
//
// Writes an isotonic fit of the prediction logs below LOGS to the file CURVE.
import cli
import io
import ./logs/listing { Tree }
import ./watch/calibration { Calibration }

// Keeps a calibration curve current with a tree of prediction logs.
data Options {
  logs: cli.File,        // the folder of logs
  curve: cli.File,       // the CSV file to write, outside that folder
  suffixes: List<Text>,  // how a log's name ends, in place of .csv and .log
}

Options is cli.Cli {
  logs as "LOGS", curve as "CURVE", suffixes as "--suffix SUFFIX"
}

const default_suffixes: List<Text> = [".csv", ".log"]

fn run(options: Options) -> u8 {
  (top, output) = (options.logs.path(), options.curve.path())
  _ = io.Folder.open_to_read(top)  // A mistyped folder mustn't replace the curve with an empty one.
  if io.is_within(output, top) {
    return cli.report(cli.invalid("calibrate", "CURVE has to be outside LOGS"))
  }

  suffixes = if options.suffixes.is_empty() { default_suffixes } else { options.suffixes }
  var calibration = Calibration.new(Tree { top, suffixes }, output)
  calibration.scan("start")
  if not calibration.unreadable_paths().is_empty() {
    return io.report(1, "calibrate: the curve wasn't written, since some logs can't be read")
  }

  calibration.publish()
  0
}

fn main() -> u8 {
  options = cli.read<Options>("calibrate") catch e { return cli.report(e) }
  run(options) catch e { io.report(1, "calibrate: {e}") }
}
