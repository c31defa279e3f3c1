// The loop that waits for changes. An event only says where to look again.
pub module

import file_watch { TreeWatch }
import logging
import system
import tasks
import unix { Change }
import /src/logs/listing
import ./calibration { Calibration }

// A burst of events, such as a rotation's, is gathered for this long and handled as one.
const settle_time = 50ms

const retry_interval = 5s

type Watcher {
  top: Path,
  calibration: Calibration,
  rescan_interval: Duration,
  watch: TreeWatch? = none,
  next_rescan: MonotonicTime,
  next_retry: MonotonicTime,
  // What was still unreadable after the last retry.
  failed_twice: Set<Text> = Set(),
  has_published: Bool = false,
  // A failed save is logged once between retries, since the line itself may cause an event.
  has_logged_failed_save: Bool = false,
}

// What a burst of events calls for.
type News { paths: Set<Text> = Set(), rescan_reason: LogLine? = none }

// Keeps the curve current until the task is canceled. It fails only if the first curve can't be
// written, which is likelier to be a mistake than a passing fault.
pub fn run(top: Path, take calibration: Calibration, rescan_interval: Duration) {
  now = Clock.monotonic()
  var watcher = Watcher {
    top,
    calibration,
    rescan_interval,
    next_rescan: now,
    next_retry: now + retry_interval,
  }

  watcher.rescan("start")
  loop {
    watcher.publish() catch e {
      if not watcher.has_published { fail e }
      if not replace(edit watcher.has_logged_failed_save, true) {
        logging.error("can't write the curve", [("reason", "{e}")])
      }
    }

    news = watcher.wait()
    if tasks.is_canceled() { return }
    watcher.handle(news)
  }
}

// Returns after a burst of events, or when a rescan or a retry is due.
fn Watcher.wait(edit self) -> News {
  time_left = max(min(@next_rescan, @next_retry) - Clock.monotonic(), 0s)
  var news = News {}
  edit watch = @watch else {
    _ = tasks.sleep(time_left)
    return news
  }

  {
    first = tasks.limit_waits(time_left, () => watch.next()) else return news
    news.add(first)
    tasks.limit_waits(settle_time, () => {
      while news.rescan_reason is none and watch.next() is some(more) { news.add(more) }
    })
  } catch e {
    logging.error("the watch failed", [("reason", "{e}")])
    _ = tasks.sleep(retry_interval)  // A new watch may fail in the same way.
    news.rescan_reason = "watch_failed"
  }

  news
}

fn News.add(edit self, changes: [Change]) {
  for change in changes {
    match change.kind {
      :events_lost => @rescan_reason = "events_lost"
      :watch_ended => @rescan_reason = "tree_removed"
      :created | :removed | :written | :closed_after_write | :metadata_changed | :moved_away
          | :moved_here | :unreadable => {
        path = system.decode_file_name(change.name)
        if not listing.is_ignored(path) { @paths.add(path) }
      }
    }
  }
}

fn Watcher.handle(edit self, news: News) {
  if news.rescan_reason is some(reason) {
    @rescan(reason)
  } else if Clock.monotonic() >= @next_rescan {
    @rescan(if @watch is none { "unwatched" } else { "schedule" })
  } else if @calibration.has_tree_moved() {
    @rescan("tree_replaced")
  } else if not news.paths.is_empty() {
    @calibration.refresh(news.paths.keys())
  }

  if Clock.monotonic() >= @next_retry { @retry() }
}

// The watch is started again, since the old one stays on a folder that the path may have left. It
// begins before the scan, so that no change can fall between the two. Without one, the tree is
// polled.
fn Watcher.rescan(edit self, reason: LogLine) {
  claim before Calibration.scan(_, _) { file_watch.watch_tree called }
  claim Calibration.scan called

  @calibration.pin_tree()
  @watch = none
  {
    @watch = file_watch.watch_tree(@top, [])
  } catch e {
    logging.error("can't watch the tree", [("reason", "{e}")])
  }

  if @calibration.has_tree_moved() { @watch = none }  // It may be on either folder.
  @calibration.scan(reason)
  interval = if @watch is none { min(retry_interval, @rescan_interval) } else { @rescan_interval }
  @next_rescan = Clock.monotonic() + interval
}

fn Watcher.retry(edit self) {
  paths = @calibration.unreadable_paths()
  if not paths.is_empty() { @calibration.refresh(paths) }
  @failed_twice = Set.of(@calibration.unreadable_paths())
  @has_logged_failed_save = false
  @next_retry = Clock.monotonic() + retry_interval
}

// A path that can't be read gets a second try before a curve goes out without it, so that a passing
// fault doesn't show on the dashboards.
fn Watcher.publish(edit self) {
  if @calibration.unreadable_paths().any(path => not @failed_twice.has(path)) { return }
  @calibration.publish()
  @has_published = true
}
