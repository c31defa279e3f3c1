// The loop that waits for changes.
pub module

import file_watch
import logging
import tasks
import /src/logs/listing
import ./calibration { Calibration }
import ./events { Events, News, retry_interval }

type Watcher {
  top: Path,
  calibration: Calibration,
  rescan_interval: Duration,
  events: Events = Events.unwatched(),
  // The paths at or below which a folder may have no watch, since they couldn't be read.
  unwatched: Set<Text> = Set(),
  next_rescan: MonotonicTime,
  next_retry: MonotonicTime,
  // What was still unreadable after the last retry.
  failed_twice: Set<Text> = Set(),
  has_published: Bool = false,
  // A failed save is logged once between retries, since the line itself may cause an event.
  has_logged_failed_save: Bool = false,
}

// Keeps the curve current until the task is canceled. It fails only if the first curve can't be
// written, which is likelier to be a mistake than a passing fault.
pub fn run(top: Path, take calibration: Calibration, rescan_interval: Duration) {
  now = Clock.monotonic()
  var watcher = Watcher {
    top,
    calibration,
    rescan_interval,
    next_rescan: now,
    next_retry: now + retry_interval,
  }

  watcher.rescan("start")
  loop {
    watcher.publish() catch e {
      if not watcher.has_published { fail e }
      if not replace(edit watcher.has_logged_failed_save, true) {
        logging.error("can't write the curve", [("reason", "{e}")])
      }
    }

    watcher.unwatched.extend(watcher.calibration.unreadable_paths())
    news = watcher.events.wait(watcher.time_left())
    if tasks.is_canceled() { return }
    watcher.handle(news)
  }
}

// Until a rescan or a retry is due.
fn Watcher.time_left(self) -> Duration {
  max(min(@next_rescan, @next_retry) - Clock.monotonic(), 0s)
}

fn Watcher.handle(edit self, news: News) {
  @unwatched.add_all(news.unwatched)
  if news.rescan_reason is some(reason) {
    @rescan(reason)
  } else if Clock.monotonic() >= @next_rescan {
    @rescan(if @events.is_watching() { "schedule" } else { "unwatched" })
  } else if @calibration.has_tree_moved() {
    @rescan("tree_replaced")
  } else if not news.paths.is_empty() {
    @calibration.refresh(news.paths.keys(), edit @events)
  }

  if Clock.monotonic() >= @next_retry { @retry() }
  if @has_access_returned() { @rescan("access_returned") }
}

// Whether a folder that may have no watch can now be read. The watch doesn't go back for those that
// it missed when a folder above them opens, or when access returns with no event.
fn Watcher.has_access_returned(edit self) -> Bool {
  unreadable = Set.of(@calibration.unreadable_paths())
  readable =
    @unwatched.filter(path => not listing.is_within_any(path, above => unreadable.has(above)))
  for path in readable { @unwatched.swap_remove(path) }
  readable.any(path => @calibration.may_be_folder(path))
}

// The watch is started again, since the old one stays on a folder that the path may have left. It
// begins before the scan, so that no change can fall between the two. Without one, the tree is
// polled.
fn Watcher.rescan(edit self, reason: LogLine) {
  claim before Calibration.scan(_, _, _) { file_watch.watch_tree called }
  claim Calibration.scan called

  @calibration.pin_tree()
  @events = Events.unwatched()
  @unwatched.clear()
  {
    @events = Events.watching(@top)
  } catch e {
    logging.error("can't watch the tree", [("reason", "{e}")])
  }

  if @calibration.has_tree_moved() { @events = Events.unwatched() }  // It may be on either folder.
  @calibration.scan(reason, edit @events)
  interval = if @events.is_watching() {
    @rescan_interval
  } else {
    min(retry_interval, @rescan_interval)
  }

  @next_rescan = Clock.monotonic() + interval
}

fn Watcher.retry(edit self) {
  @calibration.retry(edit @events)
  @failed_twice = Set.of(@calibration.unreadable_paths())
  @has_logged_failed_save = false
  @next_retry = Clock.monotonic() + retry_interval
}

// A path that can't be read gets a second try before a curve goes out without it, so that a passing
// fault doesn't show on the dashboards.
fn Watcher.publish(edit self) {
  if @calibration.unreadable_paths().any(path => not @failed_twice.has(path)) { return }
  @calibration.publish()
  @has_published = true
}
