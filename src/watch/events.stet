// Gathers what the system says has changed in the tree. An event only says where to look again.
import file_watch { TreeWatch }
import logging
import system
import tasks
import unix { Change }
import /src/logs/listing

// A burst of events, such as a rotation's, is gathered for this long and handled as one.
const settle_time = 50ms

internal const retry_interval = 5s

// The system's whole queue fits in this many reads. A busy writer would never let it run dry.
const max_queued_reads = 100

// What a burst of events calls for.
internal data News {
  paths: Set<Text> = Set(),
  // The folders whose mode may have changed.
  altered: Set<Text> = Set(),
  // The folders that the watch may have been kept out of.
  unwatched: Set<Text> = Set(),
  rescan_reason: LogLine? = none,
}

internal type Events {
  watch: TreeWatch? = none,
  has_failed: Bool = false,
  // What has been gathered, and not yet returned by `wait`.
  news: News = News {},
}

internal fn Events.unwatched() -> Events { Events {} }

internal fn Events.watching(top: Path) -> Events {
  var events = Events { watch: file_watch.watch_tree(top, []) }

  // If a folder is closed just as the watch goes through it, what's passed over isn't reported.
  events.catch_up()
  events.news.unwatched.add_all(events.news.altered)
  events
}

internal fn Events.is_watching(self) -> Bool { @watch is not none }

// Returns after a burst of events, or after `time_left` if there's none.
internal fn Events.wait(edit self, time_left: Duration) -> News {
  if not @news.paths.is_empty() or @news.rescan_reason is not none or @gather(time_left) {
    tasks.limit_waits(settle_time, () => {
      while @gather(forever) {}
    })
  } else if @watch is none {
    _ = tasks.sleep(time_left)
  }

  if @has_failed { _ = tasks.sleep(retry_interval) }  // A new watch may fail in the same way.
  replace(edit @news, News {})
}

// Gathers the events that have already come.
fn Events.catch_up(edit self) {
  for _ in 0..max_queued_reads {
    if not @gather(1ms) { return }
  }
}

// Returns false if no event came in time. None is waited for once a rescan is called for.
fn Events.gather(edit self, time_limit: Duration) -> Bool {
  if @news.rescan_reason is not none { return false }
  edit watch = @watch else return false
  changes = tasks.limit_waits(time_limit, () => watch.next()) catch e {
    logging.error("the watch failed", [("reason", "{e}")])
    @has_failed = true
    @news.rescan_reason = "watch_failed"
    return false
  }

  some(burst) = changes else return false
  for change in burst { @news.add(change) }
  true
}

fn News.add(edit self, change: Change) {
  match change.kind {
    :events_lost => @rescan_reason = "events_lost"
    :watch_ended => @rescan_reason = "tree_removed"
    :created | :removed | :written | :closed_after_write | :metadata_changed | :moved_away
        | :moved_here | :unreadable => {
      path = system.decode_file_name(change.name)
      if listing.is_ignored(path) { return }
      if change.is_folder and change.kind is :metadata_changed { @altered.add(path) }
      if change.kind is :unreadable { @unwatched.add(path) }
      @paths.add(path)
    }
  }
}
