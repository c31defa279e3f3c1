// Gathers what the system says has changed in the tree. An event only says where to look again.
pub module

import file_watch { TreeWatch }
import logging
import system
import tasks
import unix { Change }
import /src/logs/listing

// A burst of events, such as a rotation's, is gathered for this long and handled as one.
const settle_time = 50ms

internal const retry_interval = 5s

// If no event comes for this long, there's none in the system's queue.
const quiet_time = 3ms

// A read that leaves events in the queue has filled its buffer with more than this many. Waiting
// for a read with none wouldn't do, since a busy writer never lets the queue stay empty.
const full_read_size = 100

// The whole queue fits in this many reads, so any more would be of later events.
const max_queued_reads = 100

// What a burst of events calls for.
internal data News {
  paths: Set<Text> = Set(),
  // The folders whose mode may have changed.
  altered: Set<Text> = Set(),
  // The folders that the watch may have been kept out of.
  unwatched: Set<Text> = Set(),
  // The names that have gone, and whether each was a folder's.
  departures: Map<Text, Bool> = Map(),
  rescan_reason: LogLine? = none,
}

pub type Events {
  watch: TreeWatch? = none,
  // The tree to watch if the need arises.
  on_demand: Path? = none,
  has_failed: Bool = false,
  // What has been gathered, and not yet returned by `wait`.
  news: News = News {},
}

internal fn Events.unwatched() -> Events { Events {} }

internal fn Events.watching(top: Path) -> Events {
  var events = Events { watch: file_watch.watch_tree(top, []) }

  // If a folder is closed just as the watch goes through it, what's passed over isn't reported.
  events.catch_up()
  events.news.unwatched.add_all(events.news.altered)
  events
}

// A single read of a tree that holds still needs no watch, and saves the time of setting one up.
pub fn Events.if_needed(top: Path) -> Events { Events { on_demand: top } }

// Returns true if that started a watch. Without one, listings are all there is to go by.
internal fn Events.start_on_demand(edit self) -> Bool {
  top = @on_demand.take() else return false
  @watch = file_watch.watch_tree(top, []) catch _ { return false }
  true
}

internal fn Events.is_watching(self) -> Bool { @watch is not none }

// Returns after a burst of events, or after `time_left` if there's none.
internal fn Events.wait(edit self, time_left: Duration) -> News {
  if @news.calls_for_work() or @gather(time_left) > 0 {
    tasks.limit_waits(settle_time, () => {
      while @news.rescan_reason is none and @gather(forever) > 0 {}
    })
  } else if @watch is none {
    _ = tasks.sleep(time_left)
  }

  if @has_failed { _ = tasks.sleep(retry_interval) }  // A new watch may fail in the same way.
  replace(edit @news, News {})
}

// Gathers the events that have already come.
internal fn Events.catch_up(edit self) {
  for _ in 0..max_queued_reads {
    if @gather(quiet_time) < full_read_size { return }
  }
}

// Returns the paths that may have changed since the last `wait`.
internal fn Events.paths_heard_of(self) -> List<Text> {
  if @news.rescan_reason is none { @news.paths.keys() } else { [""] }
}

// Returns the paths that have had an event, which the next `wait` then leaves out.
internal fn Events.take_paths(edit self) -> Set<Text> { replace(edit @news.paths, Set()) }

// Returns the logs and folders that have gone since the last call. A listing can miss one that's
// moved while it's under way, and so can the next.
internal fn Events.take_departures(edit self, is_log: fn(Str) -> Bool) -> Set<Text> {
  gone = replace(edit @news.departures, Map())
  Set.of(gone.filter_map((path, is_folder) => if is_folder or is_log(path) {
    copy path
  } else {
    none
  }))
}

// Returns how many events came in time.
fn Events.gather(edit self, time_limit: Duration) -> Size {
  if @has_failed { return 0 }
  edit watch = @watch else return 0
  changes = tasks.limit_waits(time_limit, () => watch.next()) catch e {
    logging.error("the watch failed", [("reason", "{e}")])
    @has_failed = true
    @news.rescan_reason = "watch_failed"
    return 0
  }

  some(burst) = changes else return 0
  for change in burst { @news.add(change) }
  if burst.any(change => change.kind is :watch_ended) { @watch = none }
  burst.size
}

fn News.calls_for_work(self) -> Bool {
  not @paths.is_empty() or not @unwatched.is_empty() or @rescan_reason is not none
}

fn News.add(edit self, change: Change) {
  match change.kind {
    :events_lost => @rescan_reason = "events_lost"
    :watch_ended => @rescan_reason = "tree_removed"
    :created | :removed | :written | :closed_after_write | :metadata_changed | :moved_away
        | :moved_here | :unreadable => {
      path = system.decode_file_name(change.name)
      if listing.is_ignored(path) { return }
      if change.is_folder and change.kind is :metadata_changed { @altered.add(path) }
      if change.kind is :unreadable { @unwatched.add(path) }

      // A folder that's removed is empty by then.
      if change.kind is :moved_away or change.kind is :removed and not change.is_folder {
        @departures[path] = change.is_folder
      }

      @paths.add(path)
    }
  }
}
