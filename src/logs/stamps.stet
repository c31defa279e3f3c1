// What a listing shows of each log and folder, so that a later one can tell what has changed.
import io
import system { FileTime }

// A disk's clock moves in ticks, and a second change within one leaves a file's times as they were.
const tick = 20ms

// `changed` is a time that a writer can't set back, as it can the one in `stat`.
internal data Stamp { stat: io.Stat, changed: FileTime }

internal data Stamps {
  // When the listing began.
  time: Moment = Moment.from_ms(0),
  logs: Map<Text, Stamp> = Map(),
  folders: Map<Text, io.Stat> = Map(),
}

// Returns the logs that have come, gone or changed, or that may have.
internal fn Stamps.logs_changed_since(self, before: Stamps) -> Set<Text> {
  var changed = Set<Text>()
  for name, stamp in before.logs {
    if @logs.get(name) != stamp or before.is_too_recent(stamp.changed) { changed.add(name) }
  }

  for name, _ in @logs {
    if not before.logs.has(name) { changed.add(name) }
  }

  changed
}

// Whether the log has been written to without growing. If it goes back and forth between two
// versions, a checksum can meet the same mix of them as the read did.
internal fn Stamps.shows_rewrite(self, name: Str, before: Stamps) -> Bool {
  @logs.get(name) is some(now)
    and before.logs.get(name) is some(then)
    and now.stat.modified != then.stat.modified
    and now.stat.size <= then.stat.size
}

// Whether no name can have come to or gone from any folder.
internal fn Stamps.has_same_folders(self, before: Stamps) -> Bool {
  @folders == before.folders and not @folders.any((_, stat) => before.is_too_recent(stat.modified))
}

fn Stamps.is_too_recent(self, change: FileTime) -> Bool { change.moment() > @time - tick }
