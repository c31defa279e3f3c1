// Keeps each log's points in the fits that its names and the last day call for.
part of ledger

// The last day, and one log that has a point and a name with that day.
type Newest { day: Date, id: FileId }

// Whether `log`, which has `names`, is in just the curves that it belongs to, and gives no reason
// for a later last day.
spec fn is_placed(log: Contribution, names: Set<Text>, plan: Plan, last_day: Date?) -> Bool {
  (every scope: Scope {
    scope == everything or log.is_in(scope) == plan.includes(names, scope, last_day)
  }) and if plan.has_windows() { is_no_later(log, names, last_day) } else { true }
}

spec fn is_no_later(log: Contribution, names: Set<Text>, day: Date?) -> Bool {
  log.contents.points.size == 0 or every name in names { not is_later(day_of(name), day) }
}

spec fn Ledger.has_point_on(self, id: FileId, day: Date) -> Bool {
  @logs.get(id) is some(log)
    and log.contents.points.size > 0
    and any name in @names.names_of(id) { day_of(name) == day }
}

// Whether the last day is the latest day of any name whose log has a point.
spec fn Ledger.has_true_last_day(self) -> Bool {
  (every id, log in @logs { is_no_later(log, @names.names_of(id), @last_day()) })
    and if @newest is some(newest) { @has_point_on(newest.id, newest.day) } else { true }
}

// Whether each log is in just the curves that it belongs to, by the right last day.
pub spec fn Ledger.is_settled(self) -> Bool {
  (@plan.has_one_curve()
      or every id, log in @logs { is_placed(log, @names.names_of(id), @plan, @last_day()) })
    and (not @plan.has_windows() or @has_true_last_day())
}

// It's none if there are no windows.
pub fn Ledger.last_day(self) -> Date? { @newest?.day }

// Counts the logs that have no name with a day.
pub fn Ledger.undated_count(self) -> Int {
  @logs.count((id, _) => @names.names_of(id).all(name => day_of(name) is none))
}

// This has to come before any change to a file's names or points.
fn Ledger.note_change(edit self, id: FileId) {
  if not @plan.has_one_curve() { @unplaced.add(id) }
}

// Moves points to the fits that they belong to after a `reconcile`. They're in memory, so nothing
// is read. Waiting until now keeps the windows still while the last day's log is being replaced.
pub fn Ledger.place_logs(edit self, edit feeds: Feeds) {
  claim is_in_step(old self, self, old feeds, feeds)
  claim @is_settled()
  claim never uses files

  if @plan.has_windows() { @update_last_day() }
  while not @unplaced.is_empty() { @place(@unplaced.key_at(@unplaced.size - 1), edit feeds) }
}

fn Ledger.place(edit self, id: FileId, edit feeds: Feeds) {
  proved require not @plan.has_windows() or @has_true_last_day()
  claim not @plan.has_windows() or @has_true_last_day()
  claim is_in_step(old self, self, old feeds, feeds)

  scopes = @plan.scopes_for(@names.names_of(id), @last_day())
  if edit @logs.get(id) is some(log) { log.move_to(scopes, edit feeds) }
  @unplaced.swap_remove(id)
}

// The logs that haven't changed are looked at only if the last day may have moved.
fn Ledger.update_last_day(edit self) {
  proved require @plan.has_windows()
  claim identical(self, Ledger { ..old self, unplaced: @unplaced, newest: @newest })
  claim @has_true_last_day()

  var candidates = @unplaced.keys()
  if @newest is some(known) { candidates.push(known.id) }
  var newest = @newest_among(candidates)
  prove every id, log in @logs {
    is_no_later(log, @names.names_of(id), if @unplaced.has(id) { newest?.day } else { @last_day() })
  }

  if is_later(@last_day(), newest?.day) { newest = @newest_among(@logs.keys()) }
  prove every id, log in @logs { is_no_later(log, @names.names_of(id), newest?.day) }
  if newest?.day != @last_day() { @unplaced.extend(@logs.keys()) }
  @newest = newest
}

fn Ledger.newest_among(self, ids: [FileId]) -> Newest? {
  claim if result is some(newest) { @has_point_on(newest.id, newest.day) }
  claim every id in ids {
    if @logs.get(id) is some(log) { is_no_later(log, @names.names_of(id), result?.day) }
  }

  var newest: Newest? = none
  for at, id in ids {
    invariant if newest is some(best) { @has_point_on(best.id, best.day) }
    invariant every done in ids[..at] {
      if @logs.get(done) is some(log) { is_no_later(log, @names.names_of(done), newest?.day) }
    }

    log = @logs.get(id) else continue
    if log.contents.points.is_empty() { continue }
    spec before = newest?.day
    names = @names.names_of(id)
    for name in names {
      invariant if newest is some(best) { @has_point_on(best.id, best.day) }
      invariant not is_later(before, newest?.day)
      invariant every seen in names { _rest.has(seen) or not is_later(day_of(seen), newest?.day) }

      if day_of(name) is some(day) and is_later(day, newest?.day) { newest = Newest { day, id } }
    }
  }

  newest
}
