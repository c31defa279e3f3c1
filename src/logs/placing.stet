// Keeps each log's points in the fits that its names call for.
part of ledger

// Whether the log of the file `id` is in just the curves that it belongs to.
spec fn is_placed(log: Contribution, id: FileId, names: Names, plan: Plan) -> Bool {
  every scope: Scope {
    scope == everything or log.is_in(scope) == plan.includes(names.names_of(id), scope)
  }
}

pub spec fn Ledger.is_settled(self) -> Bool {
  @plan.has_one_curve() or every id, log in @logs { is_placed(log, id, @names, @plan) }
}

// This has to come before any change to a file's names or points.
fn Ledger.note_change(edit self, id: FileId) {
  if not @plan.has_one_curve() { @unplaced.add(id) }
}

// Moves the points of the logs that `reconcile` has changed to the fits that they now belong to.
// They're in memory, so nothing is read.
pub fn Ledger.place_logs(edit self, edit feeds: Feeds) {
  claim is_in_step(old self, self, old feeds, feeds)
  claim @is_settled()

  for id in replace(edit @unplaced, Set()) {
    edit log = @logs.get(id) else continue
    log.move_to(@plan.scopes_for(@names.names_of(id)), edit feeds)
  }
}
