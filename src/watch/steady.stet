// Reads logs until what's held of them is something that the tree really had.
//
// A pass over the logs isn't one instant. So each is followed by a review, and is made again for
// what has changed, until one has met nothing but appends and new logs.
import tasks
import /src/fit/feeds { Feeds }
import /src/logs/ledger { Ledger, is_in_step }
import ./events { Events }

// If whoever disturbed a log is still at work, a pause before the review lets it see that. Each
// pause is a step longer than the last.
const pause_step = 25ms
const max_pause = 100ms

internal fn read(edit ledger: Ledger, paths: [Text], edit events: Events, edit feeds: Feeds) {
  claim is_in_step(old ledger, ledger, old feeds, feeds)
  claim after Ledger.reconcile(_, _, _) returned _ { Ledger.review called }

  ledger.reconcile(paths, edit feeds)
  var pass = ledger.take_pass()
  var looked_at = Set.of(paths), has_baseline = pass.had_baseline(), pause = 0s
  loop {
    invariant is_in_step(old ledger, ledger, old feeds, feeds)

    events.catch_up()
    heard = events.paths_heard_of()
    review = ledger.review(pass, looked_at.keys(), heard)
    var disturbed = events.take_departures(name => ledger.tree.has_log_name(name))
    disturbed.add_all(review.disturbed)
    if disturbed.is_empty() and (review.is_quiet or has_baseline) { return }

    // The next pass goes by this review's listing, which has to have been watched.
    if events.start_on_demand() { continue }

    looked_at.extend(heard)
    ledger.reconcile(review.changed.union(events.take_paths()).keys(), edit feeds)
    pass = ledger.take_pass_after(review)
    has_baseline = true
    if disturbed.has_any(review.changed) {
      pause = min(pause + pause_step, max_pause)
      _ = tasks.sleep(pause)
    }
  }
}
