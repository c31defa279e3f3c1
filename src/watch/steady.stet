// Reads logs until what's held of them is something that the tree really had.
//
// A pass over the logs isn't one instant. So each is followed by a review, and is made again for
// what has changed, until one has met nothing but appends and new logs.
import tasks
import /src/fit/feeds { Feeds }
import /src/logs/ledger { Ledger, is_in_step }
import ./events { Events }

// If whoever disturbed a log is still at work, a pause before the review lets it see that. Each
// pause is a step longer than the last.
const pause_step = 25ms
const max_pause = 100ms

// However slow the passes are, one change spoils fewer than this many.
const min_spoiled_passes = 5

// How long logs may keep changing before they're given up on. Those in `restless` already have
// been, and aren't waited for again.
internal data Patience { time: Duration, restless: Set<Text> = Set() }

// Returns the paths that it gave up on. Any of their logs that was still changing is left out.
internal fn read(
  edit ledger: Ledger,
  paths: [Text],
  patience: Patience,
  edit events: Events,
  edit feeds: Feeds,
) -> Set<Text> {
  claim is_in_step(old ledger, ledger, old feeds, feeds)
  claim after Ledger.reconcile(_, _, _) returned _ { Ledger.review called }

  ledger.reconcile(paths, edit feeds)
  var pass = ledger.take_pass()
  var looked_at = Set.of(paths), has_baseline = pass.had_baseline(), given_up = Set<Text>()
  var spoiled_passes = 0, deadline = Clock.monotonic() + patience.time

  // Otherwise a restless log would come and go, as reviews happened to fall between its changes.
  if patience.restless.has_any(looked_at) { _ = tasks.sleep(max_pause) }
  loop {
    invariant is_in_step(old ledger, ledger, old feeds, feeds)

    events.catch_up()
    heard = events.paths_heard_of()
    review = ledger.review(pass, looked_at.keys(), heard)
    var disturbed = events.take_departures(name => ledger.tree.has_log_name(name))
    disturbed.add_all(review.disturbed)
    if not disturbed.is_empty() { spoiled_passes += 1 }

    is_too_late = spoiled_passes >= min_spoiled_passes and Clock.monotonic() >= deadline
    for name in disturbed.keys() {
      invariant is_in_step(old ledger, ledger, old feeds, feeds)

      if not is_too_late and not patience.restless.has(name) { continue }
      if review.changed.has(name) { ledger.leave_out(name, edit feeds) }
      disturbed.swap_remove(name)
      given_up.add(name)
    }

    if disturbed.is_empty() and (review.is_quiet or has_baseline) { return given_up }

    // The next pass goes by this review's listing, which has to have been watched.
    if events.start_on_demand() { continue }

    looked_at.extend(heard)
    ledger.reconcile(
      review.paths_to_read().union(events.take_paths()).difference(given_up).keys(),
      edit feeds,
    )
    pass = ledger.take_pass_after(review)
    has_baseline = true
    if disturbed.has_any(review.changed) {
      _ = tasks.sleep(min(pause_step * spoiled_passes, max_pause))
    }
  }
}
