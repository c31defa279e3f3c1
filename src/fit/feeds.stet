// Passes changes to the fit of each scope.
pub module

import ./feed { Feed }
import ./fit { Fit }
import ./points { Point }
import ./scopes { Scope }
import ./tallies { Measure, point_total, total }

// A scope that has no points has no fit.
pub type Fits = Map<Scope, Fit>

pub type Feeds {
  // A fit moves from `unchanged` to `open` at its first change.
  unchanged: Fits,
  pub readonly open: Map<Scope, Feed> = Map(),
  // The fits as they were handed over.
  pub readonly first_fits: ProofOnly<Fits>,
}
  claim every scope, _ in @open { not @unchanged.has(scope) }
  claim if @open.is_empty() { identical(@unchanged, @first_fits) }

pub spec fn total_in(fits: Fits, scope: Scope, measure: Measure) -> Int {
  if fits.get(scope) is some(fit) { total(fit.entries(), measure) } else { 0 }
}

// What the fit of `scope` will hold once every change is applied.
pub spec fn Feeds.total(self, scope: Scope, measure: Measure) -> Int {
  if @open.get(scope) is some(feed) {
    feed.total(measure)
  } else {
    total_in(@unchanged, scope, measure)
  }
}

pub fn Feeds.new(take fits: Fits) -> Feeds {
  claim every scope: Scope, measure: Measure {
    result.total(scope, measure) == total_in(old fits, scope, measure)
  }

  claim identical(result.first_fits, old fits)

  Feeds { first_fits: proof_only(fits), unchanged: fits }
}

pub fn Feeds.has_changes(self) -> Bool { not @open.is_empty() }

pub fn Feeds.add(edit self, scope: Scope, points: [Point]) {
  claim every other: Scope, measure: Measure {
    @total(other, measure) - (old self).total(other, measure)
      == if other == scope { point_total(points, measure) } else { 0 }
  }

  if points.is_empty() { return }
  @open_feed(scope)
  @open[scope].add(points)
}

pub fn Feeds.withdraw(edit self, scope: Scope, points: [Point]) {
  claim every other: Scope, measure: Measure {
    (old self).total(other, measure) - @total(other, measure)
      == if other == scope { point_total(points, measure) } else { 0 }
  }

  if points.is_empty() { return }
  @open_feed(scope)
  @open[scope].withdraw(points)
}

fn Feeds.open_feed(edit self, scope: Scope) {
  claim @open.has(scope)
  claim every other: Scope, measure: Measure {
    @total(other, measure) == (old self).total(other, measure)
  }

  if not @open.has(scope) {
    @open[scope] = Feed.new(@unchanged.swap_remove(scope) else Fit.new())
  }
}

// Returns the fits, with every change applied.
pub fn Feeds.finish(take self) -> Fits {
  claim every scope: Scope, measure: Measure {
    total_in(result, scope, measure) == (old self).total(scope, measure)
  }

  claim (old self).has_changes() or identical(result, (old self).first_fits)

  var fits = take @unchanged, open = take @open
  while not open.is_empty() {
    invariant every other, _ in open { not fits.has(other) }
    invariant every other: Scope, measure: Measure {
      (old self).total(other, measure)
        == if open.get(other) is some(feed) {
          feed.total(measure)
        } else {
          total_in(fits, other, measure)
        }
    }

    invariant (old self).has_changes() or open.is_empty() and identical(fits, (old self).first_fits)

    scope = copy open.key_at(0)
    fit = (open.swap_remove(scope) else never).finish()
    if not fit.blocks().is_empty() { fits[scope] = fit }
  }

  fits
}
