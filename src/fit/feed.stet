// Passes changes to a fit in batches, so that a branch isn't joined again for each one.
pub module

import ./fit { Fit }
import ./points { Point }
import ./tallies { Entry, Measure, point_total, share, total }

const batch_size = 1 << 20

pub type Feed { fit: Fit, pub readonly batch: List<Entry> = [] }

// What the fit will hold once the batch is applied.
pub spec fn Feed.total(self, measure: Measure) -> Int {
  total(@fit.entries(), measure) + total(@batch, measure)
}

pub fn Feed.new(take fit: Fit) -> Feed {
  claim every measure: Measure { result.total(measure) == total((old fit).entries(), measure) }

  Feed { fit }
}

pub fn Feed.add(edit self, points: [Point]) {
  claim every measure: Measure {
    @total(measure) == (old self).total(measure) + point_total(points, measure)
  }

  for at, point in points {
    invariant every measure: Measure {
      @total(measure) == (old self).total(measure) + point_total(points[..at], measure)
    }

    @push(Entry.adding(point))
  }
}

pub fn Feed.withdraw(edit self, points: [Point]) {
  claim every measure: Measure {
    @total(measure) == (old self).total(measure) - point_total(points, measure)
  }

  for at, point in points {
    invariant every measure: Measure {
      @total(measure) == (old self).total(measure) - point_total(points[..at], measure)
    }

    @push(Entry.withdrawing(point))
  }
}

fn Feed.push(edit self, change: Entry) {
  claim every measure: Measure {
    @total(measure) == (old self).total(measure) + share(change, measure)
  }

  @batch.push(change)
  if @batch.size == batch_size { @fit.apply(replace(edit @batch, [])) }
}

// Returns the fit, with every change applied.
pub fn Feed.finish(take self) -> Fit {
  claim every measure: Measure {
    total(result.entries(), measure) == (old self).total(measure)
  }

  @fit.apply(take @batch)
  take @fit
}
