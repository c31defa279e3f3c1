// Passes changes to a fit in batches, so that a branch isn't joined again for each one.
pub module

import ./fit { Fit }
import ./tallies { Entry }

const batch_size = 1 << 20

pub type Feed {
  fit: Fit,
  pub readonly batch: List<Entry> = [],
  pub readonly has_changes: Bool = false,
}

pub fn Feed.new(take fit: Fit) -> Feed { Feed { fit } }

pub fn Feed.add(edit self, change: Entry) {
  @has_changes = true
  @batch.push(change)
  if @batch.size == batch_size { @fit.apply(replace(edit @batch, [])) }
}

// Returns the fit, with every change applied.
pub fn Feed.finish(take self) -> Fit {
  @fit.apply(take @batch)
  take @fit
}
