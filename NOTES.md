# Notes

## Open questions
- **Does a rotated file still count?** SPEC.md says that its points are withdrawn, and also that the
  fit covers the points on disk. Here the name decides. `eu.log` rotated to `eu.log.1` no longer has
  a log's suffix, so its points go. Renamed to `eu-old.log`, it still counts.
- **Does a last line with no newline count?** Here it doesn't, since `0.5,1,2` may be the start of
  `0.5,1,25`. So an export that leaves out its final newline loses its last point.
- **What of a log that's there but can't be read?** Here its points are withdrawn until it can be,
  since nothing shows that they're still in it. The program's log says so, but the curve doesn't.

## Rules that must always hold
1. The fitted rate never goes down as the score goes up.
2. A block's rate is the weighted mean of the outcomes of exactly the points inside it, and every
   point is in one block.
3. Whatever was appended and withdrawn before, the curve is the one that a fit from scratch gives
   for the points now on disk. So blocks split again when the point that merged them goes.
4. A point from a truncated, replaced or removed part of a file never stays in the curve, even if
   the event was missed.
5. A dashboard never reads half a curve, and the logs are never changed.
6. A bad line or an unreadable file is logged, and doesn't stop the rest from being followed.
