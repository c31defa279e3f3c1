# Notes

## Open questions
None.

## Rules that must always hold
1. The fitted rate never goes down as the score goes up.
2. A block's rate is the weighted mean of the outcomes of exactly the points inside it, and every
   point is in one block.
3. Whatever was appended and withdrawn before, the curve is the one that a fit from scratch gives
   for the points now on disk. So blocks split again when the point that merged them goes.
4. A point from a truncated, replaced or removed part of a file never stays in the curve, even if
   the event was missed.
5. A dashboard never reads half a curve, and the logs are never changed.
6. A bad line or an unreadable file is logged, and doesn't stop the rest from being followed.
7. A line is read in the order of the nearest header above it in its own log, however the bytes
   arrived.
8. Each point on disk counts once, and one that was cut or replaced stays under none of the file's
   names.
9. After any changes, each curve is the one that a fit from scratch gives for exactly the files that
   now belong to it, each counted once. Rules 1 to 8 hold for every curve.
10. All curves in one saved file are of the same state of the logs, with the same last day.
11. The whole tree's curve of all history is the same with `--by-region` and `--days` as without.
12. The program has no access outside LOGS, except to CURVE.
13. With `--score-places N`, every score in the curve's file has exactly N places.
14. In each curve as it's written, every point's score falls in exactly one row.
15. Every folder whose logs are in the curve is followed, or a warning says otherwise.
16. A saved curve never mixes two versions of a log, and never silently leaves out or doubles points
    because they were moved while being read. README.md lists the changes that can't be noticed.
17. Appends and new logs alone never make the program give up, or wait without end.

## Other rules
- A log name's region is the first folder of its path below LOGS, and its day is the last real date
  in that path. A file is in a curve if one of its log names fits both the region and the window.
- The last day is the latest day of any name whose log has a point. A window is the N calendar days
  that end with it, so it moves back as well as forward. A log that can't be read has no points.
- A date's digits are ASCII, and its year is from 0000 to 9999.
- A region's name is written, and sorted, as the bytes of its folder's name, even if they aren't
  UTF-8. A carriage return in it counts as a line break.
- `undated=N` counts files and not names, including logs that have no points.
- An append reads no other log and refits no history, and neither does a move of the windows.
- Points with the same score are always in one block, and neighbors with exactly equal rates are
  merged. A score between two blocks is in neither, and is left to the dashboard.
- `--score-places` rounds the decimal that the curve shows without it, and not the log's own text.
  So a log's `0.14499999999999999`, which is the same float as `0.145`, is `0.15` at two places.
- With no points, the curve is just its header.
- Scores are 64-bit floats. Outcomes and weights are rounded to nine places before their ranges are
  checked, with no warning, so a weight that rounds to 0 is malformed. One with more places is read
  as a float first, so only its first 15 digits are sure to count.
- Blank lines, lines that begin with `#`, headers, a byte-order mark and a carriage return are
  skipped without a warning. Only a header's fields can be quoted.
- A line of more than 64 KiB is malformed.
- A file's first 20 malformed lines are named. The count of the rest is logged when it reaches 1, 2,
  4 and so on, and each rescan logs the total for the tree.
- The first line after a hole of zero bytes is malformed, since it may be just the tail of a line. A
  hole is left if a log is truncated while a writer that doesn't append has it open.
- A last line with no newline doesn't count, since `0.5,1,2` may be the start of `0.5,1,25`.
  `--once` names each such log in a warning, and still exits with 0.
- A rotated file's name decides whether it counts. `eu.log` rotated to `eu.log.1` no longer has a
  log's suffix, so its points go. Renamed to `eu-old.log`, it still counts.
- Hidden files and folders, and pipes, are ignored. So is `lost+found` directly under LOGS, whether
  or not it can be read. Deeper down it's an ordinary folder.
- Symbolic links aren't followed. One that leads out of the tree, whatever its name and whether or
  not its target exists, is named in a warning when it's first seen, and not again at each rescan.
  A hidden link, one named `lost+found` directly under LOGS, a loop or one that stays in the tree
  gets no warning. One that's seen to go or to stay in, and then leads out, is named again.
- A link that leaves the tree and comes back through another link outside is warned of as leading
  out. The exception is the link that LOGS itself goes through. A way back by LOGS's own absolute
  path gets no warning, and one that may be by a relative LOGS gets the "may lead out" warning.
- Where the program can't tell, the warning is that the link "may lead out". That's so if it comes
  back by `..` from a folder outside, or if its target is behind a folder that can't be read, unless
  it's a relative link that never goes above LOGS.
- A file with several log names is one log, and messages call it by one of them. Its points go with
  the last name. Copies are separate files, and each counts.
- A change through any of a file's log names shows at once. One through another name (outside the
  tree, hidden, without a log's suffix, or gone before it was seen) may wait for a rescan. So may a
  write by a program that still has the file open under a name that's been removed.
- A file that changes in any way but an append is logged as withdrawn whole, and is then read again.
- Lines and logs that arrive during `--once` may or may not be in its curve.
- A log that's withdrawn because it never holds still has `reason=changing`. It's warned of once, and
  again only if a retry has found it still in between. Removing a log, or changing its modification
  time without making it longer, counts as not holding still.
- A log that's rewritten as it's read may get a warning of a malformed line that neither version has.
- A log or folder that can't be read is retried every 5 seconds. The curve waits for the first
  retry, and after that is written without it. `--once` writes no curve, and exits with 1.
- When a folder that couldn't be read can be again, the tree is watched afresh and rescanned, with
  `reason=access_returned`. So it is if a folder's mode or times change while a watch is being set up.
- A tree that's missing at the start is an error. One that goes later counts as unreadable, so the
  curve is empty until it's back.
- If LOGS comes to lead elsewhere, as when a link is repointed, it's rescanned within 5 seconds.
- If the tree can't be watched, it's rescanned every 5 seconds until it can be.
- If the first curve can't be written, the program exits with 1. Later, it tries again within 5
  seconds, and logs that once in each 5. Each rescan writes the curve, even if nothing has changed.
- Nothing but the curve is saved, so each start reads the whole tree.
- A wrong command line exits with 2. That includes a CURVE that's a link into the tree, even to a
  file that isn't there yet. One that comes to lead there later counts as a curve that can't be
  written.
