# calibrate

Watches a tree of prediction logs, and keeps an isotonic calibration curve of all their points in a
CSV file. Appended lines are folded into the fit. When a file is truncated, replaced, rotated or
removed, its old points are withdrawn, and blocks that they had merged split again. It can also
keep curves for each region and for the last N days. It runs on Linux.

## Running it
`stet build -o tmp/calibrate` builds it.

    mkdir -p tmp/logs/eu
    printf '0.1,0,1\n0.2,1,1\n0.3,0,3\n0.9,1,2\n' > tmp/logs/eu/2027-01-07.csv
    tmp/calibrate tmp/logs tmp/curve.csv &
    sleep 1; cat tmp/curve.csv

prints a row for each block of scores:

    min_score,max_score,rate,weight,points
    0.1,0.1,0.000000000,1,1
    0.2,0.3,0.250000000,4,2
    0.9,0.9,1.000000000,2,1

Cut the log to its first two lines, and 0.2 gets a block of its own, with a rate of 1:

    truncate -s 16 tmp/logs/eu/2027-01-07.csv
    sleep 1; cat tmp/curve.csv
    kill $!

| Option | What it does |
|-|-|
| `--by-region` | Adds curves for each region. |
| `--days N` | Adds a window of the last N days, from 1 to 3660, for the whole tree and, with `--by-region`, for each region. It can be repeated. |
| `--score-places N` | Rounds the scores to N decimal places, from 0 to 9, before every curve's fit, and writes them with exactly N. |
| `--suffix SUFFIX` | Says how a log's name ends, in place of `.csv` and `.log`. It can be repeated. |
| `--rescan-every 10m` | Sets how often the whole tree is checked for changes that had no event, such as another machine's writes over NFS. Lost events cause a rescan at once. |
| `--once` | Writes the curve and exits, or writes none and exits with 1 if a log can't be read or keeps changing. It warns of each log whose last line has no newline. |

A line is `score,outcome,weight`, separated by commas or by whitespace, and counts once its newline
is written. The score is any finite number, the outcome is from 0 to 1, and the weight is from
0.000000001 to 1,000,000,000. Weights are rounded to nine places, so scale very small ones up:
the rates depend only on how the weights in the whole tree compare.

A header changes the order of the lines below it in its log, until the next header. Its three fields
are `score`, `outcome` and `weight`, each once, in any order and letter case, and each may be in
double quotes. No other names are understood: `label,prediction,weight` is a malformed line, and the
lines below it are still read in the order that held before it.

A file counts once, however many hard links to it the tree has. Symbolic links aren't followed, and
one that leads out of the tree gets a warning. The program may read no file outside the tree.

The curve's file has to be outside the tree. Withdrawn files, rescans and malformed lines are logged
to standard error. NOTES.md has the finer rules.

With 10 million different scores in 200 files, it starts in 7 s and holds about 1.2 GB, and an append
shows in the curve after 55 ms, of which 50 are a wait for more events. To be sure that a change was
only an append, it checksums that one file again, and twice if it's still growing. A very large file is slower for that, and so is a
curve with very many blocks, which needs more memory too: 2.6 GB for 2 million of them.

## Logs that change while they're read
After each read, the program looks at those logs again before it saves. If one has been moved, cut or
rewritten meanwhile, it reads again what has changed. So a rotation or a re-export that lands in the
middle of a read only delays the curve. The second look costs about 20 microseconds for each log, which
doubles the start for a tree of tiny ones: 3 s for 80,000, each in its own folder.

**It gives up** once logs have been moved, removed, cut or rewritten during five tries, and it has kept
trying for 20 seconds with `--once`, or for 5 seconds when live. Appends and new logs never count.
- `--once` writes no curve, says that the logs kept changing, and exits with 1.
- A live program warns of each such log, and saves the curves without it. It then follows the other
  logs without waiting for that one, and takes it back when it holds still, within 5 seconds. Logs
  that keep moving to new names hold up each save for the 5 seconds.

**It can't notice** these:
- A writer that's only partway. A half-finished export looks like a short log, and a log that has been
  copied but not yet emptied looks like two. The curve is then of what the tree really held. To avoid
  that, write under a hidden name, and rename.
- A rewrite that leaves a file's size and all its times as they were. That can be so through a memory
  map, or on a disk whose clock ticks less often than every 20 ms or whose times are cached, as on NFS.
  Setting the modification time back doesn't hide one.
- A change that's undone before the second look, if the log also grew or had its time set back.
- Points that are moved again during a later try, by a move that has no event. Moves have none if
  another machine makes them, if the tree can't be watched, or if events are lost.

## Regions and windows
With `--by-region` or `--days`, all the curves go in the one file, and each row begins with three
more fields. On the first example's log, before it was cut, `--by-region --days 7` gives

    region,days,last_day,min_score,max_score,rate,weight,points
    ,,,0.1,0.1,0.000000000,1,1
    ...
    ,7,2027-01-07,0.1,0.1,0.000000000,1,1
    ...
    eu,,,0.1,0.1,0.000000000,1,1
    ...
    eu,7,2027-01-07,0.9,0.9,1.000000000,2,1

`region` is empty for the whole tree, and `days` and `last_day` are empty for all history. The whole
tree comes first, and then regions in byte order. Within each, all history comes first, and then
windows from shortest to longest. A curve with no points has no rows. A region's name is quoted as
CSV if it has a comma, a double quote or a line break.

Regions and days come only from the logs' paths below LOGS, which limits how a tree can be laid out:
- **A region is the first folder.** A log directly under LOGS counts only for the whole tree. With
  `2027-01-07/eu.csv`, the region would be `2027-01-07`.
- **A day is the last real date that's written `YYYY-MM-DD`,** with no digit directly before or after
  it. `eu/2027-01-07.csv` and `eu/2027-01-07/a.log` have one, and `20270107.csv` and `2027/01/07.csv`
  don't. All of a log's lines count for that day.
- **A name with no day is in no window.** With `--days`, the `scanned` line ends with `undated=N`,
  the number of logs that have no dated name.

A window is the N calendar days that end with the *last day*: the latest day of any name whose log
has a point, in any region. The clock plays no part, so one log that's misdated far ahead moves every
window there until it's renamed or removed. A file with several names is in a curve, once, if one of
them fits both the region and the window.

Each curve has its own fit, so memory and the time to start grow with the number of curves that a
point is in. With 10 million scores in a year of five regions, `--by-region --days 7 --days 30` starts
in 12 s and holds 1.9 GB. An append still shows after 55 ms, and a new day after 180 ms.

## Scores to a set number of places
Without `--score-places`, a score is the shortest decimal that identifies it, such as
`0.000947371125867339` or `1e-7`. With it, that decimal goes to the nearest number that has N places,
and a tie goes away from zero, as in a spreadsheet:

| Without the option | `--score-places 2` | `--score-places 0` |
|-|-|-|
| `0.145` | `0.15` | `0` |
| `-0.125` | `-0.13` | `0` |
| `1e-7` | `0.00` | `0` |
| `1e+21` | `1000000000000000000000.00` | `1000000000000000000000` |

Scores that are written alike are one score, and each curve is the fit of the rounded scores. So a
score has just one rate: at two places, `0.121,0,1` and `0.124,1,1` give `0.12,0.12,0.500000000,2,2`.

## What's proved
The proofs cover what the program does with the logs that it looks at. That it notices every change,
and how soon the curve shows it, is only tested.

Each curve's fit, after any additions and withdrawals:
- The rates rise with the score, and blocks don't overlap. Rounding never puts two rates out of
  order.
- Every point is in a block, and a block's count and weight are those of exactly the points inside
  it. Its rate is their weighted mean, to the nearest billionth.
- Adding or withdrawing a point changes the totals at its score by just that point, and no others.
- The blocks are those of a fit from scratch, and depend only on the points that remain. No block
  stays merged if its lower scores have a lower rate than the rest.
- Adding or withdrawing a point goes back to the totals of at most 64 scores. That doesn't limit its
  time, since it leaves out joining the blocks up again and rebalancing the fit's search tree.

Reading the logs:
- A log's points are just those of its finished lines, each read in the column order of the nearest
  header above it, however the bytes were cut into appends. Every log is read with the same
  `--score-places`.
- Just after a log is read, the program holds the points that are in it and no others, whatever it
  held before. That's if the file holds still meanwhile, and a rewrite doesn't happen to have the
  same 64-bit checksum as what it replaced.
- A file's points are held once, however many names it has, and go when its last name is seen to go.
- When the program looks at a file or a folder, it reads each log that it finds there, and each that
  used to be there and still has another name. That read drops one only if it can't be read or has no
  name left.
- Each read of the logs is followed by a second look. What that concludes is only tested.
- A rescan tries to start watching the tree before it reads it.

Which points are in which curve:
- The whole tree's curve of all history has just the points that are held for the logs, whatever the
  options, and whichever call to the disk fails. What's withdrawn for a file is exactly what was
  added for it.
- A region's or a window's curve has just the points of the files that belong to it, each once. A
  file belongs if one of the names that it's been seen under fits both the region and the window.
- All the windows end on one day, which is the latest in the path of any log that has a point. Moving
  a window reads no file.

The curve's file:
- It's replaced in one step, with the current curves, which are all of one state of the logs. A
  device such as `/dev/stdout` is written directly.
- A save is skipped as needless only if no curve has changed since the last one that succeeded.
- Each save follows a check that the curve's path doesn't lead into the tree. A link that changes in
  the instant between the two isn't noticed.
- The program changes no other file.
- A row that's written to N places has exactly N in both its scores, with no exponent, and with no
  decimal point if N is 0.

The proofs don't rule out a crash. That no total overflows, and that a withdrawal leaves no score with
a negative count or weight, is checked on every change, and the program stops if a check fails.

## What's only tested
- **Which paths are looked at, and when:** watching every folder, even after it or one above it
  couldn't be read, following events, rescanning on
  time, retrying, noticing that LOGS leads to another folder, and keeping up with a writer that never
  pauses.
- **Changes during a read:** that a saved curve never mixes two versions of a log, or lacks or doubles
  points that were moved, and when the program gives up. The tests make each kind of change at every
  file operation of a read, and race the built program.
- **When the curve is saved:** that it follows each change, that it waits up to 5 seconds for a log
  that can't be read, and that a rescan puts back a curve that someone removed or changed.
- **That each option takes effect,** including that `--score-places` reaches every row.
- **What's logged,** and that the program goes quiet even if its own log is in the tree.
- **What's in the tree:** which files are logs, which names are of the same file, which links lead
  out, listing and opening logs, leaving alone the names outside a path that's looked at, and telling
  whether the curve's path leads into the tree.
- **The formats:** parsing one line or header, ordering scores, and the curves' text and order.
- **Which number a score is rounded to,** its sign, that rounding keeps scores in order, and that the
  scores which are written alike are one score in the fit. Only the step that drops digits from a
  whole number is proved to give the nearest. The built program is compared with Python's decimals,
  on ties and on scores of every size.
- **That weights of any allowed size take about as long.**
- **What a name says:** finding its region and its day, comparing days, where a window begins, and
  the count of undated logs.
- **That an append or a move of the windows is cheap:** it reads no other log and lists no folder, and
  the fit's work hardly grows with the history. The built program's CPU time and reads are measured
  on two million scores, and with regions and windows on 730,000.

The tests compare with an independent formula, run generated changes by several writers, fail each
disk call in turn, simulate faults as the loop runs, and overflow the real kernel's queue of events.

## Layout
| Folder | What it has |
|-|-|
| src/fit | Points, rounding scores, exact totals, pooling, the tree that keeps the fit incremental, and batches of changes to each fit |
| src/logs | The format of a line, which files are logs, their names, what each has contributed and to which curves, and whether it held still |
| src/watch | The loop that waits for changes, reading again until the logs hold still, and the curve's file |
| slow | A test of a tree of 80,000 logs, which takes a minute: `slow/many_files.py tmp/calibrate` |
