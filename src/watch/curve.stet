// The file that dashboards read.
import system
import time { Date }
import /src/fit/blocks { Block }
import /src/fit/feeds { Fits }
import /src/fit/places { Places, has_places, with_places }
import /src/fit/points { Exact, value_of }
import /src/fit/scopes { Scope }
import /src/fit/tallies { Tally }
import /src/logs/plan { Plan }

const needs_quotes = ascii_set(",\"\r\n")
const billion = 1_000_000_000

// It returns bytes, since a region's name needn't be UTF-8.
internal fn render(plan: Plan, fits: Fits, last_day: Date?) -> List<u8> {
  var file = List<u8>()
  if not plan.has_one_curve() { file.extend("region,days,last_day,") }
  file.extend("min_score,max_score,rate,weight,points\n")
  for scope in fits.keys().sorted_by(scope => position(scope)) {
    start: List<u8> = if plan.has_one_curve() { [] } else { label(scope, last_day) }
    for block in fits[scope].blocks() {
      file.extend(start)
      file.extend(row(block, plan.score_places))
    }
  }

  file
}

// No region's name is empty and no window has 0 days, so the whole tree and all history come first.
fn position(scope: Scope) -> (List<u8>, Int) {
  (system.raw_name_bytes(scope.region else ""), scope.days else 0)
}

// The fields that begin each row of a curve.
fn label(scope: Scope, last_day: Date?) -> List<u8> {
  window = match scope.days {
    some(days) => "{days},{last_day else panic("a window with points has a last day")}"
    none => ","
  }

  system.raw_name_bytes("{quoted(scope.region else "")},{window},")
}

fn quoted(field: Str) -> Text {
  if field.find_in(needs_quotes) is none { field } else { "\"{field.replace("\"", "\"\"")}\"" }
}

fn row(block: Block, score_places: Places?) -> Text {
  claim if score_places is some(count) {
    result.cut(',') is (min_score, some(rest))
      and has_places(min_score, count)
      and has_places(rest.cut(',').0, count)
  }

  (low, high) = (value_of(block.low), value_of(block.high))
  scores = match score_places {
    some(count) => "{with_places(low, count)},{with_places(high, count)}"
    none => "{low},{high}"
  }

  "{scores},{rate(block.tally)},{weight(block.tally)},{block.tally.points}\n"
}

// It's rounded once, from the exact totals. Dividing floats could swap two rates that nearly tie.
fn rate(tally: Tally) -> Exact {
  require tally.weight > 0
  claim 2 * (result.units * tally.weight - tally.hits).abs() <= tally.weight

  billionths = tally.hits.div_round(tally.weight, :half_even) else never
  Exact.units(Int(billionths))
}

pub proof fn rounding_keeps_order(lower: Tally, higher: Tally) {
  require lower.weight > 0 and higher.weight > 0
  require lower.hits * higher.weight < higher.hits * lower.weight
  claim rate(lower) <= rate(higher)

  spec a = rate(lower).units
  spec b = rate(higher).units
  prove (2 * a - 1) * lower.weight * higher.weight <= 2 * lower.hits * higher.weight
  prove 2 * higher.hits * lower.weight <= (2 * b + 1) * higher.weight * lower.weight
}

// A total may be too large for an Exact.
fn weight(tally: Tally) -> Text {
  "{tally.weight / billion}.{Int(tally.weight % billion).zero_pad(9)}".without_trailing_zeros()
}

test "a block's row has its scores, rate, weight and count" {
  two_thirds = Tally { points: 2, weight: 1_500_000_000, hits: 1_000_000_000_000_000_000 }
  heavy = Tally { points: 100, weight: i128(100) * billion * billion, hits: 0 }
  blocks = [
    Block { low: points.score_of(-2.5), high: points.score_of(0.1), tally: heavy },
    Block { low: points.score_of(3.0), high: points.score_of(3.0), tally: two_thirds },
  ]
  expect blocks.map(block => row(block, none))
    == ["-2.5,0.1,0.000000000,100000000000,100\n", "3,3,0.666666667,1.5,2\n"]
}

test "a row reads back as its block" (
  low: F64,
  high: F64,
  total: points.Weight,
  mean: points.Outcome,
  count: u32,
) {
  if not low.is_finite() or not high.is_finite() { return }  // A log can't hold any other.
  tally = Tally { points: count, weight: total.units, hits: i128(total.units) * mean.units }
  block = Block { low: points.score_of(low), high: points.score_of(high), tally }
  fields = row(block, none).lines()[0].split(',').map(field => copy field)
  expect fields.size == 5 and fields[0].to_float() == low and fields[1].to_float() == high
  expect Exact.read(fields[2]) == mean and Exact.read(fields[3]) == total
  expect fields[4].to_int() == count
}
