// Why pooling gives a right fit.
part of blocks

spec fn is_right(pool: Pool, entries: [Entry]) -> Bool {
  has_exact_totals(pool, entries) and every cut: Score { not splits_at(pool, cut, entries) }
}

spec fn are_neighbors(a: Pool, b: Pool, entries: [Entry]) -> Bool {
  a.high < b.low and every entry in entries { not (a.high < entry.score < b.low) }
}

spec fn are_right(pools: [Pool], entries: [Entry]) -> Bool {
  rates_rise(pools)
    and (every pool in pools { is_right(pool, entries) })
    and (every at in 1..pools.size { are_neighbors(pools[at - 1], pools[at], entries) })
}

// A range's total is the sum of two parts, if no score lies between them.
proof fn total_in_two(entries: [Entry], part: Part, low: Int, end: Int, start: Int, high: Int) {
  require low <= end < start, end <= high
  require every entry in entries { not (end < entry.score < start) }
  claim total(entries, Measure { part, low, high })
    == total(entries, Measure { part, low, high: end })
      + total(entries, Measure { part, low: start, high })
}

proof fn total_of_one(entries: [Entry], at: Int) {
  require scores_rise(entries), 0 <= at < entries.size

  spec score = entries[at].score
  claim total(entries, Measure { part: :points, low: score, high: score })
    == entries[at].tally.points
  claim total(entries, Measure { part: :weight, low: score, high: score })
    == entries[at].tally.weight
  claim total(entries, Measure { part: :hits, low: score, high: score }) == entries[at].tally.hits
}

proof fn weight_grows(entries: [Entry], low: Int, cut: Int, high: Int) {
  require all_positive(entries), cut <= high
  claim 0
    <= total(entries, Measure { part: :weight, low, high: cut })
    <= total(entries, Measure { part: :weight, low, high })
}

// In these two, `hits` and `weight` are those of a first part of `a`, or of `b`.
proof fn cut_in_first(a: Pool, b: Pool, hits: Int, weight: Int) {
  require a.weight > 0, b.weight > 0, not rate_rises(a, b)
  require weight >= 0, hits * a.weight >= a.hits * weight
  claim hits * (a.weight + b.weight) >= (a.hits + b.hits) * weight
}

proof fn cut_in_second(a: Pool, b: Pool, hits: Int, weight: Int) {
  require a.weight > 0, b.weight > 0, not rate_rises(a, b)
  require weight <= b.weight, hits * b.weight >= b.hits * weight
  claim (a.hits + hits) * (a.weight + b.weight) >= (a.hits + b.hits) * (a.weight + weight)

  cut_in_first(
    Pool { ..b, hits: -b.hits },
    Pool { ..a, hits: -a.hits },
    hits - b.hits,
    b.weight - weight,
  )
}

proof fn merger_does_not_split(a: Pool, b: Pool, cut: Score, entries: [Entry]) {
  require all_positive(entries), is_right(a, entries), is_right(b, entries)
  require are_neighbors(a, b, entries), not rate_rises(a, b)
  claim not splits_at(merger(a, b), cut, entries)

  if a.low <= cut <= a.high {
    prove not splits_at(a, cut, entries)
    weight_grows(entries, a.low, cut, a.high)
    cut_in_first(
      a,
      b,
      total(entries, Measure { part: :hits, low: a.low, high: cut }),
      total(entries, Measure { part: :weight, low: a.low, high: cut }),
    )
  } else if a.high < cut <= b.high {
    prove not splits_at(b, cut, entries)
    total_in_two(entries, :hits, a.low, a.high, b.low, cut)
    total_in_two(entries, :weight, a.low, a.high, b.low, cut)
    weight_grows(entries, b.low, cut, b.high)
    cut_in_second(
      a,
      b,
      total(entries, Measure { part: :hits, low: b.low, high: cut }),
      total(entries, Measure { part: :weight, low: b.low, high: cut }),
    )
  }
}

proof fn merger_is_right(a: Pool, b: Pool, entries: [Entry]) {
  require all_positive(entries), is_right(a, entries), is_right(b, entries)
  require are_neighbors(a, b, entries), not rate_rises(a, b)
  claim is_right(merger(a, b), entries)
  prove every part: Part {
    total(entries, Measure { part, low: a.low, high: b.high })
      == total(entries, Measure { part, low: a.low, high: a.high })
        + total(entries, Measure { part, low: b.low, high: b.high })
  }

  prove every cut: Score { not splits_at(merger(a, b), cut, entries) } by {
    merger_does_not_split(a, b, cut, entries)
  }
}

proof fn pushed_is_right(pools: [Pool], next: Pool, entries: [Entry]) {
  require all_positive(entries), are_right(pools, entries), is_right(next, entries)
  require if pools.last() is some(last) { are_neighbors(last, next, entries) }
  claim are_right(pushed(pools, next), entries)
  claim pushed(pools, next).last() is some(last) and last.high == next.high
  claim every entry in entries {
    if is_covered(entry, pools) or next.low <= entry.score <= next.high {
      is_covered(entry, pushed(pools, next))
    }
  }

  if pools.last() is some(last) and not rate_rises(last, next) {
    merger_is_right(last, next, entries)
    pushed_is_right(pools[..pools.size - 1], merger(last, next), entries)
  }
}

proof fn prefix_is_right(entries: [Entry], count: Int) {
  require scores_rise(entries), all_positive(entries), 0 <= count <= entries.size

  spec pools = from_scratch(entries[..count])
  claim are_right(pools, entries)
  claim if count > 0 {
    pools.last() is some(last) and last.high == entries[count - 1].score
  }

  claim every at in 0..count { is_covered(entries[at], pools) }
  if count > 0 {
    at = count - 1
    prefix_is_right(entries, at)
    pushed_is_right(from_scratch(entries[..at]), single(entries[at]), entries)
  }
}

internal proof fn from_scratch_is_right(entries: [Entry]) {
  require scores_rise(entries), all_positive(entries)
  claim rates_rise(from_scratch(entries))
  claim every entry in entries { is_covered(entry, from_scratch(entries)) }
  claim every pool in from_scratch(entries) { is_right(pool, entries) }

  prefix_is_right(entries, entries.size)
}

proof fn shares_entry(a: [Entry], b: [Entry], at: Int) {
  require scores_rise(a), all_positive(a), scores_rise(b), 0 <= at < a.size
  require every measure: Measure { total(a, measure) == total(b, measure) }
  claim b.has(a[at])

  // On each side, the totals at a single score are those of the entry that has it.
  total_of_one(a, at)
  if b.find_where(entry => entry.score == a[at].score) is some(found) {
    // The totals agree, so this entry is the same one.
    total_of_one(b, found)
  }
}

internal proof fn totals_decide_entries(a: [Entry], b: [Entry]) {
  require scores_rise(a), all_positive(a), scores_rise(b), all_positive(b)
  require every measure: Measure { total(a, measure) == total(b, measure) }
  claim a == b
  prove every at in 0..a.size { b.has(a[at]) } by { shares_entry(a, b, at) }

  // The same holds the other way, and two sorted lists with the same members are equal.
  prove every at in 0..b.size { a.has(b[at]) } by {
    shares_entry(b, a, at)  // This time a and b swap roles.
  }
}
