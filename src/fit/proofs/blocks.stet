// Why fits can be joined.
part of blocks

spec fn all_weigh(pools: [Pool]) -> Bool {
  every pool in pools { pool.weight > 0 }
}

proof fn pushed_weighs(pools: [Pool], next: Pool) {
  require all_weigh(pools), next.weight > 0
  claim all_weigh(pushed(pools, next))

  if pools.last() is some(last) { pushed_weighs(pools[..pools.size - 1], merger(last, next)) }
}

proof fn pushed_all_weighs(pools: [Pool], more: [Pool]) {
  require all_weigh(pools), all_weigh(more)
  claim all_weigh(pushed_all(pools, more))

  if more.last() is some(last) {
    pushed_all_weighs(pools, more[..more.size - 1])
    pushed_weighs(pushed_all(pools, more[..more.size - 1]), last)
  }
}

proof fn from_scratch_weighs(entries: [Entry]) {
  require all_positive(entries)
  claim all_weigh(from_scratch(entries))

  if entries.last() is some(last) {
    from_scratch_weighs(entries[..entries.size - 1])
    pushed_weighs(from_scratch(entries[..entries.size - 1]), single(last))
  }
}

// Two pools whose rate doesn't rise end up merged, whatever comes before them.
proof fn merging_early(pools: [Pool], a: Pool, b: Pool) {
  require all_weigh(pools), a.weight > 0, b.weight > 0, not rate_rises(a, b)
  claim pushed(pushed(pools, a), b) == pushed(pools, merger(a, b))

  if pools.last() is some(last) and not rate_rises(last, a) {
    // A merger's rate lies between those of its parts, so all three merge in either order.
    prove not rate_rises(merger(last, a), b) and not rate_rises(last, merger(a, b))
    merging_early(pools[..pools.size - 1], merger(last, a), b)
  }
}

proof fn pushing_early(pools: [Pool], more: [Pool], next: Pool) {
  require all_weigh(pools), all_weigh(more), next.weight > 0
  claim pushed_all(pools, pushed(more, next)) == pushed(pushed_all(pools, more), next)

  if more.last() is some(last) and not rate_rises(last, next) {
    rest = more[..more.size - 1]
    pushing_early(pools, rest, merger(last, next))
    pushed_all_weighs(pools, rest)
    merging_early(pushed_all(pools, rest), last, next)
  }
}

internal proof fn fits_join(lower: [Entry], upper: [Entry]) {
  require all_positive(lower), all_positive(upper)
  claim pushed_all(from_scratch(lower), from_scratch(upper)) == from_scratch(lower + upper)

  if upper.last() is some(last) {
    rest = upper[..upper.size - 1]
    fits_join(lower, rest)
    from_scratch_weighs(lower)
    pushing_early(from_scratch(lower), from_scratch(rest), single(last))
  }
}
