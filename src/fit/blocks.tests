import ./model { Sample }

fn entries_of(samples: [Sample]) -> List<Entry> {
  tallies.net(samples.map(sample => Entry.adding(sample.point())))
}

test "pooling gives the textbook fit" (samples: List<Sample>) {
  expect pool(entries_of(samples)) == model.fit(samples)
}

test "joining two fits gives the fit of all their points" (samples: List<Sample>) {
  entries = entries_of(samples)
  for cut in 0..=entries.size {
    expect join(pool(entries[..cut]), pool(entries[cut..])) == pool(entries)
  }
}
