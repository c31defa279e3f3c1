import ./model { Sample }

type Region = eu | us | jp
type Change = add(Region, List<Sample>) | withdraw_all(Region)

fn Region.scope(self) -> Scope { Scope { region: copy @name } }

test "each scope has the fit of its own points, or none if it has none" (
  rounds: List<List<Change>>,
) {
  var fits = Map<Scope, Fit>(), held = Map<Region, List<Sample>>()
  for changes in rounds {
    var feeds = Feeds.new(fits)
    for change in changes {
      match change {
        :add(region, samples) => {
          feeds.add(region.scope(), samples.map(sample => sample.point()))
          if not samples.is_empty() { held.get_or_insert(region, []).extend(samples) }
        }
        :withdraw_all(region) => {
          samples = held.swap_remove(region) else continue
          feeds.withdraw(region.scope(), samples.map(sample => sample.point()))
        }
      }
    }

    fits = feeds.finish()
    expect fits.size == held.size
    for region, samples in held { expect fits[region.scope()].blocks() == model.fit(samples) }
  }
}

test "no points are no change" {
  var feeds = Feeds.new(Map())
  feeds.add(scopes.everything, [])
  feeds.withdraw(scopes.everything, [])
  expect not feeds.has_changes()
}
