// Which curves are kept, and which of them a log's names put it in.
pub module

import /src/fit/scopes { Scope, everything }

pub data Plan { by_region: Bool = false }

pub fn Plan.has_one_curve(self) -> Bool { not @by_region }

pub spec fn Plan.keeps(self, scope: Scope) -> Bool { scope.region is none or @by_region }

pub spec fn fits(name: Str, scope: Scope) -> Bool {
  scope.region is none or region_of(name) == scope.region
}

// Whether a file that has `names` counts for the curve of `scope`.
pub spec fn Plan.includes(self, names: Set<Text>, scope: Scope) -> Bool {
  @keeps(scope) and any name in names { fits(name, scope) }
}

// Returns the scopes, besides `everything`, of a file that has `names`.
internal fn Plan.scopes_for(self, names: Set<Text>) -> Set<Scope> {
  claim every scope: Scope {
    result.has(scope) == (scope != everything and @includes(names, scope))
  }

  var found = Set<Scope>()
  for name in names {
    if @by_region and region_of(name) is some(region) { found.add(Scope { region }) }
  }

  found
}

// A name directly under the top has none.
fn region_of(name: Str) -> Text? {
  (folder, some(_)) = name.cut('/') else return none
  folder
}

expect region_of("eu/a.csv") == "eu" and region_of("eu/north/b.csv") == "eu"
expect region_of("eu.csv") is none
