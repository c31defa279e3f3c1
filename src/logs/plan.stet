// Which curves are kept, and which of them a log's names put it in.
pub module

import time { Date }
import /src/fit/places { Places }
import /src/fit/scopes { Days, Scope, everything }
import ./days { day_of, is_in_window }

// With `score_places`, the curves are of the scores as they're written.
pub data Plan { by_region: Bool = false, windows: Set<Days> = Set(), score_places: Places? = none }

pub fn Plan.has_windows(self) -> Bool { not @windows.is_empty() }

pub fn Plan.has_one_curve(self) -> Bool { not @by_region and not @has_windows() }

pub spec fn Plan.keeps(self, scope: Scope) -> Bool {
  (scope.region is none or @by_region)
    and if scope.days is some(days) { @windows.has(days) } else { true }
}

pub spec fn fits(name: Str, scope: Scope, last_day: Date?) -> Bool {
  (scope.region is none or region_of(name) == scope.region)
    and if scope.days is some(days) { is_in_window(day_of(name), days, last_day) } else { true }
}

// Whether a file that has `names` counts for the curve of `scope`. The same name has to fit both
// the region and the window.
pub spec fn Plan.includes(self, names: Set<Text>, scope: Scope, last_day: Date?) -> Bool {
  @keeps(scope) and any name in names { fits(name, scope, last_day) }
}

// A window that lacked the newest logs, or had undated ones, would hide the drift that it's for.
pub proof fn windows_are_recent(name: Str, days: Days, last_day: Date) {
  claim if day_of(name) == last_day { fits(name, Scope { days }, last_day) }
  claim if day_of(name) is none { not fits(name, Scope { days }, last_day) }
}

// A log in a window is also in the whole tree's longer windows, and in its own region's history.
pub proof fn wider_curves_miss_nothing(name: Str, scope: Scope, longer: Days, last_day: Date?) {
  require scope.days is some(days) and days <= longer and fits(name, scope, last_day)
  claim fits(name, Scope { days: longer }, last_day)
  claim fits(name, Scope { region: scope.region }, last_day)
}

// Returns the scopes, besides `everything`, of a file that has `names`.
internal fn Plan.scopes_for(self, names: Set<Text>, last_day: Date?) -> Set<Scope> {
  claim every scope: Scope {
    result.has(scope) == (scope != everything and @includes(names, scope, last_day))
  }

  var found = Set<Scope>()
  for name in names { @add_scopes(name, last_day, edit found) }

  found
}

fn Plan.add_scopes(self, name: Str, last_day: Date?, edit found: Set<Scope>) {
  claim every scope: Scope {
    found.has(scope)
      == ((old found).has(scope)
        or scope != everything and @keeps(scope) and fits(name, scope, last_day))
  }

  region = if @by_region { region_of(name) } else { none }
  if region is not none { found.add(Scope { region }) }
  day = day_of(name)
  for days in @windows {
    invariant every scope: Scope {
      found.has(scope)
        == ((old found).has(scope)
          or scope != everything
            and @keeps(scope)
            and fits(name, scope, last_day)
            and not (scope.days is some(later) and _rest.has(later)))
    }

    if not is_in_window(day, days, last_day) { continue }
    found.add(Scope { days })
    if region is not none { found.add(Scope { region, days }) }
  }
}

// A name directly under the top has none.
fn region_of(name: Str) -> Text? {
  (folder, some(_)) = name.cut('/') else return none
  folder
}

expect region_of("eu/a.csv") == "eu" and region_of("eu/north/b.csv") == "eu"
expect region_of("eu.csv") is none
