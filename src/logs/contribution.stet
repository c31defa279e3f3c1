// What has been read of one log, and which fits have its points.
import /src/fit/feeds { Feeds }
import /src/fit/places { Places }
import /src/fit/scopes { Scope, everything }
import /src/fit/tallies { Measure, point_total }
import ./contents { Contents, Malformed }

const no_scopes: Set<Scope> = Set()

internal type Contribution {
  internal readonly contents: Contents,
  // It's boxed so that a program that keeps one curve pays just a pointer for each log.
  placed_in: Box<Set<Scope>>? = none,
}
  claim not @scopes().has(everything)

// Returns the scopes that it's in besides `everything`.
fn Contribution.scopes(self) -> read Set<Scope> {
  if @placed_in is some(scopes) { scopes.value } else { no_scopes }
}

internal spec fn Contribution.is_in(self, scope: Scope) -> Bool {
  scope == everything or @scopes().has(scope)
}

// What the log contributes to the fit of `scope`.
internal spec fn Contribution.total(self, scope: Scope, measure: Measure) -> Int {
  if @is_in(scope) { point_total(@contents.points, measure) } else { 0 }
}

internal fn Contribution.new(score_places: Places?) -> Contribution {
  claim result.contents.bytes.size == 0 and result.scopes().is_empty()

  Contribution { contents: Contents.new(score_places) }
}

// Takes the file's next bytes, and feeds their points to each of its fits.
internal fn Contribution.add(
  edit self,
  bytes: [u8],
  edit feeds: Feeds,
  on_malformed: fn(Malformed),
) {
  claim @contents.bytes == old @contents.bytes + bytes and identical(@scopes(), old @scopes())
  claim every scope: Scope, measure: Measure {
    feeds.total(scope, measure) - (old feeds).total(scope, measure)
      == @total(scope, measure) - (old self).total(scope, measure)
  }

  first_new = @contents.points.size
  @contents.add(bytes, on_malformed)
  feeds.add(everything, @contents.points[first_new..])
  current = @scopes()
  for scope in current {
    invariant every other: Scope, measure: Measure {
      feeds.total(other, measure) - (old feeds).total(other, measure)
        == if _rest.has(other) {
          0
        } else {
          @total(other, measure) - (old self).total(other, measure)
        }
    }

    feeds.add(scope, @contents.points[first_new..])
  }
}

internal fn Contribution.withdraw(self, edit feeds: Feeds) {
  claim every scope: Scope, measure: Measure {
    feeds.total(scope, measure) == (old feeds).total(scope, measure) - @total(scope, measure)
  }

  feeds.withdraw(everything, @contents.points)
  current = @scopes()
  for scope in current {
    invariant every other: Scope, measure: Measure {
      (old feeds).total(other, measure) - feeds.total(other, measure)
        == if _rest.has(other) { 0 } else { @total(other, measure) }
    }

    feeds.withdraw(scope, @contents.points)
  }
}

// Only the fits that it leaves or joins are changed.
internal fn Contribution.move_to(edit self, take scopes: Set<Scope>, edit feeds: Feeds) {
  proved require not scopes.has(everything)
  claim identical(@scopes(), old scopes) and identical(@contents, old @contents)
  claim every scope: Scope, measure: Measure {
    feeds.total(scope, measure) - (old feeds).total(scope, measure)
      == @total(scope, measure) - (old self).total(scope, measure)
  }

  current = @scopes()
  for scope in current {
    invariant every other: Scope, measure: Measure {
      (old feeds).total(other, measure) - feeds.total(other, measure)
        == if current.has(other) and not scopes.has(other) and not _rest.has(other) {
          point_total(@contents.points, measure)
        } else {
          0
        }
    }

    if not scopes.has(scope) { feeds.withdraw(scope, @contents.points) }
  }

  spec halfway = feeds
  for scope in scopes {
    invariant every other: Scope, measure: Measure {
      feeds.total(other, measure) - halfway.total(other, measure)
        == if scopes.has(other) and not current.has(other) and not _rest.has(other) {
          point_total(@contents.points, measure)
        } else {
          0
        }
    }

    if not current.has(scope) { feeds.add(scope, @contents.points) }
  }

  @placed_in = Box.of(scopes)
}
