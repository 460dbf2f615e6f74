// Who falls back on which mast, for every outage in a search's scope at once.
//
// People reach a mast just if all those before it in their ranking are down. So each ranking is
// filed under the outages that it begins with: [4, 2, 7] gives its crowd to mast 4 under no outage,
// to mast 2 under {4}, to mast 7 under {2, 4}, and to no service under {2, 4, 7}. A working mast's
// load in an outage is then all that's filed for it under that outage's subsets.
import bitset { BitSet }
import ./mast { Mast }
import ./outage { Outage, Scope }
import ./rule { Counted }

// Mast 0 stands for no service.
pub type Fallbacks { pub readonly scope: Scope, by_outage: Map<Outage, Map<Mast, Int>> }

pub spec fn Fallbacks.filed(self, down: Outage, mast: Mast) -> Int {
  @by_outage.get(down)?.get(mast) else 0
}

// All that's filed for a mast under an outage's subsets.
pub spec fn Fallbacks.reaching(self, down: Outage, mast: Mast) -> Int {
  opaque
  (a, b, c) = (down.first, down.second, down.third)
  var crowd = @filed(Outage {}, mast)
  if a != 0 { crowd += @filed(Outage { first: a }, mast) }
  if b != 0 {
    crowd += @filed(Outage { first: b }, mast) + @filed(Outage { first: a, second: b }, mast)
  }

  if c != 0 {
    crowd += @filed(Outage { first: c }, mast)
      + @filed(Outage { first: a, second: c }, mast)
      + @filed(Outage { first: b, second: c }, mast)
      + @filed(down, mast)
  }

  crowd
}

// Asks for a mast's load in an outage. `all_down` also has the masts that had already failed.
pub spec data Query { down: Outage, all_down: BitSet, mast: Mast }

pub spec fn Query.is_in(self, scope: Scope) -> Bool {
  scope.allows(@down) and scope.is_joined(@down, @all_down) and not @down.has(@mast)
}

pub spec fn Fallbacks.answer(self, query: Query) -> Int { @reaching(query.down, query.mast) }

// In every outage of the scope, each mast gets just the people whose first working mast it is.
pub spec fn Fallbacks.are_for(self, rankings: [Counted]) -> Bool {
  every query: Query {
    if query.is_in(@scope) {
      @answer(query) == rule.crowd_in(rankings, :load(query.mast, query.all_down))
    }
  }
}

pub fn Fallbacks.new(take scope: Scope) -> Fallbacks {
  claim identical(result.scope, scope) and every query: Query { result.answer(query) == 0 }

  Fallbacks { scope, by_outage: Map() }
}

// Files people who try `masts` in turn once `above` is down. Returns the outage that takes them
// past the last of those masts, or none if no outage in the scope does.
pub fn Fallbacks.add_masts(edit self, above: Outage, masts: [Mast], crowd: Size) -> Outage? {
  claim identical(@scope, old @scope)
  claim every query: Query {
    if query.is_in(@scope) and not masts.has(0) {
      is_served = query.mast != 0 and rule.first_working(masts, query.all_down) == query.mast
      @answer(query)
        == (old self).answer(query)
          + if above.is_within(query.down) and is_served { crowd } else { 0 }
    }
  }

  claim every query: Query {
    if query.is_in(@scope) {
      (result is some(past) and past.is_within(query.down))
        == (above.is_within(query.down) and every mast in masts { query.all_down.has(mast) })
    }
  }

  var down = above
  for at, mast in masts {
    invariant every query: Query {
      if query.is_in(@scope) and not masts.has(0) {
        is_served =
          query.mast != 0 and rule.first_working(masts[..at], query.all_down) == query.mast
        @answer(query)
          == (old self).answer(query)
            + if above.is_within(query.down) and is_served { crowd } else { 0 }
      }
    }

    invariant every query: Query {
      if query.is_in(@scope) {
        down.is_within(query.down)
          == (above.is_within(query.down)
            and every passed in masts[..at] { query.all_down.has(passed) })
      }
    }

    // Only a made-up pack has a mast twice in a ranking, but `loads` answers for that too.
    if @scope.failed.has(mast) or down.has(mast) { continue }

    @add(down, mast, crowd)
    if @scope.safe.has(mast) or down.size() >= @scope.size { return none }
    down = down.plus(mast)
  }

  down
}

// Files people who have no mast left once `down` is.
pub fn Fallbacks.add_unserved(edit self, down: Outage, crowd: Size) { @add(down, 0, crowd) }

fn Fallbacks.add(edit self, down: Outage, mast: Mast, crowd: Size) {
  claim identical(@scope, old @scope)
  claim every query: Query {
    @answer(query)
      == (old self).answer(query)
        + if down.is_within(query.down) and query.mast == mast { crowd } else { 0 }
  }

  if crowd > 0 {
    @by_outage.get_or_insert(down, Map()).get_or_insert(mast, 0) += crowd
  }

  prove every outage: Outage {
    every other: Mast {
      @filed(outage, other)
        == (old self).filed(outage, other)
          + if outage == down and other == mast { crowd } else { 0 }
    }
  }
}

// The crowd that's filed for each mast under just this outage.
pub fn Fallbacks.under(self, down: Outage) -> read Map<Mast, Int>? { @by_outage.get(down) }
