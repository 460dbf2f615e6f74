// Who falls back on which mast, for every outage in a search's scope at once.
//
// People reach a mast just if all those before it in their ranking are down. So each ranking is
// filed under the outages that it begins with: [4, 2, 7] gives its crowd to mast 4 under no outage,
// to mast 2 under {4}, to mast 7 under {2, 4}, and to no service under {2, 4, 7}. A working mast's
// load in an outage is then all that's filed for it under that outage's subsets.
import ./outage { Outage, Scope }
import ./ranking { Mast }

// Mast 0 stands for no service.
pub type Fallbacks { pub readonly scope: Scope, by_outage: Map<Outage, Map<Mast, Int>> }

pub fn Fallbacks.new(take scope: Scope) -> Fallbacks { Fallbacks { scope, by_outage: Map() } }

// Files people who try `masts` in turn once `above` is down. Returns the outage that takes them
// past the last of those masts, or none if no outage in the scope does.
pub fn Fallbacks.add_masts(edit self, above: Outage, masts: [Mast], crowd: Size) -> Outage? {
  var down = above
  for mast in masts {
    // Only a made-up pack has a mast twice in a ranking, but `loads` answers for that too.
    if @scope.failed.has(mast) or down.has(mast) { continue }

    @add(down, mast, crowd)
    if @scope.safe.has(mast) or down.size() >= @scope.size { return none }
    down = down.plus(mast)
  }

  down
}

// Files people who have no mast left once `down` is.
pub fn Fallbacks.add_unserved(edit self, down: Outage, crowd: Size) { @add(down, 0, crowd) }

fn Fallbacks.add(edit self, down: Outage, mast: Mast, crowd: Size) {
  if crowd > 0 {
    @by_outage.get_or_insert(down, Map()).get_or_insert(mast, 0) += crowd
  }
}

// The crowd that's filed for each mast under just this outage.
pub fn Fallbacks.under(self, down: Outage) -> read Map<Mast, Int>? { @by_outage.get(down) }
