// Tries every outage in a scope, and keeps those that hurt most.
part proofs/search

import ./capacity { Capacities }
import ./fallback { Fallbacks }
import ./mast { Mast }
import ./outage { Outage, OutageSize, are_rising }
import ./outlook { Outcome, Outlook, are_overloaded, over_in }

pub type Top = Int where 1 <= it <= 100_000

pub const max_outages = 20_000_000

// How many outages of `size` masts there are among `candidates`.
pub fn outage_count(candidates: Mast, size: OutageSize) -> Int {
  n = Int(candidates)
  match size {
    1 => n
    2 => n * (n - 1) / 2
    3 => n * (n - 1) * (n - 2) / 6
  }
}

// More hurt comes first, then more people without service, and then each lower mast in turn.
pub spec fn comes_before(a: Outcome, b: Outcome) -> Bool {
  (x, y) = (a.down, b.down)
  is_lower = x.first < y.first
    or (x.first == y.first
      and (x.second < y.second or (x.second == y.second and x.third < y.third)))
  a.unserved + a.over > b.unserved + b.over
    or (a.unserved + a.over == b.unserved + b.over
      and (a.unserved > b.unserved or (a.unserved == b.unserved and is_lower)))
}

// It's the outcome of an outage that the search has to try.
pub spec fn is_tried(outcome: Outcome, outlook: Outlook) -> Bool {
  outlook.fallbacks.scope.tries(outcome.down)
    and outcome.is_for(outlook.fallbacks, outlook.capacities)
}

// Either it's listed, or the list is full and it ranks ahead of none that's there.
pub spec fn is_covered(outcome: Outcome, listed: [Outcome], top: Top) -> Bool {
  listed.has(outcome)
    or (listed.size == top and every other in listed { not comes_before(outcome, other) })
}

// Returns the outages that hurt most, with the worst first.
pub fn worst(edit outlook: Outlook, top: Top) -> List<Outcome> {
  proved require outlook.down == Outage {}
  claim outlook.has_site_of(old outlook) and outlook.down == Outage {}

  // Each one that's listed is in the scope, and has the right figures.
  claim result.size <= top and every listed in result { is_tried(listed, outlook) }

  // None is left out unless there's no room, and then it ranks ahead of none that's listed.
  claim every outcome: Outcome {
    if is_tried(outcome, outlook) { is_covered(outcome, result, top) }
  }

  // They're in order, and so none is listed twice.
  claim every later in 0..result.size {
    every earlier in 0..later { comes_before(result[earlier], result[later]) }
  }

  candidates = outlook.fallbacks.scope.candidates()
  var shortlist = Shortlist { top, kept: Heap() }
  try_outages(edit outlook, candidates, edit shortlist)

  var outcomes = shortlist.kept.into_list()
  outcomes.sort_with((a, b) => ranks_ahead(a, b))
  proof no_ties(outcomes)
  outcomes
}

// Tries each way to make up the outlook's outage to the scope's size from the candidates.
fn try_outages(edit outlook: Outlook, candidates: [Mast], edit shortlist: Shortlist) {
  proved require outlook.fallbacks.scope.allows(outlook.down), are_rising(candidates)
  proved require every mast: Mast {
    candidates.has(mast)
      == (outlook.fallbacks.scope.may_fail(mast) and mast > outlook.down.highest())
  }

  proved require every kept in shortlist.items() { not begins_with(kept.down, outlook.down) }
  claim outlook.has_site_of(old outlook) and outlook.down == old outlook.down
  claim has_tried(shortlist, old shortlist, old outlook, 65_536)

  if outlook.down.size() == outlook.fallbacks.scope.size {
    shortlist.offer(outlook.outcome())
    return
  }

  for at, mast in candidates {
    invariant outlook.has_site_of(old outlook) and outlook.down == old outlook.down
    invariant has_tried(
      shortlist,
      old shortlist,
      old outlook,
      if at < candidates.size { Int(candidates[at]) } else { 65_536 },
    )

    outlook.fail_mast(mast)
    try_outages(edit outlook, candidates[at + 1..], edit shortlist)
    outlook.restore()
  }
}

fn ranks_ahead(a: Outcome, b: Outcome) -> Bool {
  claim result == comes_before(a, b)

  if a.hurt() != b.hurt() { return a.hurt() > b.hurt() }
  if a.unserved != b.unserved { return a.unserved > b.unserved }
  (a.down.first, a.down.second, a.down.third) < (b.down.first, b.down.second, b.down.third)
}

// The worst outcomes so far. The mildest of them is first in the heap.
type Shortlist { top: Top, kept: Heap<Outcome> }
  claim @kept.size <= @top and is_heap(@kept.items(), (a, b) => comes_before(b, a))
  claim every kept in @kept.items() { @kept.items().count_of(kept) == 1 }

fn Shortlist.offer(edit self, outcome: Outcome) {
  proved require not @items().has(outcome)
  claim @top == old @top and is_covered(outcome, @items(), @top)
  claim every kept in @items() { kept == outcome or (old self).items().has(kept) }
  claim every other: Outcome {
    if is_covered(other, (old self).items(), @top) { is_covered(other, @items(), @top) }
  }

  prove is_strict_weak_order(@kept.items() + [outcome], (a, b) => comes_before(b, a))
  if @kept.size < @top {
    @kept.push(outcome, (a, b) => ranks_ahead(b, a))
  } else if @kept.peek() is some(mildest) and ranks_ahead(outcome, mildest) {
    @kept.replace_first(outcome, (a, b) => ranks_ahead(b, a))
  }
}

// The masts that are over in an outage, given an outlook for the site as it stands.
pub fn overloaded(edit outlook: Outlook, outcome: Outcome) -> List<Mast> {
  require outlook.down.size() == 0
  claim outlook.has_site_of(old outlook) and outlook.down == Outage {}
  claim if outcome.is_for(outlook.fallbacks, outlook.capacities) {
    are_overloaded(result, outlook.fallbacks, outlook.capacities, outcome.down)
  }

  proof total_bounds_each(
    outlook.fallbacks, outlook.capacities, outcome.down, outlook.capacities.by_mast.size,
  )
  if outcome.over == 0 { return [] }

  for mast in outcome.down.masts() { outlook.fail_mast(mast) }
  masts = outlook.overloaded()
  for _ in 0..outcome.down.size() { outlook.restore() }
  masts
}
