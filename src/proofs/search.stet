// Why the search meets each outage of its scope just once.
part of search

spec fn Shortlist.items(self) -> [Outcome] { @kept.items() }

spec fn begins_with(down: Outage, front: Outage) -> Bool {
  (front.first == 0 or front.first == down.first)
    and (front.second == 0 or front.second == down.second)
    and (front.third == 0 or front.third == down.third)
}

// The mast that comes after `front` in an outage that begins with it, or 0 for none.
spec fn next_mast(down: Outage, front: Outage) -> Int {
  if front.first == 0 {
    down.first
  } else if front.second == 0 {
    down.second
  } else if front.third == 0 {
    down.third
  } else {
    0
  }
}

spec fn is_in_turn(outcome: Outcome, outlook: Outlook, end: Int) -> Bool {
  is_tried(outcome, outlook)
    and begins_with(outcome.down, outlook.down)
    and next_mast(outcome.down, outlook.down) < end
}

// The shortlist has been offered just the outages that go on from the outlook's with a mast below
// `end`.
spec fn has_tried(after: Shortlist, before: Shortlist, outlook: Outlook, end: Int) -> Bool {
  after.top == before.top
    and (every kept in after.items() { before.items().has(kept) or is_in_turn(kept, outlook, end) })
    and every outcome: Outcome {
      if is_covered(outcome, before.items(), before.top) or is_in_turn(outcome, outlook, end) {
        is_covered(outcome, after.items(), after.top)
      }
    }
}

// No mast is over by more than the total, so a total of 0 means that none is over.
proof fn total_bounds_each(fallbacks: Fallbacks, capacities: Capacities, down: Outage, count: Int) {
  require count >= 0
  decreases count

  spec total = range_list(0, count).sum(index => over_in(fallbacks, capacities, down, index + 1))
  claim total >= 0
    and every mast in 1..count + 1 { over_in(fallbacks, capacities, down, mast) <= total }

  if count > 0 { total_bounds_each(fallbacks, capacities, down, count - 1) }
}

// Of two different outcomes, one comes before the other.
proof fn no_ties(outcomes: [Outcome]) {
  require every outcome in outcomes { outcomes.count_of(outcome) == 1 }
  claim every later in 0..outcomes.size {
    every earlier in 0..later {
      comes_before(outcomes[earlier], outcomes[later])
        or comes_before(outcomes[later], outcomes[earlier])
    }
  }

  prove every later in 0..outcomes.size {
    every earlier in 0..later { outcomes[earlier] != outcomes[later] }
  }
}
