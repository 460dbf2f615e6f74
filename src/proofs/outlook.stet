// Why the running totals stay those of the outage.
part of outlook

// How far the first `count` masts would be over if they carried all who reach them.
spec fn over_among(reached: [Int], capacities: Capacities, count: Int) -> Int {
  range_list(0, count).sum(index => capacities.excess(index + 1, reached.get(index + 1) else 0))
}

spec fn Totals.add_up(self, capacities: Capacities) -> Bool {
  @reached.size == capacities.by_mast.size + 1
    and @over == over_among(@reached, capacities, capacities.by_mast.size)
}

spec fn signed(crowd: Int, is_added: Bool) -> Int {
  if is_added { crowd } else { -crowd }
}

// What's filed for `other` under the subsets that an outage gains with `mast`.
spec fn gained(fallbacks: Fallbacks, down: Outage, mast: Mast, other: Mast) -> Int {
  var crowd = fallbacks.filed(Outage { first: mast }, other)
  if 0 < down.first < mast {
    crowd += fallbacks.filed(Outage { first: down.first, second: mast }, other)
  }

  if 0 < down.second < mast {
    crowd += fallbacks.filed(Outage { first: down.second, second: mast }, other)
      + fallbacks.filed(Outage { ..down, third: mast }, other)
  }

  crowd
}

proof fn one_load_changes(
  reached: [Int],
  capacities: Capacities,
  mast: Int,
  load: Int,
  count: Int,
) {
  require 0 <= mast < reached.size, count >= 0
  decreases count
  claim over_among(reached.with_item_at(mast, load), capacities, count)
    == over_among(reached, capacities, count)
      + if mast <= count {
        capacities.excess(mast, load) - capacities.excess(mast, reached[mast])
      } else {
        0
      }

  if count > 0 { one_load_changes(reached, capacities, mast, load, count - 1) }
}

spec fn over_if_among(reached: [Int], capacities: Capacities, mast: Int, count: Int) -> Int {
  if mast <= count { capacities.excess(mast, reached.get(mast) else 0) } else { 0 }
}

proof fn without_those_down(
  totals: Totals,
  fallbacks: Fallbacks,
  capacities: Capacities,
  down: Outage,
  count: Int,
) {
  require 0 <= count < totals.reached.size, count <= 65_535
  require every mast: Mast {
    if mast < totals.reached.size { totals.reached[mast] == fallbacks.reaching(down, mast) }
  }

  decreases count
  claim range_list(0, count).sum(index => over_in(fallbacks, capacities, down, index + 1))
    == over_among(totals.reached, capacities, count)
      - over_if_among(totals.reached, capacities, down.first, count)
      - over_if_among(totals.reached, capacities, down.second, count)
      - over_if_among(totals.reached, capacities, down.third, count)

  if count > 0 {
    without_those_down(totals, fallbacks, capacities, down, count - 1)
  }
}
