// How many people each mast can carry, and how far a load is over that.
import ./share { Loads }

pub type Capacity = Int where 0 <= it <= 1_000_000_000

// `by_mast[0]` is mast 1's capacity, or none if it has no limit.
pub data Capacities { by_mast: List<Capacity?> }

// An item with no mast is for every mast that has none of its own.
pub data Item { mast: Int?, capacity: Capacity }

pub type Misfit = two_for_all | given_twice(mast: Int) | no_such_mast(mast: Int)

// Reads `N` or `M=N`.
pub fn read_item(text: Str) -> Item? {
  (first, second) = text.cut('=')
  capacity = try Capacity.of(try (second else first).parse_digits(10))
  if second is none { return Item { mast: none, capacity } }
  Item { mast: try first.parse_digits(10), capacity }
}

// Whether a comma between a list's parts could be inside a mast's figure, as in `4=3,500`.
pub fn splits_a_figure(parts: [Text]) -> Bool {
  for at in 1..parts.size {
    (_, some(thousands)) = parts[at - 1].cut('=') else continue
    if has_digits(thousands, 1, 3) and has_digits(parts[at].trim_end(), 3, 3) { return true }
  }

  false
}

fn has_digits(text: Str, least: Size, most: Size) -> Bool {
  least <= text.size <= most and text.bytes.all(byte => byte.is_digit())
}

pub spec fn are_sound(items: [Item], mast_count: Size) -> Bool {
  every later, item in items {
    (if item.mast is some(mast) { 1 <= mast <= mast_count })
      and every earlier in 0..later { items[earlier].mast != item.mast }
  }
}

pub spec fn given_for(items: [Item], mast: Int?) -> Capacity? {
  at = try items.find_where(item => item.mast == mast)
  items[at].capacity
}

pub fn Capacities.new(items: [Item], mast_count: Size) -> Capacities fails Misfit {
  // Items are refused just if one is for a mast that the site lacks, or two are for the same masts.
  claim succeeds == are_sound(items, mast_count)

  // A mast has its own capacity wherever that's listed, or else the bare number, or else no limit.
  claim if succeeds {
    result.by_mast.size == mast_count and every index, found in result.by_mast {
      found == (given_for(items, index + 1) else given_for(items, none))
    }
  }

  var for_all: Capacity? = none, own: List<Capacity?> = List.filled(mast_count, none)
  for at, item in items {
    invariant for_all == given_for(items[..at], none)
    invariant every index, found in own { found == given_for(items[..at], index + 1) }

    if item.mast is some(mast) {
      if not 1 <= mast <= mast_count { fail Misfit.no_such_mast(mast) }
      if own[mast - 1] is not none { fail Misfit.given_twice(mast) }
      own[mast - 1] = item.capacity
    } else {
      if for_all is not none { fail Misfit.two_for_all }
      for_all = item.capacity
    }
  }

  Capacities { by_mast: own.map(capacity => capacity else for_all) }
}

// A mast is over by its load minus its capacity, or by 0 if that's negative or there's no limit.
pub spec fn Capacities.excess(self, mast: Int, load: Int) -> Int {
  if @by_mast.get(mast - 1) is some(some(limit)) { max(load - limit, 0) } else { 0 }
}

pub spec fn Capacities.total_over(self, loads: Loads) -> Int {
  range_list(0, @by_mast.size).sum(index => @excess(index + 1, loads.by_mast.get(index) else 0))
}

// How far a mast is over with some load. Mast 0 stands for no service, which has no limit.
pub fn Capacities.over_at(self, mast: Int, load: Int) -> Int {
  claim result == @excess(mast, load)

  if mast > 0 and @by_mast[mast - 1] is some(limit) and load > limit { load - limit } else { 0 }
}

// How far each mast is over, from mast 1 on.
pub fn Capacities.overs(self, loads: Loads) -> List<Int> {
  require loads.by_mast.size == @by_mast.size
  claim result.size == @by_mast.size and result.sum() == @total_over(loads)
  claim every index, over in result { over == @excess(index + 1, loads.by_mast[index]) }

  // Nobody is counted as over who isn't carried, so a failed mast is over by 0.
  claim every index, over in result { 0 <= over <= max(loads.by_mast[index], 0) }

  List.filled_by(loads.by_mast.size, index => @over_at(index + 1, loads.by_mast[index]))
}
