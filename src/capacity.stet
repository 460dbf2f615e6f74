// How many people each mast can carry, and how far a load is over that.
import ./share { Loads }

pub type Capacity = Int where 0 <= it <= 1_000_000_000

// `by_mast[0]` is mast 1's capacity, or none if it has no limit.
pub data Capacities { by_mast: List<Capacity?> }

// An item with no mast is for every mast that has none of its own.
pub data Item { mast: Int?, capacity: Capacity }

pub type Misfit = two_for_all | given_twice(mast: Int) | no_such_mast(mast: Int)

Item is Shown {
  fn text(self) -> Text {
    if @mast is some(mast) { "{mast}={@capacity}" } else { "{@capacity}" }
  }
}

// Reads `N` or `M=N`.
pub fn read_item(text: Str) -> Item? {
  (first, second) = text.cut('=')
  capacity = try Capacity.of(try (second else first).parse_digits(10))
  if second is none { return Item { mast: none, capacity } }
  Item { mast: try first.parse_digits(10), capacity }
}

pub fn Capacities.new(items: [Item], mast_count: Size) -> Capacities fails Misfit {
  var for_all: Capacity? = none, own: List<Capacity?> = List.filled(mast_count, none)
  for item in items {
    if item.mast is some(mast) {
      if not 1 <= mast <= mast_count { fail Misfit.no_such_mast(mast) }
      if own[mast - 1] is not none { fail Misfit.given_twice(mast) }
      own[mast - 1] = item.capacity
    } else {
      if for_all is not none { fail Misfit.two_for_all }
      for_all = item.capacity
    }
  }

  Capacities { by_mast: own.map(capacity => capacity else for_all) }
}

// How far a mast is over with some load. Mast 0 stands for no service, which has no limit.
pub fn Capacities.over_at(self, mast: Int, load: Int) -> Int {
  if mast > 0 and @by_mast[mast - 1] is some(limit) and load > limit { load - limit } else { 0 }
}

// How far each mast is over, from mast 1 on.
pub fn Capacities.overs(self, loads: Loads) -> List<Int> {
  List.filled_by(loads.by_mast.size, index => @over_at(index + 1, loads.by_mast[index]))
}
