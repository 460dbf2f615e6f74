// The sets of masts whose failure a search tries.
import bitset { BitSet }
import ./mast { Mast }

pub type OutageSize = Int where 1 <= it <= 3

// Up to three masts in rising order, with 0 in the places that are left.
pub data Outage { first: Mast = 0, second: Mast = 0, third: Mast = 0 }
  where second == 0 or 0 < first < second, third == 0 or 0 < second < third

pub fn Outage.size(self) -> Size { Int(@first != 0) + Int(@second != 0) + Int(@third != 0) }

pub fn Outage.has(self, mast: Mast) -> Bool {
  mast != 0 and (mast == @first or mast == @second or mast == @third)
}

pub fn Outage.plus(self, mast: Mast) -> Outage {
  require mast != 0, not @has(mast), @size() < 3
  claim result.size() == @size() + 1
  claim every other: Mast { result.has(other) == (other == mast or @has(other)) }

  if @first == 0 or mast < @first {
    Outage { first: mast, second: @first, third: @second }
  } else if @second == 0 or mast < @second {
    Outage { first: @first, second: mast, third: @second }
  } else {
    Outage { first: @first, second: @second, third: mast }
  }
}

pub spec fn Outage.is_within(self, other: Outage) -> Bool {
  (@first == 0 or other.has(@first))
    and (@second == 0 or other.has(@second))
    and (@third == 0 or other.has(@third))
}

pub spec fn Outage.highest(self) -> Mast { max(@first, max(@second, @third)) }

// Returns the outage without its highest mast, and that mast.
pub fn Outage.split_last(self) -> (Outage, Mast) {
  if @third != 0 {
    (Outage { first: @first, second: @second }, @third)
  } else if @second != 0 {
    (Outage { first: @first }, @second)
  } else {
    (Outage {}, @first)
  }
}

pub fn Outage.masts(self) -> List<Mast> { [@first, @second, @third].filter(mast => mast != 0) }

// A search tries every outage of `size` masts that are neither failed nor safe.
pub data Scope { mast_count: Mast, failed: BitSet, safe: BitSet, size: OutageSize }

pub spec fn Scope.may_fail(self, mast: Int) -> Bool {
  1 <= mast <= @mast_count and not @failed.has(mast) and not @safe.has(mast)
}

// It's an outage that the search tries, or a part of one.
pub spec fn Scope.allows(self, down: Outage) -> Bool {
  down.size() <= @size
    and (down.first == 0 or @may_fail(down.first))
    and (down.second == 0 or @may_fail(down.second))
    and (down.third == 0 or @may_fail(down.third))
}

pub spec fn Scope.tries(self, down: Outage) -> Bool { @allows(down) and down.size() == @size }

// `all_down` has just the outage's masts and those that had already failed.
pub spec fn Scope.is_joined(self, down: Outage, all_down: BitSet) -> Bool {
  every mast: Mast { all_down.has(mast) == (@failed.has(mast) or down.has(mast)) }
}

pub spec fn are_rising(masts: [Mast]) -> Bool {
  every later in 0..masts.size {
    every earlier in 0..later { masts[earlier] < masts[later] }
  }
}

// The masts that may be in an outage.
pub fn Scope.candidates(self) -> List<Mast> {
  claim are_rising(result) and every mast: Mast { result.has(mast) == @may_fail(mast) }

  var masts = List<Mast>()
  for mast in 1..Int(@mast_count) + 1 {
    invariant every other: Mast { masts.has(other) == (other < mast and @may_fail(other)) }

    if not @failed.has(mast) and not @safe.has(mast) { masts.push(Mast(mast)) }
  }

  masts
}
