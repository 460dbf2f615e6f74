// The sets of masts whose failure a search tries.
import bitset { BitSet }
import ./ranking { Mast }

pub type OutageSize = Int where 1 <= it <= 3

// Up to three masts in rising order, with 0 in the places that are left.
pub data Outage { first: Mast = 0, second: Mast = 0, third: Mast = 0 }
  where second == 0 or 0 < first < second, third == 0 or 0 < second < third

pub fn Outage.size(self) -> Size { Int(@first != 0) + Int(@second != 0) + Int(@third != 0) }

pub fn Outage.has(self, mast: Mast) -> Bool {
  mast != 0 and (mast == @first or mast == @second or mast == @third)
}

pub fn Outage.plus(self, mast: Mast) -> Outage {
  require mast != 0, not @has(mast), @size() < 3

  if @first == 0 or mast < @first {
    Outage { first: mast, second: @first, third: @second }
  } else if @second == 0 or mast < @second {
    Outage { first: @first, second: mast, third: @second }
  } else {
    Outage { first: @first, second: @second, third: mast }
  }
}

// Returns the outage without its highest mast, and that mast.
pub fn Outage.split_last(self) -> (Outage, Mast) {
  if @third != 0 {
    (Outage { first: @first, second: @second }, @third)
  } else if @second != 0 {
    (Outage { first: @first }, @second)
  } else {
    (Outage {}, @first)
  }
}

pub fn Outage.masts(self) -> List<Mast> { [@first, @second, @third].filter(mast => mast != 0) }

// A search tries every outage of `size` masts that are neither failed nor safe.
pub data Scope { mast_count: Mast, failed: BitSet, safe: BitSet, size: OutageSize }

// The masts that may be in an outage, in rising order.
pub fn Scope.candidates(self) -> List<Mast> {
  var masts = List<Mast>()
  for mast in 1..Int(@mast_count) + 1 {
    if not @failed.has(mast) and not @safe.has(mast) { masts.push(Mast(mast)) }
  }

  masts
}
