// A site's loads in one outage, which are kept up to date as masts fail and come back.
//
// A mast that fails only changes the loads of its neighbors, so a step doesn't visit the others.
part proofs/outlook

import bitset { BitSet }
import ./capacity { Capacities }
import ./fallback { Fallbacks, Query }
import ./mast { Mast }
import ./outage { Outage }
import ./rule { Counted }
import ./share { Loads }

// What an outage does to the site. `over` is the total over.
pub data Outcome { down: Outage, unserved: Size, over: Size }

pub fn Outcome.hurt(self) -> Int { @unserved + @over }

// How far a mast is over in an outage. One that's down carries nobody.
pub spec fn over_in(fallbacks: Fallbacks, capacities: Capacities, down: Outage, mast: Int) -> Int {
  if 1 <= mast <= 65_535 and not down.has(Mast(mast)) {
    capacities.excess(mast, fallbacks.reaching(down, Mast(mast)))
  } else {
    0
  }
}

// It has the figures that the fallbacks give for its outage.
pub spec fn Outcome.is_for(self, fallbacks: Fallbacks, capacities: Capacities) -> Bool {
  @unserved == fallbacks.reaching(@down, 0)
    and @over == range_list(0, capacities.by_mast.size)
      .sum(index => over_in(fallbacks, capacities, @down, index + 1))
}

pub spec fn are_overloaded(
  masts: [Mast],
  fallbacks: Fallbacks,
  capacities: Capacities,
  down: Outage,
) -> Bool {
  outage.are_rising(masts) and every mast: Mast {
    masts.has(mast) == (over_in(fallbacks, capacities, down, mast) > 0)
  }
}

// Those figures are the very ones that come from the loads for the same failures.
pub proof fn figures_are_those_of_the_loads(
  outcome: Outcome,
  fallbacks: Fallbacks,
  capacities: Capacities,
  rankings: [Counted],
  all_down: BitSet,
  loads: Loads,
) {
  require outcome.is_for(fallbacks, capacities), fallbacks.are_for(rankings)
  require capacities.by_mast.size == fallbacks.scope.mast_count
  require fallbacks.scope.allows(outcome.down), fallbacks.scope.is_joined(outcome.down, all_down)
  require loads.are_for(rankings, all_down), loads.is_sound(fallbacks.scope.mast_count, all_down)

  claim outcome.unserved == loads.unserved and outcome.over == capacities.total_over(loads)
  claim every mast: Mast {
    over_in(fallbacks, capacities, outcome.down, mast) == capacities.excess(mast, loads.of(mast))
  }

  prove every mast: Mast {
    loads.of(mast)
      == if outcome.down.has(mast) { 0 } else { fallbacks.reaching(outcome.down, mast) }
  } by {
    if not outcome.down.has(mast) {
      prove Query { down: outcome.down, all_down, mast }.is_in(fallbacks.scope)
    }
  }

  prove every index in 0..capacities.by_mast.size {
    over_in(fallbacks, capacities, outcome.down, index + 1)
      == capacities.excess(index + 1, loads.by_mast.get(index) else 0)
  }
}

// `reached` has the people who get as far as each mast, even one that's down, with those who get no
// service first. `over` is how far they'd all be over if they carried those people.
type Totals { reached: List<Int>, over: Int }

pub type Outlook {
  pub readonly fallbacks: Fallbacks,
  pub readonly capacities: Capacities,
  pub readonly down: Outage,
  totals: Totals,
}
  claim @capacities.by_mast.size == @fallbacks.scope.mast_count and @totals.add_up(@capacities)
  claim every mast: Mast {
    if mast < @totals.reached.size { @totals.reached[mast] == @fallbacks.reaching(@down, mast) }
  }

pub spec fn Outlook.has_site_of(self, other: Outlook) -> Bool {
  identical(@fallbacks, other.fallbacks) and identical(@capacities, other.capacities)
}

// The site as it stands.
pub fn Outlook.new(take fallbacks: Fallbacks, take capacities: Capacities) -> Outlook {
  require capacities.by_mast.size == fallbacks.scope.mast_count
  claim identical(result.fallbacks, fallbacks) and identical(result.capacities, capacities)
  claim result.down == Outage {}

  var totals = Totals { reached: List.filled(capacities.by_mast.size + 1, 0), over: 0 }
  totals.shift(fallbacks, capacities, Outage {}, is_added: true)
  Outlook { fallbacks, capacities, down: Outage {}, totals }
}

pub fn Outlook.fail_mast(edit self, mast: Mast) {
  proved require @down.size() < 3, mast > @down.highest()
  claim @has_site_of(old self) and @down.split_last() == (old @down, mast)

  @totals.shift_for(@fallbacks, @capacities, @down, mast, is_added: true)
  @down = @down.plus(mast)
}

// Brings back the mast that failed last.
pub fn Outlook.restore(edit self) {
  proved require @down.size() > 0
  claim @has_site_of(old self) and @down == (old @down).split_last().0

  (rest, mast) = @down.split_last()
  @totals.shift_for(@fallbacks, @capacities, rest, mast, is_added: false)
  @down = rest
}

pub fn Outlook.outcome(self) -> Outcome {
  claim result.down == @down and result.is_for(@fallbacks, @capacities)

  // A mast that's down carries nobody.
  proof without_those_down(@totals, @fallbacks, @capacities, @down, @capacities.by_mast.size)
  over = @totals.over - @over_at(@down.first) - @over_at(@down.second) - @over_at(@down.third)
  Outcome { down: @down, unserved: @totals.reached[0], over }
}

// The masts that are over, in rising order.
pub fn Outlook.overloaded(self) -> List<Mast> {
  claim are_overloaded(result, @fallbacks, @capacities, @down)

  var masts = List<Mast>()
  for mast in 1..@totals.reached.size {
    invariant every other: Mast {
      masts.has(other) == (other < mast and over_in(@fallbacks, @capacities, @down, other) > 0)
    }

    if @over_at(Mast(mast)) > 0 and not @down.has(Mast(mast)) { masts.push(Mast(mast)) }
  }

  masts
}

fn Outlook.over_at(self, mast: Mast) -> Int { @capacities.over_at(mast, @totals.reached[mast]) }

// Adds or removes what's filed under each subset that an outage gains with one more mast.
fn Totals.shift_for(
  edit self,
  fallbacks: Fallbacks,
  capacities: Capacities,
  down: Outage,
  mast: Mast,
  is_added: Bool,
) {
  proved require @add_up(capacities), down.size() < 3, mast > down.highest()
  claim @add_up(capacities) and every other: Mast {
    if other < @reached.size {
      @reached[other]
        == (old @reached)[other] + signed(gained(fallbacks, down, mast, other), is_added)
    }
  }

  @shift(fallbacks, capacities, Outage { first: mast }, is_added)
  if down.first != 0 {
    @shift(fallbacks, capacities, Outage { first: down.first, second: mast }, is_added)
  }

  if down.second != 0 {
    @shift(fallbacks, capacities, Outage { first: down.second, second: mast }, is_added)
    @shift(fallbacks, capacities, Outage { ..down, third: mast }, is_added)
  }
}

fn Totals.shift(
  edit self,
  fallbacks: Fallbacks,
  capacities: Capacities,
  subset: Outage,
  is_added: Bool,
) {
  proved require @add_up(capacities)
  claim @add_up(capacities) and every other: Mast {
    if other < @reached.size {
      @reached[other] == (old @reached)[other] + signed(fallbacks.filed(subset, other), is_added)
    }
  }

  crowds = fallbacks.under(subset) else return
  for mast, crowd in crowds {
    invariant @add_up(capacities) and every other: Mast {
      if other < @reached.size {
        @reached[other]
          == (old @reached)[other]
            + if _rest.has(other) { 0 } else { signed(fallbacks.filed(subset, other), is_added) }
      }
    }

    before = @reached[mast]
    after = if is_added { before + crowd } else { before - crowd }
    proof one_load_changes(@reached, capacities, mast, after, capacities.by_mast.size)
    @reached[mast] = after
    @over += capacities.over_at(mast, after) - capacities.over_at(mast, before)
  }
}
