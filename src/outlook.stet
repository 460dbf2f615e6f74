// A site's loads in one outage, which are kept up to date as masts fail and come back.
//
// A mast that fails only changes the loads of its neighbors, so a step doesn't visit the others.
import ./capacity { Capacities }
import ./fallback { Fallbacks }
import ./outage { Outage }
import ./ranking { Mast }

// What an outage does to the site. `over` is the total over.
pub data Outcome { down: Outage, unserved: Int, over: Int }

pub fn Outcome.hurt(self) -> Int { @unserved + @over }

// `reached` has the people who get as far as each mast, even one that's down, with those who get no
// service first. `over` is how far they'd all be over if they carried those people.
type Totals { reached: List<Int>, over: Int }

pub type Outlook {
  pub readonly fallbacks: Fallbacks,
  pub readonly capacities: Capacities,
  pub readonly down: Outage,
  totals: Totals,
}

// The site as it stands.
pub fn Outlook.new(take fallbacks: Fallbacks, take capacities: Capacities) -> Outlook {
  var totals = Totals { reached: List.filled(capacities.by_mast.size + 1, 0), over: 0 }
  totals.shift(fallbacks, capacities, Outage {}, is_added: true)
  Outlook { fallbacks, capacities, down: Outage {}, totals }
}

// Masts have to fail in rising order.
pub fn Outlook.fail_mast(edit self, mast: Mast) {
  @totals.shift_for(@fallbacks, @capacities, @down, mast, is_added: true)
  @down = @down.plus(mast)
}

// Brings back the mast that failed last.
pub fn Outlook.restore(edit self) {
  (rest, mast) = @down.split_last()
  @totals.shift_for(@fallbacks, @capacities, rest, mast, is_added: false)
  @down = rest
}

pub fn Outlook.outcome(self) -> Outcome {
  // A mast that's down carries nobody.
  over = @totals.over - @over_at(@down.first) - @over_at(@down.second) - @over_at(@down.third)
  Outcome { down: @down, unserved: @totals.reached[0], over }
}

// The masts that are over, in rising order.
pub fn Outlook.overloaded(self) -> List<Mast> {
  var masts = List<Mast>()
  for mast in 1..@totals.reached.size {
    if @over_at(Mast(mast)) > 0 and not @down.has(Mast(mast)) { masts.push(Mast(mast)) }
  }

  masts
}

fn Outlook.over_at(self, mast: Mast) -> Int { @capacities.over_at(mast, @totals.reached[mast]) }

// Adds or removes what's filed under each subset that an outage gains with one more mast.
fn Totals.shift_for(
  edit self,
  fallbacks: Fallbacks,
  capacities: Capacities,
  down: Outage,
  mast: Mast,
  is_added: Bool,
) {
  @shift(fallbacks, capacities, Outage { first: mast }, is_added)
  if down.first != 0 {
    @shift(fallbacks, capacities, Outage { first: down.first, second: mast }, is_added)
  }

  if down.second != 0 {
    @shift(fallbacks, capacities, Outage { first: down.second, second: mast }, is_added)
    @shift(fallbacks, capacities, Outage { ..down, third: mast }, is_added)
  }
}

fn Totals.shift(
  edit self,
  fallbacks: Fallbacks,
  capacities: Capacities,
  subset: Outage,
  is_added: Bool,
) {
  crowds = fallbacks.under(subset) else return
  for mast, crowd in crowds {
    before = @reached[mast]
    after = if is_added { before + crowd } else { before - crowd }
    @reached[mast] = after
    @over += capacities.over_at(mast, after) - capacities.over_at(mast, before)
  }
}
