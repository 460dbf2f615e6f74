// Tries every outage in a scope, and keeps those that hurt most.
import ./outlook { Outcome, Outlook }
import ./ranking { Mast }

pub type Top = Int where 1 <= it <= 100_000

pub const max_outages = 20_000_000

// How many outages of `size` masts there are among `candidates`.
pub fn outage_count(candidates: Mast, size: Int) -> Int {
  var count = 1
  for chosen in 0..size { count = count * (Int(candidates) - chosen) / (chosen + 1) }
  count
}

// Returns the outages that hurt most, with the worst first.
pub fn worst(edit outlook: Outlook, top: Top) -> List<Outcome> {
  candidates = outlook.fallbacks.scope.candidates()
  var shortlist = Shortlist { top, kept: Heap() }
  try_outages(edit outlook, candidates, edit shortlist)

  var outcomes = shortlist.kept.into_list()
  outcomes.sort_with((a, b) => ranks_ahead(a, b))
  outcomes
}

// Tries each way to make up the outlook's outage to the scope's size from the candidates.
fn try_outages(edit outlook: Outlook, candidates: [Mast], edit shortlist: Shortlist) {
  if outlook.down.size() == outlook.fallbacks.scope.size {
    shortlist.offer(outlook.outcome())
    return
  }

  for at, mast in candidates {
    outlook.fail_mast(mast)
    try_outages(edit outlook, candidates[at + 1..], edit shortlist)
    outlook.restore()
  }
}

fn ranks_ahead(a: Outcome, b: Outcome) -> Bool {
  if a.hurt() != b.hurt() { return a.hurt() > b.hurt() }
  if a.unserved != b.unserved { return a.unserved > b.unserved }
  (a.down.first, a.down.second, a.down.third) < (b.down.first, b.down.second, b.down.third)
}

// The worst outcomes so far. The mildest of them is first in the heap.
type Shortlist { top: Top, kept: Heap<Outcome> }

fn Shortlist.offer(edit self, outcome: Outcome) {
  if @kept.size < @top {
    @kept.push(outcome, (a, b) => ranks_ahead(b, a))
  } else if @kept.peek() is some(mildest) and ranks_ahead(outcome, mildest) {
    @kept.replace_first(outcome, (a, b) => ranks_ahead(b, a))
  }
}

// The masts that are over in an outage, given an outlook for the site as it stands.
pub fn overloaded(edit outlook: Outlook, outcome: Outcome) -> List<Mast> {
  if outcome.over == 0 { return [] }

  for mast in outcome.down.masts() { outlook.fail_mast(mast) }
  masts = outlook.overloaded()
  for _ in 0..outcome.down.size() { outlook.restore() }
  masts
}
