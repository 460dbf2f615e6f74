import ./capacity { Capacities, Capacity }
import ./fallback { Fallbacks }
import ./model { Row }
import ./outage { Outage }
import ./scopes

fn row_for(edit outlook: Outlook, outcome: Outcome) -> Row {
  Row {
    down: outcome.down.masts().map(mast => Int(mast)),
    hurt: outcome.hurt(),
    unserved: outcome.unserved,
    over: outcome.over,
    overloaded: overloaded(edit outlook, outcome).map(mast => Int(mast)),
  }
}

test "the worst outages are the model's" (seed: u64, top: u8) {
  site = model.random_site(seed)
  scope = scopes.random_scope(seed +% 1, site.signals.size)
  limits = site.random_capacities(seed +% 2)
  var fallbacks = Fallbacks(scope)
  for patch, people in site.crowd {
    masts = site.ranking(patch).map(mast => Mast(mast))
    if fallbacks.add_masts(Outage {}, masts, people) is some(down) {
      fallbacks.add_unserved(down, people)
    }
  }

  capacities = Capacities { by_mast: limits.map(limit => limit.map(most => Capacity(most))) }
  var outlook = Outlook(fallbacks, capacities)
  (failed, safe) = (scope.failed.list().map(m => Int(m)), scope.safe.list().map(m => Int(m)))
  expected = site.worst(failed, safe, limits, scope.size)
  expect outage_count(Mast(scope.candidates().size), scope.size) == expected.size
  for most in [1 + Int(top) % 12, 100_000] {
    outcomes = worst(edit outlook, Top(most))
    expect outcomes.map(outcome => row_for(edit outlook, outcome)) == expected.first_items(most)
  }

  as_it_stands = outlook.outcome()
  expect row_for(edit outlook, as_it_stands) == site.row(failed, [], limits)
}

test "outages are counted exactly, on either side of the limit and on the largest site" {
  expect outage_count(494, 3) == 19_970_444 and outage_count(495, 3) == 20_092_215
  expect outage_count(6325, 2) == 19_999_650 and outage_count(6326, 2) == 20_005_975
  expect outage_count(65_535, 3) == 46_908_201_271_295
}
