// `masts worst` lists the failures that hurt most.
import cli
import ../mast { Mast }
import ../outage { Outage, OutageSize, Scope }
import ../outlook { Outcome, Outlook }
import ../pack { Pack }
import ../report
import ../search
import ./lists { CapacityList, MastList, given_capacities, named_masts }
import ./messages { Failure, print_with, with_pack }

pub data Options {
  down: OutageSize = 1,          // try every set of this many more failures
  failed: List<MastList>,        // the masts that are down already, as in 2,5
  safe: List<MastList>,          // the masts that are protected, and so are in no set
  capacity: List<CapacityList>,  // what every mast or one mast can carry, as in 3000,4=3500
  top: search.Top = 10,          // list this many sets
}

pub Options is cli.Cli {
  down as "--down K",
  failed as "-f --failed MASTS",
  safe as "--safe MASTS",
  capacity as "--capacity LIST"
}

pub fn run(file: cli.File, options: Options) {
  with_pack(file, packed => print_worst(packed, options))
}

fn print_worst(packed: Pack, options: Options) {
  // The search never draws the map, and changes no file.
  claim Pack.paint never called
  claim never uses files except [files.read]

  // The search has the options that were given.
  claim before search_scope(given, mast_count) {
    identical(given, options) and mast_count == packed.site.mast_count()
  }

  claim before given_capacities(lists, _) { lists == options.capacity }
  claim before search.worst(_, top) { top == options.top }
  claim before search.worst(searched, _) {
    (last search_scope returned scope and identical(searched.fallbacks.scope, scope))
      and (last given_capacities returned given and searched.capacities == given)
  }

  // It goes by the rankings that `loads` does.
  claim before search.worst(searched, _) {
    every contents: List<u8> {
      if packed.holds(contents) { searched.fallbacks.are_for(packed.rankings(contents)) }
    }
  }

  // The table has the site as it stands, and then just what the search found.
  claim before print_outcomes(shown, rows) {
    (last Outlook.new returned made and shown.has_site_of(made))
      and last search.worst returned found
      and rows.size > 0
      and rows[0].down == Outage {}
      and rows[1..] == found
      and every row in rows { row.is_for(shown.fallbacks, shown.capacities) }
  }

  scope = search_scope(options, packed.site.mast_count())
  capacities = given_capacities(options.capacity, packed.site.mast_count())
  var outlook = Outlook(packed.fallbacks(scope), capacities)
  as_it_stands = outlook.outcome()
  outcomes = [as_it_stands] + search.worst(edit outlook, options.top)
  print_outcomes(edit outlook, outcomes)
}

fn print_outcomes(edit outlook: Outlook, outcomes: [Outcome]) {
  print_with(add => {
    report.outcome_table(outcomes, outcome => search.overloaded(edit outlook, outcome), add)
  })
}

fn search_scope(options: Options, mast_count: Mast) -> Scope {
  // The scope has just the masts that were named, and none of them is both failed and safe.
  claim if succeeds {
    result.mast_count == mast_count and result.size == options.down and every mast: Mast {
      result.failed.has(mast) == options.failed.flat_map(list => list.items).has(mast)
        and result.safe.has(mast) == options.safe.flat_map(list => list.items).has(mast)
        and not (result.failed.has(mast) and result.safe.has(mast))
    }
  }

  failed = named_masts(options.failed, mast_count)
  safe = named_masts(options.safe, mast_count)
  if safe.list().first_where(mast => failed.has(mast)) is some(mast) {
    fail Failure.bad_input("mast {mast} can't be both failed and safe")
  }

  scope = Scope { mast_count, failed, safe, size: options.down }
  left = scope.candidates().size
  if left < scope.size {
    fail Failure.bad_input(
      "--down {scope.size} is too many, with {left.with_noun("mast", "masts")} left to fail"
    )
  }

  count = search.outage_count(Mast(left), scope.size)
  if count > search.max_outages {
    fail Failure.bad_input("there are {count} sets to try, and the limit is {search.max_outages}")
  }

  scope
}
