// The lists of masts and of capacities that the commands' options take.
import bitset { BitSet }
import ../capacity { Capacities }
import ../mast { Mast }
import ./messages { Failure }

pub type MastList = CommaList<MastNumber>

pub type CapacityList = CommaList<capacity.Item>
  where not capacity.splits_a_figure(it.parts), "figures are written without commas, as in 4=3500"

// A mast's number as it was given, which the pack may not have.
type MastNumber = Int

// Items with commas between them. `parts` has each item as it was written, with any spaces.
pub data CommaList<T> { parts: List<Text>, items: List<T> }

trait Listed {
  const list_misfit: Str
  const allows_empty_list: Bool
  read_item(text: Str) -> Self? uses nothing
}

MastNumber is Listed {
  list_misfit = "has to be mast numbers with commas between them, as in 2,5"
  allows_empty_list = true  // This is for the sake of scripts.

  fn read_item(text: Str) -> MastNumber? { text.parse_digits(10) }
}

capacity.Item is Listed {
  list_misfit =
    "has to be figures from 0 to 1000000000, for every mast or for one, as in 3000,4=3500"

  allows_empty_list = false

  fn read_item(text: Str) -> capacity.Item? { capacity.read_item(text) }
}

pub CommaList<T> is Shown {
  fn text(self) -> Text { @parts.join(",") }
}

pub CommaList<T: Listed + Owned> is FromText {
  misfit = T.list_misfit

  fn read(text: Str) -> CommaList<T>? {
    var list = CommaList<T> { parts: [], items: [] }
    if text.is_empty() and T.allows_empty_list { return list }
    for part in text.split(',') {
      list.items.push(try T.read_item(part.trim()))
      list.parts.push(part)
    }

    list
  }
}

pub fn named_masts(lists: [MastList], mast_count: Size) -> BitSet {
  // The set has just the masts that were named, and a mast that the pack lacks is refused.
  spec named = lists.flat_map(list => list.items)
  claim succeeds == every mast in named { 1 <= mast <= mast_count }
  claim if succeeds {
    every mast: Mast { result.has(mast) == named.has(mast) }
  }

  var masts = BitSet()
  for mast in lists.flat_map(list => list.items) {
    if not 1 <= mast <= mast_count { fail no_such_mast(mast, mast_count) }
    masts.add(mast)
  }

  masts
}

pub fn given_capacities(lists: [CapacityList], mast_count: Size) -> Capacities {
  Capacities(lists.flat_map(list => list.items), mast_count) catch misfit {
    fail match misfit {
      :two_for_all => Failure.bad_input("--capacity has two figures for every mast")
      :given_twice(mast) => Failure.bad_input("--capacity has two figures for mast {mast}")
      :no_such_mast(mast) => no_such_mast(mast, mast_count)
    }
  }
}

fn no_such_mast(mast: Int, mast_count: Size) -> Failure {
  :bad_input("there's no mast {mast}, since the masts go from 1 to {mast_count}")
}
