// The lists of masts and of capacities that the commands' options take.
import bitset { BitSet }
import ../capacity { Capacities }
import ../ranking { Mast }
import ./messages { Failure }

// Mast numbers with commas between them. It may be empty, for the sake of scripts.
pub data MastList { numbers: List<Int> }

pub MastList is Shown {
  fn text(self) -> Text { @numbers.map(number => "{number}").join(",") }
}

pub MastList is FromText {
  misfit = "has to be mast numbers with commas between them, as in 2,5"

  fn read(text: Str) -> MastList? {
    var numbers = List<Int>()
    if text.is_empty() { return MastList { numbers } }
    for part in text.split(',') { numbers.push(try part.trim().parse_digits(10)) }
    MastList { numbers }
  }
}

pub fn named_masts(lists: [MastList], mast_count: Size) -> BitSet {
  // The set has just the masts that were named, and a mast that the pack lacks is refused.
  spec named = lists.flat_map(list => list.numbers)
  claim succeeds == every mast in named { 1 <= mast <= mast_count }
  claim if succeeds {
    every mast: Mast { result.has(mast) == named.has(mast) }
  }

  var masts = BitSet()
  for mast in lists.flat_map(list => list.numbers) {
    if not 1 <= mast <= mast_count { fail no_such_mast(mast, mast_count) }
    masts.add(mast)
  }

  masts
}

// Capacities with commas between them.
pub type WrittenCapacities { written: Text, items: List<capacity.Item> }

pub type CapacityList = WrittenCapacities
  where not capacity.splits_a_figure(it.written), "figures are written without commas, as in 4=3500"

pub WrittenCapacities is Shown {
  fn text(self) -> Text { @written }
}

pub WrittenCapacities is FromText {
  misfit = "has to be figures from 0 to 1000000000, for every mast or for one, as in 3000,4=3500"

  fn read(text: Str) -> WrittenCapacities? {
    var items = List<capacity.Item>()
    for part in text.split(',') { items.push(try capacity.read_item(part.trim())) }
    WrittenCapacities { written: text, items }
  }
}

pub fn given_capacities(lists: [CapacityList], mast_count: Size) -> Capacities {
  Capacities(lists.flat_map(list => list.items), mast_count) catch misfit {
    fail match misfit {
      :two_for_all => Failure.bad_input("--capacity has two figures for every mast")
      :given_twice(mast) => Failure.bad_input("--capacity has two figures for mast {mast}")
      :no_such_mast(mast) => no_such_mast(mast, mast_count)
    }
  }
}

fn no_such_mast(mast: Int, mast_count: Size) -> Failure {
  :bad_input("there's no mast {mast}, since the masts go from 1 to {mast_count}")
}
