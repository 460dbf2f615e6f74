fn capacities(list: Str) -> List<Capacity?> {
  Capacities(list.split(',').map(text => read_item(text) else panic("it's an item")), 3).by_mast
}

test "a mast's own capacity outranks the bare number, in any order" {
  expect capacities(each("7,2=9", "2=9,7")) == [7, 9, 7]
  expect capacities("3=0,1=1000000000") == [1_000_000_000, none, 0]
}

test "nothing may be given twice, even with the same figure" {
  expect capacities(each("7,8", "7,1=2,7")) fails :two_for_all
  expect capacities(each("2=7,2=8", "2=7,5,02=7")) fails :given_twice(2)
}

test "a mast is over by what it carries past its capacity" {
  loads = Loads { by_mast: [9, 10, 11, 1, 1 << 56], unserved: 50 }
  expect Capacities { by_mast: [10, 10, 10, 0, none] }.overs(loads) == [0, 0, 1, 1, 0]
}
