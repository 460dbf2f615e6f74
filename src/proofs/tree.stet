// Why sharing out each page that's reached gives every ranking to its first working mast.
part of tree

spec fn crowd_in(shares: [Share], pending: [Subtree]) -> Int {
  shares.sum(each_one => each_one.crowd) + pending.sum(left => left.crowd)
}

spec fn all_failed(masts: [u16], failed: BitSet) -> Bool {
  every mast in masts { failed.has(mast) }
}

// The walk has to look below this entry.
spec fn is_open(entry: Entry, failed: BitSet) -> Bool {
  entry.is_link and all_failed(entry.masts, failed)
}

// The first `skipped` masts have failed, and `server` is the one after them, if there is one.
spec fn is_found(masts: [u16], failed: BitSet, skipped: Int, server: Mast?) -> Bool {
  claim if result { rule.first_working(masts, failed) == (server else 0) }
  claim if result { all_failed(masts, failed) == (server is none) }

  0 <= skipped <= masts.size
    and (every at in 0..skipped { failed.has(masts[at]) })
    and server == masts.get(skipped)
    and (server is none or not failed.has(masts[skipped]))
}

spec fn load_here(entries: [Entry], failed: BitSet, mast: Mast) -> Int {
  entries.sum(entry => {
    if not is_open(entry, failed) and rule.first_working(entry.masts, failed) == mast {
      entry.place.crowd
    } else {
      0
    }
  })
}

// `opened` are the links that the walk has to follow, in a subtree that begins at ranking `first`.
spec fn are_opened(opened: [Subtree], entries: [Entry], failed: BitSet, first: Int) -> Bool {
  opened.map(subtree => (subtree.place(), Int(subtree.first)))
    == entries
      .filter(entry => is_open(entry, failed))
      .map(entry => (entry.place, first + entry.count_through - entry.place.count))
}

spec fn has_end(shares: [Share], end: Int) -> Bool {
  any share in shares { share.rankings_end == end }
}

// Each share ends with an entry that goes to its server.
spec fn end_rightly(shares: [Share], entries: [Entry], failed: BitSet, first: Int) -> Bool {
  every share in shares {
    any entry in entries {
      share.rankings_end == first + entry.count_through
        and not is_open(entry, failed)
        and rule.first_working(entry.masts, failed) == (share.server else 0)
    }
  }
}

// A share ends with each of the first `count` entries, unless the next has the same server.
spec fn end_at_changes(
  shares: [Share],
  entries: [Entry],
  count: Int,
  failed: BitSet,
  first: Int,
) -> Bool {
  count <= entries.size and every at in 0..count {
    is_open(entries[at], failed)
      or has_end(shares, first + entries[at].count_through)
      or (at + 1 < entries.size
        and not is_open(entries[at + 1], failed)
        and rule.first_working(entries[at].masts, failed)
          == rule.first_working(entries[at + 1].masts, failed))
  }
}

spec fn are_counted(entries: [Entry]) -> Bool {
  every at, entry in entries {
    entry.place.count >= 1
      and (entry.is_link or entry.place.count == 1)
      and entry.count_through
        == entry.place.count + if at == 0 { 0 } else { entries[at - 1].count_through }
  }
}

// All that sharing out one page does.
spec fn is_shared_out(
  entries: [Entry],
  failed: BitSet,
  first: Int,
  added: [Share],
  opened: [Subtree],
) -> Bool {
  are_counted(entries)
    and are_opened(opened, entries, failed, first)
    and end_rightly(added, entries, failed, first)
    and end_at_changes(added, entries, entries.size, failed, first)
    and every mast: Mast {
      share.load_in(added, mast) == load_here(entries, failed, mast)
    }
}

spec fn are_whole(file: [u8], pending: [Subtree], width: Width) -> Bool {
  every subtree in pending { pages.is_whole(file, subtree.place(), width) }
}

spec fn load_below(
  file: [u8],
  pending: [Subtree],
  width: Width,
  failed: BitSet,
  mast: Mast,
) -> Int {
  pending.sum(
    subtree => rule.crowd_in(pages.rankings_at(file, subtree.place(), width), :load(mast, failed))
  )
}

proof fn load_behind(front: [u16], rankings: [Counted], failed: BitSet, mast: Mast) {
  decreases rankings.size
  claim rule.crowd_in(rule.behind(front, rankings), :load(mast, failed))
    == if all_failed(front, failed) {
      rule.crowd_in(rankings, :load(mast, failed))
    } else if rule.first_working(front, failed) == mast {
      rule.crowd_in(rankings, :whole_crowd)
    } else {
      0
    }

  if rankings.last() is some(last) {
    load_behind(front, rankings[..rankings.size - 1], failed, mast)
  }
}

spec fn flattened(file: [u8], entries: [Entry], limit: Int, width: Width) -> [Counted] {
  entries.flat_map(entry => pages.rankings_of(file, entry, limit, width))
}

spec fn links_are_whole(file: [u8], entries: [Entry], limit: Int, width: Width) -> Bool {
  every entry in entries {
    if entry.is_link {
      0 <= entry.place.page_start < limit and pages.is_whole(file, entry.place, width)
    }
  }
}

proof fn loads_of_entries(
  file: [u8],
  entries: [Entry],
  limit: Int,
  width: Width,
  failed: BitSet,
  mast: Mast,
) {
  require links_are_whole(file, entries, limit, width)
  decreases entries.size
  claim rule.crowd_in(flattened(file, entries, limit, width), :load(mast, failed))
    == load_here(entries, failed, mast)
      + entries.filter(entry => is_open(entry, failed)).sum(entry => {
        rule.crowd_in(pages.rankings_at(file, entry.place, width), :load(mast, failed))
      })

  if entries.last() is some(last) {
    loads_of_entries(file, entries[..entries.size - 1], limit, width, failed, mast)
    load_behind(last.masts, pages.rankings_at(file, last.place, width), failed, mast)
    prove flattened(file, entries, limit, width)
      == flattened(file, entries[..entries.size - 1], limit, width)
        + pages.rankings_of(file, last, limit, width)
  }
}

proof fn same_places(
  file: [u8],
  opened: [Subtree],
  links: [Entry],
  width: Width,
  failed: BitSet,
  mast: Mast,
) {
  require opened.size == links.size,
    every at in 0..links.size { opened[at].place() == links[at].place }
  decreases links.size
  claim load_below(file, opened, width, failed, mast) == links.sum(entry => {
    rule.crowd_in(pages.rankings_at(file, entry.place, width), :load(mast, failed))
  })

  if links.size > 0 {
    same_places(file, opened[..links.size - 1], links[..links.size - 1], width, failed, mast)
  }
}

// Sharing out a page moves its subtree's loads to its shares and to the links that it opens.
proof fn loads_move_down(
  file: [u8],
  subtree: Subtree,
  width: Width,
  failed: BitSet,
  added: [Share],
  opened: [Subtree],
) {
  require pages.is_whole(file, subtree.place(), width)

  spec entries = pages.entries_at(file, subtree.place(), width)

  require is_shared_out(entries, failed, subtree.first, added, opened)

  claim are_whole(file, opened, width)
  claim every mast: Mast {
    share.load_in(added, mast) + load_below(file, opened, width, failed, mast)
      == rule.crowd_in(pages.rankings_at(file, subtree.place(), width), :load(mast, failed))
  } by {
    loads_of_entries(file, entries, subtree.page.start, width, failed, mast)
    same_places(file, opened, entries.filter(entry => is_open(entry, failed)), width, failed, mast)
  }
}

spec fn server_of(all: [Counted], number: Int, failed: BitSet) -> Mast {
  if all.get(number) is some(ranking) { rule.first_working(ranking.masts, failed) } else { 0 }
}

// Every mast above the subtree has failed, so its rankings go where they would by themselves.
spec fn is_reached(
  file: [u8],
  all: [Counted],
  subtree: Subtree,
  width: Width,
  failed: BitSet,
) -> Bool {
  subtree.first + subtree.ranking_count <= all.size
    and every number in subtree.first..subtree.first + subtree.ranking_count {
      server_of(all, number, failed) == server_of(
        pages.rankings_at(file, subtree.place(), width),
        number - subtree.first,
        failed,
      )
    }
}

// Each share has its last ranking's server, and one ends wherever the server changes, unless that
// part of the tree is still to come.
spec fn is_on_the_way(
  file: [u8],
  all: [Counted],
  shares: [Share],
  pending: [Subtree],
  width: Width,
  failed: BitSet,
) -> Bool {
  (every subtree in pending { is_reached(file, all, subtree, width, failed) })
    and (every share in shares {
      1 <= share.rankings_end <= all.size
        and (share.server else 0) == server_of(all, share.rankings_end - 1, failed)
    })
    and every end in 1..all.size + 1 { is_settled(all, shares, pending, failed, end) }
}

spec fn is_settled(
  all: [Counted],
  shares: [Share],
  pending: [Subtree],
  failed: BitSet,
  end: Int,
) -> Bool {
  has_end(shares, end)
    or (end < all.size and server_of(all, end - 1, failed) == server_of(all, end, failed))
    or any subtree in pending { subtree.first < end <= subtree.first + subtree.ranking_count }
}

// Each entry's rankings are where its count says.
proof fn entries_are_in_place(
  file: [u8],
  entries: [Entry],
  limit: Int,
  width: Width,
  failed: BitSet,
) {
  require links_are_whole(file, entries, limit, width), are_counted(entries)
  decreases entries.size

  spec all = flattened(file, entries, limit, width)
  claim all.size == (entries.last()?.count_through else 0)
  claim every entry in entries { entry.place.count <= entry.count_through <= all.size }
  claim every entry in entries {
    every number in entry.count_through - entry.place.count..entry.count_through {
      server_of(all, number, failed)
        == if is_open(entry, failed) {
          server_of(
            pages.rankings_at(file, entry.place, width),
            number - entry.count_through + entry.place.count,
            failed,
          )
        } else {
          rule.first_working(entry.masts, failed)
        }
    }
  }

  if entries.last() is some(last) {
    front = entries[..entries.size - 1]
    entries_are_in_place(file, front, limit, width, failed)
    prove all == flattened(file, front, limit, width) + pages.rankings_of(file, last, limit, width)
    prove every below in pages.rankings_at(file, last.place, width) {
      rule.first_working(last.masts + below.masts, failed) == rule.first_working(
        if all_failed(last.masts, failed) { below.masts } else { last.masts },
        failed,
      )
    }
  }
}

// The entry that has a page's ranking `number`.
spec fn entry_with(entries: [Entry], number: Int) -> Int {
  require are_counted(entries), 0 <= number < (entries.last()?.count_through else 0)
  claim 0 <= result < entries.size
  claim entries[result].count_through - entries[result].place.count
    <= number
    < entries[result].count_through

  entries.find_where(entry => number < entry.count_through) else 0
}

proof fn opened_are_entries(opened: [Subtree], entries: [Entry], failed: BitSet, first: Int) {
  require are_opened(opened, entries, failed, first)
  claim every subtree in opened {
    any entry in entries {
      is_open(entry, failed)
        and subtree.place() == entry.place
        and subtree.first == first + entry.count_through - entry.place.count
    }
  }

  claim every entry in entries {
    if is_open(entry, failed) {
      any subtree in opened {
        subtree.place() == entry.place
          and subtree.first == first + entry.count_through - entry.place.count
      }
    }
  }
}

proof fn servers_move_down(
  file: [u8],
  all: [Counted],
  shares: [Share],
  pending: [Subtree],
  subtree: Subtree,
  width: Width,
  failed: BitSet,
  added: [Share],
  opened: [Subtree],
) {
  require pages.is_whole(file, subtree.place(), width)

  spec entries = pages.entries_at(file, subtree.place(), width)

  require is_shared_out(entries, failed, subtree.first, added, opened)
  require is_on_the_way(file, all, shares, pending + [subtree], width, failed)

  claim is_on_the_way(file, all, shares + added, pending + opened, width, failed)

  entries_are_in_place(file, entries, subtree.page.start, width, failed)
  opened_are_entries(opened, entries, failed, subtree.first)
  prove is_reached(file, all, subtree, width, failed)
  prove pages.rankings_at(file, subtree.place(), width)
    == flattened(file, entries, subtree.page.start, width)
  prove every below in opened { is_reached(file, all, below, width, failed) }

  prove every end in 1..all.size + 1 {
    is_settled(all, shares + added, pending + opened, failed, end)
  } by {
    if subtree.first < end <= subtree.first + subtree.ranking_count {
      at = entry_with(entries, end - 1 - subtree.first)
      prove is_settled(all, added, opened, failed, end) by {
        cases is_open(entries[at], failed), end == subtree.first + entries[at].count_through
      }
    }
  }
}

proof fn sorted_shares_are_right(
  file: [u8],
  all: [Counted],
  sorted: [Share],
  shares: [Share],
  width: Width,
  failed: BitSet,
) {
  require all.size >= 1, is_on_the_way(file, all, shares, [], width, failed)
  require is_permutation(sorted, shares), share.are_in_order(sorted)
  claim share.ranking_count(sorted) == all.size
  claim every number in 0..all.size {
    share.server_at(sorted, number) == server_of(all, number, failed)
  }

  prove every end in 1..all.size + 1 { is_settled(all, sorted, [], failed, end) }

  prove every number in 0..all.size {
    share.server_at(sorted, number) == server_of(all, number, failed)
  } by {
    if sorted.find_where(each_one => number < each_one.rankings_end) is some(at) {
      prove every later in number..sorted[at].rankings_end {
        server_of(all, later, failed) == server_of(all, number, failed)
      } by {
        if later > number {
          prove is_settled(all, sorted, [], failed, later) and not has_end(sorted, later)
        }
      }
    }
  }
}
