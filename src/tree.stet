// The prefix tree of a site's rankings, and the walk that shares the crowd out among working masts.
//
// Rankings are numbered in dictionary order, so those that begin alike have consecutive numbers.
// Number 0 is always the empty ranking, which isn't in the tree.
//
// The tree is cut into pages, so that a walk reads only those that it reaches. A page lists what's
// below one node, in order. Each entry is a ranking, or a link to a subtree that has its own page:
//
//   varint   twice the number of masts that it shares with the entry before, plus 1 for a link
//   varint   how many more masts it has
//   varint   the ranking's crowd, or the subtree's total
//            its further masts, as spelling.stet describes
//
// A link goes on with three varints: the subtree's number of rankings, the size of its page, and
// the size of all the pages below that. It ends with its page's checksum, low byte first. The pages
// below a page come just before it, in the order of their links.
part proofs/tree, proofs/tree_fallbacks

import bitset { BitSet }
import ./fallback { Fallbacks, Query }
import ./mast { Mast }
import ./outage { Outage, Scope }
import ./pages { Entry, Place }
import ./rule { Counted }
import ./section { Section }
import ./share { Loads, Share, can_serve, load_in }
import ./spelling { Width }
import ./varint { Damaged }

// A subtree has the rankings from number `first`, and its pages begin at `start`.
pub data Subtree { page: Section, start: Size, first: Size, ranking_count: Size, crowd: Size }
  where start <= page.start, first + ranking_count <= 1 << 32

// `uncovered` is the crowd of the empty ranking.
pub data Tree { mast_count: Mast, uncovered: Size, root: Subtree }

pub spec fn Subtree.place(self) -> Place {
  Place {
    start: @start,
    page_start: @page.start,
    page_size: @page.size,
    count: @ranking_count,
    crowd: @crowd,
  }
}

pub spec fn Tree.width(self) -> Width { spelling.width_for(@mast_count) }

// All the rankings that this tree has in a pack, by their numbers.
pub spec fn Tree.rankings(self, file: [u8]) -> [Counted] {
  [Counted { masts: [], crowd: @uncovered }] + pages.rankings_at(file, @root.place(), @width())
}

pub spec fn Tree.is_in(self, file: [u8]) -> Bool {
  @root.first == 1 and pages.is_whole(file, @root.place(), @width())
}

// `file` has a whole tree here. It may have been damaged since, but not in a page that was read.
pub spec fn Tree.is_read_from(self, file: [u8]) -> Bool { @is_in(file) and pages_are_from(file) }

pub spec fn pages_are_from(file: [u8]) -> Bool {
  every fetch(_, section, page) returned _ {
    page == pages.part_of(file, section.start, section.size)
  }
}

// Claims can name this function's calls, where they can't name those of a parameter.
fn fetch<E>(
  read_page: fn(Section, edit List<u8>) fails E | Damaged,
  section: Section,
  edit page: List<u8>,
) fails E | Damaged {
  read_page(section, edit page)
}

// `read_page` makes a list hold a page's bytes.
pub fn Tree.loads<E>(
  self,
  failed: BitSet,
  read_page: fn(Section, edit List<u8>) fails E | Damaged,
) -> Loads fails E | Damaged {
  // Each mast carries just the people whose first working mast it is.
  claim every file: List<u8> {
    if succeeds and @is_read_from(file) { result.are_for(@rankings(file), failed) }
  }

  // The loads and the people without service add up to the whole crowd.
  claim if succeeds { result.total() == @uncovered + @root.crowd }

  // Every mast has a load, nothing is negative, and a failed mast carries nobody.
  claim if succeeds { result.is_sound(@mast_count, failed) }

  // No bytes, however damaged, can crash it.
  claim never panics

  var loads = Loads { by_mast: List.filled(@mast_count, 0), unserved: @uncovered }
  var pending: List<Subtree> = [@root], page = List<u8>(), shares = List<Share>()
  loop {
    invariant loads.total() + pending.sum(left => left.crowd) == @uncovered + @root.crowd
    invariant loads.is_sound(@mast_count, failed)
    invariant every file: List<u8> {
      if @is_read_from(file) {
        are_whole(file, pending, @width()) and every mast: Mast {
          loads.of(mast) + load_below(file, pending, @width(), failed, mast)
            == rule.crowd_in(@rankings(file), :load(mast, failed))
        }
      }
    }

    subtree = pending.pop() else return loads
    fetch(read_page, subtree.page, edit page)
    shares.clear()
    spec (before, left) = (loads, pending)
    @share_page(subtree, page, failed, edit shares, edit pending)
    prove every file: List<u8> {
      if @is_read_from(file) {
        are_whole(file, pending, @width()) and every mast: Mast {
          loads.of(mast) + load_in(shares, mast) + load_below(file, pending, @width(), failed, mast)
            == rule.crowd_in(@rankings(file), :load(mast, failed))
        }
      }
    } by {
      loads_move_down(file, subtree, @width(), failed, shares, pending[left.size..])
      prove pending == left + pending[left.size..]
    }

    for at, share in shares {
      invariant every mast: Mast {
        loads.of(mast) == before.of(mast) + load_in(shares[..at], mast)
      }

      invariant loads.total() == before.total() + shares[..at].sum(earlier => earlier.crowd)
      invariant loads.is_sound(@mast_count, failed)

      // No load can overflow, since none is more than the whole crowd.
      prove shares[..at].sum(earlier => earlier.crowd) + share.crowd
        <= shares.sum(any_one => any_one.crowd)
      prove loads.total() + share.crowd <= @uncovered + @root.crowd
      if share.server is some(mast) {
        // This is one of the loads in that total.
        prove loads.by_mast[mast - 1] <= loads.total()
        loads.by_mast[mast - 1] += share.crowd
      } else {
        loads.unserved += share.crowd
      }
    }
  }
}

// Gives every ranking to its first working mast.
pub fn Tree.shares<E>(
  self,
  failed: BitSet,
  read_page: fn(Section, edit List<u8>) fails E | Damaged,
) -> List<Share> fails E | Damaged {
  claim every file: List<u8> {
    if succeeds and @is_read_from(file) { share.are_for(result, @rankings(file), failed) }
  }

  claim if succeeds { share.are_in_order(result) }
  claim if succeeds { result.sum(share => share.crowd) == @uncovered + @root.crowd }
  claim if succeeds {
    every share in result { can_serve(share.server, @mast_count, failed) }
  }

  var shares: List<Share> = [Share { server: none, rankings_end: 1, crowd: @uncovered }]
  var pending: List<Subtree> = [@root], page = List<u8>()
  loop {
    invariant crowd_in(shares, pending) == @uncovered + @root.crowd
    invariant every share in shares { can_serve(share.server, @mast_count, failed) }
    invariant every file: List<u8> {
      if @is_read_from(file) {
        are_whole(file, pending, @width())
          and is_on_the_way(file, @rankings(file), shares, pending, @width(), failed)
          and every mast: Mast {
            load_in(shares, mast) + load_below(file, pending, @width(), failed, mast)
              == rule.crowd_in(@rankings(file), :load(mast, failed))
          }
      }
    }

    subtree = pending.pop() else break
    fetch(read_page, subtree.page, edit page)
    spec (before, left) = (shares, pending)
    @share_page(subtree, page, failed, edit shares, edit pending)
    spec (added, opened) = (shares[before.size..], pending[left.size..])
    prove shares == before + added and pending == left + opened
    prove every file: List<u8> {
      if @is_read_from(file) {
        are_whole(file, pending, @width())
          and is_on_the_way(file, @rankings(file), shares, pending, @width(), failed)
          and every mast: Mast {
            load_in(shares, mast) + load_below(file, pending, @width(), failed, mast)
              == rule.crowd_in(@rankings(file), :load(mast, failed))
          }
      }
    } by {
      loads_move_down(file, subtree, @width(), failed, added, opened)
      servers_move_down(
        file,
        @rankings(file),
        before,
        left,
        subtree,
        @width(),
        failed,
        added,
        opened,
      )
    }
  }

  spec unsorted = shares
  shares.sort_by_int(share => share.rankings_end)
  prove every file: List<u8> {
    if @is_read_from(file) { share.are_for(shares, @rankings(file), failed) }
  } by {
    sorted_shares_are_right(file, @rankings(file), shares, unsorted, @width(), failed)
  }

  shares
}

// Shares out the entries of a subtree's page, given that every mast above it has failed. A link
// whose masts have all failed too goes in `pending`.
fn Tree.share_page(
  self,
  subtree: Subtree,
  page: [u8],
  failed: BitSet,
  edit shares: List<Share>,
  edit pending: List<Subtree>,
) fails Damaged {
  spec entries = pages.entries_after(page, pages.no_entry(subtree.start), @width())
  claim if succeeds {
    (old shares).is_prefix_of(shares) and (old pending).is_prefix_of(pending)
  }

  claim if succeeds {
    is_shared_out(
      entries,
      failed,
      subtree.first,
      shares[old shares.size..],
      pending[old pending.size..],
    )
  }

  claim if succeeds {
    crowd_in(shares, pending) == crowd_in(old shares, old pending) + subtree.crowd
  }

  claim if succeeds
      and (every share in old shares { can_serve(share.server, @mast_count, failed) }) {
    every share in shares { can_serve(share.server, @mast_count, failed) }
  }

  width = spelling.width_for(@mast_count)
  rankings_end = subtree.first + subtree.ranking_count
  var at: Size = 0, number = subtree.first, crowd_left = subtree.crowd, below = subtree.start

  // The latest entry has `depth` masts, and the first that works is `server`, after `skipped`.
  var depth: Size = 0, skipped: Size = 0, server: Mast? = none

  // The rankings from `open_start` go to `server`, and aren't in `shares` yet.
  var open_start = number, open_crowd: Size = 0
  spec var done: List<Entry> = [], latest = pages.no_entry(subtree.start)
  spec var new_shares: List<Share> = [], opened: List<Subtree> = []
  while at < page.size {
    invariant entries == done + pages.entries_after(page, latest, width)
    invariant latest == (done.last() else pages.no_entry(subtree.start)) and are_counted(done)
    invariant latest.end == at
      and latest.masts.size == depth
      and latest.count_through == number - subtree.first
    invariant latest.place.page_start + latest.place.page_size == below
    invariant is_found(latest.masts, failed, skipped, server)
    invariant (number > open_start) == (done.size > 0 and not is_open(latest, failed))
    invariant shares == old shares + new_shares and pending == old pending + opened
    invariant are_opened(opened, done, failed, subtree.first)
    invariant end_rightly(new_shares, done, failed, subtree.first)
    invariant end_at_changes(new_shares, done, done.size - 1, failed, subtree.first)
    invariant every mast: Mast {
      load_in(new_shares, mast) + (if mast == (server else 0) { open_crowd } else { 0 })
        == load_here(done, failed, mast)
    }

    invariant crowd_in(shares, pending) + open_crowd + crowd_left
      == crowd_in(old shares, old pending) + subtree.crowd
    invariant open_crowd + crowd_left <= subtree.crowd
      and if number == open_start { open_crowd == 0 }
    invariant open_start <= number <= rankings_end and below <= subtree.page.start
    invariant depth <= @mast_count and can_serve(server, @mast_count, failed)

    spec entry = pages.next_entry(page, latest, width)
    (head, added, crowd) = varint.read_three(page, edit at)
    shared = head / 2
    if shared > depth or added > @mast_count - shared or crowd > crowd_left { fail Damaged {} }

    masts = page.slice(at, at + added * width) else fail Damaged {}
    (at, depth) = (at + masts.size, shared + added)
    prove entry.masts == latest.masts[..shared] + spelling.masts_in(masts, width)

    if shared <= skipped {
      (next_server, passed) = @first_working(masts, failed)
      if next_server != server and number > open_start {
        shares.push(Share { server, rankings_end: number, crowd: open_crowd })
        spec new_shares = new_shares + [Share { server, rankings_end: number, crowd: open_crowd }]
        (open_start, open_crowd) = (number, 0)
      }

      (server, skipped) = (next_server, shared + passed)
    }

    prove is_found(entry.masts, failed, skipped, server)
    crowd_left -= crowd
    if head % 2 == 0 {
      if number == rankings_end { fail Damaged {} }
      (number, open_crowd) = (number + 1, open_crowd + crowd)
      spec done = done + [entry]
      spec latest = entry
      continue
    }

    linked = subtree.read_link(page, edit at, number, below, crowd)
    if server is none {
      if number > open_start {
        shares.push(Share { server, rankings_end: number, crowd: open_crowd })
        spec new_shares = new_shares + [Share { server, rankings_end: number, crowd: open_crowd }]
      }

      pending.push(linked)
      spec opened = opened + [pending[pending.size - 1]]
      (open_start, open_crowd) = (number + linked.ranking_count, 0)
    } else {
      open_crowd += crowd
    }

    (number, below) = (number + linked.ranking_count, linked.page.start + linked.page.size)
    spec done = done + [entry]
    spec latest = entry
  }

  if crowd_left > 0 or number < rankings_end or below < subtree.page.start { fail Damaged {} }
  if number > open_start {
    shares.push(Share { server, rankings_end, crowd: open_crowd })
    spec new_shares = new_shares + [Share { server, rankings_end, crowd: open_crowd }]
  }

  prove entries == done
    and shares[old shares.size..] == new_shares
    and pending[old pending.size..] == opened
}

// Reads the rest of a link in this subtree's page. It leads to the rankings from number `first`,
// whose pages begin at `start`.
inline fn Subtree.read_link(
  self,
  page: [u8],
  edit at: Size,
  first: Size,
  start: Size,
  crowd: Size,
) -> Subtree fails Damaged {
  require first <= @first + @ranking_count, start <= @page.start

  ranking_count = varint.read(page, edit at, 1, @first + @ranking_count - first)
  size = varint.read(page, edit at, 1, @page.start - start)
  size_below = varint.read(page, edit at, 0, @page.start - start - size)
  checksum = page.le32(at) else fail Damaged {}
  at += 4
  linked = Section { start: start + size_below, size, checksum }
  Subtree { page: linked, start, first, ranking_count, crowd }
}

// Returns the first of some masts that works, and how many come before it.
inline fn Tree.first_working(self, masts: [u8], failed: BitSet) -> (Mast?, Size) fails Damaged {
  claim if succeeds {
    can_serve(result.0, @mast_count, failed)
      and result.1 <= masts.size
      and is_found(spelling.masts_in(masts, @width()), failed, result.1, result.0)
  }

  width = spelling.width_for(@mast_count)
  count = masts.size >> (width - 1)
  for index in 0..count {
    invariant every passed in 0..index { failed.has(spelling.masts_in(masts, width)[passed]) }

    mast = spelling.mast_at(masts, index * width, width)
    if not 1 <= mast <= @mast_count { fail Damaged {} }
    if not failed.has(mast) { return (mast, index) }
  }

  (none, count)
}

// A subtree that people reach once `above` is down, along with the masts that had already failed.
data Reached { subtree: Subtree, above: Outage }

// Reads each page that some outage in the scope reaches, and files the people in it.
pub fn Tree.fallbacks<E>(
  self,
  scope: Scope,
  read_page: fn(Section, edit List<u8>) fails E | Damaged,
) -> Fallbacks fails E | Damaged {
  // In every outage of the scope, each mast gets just the people whose first working mast it is.
  claim if succeeds { identical(result.scope, scope) }
  claim every file: List<u8> {
    if succeeds and @is_read_from(file) { result.are_for(@rankings(file)) }
  }

  var fallbacks = Fallbacks(scope)
  fallbacks.add_unserved(Outage {}, @uncovered)
  var pending: List<Reached> = [Reached { subtree: @root, above: Outage {} }], page = List<u8>()
  loop {
    invariant identical(fallbacks.scope, scope)
    invariant every file: List<u8> {
      if @is_read_from(file) {
        all_are_whole(file, pending, @width()) and every query: Query {
          if query.is_in(scope) {
            fallbacks.answer(query) + still_to_file(file, pending, @width(), query)
              == rule.crowd_in(@rankings(file), :load(query.mast, query.all_down))
          }
        }
      }
    }

    reached = pending.pop() else return fallbacks
    fetch(read_page, reached.subtree.page, edit page)
    spec (before, left) = (fallbacks, pending)
    @file_page(reached, page, edit fallbacks, edit pending)
    spec opened = pending[left.size..]
    prove pending == left + opened
    prove every file: List<u8> {
      if @is_read_from(file) {
        all_are_whole(file, pending, @width()) and every query: Query {
          if query.is_in(scope) {
            fallbacks.answer(query) + still_to_file(file, pending, @width(), query)
              == rule.crowd_in(@rankings(file), :load(query.mast, query.all_down))
          }
        }
      }
    } by {
      fallbacks_move_down(file, reached, @width(), before, fallbacks, opened)
    }
  }
}

// Files the entries of a page. A link that some outage leads past goes in `pending`.
fn Tree.file_page(
  self,
  reached: Reached,
  page: [u8],
  edit fallbacks: Fallbacks,
  edit pending: List<Reached>,
) fails Damaged {
  spec entries = pages.entries_after(page, pages.no_entry(reached.subtree.start), @width())
  claim if succeeds {
    (old pending).is_prefix_of(pending)
      and is_filed(entries, reached.above, old fallbacks, fallbacks, pending[old pending.size..])
  }

  Reached { subtree, above } = reached
  rankings_end = subtree.first + subtree.ranking_count
  var at: Size = 0, number = subtree.first, crowd_left = subtree.crowd, below = subtree.start
  var masts = List<Mast>()
  spec var done: List<Entry> = [],
    latest = pages.no_entry(subtree.start),
    opened: List<Reached> = []
  while at < page.size {
    invariant entries == done + pages.entries_after(page, latest, @width())
    invariant latest.end == at and latest.masts == masts and not masts.has(0)
    invariant latest.place.page_start + latest.place.page_size == below
    invariant pending == old pending + opened
    invariant is_filed(done, above, old fallbacks, fallbacks, opened)

    spec entry = pages.next_entry(page, latest, @width())
    (head, added, crowd) = varint.read_three(page, edit at)
    if crowd > crowd_left { fail Damaged {} }
    crowd_left -= crowd
    @read_masts(page, edit at, head / 2, added, edit masts)

    prove entry.masts == masts and entry.place.crowd == crowd and entry.is_link == (head % 2 == 1)

    past = fallbacks.add_masts(above, masts, crowd)
    if head % 2 == 0 {
      if number == rankings_end { fail Damaged {} }
      if past is some(down) { fallbacks.add_unserved(down, crowd) }
      number += 1
    } else {
      linked = subtree.read_link(page, edit at, number, below, crowd)
      prove linked.place() == entry.place
      if past is some(down) {
        pending.push(Reached { subtree: linked, above: down })
        spec opened = opened + [Reached { subtree: linked, above: down }]
      }

      (number, below) = (number + linked.ranking_count, linked.page.start + linked.page.size)
    }

    spec done = done + [entry]
    spec latest = entry
  }

  if crowd_left > 0 or number < rankings_end or below < subtree.page.start { fail Damaged {} }
}

// Turns the masts of the entry before into those of the one that's being read.
fn Tree.read_masts(
  self,
  page: [u8],
  edit at: Size,
  shared: Size,
  added: Size,
  edit masts: List<Mast>,
) fails Damaged {
  claim if succeeds {
    size = spelling.size_of(added, @width())
    at == old at + size
      and at <= page.size
      and shared <= old masts.size
      and masts == (old masts)[..shared] + spelling.masts_in(page[old at..at], @width())
  }

  claim if succeeds and not (old masts).has(0) { not masts.has(0) }

  if shared > masts.size or added > @mast_count - shared { fail Damaged {} }

  width = spelling.width_for(@mast_count)
  bytes = page.slice(at, at + added * width) else fail Damaged {}
  at += bytes.size
  masts.truncate(shared)
  for index in 0..added {
    mast = spelling.mast_at(bytes, index * width, width)
    if not 1 <= mast <= @mast_count { fail Damaged {} }
    masts.push(mast)
  }
}
