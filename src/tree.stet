// The prefix tree of a site's rankings, and the walk that shares the crowd out among working masts.
//
// Rankings are numbered in dictionary order, so those that begin alike have consecutive numbers.
// Number 0 is always the empty ranking, which isn't in the tree.
//
// The tree is cut into pages, so that a walk reads only those that it reaches. A page lists what's
// below one node, in order. Each entry is a ranking, or a link to a subtree that has its own page:
//
//   varint   twice the number of masts that it shares with the entry before, plus 1 for a link
//   varint   how many more masts it has
//   varint   the ranking's crowd, or the subtree's total
//            its further masts, as spelling.stet describes
//
// A link goes on with three varints: the subtree's number of rankings, the size of its page, and
// the size of all the pages below that. It ends with its page's checksum, low byte first. The pages
// below a page come just before it, in the order of their links.
import bitset { BitSet }
import ./ranking { Mast }
import ./section { Section }
import ./share { Loads, Share, can_serve }
import ./spelling
import ./varint { Damaged }

// A subtree has the rankings from number `first`, and its pages begin at `start`.
pub data Subtree { page: Section, start: Size, first: Size, ranking_count: Size, crowd: Size }
  where start <= page.start, first + ranking_count <= 1 << 32

// `uncovered` is the crowd of the empty ranking.
pub data Tree { mast_count: Mast, uncovered: Size, root: Subtree }

// `read_page` makes a list hold a page's bytes.
pub fn Tree.loads<E>(
  self,
  failed: BitSet,
  read_page: fn(Section, edit List<u8>) fails E | Damaged,
) -> Loads fails E | Damaged {
  // The loads and the people without service add up to the whole crowd.
  claim if succeeds { result.total() == @uncovered + @root.crowd }

  // Every mast has a load, nothing is negative, and a failed mast carries nobody.
  claim if succeeds { result.is_sound(@mast_count, failed) }

  // No bytes, however damaged, can crash it.
  claim never panics

  var loads = Loads { by_mast: List.filled(@mast_count, 0), unserved: @uncovered }
  var pending: List<Subtree> = [@root], page = List<u8>(), shares = List<Share>()
  loop {
    invariant loads.total() + pending.sum(left => left.crowd) == @uncovered + @root.crowd
    invariant loads.is_sound(@mast_count, failed)

    subtree = pending.pop() else return loads
    read_page(subtree.page, edit page)
    shares.clear()
    @share_page(subtree, page, failed, edit shares, edit pending)
    spec before = loads.total()
    for at, share in shares {
      invariant loads.total() == before + shares[..at].sum(earlier => earlier.crowd)
      invariant loads.is_sound(@mast_count, failed)

      if share.server is some(mast) {
        loads.by_mast[mast - 1] += share.crowd
      } else {
        loads.unserved += share.crowd
      }
    }
  }
}

// Gives every ranking to its first working mast.
pub fn Tree.shares<E>(
  self,
  failed: BitSet,
  read_page: fn(Section, edit List<u8>) fails E | Damaged,
) -> List<Share> fails E | Damaged {
  claim if succeeds { result.sum(share => share.crowd) == @uncovered + @root.crowd }
  claim if succeeds {
    every share in result { can_serve(share.server, @mast_count, failed) }
  }

  var shares: List<Share> = [Share { server: none, rankings_end: 1, crowd: @uncovered }]
  var pending: List<Subtree> = [@root], page = List<u8>()
  loop {
    invariant crowd_in(shares, pending) == @uncovered + @root.crowd
    invariant every share in shares { can_serve(share.server, @mast_count, failed) }

    subtree = pending.pop() else break
    read_page(subtree.page, edit page)
    @share_page(subtree, page, failed, edit shares, edit pending)
  }

  shares.sort_by_int(share => share.rankings_end)
  shares
}

// Shares out the entries of a subtree's page, given that every mast above it has failed. A link
// whose masts have all failed too goes in `pending`.
fn Tree.share_page(
  self,
  subtree: Subtree,
  page: [u8],
  failed: BitSet,
  edit shares: List<Share>,
  edit pending: List<Subtree>,
) fails Damaged {
  claim if succeeds {
    crowd_in(shares, pending) == crowd_in(old shares, old pending) + subtree.crowd
  }

  claim if succeeds
      and (every share in old shares { can_serve(share.server, @mast_count, failed) }) {
    every share in shares { can_serve(share.server, @mast_count, failed) }
  }

  width = spelling.width_for(@mast_count)
  rankings_end = subtree.first + subtree.ranking_count
  var at: Size = 0, number = subtree.first, crowd_left = subtree.crowd, below = subtree.start

  // The latest entry has `depth` masts, and the first that works is `server`, after `skipped`.
  var depth: Size = 0, skipped: Size = 0, server: Mast? = none

  // The rankings from `open_start` go to `server`, and aren't in `shares` yet.
  var open_start = number, open_crowd: Size = 0
  while at < page.size {
    invariant crowd_in(shares, pending) + open_crowd + crowd_left
      == crowd_in(old shares, old pending) + subtree.crowd
    invariant open_crowd + crowd_left <= subtree.crowd
      and if number == open_start { open_crowd == 0 }
    invariant open_start <= number <= rankings_end and below <= subtree.page.start
    invariant depth <= @mast_count and can_serve(server, @mast_count, failed)

    (head, added, crowd) = varint.read_three(page, edit at)
    shared = head / 2
    if shared > depth or added > @mast_count - shared or crowd > crowd_left { fail Damaged {} }

    masts = page.slice(at, at + added * width) else fail Damaged {}
    (at, depth) = (at + masts.size, shared + added)

    if shared <= skipped {
      (next_server, passed) = @first_working(masts, failed)
      if next_server != server and number > open_start {
        shares.push(Share { server, rankings_end: number, crowd: open_crowd })
        (open_start, open_crowd) = (number, 0)
      }

      (server, skipped) = (next_server, shared + passed)
    }

    crowd_left -= crowd
    if head % 2 == 0 {
      if number == rankings_end { fail Damaged {} }
      (number, open_crowd) = (number + 1, open_crowd + crowd)
      continue
    }

    ranking_count = varint.read(page, edit at, 1, rankings_end - number)
    size = varint.read(page, edit at, 1, subtree.page.start - below)
    size_below = varint.read(page, edit at, 0, subtree.page.start - below - size)
    checksum = page.le32(at) else fail Damaged {}
    if server is none {
      if number > open_start {
        shares.push(Share { server, rankings_end: number, crowd: open_crowd })
      }

      linked = Section { start: below + size_below, size, checksum }
      pending.push(Subtree { page: linked, start: below, first: number, ranking_count, crowd })
      (open_start, open_crowd) = (number + ranking_count, 0)
    } else {
      open_crowd += crowd
    }

    (at, number, below) = (at + 4, number + ranking_count, below + size_below + size)
  }

  if crowd_left > 0 or number < rankings_end or below < subtree.page.start { fail Damaged {} }
  if number > open_start {
    shares.push(Share { server, rankings_end, crowd: open_crowd })
  }
}

spec fn crowd_in(shares: [Share], pending: [Subtree]) -> Int {
  shares.sum(each_one => each_one.crowd) + pending.sum(left => left.crowd)
}

// Returns the first of some masts that works, and how many come before it.
inline fn Tree.first_working(self, masts: [u8], failed: BitSet) -> (Mast?, Size) fails Damaged {
  claim if succeeds {
    can_serve(result.0, @mast_count, failed) and result.1 <= masts.size
  }

  width = spelling.width_for(@mast_count)
  count = masts.size >> (width - 1)
  for index in 0..count {
    mast = spelling.mast_at(masts, index * width, width)
    if not 1 <= mast <= @mast_count { fail Damaged {} }
    if not failed.has(mast) { return (mast, index) }
  }

  (none, count)
}
