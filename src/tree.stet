// The prefix tree of a site's rankings, and the walk that shares the crowd out among working masts.
//
// Rankings are numbered in dictionary order, so those that begin alike have consecutive numbers.
// Number 0 is always the empty ranking, which isn't in the tree.
//
// The tree is cut into pages, so that a walk reads only those that it reaches. A page lists what's
// below one node, in order. Each entry is a ranking, or a link to a subtree that has its own page:
//
//   varint   twice the number of masts that it shares with the entry before, plus 1 for a link
//   varint   how many more masts it has
//   varint   the ranking's crowd, or the subtree's total
//            its further masts, as spelling.stet describes
//
// A link goes on with three varints: the subtree's number of rankings, the size of its page, and
// the size of all the pages below that. It ends with its page's checksum, low byte first. The pages
// below a page come just before it, in the order of their links.
import bitset { BitSet }
import ./ranking { Mast }
import ./section { Section }
import ./share { Loads, Share }
import ./spelling
import ./varint { Damaged }

// A subtree has the rankings from number `first`, and its pages begin at `start`.
pub data Subtree { page: Section, start: Size, first: Size, ranking_count: Size, crowd: Size }

// `uncovered` is the crowd of the empty ranking.
pub data Tree { mast_count: Mast, uncovered: Size, root: Subtree }

// `read_page` makes a list hold a page's bytes.
pub fn Tree.loads<E>(
  self,
  failed: BitSet,
  read_page: fn(Section, edit List<u8>) fails E | Damaged,
) -> Loads fails E | Damaged {
  var loads = Loads { by_mast: List.filled(@mast_count, 0), unserved: @uncovered }
  var pending: List<Subtree> = [@root], page = List<u8>(), shares = List<Share>()
  while pending.pop() is some(subtree) {
    read_page(subtree.page, edit page)
    shares.clear()
    @share_page(subtree, page, failed, edit shares, edit pending)
    loads.add(shares)
  }

  loads
}

// Gives every ranking to its first working mast.
pub fn Tree.shares<E>(
  self,
  failed: BitSet,
  read_page: fn(Section, edit List<u8>) fails E | Damaged,
) -> List<Share> fails E | Damaged {
  var shares: List<Share> = [Share { server: none, rankings_end: 1, crowd: @uncovered }]
  var pending: List<Subtree> = [@root], page = List<u8>()
  while pending.pop() is some(subtree) {
    read_page(subtree.page, edit page)
    @share_page(subtree, page, failed, edit shares, edit pending)
  }

  shares.sort_by_int(share => share.rankings_end)
  shares
}

// Shares out the entries of a subtree's page, given that every mast above it has failed. A link
// whose masts have all failed too goes in `pending`.
fn Tree.share_page(
  self,
  subtree: Subtree,
  page: [u8],
  failed: BitSet,
  edit shares: List<Share>,
  edit pending: List<Subtree>,
) fails Damaged {
  width = spelling.width_for(@mast_count)
  rankings_end = subtree.first + subtree.ranking_count
  var at: Size = 0, number = subtree.first, crowd_left = subtree.crowd, below = subtree.start

  // The latest entry has `depth` masts, and the first that works is `server`, after `skipped`.
  var depth: Size = 0, skipped: Size = 0, server: Mast? = none

  // The rankings from `open_start` go to `server`, and aren't in `shares` yet.
  var open_start = number, open_crowd: Size = 0
  while at < page.size {
    (head, added, crowd) = varint.read_three(page, edit at)
    shared = head / 2
    if shared > depth or added > @mast_count - shared or crowd > crowd_left { fail Damaged {} }

    masts = page.slice(at, at + added * width) else fail Damaged {}
    (at, depth) = (at + masts.size, shared + added)

    if shared <= skipped {
      skipped = shared
      next_server = @first_working(masts, failed, edit skipped)
      if next_server != server and number > open_start {
        shares.push(Share { server, rankings_end: number, crowd: open_crowd })
        (open_start, open_crowd) = (number, 0)
      }

      server = next_server
    }

    crowd_left -= crowd
    if head % 2 == 0 {
      if number == rankings_end { fail Damaged {} }
      (number, open_crowd) = (number + 1, open_crowd + crowd)
      continue
    }

    ranking_count = varint.read(page, edit at, 1, rankings_end - number)
    size = varint.read(page, edit at, 1, subtree.page.start - below)
    size_below = varint.read(page, edit at, 0, subtree.page.start - below - size)
    checksum = page.le32(at) else fail Damaged {}
    if server is none {
      if number > open_start {
        shares.push(Share { server, rankings_end: number, crowd: open_crowd })
      }

      linked = Section { start: below + size_below, size, checksum }
      pending.push(Subtree { page: linked, start: below, first: number, ranking_count, crowd })
      (open_start, open_crowd) = (number + ranking_count, 0)
    } else {
      open_crowd += crowd
    }

    (at, number, below) = (at + 4, number + ranking_count, below + size_below + size)
  }

  if crowd_left > 0 or number < rankings_end or below < subtree.page.start { fail Damaged {} }
  if number > open_start {
    shares.push(Share { server, rankings_end, crowd: open_crowd })
  }
}

// Returns the first of some masts that works, and counts those before it in `skipped`.
inline fn Tree.first_working(self, masts: [u8], failed: BitSet, edit skipped: Size) -> Mast?
    fails Damaged {
  width = spelling.width_for(@mast_count)
  for at in 0..masts.size - width + 1 by width {
    mast = spelling.mast_at(masts, at, width)
    if not 1 <= mast <= @mast_count { fail Damaged {} }
    if not failed.has(mast) { return mast }
    skipped += 1
  }

  none
}
