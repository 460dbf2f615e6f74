// What a tree's bytes mean, in the format that tree.stet describes. None of this is ever run.
//
// `file` is all of a pack's bytes. Nothing here knows about failures.
import ./rule { Counted }
import ./spelling { Width, masts_in, size_of }
import ./varint { number_at, number_end }

// Where a subtree's pages are, and what its link says that it holds.
pub spec data Place { start: Int, page_start: Int, page_size: Int, count: Int, crowd: Int }

// `masts` are all those below the page's own node. A ranking is a place with no pages. The entry
// ends at byte `end` of its page, and `count_through` counts the page's rankings as far as there.
pub spec data Entry { masts: List<u16>, is_link: Bool, place: Place, end: Int, count_through: Int }

// What comes before a page's first entry.
pub spec fn no_entry(start: Int) -> Entry {
  place = Place { start, page_start: start, page_size: 0, count: 0, crowd: 0 }
  Entry { masts: [], is_link: false, place, end: 0, count_through: 0 }
}

pub spec fn part_of(bytes: [u8], start: Int, size: Int) -> [u8] {
  if 0 <= start <= start + size <= bytes.size { bytes[start..start + size] } else { [] }
}

pub spec fn next_entry(page: [u8], before: Entry, width: Width) -> Entry {
  opaque
  (head, added_at) = (number_at(page, before.end), number_end(page, before.end))
  (added, crowd_at) = (number_at(page, added_at), number_end(page, added_at))
  (crowd, masts_at) = (number_at(page, crowd_at), number_end(page, crowd_at))
  masts = before.masts[..min(head / 2, before.masts.size)]
    + masts_in(part_of(page, masts_at, size_of(added, width)), width)
  (end, start) =
    (masts_at + size_of(added, width), before.place.page_start + before.place.page_size)
  if head % 2 == 0 {
    place = Place { start, page_start: start, page_size: 0, count: 1, crowd }
    return Entry { masts, is_link: false, place, end, count_through: before.count_through + 1 }
  }

  (count, size_at) = (number_at(page, end), number_end(page, end))
  (page_size, below_at) = (number_at(page, size_at), number_end(page, size_at))
  Entry {
    masts,
    is_link: true,
    place: Place { start, page_start: start + number_at(page, below_at), page_size, count, crowd },
    end: number_end(page, below_at) + 4,
    count_through: before.count_through + count,
  }
}

pub spec fn entries_after(page: [u8], before: Entry, width: Width) -> [Entry] {
  decreases max(page.size - before.end, 0)

  entry = next_entry(page, before, width)
  if before.end >= page.size or entry.end <= before.end { return [] }
  [entry] + entries_after(page, entry, width)
}

pub spec fn entries_at(file: [u8], place: Place, width: Width) -> [Entry] {
  entries_after(part_of(file, place.page_start, place.page_size), no_entry(place.start), width)
}

// A subtree's rankings in order, each without the masts that lead to it.
pub spec fn rankings_at(file: [u8], place: Place, width: Width) -> [Counted] {
  decreases (max(place.page_start, 0), 1)

  entries_at(file, place, width)
    .flat_map(entry => rankings_of(file, entry, place.page_start, width))
}

// The rankings that one entry stands for. A link has to lead to a page that's before `limit`.
pub spec fn rankings_of(file: [u8], entry: Entry, limit: Int, width: Width) -> [Counted] {
  decreases (max(limit, 0), 0)

  if not entry.is_link {
    return [Counted { masts: entry.masts, crowd: entry.place.crowd }]
  }

  if not 0 <= entry.place.page_start < limit { return [] }
  rule.behind(entry.masts, rankings_at(file, entry.place, width))
}

// Every link in a subtree has the right number of rankings, and the right crowd.
pub spec fn is_whole(file: [u8], place: Place, width: Width) -> Bool {
  decreases max(place.page_start, 0)

  rankings = rankings_at(file, place, width)
  rankings.size == place.count
    and rule.crowd_in(rankings, :whole_crowd) == place.crowd
    and every entry in entries_at(file, place, width) {
      if entry.is_link {
        0 <= entry.place.page_start < place.page_start and is_whole(file, entry.place, width)
      }
    }
}
