// Why filing each page that's reached gives the right loads in every outage of a scope.
part of tree

spec fn all_are_whole(file: [u8], pending: [Reached], width: Width) -> Bool {
  every reached in pending { pages.is_whole(file, reached.subtree.place(), width) }
}

spec fn load_at(file: [u8], place: Place, width: Width, query: Query) -> Int {
  rule.crowd_in(pages.rankings_at(file, place, width), :load(query.mast, query.all_down))
}

spec fn still_to_file(file: [u8], pending: [Reached], width: Width, query: Query) -> Int {
  pending.sum(reached => {
    if reached.above.is_within(query.down) {
      load_at(file, reached.subtree.place(), width, query)
    } else {
      0
    }
  })
}

spec fn load_past(file: [u8], entries: [Entry], width: Width, query: Query) -> Int {
  entries.sum(entry => {
    if is_open(entry, query.all_down) { load_at(file, entry.place, width, query) } else { 0 }
  })
}

// All that filing a page's entries does. In an outage that reaches the page, they add what a walk
// for the loads would, and leave the same links to follow.
spec fn is_filed(
  entries: [Entry],
  above: Outage,
  before: Fallbacks,
  after: Fallbacks,
  opened: [Reached],
) -> Bool {
  identical(after.scope, before.scope)
    and (every reached in opened {
      any entry in entries { entry.is_link and entry.place == reached.subtree.place() }
    })
    and (every query: Query {
      if query.is_in(before.scope) {
        after.answer(query)
          == before.answer(query)
            + if above.is_within(query.down) {
              load_here(entries, query.all_down, query.mast)
            } else {
              0
            }
      }
    })
    and every query: Query {
      every file: List<u8> {
        every width: Width {
          if query.is_in(before.scope) {
            still_to_file(file, opened, width, query)
              == if above.is_within(query.down) {
                load_past(file, entries, width, query)
              } else {
                0
              }
          }
        }
      }
    }
}

// Filing a page moves its subtree's loads to the fallbacks and to the links that it opens.
proof fn fallbacks_move_down(
  file: [u8],
  reached: Reached,
  width: Width,
  before: Fallbacks,
  after: Fallbacks,
  opened: [Reached],
) {
  require pages.is_whole(file, reached.subtree.place(), width)

  spec entries = pages.entries_at(file, reached.subtree.place(), width)

  require is_filed(entries, reached.above, before, after, opened)

  claim all_are_whole(file, opened, width)
  claim every query: Query {
    if query.is_in(before.scope) {
      after.answer(query) + still_to_file(file, opened, width, query)
        == before.answer(query) + still_to_file(file, [reached], width, query)
    }
  } by {
    loads_of_entries(file, entries, reached.subtree.page.start, width, query.all_down, query.mast)
  }
}
