// Why the strips that are read and ranked make up a part of the site.
part of survey

// The patches after `before` have these people on them, and the rankings that the rule gives them.
spec fn are_added(
  patches: [Spelled],
  before: [Spelled],
  people: [u16],
  signals: [List<Level>],
  threshold: Level,
) -> Bool {
  signals.size <= max_masts
    and patches.size == before.size + people.size
    and before.is_prefix_of(patches)
    and every at in 0..people.size {
      patch = patches[before.size + at]
      patch.crowd == people[at]
        and is_ranking(
          masts_in(patch.bytes, spelling.width_for(Mast(signals.size))),
          levels_at(signals, at),
          threshold,
        )
    }
}

spec fn Grid.has_values(self, contents: [u8], start: Int, values: [u16]) -> Bool {
  every at, value in values { value == @value_at(contents, start + at) }
}

// These are the first masts' levels, for `size` patches from `start`.
spec fn Files.have_levels(
  self,
  levels: [List<Level>],
  start: Int,
  size: Int,
  signals: [Grid],
) -> Bool {
  levels.size <= min(signals.size, @signals.size) and every index in 0..levels.size {
    levels[index].size == size and signals[index].has_values(@signals[index], start, levels[index])
  }
}

spec fn are_narrow(signals: [List<Level>]) -> Bool {
  every signal in signals {
    every level in signal { level <= 255 }
  }
}

proof fn strip_is_added(
  files: Files,
  patches: [Spelled],
  before: [Spelled],
  people: [u16],
  levels: [List<Level>],
  start: Int,
  crowd: Grid,
  signals: [Grid],
  threshold: Level,
  used: Level,
) {
  spec first = start + before.size

  require files.have(before, start, crowd, signals, threshold),
    crowd.has_values(files.crowd, first, people)
  require levels.size == signals.size, files.have_levels(levels, first, people.size, signals)
  require are_added(patches, before, people, levels, used)
  require used == threshold or (used == 255 and threshold > 255 and are_narrow(levels))

  claim files.have(patches, start, crowd, signals, threshold)

  width = spelling.width_for(Mast(signals.size))
  prove every at in before.size..patches.size {
    patches[at].crowd == crowd.value_at(files.crowd, start + at)
      and is_ranking(
        masts_in(patches[at].bytes, width),
        files.levels_at(signals, start + at),
        threshold,
      )
  } by {
    prove files.levels_at(signals, start + at) == levels_at(levels, at - before.size)
  }
}

proof fn part_adds_up(crowd: Grid, contents: [u8], patches: [Spelled], start: Int) {
  require start >= 0,
    every at, patch in patches { patch.crowd == crowd.value_at(contents, start + at) }
  decreases patches.size
  claim crowd.total(contents, start + patches.size)
    == crowd.total(contents, start) + patches.sum(patch => patch.crowd)

  if patches.size > 0 {
    part_adds_up(crowd, contents, patches[..patches.size - 1], start)
  }
}

proof fn parts_add_up(
  files: Files,
  tallies: [Tally],
  part_size: Int,
  patch_count: Int,
  crowd: Grid,
  signals: [Grid],
  threshold: Level,
) {
  require part_size >= 1, patch_count >= 0
  require every part, counted in tallies {
    counted.patches.size == min(part_size, patch_count - part * part_size)
      and files.have(counted.patches, part * part_size, crowd, signals, threshold)
  }

  decreases tallies.size
  claim tally.people_in(tallies)
    == crowd.total(files.crowd, min(tallies.size * part_size, patch_count))

  if tallies.last() is some(last) {
    parts_add_up(
      files,
      tallies[..tallies.size - 1],
      part_size,
      patch_count,
      crowd,
      signals,
      threshold,
    )
    part_adds_up(crowd, files.crowd, last.patches, (tallies.size - 1) * part_size)
  }
}
