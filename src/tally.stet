// Merges the identical rankings in one part of the site, and adds up the crowd that has each.
//
// Parts are tallied on separate cores, so a ranking's number here means nothing outside its tally.
import ./ranking { Level, Mast }

// Patches in a row, in reading order, that have the same ranking.
pub data Run { number: u32, length: u32 }

pub type Tally {
  // Every ranking, end to end. Number n is `masts[starts[n]..starts[n + 1]]`.
  masts: List<Mast> = [],
  starts: List<Size> = [0],

  pub readonly crowds: List<Int> = [],
  pub readonly runs: List<Run> = [],
}

// An entry of the hash table that finds a ranking's number.
data Slot { hash: u32, number: u32 }

const no_number = u32.max_value()
const free_slot = Slot { hash: 0, number: no_number }

// The hash table is only needed while patches are added, so it's kept apart from the Tally.
pub type Counter { threshold: Level, tally: Tally, slots: List<Slot> }

pub fn Counter.new(threshold: Level) -> Counter {
  Counter { threshold, tally: Tally {}, slots: List.filled(16, free_slot) }
}

// Adds the next patches. `signals[0]` has mast 1's levels there.
pub fn Counter.add(edit self, signals: [List<Level>], crowd: [u16]) {
  ranking.each_stretch(signals, crowd.size, @threshold, (masts, start, end) => {
    number = @number_of(masts)
    @tally.crowds[number] += crowd[start..end].sum(people => Int(people))
    @tally.extend_runs(number, u32(end - start))
  })
}

pub fn Counter.finish(take self) -> Tally { take @tally }

pub fn Tally.ranking(self, number: Size) -> [Mast] { @masts[@starts[number]..@starts[number + 1]] }

fn Tally.extend_runs(edit self, number: u32, length: u32) {
  if edit @runs.last() is some(last) and last.number == number {
    last.length += length
  } else {
    @runs.push(Run { number, length })
  }
}

// Returns a ranking's number, and gives it the next one if it's new.
fn Counter.number_of(edit self, masts: [Mast]) -> u32 {
  hash = hash_of(masts)
  at = probe(@slots, hash, slot => slot.hash == hash and @tally.ranking(slot.number) == masts)
  if @slots[at].number != no_number { return @slots[at].number }

  number = u32(@tally.crowds.size)
  @slots[at] = Slot { hash, number }
  @tally.masts.extend(masts)
  @tally.starts.push(@tally.masts.size)
  @tally.crowds.push(0)
  if @tally.crowds.size > @slots.size / 2 { @slots = grown(@slots) }
  number
}

// Returns the position of the slot that matches, or else of a free one. The table's size is a power
// of two, and it's never full.
inline fn probe(slots: [Slot], hash: u32, matches: fn(Slot) -> Bool) -> Size {
  mask = slots.size - 1
  var at = Int(hash) & mask
  while slots[at].number != no_number and not matches(slots[at]) { at = (at + 1) & mask }
  at
}

fn grown(slots: [Slot]) -> List<Slot> {
  var larger = List.filled(slots.size * 4, free_slot)
  for slot in slots {
    if slot.number != no_number { larger[probe(larger, slot.hash, _ => false)] = slot }
  }

  larger
}

fn hash_of(masts: [Mast]) -> u32 {
  var hash = u64(0)
  for mast in masts {
    hash = (hash.rotate_left(23) ^ u64(mast)) *% 0x9e37_79b9_7f4a_7c15
  }

  u32(hash >> 32)
}
