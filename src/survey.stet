// Reads a site's maps, and tallies its rankings on all cores.
//
// A binary map is never held whole. Each core takes a part of the site, and reads it from every map
// a strip at a time.
import cores
import io
import ./block { Block, lanes }
import ./narrow { Strip }
import ./pgm { Header }
import ./ranking { Level, Mast }
import ./rule { is_ranking, levels_at }
import ./spares { Spares }
import ./spelling { Spelled, masts_in }
import ./tally { Counter, Tally }

pub data BadMap { name: Text, reason: Text }

// A text map has no fixed place for each value, so it's parsed as it's opened.
type Values = parsed(List<u16>) | in_file(io.File)

pub type Grid { pub readonly name: Text, pub readonly header: Header, values: Values }

// How many patches a core tallies in one go, and how many of them it reads at a time if levels are
// wide. A narrow part is read whole, since only the masts that are in reach are kept.
pub data Pace { part_size: Size = tally.max_patches, strip_size: Size = 1 << 14 }
  where part_size <= tally.max_patches

pub fn open(path: Path, name: Str) -> Grid {
  file = io.open(path)
  grid_of(file, name) catch pgm.Problem(problem) { fail BadMap { name, reason: problem.message } }
}

// `signals[0]` is mast 1's map. The tallies are in the order of their parts.
pub fn tally_site(
  crowd: Grid,
  signals: [Grid],
  threshold: Level,
  pace: Pace = Pace {},
) -> List<Tally> {
  for signal in signals {
    if signal.size_text() != crowd.size_text() {
      reason = "it's {signal.size_text()} patches, but the crowd's map is {crowd.size_text()}"
      fail BadMap { name: signal.name, reason }
    }
  }

  patch_count = crowd.header.patch_count()
  starts = List.filled_by(patch_count.ceil_div(pace.part_size), part => part * pace.part_size)
  is_narrow =
    signals.size <= narrow.max_masts and signals.all(signal => signal.header.bytes_per_value() == 1)
  strip_size = if is_narrow { pace.part_size } else { pace.strip_size }
  with Workspaces = Spares<Workspace>() {
    cores.map(starts, start => {
      var space = Workspaces.borrow() else Workspace(Mast(signals.size), threshold)
      end = min(start + pace.part_size, patch_count)
      for first in start..end by strip_size {
        crowd.read(first, min(strip_size, end - first), edit space.people, edit space.bytes)
        if is_narrow {
          space.count_narrow(signals, first)
        } else {
          space.count_wide(signals, first)
        }
      }

      counted = space.counter.take_tally()
      Workspaces.give_back(space)
      counted
    })
  }
}

// What a core needs to tally a part. `people` is the crowd of the strip that's being counted.
type Workspace {
  threshold: Level,
  counter: Counter,
  strip: Strip,
  levels: List<List<Level>> = [],
  people: List<u16> = [],
  bytes: List<u8> = [],
}

locked port Workspaces = Spares<Workspace>

fn Workspace.new(mast_count: Mast, threshold: Level) -> Workspace {
  // No narrow level is above 255, so any higher threshold has the same effect.
  Workspace { threshold, counter: Counter(mast_count), strip: Strip(u8(min(threshold, 255))) }
}

fn Workspace.count_narrow(edit self, signals: [Grid], first: Size) {
  @strip.reset(@people.size)
  edit levels = @bytes[..@people.size]
  for index, signal in signals {
    invariant @strip.signals.size == index
      and @strip.ranked_count == 0
      and @strip.size == @people.size

    signal.read_narrow(first, edit levels)
    @strip.add(u8(index + 1), levels)
  }

  count_strip(edit @strip, @people, edit @counter)
}

fn Workspace.count_wide(edit self, signals: [Grid], first: Size) {
  @levels.grow_to(signals.size, [])
  for index, signal in signals {
    signal.read(first, @people.size, edit @levels[index], edit @bytes)
  }

  count_levels(@levels, @threshold, @people, edit @counter)
}

// The patches after `before` have these people on them, and the rankings that the rule gives them.
spec fn are_added(
  patches: [Spelled],
  before: [Spelled],
  people: [u16],
  signals: [List<Level>],
  threshold: Level,
) -> Bool {
  signals.size <= ranking.max_masts
    and patches.size == before.size + people.size
    and before.is_prefix_of(patches)
    and every at in 0..people.size {
      patch = patches[before.size + at]
      patch.crowd == people[at]
        and is_ranking(
          masts_in(patch.bytes, spelling.width_for(Mast(signals.size))),
          levels_at(signals, at),
          threshold,
        )
    }
}

fn count_strip(edit strip: Strip, people: [u16], edit counter: Counter) {
  require counter.mast_count <= narrow.max_masts
  proved require strip.ranked_count == 0, strip.size == people.size
  claim are_added(
    counter.patches,
    old counter.patches,
    people,
    old strip.signals,
    old strip.threshold,
  )
  claim counter.mast_count == old counter.mast_count and strip.threshold == old strip.threshold

  var scratch = narrow.Scratch(), ranked = Block {}
  for index in 0..people.size.ceil_div(lanes) {
    invariant strip.ranked_count == index
      and strip.size == people.size
      and strip.signals == old strip.signals
    invariant counter.mast_count == old counter.mast_count
      and strip.threshold == old strip.threshold
    invariant are_added(
      counter.patches,
      old counter.patches,
      people[..min(index * lanes, people.size)],
      strip.signals,
      strip.threshold,
    )

    strip.rank_block(index, edit scratch, edit ranked)
    counter.add(ranked, people[index * lanes..index * lanes + ranked.patch_count])
  }
}

fn count_levels(signals: [List<Level>], threshold: Level, people: [u16], edit counter: Counter) {
  require counter.mast_count == signals.size
  claim are_added(counter.patches, old counter.patches, people, signals, threshold)
  claim counter.mast_count == old counter.mast_count

  var scratch = ranking.Scratch(), ranked = Block {}
  for index in 0..people.size.ceil_div(lanes) {
    invariant counter.mast_count == old counter.mast_count
    invariant are_added(
      counter.patches,
      old counter.patches,
      people[..min(index * lanes, people.size)],
      signals,
      threshold,
    )

    (start, end) = (index * lanes, min(index * lanes + lanes, people.size))
    ranking.rank_block(signals, start, end - start, threshold, edit scratch, edit ranked)
    counter.add(ranked, people[start..end])
  }
}

fn grid_of(take file: io.File, name: Str) -> Grid {
  header = read_header(file)
  if header.is_text {
    return Grid {
      name,
      header,
      values: :parsed(header.text_values(file.read_all()[header.size..])),
    }
  }

  header.check_file_size(file.size())
  Grid { name, header, values: :in_file(file) }
}

// Comments can make a header any length, so this reads until it has a whole one.
fn read_header(file: io.File) -> Header {
  var start = List<u8>()
  while file.read_more(start.size, edit start) {
    return pgm.read_header(start) catch :too_short { continue }
  }

  pgm.read_header(start)
}

fn Grid.size_text(self) -> Text { "{@header.width} by {@header.height}" }

// Makes `values` hold those of `size` patches from `start`. `scratch` grows to at least that size.
fn Grid.read(self, start: Size, size: Size, edit values: List<u16>, edit scratch: List<u8>) {
  values.truncate(size)
  values.grow_to(size, 0)
  byte_count = size * @header.bytes_per_value()
  scratch.grow_to(byte_count, 0)
  match @values {
    :parsed(all) => values.copy_from(all[start..start + size])
    :in_file(file) => {
      edit bytes = scratch[..byte_count]
      @read_bytes(file, start, edit bytes)
      @header.binary_values(bytes, edit values) catch problem { fail @bad_map(problem) }
    }
  }
}

// Reads the values from `start`, of a map whose maximum fits in a byte.
fn Grid.read_narrow(self, start: Size, edit values: [u8]) {
  match @values {
    :parsed(all) => for index, value in all[start..start + values.size] {
      values[index] = u8(value)
    }
    :in_file(file) => {
      @read_bytes(file, start, edit values)
      @header.check_bytes(values) catch problem { fail @bad_map(problem) }
    }
  }
}

fn Grid.read_bytes(self, file: io.File, start: Size, edit bytes: [u8]) {
  if file.read_at(@header.size + start * @header.bytes_per_value(), edit bytes) < bytes.size {
    fail file.error(:changed)
  }
}

fn Grid.bad_map(self, problem: pgm.Problem) -> BadMap {
  BadMap { name: @name, reason: problem.message }
}
