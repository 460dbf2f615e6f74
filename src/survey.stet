// Reads a site's maps, and tallies its rankings on all cores.
//
// A binary map is never held whole. Each core takes a part of the site, and reads it from every map
// a strip at a time.
part proofs/survey

import cores
import io
import ./block { Block, lanes }
import ./mast { Level, Mast, max_masts }
import ./narrow { Strip }
import ./pgm { Header }
import ./rule { is_ranking, levels_at }
import ./spares { Spares }
import ./spelling { Spelled, masts_in }
import ./tally { Counter, Tally }
import ./wide

pub data BadMap { name: Text, reason: Text }

// A text map has no fixed place for each value, so it's parsed as it's opened.
type Values = parsed(List<u16>) | in_file(file: io.File, opened: io.Stat)

pub type Grid { pub readonly name: Text, pub readonly header: Header, values: Values }

// How many patches a core tallies in one go, and how many of them it reads at a time if levels are
// wide. A narrow part is read whole, since only the masts that are in reach are kept.
pub data Pace { part_size: Size = tally.max_patches, strip_size: Size = 1 << 14 }
  where part_size <= tally.max_patches

// If a map is read as it's needed, its file holds `contents` all the while.
pub spec fn Grid.holds(self, contents: [u8]) -> Bool {
  if @values is :in_file(file, _) { io.holds(file.name, contents) } else { true }
}

pub spec fn Grid.value_at(self, contents: [u8], patch: Int) -> u16 {
  match @values {
    :parsed(all) => all.get(patch) else 0
    :in_file(_, _) => @header.value_in(contents, @header.size, patch)
  }
}

// The total of a map's first `count` values.
pub spec fn Grid.total(self, contents: [u8], count: Int) -> Int {
  if count <= 0 { 0 } else { @total(contents, count - 1) + @value_at(contents, count - 1) }
}

// The contents of a site's files.
pub data Files { crowd: List<u8>, signals: List<List<u8>> }

pub spec fn Files.are_held(self, crowd: Grid, signals: [Grid]) -> Bool {
  crowd.holds(@crowd) and @are_signals_held(signals)
}

pub spec fn Files.are_signals_held(self, signals: [Grid]) -> Bool {
  @signals.size == signals.size
    and every index in 0..signals.size { signals[index].holds(@signals[index]) }
}

pub spec fn Files.levels_at(self, signals: [Grid], patch: Int) -> [u16] {
  claim result.size == signals.size
  claim every index in 0..signals.size {
    result[index] == signals[index].value_at(@signals.get(index) else [], patch)
  }

  range_list(0, signals.size)
    .map(index => signals[index].value_at(@signals.get(index) else [], patch))
}

// These are the site's patches from `start`. Each has the people that the crowd's map gives it, and
// the ranking that the rule gives its signals.
pub spec fn Files.have(
  self,
  patches: [Spelled],
  start: Int,
  crowd: Grid,
  signals: [Grid],
  threshold: Level,
) -> Bool {
  signals.size <= max_masts and every at, patch in patches {
    patch.crowd == crowd.value_at(@crowd, start + at)
      and is_ranking(
        masts_in(patch.bytes, spelling.width_for(Mast(signals.size))),
        @levels_at(signals, start + at),
        threshold,
      )
  }
}

pub fn open(path: Path, name: Str) -> Grid {
  file = io.open(path)
  grid_of(file, name) catch pgm.Problem(problem) { fail BadMap { name, reason: problem.message } }
}

// `signals[0]` is mast 1's map. The tallies are in the order of their parts.
pub fn tally_site(
  crowd: Grid,
  signals: [Grid],
  threshold: Level,
  pace: Pace = Pace {},
) -> List<Tally> {
  claim never uses files except [files.read]

  spec part_count = (crowd.header.patch_count() + pace.part_size - 1) / max(pace.part_size, 1)

  // Each of the site's patches is in one tally, with its people and its ranking.
  claim if succeeds {
    result.size == part_count and every part, counted in result {
      counted.patches.size
        == min(pace.part_size, crowd.header.patch_count() - part * pace.part_size)
    }
  }

  claim every files: Files {
    if succeeds and files.are_held(crowd, signals) {
      every part, counted in result {
        files.have(counted.patches, part * pace.part_size, crowd, signals, threshold)
      }
    }
  }

  // So the tallies' people are just those of the crowd's map.
  claim every files: Files {
    if succeeds and files.are_held(crowd, signals) {
      tally.people_in(result) == crowd.total(files.crowd, crowd.header.patch_count())
    }
  }

  for signal in signals {
    if signal.size_text() != crowd.size_text() {
      reason = "it's {signal.size_text()} patches, but the crowd's map is {crowd.size_text()}"
      fail BadMap { name: signal.name, reason }
    }
  }

  patch_count = crowd.header.patch_count()
  starts = List.filled_by(patch_count.ceil_div(pace.part_size), part => part * pace.part_size)
  with Workspaces = Spares<Workspace>() {
    tallies = cores.map(starts, start => {
      var space = Workspaces.borrow() else Workspace(Mast(signals.size), threshold)
      end = min(start + pace.part_size, patch_count)
      counted = space.tally_part(crowd, signals, threshold, start, end, pace.strip_size)
      Workspaces.give_back(space)
      counted
    })

    crowd.check_unchanged()
    for signal in signals { signal.check_unchanged() }

    prove every files: Files {
      if files.are_held(crowd, signals) {
        every part, counted in tallies {
          files.have(counted.patches, part * pace.part_size, crowd, signals, threshold)
        }
      }
    }

    prove every files: Files {
      if files.are_held(crowd, signals) {
        tally.people_in(tallies) == crowd.total(files.crowd, patch_count)
      }
    } by {
      parts_add_up(files, tallies, pace.part_size, patch_count, crowd, signals, threshold)
    }

    tallies
  }
}

// What a core needs to tally a part. `people` is the crowd of the strip that's being counted.
type Workspace {
  counter: Counter,
  strip: Strip,
  levels: List<List<Level>> = [],
  people: List<u16> = [],
  bytes: List<u8> = [],
}

locked port Workspaces = Spares<Workspace>

fn Workspace.new(mast_count: Mast, threshold: Level) -> Workspace {
  // No narrow level is above 255, so any higher threshold has the same effect.
  Workspace { counter: Counter(mast_count), strip: Strip(u8(min(threshold, 255))) }
}

// Tallies the patches `start..end`.
fn Workspace.tally_part(
  edit self,
  crowd: Grid,
  signals: [Grid],
  threshold: Level,
  start: Size,
  end: Size,
  wide_size: Size,
) -> Tally {
  require @counter.is_empty(),
    @counter.mast_count == signals.size,
    @strip.threshold == min(threshold, 255)
  require start <= end, wide_size >= 1
  claim if succeeds { result.patches.size == end - start }
  claim every files: Files {
    if succeeds and files.are_held(crowd, signals) {
      files.have(result.patches, start, crowd, signals, threshold)
    }
  }

  is_narrow =
    signals.size <= narrow.max_masts and signals.all(signal => signal.header.bytes_per_value() == 1)
  var first = start
  while first < end {
    invariant start <= first <= end and @counter.patches.size == first - start

    // The strips so far are the part's first patches.
    invariant every files: Files {
      if files.are_held(crowd, signals) {
        files.have(@counter.patches, start, crowd, signals, threshold)
      }
    }

    size = if is_narrow { end - first } else { min(wide_size, end - first) }
    crowd.read(first, size, edit @people, edit @bytes)

    spec before = @counter.patches
    if is_narrow {
      read_strip(signals, first, edit @bytes[..size], edit @strip)
      spec levels = @strip.signals
      prove every files: Files {
        if files.are_held(crowd, signals) { files.have(before, start, crowd, signals, threshold) }
      }

      prove every files: Files {
        if files.are_held(crowd, signals) { files.have_levels(levels, first, size, signals) }
      }

      count_strip(edit @strip, @people, edit @counter)
      prove every files: Files {
        if files.are_held(crowd, signals) {
          files.have(@counter.patches, start, crowd, signals, threshold)
        }
      } by {
        strip_is_added(
          files, @counter.patches, before, @people, levels, start, crowd, signals, threshold,
          @strip.threshold,
        )
      }
    } else {
      read_levels(signals, first, size, edit @levels, edit @bytes)

      count_levels(@levels, threshold, @people, edit @counter)
      prove every files: Files {
        if files.are_held(crowd, signals) {
          files.have(@counter.patches, start, crowd, signals, threshold)
        }
      } by {
        strip_is_added(
          files, @counter.patches, before, @people, @levels, start, crowd, signals, threshold,
          threshold,
        )
      }
    }

    first += size
  }

  @counter.take_tally()
}

// Fills a strip from patch `first`, with as many patches as `scratch` has bytes.
fn read_strip(signals: [Grid], first: Size, edit scratch: [u8], edit strip: Strip) {
  proved require every signal in signals { signal.header.max_value <= 255 }
  claim strip.threshold == old strip.threshold
  claim if succeeds {
    strip.size == scratch.size and strip.ranked_count == 0 and are_narrow(strip.signals)
  }

  claim if succeeds { strip.signals.size == signals.size }
  claim every files: Files {
    if succeeds and files.are_signals_held(signals) {
      files.have_levels(strip.signals, first, scratch.size, signals)
    }
  }

  strip.reset(scratch.size)
  for index, signal in signals {
    signal.read_narrow(first, edit scratch)

    strip.add(u8(index + 1), scratch)
  }
}

// Makes `levels` hold each mast's, for `size` patches from `first`.
fn read_levels(
  signals: [Grid],
  first: Size,
  size: Size,
  edit levels: List<List<Level>>,
  edit scratch: List<u8>,
) {
  claim if succeeds { levels.size == signals.size }
  claim every files: Files {
    if succeeds and files.are_signals_held(signals) {
      files.have_levels(levels, first, size, signals)
    }
  }

  levels.truncate(signals.size)
  levels.grow_to(signals.size, [])
  for index, signal in signals {
    invariant every files: Files {
      if files.are_signals_held(signals) {
        files.have_levels(levels[..index], first, size, signals)
      }
    }

    signal.read(first, size, edit levels[index], edit scratch)
  }
}

fn count_strip(edit strip: Strip, people: [u16], edit counter: Counter) {
  require counter.mast_count <= narrow.max_masts
  proved require strip.ranked_count == 0, strip.size == people.size
  claim are_added(
    counter.patches,
    old counter.patches,
    people,
    old strip.signals,
    old strip.threshold,
  )
  claim counter.mast_count == old counter.mast_count and strip.threshold == old strip.threshold

  var scratch = narrow.Scratch(), ranked = Block {}
  for index in 0..people.size.ceil_div(lanes) {
    invariant are_added(
      counter.patches,
      old counter.patches,
      people[..min(index * lanes, people.size)],
      strip.signals,
      strip.threshold,
    )

    strip.rank_block(index, edit scratch, edit ranked)
    counter.add(ranked, people[index * lanes..index * lanes + ranked.patch_count])
  }
}

fn count_levels(signals: [List<Level>], threshold: Level, people: [u16], edit counter: Counter) {
  require counter.mast_count == signals.size
  claim are_added(counter.patches, old counter.patches, people, signals, threshold)
  claim counter.mast_count == old counter.mast_count

  var scratch = wide.Scratch(), ranked = Block {}
  for index in 0..people.size.ceil_div(lanes) {
    invariant are_added(
      counter.patches,
      old counter.patches,
      people[..min(index * lanes, people.size)],
      signals,
      threshold,
    )

    (start, end) = (index * lanes, min(index * lanes + lanes, people.size))
    wide.rank_block(signals, start, end - start, threshold, edit scratch, edit ranked)
    counter.add(ranked, people[start..end])
  }
}

fn grid_of(take file: io.File, name: Str) -> Grid {
  opened = file.stat()
  header = read_header(file)
  if header.is_text {
    bytes = file.read_all()
    if pgm.read_header(bytes) != header { fail file.error(:changed) }
    return Grid { name, header, values: :parsed(header.text_values(bytes[header.size..])) }
  }

  header.check_file_size(file.size())
  Grid { name, header, values: :in_file(file, opened) }
}

// A binary map takes many reads, which only make one map if nothing has written to it meanwhile.
fn Grid.check_unchanged(self) {
  :in_file(file, opened) = @values else return
  now = file.stat()
  if now.size != opened.size or now.modified != opened.modified { fail file.error(:changed) }
}

// Comments can make a header any length, so this reads until it has a whole one.
fn read_header(file: io.File) -> Header {
  var start = List<u8>()
  while file.read_more(start.size, edit start) {
    return pgm.read_header(start) catch :too_short { continue }
  }

  pgm.read_header(start)
}

fn Grid.size_text(self) -> Text { "{@header.width} by {@header.height}" }

// Makes `values` hold those of `size` patches from `start`. `scratch` grows to at least that size.
fn Grid.read(self, start: Size, size: Size, edit values: List<u16>, edit scratch: List<u8>) {
  claim if succeeds { values.size == size and scratch.size >= size }
  claim every contents: List<u8> {
    if succeeds and @holds(contents) { @has_values(contents, start, values) }
  }

  values.truncate(size)
  values.grow_to(size, 0)
  byte_count = size * @header.bytes_per_value()
  scratch.grow_to(byte_count, 0)
  match @values {
    :parsed(all) => values.copy_from(all[start..start + size])
    :in_file(file, _) => {
      edit bytes = scratch[..byte_count]
      @read_bytes(file, start, edit bytes)
      @header.binary_values(bytes, edit values) catch problem { fail @bad_map(problem) }
    }
  }
}

// Reads the values from `start`, of a map whose maximum fits in a byte.
fn Grid.read_narrow(self, start: Size, edit values: [u8]) {
  proved require @header.max_value <= 255
  claim every contents: List<u8> {
    if succeeds and @holds(contents) { @has_values(contents, start, narrow.widened(values)) }
  }

  match @values {
    :parsed(all) => for index, value in all[start..start + values.size] {
      values[index] = u8(value)
    }
    :in_file(file, _) => {
      @read_bytes(file, start, edit values)
      @header.check_bytes(values) catch problem { fail @bad_map(problem) }
    }
  }
}

fn Grid.read_bytes(self, file: io.File, start: Size, edit bytes: [u8]) {
  claim every contents: List<u8> {
    if succeeds and io.holds(file.name, contents) {
      every at, byte in bytes {
        contents.get(@header.size + start * @header.bytes_per_value() + at) == byte
      }
    }
  }

  if file.read_at(@header.size + start * @header.bytes_per_value(), edit bytes) < bytes.size {
    fail file.error(:changed)
  }
}

fn Grid.bad_map(self, problem: pgm.Problem) -> BadMap {
  BadMap { name: @name, reason: problem.message }
}
