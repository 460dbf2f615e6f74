// Where a pack's bytes go. Cores take turns to add to it, so that it's written as it's made.
import file_changes { Writer }
import io
import ./pack
import ./pgm
import ./stopping { Stopped, add_until_stopped, tidying_up }

// Only a plain file can be written from any core. Bytes for anything else are held until the end.
pub type Output = file(Writer) | held(List<u8>)

pub fn Output.add(edit self, bytes: [u8]) fails io.Error | Stopped {
  match edit self {
    :file(writer) => add_until_stopped(bytes, piece => writer.add(piece))
    :held(all) => all.extend(bytes)
  }
}

// What's being saved.
pub type Kind = pack | picture

// What's in the output's place, and mustn't be replaced.
pub type Occupant = map | pack

// Fails if `path` leads to a map, or to a pack that a picture would replace. A pipe or a device is
// never read.
pub fn refuse_occupied(path: Path, kind: Kind) {
  stat = io.stat(path) else return
  if stat.kind is not :file or stat.size < pgm.magic_size { return }

  file = io.open(path)
  if file.read_exact(0, pgm.magic_size) is some(start) and pgm.has_magic(start) {
    fail Occupant.map
  }

  if kind is :picture and file.read_exact(0, pack.magic_stem.size) == pack.magic_stem.bytes {
    fail Occupant.pack
  }
}

// Saves the pack that `fill` adds, all or nothing. `fill` has to return the output that it's
// given. A signal is only noticed as it adds or waits, so it mustn't compute for long in between.
pub fn save(path: Path, fill: fn(take Output) -> Output fails io.Error | Stopped) {
  if (io.stat_no_follow(path)?.kind else :file) is :file {
    tidying_up(() => file_changes.save_by_writer(path, (edit writer) => {
      :file(returned) = fill(:file(writer.take())) else panic("the output is returned")
      writer = returned
      refuse_occupied(path, :pack)  // A map may have arrived while the output was made.
    }))
  } else {
    :held(all) = fill(:held([])) else panic("the output is returned")
    save_bytes(path, :pack, all)
  }
}

// Saves a file all or nothing, or writes to the pipe or the device that `path` names.
pub fn save_bytes(path: Path, kind: Kind, bytes: [u8]) {
  if (io.stat(path)?.kind else :file) is :file {
    tidying_up(() => io.save_or_print(path, add => {
      refuse_occupied(path, kind)
      add_until_stopped(bytes, add)
    }))
  } else {
    // A pipe leaves nothing behind, and waiting for its reader would hold up Ctrl-C.
    io.save_or_print(path, add => add(bytes))
  }
}
