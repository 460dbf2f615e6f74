// Looks at what's in an output's place, so that a save doesn't replace a file that has to be kept.
import io
import ./pack
import ./pgm

// What's being saved.
pub type Kind = pack | picture

// What's in the output's place, and mustn't be replaced.
pub type Occupant = map | pack

// Fails if `path` leads to a map, or to a pack that a picture would replace. A pipe or a device is
// never read.
pub fn refuse_occupied(path: Path, kind: Kind) {
  stat = io.stat(path) else return
  if stat.kind is not :file or stat.size < pgm.magic_size { return }

  file = io.open(path)
  if file.read_exact(0, pgm.magic_size) is some(start) and pgm.has_magic(start) {
    fail Occupant.map
  }

  if kind is :picture and file.read_exact(0, pack.magic_stem.size) == pack.magic_stem.bytes {
    fail Occupant.pack
  }
}
