// Where a pack's bytes go. Cores take turns to add to it, so that it's written as it's made.
import file_changes { Writer }
import io
import ./stopping { Stopped, add_until_stopped }

// Only a plain file can be written from any core. Bytes for anything else are held until the end.
pub type Output = file(Writer) | held(List<u8>)

pub fn Output.add(edit self, bytes: [u8]) fails io.Error | Stopped {
  match edit self {
    :file(writer) => add_until_stopped(bytes, piece => writer.add(piece))
    :held(all) => all.extend(bytes)
  }
}
