// Saves a pack or a picture, whole or not at all.
import file_changes
import io
import ./occupant { Kind, refuse_occupied }
import ./output { Output }
import ./stopping { Stopped, add_until_stopped, tidying_up }

// Saves the pack that `fill` adds, all or nothing. `fill` has to return the output that it's
// given. A signal is only noticed as it adds or waits, so it mustn't compute for long in between.
pub fn save_pack(path: Path, fill: fn(take Output) -> Output fails io.Error | Stopped) {
  if (io.stat_no_follow(path)?.kind else :file) is :file {
    tidying_up(() => file_changes.save_by_writer(path, (edit writer) => {
      :file(returned) = fill(:file(writer.take())) else panic("the output is returned")
      writer = returned
      refuse_occupied(path, :pack)  // A map may have arrived while the output was made.
    }))
  } else {
    :held(all) = fill(:held([])) else panic("the output is returned")
    save_bytes(path, :pack, all)
  }
}

pub fn save_picture(path: Path, png: [u8]) { save_bytes(path, :picture, png) }

// Saves a file all or nothing, or writes to the pipe or the device that `path` names.
fn save_bytes(path: Path, kind: Kind, bytes: [u8]) {
  if (io.stat(path)?.kind else :file) is :file {
    tidying_up(() => io.save_or_print(path, add => {
      refuse_occupied(path, kind)
      add_until_stopped(bytes, add)
    }))
  } else {
    // A pipe leaves nothing behind, and waiting for its reader would hold up Ctrl-C.
    io.save_or_print(path, add => add(bytes))
  }
}
