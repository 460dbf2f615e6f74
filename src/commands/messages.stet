// How the commands print their answers, and word their failures for the user.
import cli
import io
import system
import ../occupant { Occupant }
import ../pack { Pack }
import ../stopping { Stopped }
import ../varint

// Each case holds the message for the user.
pub type Failure = bad_input(Text) | write_failed(Text)

// Opens a pack for `use`, and names the file if it turns out to be damaged.
pub fn with_pack(file: cli.File, use: fn(Pack) fails io.Error | varint.Damaged | Failure) {
  use(pack.open(file.path())) catch failure {
    match failure {
      pack.NotAPack(_) => fail Failure.bad_input("{file.text()}: it isn't a pack")
      varint.Damaged(_) => fail Failure.bad_input("{file.text()}: the pack is damaged")
      else => fail failure
    }
  }
}

// Gives `use` the output's path, and words its failures for the user.
pub fn with_output(file: cli.File, use: fn(Path) fails io.Error | Occupant | Stopped) {
  use(file.path()) catch failure {
    match failure {
      Occupant(:map) =>
        fail Failure.bad_input("{file.text()}: it's a map, so it can't be the output")
      Occupant(:pack) =>
        fail Failure.bad_input("{file.text()}: it's a pack, so a picture can't replace it")
      Stopped(_) => fail Failure.write_failed("{file.text()}: it was stopped")
      io.Error(e) => fail Failure.write_failed(e.unquoted())
    }
  }
}

pub fn print(text: Str) { print_with(add => add(text)) }

pub fn print_with(fill: fn(fn([u8]) fails io.Error) fails io.Error) {
  io.with_stdout(fill) catch e { fail Failure.write_failed(e.unquoted()) }
}

// Prints a line on standard error.
pub fn tell(message: Str) { Log.line("masts: {system.unquoted_line(message)}") }
