// How a save is stopped by Ctrl-C, SIGTERM or SIGHUP.
import io
import sockets
import tasks

// A save looks for a signal each time that it has written this many bytes.
const piece_size = 4 << 20

// Once a signal has come, a save gets all the time that it needs to remove its unfinished file.
const grace = Duration.from_ms(Int.max_value())

// A signal came before the save was done.
pub data Stopped {}

// A signal such as Ctrl-C cancels the save, which removes its unfinished file, and only then ends
// the program.
pub fn tidying_up<E>(saving: fn() fails E) {
  (_, received) = sockets.until_signal([:int, :term, :hup], grace, saving)
  if received is some(signal) { Signals.exit_with_signal(signal) }
}

// Fails if a signal has canceled the save.
pub fn heed_signals() {
  if not tasks.yield_now() { fail Stopped {} }
}

pub fn add_until_stopped(bytes: [u8], add: fn([u8]) fails io.Error) {
  for piece in bytes.chunks(piece_size) {
    heed_signals()
    add(piece)
  }
}
