// Refuses a command line that would lose a file or misuse one, before any work is done.
import cli
import io
import ../occupant
import ./messages { Failure, with_output }

// The system has said that these are two different files.
pub spec fn is_apart(input: cli.File, other: Path) -> Bool {
  any io.is_same_file(first, second) returned false {
    identical(first, input.path()) and identical(second, other)
  }
}

// Refuses an output that's one of the inputs, or holds something that this kind of save has to
// keep.
pub fn refuse_unsafe_output(out: cli.File, kind: occupant.Kind, inputs: [cli.File]) {
  claim if succeeds {
    every input in inputs { is_apart(input, out.path()) }
  }

  for input in inputs {
    if io.is_same_file(input.path(), out.path()) {
      fail Failure.bad_input("{out.text()}: it's an input, so it can't be the output too")
    }
  }

  with_output(out, path => occupant.refuse_occupied(path, kind))
}

pub fn refuse_crowd_as_mast(signal: cli.File, crowd: cli.File) {
  claim if succeeds { is_apart(signal, crowd.path()) }

  if io.is_same_file(signal.path(), crowd.path()) {
    fail Failure.bad_input("{signal.text()}: it's the crowd's map, so it can't be a mast's too")
  }
}
