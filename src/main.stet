// masts: packs a site's signal maps, and reports on its coverage when masts fail.
import cli
import io
import ./commands/check
import ./commands/draw
import ./commands/guards { is_apart }
import ./commands/loads
import ./commands/messages { Failure, tell }
import ./commands/pack
import ./commands/worst
import ./output
import ./saving
import ./survey

// Works out a festival site's coverage when masts fail.
type Command =
  // pack a PGM map for each mast, from mast 1 on
  | pack(signal_maps: pack.SignalMaps, pack.Options)
  | loads(pack: cli.File, loads.Options)  // print each working mast's load
  | worst(pack: cli.File, worst.Options)  // find the failures that hurt most
  | draw(pack: cli.File, draw.Options)    // draw the ground without service
  | check(pack: cli.File)                 // read a whole pack, to see that it isn't damaged

Command is cli.Cli

// The system has said that there's no ordinary file of two bytes or more, or else what they are.
spec fn has_no_map(path: Path) -> Bool {
  (any io.stat(asked) returned found {
    identical(asked, path) and not (found is some(stat) and stat.kind is :file and stat.size >= 2)
  })
    or any io.File.read_exact(file, at, size) returned start {
      file.name == path.display()
        and at == 0
        and size == 2
        and start != "P2".bytes
        and start != "P5".bytes
    }
}

// The system has said that there's no ordinary file of seven bytes or more, or else what they are.
spec fn has_no_pack(path: Path) -> Bool {
  (any io.stat(asked) returned found {
    identical(asked, path) and not (found is some(stat) and stat.kind is :file and stat.size >= 7)
  })
    or any io.File.read_exact(file, at, size) returned start {
      file.name == path.display() and at == 0 and size == 7 and start != "MASTPAK".bytes
    }
}

fn run(command: Command) {
  // These are the only ways that a file is changed.
  claim never uses files except [files.read, saving.save_pack, output.Output.add, saving.save_bytes]

  // Nothing is saved until its path has been found to lead to no map.
  claim before saving.save_pack(path, _) { has_no_map(path) }
  claim before saving.save_bytes(path, _, _) { has_no_map(path) }

  // Only `pack` may save over a pack.
  claim before saving.save_pack(path, _) { command is :pack(_, _) or has_no_pack(path) }
  claim before saving.save_bytes(path, _, _) { command is :pack(_, _) or has_no_pack(path) }

  // A picture is only saved once its pack has been found to be another file.
  claim before saving.save_bytes(path, _, _) {
    if command is :draw(file, _) { is_apart(file, path) } else { true }
  }

  match command {
    :pack(signal_maps, options) => pack.run(signal_maps, options)
    :loads(file, options) => loads.run(file, options)
    :worst(file, options) => worst.run(file, options)
    :draw(file, options) => draw.run(file, options)
    :check(file) => check.run(file)
  }
}

fn report_error(exit_code: u8, message: Str) -> u8 {
  tell(message)
  exit_code
}

pub fn main() -> u8 {
  command = cli.read<Command>("masts") catch e { return cli.report(e) }
  run(command) catch failure {
    return match failure {
      io.Error(e) => report_error(2, e.unquoted())
      survey.BadMap(map) => report_error(2, "{map.name}: {map.reason}")
      Failure(:bad_input(message)) => report_error(2, message)
      Failure(:write_failed(message)) => report_error(3, message)
    }
  }

  0
}
