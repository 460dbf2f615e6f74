// masts: packs a site's signal maps, and reports on its coverage when masts fail.
import cli
import io
import system
import ./merge
import ./pack
import ./ranking { Level, Mast }
import ./run_map
import ./survey

// Works out a festival site's coverage when masts fail.
type Command =
  // rank and pack one PGM map for each mast, from mast 1 on
  | pack(signal_maps: SignalMaps, PackOptions)

type SignalMaps = List<cli.File> where 1 <= it.size <= ranking.max_masts, "takes 1 to 65535 maps"

data PackOptions {
  crowd: cli.File,   // a PGM map of the people on each patch
  threshold: Level,  // a mast is usable where its signal is above this
  out: cli.File,     // where to save the pack
}

Command is cli.Cli
PackOptions is cli.Cli { threshold as "--threshold LEVEL", out as "-o --out" }

// Each case holds the message for the user.
type Failure = bad_input(Text) | write_failed(Text)

fn pack_site(signal_maps: SignalMaps, options: PackOptions) {
  for input in signal_maps + [options.crowd] { refuse_to_overwrite(input, options.out) }

  crowd = survey.open(options.crowd.path(), options.crowd.text())
  signals = signal_maps.map(file => survey.open(file.path(), file.text()))
  tallies = survey.tally_site(crowd, signals, options.threshold)
  merged = merge.merge(tallies, Mast(signals.size))
  runs = run_map.encode_runs(tallies, merged.numbers)

  site = pack.Site {
    width: crowd.header.width,
    height: crowd.header.height,
    crowd: merged.tree.crowd,
    names: signals.map(signal => signal.name),
  }

  write_output(options.out.path(), add => pack.write(site, merged.tree.nodes, runs, add))
}

fn refuse_to_overwrite(input: cli.File, output: cli.File) {
  if io.is_same_file(input.path(), output.path()) {
    fail Failure.bad_input("{output.text()}: it's an input, so it can't be the output too")
  }
}

// Saves a file all or nothing, or prints if there's no path.
fn write_output(path: Path?, fill: fn(fn([u8]) fails io.Error) fails io.Error) {
  io.save_or_print(path, fill) catch e { fail Failure.write_failed(e.unquoted()) }
}

fn run(command: Command) {
  match command {
    :pack(signal_maps, options) => pack_site(signal_maps, options)
  }
}

fn report(exit_code: u8, message: Str) -> u8 {
  io.report(exit_code, "masts: {system.unquoted_line(message)}")
}

fn main() -> u8 {
  command = cli.read<Command>("masts") catch e { return cli.report(e) }
  run(command) catch failure {
    return match failure {
      io.Error(e) => report(2, e.unquoted())
      survey.BadMap(map) => report(2, "{map.name}: {map.reason}")
      Failure(:bad_input(message)) => report(2, message)
      Failure(:write_failed(message)) => report(3, message)
    }
  }

  0
}
