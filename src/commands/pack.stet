// `masts pack` reads a site's maps, and saves them as a pack.
import cli
import io
import ../mast { Level, Mast, max_masts }
import ../merge
import ../pack { Builder }
import ../saving
import ../survey { Grid }
import ../tally { Tally }
import ./guards { is_apart, refuse_crowd_as_mast, refuse_unsafe_output }
import ./messages { tell, with_output }

pub type SignalMaps = List<cli.File> where 1 <= it.size <= max_masts, "takes 1 to 65535 maps"

pub data Options {
  crowd: cli.File,   // a PGM map of the people on each patch
  threshold: Level,  // a mast is usable where its signal is above this
  out: cli.File,     // where to save the pack
}

pub Options is cli.Cli { threshold as "--threshold LEVEL", out as "-o --out" }

pub fn run(signal_maps: SignalMaps, options: Options) {
  // The pack is only saved once each map has been found to be another file.
  claim before saving.save_pack(path, _) {
    every input in signal_maps + [options.crowd] { is_apart(input, path) }
  }

  // Nor is it saved until each mast's map has been found to be another file than the crowd's.
  claim before saving.save_pack(_, _) {
    every signal in signal_maps { is_apart(signal, options.crowd.path()) }
  }

  // Patches are ranked at the threshold that was given.
  claim before survey.tally_site(_, _, threshold, _) { threshold == options.threshold }

  // The crowd that the pack records is that of the tallies, and so that of the crowd's map.
  claim before Builder.finish(builder, _, _, _) {
    last survey.tally_site returned tallies and builder.crowd == tally.people_in(tallies)
  }

  // So is the crowd that's reported, and that's only done once the pack is saved.
  claim before tell_packed(_, people, _) {
    saving.save_pack returned _
      and last survey.tally_site returned tallies
      and people == tally.people_in(tallies)
  }

  refuse_unsafe_output(options.out, :pack, signal_maps + [options.crowd])
  for signal in signal_maps { refuse_crowd_as_mast(signal, options.crowd) }

  crowd = survey.open(options.crowd.path(), options.crowd.text())
  signals = signal_maps.map(file => survey.open(file.path(), file.text()))
  tallied = survey.tally_site(crowd, signals, options.threshold)
  people = tally.total_crowd(tallied)
  var tallies: List<Tally>? = tallied
  names = signals.map(signal => signal.name)
  with_output(options.out, path => saving.save_pack(path, (take out) => {
    counted = tallies.take() else panic("a pack is filled once")
    builder = merge.write(counted, Mast(signals.size), Builder(out))
    builder.finish(crowd.header.width, crowd.header.height, names)
  }))

  // A message would damage a pack that went down the same stream.
  if is_standard_error(options.out) { return }
  warn_of_two_scales(signals)
  tell_packed(signals.size, people, crowd.name)
}

// The pack is saved by now, so a failure to look mustn't fail the command.
fn is_standard_error(file: cli.File) -> Bool {
  io.is_same_file(file.path(), "/dev/stderr") catch _ { false }
}

fn warn_of_two_scales(signals: [Grid]) {
  wide = signals.first_where(signal => signal.header.max_value > 255) else return
  narrow = signals.first_where(signal => signal.header.max_value <= 255) else return
  tell(
    "warning: {wide.name} has a maximum over 255 and {narrow.name} doesn't, "
      + "so check that they use one scale"
  )
}

fn tell_packed(mast_count: Size, people: Int, crowd_map: Str) {
  // `with_noun` would put a comma in the figure.
  masts = if mast_count == 1 { "1 mast" } else { "{mast_count} masts" }
  tell("packed {masts}, and a crowd of {people} from {crowd_map}")
}
