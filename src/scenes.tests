// What the tests of the commands share. They run the real main on a simulated machine.
import codec
import server/scenarios { CommandResult, main_host, run_command, write_file }
import ./main
import ./model

pub fn with_machine(scene: fn()) { scenarios.run(main.main, autostart: false, scene) }

pub fn from_hex(lines: Str) -> List<u8> {
  codec.from_hex(lines.replace("\n", "")) else panic("it's hex")
}

pub fn refusal(message: Str) -> CommandResult {
  CommandResult { exit_code: 2, stderr: "masts: {message}\n" }
}

pub fn map_refusal(name: Str) -> CommandResult {
  refusal("{name}: it's a map, so it can't be the output")
}

pub fn pack_refusal(name: Str) -> CommandResult {
  refusal("{name}: it's a pack, so a picture can't replace it")
}

pub fn crowd_refusal(name: Str) -> CommandResult {
  refusal("{name}: it's the crowd's map, so it can't be a mast's too")
}

pub fn is_comma_refusal(refused: CommandResult) -> Bool {
  refused is CommandResult { exit_code: 2, stdout: "", .. }
    and refused.stderr.contains("--capacity")
    and refused.stderr.contains("figures are written without commas")
}

pub const sound = CommandResult { stdout: "the pack is sound\n" }

pub fn packed(masts: Str, crowd: Int, map: Str = "crowd", warning: Str = "") -> CommandResult {
  CommandResult { stderr: "{warning}masts: packed {masts}, and a crowd of {crowd} from {map}\n" }
}

pub fn masts_text(count: Size) -> Text {
  if count == 1 { "1 mast" } else { "{count} masts" }
}

pub fn scale_warning(wide: Str, narrow: Str) -> Text {
  "masts: warning: {wide} has a maximum over 255 and {narrow} doesn't, "
    + "so check that they use one scale\n"
}

// The warning, if any, for signal maps with these maximums that are named from mast0 on.
pub fn warning_for(maximums: [u16]) -> Text {
  wide = maximums.find_where(maximum => maximum > 255) else return ""
  narrow = maximums.find_where(maximum => maximum <= 255) else return ""
  scale_warning("mast{wide}", "mast{narrow}")
}

// With a threshold of 10, the rankings are:
//
//   [1]  [1, 2]  [2, 1]  [2]
//   []   [1, 3]  [3, 2]  []
pub const files: List<(Text, Text)> = [
  ("crowd", "P2 4 2 9999\n1 2 4 8\n16 32 1000 0\n"),
  ("west", "P2 4 2 99\n50 30 20 10\n10 40 0 0\n"),
  ("east", "P2 4 2 99\n0 30 40 50\n0 10 11 5\n"),
  ("south", "P2 4 2 99\n0 0 0 0\n10 20 60 10\n"),
]

pub const pack_sample = "pack --crowd crowd --threshold 10 -o site west east south"

// Has the sample's maps, but no pack.
pub fn with_tool(scene: fn()) {
  with_machine(() => {
    for (name, text) in files { write_file(name, text) }
    scene()
  })
}

// Has the sample's maps, and their pack as "site".
pub fn with_sample(scene: fn()) {
  with_tool(() => {
    expect run_command(pack_sample) == packed("3 masts", 1063)
    scene()
  })
}

// This is the sample as the first version of the program packed it.
pub const old_sample = from_hex("""
  4d41535450414b3115000000000000001c4da9081b00000000000000b6bab4651000000000000000b3a37b0c
  0402a708030477657374046561737405736f75746801011005080102110101031301010233030401013b0102
  03023f0101010201050104010001030106010001
  """)

// Packs a site of five masts as "site.pack".
pub fn with_five_masts(scene: fn()) {
  with_machine(() => {
    write_file("crowd.pgm", "P2\n4 2\n99\n10 20 30 40\n50 60 70 5\n")
    write_file("mast1.pgm", "P2\n4 2\n99\n9 8 6 0\n7 0 0 0\n")
    write_file("mast2.pgm", "P2\n4 2\n99\n0 8 9 7\n9 9 0 5\n")
    write_file("mast3.pgm", "P2\n4 2\n99\n0 0 7 9\n0 6 6 0\n")
    write_file("mast4.pgm", "P2\n4 2\n99\n0 0 0 5\n6 7 9 0\n")
    write_file("mast5.pgm", "P2\n4 2\n99\n0 0 0 0\n0 0 0 3\n")
    masts = "mast1.pgm mast2.pgm mast3.pgm mast4.pgm mast5.pgm"
    expect run_command("pack --crowd crowd.pgm --threshold 5 -o site.pack {masts}")
      == packed("5 masts", 285, "crowd.pgm")
    scene()
  })
}

// Packs a generated site as the file "site".
pub fn pack_model(site: model.Site) {
  write_file("crowd", site.pgm(site.crowd, is_text: false))
  var command = "pack --crowd crowd --threshold {site.threshold} -o site"
  for index, signal in site.signals {
    write_file("mast{index}", site.pgm(signal, is_text: index % 2 == 1))
    command.add(" mast{index}")
  }

  warning = warning_for(site.signals.map(signal => model.maximum_for(signal)))
  crowd = site.crowd.sum(people => Int(people))
  expect run_command(command) == packed(masts_text(site.signals.size), crowd, warning: warning)
  expect run_command("check site") == sound
}

pub fn failed_option(failed: [Int]) -> Text {
  "--failed '{failed.map(mast => "{mast}").join(",")}'"
}

pub fn cells(table: Str) -> List<List<Text>> {
  table.lines().map(line => line.words().map(word => "{word}"))
}

pub fn all_files() -> Map<Text, List<u8>> { main_host().edit_disk(disk => disk.files) }

pub fn file_names() -> List<Text> { main_host().edit_disk(disk => disk.files.keys().sorted()) }

// Each takes its output's name.
pub const saving_commands: List<Text> = [
  "pack --crowd crowd --threshold 10 west -o",
  "draw site --png",
]

pub fn saved_by(command: Str) -> CommandResult {
  if command.starts_with("pack") { packed("1 mast", 1063) } else { CommandResult {} }
}
