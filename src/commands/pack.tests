import sim
import server/scenarios {
  CommandResult, read_file, read_file_bytes, remove_file, run_command, wait, write_file,
}
import ../scenes {
  files, masts_text, pack_sample, packed, refusal, scale_warning, warning_for, with_machine,
  with_tool,
}

test "a site is packed, with one line to say what it has" with scenarios {
  with_tool(() => {
    expect run_command(pack_sample) == packed("3 masts", 1063)
    expect read_file_bytes("site") is some(bytes) and bytes.starts_with("MASTPAK2")
  })
}

test "a map that's missing, malformed or of another size is named" with scenarios {
  with_tool(() => {
    write_file("small", "P2 1 1 9\n1\n")
    write_file("dbm", "P2 1 1 9\n-80\n")
    command = "pack --crowd crowd --threshold 10 -o site west"
    expect run_command("{command} north") == refusal("north: no such file or folder")
    expect run_command("{command} small")
      == refusal("small: it's 1 by 1 patches, but the crowd's map is 4 by 2")
    expect run_command("{command} dbm")
      == refusal("dbm: it has something other than a whole number of 0 or more")
    expect read_file("site") is none
  })
}

test "packing needs a mast, and a threshold that's a level" with scenarios {
  with_tool(() => {
    expect run_command("pack --crowd crowd --threshold 10 -o site").exit_code == 2
    expect run_command("pack --crowd crowd -o site west").exit_code == 2
    expect run_command("pack --crowd crowd --threshold -1 -o site west").exit_code == 2
    expect run_command("pack --crowd crowd --threshold 65536 -o site west").exit_code == 2
  })
}

test "packing shows that a mast's map became the crowd, whose name was left out" with scenarios {
  with_tool(() => {
    expect run_command("pack --crowd east south west --threshold 10 -o site")
      == CommandResult { stderr: "masts: packed 2 masts, and a crowd of 146 from east\n" }
  })
}

test "a map that was exported at 16 bits gets a warning, and is taken as it stands" with scenarios {
  with_tool(() => {
    write_file("south", "P2 4 2 65535\n0 0 0 0\n2570 5140 15420 2570\n")
    expect run_command(pack_sample)
      == packed("3 masts", 1063, warning: scale_warning("south", "west"))
    expect run_command("loads site").stdout.contains("\nno service        0\n")
  })
}

test "a warning names the first signal map of each depth, whatever the crowd's is" with scenarios {
  maximums = List.filled_by(each(1..=3), _ => u16(each(99, 255, 256, 65_535)))
  with_tool(() => {
    write_file("crowd", "P2 1 1 {each(255, 256)} 7")
    var command = "pack --crowd crowd --threshold 10 -o site"
    for index, maximum in maximums {
      value = if maximum > 255 { "\u{0}a" } else { "a" }
      write_file(
        "mast{index}",
        if index == 1 { "P2 1 1 {maximum} 97" } else { "P5 1 1 {maximum} {value}" },
      )
      command.add(" mast{index}")
    }

    expect run_command(command)
      == packed(masts_text(maximums.size), 7, warning: warning_for(maximums))
  })
}

test "a name in the warning or the last line is shown as it is in a refusal" with scenarios {
  name = each("two words", "new\nline", "\u{1b}[2J", "é\"")
  with_tool(() => {
    write_file(name, files[0].1)
    shown =
      run_command("check '{name}'").stderr.trim_prefix("masts: ").trim_suffix(": it isn't a pack\n")
    expect run_command("pack --crowd '{name}' --threshold 10 -o site west")
      == packed("1 mast", 1063, shown)
    expect run_command("pack --crowd crowd --threshold 10 -o site west '{name}'")
      == packed("2 masts", 1063, warning: scale_warning(shown, "west"))
  })
}

test "a pack that fails gives its reason and nothing else" with scenarios {
  with_tool(() => {
    expect run_command("pack --crowd west --threshold 10 -o nowhere/site crowd east")
      == CommandResult { exit_code: 3, stderr: "masts: nowhere/site: no such file or folder\n" }
  })
}

test "a pack that can't be saved gives exit code 3" with scenarios {
  with_tool(() => {
    expect run_command("pack --crowd crowd --threshold 10 -o nowhere/site west")
      == CommandResult { exit_code: 3, stderr: "masts: nowhere/site: no such file or folder\n" }
  })
}

test "a text map that's emptied as it's read doesn't crash packing" with scenarios {
  with_tool(() => {
    (packing, _) = sim.pause_at_file_operation(
      each(1..=40),
      1m,
      () => run_command("pack --crowd crowd --threshold 10 -o site west"),
      _ => write_file("crowd", ""),
    )

    expect packing == packed("1 mast", 1063)
      or (packing.exit_code == 2 and packing.stderr.starts_with("masts: crowd: "))
  })
}

// A map in each format, and then what another program may turn either into.
const versions: List<Text> = [
  "P2 2 1 255\n10 20",
  "P5 2 1 255\nab",
  "",
  "P2 2 1 255\n30 00",
  "P2 1 2 255\n30 00",
  "P5 2 1 255\nx\u{0}",
  "P5 1 2 255\nx\u{0}",
  "P5 2 1 65535\nwxyz",
]

// Packs the maps "crowd" and "west", and returns the pack unless one of them is refused.
fn take_pack() -> List<u8>? {
  packing = run_command("pack --crowd crowd --threshold 10 -o site west")
  saved = read_file_bytes("site")
  expect packing.exit_code == if saved is none { 2 } else { 0 }
  if saved is not none { remove_file("site") }
  saved
}

test "whenever a map changes, any pack is that of the old map or of the new one" with scenarios {
  (name, before, after) =
    (each("crowd", "west"), versions[each(0, 1)], versions[each(2..versions.size)])
  with_machine(() => {
    for map in ["crowd", "west"] { write_file(map, before) }
    old_pack = take_pack() else panic("both maps are sound")
    write_file(name, after)
    new_pack = take_pack()

    var operation = 1
    loop {
      write_file(name, before)
      wait(1s)
      (saved, change) =
        sim.pause_at_file_operation(operation, 1m, take_pack, _ => write_file(name, after))
      if change is none {
        expect saved == old_pack
        break
      }

      expect saved is none or saved == old_pack or saved == new_pack
      operation += 1
    }
  })
}
