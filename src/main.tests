// These tests run the real main on a simulated machine.
import server/scenarios {
  CommandResult, check_all_or_nothing, read_file, read_file_bytes, run_command, write_file,
}

// With a threshold of 10, the rankings are:
//
//   [1]  [1, 2]  [2, 1]  [2]
//   []   [1, 3]  [3, 2]  []
const files: List<(Text, Text)> = [
  ("crowd", "P2 4 2 9999\n1 2 4 8\n16 32 1000 0\n"),
  ("west", "P2 4 2 99\n50 30 20 10\n10 40 0 0\n"),
  ("east", "P2 4 2 99\n0 30 40 50\n0 10 11 5\n"),
  ("south", "P2 4 2 99\n0 0 0 0\n10 20 60 10\n"),
]

const pack_sample = "pack --crowd crowd --threshold 10 -o site west east south"

fn with_tool(scene: fn()) {
  scenarios.run(main, autostart: false, () => {
    for (name, text) in files { write_file(name, text) }
    scene()
  })
}

fn refusal(message: Str) -> CommandResult {
  CommandResult { exit_code: 2, stderr: "masts: {message}\n" }
}

test "a site is packed quietly" with scenarios {
  with_tool(() => {
    expect run_command(pack_sample) == CommandResult {}
    expect read_file_bytes("site") is some(bytes) and bytes.starts_with("MASTPAK1")
  })
}

test "a map that's missing, malformed or of another size is named" with scenarios {
  with_tool(() => {
    write_file("small", "P2 1 1 9\n1\n")
    write_file("dbm", "P2 1 1 9\n-80\n")
    command = "pack --crowd crowd --threshold 10 -o site west"
    expect run_command("{command} north") == refusal("north: no such file or folder")
    expect run_command("{command} small")
      == refusal("small: it's 1 by 1 patches, but the crowd's map is 4 by 2")
    expect run_command("{command} dbm")
      == refusal("dbm: it has something other than a whole number of 0 or more")
    expect read_file("site") is none
  })
}

test "packing needs a mast, and a threshold that's a level" with scenarios {
  with_tool(() => {
    expect run_command("pack --crowd crowd --threshold 10 -o site").exit_code == 2
    expect run_command("pack --crowd crowd -o site west").exit_code == 2
    expect run_command("pack --crowd crowd --threshold -1 -o site west").exit_code == 2
    expect run_command("pack --crowd crowd --threshold 65536 -o site west").exit_code == 2
  })
}

test "a pack never replaces a map" with scenarios {
  with_tool(() => {
    for name in ["./crowd", "east"] {
      expect run_command("pack --crowd crowd --threshold 10 -o {name} west east")
        == refusal("{name}: it's an input, so it can't be the output too")
    }

    for (name, text) in files { expect read_file(name) == text }
  })
}

test "a pack that can't be saved gives exit code 3" with scenarios {
  with_tool(() => {
    expect run_command("pack --crowd crowd --threshold 10 -o nowhere/site west")
      == CommandResult { exit_code: 3, stderr: "masts: nowhere/site: no such file or folder\n" }
  })
}

test "whatever fails, the pack is the old one or the new one" with scenarios {
  with_tool(() => {
    expect run_command("pack --crowd crowd --threshold 10 -o site west") == CommandResult {}
    check_all_or_nothing(pack_sample)
  })
}
