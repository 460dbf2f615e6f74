import file_details
import server/scenarios {
  CommandResult, main_host, read_file, read_file_bytes, run_command, write_file,
}
import ../scenes {
  all_files, crowd_refusal, files, map_refusal, pack_refusal, packed, refusal, saved_by,
  saving_commands, scale_warning, with_sample, with_tool,
}

test "a pack never replaces a map" with scenarios {
  with_tool(() => {
    for name in ["./crowd", "east"] {
      expect run_command("pack --crowd crowd --threshold 10 -o {name} west east")
        == refusal("{name}: it's an input, so it can't be the output too")
    }

    for (name, text) in files { expect read_file(name) == text }
  })
}

test "a map isn't lost when the output's name is left out" with scenarios {
  with_sample(() => {
    before = read_file_bytes("site")
    expect run_command("pack --crowd crowd --threshold 10 -o west east south")
      == map_refusal("west")
    expect run_command("draw site --png east") == map_refusal("east")
    for (name, text) in files { expect read_file(name) == text }
    expect read_file_bytes("site") == before
  })
}

test "a picture is saved, but never over its pack" with scenarios {
  with_sample(() => {
    expect run_command("draw site -f 1 --png holes") == CommandResult {}
    expect read_file_bytes("holes") is some(png) and png[1..4] == "PNG".bytes

    before = read_file_bytes("site")
    expect run_command("draw site --png ./site")
      == refusal("./site: it's an input, so it can't be the output too")
    expect read_file_bytes("site") == before
  })
}

test "a pack isn't lost when the picture's name is left out" with scenarios {
  with_sample(() => {
    expect run_command("pack --crowd crowd --threshold 10 -o other west").exit_code == 0
    before = all_files()
    expect run_command("draw --png site other") == pack_refusal("site")
    expect all_files() == before
  })
}

// Gives a file some other names, and returns all the ways to reach it.
fn paths_to(name: Str) -> List<Text> {
  main_host().edit_disk(disk => with Fs, Disk, FileInfo, FileControl = edit disk {
    Fs.folders["folder"] = true
    file_details.make_hard_link("./{name}", "hard")
    file_details.make_symlink("hard", "link")
    file_details.make_symlink("link", "chain")
  })

  [name, "./{name}", "/here/{name}", "folder/../{name}", "hard", "link", "chain"]
}

test "an output is refused just if it's a map, or a pack under a picture, however it's reached"
    with scenarios {
  command = saving_commands[each(0, 1)]
  start = each(
    "",
    "P",
    "P2",
    "P5",
    "P1",
    "P6",
    "p2",
    "2P",
    " P2",
    "MASTPA",
    "MASTPAK",
    "MASTPAK1",
    "MASTPAK2",
    "MASTPAK9",
    "mastpak2",
    " MASTPAK2",
  )

  contents = start + each("", " 1 1 9\n1\n")
  with_sample(() => {
    expect run_command("{command} fresh") == saved_by(command)
    write_file("out", contents)
    path = paths_to("out")[each(0..7)]
    before = all_files()
    if start == "P2" or start == "P5" {
      expect run_command("{command} {path}") == map_refusal(path)
      expect all_files() == before
    } else if start.starts_with("MASTPAK") and command.starts_with("draw") {
      expect run_command("{command} {path}") == pack_refusal(path)
      expect all_files() == before
    } else {
      expect run_command("{command} {path}") == saved_by(command)
      expect read_file_bytes(if path.ends_with("out") { "out" } else { "hard" })
        == read_file_bytes("fresh")
    }
  })
}

test "an output that can't be read may be a map, so it isn't replaced" with scenarios {
  with_sample(() => {
    main_host().edit_disk(disk => with Fs, Disk, FileInfo, FileControl = edit disk {
      file_details.chmod("east", 0o200)
    })

    before = all_files()
    expect run_command("{saving_commands[each(0, 1)]} east")
      == CommandResult { exit_code: 3, stderr: "masts: east: access is denied\n" }
    expect all_files() == before
  })
}

test "a wildcard doesn't make a mast of the crowd" with scenarios {
  with_tool(() => {
    expect run_command("pack --crowd crowd --threshold 10 -o site crowd east south west")
      == crowd_refusal("crowd")
    expect read_file_bytes("site") is none
  })
}

test "the crowd's map is no mast's, however either is reached and wherever it's listed"
    with scenarios {
  with_sample(() => {
    paths = paths_to("crowd")
    (crowd, signal) = (paths[each(0..7)], paths[each(0..7)])
    var signals: List<Text> = ["west", "east"]
    signals.insert(each(0..=2), signal)
    before = all_files()
    expect run_command("pack --crowd {crowd} --threshold 10 -o site {signals.join(" ")}")
      == crowd_refusal(signal)
    expect all_files() == before
  })
}

test "a copy of the crowd's map may be a mast's, and two masts may share a map" with scenarios {
  with_tool(() => {
    write_file("twin", files[0].1)
    expect run_command("pack --crowd crowd --threshold 10 -o site twin west west")
      == packed("3 masts", 1063, warning: scale_warning("twin", "west"))
    expect run_command("loads site --failed 2").stdout == """
      mast         people  map
      1              1016  twin
      2            failed  west
      3                39  west
      no service        8
      whole crowd    1063

      """
  })
}
