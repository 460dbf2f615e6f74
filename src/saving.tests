import sim
import server/scenarios { check_all_or_nothing, read_file, run_command, write_file }
import ./scenes {
  file_names, map_refusal, pack_refusal, pack_sample, packed, saving_commands, with_sample,
  with_tool,
}

test "whatever fails, the pack is the old one or the new one" with scenarios {
  with_tool(() => {
    expect run_command("pack --crowd crowd --threshold 10 -o site west") == packed("1 mast", 1063)
    check_all_or_nothing(pack_sample)
  })
}

test "whatever fails, the picture is the old one or the new one" with scenarios {
  with_sample(() => {
    write_file("holes", "an older picture")
    check_all_or_nothing("draw site -f 1 --png holes")
  })
}

test "a map or a pack that takes the output's place while the inputs are read is kept"
    with scenarios {
  (command, arrival, refused) = each(
    (saving_commands[0], "P2 1 1 9 1", map_refusal("out")),
    (saving_commands[1], "P2 1 1 9 1", map_refusal("out")),
    (saving_commands[1], "MASTPAK2", pack_refusal("out")),
  )

  with_sample(() => {
    var operation = 1
    loop {
      write_file("out", "older")
      before = file_names()
      (saving, has_arrived) = sim.pause_at_file_operation(
        operation,
        1m,
        () => run_command("{command} out"),
        _ => {
          is_saving = file_names() != before
          if not is_saving { write_file("out", arrival) }
          not is_saving
        },
      )

      if has_arrived != true { break }
      expect saving == refused and read_file("out") == arrival
      expect file_names() == before
      operation += 1
    }
  })
}
