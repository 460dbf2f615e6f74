import file_details
import sim
import unix
import server/scenarios {
  main_host, read_file, read_file_bytes, run_command, start_command, wait, write_file,
}
import ./scenes { file_names, saved_by, saving_commands, with_sample }

test "however a save is stopped, and however slow, the output is old or new, with nothing beside it"
    with scenarios {
  command = saving_commands[each(0, 1)]
  out = each("out", "link")
  signal: unix.SignalKind = each(:int, :term, :hup)
  stall = each(0s, 24h)
  with_sample(() => {
    expect run_command("{command} out") == saved_by(command)
    whole = read_file_bytes("out")
    main_host().edit_disk(disk => with Fs, Disk, FileInfo, FileControl = edit disk {
      file_details.make_symlink("out", "link")
    })

    before = file_names()

    var operation = 1
    loop {
      write_file("out", "older")
      saving = start_command("{command} {out}")
      (exit_code, sent) = sim.pause_at_file_operation(
        operation,
        stall + 1m,
        () => saving.wait_for_exit(stall + 1m),
        _ => {
          saving.signal(signal)
          wait(stall)
        },
      )

      expect file_names() == before
      if sent is none {
        expect exit_code == 0 and read_file_bytes("out") == whole
        break
      }

      expect exit_code == signal.exit_code()
      expect read_file_bytes("out") == whole or read_file("out") == "older"
      operation += 1
    }
  })
}
