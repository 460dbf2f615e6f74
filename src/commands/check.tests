import server/scenarios { run_command, write_file }
import ../scenes { all_files, from_hex, old_sample, refusal, sound, with_sample, with_tool }

test "a check passes a pack in either format, and changes no file" with scenarios {
  with_sample(() => {
    write_file("old", old_sample)
    before = all_files()
    expect run_command("check site") == sound and run_command("check old") == sound
    expect all_files() == before
  })
}

// A pack that's damaged only in its map.
const bad_copy = """
  4d41535450414b3200011f0102011202000117020000000000000300000001000000030000000200000000000104
  000c316530680106187f7d7f5103024902096d617374312e70676d096d617374322e70676d27000000000000004d
  6e7f2a
  """

test "a check finds damage that loads pass over" with scenarios {
  with_tool(() => {
    write_file("copy.pack", from_hex(bad_copy))
    expect run_command("loads copy.pack").stdout == """
      mast         people  map
      1                49  mast1.pgm
      2                23  mast2.pgm
      no service        1
      whole crowd      73

      """
    expect run_command("check copy.pack") == refusal("copy.pack: the pack is damaged")
  })
}
