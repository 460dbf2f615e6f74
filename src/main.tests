// Tests that use several commands together. Each command has its own tests in commands/.
import server/scenarios { CommandResult, read_file_bytes, run_command, write_file }
import ./scenes {
  all_files, crowd_refusal, from_hex, is_comma_refusal, map_refusal, old_sample, pack_refusal,
  packed, refusal, scale_warning, sound, with_machine, with_sample,
}

test "a file that isn't a whole pack is refused" with scenarios {
  with_sample(() => {
    bytes = read_file_bytes("site") else panic("it was packed")
    write_file("cut", bytes[..bytes.size - 1])
    command = each("loads", "worst", "check")
    expect run_command("{command} cut") == refusal("cut: the pack is damaged")
    expect run_command("{command} crowd") == refusal("crowd: it isn't a pack")
    expect run_command("{command} gone") == refusal("gone: no such file or folder")
  })
}

test "damage to the map stops a drawing, but loads and a search never look there" with scenarios {
  with_sample(() => {
    var bytes = read_file_bytes("site") else panic("it was packed")
    contents_start = bytes.size - 12 - Int(bytes.load_le64(bytes.size - 12))
    bytes[contents_start - 2] ^= 1
    write_file("damaged", bytes)
    expect run_command("draw damaged") == refusal("damaged: the pack is damaged")
    expect run_command("loads damaged -f 2") == run_command("loads site -f 2")
    expect run_command("worst damaged --down 3") == run_command("worst site --down 3")
  })
}

test "a pack in the first format gives the same answers" with scenarios {
  with_sample(() => {
    write_file("old", old_sample)
    for failed in ["''", "1", "2", "3", "1,2", "1,3", "2,3", "1,2,3"] {
      expect run_command("loads old -f {failed}") == run_command("loads site -f {failed}")
      expect run_command("draw old -f {failed}") == run_command("draw site -f {failed}")
    }
  })
}

// Has the maps of a site of three masts, but no pack.
fn with_three_masts(scene: fn()) {
  with_machine(() => {
    write_file("crowd.pgm", "P2\n3 2\n99\n10 20 30\n40 50 60\n")
    write_file("mast1.pgm", "P2\n3 2\n99\n9 7 2\n8 5 0\n")
    write_file("mast2.pgm", "P2\n3 2\n99\n6 7 8\n6 9 5\n")
    write_file("mast3.pgm", "P2\n3 2\n99\n0 3 6\n1 7 4\n")
    scene()
  })
}

test "slips of the hand leave a site's maps and its pack as they were" with scenarios {
  with_three_masts(() => {
    (packing, masts) = ("pack --crowd crowd.pgm --threshold 5 -o", "mast1.pgm mast2.pgm mast3.pgm")
    expect run_command("{packing} {masts}") == map_refusal("mast1.pgm")
    expect run_command("{packing} site.pack {masts}") == packed("3 masts", 210, "crowd.pgm")
    expect run_command("draw site.pack --png mast2.pgm") == map_refusal("mast2.pgm")
    expect run_command("{packing} site.pack ./crowd.pgm {masts}") == crowd_refusal("./crowd.pgm")
    expect run_command("loads site.pack --failed 2").stdout == """
      mast         people  map
      1                70  mast1.pgm
      2            failed  mast2.pgm
      3                80  mast3.pgm
      no service       60
      whole crowd     210

      """
    expect run_command("check site.pack") == sound
  })
}

test "each slip on one small site is shown or refused" with scenarios {
  with_three_masts(() => {
    write_file("wide.pgm", "P2\n3 2\n65535\n0 3 6\n1 300 4\n")
    packing = "pack --crowd crowd.pgm --threshold 5 -o site.pack mast1.pgm mast2.pgm"
    expect run_command("{packing} mast3.pgm") == packed("3 masts", 210, "crowd.pgm")
    expect run_command("pack --crowd mast1.pgm mast2.pgm mast3.pgm --threshold 5 -o slip.pack")
      == packed("2 masts", 31, "mast1.pgm")
    expect run_command("draw --png site.pack slip.pack") == pack_refusal("site.pack")
    expect run_command("loads site.pack --capacity '2=60, 100'").stdout == """
      mast         people  capacity  over  map
      1                70       100     0  mast1.pgm
      2                80        60    20  mast2.pgm
      3                 0       100     0  mast3.pgm
      no service       60
      whole crowd     210              20

      """
    expect is_comma_refusal(run_command("loads site.pack --capacity 1=3,500,2=4000"))
    expect run_command("worst site.pack --capacity 1=1000,100").stdout == """
      down  hurt  no service  over  overloaded
      none    60          60     0  -
      1      110          60    50  2
      2       60          60     0  -
      3       60          60     0  -

      """
    expect run_command("{packing} wide.pgm")
      == packed("3 masts", 210, "crowd.pgm", scale_warning("wide.pgm", "mast1.pgm"))
    expect run_command("loads site.pack").stdout == """
      mast         people  map
      1                70  mast1.pgm
      2                30  mast2.pgm
      3                50  wide.pgm
      no service       60
      whole crowd     210

      """
  })
}

test "a site with a comment, a binary map and an accent is packed, reported and drawn"
    with scenarios {
  with_machine(() => {
    write_file(
      "crowd.pgm",
      "P2\n6 5\n9\n5 6 1 0 3 7\n4 3 1 1 5 5\n3 5 5 5 4 2\n4 1 1 6 4 5\n2 2 2 2 0 5\n",
    )
    write_file(
      "gate.pgm",
      "P2\n# by the gate\n6 5\n99\n"
        + "90 80 70 50 0 0\n90 80 60 50 0 0\n80 70 60 0 0 0\n70 60 55 0 0 0\n60 50 0 0 0 0\n",
    )
    write_file("café.pgm", "P5\n6 5\n99\n0<FPF00<KZP<00FPF<00<F<0000<20")
    write_file(
      "field.pgm",
      "P2\n6 5\n99\n"
        + "0 0 0 0 0 0\n0 0 0 55 0 60\n0 0 70 55 70 80\n0 50 70 60 80 90\n0 51 60 70 90 90\n",
    )
    packing = "pack --crowd crowd.pgm --threshold 50 -o site.pack gate.pgm"
    expect run_command("{packing} café.pgm field.pgm") == packed("3 masts", 99, "crowd.pgm")
    expect run_command("loads site.pack -f 3 --failed '3, 1'") == CommandResult {
      stdout: """
        mast         people  map
        1            failed  gate.pgm
        2                54  café.pgm
        3            failed  field.pgm
        no service       45
        whole crowd      99

        """,
    }

    expect run_command("draw site.pack --failed 2") == CommandResult {
      stdout: """
        ...###
        ....#.
        ......
        ......
        ......

        # no service   . served

        """,
    }

    expect run_command("draw site.pack --failed 1 --columns 3") == CommandResult {
      stdout: "+.+\n+..\n\n# no service   + partly served   . served   (each is 2 by 4 patches)\n",
    }

    write_file("small.pgm", "P2\n2 1\n99\n60 70\n")
    before = all_files()
    expect run_command("draw site.pack --png nowhere/holes.png") == CommandResult {
      exit_code: 3,
      stderr: "masts: nowhere/holes.png: no such file or folder\n",
    }

    expect run_command("{packing} small.pgm")
      == refusal("small.pgm: it's 2 by 1 patches, but the crowd's map is 6 by 5")
    expect all_files() == before
  })
}

// The site of the test above, as the first version of the program packed it.
const old_gate_site = """
  4d41535450414b312100000000000000285a11692900000000000000192f3c592e000000000000004a4210080605
  630308676174652e70676d09636166c3a92e70676d096669656c642e70676d010107030401021f01010229070d01
  01310101033203040101470101034c050901025a0304010162010101020203020001010102010401050103010501
  0102060105020801010209010501080107010101070208010702
  """

test "a pack in the first format is scaled and searched with capacities" with scenarios {
  with_machine(() => {
    write_file("old.pack", from_hex(old_gate_site))
    expect run_command("loads old.pack --failed 2 --capacity 3=400 --attendance 1000")
      == CommandResult {
        stdout: """
          mast         people  capacity  over  map
          1               354         -     0  gate.pgm
          2            failed         -     0  café.pgm
          3               495       400    95  field.pgm
          no service      151
          whole crowd    1000              95

          """,
      }

    expect run_command("worst old.pack --down 2 --capacity 45") == CommandResult {
      stdout: """
        down  hurt  no service  over  overloaded
        none     7           7     0  -
        2,3     58          58     0  -
        1,2     54          50     4  3
        1,3     54          45     9  2

        """,
    }
  })
}
