import server/scenarios { CommandResult, run_command, write_file }
import ../model
import ../scenes {
  all_files, cells, failed_option, old_sample, pack_model, packed, refusal, with_five_masts,
  with_machine, with_sample, with_tool,
}

test "the sample's loads, with and without a failure" with scenarios {
  with_sample(() => {
    expect run_command("loads site") == CommandResult {
      stdout: """
        mast         people  map
        1                35  west
        2                12  east
        3              1000  south
        no service       16
        whole crowd    1063

        """,
    }

    expect run_command("loads site --failed 1") == CommandResult {
      stdout: """
        mast         people  map
        1            failed  west
        2                14  east
        3              1032  south
        no service       17
        whole crowd    1063

        """,
    }
  })
}

// The lines of the table for the model's loads, with one space between words.
fn load_lines(loads: [Int], failed: [Int], crowd: Int) -> List<Text> {
  var lines: List<Text> = ["mast people map"]
  for mast in 1..loads.size {
    lines.push("{mast} {if failed.has(mast) { "failed" } else { "{loads[mast]}" }} mast{mast - 1}")
  }

  lines + ["no service {loads[0]}", "whole crowd {crowd}"]
}

test "the printed loads are the model's" (seed: u64, failures: u16) with scenarios {
  site = model.random_site(seed)
  failed = site.some_masts(failures).map(mast => Int(mast))
  expected = load_lines(site.loads(failed), failed, site.crowd.sum(people => Int(people)))
  with_tool(() => {
    pack_model(site)
    printed = run_command("loads site {failed_option(failed)}").stdout
    expect printed.lines().map(line => line.words().list().join(" ")) == expected
  })
}

test "with capacities, the loads show how far each mast is over" with scenarios {
  with_five_masts(() => {
    expect run_command("loads site.pack --failed 2 --capacity 3=70,2=100 --capacity 4=100,5=0")
      == CommandResult {
        stdout: """
          mast         people  capacity  over  map
          1                80         -     0  mast1.pgm
          2            failed       100     0  mast2.pgm
          3                70        70     0  mast3.pgm
          4               130       100    30  mast4.pgm
          5                 0         0     0  mast5.pgm
          no service        5
          whole crowd     285              30

          """,
      }

    expect run_command("loads site.pack --capacity '2=1000000000, 0'").stdout == """
      mast         people    capacity  over  map
      1                30           0    30  mast1.pgm
      2               140  1000000000     0  mast2.pgm
      3                40           0    40  mast3.pgm
      4                70           0    70  mast4.pgm
      5                 0           0     0  mast5.pgm
      no service        5
      whole crowd     285               140

      """
  })
}

// Packs a site of four masts, with 290 people as "site.pack" and with nobody as "empty.pack".
fn with_four_masts(scene: fn()) {
  with_machine(() => {
    write_file("crowd.pgm", "P2\n4 2\n99\n10 20 30 40\n50 60 73 7\n")
    write_file("empty.pgm", "P2\n4 2\n99\n0 0 0 0\n0 0 0 0\n")
    write_file("mast1.pgm", "P2\n4 2\n99\n9 7 2 0\n8 6 0 0\n")
    write_file("mast2.pgm", "P2\n4 2\n99\n6 8 9 3\n0 7 6 0\n")
    write_file("mast3.pgm", "P2\n4 2\n99\n0 0 6 9\n0 0 8 5\n")
    write_file("mast4.pgm", "P2\n4 2\n99\n0 0 0 6\n0 0 0 0\n")
    packing = "pack --threshold 5 mast1.pgm mast2.pgm mast3.pgm mast4.pgm"
    expect run_command("{packing} --crowd crowd.pgm -o site.pack")
      == packed("4 masts", 290, "crowd.pgm")
    expect run_command("{packing} --crowd empty.pgm -o empty.pack")
      == packed("4 masts", 0, "empty.pgm")
    scene()
  })
}

test "loads are scaled to an attendance, up or down" with scenarios {
  with_four_masts(() => {
    expect run_command("loads site.pack --attendance 580") == CommandResult {
      stdout: """
        mast         people  map
        1               120  mast1.pgm
        2               220  mast2.pgm
        3               226  mast3.pgm
        4                 0  mast4.pgm
        no service       14
        whole crowd     580

        """,
    }

    expect run_command("loads site.pack --failed 2 --attendance 101") == CommandResult {
      stdout: """
        mast         people  map
        1                49  mast1.pgm
        2            failed  mast2.pgm
        3                50  mast3.pgm
        4                 0  mast4.pgm
        no service        2
        whole crowd     101

        """,
    }

    expect run_command("loads site.pack --failed 1,2 --attendance 1000000000") == CommandResult {
      stdout: """
        mast             people  map
        1                failed  mast1.pgm
        2                failed  mast2.pgm
        3             493103448  mast3.pgm
        4                     0  mast4.pgm
        no service    506896552
        whole crowd  1000000000

        """,
    }
  })
}

test "a mast is over by its scaled load, and its capacity isn't scaled" with scenarios {
  with_four_masts(() => {
    expect run_command("loads site.pack --failed 3 --capacity 200,1=87,4=50 --attendance 420")
      == CommandResult {
        stdout: """
          mast         people  capacity  over  map
          1                87        87     0  mast1.pgm
          2               265       200    65  mast2.pgm
          3            failed       200     0  mast3.pgm
          4                58        50     8  mast4.pgm
          no service       10
          whole crowd     420              73

          """,
      }
  })
}

test "a scaled table adds up, even where the nearest figures wouldn't" with scenarios {
  with_four_masts(() => {
    // The exact figures are 10.34, 18.97, 19.48, 0 and 1.21, whose nearest come to 49.
    expect run_command("loads site.pack --attendance 50").stdout == """
      mast         people  map
      1                10  mast1.pgm
      2                19  mast2.pgm
      3                20  mast3.pgm
      4                 0  mast4.pgm
      no service        1
      whole crowd      50

      """

    // These are 5.59, 10.24, 10.52, 0 and 0.65, whose nearest come to 28.
    expect run_command("loads site.pack --attendance 27 --capacity 9").stdout == """
      mast         people  capacity  over  map
      1                 6         9     0  mast1.pgm
      2                10         9     1  mast2.pgm
      3                10         9     1  mast3.pgm
      4                 0         9     0  mast4.pgm
      no service        1
      whole crowd      27               2

      """
  })
}

test "a small attendance narrows the column that a large crowd needed" with scenarios {
  with_tool(() => {
    write_file("crowd", "P2 20 1 65535{" 65535".repeat(20)}")
    write_file("west", "P2 20 1 99{" 99".repeat(20)}")
    expect run_command("pack --crowd crowd --threshold 10 -o site west")
      == packed("1 mast", 1_310_700)
    expect run_command("loads site --attendance 1").stdout == """
      mast         people  map
      1                 1  west
      no service        0
      whole crowd       1

      """
  })
}

test "an attendance that's malformed, out of range or for an empty pack is refused" with scenarios {
  with_four_masts(() => {
    for people in [
      "0", "-1", "1000000001", "99999999999999999999", "", "x", "1.5", "1e3", "1,000",
    ] {
      refused = run_command("loads site.pack --attendance='{people}'")
      expect refused is CommandResult { exit_code: 2, stdout: "", .. }
      expect refused.stderr.contains("--attendance")
    }

    for options in ["", "--capacity 9"] {
      expect run_command("loads empty.pack {options}").exit_code == 0
      expect run_command("loads empty.pack {options} --attendance 500")
        == refusal("--attendance has no crowd to scale, since the pack has nobody in it")
    }

    for command in ["worst", "draw", "check"] {
      expect run_command("{command} site.pack --attendance 500")
        is CommandResult { exit_code: 2, stdout: "", .. }
    }
  })
}

test "an attendance gives the same answers in either format, and changes no file" with scenarios {
  with_sample(() => {
    write_file("old", old_sample)
    before = all_files()
    for options in ["", "-f 1", "-f 2,3 --capacity 13", "-f 1,2,3"] {
      scaled = run_command("loads site --attendance 777 {options}")
      expect scaled.exit_code == 0 and run_command("loads old --attendance 777 {options}") == scaled
    }

    expect all_files() == before
  })
}

test "the scaled table is the model's, and the pack's own crowd changes nothing" (
  seed: u64,
  failures: u16,
  people: Attendance,
) with scenarios {
  site = model.random_site(seed)
  failed = site.some_masts(failures).map(mast => Int(mast))
  loads = site.loads(failed)
  with_tool(() => {
    pack_model(site)
    command = "loads site {failed_option(failed)}"
    printed = run_command("{command} --attendance {people}")
    if loads.sum() == 0 {
      expect printed is CommandResult { exit_code: 2, stdout: "", .. }
      return
    }

    expect cells(printed.stdout).map(line => line.join(" "))
      == load_lines(model.scaled(loads, people), failed, people)
    for options in [command, "{command} --capacity 7"] {
      expect run_command("{options} --attendance {loads.sum()}") == run_command(options)
    }
  })
}
