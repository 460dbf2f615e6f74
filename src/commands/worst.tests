import server/scenarios { CommandResult, read_file_bytes, run_command, write_file }
import ../model
import ../scenes {
  all_files, cells, failed_option, old_sample, pack_model, packed, refusal, with_five_masts,
  with_sample, with_tool,
}
import ../scopes

test "the worst failures of five masts, with and without capacities" with scenarios {
  with_five_masts(() => {
    expect run_command("worst site.pack") == CommandResult {
      stdout: """
        down  hurt  no service  over  overloaded
        none     5           5     0  -
        1       15          15     0  -
        2        5           5     0  -
        3        5           5     0  -
        4        5           5     0  -
        5        5           5     0  -

        """,
    }

    expect run_command("worst site.pack --capacity '2=60, 130'") == CommandResult {
      stdout: """
        down  hurt  no service  over  overloaded
        none    85           5    80  2
        3      125           5   120  2
        1      115          15   100  2
        4       85           5    80  2
        5       85           5    80  2
        2        5           5     0  -

        """,
    }

    expect run_command("worst site.pack --down 2 --capacity 100 --top 6") == CommandResult {
      stdout: """
        down  hurt  no service  over  overloaded
        none    45           5    40  2
        3,4    155          75    80  2
        1,2    115          35    80  4
        1,3    115          15   100  2
        2,4    105           5   100  3
        2,3     85          45    40  1,4
        1,4     85          15    70  2,3

        """,
    }

    expect run_command("worst site.pack --down 3 --failed 5 --safe 4 --capacity 150")
      == CommandResult {
        stdout: """
          down   hurt  no service  over  overloaded
          none      5           5     0  -
          1,2,3   135         105    30  4

          """,
      }
  })
}

test "a search that's out of range, or has too few masts to fail, is refused" with scenarios {
  with_five_masts(() => {
    expect run_command("worst site.pack --down 3 --failed 1,5 --safe 4")
      == refusal("--down 3 is too many, with 2 masts left to fail")
    expect run_command("worst site.pack --safe 1,2,3,4,5")
      == refusal("--down 1 is too many, with 0 masts left to fail")
    expect run_command("worst site.pack --failed 1,3 --safe 2 --safe 3")
      == refusal("mast 3 can't be both failed and safe")
    for option in ["--failed", "--safe"] {
      expect run_command("worst site.pack {option} 6")
        == refusal("there's no mast 6, since the masts go from 1 to 5")
    }

    for (name, value) in [("down", 0), ("down", 4), ("top", 0), ("top", 100_001), ("safe", -1)] {
      refused = run_command("worst site.pack --{name} {value}")
      expect refused is CommandResult { exit_code: 2, stdout: "", .. }
      expect refused.stderr.contains("--{name}")
    }
  })
}

test "only the masts that are left to fail count toward the most sets" with scenarios {
  with_tool(() => {
    expect run_command("pack --crowd crowd --threshold 10 -o site{" west".repeat(496)}")
      == packed("496 masts", 1063)
    expect run_command("worst site --down 3 --failed 7")
      == refusal("there are 20092215 sets to try, and the limit is 20000000")

    safe = List.filled_by(490, index => "{index + 7}").join(",")
    expect run_command("worst site --down 3 --safe {safe}").stdout.lines().size == 2 + 10
  })
}

test "a search gives the same answers in either format, and changes no file" with scenarios {
  with_sample(() => {
    write_file("old", old_sample)
    before = all_files()
    for options in ["--down 1", "--down 2", "--down 3", "--down 2 -f 1", "--safe 2"] {
      searched = run_command("worst site --capacity 13 {options}")
      expect searched.exit_code == 0
        and run_command("worst old --capacity 13 {options}") == searched
    }

    expect all_files() == before
  })
}

test "a search prints nothing from a pack whose tree is damaged" with scenarios {
  with_sample(() => {
    var bytes = read_file_bytes("site") else panic("it was packed")
    bytes[10] ^= 1
    write_file("damaged", bytes)
    expect run_command("worst damaged") == refusal("damaged: the pack is damaged")
  })
}

fn joined(masts: [Int], if_empty: Str) -> Text {
  if masts.is_empty() { if_empty } else { masts.map(mast => "{mast}").join(",") }
}

test "the printed search is the model's, and each row agrees with loads" (seed: u64)
    with scenarios {
  site = model.random_site(seed)
  scope = scopes.random_scope(seed +% 1, site.signals.size)
  (failed, safe) = (scope.failed.list().map(m => Int(m)), scope.safe.list().map(m => Int(m)))
  limits = site.random_capacities(seed +% 2)
  var capacities = ""
  for index, limit in limits {
    if limit is some(most) { capacities.add(" --capacity {index + 1}={most}") }
  }

  sets = site.worst(failed, safe, limits, scope.size)
  rows = [site.row(failed, [], limits)] + sets.first_items(4).list()
  options = "--down {scope.size} {failed_option(failed)} --safe {joined(safe, "''")} --top 4"
  with_tool(() => {
    pack_model(site)
    searched = run_command("worst site {options}{capacities}")
    if sets.is_empty() {
      expect searched is CommandResult { exit_code: 2, stdout: "", .. }
      return
    }

    expect cells(searched.stdout)[1..].map(line => line.join(" ")) == rows.map(row => {
      (down, overloaded) = (joined(row.down, "none"), joined(row.overloaded, "-"))
      "{down} {row.hurt} {row.unserved} {row.over} {overloaded}"
    })

    if capacities.is_empty() { return }
    for row in rows {
      loads = cells(run_command("loads site {failed_option(failed + row.down)}{capacities}").stdout)
      [.., unserved, whole] = loads else panic("the table ends with two totals")
      expect unserved[2] == "{row.unserved}" and whole[3] == "{row.over}"
      expect loads[1..loads.size - 2].filter(line => line[3] != "0").map(line => line[0])
        == row.overloaded.map(mast => "{mast}")
    }
  })
}
