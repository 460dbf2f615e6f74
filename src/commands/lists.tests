import server/scenarios { CommandResult, run_command }
import ../scenes { is_comma_refusal, refusal, with_five_masts, with_sample }

test "failed masts may come in any order, more than once, and in several options" with scenarios {
  with_sample(() => {
    expect run_command("loads site -f 3 -f '1, 3'") == run_command("loads site --failed 1,3")
    expect run_command("loads site --failed ''") == run_command("loads site")
  })
}

test "a mast that doesn't exist is refused" with scenarios {
  with_sample(() => {
    for mast in [0, 4, 65_537] {
      expect run_command("loads site --failed 1,{mast}")
        == refusal("there's no mast {mast}, since the masts go from 1 to 3")
    }

    for list in ["west", "1,,2", "-1", "1-3", "99999999999999999999"] {
      expect run_command("loads site --failed={list}")
        is CommandResult { exit_code: 2, stdout: "", .. }
    }
  })
}

test "capacities that are malformed, given twice or for no mast are refused" with scenarios {
  with_five_masts(() => {
    command = "{each("loads", "worst")} site.pack --capacity"
    expect run_command("{command} 100,2=60 --capacity 2=60")
      == refusal("--capacity has two figures for mast 2")
    expect run_command("{command} 100 --capacity 100")
      == refusal("--capacity has two figures for every mast")
    for mast in [0, 6, 65_537] {
      expect run_command("{command} {mast}=1")
        == refusal("there's no mast {mast}, since the masts go from 1 to 5")
    }

    malformed = [
      "", ",", "5,", ",5", "1=2,,5", "=", "1=", "=5", "1=2=3", "-1", "+1", "1=-1", "1.5", "1e3",
      "a=1", "1 = 2", "1000000001", "1=1000000001", "99999999999999999999",
    ]

    for list in malformed {
      refused = run_command("{command}='{list}'")
      expect refused is CommandResult { exit_code: 2, stdout: "", .. }
      expect refused.stderr.contains("--capacity has to be figures from 0 to 1000000000")
    }
  })
}

test "a comma in a mast's capacity doesn't give the rest of it to every other mast" with scenarios {
  with_five_masts(() => {
    command = "{each("loads", "worst")} site.pack --capacity"
    for list in ["4=3,500", "1=3,500,2=4000", "2=60,130"] {
      expect is_comma_refusal(run_command("{command} {list}"))
    }

    for list in ["500,4=3", "'4=3, 500'", "4=3000,500", "4=3,50", "4=3 --capacity 500"] {
      expect run_command("{command} {list}").exit_code == 0
    }
  })
}

type LargeCapacity = Int where 1000 <= it <= 1_000_000_000

test "no mast's capacity is misread for being written with commas" (figure: LargeCapacity)
    with scenarios {
  list = "{each("", "1=20,", "1=20, ")}4={figure.with_commas()}{each("", ",5=20")}"
  with_five_masts(() => {
    expect is_comma_refusal(run_command("{each("loads", "worst")} site.pack --capacity '{list}'"))
  })
}

test "any list that can't be a figure with commas means what its items do apart" with scenarios {
  with_five_masts(() => {
    for own in ["3", "30", "300", "003", "3000", "0003"] {
      for other in ["5", "50", "500", "050", "5000", "0500", "1=5", "1=500"] {
        apart = run_command("loads site.pack --capacity 4={own} --capacity {other}")
        expect apart.exit_code == 0
        for list in ["4={own}, {other}", "4={own} ,{other}", "{other},4={own}"] {
          expect run_command("loads site.pack --capacity '{list}'") == apart
        }

        for list in ["4={own},{other}", " 4={own},{other} "] {
          together = run_command("loads site.pack --capacity '{list}'")
          is_one_figure = own.size <= 3 and (other == "500" or other == "050")
          expect if is_one_figure { is_comma_refusal(together) } else { together == apart }
        }
      }
    }
  })
}
