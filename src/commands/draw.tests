import server/scenarios { CommandResult, run_command }
import ../model
import ../scenes { failed_option, pack_model, with_sample, with_tool }

test "the sample's ground without service, whole and shrunk" with scenarios {
  with_sample(() => {
    key = "# no service   . served"
    expect run_command("draw site") == CommandResult { stdout: "....\n#..#\n\n{key}\n" }
    expect run_command("draw site -f 1,3") == CommandResult { stdout: "#...\n##.#\n\n{key}\n" }
    expect run_command("draw site -f 1,2,3") == CommandResult { stdout: "####\n####\n\n{key}\n" }
    expect run_command("draw site -f 1,2 --columns 2").stdout
      == "++\n\n# no service   + partly served   . served   (each is 2 by 4 patches)\n"
    expect run_command("draw site --columns 0") is CommandResult { exit_code: 2, stdout: "", .. }
  })
}

test "the drawing is the model's, at any width" (seed: u64, failures: u16, width: u8)
    with scenarios {
  site = model.random_site(seed)
  failed = site.some_masts(failures).map(mast => Int(mast))
  columns = 1 + Int(width) % 50
  with_tool(() => {
    pack_model(site)
    printed = run_command("draw site {failed_option(failed)} --columns {columns}").stdout
    expect printed.cut_text("\n\n").0 == site.sketch(failed, columns).join("\n")
  })
}
