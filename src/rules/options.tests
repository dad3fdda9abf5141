// A wrong command line exits with 2, and saves nothing.
import server/scenarios { read_file, run_command }
import ../main { expect_old_file, failure, with_tool }

test "a missing file or a wrong option exits with 2" with scenarios {
  with_tool(() => {
    expect run_command("compress x -o out") == failure(2, "\"x\": no such file or folder")
    expect run_command("compress in -o out --depth 65").exit_code == 2
    expect run_command("simulate -o out {each("--cells", "--seconds")} 0").exit_code == 2
    expect read_file("out") is none
  })
}

test "bin exits with 2 for a missing or wrong length, or a wrong width" with scenarios {
  with_tool(() => {
    options = each(
      "",
      "--seconds 0",
      "--seconds 3.0000001",
      "--seconds 3 --width 0.009",
      "--seconds 3 --width 4ms",
    )
    expect run_command("bin times -o old {options}").exit_code == 2
    expect_old_file()
  })
}

test "--csv needs a file" with scenarios {
  with_tool(() => {
    ended = run_command("compress in -o old --csv")
    expect ended.exit_code == 2 and ended.stdout == "" and ended.stderr.contains("--csv")
    expect_old_file()
  })
}
