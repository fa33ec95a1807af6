// The command line, and sample. The other commands' tests are in commands/, by subject.
import server/scenarios { CommandResult, read_file_bytes, run_command }
import ./commands/helpers { expect_run, with_tool }

test "sample saves a frame from the invented camera" with scenarios {
  with_tool(() => {
    expect run_command("sample --to card --width 30 --height 20 --seed 7") == CommandResult {}
    expect run_command("sample --to card --width 30 --height 20 --seed 7") == CommandResult {}
    expect run_command("sample --to card --width 20 --height 30 --seed 7").exit_code == 1
    expect read_file_bytes("card/sample-7.pgm") == camera.shoot(30, 20, 7)
  })
}

test "a wrong command line exits with 2" with scenarios {
  with_tool(() => {
    for arguments in ["", "check", "pack one/a.pgm", "verify one", "sample --to card --width 0"] {
      expect run_command(arguments).exit_code == 2
    }
  })
}

test "only pack takes --repair" with scenarios {
  command = each("unpack one --to safe", "check one", "verify one --in safe", "sample --to safe")
  with_tool(() => expect_run("{command} --repair", [], 2, "--repair"))
}
