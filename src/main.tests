// These tests run the real main on a simulated machine.
import server/scenarios { CommandResult, read_file_bytes, run_command }

fn with_tool(scene: fn()) { scenarios.run(main, autostart: false, scene) }

test "sample saves a frame from the invented camera" with scenarios {
  with_tool(() => {
    expect run_command("sample --to card --width 30 --height 20 --seed 7") == CommandResult {}
    expect read_file_bytes("card/sample-7.pgm") == camera.shoot(30, 20, 7)
  })
}

test "a wrong command line exits with 2" with scenarios {
  with_tool(() => {
    for arguments in ["", "sample", "sample --to card --width 0"] {
      expect run_command(arguments).exit_code == 2
    }
  })
}
