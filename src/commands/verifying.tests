// What verify finds, and when it calls a card safe to erase.
import unix
import server/scenarios { CommandResult, run_command, write_file }
import ../camera
import ../in_version1
import ../in_memory
import ./helpers { expect_run, first_frame, with_tool, with_wrong_pixels }
import ./machine

table Mishap    | paths: Str       | count: Str {
  nothing       | "two"            | "2 of 2"
  link          | "two"            | "2 of 2"
  locked_file   | "two"            | "1 of 2"
  locked_backup | "two"            | "1 of 2"
  locked_folder | "two"            | "2 of 2"
  absent_card   | "two gone"       | "2 of 2"
  empty_card    | "two empty"      | "2 of 2"
  backups_too   | "two safe/two/." | "4 of 4"
}

test "verify tells a damaged backup from one that's sound and differs" with scenarios {
  with_tool(() => {
    frame = camera.shoot(1024, 18, 1)
    forged = with_wrong_pixels(frame)
    var flipped = in_memory.store("hello")
    flipped[12] = 'j'
    cases: List<(List<u8>, List<u8>)> = [
      (frame, in_version1.pack(frame)),
      (frame, forged),
      (copy first_frame, forged),
      (copy "hello".bytes, flipped),
      (copy "jello".bytes, flipped),
      ([], []),
      (frame + [0], in_memory.pack(frame)),
      (copy "hello".bytes, in_memory.store("hellO")),
      ([], in_memory.pack(frame)),
    ]

    for n, (file, backup) in cases {
      write_file("card/{n}", file)
      write_file("safe/card/{n}.rpk", backup)
    }

    stdout = [1, 2, 3, 4, 5, 6, 7, 8]
      .map(n => "card/{n}: {if n <= 5 { "damaged" } else { "differs" }}\n")
      .join("")
    expect run_command("verify card --in safe") == CommandResult {
      exit_code: 1,
      stdout: "{stdout}1 of 9 files are backed up: do not erase\n",
    }
  })
}

test "every backup is missing if their folder is, and verify doesn't make it" with scenarios {
  folder = each("gone", "gone/too", "../gone/too", "one/a.pgm", "one/a.pgm/below")
  with_tool(() => {
    changes = machine.changes()
    stdout = "two/a.pgm: missing\ntwo/b.pgm: missing\n0 of 2 files are backed up: do not erase\n"
    expect run_command("verify two --in {folder}") == CommandResult { exit_code: 1, stdout }
    expect machine.changes() == changes
  })
}

test "a link, a pipe or a folder isn't a backup" with scenarios {
  with_tool(() => {
    for name in ["a", "b", "c"] { write_file("card/{name}", "") }
    write_file("safe/card/c.rpk/real.rpk", in_memory.store(""))
    machine.make_link("c.rpk/real.rpk", "safe/card/a.rpk")
    machine.make_pipe("safe/card/b.rpk")
    expect run_command("verify card --in safe").stdout.lines() == [
      "card/a: damaged",
      "card/b: damaged",
      "card/c: damaged",
      "0 of 3 files are backed up: do not erase",
    ]
  })
}

test "any failure means that a card isn't safe to erase, though its other files match"
    with scenarios {
  mishap = each(Mishap.all)
  with_tool(() => {
    scenarios.main_host().edit_disk(disk => {
      for folder in ["empty", "two/sub"] { disk.folders[folder] = true }
    })

    expect run_command("pack two --to safe").exit_code == 0
    match mishap {
      :link => machine.make_link("a.pgm", "two/link")
      :locked_file => machine.chmod("two/a.pgm", 0)
      :locked_backup => machine.chmod("safe/two/a.pgm.rpk", 0)
      :locked_folder => machine.chmod("two/sub", 0)
      :backups_too => expect run_command("pack safe/two/. --to safe").exit_code == 0
      :nothing | :absent_card | :empty_card => {}
    }

    changes = machine.changes()
    result = run_command("verify {mishap.paths} --in safe")
    (code, verdict) = if mishap is :nothing { (0, "safe to erase") } else { (1, "do not erase") }
    expect result.stdout == "{mishap.count} files are backed up: {verdict}\n"
    expect result.exit_code == code and result.stderr.lines().size == code
    expect machine.changes() == changes
  })
}

test "a verify that's stopped by a signal gives no verdict" with scenarios {
  (signal, code) = each((unix.SignalKind.int, 130), (:term, 143), (:hup, 129))
  stalled = each("two", "two/b.pgm", "safe/two/b.pgm.rpk")
  with_tool(() => {
    expect run_command("pack two --to safe").exit_code == 0
    scenarios.set_disk_fault(:stalled(stalled))
    process = scenarios.start_command("verify two --in safe")
    scenarios.wait(50ms)
    process.signal(signal)
    scenarios.wait(50ms)
    scenarios.set_disk_fault(:ok)
    expect process.wait_for_exit(4s) == code and process.stdout() == "" and process.stderr() == ""
  })
}

test "a card that was never packed isn't safe to erase" with scenarios {
  with_tool(() => {
    expect_run("sample --to card --width 4 --height 2 --seed 7", [], 0)
    expect_run(
      "verify card --in backup",
      ["card/sample-7.pgm: missing", "0 of 1 files are backed up: do not erase"],
      1,
    )
  })
}
