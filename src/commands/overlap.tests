// Keeps backups off the cards that they're of.
import server/scenarios { CommandResult, read_file_bytes, run_command, write_file }
import ../in_memory
import ./helpers { expect_run, first_frame, with_tool }
import ./machine

test "a card can't be its own backup" with scenarios {
  with_tool(() => {
    write_file("card/DCIM/a.pgm", "P5 4 2 255\nABCDEFGH")
    write_file("loose/c.pgm", "P5\n# second camera\n2 2\n255\nzyxw")
    expect_run(
      "pack card loose/c.pgm --to .",
      ["loose/c.pgm: 31 bytes raw, 94 packed (303.2%)"],
      1,
      "inside",
    )

    expect_run(
      "verify card loose/c.pgm --in .",
      ["1 of 1 files are backed up: do not erase"],
      1,
      "inside",
    )
  })
}

test "a folder whose backups would lie inside it is refused whole, however that's spelled"
    with scenarios {
  (given, to) = each(
    ("one", "one"),
    ("one", "."),
    ("one/", "one/new/deeper"),
    ("one/sub/..", "one/sub"),
    (".", "safe"),
    ("one/.", "."),
    ("one", "/here/two/../one/safe"),
    ("one", "gone/../one"),
    ("one", "link/safe"),
    ("link", "one/sub/safe"),
    ("one", "linked"),
    ("one", "deeply_linked"),
    ("ONE", "one/sub"),
    ("one", "ONE/safe"),
  )

  with_tool(() => {
    scenarios.main_host().edit_disk(disk => { disk.ignores_case = true })
    for path in ["one/sub/b", "one/one/c", "linked/note", "deeply_linked/one/note"] {
      write_file(path, first_frame)
    }

    machine.make_link("one/sub", "link")
    machine.make_link("../one", "linked/one")
    machine.make_link("../../one/one", "deeply_linked/one/sub")
    changes = machine.changes()
    result = run_command("pack {given} --to {to}")
    expect result.exit_code == 1 and result.stdout == "" and result.stderr.contains("inside")
    expect run_command("verify {given} --in {to}")
      == CommandResult { ..result, stdout: "0 of 0 files are backed up: do not erase\n" }
    expect machine.changes() == changes
  })
}

test "no other path's backups are saved on a card that's being packed" with scenarios {
  with_tool(() => {
    changes = machine.changes()
    expect run_command("pack two two/b.pgm one --to one/safe").stderr.lines() == [
      "rawpack: two: it would be backed up inside one",
      "rawpack: two/b.pgm: it would be backed up inside one",
      "rawpack: one: its backups would lie inside it",
    ]

    expect machine.changes() == changes
  })
}

test "backups may lie beside their folder, or above it" with scenarios {
  (given, to, saved) = each(
    ("one", "one2", "one2/one/a.pgm.rpk"),
    ("one/.", ".", "a.pgm.rpk"),
    ("one", "one/..//two", "two/one/a.pgm.rpk"),
  )

  with_tool(() => {
    expect run_command("pack {given} --to {to}").exit_code == 0
    expect read_file_bytes(saved) == in_memory.pack(first_frame)
  })
}
