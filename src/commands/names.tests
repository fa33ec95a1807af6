// The names that results get, and what happens if one is taken.
import server/scenarios { read_file_bytes, run_command, write_file }
import ../camera
import ../in_version1
import ../in_memory
import ./helpers { expect_run, files_in, first_frame, second_frame, with_tool }

test "a backup that has been renamed still gets a name" with scenarios {
  with_tool(() => {
    for name in ["renamed", ".rpk", "..rpk"] {
      write_file(name, in_memory.pack(first_frame))
      expect run_command("unpack {name} --to back").exit_code == 0
      expect read_file_bytes("back/{name}.pgm") == first_frame
    }
  })
}

test "a restored frame isn't mistaken for another's hidden file, and removed" with scenarios {
  with_tool(() => {
    lookalike = ".a.pgm.rpk.f865067c1022d643.saving~.rpk"
    write_file(lookalike, in_memory.pack(second_frame))
    expect run_command("unpack {lookalike} --to safe").exit_code == 0
    expect run_command("pack one/a.pgm --to safe").exit_code == 0
    expect files_in("safe").map(path => read_file_bytes(path)).has(some(copy second_frame))
  })
}

test "a different file of the same name is left alone, and the same one counts as done"
    with scenarios {
  with_tool(() => {
    result = run_command("pack one/a.pgm two/a.pgm --to safe")
    expect result.exit_code == 1
    expect result.stderr
      == "rawpack: two/a.pgm: the folder already has a different a.pgm.rpk, which was left alone\n"
    expect read_file_bytes("safe/a.pgm.rpk") == in_memory.pack(first_frame)
    expect run_command("pack one/a.pgm --to safe").exit_code == 0

    expect run_command("unpack safe/a.pgm.rpk --to two").exit_code == 1
    expect read_file_bytes("two/a.pgm") == second_frame
  })
}

test "a backup that's already there counts as done, even on a full disk" with scenarios {
  with_tool(() => {
    first = run_command("pack one/a.pgm --to safe")
    scenarios.set_disk_fault(:full, optional: true)
    expect run_command("pack one/a.pgm --to safe") == first and first.exit_code == 0
  })
}

test "a backup in the format's other version counts as done, but only if it has the same frame"
    with scenarios {
  with_tool(() => {
    frame = camera.shoot(1024, 18, 1)
    older = in_version1.pack(frame)
    expect older != in_memory.pack(frame)
    write_file("safe/wide.rpk", older)
    write_file("wide", frame)
    result = run_command("pack wide --to safe")
    expect result.exit_code == 0 and result.stdout.contains(" {older.size} packed")

    write_file("wide", each(camera.shoot(1024, 18, 2), frame + [0]))
    expect run_command("pack wide --to safe").exit_code == 1
    expect read_file_bytes("safe/wide.rpk") == older
  })
}

test "of a file and a folder that need one name, the first gets it" with scenarios {
  with_tool(() => {
    write_file("card/a", camera.shoot(60, 40, 1))
    write_file("card/a.rpk/b", first_frame)
    for n in 0..20 { write_file("card/f{n}", first_frame) }
    result = run_command("pack card --to safe")
    expect result.exit_code == 1 and result.stdout.lines().size == 21
    expect result.stderr.starts_with("rawpack: card/a.rpk/b: ")
  })
}

test "a renamed backup is restored as a .pgm, even if it holds no frame" with scenarios {
  with_tool(() => {
    empty = concat(["RPK", [u8(0); 13]])
    write_file("cut.rpk", empty[..15])
    write_file("renamed", empty)
    write_file("note.rpk", empty)
    expect_run(
      "unpack cut.rpk renamed note.rpk --to out",
      ["renamed: 0 bytes stored", "note.rpk: 0 bytes stored"],
      1,
      "damaged",
    )

    expect_run(
      "pack out --to again",
      ["out/note: 0 bytes stored", "out/renamed.pgm: 0 bytes stored"],
      0,
    )
  })
}
