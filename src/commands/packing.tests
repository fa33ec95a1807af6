// Packs, checks and unpacks files, and refuses those that it can't take.
import server/scenarios { CommandResult, read_file_bytes, run_command, write_file }
import ../camera
import ../in_memory
import ./helpers {
  StartingPoint, expect_run, files_in, first_frame, second_frame, with_tool, with_wrong_pixels,
}
import ./machine

test "frames are packed, checked and restored under their own names" with scenarios {
  with_tool(() => {
    size = in_memory.pack(first_frame).size
    sizes = "19 bytes raw, {size} packed ({(F64(size) / 0.19).to_fixed(1)}%)\n"
    expect run_command("pack one/a.pgm --to safe") == CommandResult { stdout: "one/a.pgm: {sizes}" }
    expect run_command("check safe/a.pgm.rpk")
      == CommandResult { stdout: "safe/a.pgm.rpk: {sizes}" }
    expect run_command("pack two/b.pgm --to safe").exit_code == 0
    expect run_command("unpack safe/a.pgm.rpk safe/b.pgm.rpk --to back/up").exit_code == 0
    expect read_file_bytes("back/up/a.pgm") == first_frame
    expect read_file_bytes("back/up/b.pgm") == second_frame
  })
}

test "a stored file is checked and restored, unless it's damaged" with scenarios {
  with_tool(() => {
    var stored = in_memory.store("hello")
    write_file("note.rpk", stored)
    done = CommandResult { stdout: "note.rpk: 5 bytes stored\n" }
    expect run_command("check note.rpk") == done
    expect run_command("unpack note.rpk --to back") == done
    expect run_command("unpack note.rpk --to back") == done
    expect read_file_bytes("back/note") == "hello".bytes

    stored[12] = 'j'
    write_file("bad.rpk", stored)
    stderr = "rawpack: bad.rpk: it's damaged or cut short: its checksum is wrong\n"
    expect run_command("check bad.rpk") == CommandResult { exit_code: 1, stderr }
    expect run_command("unpack bad.rpk --to back") == CommandResult { exit_code: 1, stderr }
    expect files_in("back") == ["back/note"]
  })
}

test "a bad file is reported, and the others are still packed" with scenarios {
  with_tool(() => {
    write_file("note", "hello")
    result = run_command("pack gone note two/b.pgm --to safe")
    expect result.exit_code == 1 and result.stdout.lines().size == 1
    expect result.stderr.lines()
      == ["rawpack: gone: no such file or folder", "rawpack: note: it isn't a binary PGM (P5) file"]
    expect read_file_bytes("safe/b.pgm.rpk") == in_memory.pack(second_frame)
  })
}

test "many files are worked on at once, and still reported in order" with scenarios {
  with_tool(() => {
    var names = List<Text>(), stdout = ""
    for n in 0..20 {
      // They take different times, and every fifth is missing.
      frame = camera.shoot(2 + n % 3 * 20, 4, n)
      names.push("f{n}")
      if n % 5 == 4 { continue }
      write_file("f{n}", frame)
      size = in_memory.pack(frame).size
      percent = (100.0 * F64(size) / F64(frame.size)).to_fixed(1)
      stdout.add("f{n}: {frame.size} bytes raw, {size} packed ({percent}%)\n")
    }

    stderr = [4, 9, 14, 19].map(n => "rawpack: f{n}: no such file or folder\n").join("")
    expect run_command("pack {names.join(" ")} --to safe")
      == CommandResult { exit_code: 1, stdout, stderr }
    for name in names {
      expect read_file_bytes("safe/{name}.rpk").map(bytes => in_memory.unpack(bytes))
        == read_file_bytes("./{name}")
    }
  })
}

test "a file in a folder that isn't a frame is stored, but not one that's named" with scenarios {
  contents = each("", "hello", "P5 4 4 255\nabc", "P5 0 0 0\n", "RPK", "v".repeat(5000))
  with_tool(() => {
    write_file("card/a", contents)
    stored = CommandResult { stdout: "card/a: {contents.size} bytes stored\n" }
    expect run_command("pack card --to safe") == stored
    expect run_command("pack card --to safe") == stored
    expect run_command("pack card/a --to safe/card").exit_code == 1

    write_file("card/a", "{contents}!")
    expect run_command("pack card --to safe").stderr.contains("a different a.rpk")
    expect run_command("unpack safe/card --to back").exit_code == 0
    expect read_file_bytes("back/card/a") == contents.bytes
  })
}

test "a file that stays empty is stored" with scenarios {
  with_tool(() => {
    write_file("card/a.pgm", "P5 4 2 255\nABCDEFGH")
    write_file("card/empty.pgm", "")
    lines: List<Text> = [
      "card/a.pgm: 19 bytes raw, 73 packed (384.2%)",
      "card/empty.pgm: 0 bytes stored",
    ]
    expect_run("pack card --to backup", lines, 0)
  })
}

test "a named file that isn't a frame is stored only with --repair" with scenarios {
  with_tool(() => {
    write_file("note", "hello")
    stderr = "rawpack: note: it isn't a binary PGM (P5) file\n"
    refused = CommandResult { exit_code: 1, stderr }
    changes = machine.changes()
    for to in ["safe", "gone/too", "../gone/too", "one/a.pgm"] {
      expect run_command("pack note --to {to}") == refused
    }

    expect machine.changes() == changes

    write_file("safe/note.rpk", "RPK")
    expect_run("pack note --to safe", [], 1, "damaged: pack it again with --repair")
    expect_run("pack note --to safe --repair", ["note: 5 bytes stored, repaired"], 0)
    expect read_file_bytes("safe/note.rpk") == in_memory.store("hello")

    write_file("note", each("hello", "jello"))
    expect run_command("pack note --to safe") == refused
  })
}

test "a device that isn't a frame is always refused, and its backup is left alone" with scenarios {
  (backup, option) = (each(StartingPoint.all), each("", " --repair"))
  with_tool(() => {
    if backup is :sound { write_file("safe/null.rpk", in_memory.store("")) }
    if backup is :damaged { write_file("safe/null.rpk", "x") }
    changes = machine.changes()
    expect_run("pack /dev/null --to safe{option}", [], 1, "it isn't a binary PGM (P5) file")
    expect machine.changes() == changes
  })
}

test "a damaged backup is reported, and nothing is saved" with scenarios {
  with_tool(() => {
    write_file("a.pgm.rpk", in_memory.pack(first_frame)[..40])
    stderr = "rawpack: a.pgm.rpk: it's damaged or cut short: its checksum is wrong\n"
    expect run_command("check a.pgm.rpk") == CommandResult { exit_code: 1, stderr }
    expect run_command("unpack a.pgm.rpk --to back") == CommandResult { exit_code: 1, stderr }
    expect read_file_bytes("back/a.pgm") is none
  })
}

test "a frame whose pixels turn out to be wrong is never given a name" with scenarios {
  with_tool(() => {
    write_file("wide.rpk", with_wrong_pixels(camera.shoot(1024, 18, 1)))
    stderr = "rawpack: wide.rpk: it's damaged: its pixels don't match the original's checksum\n"
    expect run_command("check wide.rpk") == CommandResult { exit_code: 1, stderr }
    expect run_command("unpack wide.rpk --to back") == CommandResult { exit_code: 1, stderr }
    expect read_file_bytes("back/wide") is none
  })
}
