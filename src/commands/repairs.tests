// What pack does about a damaged backup, with and without --repair.
import server/scenarios { CommandResult, read_file_bytes, run_command, write_file }
import ../camera
import ../in_memory
import ./helpers {
  CardFile, DamageKind, StartingPoint, expect_run, files_in, fill_card, first_frame, paths_in,
  with_tool,
}
import ./machine

// Writes card/a, and returns the backup that it should get.
fn write_original(is_frame: Bool) -> List<u8> {
  file = if is_frame { camera.shoot(1024, 18, 1) } else { copy "hello".bytes }
  write_file("card/a", file)
  if is_frame { in_memory.pack(file) } else { in_memory.store(file) }
}

// How many of first_frame's bytes a file begins with.
type FrameStart = Int where 0 <= it <= 19

test "pack refuses a file as damaged wherever verify calls it that" with scenarios {
  (kind, is_frame) = (each(DamageKind.all), each(true, false))
  with_tool(() => {
    damaged = kind.inflict(write_original(is_frame))
    files = files_in("safe")
    advice = "pack it again with --repair to make a new one"
    stderr = "rawpack: card/a: its backup a.rpk is damaged: {advice}\n"
    expect run_command("pack card --to safe") == CommandResult { exit_code: 1, stderr }
    expect run_command("verify card --in safe").stdout.starts_with("card/a: damaged\n")
    expect files_in("safe") == files
    if damaged is some(bytes) { expect read_file_bytes("safe/card/a.rpk") == bytes }
  })
}

test "a damaged backup is made afresh, and what had its name is kept out of the way"
    with scenarios {
  (kind, is_frame) = (each(DamageKind.all), each(true, false))
  with_tool(() => {
    sound = write_original(is_frame)
    damaged = kind.inflict(sound)
    [line] = run_command("pack card --to fresh").stdout.lines() else panic("there's one file")
    expect_run("pack card --to safe --repair", ["{line}, repaired"], 0)
    expect read_file_bytes("safe/card/a.rpk") == sound
    expect read_file_bytes("safe/card/sound") == sound
    if damaged is some(bytes) { expect read_file_bytes("safe/card/a.rpk.damaged") == bytes }
    if kind is :folder {
      expect read_file_bytes("safe/card/a.rpk.damaged/note") == "hello".bytes
    }

    expect_run("pack card --to safe --repair", [line], 0)
    checked = [line.replace("card/a", "safe/card/a.rpk")]
    expect_run("check safe", checked, 0)
    expect_run("unpack safe/card --to back", checked, 0)
    expect read_file_bytes("back/card/a") == read_file_bytes("card/a")
  })
}

test "a backup that's damaged again is kept beside the earlier ones, however long its name is"
    with scenarios {
  name = each("a", "é".repeat(125))
  with_tool(() => {
    write_file("card/{name}", "hello")
    remains: List<Text> = ["first", "second", "third"]
    for text in remains {
      write_file("safe/card/{name}.rpk", text)
      expect_run("pack card --to safe --repair", ["card/{name}: 5 bytes stored, repaired"], 0)
    }

    kept = files_in("safe").filter(path => path.ends_with(".damaged"))
    expect kept.map(path => scenarios.read_file(path) else "").sorted() == remains
    expect files_in("safe").size == 4
  })
}

test "a repair never moves what's being packed, or other backups" with scenarios {
  (paths, to, reason) = each(
    ("a a.rpk", ".", "being packed"),
    ("a.rpk a", ".", "being packed"),
    ("a", "safe", "other backups"),
    ("a shoot/a.rpk", "shoot", "being packed"),
    ("a shoot/a.rpk/card", "shoot", "being packed"),
    ("a shoot/a.rpk/card/b", "shoot", "being packed"),
  )

  option = each("", " --repair")
  with_tool(() => {
    photos = ["a", "a.rpk", "shoot/a.rpk/card/b"]
    for path in photos { write_file(path, first_frame) }
    write_file("safe/a.rpk/deep/b.rpk", in_memory.store("hello"))
    result = run_command("pack {paths} --to {to}{option}")
    expect result.exit_code == 1 and not paths_in(result.stdout).has("a")
    expect result.stderr.starts_with(
      "rawpack: a: its backup a.rpk is damaged: it can't be repaired"
    )
    expect result.stderr.contains(reason) and not result.stderr.contains("--repair")
    for path in photos { expect read_file_bytes(path) == first_frame }
    expect files_in("safe") == ["safe/a.rpk/deep/b.rpk"]
  })
}

test "a backup that can't be read or made is left in its place, and the rest go ahead"
    with scenarios {
  (path, mode) = each(("safe/two/a.pgm.rpk", 0), ("safe/two", 0o555))
  with_tool(() => {
    expect run_command("pack two --to safe").exit_code == 0
    write_file("safe/two/a.pgm.rpk", "RPK")
    machine.chmod(path, mode)
    result = run_command("pack two --to safe --repair")
    expect result.exit_code == 1 and paths_in(result.stdout) == ["two/b.pgm"]
    expect result.stderr == "rawpack: two/a.pgm: safe/two/a.pgm.rpk: access is denied\n"
    expect files_in("safe") == ["safe/two/a.pgm.rpk", "safe/two/b.pgm.rpk"]
  })
}

test "of two files that need a damaged backup's name, the first gets it" with scenarios {
  with_tool(() => {
    write_file("one/a.pgm", "P5 4 2 255\nABCDEFGH")
    write_file("two/a.pgm", "P5 4 4 255\naceeaceebdffbdff")
    write_file("three/a.pgm", "P5 4 2 255\nABCDEFGH")
    write_file("backup/a.pgm.rpk", "")
    sizes = "19 bytes raw, 73 packed (384.2%)"
    expect_run(
      "pack one/a.pgm two/a.pgm three/a.pgm --to backup --repair",
      ["one/a.pgm: {sizes}, repaired", "three/a.pgm: {sizes}"],
      1,
      "different",
    )

    verify = "verify one/a.pgm three/a.pgm --in backup"
    expect_run(verify, ["2 of 2 files are backed up: safe to erase"], 0)
    expect_run("verify one/a.pgm --in backup --repair", [], 2, "--repair")
  })
}

test "a card's damaged backups are repaired, but not one that differs" with scenarios {
  with_tool(() => {
    write_file("card/DCIM/a.pgm", "P5 4 2 255\nABCDEFGH")
    write_file("card/DCIM/a.xmp", "<rating>5</rating>\n")
    write_file("card/DCIM/b.pgm", "P5 4 4 255\naceeaceebdffbdff")
    write_file("card/notes.txt", "Church, first camera\n")
    write_file("backup/card/DCIM/a.pgm.rpk", "")
    write_file("backup/card/DCIM/a.xmp.rpk", "x".repeat(35))
    a = "card/DCIM/a.pgm: 19 bytes raw, 73 packed (384.2%), repaired"
    b = "card/DCIM/b.pgm: 27 bytes raw, 84 packed (311.1%)"
    c = "card/DCIM/c.pgm: 31 bytes raw, 94 packed (303.2%)"
    notes = "card/notes.txt: 21 bytes stored"
    expect_run("pack card --to backup", [b, notes], 1, "--repair")

    write_file("card/DCIM/c.pgm", "P5\n# second camera\n2 2\n255\nzyxw")
    expect_run(
      "pack card --to backup --repair",
      [a, "card/DCIM/a.xmp: 19 bytes stored, repaired", b, c, notes],
      0,
    )

    expect_run(
      "unpack backup/card --to restored",
      [
        "backup/card/DCIM/a.pgm.rpk: 19 bytes raw, 73 packed (384.2%)",
        "backup/card/DCIM/a.xmp.rpk: 19 bytes stored",
        "backup/card/DCIM/b.pgm.rpk: 27 bytes raw, 84 packed (311.1%)",
        "backup/card/DCIM/c.pgm.rpk: 31 bytes raw, 94 packed (303.2%)",
        "backup/card/notes.txt.rpk: 21 bytes stored",
      ],
      0,
    )

    write_file("card/DCIM/a.xmp", "<rating>4</rating>\n")
    write_file("backup/card/DCIM/a.pgm.rpk", "x")
    expect_run("pack --repair card --to backup", [a, b, c, notes], 1, "different")
    expect_run(
      "verify card restored/card --in backup",
      ["card/DCIM/a.xmp: differs", "9 of 10 files are backed up: do not erase"],
      1,
    )
  })
}

test "whichever of a card's backups are damaged, just those are repaired, and none is lost" (
  files: [CardFile; 10],
  flips: [u8?; 10],
) with scenarios {
  with_tool(() => {
    card = fill_card(files)
    first = run_command("pack card --to safe")
    var expected = Map.of(files_in("safe"), path => (path, read_file_bytes(path))), stdout = ""
    for n, line in first.stdout.lines() {
      stdout.add(if flips[n] is none { "{line}\n" } else { "{line}, repaired\n" })
      position = flips[n] else continue
      backup = "safe/{line.cut(':').0}.rpk"
      var bytes = read_file_bytes(backup) else panic("it was saved")
      bytes[position % bytes.size] ^= 1
      write_file(backup, bytes)
      expected["{backup}.damaged"] = bytes
    }

    expect run_command("pack card --to safe --repair") == CommandResult { ..first, stdout }
    expect Map.of(files_in("safe"), path => (path, read_file_bytes(path))) == expected
    expect run_command("check safe").exit_code == 0
    expect run_command("unpack safe/card --to back").exit_code == 0
    for path in paths_in(stdout) {
      expect read_file_bytes("back/{path}") == read_file_bytes(path)
    }

    for path, bytes in card { expect read_file_bytes("card/{path}") == bytes }
  })
}

test "named sidecars are repaired, made and counted as done, but not one that differs"
    with scenarios {
  with_tool(() => {
    write_file("card/a.xmp", "<rating>5</rating>\n")
    write_file("backup/a.xmp.rpk", "x")
    expect_run("pack card/a.xmp --to backup --repair", ["card/a.xmp: 19 bytes stored, repaired"], 0)
    expect_run("pack card/a.xmp --to backup --repair", ["card/a.xmp: 19 bytes stored"], 0)

    write_file("card/a.pgm", "P5 4 2 255\nABCDEFGH")
    frame = "card/a.pgm: 19 bytes raw, 73 packed (384.2%)"
    expect_run("pack card/a.xmp card/a.pgm --to backup", [frame], 1, "PGM")

    write_file("card/b.xmp", "<label>red</label>\n\n")
    write_file("backup/b.xmp.rpk.damaged", "x")
    write_file("card/cut.pgm", "P5 4 4 255\nabc")
    label = "card/b.xmp: 20 bytes stored"
    expect_run(
      "pack card/b.xmp card/cut.pgm card/a.pgm --to backup --repair",
      [label, "card/cut.pgm: 14 bytes stored", frame],
      0,
    )

    write_file("card/a.xmp", "<rating>4</rating>\n")
    expect_run("pack card/a.xmp card/b.xmp --to backup --repair", [label], 1, "different")
    expect_run(
      "verify card/. --in backup",
      ["card/./a.xmp: differs", "3 of 4 files are backed up: do not erase"],
      1,
    )

    expect_run(
      "check backup",
      [
        "backup/a.pgm.rpk: 19 bytes raw, 73 packed (384.2%)",
        "backup/a.xmp.rpk: 19 bytes stored",
        "backup/b.xmp.rpk: 20 bytes stored",
        "backup/cut.pgm.rpk: 14 bytes stored",
      ],
      0,
    )
  })
}

test "with --repair, a named file fares just as it does in a folder" (
  start: FrameStart,
  rest: List<u8>,
  backup: StartingPoint,
  has_changed: Bool,
) with scenarios {
  with_tool(() => {
    original = first_frame[..start] + rest
    write_file("card/a", if has_changed { original + [0] } else { original })
    for to in ["whole", "named"] {
      if backup is :sound { write_file("{to}/card/a.rpk", in_memory.store(original)) }
      if backup is :damaged { write_file("{to}/card/a.rpk", "x") }
    }

    expect run_command("pack card/a --to named/card --repair")
      == run_command("pack card --to whole --repair")
    expect files_in("named").map(path => read_file_bytes(path))
      == files_in("whole").map(path => read_file_bytes(path))
  })
}

test "a repair keeps an older damaged backup, and leaves a folder of backups alone" with scenarios {
  with_tool(() => {
    write_file("card/a.xmp", "<rating>5</rating>\n")
    write_file("card/b.xmp", "<rating>4</rating>\n")
    write_file("backup/card/a.xmp.rpk", "x")
    write_file("backup/card/a.xmp.rpk.damaged", "older")
    write_file("backup/card/b.xmp.rpk/c.rpk", concat(["RPK", [u8(0); 13]]))
    expect_run(
      "pack card --to backup --repair",
      ["card/a.xmp: 19 bytes stored, repaired"],
      1,
      "other backups",
    )

    expect_run(
      "pack backup/card --to copy",
      [
        "backup/card/a.xmp.rpk: 35 bytes stored",
        "backup/card/a.xmp.rpk.2.damaged: 1 bytes stored",
        "backup/card/a.xmp.rpk.damaged: 5 bytes stored",
        "backup/card/b.xmp.rpk/c.rpk: 16 bytes stored",
      ],
      0,
    )
  })
}
