// These tests run the real main on a simulated machine.
import sim
import tasks
import server/scenarios {
  CommandResult, check_concurrent, read_file_bytes, run_command, write_file,
}
import ./in_memory
import ./commands/helpers {
  Backup, CardFile, Harm, at_each_moment, expect_run, files_in, fill_card, first_frame, paths_in,
  saved_files, with_tool,
}
import ./commands/machine

test "sample saves a frame from the invented camera" with scenarios {
  with_tool(() => {
    expect run_command("sample --to card --width 30 --height 20 --seed 7") == CommandResult {}
    expect run_command("sample --to card --width 30 --height 20 --seed 7") == CommandResult {}
    expect run_command("sample --to card --width 20 --height 30 --seed 7").exit_code == 1
    expect read_file_bytes("card/sample-7.pgm") == camera.shoot(30, 20, 7)
  })
}

test "a wrong command line exits with 2" with scenarios {
  with_tool(() => {
    for arguments in ["", "check", "pack one/a.pgm", "verify one", "sample --to card --width 0"] {
      expect run_command(arguments).exit_code == 2
    }
  })
}

// Writes card/a, and returns the backup that it should get.
fn write_original(is_frame: Bool) -> List<u8> {
  file = if is_frame { camera.shoot(1024, 18, 1) } else { copy "hello".bytes }
  write_file("card/a", file)
  if is_frame { in_memory.pack(file) } else { in_memory.store(file) }
}

test "pack refuses a file as damaged wherever verify calls it that" with scenarios {
  (harm, is_frame) = (each(Harm.all), each(true, false))
  with_tool(() => {
    damaged = harm.inflict(write_original(is_frame))
    files = files_in("safe")
    advice = "pack it again with --repair to make a new one"
    stderr = "rawpack: card/a: its backup a.rpk is damaged: {advice}\n"
    expect run_command("pack card --to safe") == CommandResult { exit_code: 1, stderr }
    expect run_command("verify card --in safe").stdout.starts_with("card/a: damaged\n")
    expect files_in("safe") == files
    if damaged is some(bytes) { expect read_file_bytes("safe/card/a.rpk") == bytes }
  })
}

test "a damaged backup is made afresh, and what had its name is kept out of the way"
    with scenarios {
  (harm, is_frame) = (each(Harm.all), each(true, false))
  with_tool(() => {
    sound = write_original(is_frame)
    damaged = harm.inflict(sound)
    [line] = run_command("pack card --to fresh").stdout.lines() else panic("there's one file")
    expect_run("pack card --to safe --repair", ["{line}, repaired"], 0)
    expect read_file_bytes("safe/card/a.rpk") == sound
    expect read_file_bytes("safe/card/sound") == sound
    if damaged is some(bytes) { expect read_file_bytes("safe/card/a.rpk.damaged") == bytes }
    if harm is :folder {
      expect read_file_bytes("safe/card/a.rpk.damaged/note") == "hello".bytes
    }

    expect_run("pack card --to safe --repair", [line], 0)
    checked = [line.replace("card/a", "safe/card/a.rpk")]
    expect_run("check safe", checked, 0)
    expect_run("unpack safe/card --to back", checked, 0)
    expect read_file_bytes("back/card/a") == read_file_bytes("card/a")
  })
}

test "a backup that's damaged again is kept too, however long its name is" with scenarios {
  name = each("a", "é".repeat(125))
  with_tool(() => {
    write_file("card/{name}", "hello")
    remains: List<Text> = ["first", "second", "third"]
    for text in remains {
      write_file("safe/card/{name}.rpk", text)
      expect_run("pack card --to safe --repair", ["card/{name}: 5 bytes stored, repaired"], 0)
    }

    kept = files_in("safe").filter(path => path.ends_with(".damaged"))
    expect kept.map(path => scenarios.read_file(path) else "").sorted() == remains
    expect files_in("safe").size == 4
  })
}

test "a repair never moves what's being packed, or other backups" with scenarios {
  (paths, to, reason) = each(
    ("a a.rpk", ".", "being packed"),
    ("a.rpk a", ".", "being packed"),
    ("a", "safe", "other backups"),
    ("a shoot/a.rpk", "shoot", "being packed"),
    ("a shoot/a.rpk/card", "shoot", "being packed"),
    ("a shoot/a.rpk/card/b", "shoot", "being packed"),
  )

  option = each("", " --repair")
  with_tool(() => {
    photos = ["a", "a.rpk", "shoot/a.rpk/card/b"]
    for path in photos { write_file(path, first_frame) }
    write_file("safe/a.rpk/deep/b.rpk", in_memory.store("hello"))
    result = run_command("pack {paths} --to {to}{option}")
    expect result.exit_code == 1 and not paths_in(result.stdout).has("a")
    expect result.stderr.starts_with(
      "rawpack: a: its backup a.rpk is damaged: it can't be repaired"
    )
    expect result.stderr.contains(reason) and not result.stderr.contains("--repair")
    for path in photos { expect read_file_bytes(path) == first_frame }
    expect files_in("safe") == ["safe/a.rpk/deep/b.rpk"]
  })
}

test "only pack takes --repair" with scenarios {
  command = each("unpack one --to safe", "check one", "verify one --in safe", "sample --to safe")
  with_tool(() => expect_run("{command} --repair", [], 2, "--repair"))
}

test "named sidecars are repaired, made and counted as done, but not one that differs"
    with scenarios {
  with_tool(() => {
    write_file("card/a.xmp", "<rating>5</rating>\n")
    write_file("backup/a.xmp.rpk", "x")
    expect_run("pack card/a.xmp --to backup --repair", ["card/a.xmp: 19 bytes stored, repaired"], 0)
    expect_run("pack card/a.xmp --to backup --repair", ["card/a.xmp: 19 bytes stored"], 0)

    write_file("card/a.pgm", "P5 4 2 255\nABCDEFGH")
    frame = "card/a.pgm: 19 bytes raw, 73 packed (384.2%)"
    expect_run("pack card/a.xmp card/a.pgm --to backup", [frame], 1, "PGM")

    write_file("card/b.xmp", "<label>red</label>\n\n")
    write_file("backup/b.xmp.rpk.damaged", "x")
    write_file("card/cut.pgm", "P5 4 4 255\nabc")
    label = "card/b.xmp: 20 bytes stored"
    expect_run(
      "pack card/b.xmp card/cut.pgm card/a.pgm --to backup --repair",
      [label, "card/cut.pgm: 14 bytes stored", frame],
      0,
    )

    write_file("card/a.xmp", "<rating>4</rating>\n")
    expect_run("pack card/a.xmp card/b.xmp --to backup --repair", [label], 1, "different")
    expect_run(
      "verify card/. --in backup",
      ["card/./a.xmp: differs", "3 of 4 files are backed up: do not erase"],
      1,
    )

    expect_run(
      "check backup",
      [
        "backup/a.pgm.rpk: 19 bytes raw, 73 packed (384.2%)",
        "backup/a.xmp.rpk: 19 bytes stored",
        "backup/b.xmp.rpk: 20 bytes stored",
        "backup/cut.pgm.rpk: 14 bytes stored",
      ],
      0,
    )
  })
}

test "a card's damaged backups are repaired, but not one that differs" with scenarios {
  with_tool(() => {
    write_file("card/DCIM/a.pgm", "P5 4 2 255\nABCDEFGH")
    write_file("card/DCIM/a.xmp", "<rating>5</rating>\n")
    write_file("card/DCIM/b.pgm", "P5 4 4 255\naceeaceebdffbdff")
    write_file("card/notes.txt", "Church, first camera\n")
    write_file("backup/card/DCIM/a.pgm.rpk", "")
    write_file("backup/card/DCIM/a.xmp.rpk", "x".repeat(35))
    a = "card/DCIM/a.pgm: 19 bytes raw, 73 packed (384.2%), repaired"
    b = "card/DCIM/b.pgm: 27 bytes raw, 84 packed (311.1%)"
    c = "card/DCIM/c.pgm: 31 bytes raw, 94 packed (303.2%)"
    notes = "card/notes.txt: 21 bytes stored"
    expect_run("pack card --to backup", [b, notes], 1, "--repair")

    write_file("card/DCIM/c.pgm", "P5\n# second camera\n2 2\n255\nzyxw")
    expect_run(
      "pack card --to backup --repair",
      [a, "card/DCIM/a.xmp: 19 bytes stored, repaired", b, c, notes],
      0,
    )

    expect_run(
      "unpack backup/card --to restored",
      [
        "backup/card/DCIM/a.pgm.rpk: 19 bytes raw, 73 packed (384.2%)",
        "backup/card/DCIM/a.xmp.rpk: 19 bytes stored",
        "backup/card/DCIM/b.pgm.rpk: 27 bytes raw, 84 packed (311.1%)",
        "backup/card/DCIM/c.pgm.rpk: 31 bytes raw, 94 packed (303.2%)",
        "backup/card/notes.txt.rpk: 21 bytes stored",
      ],
      0,
    )

    write_file("card/DCIM/a.xmp", "<rating>4</rating>\n")
    write_file("backup/card/DCIM/a.pgm.rpk", "x")
    expect_run("pack --repair card --to backup", [a, b, c, notes], 1, "different")
    expect_run(
      "verify card restored/card --in backup",
      ["card/DCIM/a.xmp: differs", "9 of 10 files are backed up: do not erase"],
      1,
    )
  })
}

test "of two files that need a damaged backup's name, the first gets it" with scenarios {
  with_tool(() => {
    write_file("one/a.pgm", "P5 4 2 255\nABCDEFGH")
    write_file("two/a.pgm", "P5 4 4 255\naceeaceebdffbdff")
    write_file("three/a.pgm", "P5 4 2 255\nABCDEFGH")
    write_file("backup/a.pgm.rpk", "")
    sizes = "19 bytes raw, 73 packed (384.2%)"
    expect_run(
      "pack one/a.pgm two/a.pgm three/a.pgm --to backup --repair",
      ["one/a.pgm: {sizes}, repaired", "three/a.pgm: {sizes}"],
      1,
      "different",
    )

    verify = "verify one/a.pgm three/a.pgm --in backup"
    expect_run(verify, ["2 of 2 files are backed up: safe to erase"], 0)
    expect_run("verify one/a.pgm --in backup --repair", [], 2, "--repair")
  })
}

test "whichever of a card's backups are damaged, just those are repaired, and none is lost" (
  files: [CardFile; 10],
  flips: [u8?; 10],
) with scenarios {
  with_tool(() => {
    card = fill_card(files)
    first = run_command("pack card --to safe")
    var expected = Map.of(files_in("safe"), path => (path, read_file_bytes(path))), stdout = ""
    for n, line in first.stdout.lines() {
      stdout.add(if flips[n] is none { "{line}\n" } else { "{line}, repaired\n" })
      position = flips[n] else continue
      backup = "safe/{line.cut(':').0}.rpk"
      var bytes = read_file_bytes(backup) else panic("it was saved")
      bytes[position % bytes.size] ^= 1
      write_file(backup, bytes)
      expected["{backup}.damaged"] = bytes
    }

    expect run_command("pack card --to safe --repair") == CommandResult { ..first, stdout }
    expect Map.of(files_in("safe"), path => (path, read_file_bytes(path))) == expected
    expect run_command("check safe").exit_code == 0
    expect run_command("unpack safe/card --to back").exit_code == 0
    for path in paths_in(stdout) {
      expect read_file_bytes("back/{path}") == read_file_bytes(path)
    }

    for path, bytes in card { expect read_file_bytes("card/{path}") == bytes }
  })
}

test "whatever fails in a repair, the damaged backup is kept, and a second run finishes it"
    with scenarios {
  with_tool(() => {
    (sound, damaged) = (in_memory.pack(first_frame), copy "RPK".bytes)
    write_file("safe/a.pgm.rpk", damaged)
    scenarios.main_host().power_loss()
    result = simulate(() => run_command("pack one/a.pgm --to safe --repair"))
    scenarios.main_host().power_loss()
    backup = read_file_bytes("safe/a.pgm.rpk")
    expect saved_files().has(damaged) and [none, some(damaged), some(sound)].has(backup)
    if result.stdout.contains("repaired") { expect backup == sound }

    expect run_command("pack one/a.pgm --to safe --repair").exit_code == 0
    expect saved_files() == [sound, damaged]
  })
}

test "a backup that can't be read or made is left in its place, and the rest go ahead"
    with scenarios {
  (path, mode) = each(("safe/two/a.pgm.rpk", 0), ("safe/two", 0o555))
  with_tool(() => {
    expect run_command("pack two --to safe").exit_code == 0
    write_file("safe/two/a.pgm.rpk", "RPK")
    machine.chmod(path, mode)
    result = run_command("pack two --to safe --repair")
    expect result.exit_code == 1 and paths_in(result.stdout) == ["two/b.pgm"]
    expect result.stderr == "rawpack: two/a.pgm: safe/two/a.pgm.rpk: access is denied\n"
    expect files_in("safe") == ["safe/two/a.pgm.rpk", "safe/two/b.pgm.rpk"]
  })
}

test "a repair that's stopped by a signal leaves the old backup or the new one" with scenarios {
  delay = each(50ms, 150ms, 250ms, 350ms, 450ms)
  with_tool(() => {
    (sound, damaged) = (in_memory.pack(first_frame), copy "RPK".bytes)
    write_file("safe/a.pgm.rpk", damaged)
    scenarios.set_disk_fault(:slow(100ms))
    process = scenarios.start_command("pack one/a.pgm --to safe --repair")
    scenarios.wait(delay)
    process.signal(:int)
    expect process.wait_for_exit(4s) == 130 and process.stderr() == ""
    expect files_in("safe")[0] == "safe/a.pgm.rpk"
    expect saved_files() == [damaged] or saved_files() == [sound, damaged]
  })
}

test "two repairs at once act as if one ran after the other" with scenarios {
  second = each("one/a.pgm", "two/a.pgm")
  with_tool(() => {
    write_file("safe/a.pgm.rpk", "RPK")
    check_concurrent("pack one/a.pgm --to safe --repair", "pack {second} --to safe --repair")
  })
}

test "a named sidecar's repair can be run again, even if it was killed between its renames"
    with scenarios {
  was_killed = each(false, true)
  with_tool(() => {
    write_file("card/a.xmp", "<rating>5</rating>\n")
    write_file("backup/a.xmp.rpk", "x")
    command = "pack card/a.xmp --to backup --repair"
    if was_killed {
      scenarios.set_disk_fault(:slow(100ms))
      process = scenarios.start_command(command)
      while read_file_bytes("backup/a.xmp.rpk") is not none { scenarios.wait(10ms) }
      process.signal(:kill)
      expect process.wait_for_exit(4s) == 137 and files_in("backup")[0].ends_with(".saving~")
    } else {
      expect_run(command, ["card/a.xmp: 19 bytes stored, repaired"], 0)
    }

    expect_run(command, ["card/a.xmp: 19 bytes stored"], 0)
    expect files_in("backup") == ["backup/a.xmp.rpk", "backup/a.xmp.rpk.damaged"]
    expect read_file_bytes("backup/a.xmp.rpk") == in_memory.store("<rating>5</rating>\n")
  })
}

test "wherever any repair is killed, the same command finishes it" with scenarios {
  set_time_limit(120s)
  (given, to) = each(("card", "safe"), ("card/a", "safe/card"))
  original = each(first_frame, first_frame[..15], "hello".bytes, "".bytes)
  with_tool(() => {
    at_each_moment(
      here => {
        write_file("{here}/card/a", original)
        write_file("{here}/safe/card/a.rpk", "x")
        "pack {here}/{given} --to {here}/{to} --repair"
      },
      (_, process) => sim.kill(process),
      (here, _, _) => {
        expect run_command("pack {here}/{given} --to {here}/{to} --repair").exit_code == 0
        expect_repaired(here, original)
      },
    )
  })
}

// The folder `here` has a sound backup of card/a, the damaged one "x", and nothing else in safe.
fn expect_repaired(here: Str, original: [u8]) {
  saved = "{here}/safe/card/a.rpk"
  expect files_in("{here}/safe") == [saved, "{saved}.damaged"]
  expect read_file_bytes(saved).map(bytes => in_memory.unpack(bytes)) == original
  expect read_file_bytes("{saved}.damaged") == "x".bytes
}

// How many of first_frame's bytes a file begins with.
type FrameStart = Int where 0 <= it <= 19

test "with --repair, a named file fares just as it does in a folder" (
  start: FrameStart,
  rest: List<u8>,
  backup: Backup,
  has_changed: Bool,
) with scenarios {
  with_tool(() => {
    original = first_frame[..start] + rest
    write_file("card/a", if has_changed { original + [0] } else { original })
    for to in ["whole", "named"] {
      if backup is :sound { write_file("{to}/card/a.rpk", in_memory.store(original)) }
      if backup is :damaged { write_file("{to}/card/a.rpk", "x") }
    }

    expect run_command("pack card/a --to named/card --repair")
      == run_command("pack card --to whole --repair")
    expect files_in("named").map(path => read_file_bytes(path))
      == files_in("whole").map(path => read_file_bytes(path))
  })
}

// Starts a repair of the folder `here`, and lets it get between its two renames. It can't if a run
// that's paused has the turn.
fn start_other_repair(here: Str) -> scenarios.HostProcess {
  process = scenarios.start_command("pack {here}/card --to {here}/safe --repair")
  for _ in 0..40 {
    if machine.names_in("{here}/safe/card").has("a.rpk.damaged") { break }
    scenarios.wait(50ms)
  }

  process
}

test "a backup that another repair has just set aside doesn't fail its file" with scenarios {
  with_tool(() => {
    scenarios.set_disk_fault(:slow(100ms))
    at_each_moment(
      here => {
        write_file("{here}/card/a", "hello")
        write_file("{here}/safe/card/a.rpk", "x")
        "pack {here}/card --to {here}/safe --repair"
      },
      (here, _) => start_other_repair(here),
      (here, result, other) => {
        expect result.stderr == "" and result.exit_code == 0 and other.wait_for_exit(4s) == 0
        expect_repaired(here, "hello")
      },
    )
  })
}

// What becomes of a repair that has set the damaged backup aside, before a paused one goes on.
type Fate = still_going | finished | killed

test "whatever the damage, and whenever another repair gets to it, just one of them repairs it"
    with scenarios {
  set_time_limit(120s)
  (harm, fate) = (each(Harm.flipped, :link, :pipe, :folder), each(Fate.all))
  with_tool(() => {
    sound = in_memory.store("hello")
    scenarios.set_disk_fault(:slow(100ms))
    at_each_moment(
      here => {
        write_file("{here}/card/a", "hello")
        _ = harm.inflict(sound, "{here}/safe/card")
        "pack {here}/card --to {here}/safe --repair"
      },
      (here, _) => {
        other = start_other_repair(here)
        if fate is :finished { scenarios.wait(2s) }
        if fate is :killed { other.signal(:kill) }
        other
      },
      (here, result, other) => {
        expect result.stderr == "" and result.exit_code == 0
        code = other.wait_for_exit(4s)
        if fate is not :killed {
          line = "{here}/card/a: 5 bytes stored"
          expect code == 0
          expect [result.stdout, other.stdout()].sorted() == ["{line}\n", "{line}, repaired\n"]
        }

        expect read_file_bytes("{here}/safe/card/a.rpk") == sound
        expect machine.names_in("{here}/safe/card") == ["a.rpk", "a.rpk.damaged", "sound"]
      },
    )
  })
}

test "in any order of four repairs' steps, one repairs the file and the rest count it as done"
    with scenarios {
  with_tool(() => {
    write_file("try/card/a", "hello")
    write_file("try/safe/card/a.rpk", "x")
    results = simulate(only: [], () => {
      tasks.map_index(4, _ => run_command("pack try/card --to try/safe --repair"))
    })

    expect results.all(result => result.stderr == "" and result.exit_code == 0)
    expect results.count(result => result.stdout.ends_with(", repaired\n")) == 1
    expect_repaired("try", "hello")
  })
}
