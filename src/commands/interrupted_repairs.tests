// Repairs that meet a failing disk, a signal, a kill or another repair.
import sim
import tasks
import server/scenarios { check_concurrent, read_file_bytes, run_command, write_file }
import ../in_memory
import ./helpers {
  DamageKind, at_each_moment, expect_run, files_in, first_frame, saved_files, with_tool,
}
import ./machine

// The folder `here` has a sound backup of card/a, the damaged one "x", and nothing else in safe.
fn expect_repaired(here: Str, original: [u8]) {
  saved = "{here}/safe/card/a.rpk"
  expect files_in("{here}/safe") == [saved, "{saved}.damaged"]
  expect read_file_bytes(saved).map(bytes => in_memory.unpack(bytes)) == original
  expect read_file_bytes("{saved}.damaged") == "x".bytes
}

// Starts a repair of the folder `here`, and lets it get between its two renames. It can't if a run
// that's paused has the turn.
fn start_other_repair(here: Str) -> scenarios.HostProcess {
  process = scenarios.start_command("pack {here}/card --to {here}/safe --repair")
  for _ in 0..40 {
    if machine.names_in("{here}/safe/card").has("a.rpk.damaged") { break }
    scenarios.wait(50ms)
  }

  process
}

// What becomes of a repair that has set the damaged backup aside, before a paused one goes on.
type Fate = still_going | finished | killed

test "whatever fails in a repair, the damaged backup is kept, and a second run finishes it"
    with scenarios {
  with_tool(() => {
    (sound, damaged) = (in_memory.pack(first_frame), copy "RPK".bytes)
    write_file("safe/a.pgm.rpk", damaged)
    scenarios.main_host().power_loss()
    result = simulate(() => run_command("pack one/a.pgm --to safe --repair"))
    scenarios.main_host().power_loss()
    backup = read_file_bytes("safe/a.pgm.rpk")
    expect saved_files().has(damaged) and [none, some(damaged), some(sound)].has(backup)
    if result.stdout.contains("repaired") { expect backup == sound }

    expect run_command("pack one/a.pgm --to safe --repair").exit_code == 0
    expect saved_files() == [sound, damaged]
  })
}

test "a repair that's stopped by a signal leaves the old backup or the new one" with scenarios {
  delay = each(50ms, 150ms, 250ms, 350ms, 450ms)
  with_tool(() => {
    (sound, damaged) = (in_memory.pack(first_frame), copy "RPK".bytes)
    write_file("safe/a.pgm.rpk", damaged)
    scenarios.set_disk_fault(:slow(100ms))
    process = scenarios.start_command("pack one/a.pgm --to safe --repair")
    scenarios.wait(delay)
    process.signal(:int)
    expect process.wait_for_exit(4s) == 130 and process.stderr() == ""
    expect files_in("safe")[0] == "safe/a.pgm.rpk"
    expect saved_files() == [damaged] or saved_files() == [sound, damaged]
  })
}

test "a named sidecar's repair can be run again, even if it was killed between its renames"
    with scenarios {
  was_killed = each(false, true)
  with_tool(() => {
    write_file("card/a.xmp", "<rating>5</rating>\n")
    write_file("backup/a.xmp.rpk", "x")
    command = "pack card/a.xmp --to backup --repair"
    if was_killed {
      scenarios.set_disk_fault(:slow(100ms))
      process = scenarios.start_command(command)
      while read_file_bytes("backup/a.xmp.rpk") is not none { scenarios.wait(10ms) }
      process.signal(:kill)
      expect process.wait_for_exit(4s) == 137 and files_in("backup")[0].ends_with(".saving~")
    } else {
      expect_run(command, ["card/a.xmp: 19 bytes stored, repaired"], 0)
    }

    expect_run(command, ["card/a.xmp: 19 bytes stored"], 0)
    expect files_in("backup") == ["backup/a.xmp.rpk", "backup/a.xmp.rpk.damaged"]
    expect read_file_bytes("backup/a.xmp.rpk") == in_memory.store("<rating>5</rating>\n")
  })
}

test "wherever any repair is killed, the same command finishes it" with scenarios {
  set_time_limit(120s)
  (given, to) = each(("card", "safe"), ("card/a", "safe/card"))
  original = each(first_frame, first_frame[..15], "hello".bytes, "".bytes)
  with_tool(() => {
    at_each_moment(
      here => {
        write_file("{here}/card/a", original)
        write_file("{here}/safe/card/a.rpk", "x")
        "pack {here}/{given} --to {here}/{to} --repair"
      },
      (_, process) => sim.kill(process),
      (here, _, _) => {
        expect run_command("pack {here}/{given} --to {here}/{to} --repair").exit_code == 0
        expect_repaired(here, original)
      },
    )
  })
}

test "two repairs at once act as if one ran after the other" with scenarios {
  second = each("one/a.pgm", "two/a.pgm")
  with_tool(() => {
    write_file("safe/a.pgm.rpk", "RPK")
    check_concurrent("pack one/a.pgm --to safe --repair", "pack {second} --to safe --repair")
  })
}

test "a backup that another repair has just set aside doesn't fail its file" with scenarios {
  with_tool(() => {
    scenarios.set_disk_fault(:slow(100ms))
    at_each_moment(
      here => {
        write_file("{here}/card/a", "hello")
        write_file("{here}/safe/card/a.rpk", "x")
        "pack {here}/card --to {here}/safe --repair"
      },
      (here, _) => start_other_repair(here),
      (here, result, other) => {
        expect result.stderr == "" and result.exit_code == 0 and other.wait_for_exit(4s) == 0
        expect_repaired(here, "hello")
      },
    )
  })
}

test "whatever the damage, and whenever another repair gets to it, just one of them repairs it"
    with scenarios {
  set_time_limit(120s)
  (kind, fate) = (each(DamageKind.flipped, :link, :pipe, :folder), each(Fate.all))
  with_tool(() => {
    sound = in_memory.store("hello")
    scenarios.set_disk_fault(:slow(100ms))
    at_each_moment(
      here => {
        write_file("{here}/card/a", "hello")
        _ = kind.inflict(sound, "{here}/safe/card")
        "pack {here}/card --to {here}/safe --repair"
      },
      (here, _) => {
        other = start_other_repair(here)
        if fate is :finished { scenarios.wait(2s) }
        if fate is :killed { other.signal(:kill) }
        other
      },
      (here, result, other) => {
        expect result.stderr == "" and result.exit_code == 0
        code = other.wait_for_exit(4s)
        if fate is not :killed {
          line = "{here}/card/a: 5 bytes stored"
          expect code == 0
          expect [result.stdout, other.stdout()].sorted() == ["{line}\n", "{line}, repaired\n"]
        }

        expect read_file_bytes("{here}/safe/card/a.rpk") == sound
        expect machine.names_in("{here}/safe/card") == ["a.rpk", "a.rpk.damaged", "sound"]
      },
    )
  })
}

test "in any order of four repairs' steps, one repairs the file and the rest count it as done"
    with scenarios {
  with_tool(() => {
    write_file("try/card/a", "hello")
    write_file("try/safe/card/a.rpk", "x")
    results = simulate(only: [], () => {
      tasks.map_index(4, _ => run_command("pack try/card --to try/safe --repair"))
    })

    expect results.all(result => result.stderr == "" and result.exit_code == 0)
    expect results.count(result => result.stdout.ends_with(", repaired\n")) == 1
    expect_repaired("try", "hello")
  })
}
