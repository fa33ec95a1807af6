// Runs that meet a failing disk, a signal, a kill or another run.
import unix
import server/scenarios {
  check_all_or_nothing, check_concurrent, read_file_bytes, run_command, write_file,
}
import ../camera
import ../in_memory
import ./helpers { files_in, first_frame, with_tool }

table Concurrent | arguments: Str {
  first_card     | "pack one/a.pgm --to safe"
  second_card    | "pack two/a.pgm --to safe"
}

table Saving | arguments: Str                          | saved: Str {
  pack       | "pack one/a.pgm --to safe"              | "safe/a.pgm.rpk"
  unpack     | "unpack a.pgm.rpk --to safe"            | "safe/a.pgm"
  sample     | "sample --to safe --width 4 --height 2" | "safe/sample-1.pgm"
}

test "whatever fails, a backup is whole or absent, and a second run finishes it" with scenarios {
  with_tool(() => check_all_or_nothing("pack one/a.pgm --to safe", reads: ["check safe/a.pgm.rpk"]))
}

test "whatever fails, a restored frame is whole or absent, and a second run finishes it"
    with scenarios {
  with_tool(() => {
    write_file("wide.rpk", in_memory.pack(camera.shoot(1024, 18, 1)))
    check_all_or_nothing("unpack wide.rpk --to back", reads: ["pack back/wide --to safe"])
  })
}

test "whatever fails, the backup of a file in a folder is whole or absent" with scenarios {
  with_tool(() => {
    write_file("card/DCIM/a", each(first_frame, "a note".bytes))
    check_all_or_nothing("pack card --to safe", reads: ["check safe/card/DCIM/a.rpk"])
  })
}

test "a signal that comes before a save has begun stops it quietly" with scenarios {
  with_tool(() => {
    scenarios.set_disk_fault(:stalled("one/a.pgm"))
    process = scenarios.start_command("pack one/a.pgm --to safe")
    scenarios.wait(50ms)
    process.signal(:int)
    scenarios.wait(50ms)
    scenarios.set_disk_fault(:ok)
    expect process.wait_for_exit(4s) == 130 and process.stderr() == ""
    expect files_in("safe").is_empty()
  })
}

test "a run that's stopped by a signal leaves only whole backups, and can be started again"
    with scenarios {
  (signal, code) = each((unix.SignalKind.int, 130), (:term, 143), (:hup, 129))
  (count, delay) = (each(3, 30), each(50ms, 150ms, 250ms, 350ms))
  with_tool(() => {
    names = List.filled_by(count, n => "f{n}")
    for n, name in names { write_file(name, camera.shoot(20, 4, n)) }
    scenarios.set_disk_fault(:slow(100ms))
    process = scenarios.start_command("pack {names.join(" ")} --to safe")
    scenarios.wait(delay)
    process.signal(signal)
    expect process.wait_for_exit(4s) == code and process.stderr() == ""

    saved = names.filter(name => read_file_bytes("safe/{name}.rpk") is not none)
    expect files_in("safe").size == saved.size < count
    for name in saved {
      expect read_file_bytes("safe/{name}.rpk").map(bytes => in_memory.unpack(bytes))
        == read_file_bytes(name)
    }

    expect run_command("pack {names.join(" ")} --to safe").exit_code == 0
    expect files_in("safe").size == count
  })
}

test "a killed run's hidden file is removed, even if another run has saved the backup"
    with scenarios {
  with_tool(() => {
    scenarios.set_disk_fault(:slow(100ms))
    process = scenarios.start_command("pack one/a.pgm --to safe")
    while files_in("safe").is_empty() { scenarios.wait(10ms) }
    process.signal(:kill)
    expect process.wait_for_exit(4s) == 137 and files_in("safe")[0].ends_with(".saving~")

    write_file("safe/a.pgm.rpk", in_memory.pack(first_frame))
    expect run_command("pack one/a.pgm --to safe").exit_code == 0
    expect files_in("safe") == ["safe/a.pgm.rpk"]
  })
}

test "however runs overlap and are killed, one more leaves just its result" (
  command: Saving,
  gaps: [u8; 3],
) with scenarios {
  with_tool(() => {
    write_file("a.pgm.rpk", in_memory.pack(first_frame))
    scenarios.set_disk_fault(:slow(100ms))
    runs = gaps.map(gap => {
      process = scenarios.start_command(command.arguments)
      scenarios.wait(Duration.from_ms(gap))
      process
    })

    for process in runs { process.signal(:kill) }
    for process in runs { _ = process.wait_for_exit(4s) }
    expect run_command(command.arguments).exit_code == 0
    expect files_in("safe") == [command.saved]
  })
}

test "two runs at once act as if one ran after the other" (first: Concurrent, second: Concurrent)
    with scenarios {
  with_tool(() => check_concurrent(first.arguments, second.arguments))
}

test "two runs on one card at once act as if one ran after the other" with scenarios {
  with_tool(() => {
    write_file("card/DCIM/note", "hello")
    check_concurrent("pack card --to safe", "pack card --to safe")
  })
}
