// Files that change, appear or vanish during a run.
import server/scenarios { read_file_bytes, run_command, write_file }
import ../camera
import ../in_memory
import ./helpers {
  StartingPoint, at_each_moment, files_in, first_frame, saved_files, second_frame, with_tool,
}
import ./machine

// Starts a run on a slow disk, and waits until it's saving a file in safe.
fn start_saving(arguments: Str) -> scenarios.HostProcess {
  scenarios.set_disk_fault(:slow(100ms))
  process = scenarios.start_command(arguments)
  while not files_in("safe").any(path => path.ends_with(".saving~")) { scenarios.wait(10ms) }
  process
}

// What verify can find when it lists the card again.
table LateFinding | path: Str   | message: Str {
  added           | "two/A/new" | "it appeared during the run"
  edited          | "two/a.pgm" | "it changed during the run"
}

// How another program can write to a file.
type WriteMethod = rewritten | grown | replaced

fn WriteMethod.apply(self, path: Str) {
  var bytes = read_file_bytes(path) else panic("it's there")
  if self is :grown { bytes.push('!') } else { bytes[bytes.size - 1] ^= 1 }
  write_file(if self is :replaced { "new" } else { path }, bytes)
  if self is :replaced { machine.move("new", path) }
}

// What a run made of an edit.
type Response = backed_up | refused_as_different | reported_at_the_end | missed

test "a frame that changes while it's packed is packed again" with scenarios {
  with_tool(() => {
    write_file("frame", camera.shoot(60, 40, 1))
    write_file("safe/note", "")
    scenarios.set_disk_fault(:stalled("safe"))
    process = scenarios.start_command("pack frame --to safe")
    scenarios.wait(50ms)
    longer = camera.shoot(60, 50, 2)
    write_file("frame", longer)
    scenarios.set_disk_fault(:ok)
    expect process.wait_for_exit(4s) == 0
    expect read_file_bytes("safe/frame.rpk") == in_memory.pack(longer)
  })
}

test "a video that changes while it's stored is stored again" with scenarios {
  with_tool(() => {
    write_file("card/video", "v".repeat(5000))
    scenarios.set_disk_fault(:slow(100ms))
    process = scenarios.start_command("pack card --to out")
    scenarios.wait(50ms)
    write_file("card/video", "w".repeat(6000))
    expect process.wait_for_exit(4s) == 0
    expect read_file_bytes("out/card/video.rpk") == in_memory.store("w".repeat(6000))
  })
}

test "a frame that's being copied onto the card doesn't get an empty backup" with scenarios {
  with_tool(() => {
    frame = camera.shoot(60, 40, 1)
    write_file("card/a.pgm", "")  // cp empties the file first.
    process = start_saving("pack card --to safe")
    write_file("card/a.pgm", frame)
    expect process.wait_for_exit(4s) == 0
    expect read_file_bytes("safe/card/a.pgm.rpk") == in_memory.pack(frame)
  })
}

test "a frame that's emptied and copied over while it's packed doesn't get an empty backup"
    with scenarios {
  with_tool(() => {
    frame = camera.shoot(60, 50, 2)
    write_file("card/a.pgm", camera.shoot(60, 40, 1))
    process = start_saving("pack card --to safe")
    write_file("card/a.pgm", "")
    scenarios.set_disk_fault(:ok)
    scenarios.wait(200ms)
    write_file("card/a.pgm", frame)
    expect process.wait_for_exit(4s) == 0
    expect read_file_bytes("safe/card/a.pgm.rpk") == in_memory.pack(frame)
  })
}

test "a frame that's replaced while it's packed isn't left out" with scenarios {
  with_tool(() => {
    frame = camera.shoot(60, 50, 2)
    write_file("card/a.pgm", camera.shoot(60, 40, 1))
    write_file("new.pgm", frame)
    process = start_saving("pack card --to safe")
    machine.move("new.pgm", "card/a.pgm")
    expect process.wait_for_exit(4s) == 0
    expect read_file_bytes("safe/card/a.pgm.rpk") == in_memory.pack(frame)
  })
}

test "a file that keeps changing is read three times, and then refused" with scenarios {
  changes = each(2, 3)
  with_tool(() => {
    write_file("card/a", "")
    process = start_saving("pack card --to safe")
    for size in 1..=changes {
      // The hidden file has what was last written, and is being synced.
      while saved_files() != [in_memory.store("v".repeat(size - 1))] { scenarios.wait(10ms) }
      write_file("card/a", "v".repeat(size))
    }

    if changes == 2 {
      expect process.wait_for_exit(4s) == 0 and saved_files() == [in_memory.store("vv")]
    } else {
      expect process.wait_for_exit(4s) == 1 and saved_files().is_empty()
      expect process.stderr() == "rawpack: card/a: it has changed since it was read\n"
    }
  })
}

test "a file that's removed after its turn is a failure, and keeps its backup" with scenarios {
  (given, saved) = each(("two", "safe/two/a.pgm.rpk"), ("two/a.pgm two/b.pgm", "safe/a.pgm.rpk"))
  with_tool(() => {
    process = start_saving("pack {given} --to safe")
    while read_file_bytes(saved) is none { scenarios.wait(10ms) }
    machine.remove("two/a.pgm")
    expect process.wait_for_exit(4s) == 1
    expect process.stderr() == "rawpack: two/a.pgm: it changed during the run\n"
    expect read_file_bytes(saved) == in_memory.pack(second_frame)
  })
}

test "a file that appears while its card is packed isn't left out without a word" with scenarios {
  with_tool(() => {
    scenarios.set_disk_fault(:slow(100ms))
    process = scenarios.start_command("pack one --to safe")
    scenarios.wait(50ms)
    write_file("one/late", "")
    expect process.wait_for_exit(4s) == 1
    expect process.stderr() == "rawpack: one/late: it appeared during the run\n"
  })
}

test "whenever a file changes, pack backs up the new one or fails, until its last look"
    with scenarios {
  set_time_limit(120s)
  (method, backup) = (each(WriteMethod.all), each(StartingPoint.all))
  (given, to, original) = each(
    ("card", "safe", copy "hello".bytes),
    ("card", "safe", copy "v".repeat(5000).bytes),
    ("card/a", "safe/card", copy first_frame),
    ("card/a", "safe/card", first_frame + "v".repeat(5000).bytes),
  )

  with_tool(() => {
    var responses = List<Response>()
    at_each_moment(
      here => {
        write_file("{here}/card/a", original)
        if backup is :sound {
          write_file("{here}/safe/card/a.rpk", in_memory.store(original))
        }

        if backup is :damaged { write_file("{here}/safe/card/a.rpk", "x") }
        "pack {here}/{given} --to {here}/{to}{if backup is :damaged { " --repair" } else { "" }}"
      },
      (here, _) => method.apply("{here}/card/a"),
      (here, result, _) => {
        held = read_file_bytes("{here}/safe/card/a.rpk").map(bytes => in_memory.unpack(bytes))
        if result.exit_code == 0 and held == read_file_bytes("{here}/card/a") {
          responses.push(:backed_up)
          return
        }

        expect held == original and result.exit_code == result.stderr.lines().size
        responses.push(match result.stderr.trim_prefix("rawpack: {here}/card/a: ") {
          "" => :missed
          "it changed during the run\n" => :reported_at_the_end
          "the folder already has a different a.rpk, which was left alone\n" =>
            :refused_as_different
          else => panic("{result.stderr}")
        })
      },
    )

    // Nothing follows the last look, but closing the folder that it was taken in.
    expect responses.count(response => response is :missed) <= 1
    responses.dedup()
    early: Response = if backup is :sound { :refused_as_different } else { :backed_up }
    expect responses.filter(response => response is not :missed) == [early, :reported_at_the_end]
  })
}

test "a card that changes behind verify's back isn't safe to erase" with scenarios {
  finding = each(LateFinding.all)
  with_tool(() => {
    expect run_command("pack two --to safe").exit_code == 0
    scenarios.set_disk_fault(:stalled("safe/two/b.pgm.rpk"))
    process = scenarios.start_command("verify two --in safe")
    scenarios.wait(50ms)
    write_file(finding.path, "P5 2 2 4095\n87654321")
    scenarios.set_disk_fault(:ok)
    expect process.wait_for_exit(4s) == 1
    expect process.stdout() == "2 of 2 files are backed up: do not erase\n"
    expect process.stderr() == "rawpack: {finding.path}: {finding.message}\n"
  })
}
