// Whole cards: which files a folder stands for, and where their results go.
import server/scenarios { CommandResult, read_file_bytes, run_command, write_file }
import ./helpers { CardFile, expect_run, files_in, fill_card, first_frame, paths_in, with_tool }
import ./machine

test "a folder's files are taken in byte order of their whole paths, and keep their places"
    with scenarios {
  with_tool(() => {
    paths = [".id", "B", "a b", "a.x", "a/b/c", "a/c", "a0", "é"]
    for path in paths { write_file("shoot/card/{path}", first_frame) }
    packed = run_command("pack shoot/card// --to safe")
    expect packed.exit_code == 0
    expect paths_in(packed.stdout) == paths.map(path => "shoot/card/{path}")
    expect files_in("safe") == paths.map(path => "safe/card/{path}.rpk").sorted()

    write_file("safe/card/a/Thumbs.db", "")
    machine.make_link("a", "safe/card/latest")
    restored = run_command("unpack safe/card --to back")
    expect restored.exit_code == 0 and restored == run_command("check safe/card")
    expect files_in("back") == paths.map(path => "back/card/{path}")
    for path in files_in("back") { expect read_file_bytes(path) == first_frame }
  })
}

test "a folder that's given as . or .. adds no name" with scenarios {
  given = each("one/.", "one/./", "one/sub/..")
  with_tool(() => {
    write_file("one/sub/b", first_frame)
    result = run_command("pack {given} --to safe")
    label = given.trim_suffix("/")
    expect paths_in(result.stdout) == ["{label}/a.pgm", "{label}/sub/b"]
    expect files_in("safe") == ["safe/a.pgm.rpk", "safe/sub/b.rpk"]
  })
}

test "what can't be taken from a folder is reported, and the rest goes ahead" with scenarios {
  with_tool(() => {
    write_file("two/locked/c.pgm", first_frame)
    machine.make_link("../one", "two/folder")
    machine.make_link("b.pgm", "two/link.rpk")
    machine.make_pipe("two/pipe")
    machine.deny("two/a.pgm")
    machine.deny("two/locked")
    result = run_command("pack two --to safe")
    expect result.exit_code == 1 and files_in("safe") == ["safe/two/b.pgm.rpk"]
    expect result.stderr.lines() == [
      "rawpack: two/a.pgm: access is denied",
      "rawpack: two/folder: it's a link, not a plain file",
      "rawpack: two/link.rpk: it's a link, not a plain file",
      "rawpack: two/locked: access is denied",
      "rawpack: two/pipe: it's a pipe, not a plain file",
    ]

    expect run_command("check two").stderr.lines() == [
      "rawpack: two/a.pgm: access is denied",
      "rawpack: two/link.rpk: it's a link, not a plain file",
      "rawpack: two/locked: access is denied",
    ]
  })
}

test "a folder with nothing to take is a failure" with scenarios {
  with_tool(() => {
    scenarios.main_host().edit_disk(disk => { disk.folders["card/DCIM"] = true })
    expect run_command("pack card --to safe")
      == CommandResult { exit_code: 1, stderr: "rawpack: card: it has no files to take\n" }
    expect run_command("check one")
      == CommandResult { exit_code: 1, stderr: "rawpack: one: it has no files to take\n" }
  })
}

test "a given folder that can't be read doesn't hold up the others" with scenarios {
  mode = each(0, 0o300, 0o600)
  with_tool(() => {
    machine.chmod("one", mode)
    result = run_command("pack one two --to safe")
    expect result.exit_code == 1 and result.stderr.contains("denied")
    expect paths_in(result.stdout) == ["two/a.pgm", "two/b.pgm"]
  })
}

test "two cards are packed, restored and verified, until one of them changes" with scenarios {
  with_tool(() => {
    write_file("shoot/cardA/.id", "")
    write_file("shoot/cardA/DCIM.txt", "Church, first camera\n")
    write_file("shoot/cardA/DCIM/100/a.pgm", "P5 4 2 255\nABCDEFGH")
    write_file("shoot/cardA/DCIM/100/a.xmp", "<rating>5</rating>\n")
    write_file("shoot/cardA/DCIM/101/a.pgm", "P5 4 4 255\naceeaceebdffbdff")
    write_file("cardB/DCIM/100/a.pgm", "P5\n# second camera\n2 2\n255\nzyxw")
    write_file("cardB/DCIM/100/cut.pgm", "P5 4 4 255\nabc")
    expect_run(
      "pack shoot/cardA cardB/ --to backup",
      [
        "shoot/cardA/.id: 0 bytes stored",
        "shoot/cardA/DCIM.txt: 21 bytes stored",
        "shoot/cardA/DCIM/100/a.pgm: 19 bytes raw, 73 packed (384.2%)",
        "shoot/cardA/DCIM/100/a.xmp: 19 bytes stored",
        "shoot/cardA/DCIM/101/a.pgm: 27 bytes raw, 84 packed (311.1%)",
        "cardB/DCIM/100/a.pgm: 31 bytes raw, 94 packed (303.2%)",
        "cardB/DCIM/100/cut.pgm: 14 bytes stored",
      ],
      0,
    )

    write_file("backup/cardA/DCIM/Thumbs.db", "not a backup")
    expect_run(
      "unpack backup/cardA --to restored",
      [
        "backup/cardA/.id.rpk: 0 bytes stored",
        "backup/cardA/DCIM.txt.rpk: 21 bytes stored",
        "backup/cardA/DCIM/100/a.pgm.rpk: 19 bytes raw, 73 packed (384.2%)",
        "backup/cardA/DCIM/100/a.xmp.rpk: 19 bytes stored",
        "backup/cardA/DCIM/101/a.pgm.rpk: 27 bytes raw, 84 packed (311.1%)",
      ],
      0,
    )

    expect_run(
      "verify shoot/cardA cardB restored/cardA --in backup",
      ["12 of 12 files are backed up: safe to erase"],
      0,
    )

    write_file("shoot/cardA/DCIM/101/a.pgm", "P5 4 4 255\naceeaceebdffbdfg")
    write_file("shoot/cardA/DCIM/101/b.pgm", "P5 4 2 255\nABCDEFGH")
    write_file("shoot/cardA/DCIM/100/a.xmp", "<rating>4</rating>\n")
    write_file("backup/cardB/DCIM/100/a.pgm.rpk", "RPK but not a backup")
    expect_run(
      "verify shoot/cardA cardB --in backup",
      [
        "shoot/cardA/DCIM/100/a.xmp: differs",
        "shoot/cardA/DCIM/101/a.pgm: differs",
        "shoot/cardA/DCIM/101/b.pgm: missing",
        "cardB/DCIM/100/a.pgm: damaged",
        "4 of 8 files are backed up: do not erase",
      ],
      1,
    )

    expect_run(
      "pack shoot/cardA/DCIM/101/. shoot/cardA/DCIM.txt --to backup/cardA/DCIM/101",
      ["shoot/cardA/DCIM/101/./b.pgm: 19 bytes raw, 73 packed (384.2%)"],
      1,
      "different",
    )

    expect_run(
      "check shoot backup/cardA/DCIM/101",
      [
        "backup/cardA/DCIM/101/a.pgm.rpk: 27 bytes raw, 84 packed (311.1%)",
        "backup/cardA/DCIM/101/b.pgm.rpk: 19 bytes raw, 73 packed (384.2%)",
      ],
      1,
      "no files",
    )
  })
}

test "every file is restored or reported, and a card is only safe to erase if all are restored" (
  files: [CardFile; 10],
  damaged: (u8, u8)?,
) with scenarios {
  with_tool(() => {
    card = fill_card(files)
    packed = run_command("pack card --to safe")
    saved = paths_in(packed.stdout)
    failed = paths_in(packed.stderr.replace("rawpack: ", ""))
    expect saved.is_sorted()
      and (saved + failed).sorted() == files_in("card").filter(path => path.starts_with("card/"))
    expect (packed.exit_code == 0) == failed.is_empty()

    var intact = copy saved
    if damaged is some((which, position)) {
      backup = "safe/{intact.remove(which % saved.size)}.rpk"
      var bytes = read_file_bytes(backup) else panic("it was saved")
      bytes[position % bytes.size] ^= 1
      write_file(backup, bytes)
    }

    _ = run_command("unpack safe/card --to back")
    restored = card.keys().filter(path => read_file_bytes("back/card/{path}") == card[path])
    expect restored.map(path => "card/{path}").sorted() == intact

    verdict = if restored.size == card.size { "safe to erase" } else { "do not erase" }
    expect run_command("verify card --in safe").stdout.lines().last()
      == "{restored.size} of {card.size} files are backed up: {verdict}"
    for path, bytes in card { expect read_file_bytes("card/{path}") == bytes }
  })
}
