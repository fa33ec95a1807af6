// The tests in this folder run the real main on a simulated machine. These are the helpers that
// they share, and machine.tests has the operations on that machine's disk.
import crc
import sim
import server/scenarios { CommandResult, read_file_bytes, run_command, write_file }
import ../camera
import ../in_memory
import ../main
import ./machine

pub const first_frame: [u8] = "P5 4 2 255\nabcdefgh"
pub const second_frame: [u8] = "P5 2 2 4095\n12345678"

// Two cards each have a frame called a.pgm.
pub fn with_tool(scene: fn()) {
  files = [("one/a.pgm", first_frame), ("two/a.pgm", second_frame), ("two/b.pgm", second_frame)]
  scenarios.run(main.main, autostart: false, files: files, scene)
}

pub fn expect_run(arguments: Str, lines: [Text], exit_code: Int, error_has: Str = "") {
  result = run_command(arguments)
  expect result.stdout == lines.map(line => "{line}\n").join("") and result.exit_code == exit_code
  expect result.stderr.contains(error_has) and result.stderr.is_empty() == error_has.is_empty()
}

// The paths that a report's lines begin with.
pub fn paths_in(report: Str) -> List<Text> { report.lines().map(line => "{line.cut(':').0}") }

pub fn files_in(folder: Str) -> List<Text> {
  var paths = List<Text>()
  scenarios.main_host().edit_disk(disk => { paths = disk.files.keys() })
  paths.filter(path => path.contains("{folder}/")).sorted()
}

// The bytes of each file in safe, in order of their names.
pub fn saved_files() -> List<List<u8>> {
  files_in("safe").filter_map(path => read_file_bytes(path))
}

// Packs a frame of 1,024 by 18, and forges its strip's checksum.
pub fn with_wrong_pixels(frame: [u8]) -> List<u8> {
  var forged = in_memory.pack(frame)
  checksum = crc.crc32(0, frame.last_items(2 * 1024 * 18))
  position = forged.find_bytes(checksum.le_bytes()) else panic("the strip has a checksum")
  forged[position] ^= 1
  forged.store_le32(forged.size - 4, crc.crc32(0, forged[..forged.size - 4]))
  forged
}

// Runs a command again and again, and calls `meddle` before its first file operation, then before
// its second, and so on. Each run has a folder of its own, which the functions are given.
// `prepare` fills that, and returns the command.
pub fn at_each_moment<T>(
  prepare: fn(Str) -> Text,
  meddle: concurrent fn(Str, Int) -> T,
  judge: fn(Str, CommandResult, T),
) {
  var moment = 0
  loop {
    moment += 1
    here = "try{moment}"
    command = prepare(here)
    scenarios.wait(1s)  // A file that's written from now on has another time.
    (result, meddled) = sim.pause_at_file_operation(
      moment,
      1m,
      () => run_command(command),
      process => meddle(here, process),
    )

    judge(here, result, meddled else return)
  }
}

// What has a backup's name before a run.
pub type StartingPoint = missing | sound | damaged

// What can be wrong with the backup of card/a.
pub type DamageKind =
  | emptied
  | cut_short
  | flipped
  | wrong_pixels
  | newer_version
  | other_flipped  // It was another file's.
  | photo
  | link  // It leads to a sound one.
  | dangling_link
  | pipe
  | folder

// Puts that in a.rpk's place, and returns the bytes if it's a plain file.
pub fn DamageKind.inflict(self, sound: [u8], folder: Str = "safe/card") -> List<u8>? {
  path = "{folder}/a.rpk"
  write_file("{folder}/sound", sound)
  var bytes = if self is :other_flipped { in_memory.pack(second_frame) } else { copy sound }
  match self {
    :emptied => bytes.clear()
    :cut_short => bytes.truncate(bytes.size - 1)
    :flipped | :other_flipped => bytes[bytes.size - 5] ^= 1
    :wrong_pixels => bytes = with_wrong_pixels(camera.shoot(1024, 18, 1))
    :newer_version => {
      bytes[3] = 3
      bytes.store_le32(bytes.size - 4, crc.crc32(0, bytes[..bytes.size - 4]))
    }
    :photo => bytes = copy second_frame
    :link => machine.make_link("sound", path)
    :dangling_link => machine.make_link("gone", path)
    :pipe => machine.make_pipe(path)
    :folder => write_file("{path}/note", "hello")
  }

  if self is :link | :dangling_link | :pipe | :folder { return none }
  write_file(path, bytes)
  bytes
}

// These sort on either side of a slash, and look like the program's own names.
pub table Name | text: Str {
  plain        | "a"
  dashed       | "a-"
  numbered     | "a0"
  backup       | "a.rpk"
  hidden       | ".rpk"
}

pub data CardFile { folders: [Name?; 2], name: Name, is_frame: Bool, bytes: List<u8> }

// Writes those that don't clash with an earlier one, and returns them by their paths on the card.
pub fn fill_card(files: [CardFile]) -> Map<Text, List<u8>> {
  var card = Map<Text, List<u8>>()
  for file in files {
    path = (file.folders.filter_map(name => name) + [file.name]).map(name => name.text).join("/")
    if card.keys().any(had => had.starts_with("{path}/") or path.starts_with("{had}/")) { continue }
    card[path] = if file.is_frame { first_frame + file.bytes } else { file.bytes }
  }

  for path, bytes in card { write_file("card/{path}", bytes) }
  card
}
