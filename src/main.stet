// Every guard has to be proved, here and in the modules that this imports, apart from a few counts.
must only panic explicitly

import cli
import file_changes
import io
import sockets
import system
import ./batch
import ./board
import ./camera
import ./saving

// No file is replaced, and none is removed but a save's hidden one. The only file that's opened for
// writing is a new one, and it only gets a name that's free. So does a file that's renamed.
claim never uses files except [
  files.read,
  io.Folder.open_or_create,
  io.Folder.rename_new,
  io.sync,
  io.sync_parent,
  system.OpenFile.write_at,
  Disk.sync_yielding,
  file_changes.with_uncommitted_file_in,
  file_changes.PendingFile.commit,
]

claim before file_changes.with_uncommitted_file_in(_, _, options, _) {
  options.overwrite is :nothing
}

// Packs raw photos without loss. A frame is a binary PGM file that holds a Bayer mosaic. A folder
// stands for all the files in it.
data Rawpack { command: Command }

type Command =
  | pack(paths: Files, Packing)        // save each file as FOLDER/NAME.rpk
  | unpack(paths: Files, Destination)  // restore each NAME.rpk as FOLDER/NAME
  | check(paths: Files)                // make sure that each backup unpacks, and save nothing
  // compare each file with its backup, and say if it's safe to erase
  | verify(paths: Files, Backups)
  | sample(Sample)  // save a frame from an invented camera, as FOLDER/sample-SEED.pgm

type Files = List<cli.File> where it.size > 0

data Packing {
  to: cli.File,  // the folder to save in
  repair: Bool,  // make damaged backups afresh, and keep the old ones as NAME.rpk.damaged
}

data Destination {
  to: cli.File,  // the folder to save in
}

data Backups {
  folder: cli.File,  // the folder that they were packed to
}

data Sample {
  to: cli.File,  // the folder to save in
  width: SampleSide = 6000,
  height: SampleSide = 4000,
  seed: u32 = 1,  // which scene to shoot
}

type SampleSide = Int where 1 <= it <= camera.max_side

Rawpack is cli.Cli { command as "COMMAND" }
Packing is cli.Cli { to as "--to FOLDER" }
Destination is cli.Cli { to as "--to FOLDER" }
Backups is cli.Cli { folder as "--in FOLDER" }
Sample is cli.Cli { to as "--to FOLDER" }

fn main() -> u8 {
  rawpack = cli.read<Rawpack>("rawpack") catch e { return cli.report(e) }

  // A file that's partly written is removed as its work is canceled.
  ((exit_code, verdict), received) =
    sockets.until_signal([:int, :term, :hup], 5s, () => run(rawpack.command))
  match received {
    some(signal) => Signals.exit_with_signal(signal)
    none => if verdict is some(line) { Console.print(line) }
  }

  exit_code
}

// Returns the exit code, and any last line that only a run that wasn't stopped may print.
fn run(command: Command) -> (u8, Text?) {
  tally = match command {
    :pack(paths, packing) => batch.run(paths, :pack(packing.to.path(), packing.repair))
    :unpack(paths, into) => batch.run(paths, :unpack(into.to.path()))
    :check(paths) => batch.run(paths, :check)
    :verify(paths, backups) => {
      (exit_code, line) = batch.run(paths, :verify(backups.folder.path())).verdict()
      return (exit_code, line)
    }
    :sample(sample) => return (save_sample(sample), none)
  }

  (if tally.has_failed { 1 } else { 0 }, none)
}

fn save_sample(sample: Sample) -> u8 {
  frame = camera.shoot(sample.width, sample.height, sample.seed)
  saving.save_bytes(sample.to.path(), "sample-{sample.seed}.pgm", frame) catch e {
    return board.print_failure("{e}")
  }

  0
}
