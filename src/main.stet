import cli
import io
import printf
import system
import ./backup { Sizes }
import ./camera
import ./damage
import ./pgm

// No file is replaced or removed, since the only call that writes one needs its name to be free.
claim never uses files except [io.read, io.make_folders, io.save_new, io.sync, io.sync_parent]

// Packs raw photos without loss. A frame is a binary PGM file that holds a Bayer mosaic.
data Rawpack { command: Command }

type Command =
  | pack(frames: Files, Destination)  // save each frame as FOLDER/NAME.rpk
  | unpack(backups: Files, Destination)  // restore each NAME.rpk as FOLDER/NAME
  | check(backups: Files)  // make sure that each backup unpacks, and save nothing
  | sample(Sample)  // save a frame from an invented camera, as FOLDER/sample-SEED.pgm

type Files = List<cli.File> where it.size > 0

data Destination {
  to: cli.File,  // the folder to save in
}

data Sample {
  to: cli.File,  // the folder to save in
  width: SampleSide = 6000,
  height: SampleSide = 4000,
  seed: u32 = 1,  // which scene to shoot
}

type SampleSide = Int where 1 <= it <= 65_535

Rawpack is cli.Cli { command as "COMMAND" }
Destination is cli.Cli { to as "--to FOLDER" }
Sample is cli.Cli { to as "--to FOLDER" }

fn main() -> u8 {
  rawpack = cli.read<Rawpack>("rawpack") catch e { return cli.report(e) }
  match rawpack.command {
    :pack(frames, into) => pack_all(frames, into.to.path())
    :unpack(backups, into) => unpack_all(backups, into.to.path())
    :check(backups) => for_each(backups, file => backup.check(file))
    :sample(sample) => save_sample(sample)
  }
}

fn pack_all(frames: [cli.File], folder: Path) -> u8 {
  for_each(frames, frame => backup.pack(frame, folder))
}

fn unpack_all(backups: [cli.File], folder: Path) -> u8 {
  for_each(backups, file => backup.unpack(file, folder))
}

// One bad file mustn't cost a night's work, so this reports it and goes on. Returns the exit code.
fn for_each(
  files: [cli.File],
  handle: fn(Path) -> Sizes fails io.Error | pgm.Problem | damage.Damage | backup.NameTaken,
) -> u8 {
  var exit_code: u8 = 0
  for file in files {
    sizes = handle(file.path()) catch e {
      exit_code = report(match e {
        io.Error(error) => error.unquoted()
        pgm.Problem(problem) => "{file.text()}: {problem.message}"
        damage.Damage(found) => "{file.text()}: {found.message}"
        backup.NameTaken(taken) => "{file.text()}: {taken}"
      })

      continue
    }

    percent = (100.0 * F64(sizes.packed) / F64(sizes.raw)).to_fixed(1)
    name = printf.replace_control_chars(file.text())
    Console.print("{name}: {sizes.raw} bytes raw, {sizes.packed} packed ({percent}%)")
  }

  exit_code
}

fn save_sample(sample: Sample) -> u8 {
  frame = camera.shoot(sample.width, sample.height, sample.seed)
  backup.save(sample.to.path(), "sample-{sample.seed}.pgm", frame) catch e { return report("{e}") }
  0
}

fn report(message: Str) -> u8 { io.report(1, "rawpack: {system.unquoted_line(message)}") }
