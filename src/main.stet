import cli
import io
import ./camera

// Packs raw photos without loss.
data Rawpack { command: Command }

type Command =
  | sample(Sample)  // save a frame from an invented camera, as FOLDER/sample-SEED.pgm

data Sample {
  to: cli.File,  // the folder to save in
  width: SampleSide = 6000,
  height: SampleSide = 4000,
  seed: u32 = 1,  // which scene to shoot
}

type SampleSide = Int where 1 <= it <= 65_535

Rawpack is cli.Cli { command as "COMMAND" }
Sample is cli.Cli { to as "--to FOLDER" }

fn save_sample(sample: Sample) {
  folder = sample.to.path()
  io.make_folders(folder)
  frame = camera.shoot(sample.width, sample.height, sample.seed)
  io.save_new("{folder}/sample-{sample.seed}.pgm", frame)
}

fn main() -> u8 {
  rawpack = cli.read<Rawpack>("rawpack") catch e { return cli.report(e) }
  match rawpack.command {
    :sample(sample) => save_sample(sample) catch e { return io.report(1, "rawpack: {e}") }
  }

  0
}
