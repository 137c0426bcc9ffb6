// The command line, and all of the reading and writing.
import cli
import io
import system
import ./obj
import ./samples

// Packs a closed triangle mesh into about two bits a face, and unfolds it into a paper pattern.
type Command =
  | sample(shape: samples.Shape, Sample)  // write a sample shape as OBJ

Command is cli.Cli

data Sample {
  detail: samples.Detail?,  // cut each edge of the basic shape into N parts
  out: cli.File?,           // where to write, in place of standard output
}

Sample is cli.Cli { detail as "-d --detail N", out as "-o --out FILE" }

table Stage | exit_code: u8 {
  writing   | 3
}

data Failure { stage: Stage, message: Text }

// A file is replaced whole or not at all.
fn write_output(out: Path?, fill: fn(fn([u8]) fails io.Error) fails io.Error) {
  io.save_or_print(out, fill) catch e { fail Failure { stage: :writing, message: "{e}" } }
}

fn sample(shape: samples.Shape, options: Sample) {
  mesh = samples.make(shape, options.detail else shape.usual_detail)
  write_output(options.out?.path(), add => obj.write(mesh, add))
}

fn main() -> u8 {
  command = cli.read<Command>("peel") catch e { return cli.report(e) }
  {
    match command {
      :sample(shape, options) => sample(shape, options)
    }
  } catch failure {
    return io.report(failure.stage.exit_code, "peel: {system.unquoted_line(failure.message)}")
  }

  0
}
