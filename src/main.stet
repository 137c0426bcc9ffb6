// The command line, and its messages and exit codes.
import cli
import cores
import io
import system
import ./decoder { Decoder }
import ./drawing
import ./encoder { Encoder }
import ./exported
import ./input { Input, open_file }
import ./obj
import ./output
import ./pattern
import ./peel { Peel }
import ./samples
import ./scale

// Packs a closed triangle mesh into about two bits a face, and unfolds it into a paper pattern.
type Command =
  // write a tetrahedron, cube, star, sphere, pear or torus as OBJ
  | sample(shape: samples.Shape, Sample)
  | encode(file: cli.FileOrDash, Encode)  // pack an OBJ or STL file into a .peel file
  | decode(file: cli.FileOrDash, Decode)  // turn a .peel file back into OBJ
  | unfold(file: cli.FileOrDash, Unfold)  // turn a .peel file into a PDF to print, cut and glue

Command is cli.Cli

data Sample {
  detail: samples.Detail?,  // cut each edge of the basic shape into N parts
  out: cli.File?,           // where to write, in place of standard output
}

data Encode {
  out: cli.File,  // where to write
  weld: Bool,     // make one vertex of all those at exactly the same place
}

data Decode {
  out: cli.File?,  // where to write, in place of standard output
}

data Unfold {
  out: cli.File,               // where to write
  size: scale.Millimeters?,    // the model's greatest width, depth or height
  paper: pattern.Paper = :a4,  // the paper to print on
  inside: Bool,                // hide the print inside the finished model
}

Sample is cli.Cli { detail as "-d --detail N", out as "-o --out FILE" }
Encode is cli.Cli { out as "-o --out FILE" }
Decode is cli.Cli { out as "-o --out FILE" }

Unfold is cli.Cli {
  out as "-o --out FILE", size as "-s --size MM", paper as "-p --paper"
}

table Cause  | exit_code: u8 {
  refused    | 1
  cant_start | 2
  cant_write | 3
}

data Failure { cause: Cause, message: Text }

fn failure(cause: Cause, take message: Text) -> Failure { Failure { cause, message } }

// Opens standard input if there's no path. Fails if writing to `out` would destroy the input.
fn open_input(path: Path?, out: Path?) -> Input {
  opened = open_file(path)
  if opened is some((_, source))
      and stat_output(out) is some(target)
      and source.is_same_file(target) {
    fail failure(:cant_start, "the output would replace the input")
  }

  Input.of(opened)
}

fn stat_output(out: Path?) -> io.Stat? {
  io.stat(try out) catch e { fail failure(:cant_write, "{e}") }
}

fn read_input(path: Path?, out: Path?) -> List<u8> {
  open_input(path, out).with_all(bytes => bytes)
}

fn read_peel(path: Path?, out: Path?) -> Peel {
  file = read_input(path, out)
  peel.decode(file) catch damage { fail failure(:refused, damage.message) }
}

// A file is replaced whole or not at all.
fn write_output(out: Path?, fill: fn(fn([u8]) fails io.Error) fails io.Error) {
  io.save_or_print(out, fill) catch e { fail failure(:cant_write, "{e}") }
}

fn write_batches<S: output.Source>(out: Path?, edit source: S) {
  output.save_or_print(out, edit source) catch e { fail failure(:cant_write, "{e}") }
}

fn sample(shape: samples.Shape, options: Sample) {
  mesh = samples.make(shape, options.detail else shape.usual_detail)
  write_output(options.out?.path(), add => obj.write(mesh, add))
}

fn encode(path: Path?, out: Path, should_weld: Bool) {
  input = open_input(path, out)
  if input.size() > 16 << 20 { cores.use_huge_pages() }
  if should_weld { return encode_plainly(input, out, should_weld) }
  var encoder = Encoder.of(input) else return encode_plainly(input, out, should_weld)
  write_batches(out, edit encoder)
  report_size(encoder.face_count, encoder.size)
}

// This is much slower, but it says what's wrong with a mesh, and takes any kind and size of file.
fn encode_plainly(take input: Input, out: Path, should_weld: Bool) {
  loaded = input.with_all(bytes => exported.load(bytes, should_weld)) catch exported.Refusal(e) {
    fail failure(:refused, e.message)
  }

  made = loaded.triangles
  file = peel.encode(made.surface)
  write_output(out, add => add(file))
  report_size(made.surface.mesh.face_count(), file.size)
  if loaded.collapsed_count > 0 {
    io.print_error("note: dropped {loaded.collapsed_count.with_noun("collapsed face")}")
  }

  if made.polygon_count > 0 {
    io.print_error("note: split {made.polygon_count.with_noun("polygon", "polygons")}")
  }

  if made.unclean_lines.first() is some(line) {
    unclean = made.unclean_lines.size.with_noun("polygon", "polygons")
    io.print_error("warning: couldn't split {unclean} cleanly, starting at line {line}")
  }
}

fn report_size(faces: Size, file_size: Size) {
  connectivity = peel.connectivity_size(faces)
  io.print_error(
    "{faces.with_commas()} faces in {file_size.with_commas()} bytes, of which connectivity takes "
      + "{connectivity.with_commas()} ({(F64(8 * connectivity) / F64(faces)).to_fixed(2)} bits a face)"
  )
}

fn decode(path: Path?, out: Path?) {
  file = read_input(path, out)
  var decoder = Decoder.of(file) catch damage { fail failure(:refused, damage.message) }
  write_batches(out, edit decoder)
}

fn unfold(path: Path?, options: Unfold) {
  out = options.out.path()
  decoded = read_peel(path, out)
  made = pattern.make(decoded, options.paper, options.size) catch e {
    fail failure(:refused, "{e}")
  }

  var drawn = drawing.Drawing.of(made, if options.inside { :inside } else { :outside })
  write_batches(out, edit drawn)

  pieces = made.net.pieces.size.with_noun("piece", "pieces")
  io.print_error(
    "{pieces} on {made.page_count.with_noun("page", "pages")}, for a model of {made.size} mm"
  )
  if made.was_inside_out {
    io.print_error("note: the mesh is inside out, so its faces were turned to point outward")
  }

  if options.inside {
    io.print_error("note: the printed side goes inside the model")
  }

  illegible = drawn.illegible
  if illegible > 0 {
    io.print_error(
      "warning: at this size, the number is too small to read on {illegible.with_noun("edge", "edges")}"
    )
  }
}

fn main() -> u8 {
  command = cli.read<Command>("peel") catch e { return cli.report(e) }
  {
    match command {
      :sample(shape, options) => sample(shape, options)
      :encode(file, options) => encode(file.path(), options.out.path(), options.weld)
      :decode(file, options) => decode(file.path(), options.out?.path())
      :unfold(file, options) => unfold(file.path(), options)
    }
  } catch e {
    // Each use of the output turns its own I/O error into a Failure, so any other is the input's.
    Failure { cause, message } = match e {
      Failure(known) => known
      io.Error(error) => failure(:cant_start, "{error}")
    }

    return io.report(cause.exit_code, "peel: {system.unquoted_line(message)}")
  }

  0
}
