// The frame-albums command: its options, its files and its exit codes.
import cli
import io
import printf
import system
import ./albums { NoSuchAlbum }
import ./catalog { Invalid }
import ./convert
import ./resident { Resident }
import ./shape { Shape }
import ./slide { CaptionLength, Frame }

// Turns a photo library's catalog into one sequence for a picture frame, and reports what it omits
// on standard error.
data Options {
  catalog: cli.File,                   // the library's catalog
  shape: ShapeOption,                  // the frame's shape, such as 16:10 or 1280x800
  albums: List<Text>,                  // use this album and not all of them
  caption_length: CaptionLength = 60,  // report a caption of more characters than this
  resident: cli.File?,                 // write captions for the resident, from this who's who
  out: cli.File?,                      // save the sequence here instead of printing it
}

Options is cli.Cli {
  catalog as "CATALOG"
  shape as "-s --shape W:H"
  albums as "-a --album NAME"
  resident as "--resident PATH"
  out as "-o --out"
}

// A Shape with a text form of its own, so that the frame's catalog can keep it as two numbers.
type ShapeOption { shape: Shape }

ShapeOption is Shown {
  fn text(self) -> Text { "{@shape.width}:{@shape.height}" }
}

ShapeOption is FromText {
  misfit = "must be a width and a height, such as 16:10 or 1280x800"
  fn read(text: Str) -> ShapeOption? { ShapeOption { shape: try Shape.parse(text) } }
}

type Failure =
  | bad_catalog(Text)
  | bad_resident(Text)
  | bad_request(Text)
  | write_failed(Text)
  | report_lost

// Fails if `out` is this input, under any name.
fn protect_input(input: Path, description: Str, out: Path?) {
  target = out else return
  is_same = io.is_same_file(input, target) catch e { fail Failure.write_failed("{e}") }
  if is_same { fail Failure.bad_request("--out is {description}") }
}

fn read_input(path: Path) -> List<u8> {
  io.reader(path).read_all() catch e { fail Failure.bad_request("{e}") }
}

fn parse_resident(source: [u8]) -> Resident {
  resident.parse(source) catch e { fail Failure.bad_resident(e.message) }
}

fn run(options: Options) {
  // The library's catalog is never written over.
  claim before io.save_or_print(target, _) {
    if target is some(path) { io.is_same_file(options.catalog.path(), path) returned false }
  }

  // Nor is the resident's file.
  claim before io.save_or_print(target, _) {
    if target is some(path) and options.resident is some(file) {
      io.is_same_file(file.path(), path) returned false
    }
  }

  claim never uses files except [io.reader, io.Reader.read_all, io.is_same_file, io.save_or_print]

  source = read_input(options.catalog.path())
  resident_source = if options.resident is some(file) { read_input(file.path()) } else { none }

  out = options.out?.path()
  protect_input(options.catalog.path(), "the library's own catalog", out)
  if options.resident is some(file) { protect_input(file.path(), "the resident's file", out) }

  frame = Frame {
    shape: options.shape.shape,
    caption_length: options.caption_length,
    resident: resident_source.map(bytes => parse_resident(bytes)),
  }

  conversion = convert.convert(source, options.albums, frame) catch e {
    fail match e {
      Invalid(invalid) => Failure.bad_catalog(invalid.message)
      NoSuchAlbum(album) => Failure.bad_request("the catalog has no album named {album.name}")
    }
  }

  io.save_or_print(out, add => add(conversion.frame_catalog)) catch e {
    fail Failure.write_failed("{e}")
  }

  for line in conversion.report {
    :done = Stderr.write("{printf.replace_control_chars(line)}\n") else fail Failure.report_lost
  }
}

// Prints the message on standard error, with any control characters escaped, and returns the code.
fn report_error(exit_code: u8, message: Str) -> u8 {
  io.report(exit_code, "frame-albums: {system.unquoted_line(message)}")
}

fn main() -> u8 {
  options = cli.read<Options>("frame-albums") catch e { return cli.report(e) }
  run(options) catch failure {
    return match failure {
      :bad_catalog(message) => report_error(1, message)
      :bad_resident(message) => report_error(1, "the resident's file: {message}")
      :bad_request(message) => report_error(2, message)
      :write_failed(message) => report_error(3, "couldn't write the sequence: {message}")
      :report_lost => report_error(3, "the sequence was written, but its report couldn't be")
    }
  }

  0
}
