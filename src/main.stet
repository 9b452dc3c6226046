// The command line and its three commands, and then what's proved about the files that they touch.
import cli
import io
import system
import ./command_files { CommandFiles, is_leftover, is_stream, receives_stderr, receives_stdout }
import ./failure { Failure }
import ./gather { gather }
import ./kept { Kept, has_drawing }
import ./page { Page, View, count_layers }
import ./page_file
import ./png
import ./reduce { Reduction, reduce }
import ./report { Totals, report }
import ./sheet
import ./sketch

// Merges the layers of a manga page wherever the picture stays the same.
data Options {
  may_replace: Bool,  // save over the output if it exists
  command: Command,
}

type Command =
  // merge layers (--gather: not just neighbors; --keep: none named or inverting), explain the rest
  | reduce(page: cli.File, output: cli.File, Reduce)
  | render(page: cli.File, picture: cli.File, Render)  // draw a page as a PNG file
  | pack(sketch: cli.File, page: cli.File)             // make a page from a text file of shapes

data Reduce {
  gathers: Bool,  // also merge layers across those that they don't overlap
  // save as drawn each layer with this name, and every inverting layer
  kept_names: List<cli.AnyText>,
}

data Render {
  show: View = :everything,  // the layers to draw
}

Options is cli.Cli { may_replace as "--replace", command as "COMMAND" }
Reduce is cli.Cli { gathers as "--gather", kept_names as "--keep NAME" }
Render is cli.Cli { show as "--show" }

fn main() -> u8 {
  options = cli.read<Options>("manga-layers") catch e { return cli.report(e) }
  paths = options.paths()
  {
    match options.command {
      :reduce(_, _, how) => reduce_file(paths, how)
      :render(_, _, how) => render(paths, how.show)
      :pack(_, _) => pack(paths)
    }
  } catch failure {
    return paths.report_failure(failure)
  }

  0
}

fn Options.paths(self) -> CommandFiles {
  :reduce(input, output, _) | :render(input, output, _) | :pack(input, output) = @command
  CommandFiles {
    input: input.path(),
    output: output.path(),
    may_replace: @may_replace,
    has_report: @command is :reduce(_, _, _),
  }
}

fn pack(paths: CommandFiles) {
  bytes = paths.read()
  text = bytes.utf8() else fail Failure.invalid_input("{paths.input}: this isn't UTF-8 text")
  found = sketch.parse(text) catch mistake {
    fail Failure.invalid_input("{paths.input}:{mistake.line_number}: {mistake.problem.message}")
  }

  paths.save(page_file.encode(found))
}

fn render(paths: CommandFiles, view: View) {
  found = decode(paths.input, paths.read())
  paths.save(png.encode(found.width, found.height, sheet.render(found, view)))
}

fn reduce_file(paths: CommandFiles, options: Reduce) {
  claim before io.save(_, saved, _) {
    last io.read(path, _) returned contents
      and path == paths.input
      and is_reduction(contents, saved, options)
  }

  claim before io.save_new(_, saved, _) {
    last io.read(path, _) returned contents
      and path == paths.input
      and is_reduction(contents, saved, options)
  }

  bytes = paths.read()
  original = decode(paths.input, bytes)
  refuse_unknown_layers(paths.input, original, options.kept_names)
  paths.refuse_printing_into_either()

  reduction = reduced(original, bytes.size, options)
  lighter = page_file.encode(reduction.page)

  // The proofs end at the reduced page, so this checks that the file really holds it.
  read_back = page_file.decode(lighter) catch damage { panic("wrote a bad page: {damage.message}") }
  if read_back != reduction.page {
    panic("the reduced page doesn't read back as it was written")
  }

  before = Totals { layers: count_layers(original.layers), bytes: bytes.size }
  after = Totals { layers: count_layers(reduction.page.layers), bytes: lighter.size }
  explanation = report(before, after, reduction)
  paths.save(lighter)
  io.with_stdout(add => add(explanation)) catch e {
    fail Failure.write_failed("the page was saved, but its report is incomplete: {e}")
  }
}

fn decode(input: Path, bytes: [u8]) -> Page {
  page_file.decode(bytes) catch damage { fail Failure.invalid_input("{input}: {damage.message}") }
}

// An argument has some characters escaped, which a page's names don't.
fn as_typed(argument: cli.AnyText) -> Text? { system.raw_name_bytes(argument.text()).into_text() }

fn refuse_unknown_layers(input: Path, page: Page, names: [cli.AnyText]) {
  for argument in names {
    if as_typed(argument) is some(name) and has_drawing(page.layers, name) { continue }
    fail Failure.unknown_layer(
      "{input}: no layer is named \"{argument.text()}\" (groups and merged names don't count)"
    )
  }
}

fn Reduce.kept(self) -> Kept { Kept { names: Set.of(@kept_names.filter_map(as_typed)) } }

fn reduced(page: Page, max_bytes: Size, options: Reduce) -> Reduction {
  kept = options.kept()
  if options.gathers { gather(page, max_bytes, kept) } else { reduce(page, max_bytes, kept) }
}

// Says that `saved` is no heavier than the original bytes, and reads back as their page, reduced.
spec fn is_reduction(original: [u8], saved: [u8], options: Reduce) -> Bool fails page_file.Damage {
  saved.size <= original.size
    and page_file.decode(saved) == reduced(page_file.decode(original), original.size, options).page
}

// A file is only ever changed by saving it, and only once it's known not to be one that was read.
claim never uses files except [files.read, io.save, io.save_new]
claim before io.save(path, _, _) { is_no_input(path) }
claim before io.save_new(path, _, _) { is_no_input(path) }

spec fn is_no_input(path: Path) -> Bool {
  every io.read(input, _) returned _ { io.is_same_file(input, path) returned false }
}

// A save also removes what an interrupted one left behind, so no such file is ever read.
claim before io.read(path, _) { is_leftover(path) returned false }

// `io.save` can replace a file, so it needs --replace, unless the output is a stream or was just
// seen not to be a file. `io.save_new` only takes a name that's free.
claim before io.save(path, _, _) {
  (last cli.read<Options>(_) returned options and options.may_replace)
    or (last io.stat(path) returned some(found) and (found.kind != :file or is_stream(path, found)))
}

// Printing could change a file too, so it's only done once standard output is known not to be a
// file that was read or saved.
claim never uses Stdout except [io.with_stdout, cli.read, cli.report]

claim before io.with_stdout(_) {
  (every io.read(input, _) returned _ { receives_stdout(input) returned false })
    and (every io.save(output, _, _) returned _ { receives_stdout(output) returned false })
    and (every io.save_new(output, _, _) returned _ { receives_stdout(output) returned false })
}

// So could an error message.
claim never uses Stderr
claim never uses Log except [io.report, cli.report, io.save_new]

claim before io.report(_, _) {
  every io.read(input, _) returned _ { receives_stderr(input) returned false }
}
