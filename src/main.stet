// The command line, and the files that it names.
import backoff
import cli
import exec
import file_trees
import io
import net
import system
import ./gather { gather }
import ./kept { Kept, has_drawing }
import ./page { Page, View, count_layers }
import ./page_file
import ./png
import ./reduce { Reduction, reduce }
import ./report { Totals, report }
import ./sheet
import ./sketch

// A file is only ever changed by saving it, and only once it's known not to be one that was read.
claim never uses files except [files.read, io.save, io.save_new]
claim before io.save(path, _, _) { is_no_input(path) }
claim before io.save_new(path, _, _) { is_no_input(path) }

spec fn is_no_input(path: Path) -> Bool {
  every io.read(input, _) returned _ { io.is_same_file(input, path) returned false }
}

// A save also removes what an interrupted one left behind, so no such file is ever read.
claim before io.read(path, _) { is_leftover(path) returned false }

// `io.save` can replace a file, so it needs --replace, unless the output is a stream or was just
// seen not to be a file. `io.save_new` only takes a name that's free.
claim before io.save(path, _, _) {
  (last cli.read<Options>(_) returned options and options.may_replace)
    or (last io.stat(path) returned some(found) and (found.kind != :file or is_stream(path, found)))
}

// Printing could change a file too, so it's only done once standard output is known not to be a
// file that was read or saved.
claim never uses Stdout except [io.with_stdout, cli.read, cli.report]

claim before io.with_stdout(_) {
  (every io.read(input, _) returned _ { would_keep_prints(input) returned false })
    and (every io.save(output, _, _) returned _ { would_keep_prints(output) returned false })
    and (every io.save_new(output, _, _) returned _ { would_keep_prints(output) returned false })
}

// So could an error message.
claim never uses Stderr
claim never uses Log except [io.report, cli.report, io.save_new]

claim before io.report(_, _) {
  every io.read(input, _) returned _ { would_keep_errors(input) returned false }
}

// Merges the layers of a manga page wherever the picture stays the same.
data Options {
  may_replace: Bool,  // save over the output if it exists
  command: Command,
}

type Command =
  // merge layers (--gather: not just neighbors; --keep: none named or inverting), explain the rest
  | reduce(page: cli.File, output: cli.File, Reduce)
  | render(page: cli.File, picture: cli.File, Render)  // draw a page as a PNG file
  | pack(sketch: cli.File, page: cli.File)             // make a page from a text file of shapes

data Reduce {
  gathers: Bool,  // also merge layers across those that they don't overlap
  // save as drawn each layer with this name, and every inverting layer
  kept_names: List<cli.AnyText>,
}

data Render {
  show: View = :everything,  // the layers to draw
}

Options is cli.Cli { may_replace as "--replace", command as "COMMAND" }
Reduce is cli.Cli { gathers as "--gather", kept_names as "--keep NAME" }
Render is cli.Cli { show as "--show" }

// Each case holds the message for the user.
type Failure =
  | invalid_input(Text)
  | unknown_layer(Text)
  | leftover_input(Text)
  | same_file(Text)
  | name_taken(Text)
  | read_failed(Text)
  | write_failed(Text)

// Says whether a path leads to the hidden file that a save writes before it renames it. If the
// links can't be followed, there's only the name to go by.
fn is_leftover(path: Path) -> Bool {
  real_path = io.real_path(path) catch e {
    if e.reason is :missing { return false }
    path.display()
  }

  name = real_path.cut_last('/').1 else real_path
  name.ends_with(".saving~") and file_trees.is_unfinished(name)
}

fn read(file: cli.File) -> List<u8> {
  if is_leftover(file.path()) {
    fail Failure.leftover_input(
      "{file.path()}: an interrupted save left this file, and the next may remove it, so rename it first"
    )
  }

  io.read(file.path()) catch e { fail Failure.read_failed("{e}") }
}

fn decode(file: cli.File, bytes: [u8]) -> Page {
  page_file.decode(bytes) catch damage {
    fail Failure.invalid_input("{file.path()}: {damage.message}")
  }
}

// Every command saves through here, so that none can replace the file that it read.
fn save(input: cli.File, output: cli.File, bytes: [u8], may_replace: Bool) {
  claim before io.save(path, _, _) { io.is_same_file(input.path(), path) returned false }

  is_input = io.is_same_file(input.path(), output.path()) catch e {
    fail Failure.write_failed("{e}")
  }

  if is_input {
    fail Failure.same_file("{output.path()}: the output would replace the input")
  }

  if would_keep_errors(input.path()) { close_stderr() }

  {
    if may_replace { save_over(output.path(), bytes) } else { save_if_free(output.path(), bytes) }
  } catch e {
    if e.reason is :exists and not may_replace {
      fail Failure.name_taken(
        "{output.path()}: this file exists, and --replace allows replacing it"
      )
    }

    fail Failure.write_failed("{e}")
  }
}

// A name is busy while a run without --replace is saving to it, and only `io.save_new` waits for
// such a run to end. Any more of them then hold the name just long enough to see that it's taken.
fn save_over(path: Path, bytes: [u8]) {
  io.save(path, bytes) catch io.Error { reason: :busy, .. } {
    io.save_new(path, bytes) catch io.Error { reason: :exists, .. } {
      backoff.retry_any_failure(() => io.save(path, bytes))
    }
  }
}

// Fails with `exists` if a file has the name, or a link to a file or to nothing.
fn save_if_free(path: Path, bytes: [u8]) {
  match io.stat(path) {
    some(found) if found.kind == :folder => fail io.error(path, :is_folder)
    some(found) if found.kind != :file or is_stream(path, found) => io.save(path, bytes)
    else => io.save_new(path, bytes)
  }
}

// Says whether this names a stream that the shell opened, which may lead to a file. Standard output
// and error are written as if printed, but any other loses what it held, so it has to be empty.
fn is_stream(path: Path, found: io.Stat) -> Bool {
  text = path.display()
  match text.split('/').filter(name => name is not "" | ".")[..] {
    ["dev", "stdout" | "stderr"] | ["dev", "fd", "1" | "2"] => text.starts_with("/")
    ["dev", "fd", _] => text.starts_with("/") and found.size == 0
    else => false
  }
}

// Says whether what's printed would end up in this file or pipe. A terminal or /dev/null keeps
// nothing.
fn would_keep_prints(path: Path) -> Bool {
  io.is_same_file(path, "/dev/stdout") and io.stat(path)?.kind != :char_device
}

// Says whether an error message would end up in this file. A terminal or a pipe can't be damaged.
// Nor is a name that can't be looked up a reason to hide the message, which is likely about it.
fn would_keep_errors(path: Path) -> Bool {
  {
    io.is_same_file(path, "/dev/stderr") and io.stat(path)?.kind is some(:file | :block_device)
  } catch _ {
    false
  }
}

// Puts /dev/null in its place. The library and the runtime have messages of their own, as when a
// save has to wait or the disk is full.
fn close_stderr() {
  if Exec.standard_stream(:error) is :ok(stream) { Net.close(stream) }
}

fn refuse_printing_into(page: cli.File) {
  is_printed_into = would_keep_prints(page.path()) catch e { fail Failure.write_failed("{e}") }
  if is_printed_into {
    fail Failure.same_file("{page.path()}: the report would be printed into this page")
  }
}

// An argument has some characters escaped, which a page's names don't.
fn as_typed(argument: cli.AnyText) -> Text? { system.raw_name_bytes(argument.text()).into_text() }

fn refuse_unknown_layers(input: cli.File, page: Page, names: [cli.AnyText]) {
  for argument in names {
    if as_typed(argument) is some(name) and has_drawing(page.layers, name) { continue }
    fail Failure.unknown_layer(
      "{input.path()}: no layer is named \"{argument.text()}\" (groups and merged names don't count)"
    )
  }
}

fn Reduce.kept(self) -> Kept { Kept { names: Set.of(@kept_names.filter_map(as_typed)) } }

fn reduced(page: Page, max_bytes: Size, options: Reduce) -> Reduction {
  kept = options.kept()
  if options.gathers { gather(page, max_bytes, kept) } else { reduce(page, max_bytes, kept) }
}

// Says that `saved` is no heavier than the original bytes, and reads back as their page, reduced.
spec fn is_reduction(original: [u8], saved: [u8], options: Reduce) -> Bool fails page_file.Damage {
  saved.size <= original.size
    and page_file.decode(saved) == reduced(page_file.decode(original), original.size, options).page
}

fn reduce_file(input: cli.File, output: cli.File, options: Reduce, may_replace: Bool) {
  claim before io.save(_, saved, _) {
    last io.read(path, _) returned contents
      and path == input.path()
      and is_reduction(contents, saved, options)
  }

  claim before io.save_new(_, saved, _) {
    last io.read(path, _) returned contents
      and path == input.path()
      and is_reduction(contents, saved, options)
  }

  bytes = read(input)
  original = decode(input, bytes)
  refuse_unknown_layers(input, original, options.kept_names)
  refuse_printing_into(input)
  refuse_printing_into(output)

  reduction = reduced(original, bytes.size, options)
  lighter = page_file.encode(reduction.page)

  // The proofs end at the reduced page, so this checks that the file really holds it.
  read_back = page_file.decode(lighter) catch damage { panic("wrote a bad page: {damage.message}") }
  if read_back != reduction.page {
    panic("the reduced page doesn't read back as it was written")
  }

  before = Totals { layers: count_layers(original.layers), bytes: bytes.size }
  after = Totals { layers: count_layers(reduction.page.layers), bytes: lighter.size }
  explanation = report(before, after, reduction, options.gathers)
  save(input, output, lighter, may_replace)
  io.with_stdout(add => add(explanation)) catch e {
    fail Failure.write_failed("the page was saved, but its report is incomplete: {e}")
  }
}

fn render(input: cli.File, output: cli.File, view: View, may_replace: Bool) {
  found = decode(input, read(input))
  save(input, output, png.encode(found.width, found.height, sheet.render(found, view)), may_replace)
}

fn pack(input: cli.File, output: cli.File, may_replace: Bool) {
  bytes = read(input)
  text = bytes.utf8() else fail Failure.invalid_input("{input.path()}: this isn't UTF-8 text")
  found = sketch.parse(text) catch mistake {
    fail Failure.invalid_input("{input.path()}:{mistake.line_number}: {mistake.problem.message}")
  }

  save(input, output, page_file.encode(found), may_replace)
}

fn Command.files(self) -> (cli.File, cli.File) {
  match self {
    :reduce(input, output, _) | :render(input, output, _) | :pack(input, output) => (input, output)
  }
}

fn run(command: Command, may_replace: Bool) {
  match command {
    :reduce(input, output, options) => reduce_file(input, output, options, may_replace)
    :render(input, output, options) => render(input, output, options.show, may_replace)
    :pack(input, output) => pack(input, output, may_replace)
  }
}

// Says whether the command refuses a file as its output, or would have if it had got that far.
fn is_refused(output: Path, options: Options) -> Bool {
  found = io.stat(output) else return false
  (not options.may_replace and not is_stream(output, found))
    or (options.command is :reduce(_, _, _) and would_keep_prints(output))
}

fn would_errors_damage(options: Options) -> Bool {
  (input, output) = options.command.files()
  if would_keep_errors(input.path()) { return true }
  would_keep_errors(output.path()) and (is_refused(output.path(), options) catch _ { true })
}

fn report_error(options: Options, exit_code: u8, message: Str) -> u8 {
  if would_errors_damage(options) {
    close_stderr()
    return exit_code
  }

  io.report(exit_code, "manga-layers: {system.unquoted_line(message)}")
}

fn main() -> u8 {
  options = cli.read<Options>("manga-layers") catch e { return cli.report(e) }
  run(options.command, options.may_replace) catch failure {
    return match failure {
      :invalid_input(message) => report_error(options, 1, message)
      :unknown_layer(message)
        | :leftover_input(message)
        | :same_file(message)
        | :name_taken(message)
        | :read_failed(message) => report_error(options, 2, message)
      :write_failed(message) => report_error(options, 3, message)
    }
  }

  0
}
