// Reads a command's input and saves its output, and sees that nothing else which the command writes
// lands in either.
import backoff
import exec
import file_trees
import io
import net
import system
import ./failure { Failure }

pub data CommandFiles {
  input: Path,
  output: Path,
  may_replace: Bool,
  has_report: Bool,  // The command prints one to standard output.
}

pub fn CommandFiles.read(self) -> List<u8> {
  if is_leftover(@input) {
    fail Failure.leftover_input(
      "{@input}: an interrupted save left this file, and the next may remove it, so rename it first"
    )
  }

  io.read(@input) catch e { fail Failure.read_failed("{e}") }
}

// Says whether a path leads to the hidden file that a save writes before it renames it. If the
// links can't be followed, there's only the name to go by.
pub fn is_leftover(path: Path) -> Bool {
  real_path = io.real_path(path) catch e {
    if e.reason is :missing { return false }
    path.display()
  }

  name = real_path.cut_last('/').1 else real_path
  name.ends_with(".saving~") and file_trees.is_unfinished(name)
}

// What a command does with its output, and whether an error message may go there too.
table Verdict  | may_get_errors: Bool {
  printed_into | false  // It's refused, since the report would damage it.
  folder       | false  // It's refused.
  only_if_free | false  // It's refused if a file has the name, or a link to a file or to nothing.
  device       | false  // It's written without --replace, but a message could damage a disk.
  stream       | true   // It's written without --replace.
  replace      | true
}

// Saving and error messages both go by this, so a new reason to refuse an output belongs here.
fn CommandFiles.verdict(self) -> Verdict {
  if @has_report and receives_stdout(@output) { return :printed_into }
  if @may_replace { return :replace }
  match io.stat(@output) {
    some(found) if found.kind == :folder => :folder
    some(found) if is_stream(@output, found) => :stream
    some(found) if found.kind != :file => :device
    else => :only_if_free
  }
}

// A command that has a report calls this before it does its work.
pub fn CommandFiles.refuse_printing_into_either(self) {
  {
    if receives_stdout(@input) { fail printed_into(@input) }
    if @verdict() == :printed_into { fail printed_into(@output) }
  } catch io.Error(e) {
    fail Failure.write_failed("{e}")
  }
}

fn printed_into(page: Path) -> Failure {
  :same_file("{page}: the report would be printed into this page")
}

// Every command saves through here, so that none can replace the file that it read.
pub fn CommandFiles.save(self, bytes: [u8]) {
  claim before io.save(path, _, _) { io.is_same_file(@input, path) returned false }

  is_input = io.is_same_file(@input, @output) catch e { fail Failure.write_failed("{e}") }
  if is_input {
    fail Failure.same_file("{@output}: the output would replace the input")
  }

  // A save can write messages of its own, as when it has to wait or the disk is full, and they
  // mustn't land in the input. Closing any sooner would hide that /dev/stderr is the input from the
  // check above.
  if receives_stderr(@input) { close_stderr() }

  {
    match @verdict() {
      :printed_into => fail printed_into(@output)
      :folder => fail io.error(@output, :is_folder)
      :only_if_free => io.save_new(@output, bytes)
      :device | :stream => io.save(@output, bytes)
      :replace => save_over(@output, bytes)
    }
  } catch io.Error(e) {
    if e.reason is :exists and not @may_replace {
      fail Failure.name_taken("{@output}: this file exists, and --replace allows replacing it")
    }

    fail Failure.write_failed("{e}")
  }
}

// A name is busy while a run without --replace is saving to it, and only `io.save_new` waits for
// such a run to end. Any more of them then hold the name just long enough to see that it's taken.
fn save_over(path: Path, bytes: [u8]) {
  io.save(path, bytes) catch io.Error { reason: :busy, .. } {
    io.save_new(path, bytes) catch io.Error { reason: :exists, .. } {
      backoff.retry_any_failure(() => io.save(path, bytes))
    }
  }
}

// Returns the exit code. The message is left out if it would land in the input, or in an output
// that the command refuses, or would have refused if it had got that far.
pub fn CommandFiles.report_failure(self, failure: Failure) -> u8 {
  (exit_code, message) = failure.exit_code_and_message()
  if receives_stderr(@input)
      or (receives_stderr(@output) and not (@verdict().may_get_errors catch _ { false })) {
    close_stderr()  // The runtime may have a message of its own as the program ends.
    return exit_code
  }

  io.report(exit_code, "manga-layers: {system.unquoted_line(message)}")
}

// Says whether this names a stream that the shell opened, which may lead to a file. Standard output
// and error are written as if printed, but any other loses what it held, so it has to be empty.
pub fn is_stream(path: Path, found: io.Stat) -> Bool {
  text = path.display()
  match text.split('/').filter(name => name is not "" | ".")[..] {
    ["dev", "stdout" | "stderr"] | ["dev", "fd", "1" | "2"] => text.starts_with("/")
    ["dev", "fd", _] => text.starts_with("/") and found.size == 0
    else => false
  }
}

// Says whether what's printed would end up in this file or pipe. A terminal or /dev/null stores
// nothing.
pub fn receives_stdout(path: Path) -> Bool {
  io.is_same_file(path, "/dev/stdout") and io.stat(path)?.kind != :char_device
}

// Says whether an error message would end up in this file. A terminal or a pipe can't be damaged.
// Nor is a name that can't be looked up a reason to hide the message, which is likely about it.
pub fn receives_stderr(path: Path) -> Bool {
  {
    io.is_same_file(path, "/dev/stderr") and io.stat(path)?.kind is some(:file | :block_device)
  } catch _ {
    false
  }
}

// Puts /dev/null in its place.
fn close_stderr() {
  if Exec.standard_stream(:error) is :ok(stream) { Net.close(stream) }
}
