// These tests run the real main on a simulated machine. Those of the command line are here, with
// the helpers that the rest share. The rest are in end_to_end/, in a file for each subject.
import server/scenarios { CommandResult, main_host, read_file_bytes, run_command, write_file }
import ./random_pages { random_page }
import ./sketched_pages { talk }

pub fn with_files(start: [(Str, [u8])], scene: fn()) {
  scenarios.run(main, autostart: false, files: start, scene)
}

pub fn with_page(sample: Page, scene: fn()) {
  bytes = page_file.encode(sample)
  with_files([("in.mlp", bytes), ("notes", "Hello")], scene)
}

// Each of these lacks only its output.
pub const commands: List<Text> = ["reduce in.mlp", "render in.mlp", "pack sketch"]

pub fn with_inputs(scene: fn()) {
  with_page(random_page(1), () => {
    write_file("sketch", "page 8 8")
    scene()
  })
}

pub fn refusal(exit_code: Int, message: Str) -> CommandResult {
  CommandResult { exit_code, stderr: "manga-layers: {message}\n" }
}

pub fn name_is_taken(output: Str) -> CommandResult {
  refusal(2, "{output}: this file exists, and --replace allows replacing it")
}

// Returns every name in the folder, with what the system says of it, and a file's bytes.
pub fn folder_state() -> List<(Text, io.Stat?, List<u8>?)> {
  main_host().run_function(() => {
    io.list_names(".").map(name => (name, io.stat_no_follow("./{name}"), read_file_bytes(name)))
  })
}

pub fn expect_reduced(drawing: Str, options: Str, expected: Str) {
  with_files([("sketch", drawing.bytes)], () => {
    expect run_command("pack sketch in.mlp") == CommandResult {}
    expect run_command("reduce in.mlp out.mlp {options}") == CommandResult { stdout: expected }
  })
}

test "the help lists each command's options" with scenarios {
  with_inputs(() => {
    for (command, mention) in [
      ("", "--gather"),
      ("", "--keep"),
      ("reduce", "--gather"),
      ("reduce", "--keep NAME"),
      ("reduce", "every inverting layer"),
      ("reduce", "--replace"),
      ("render", "--replace"),
      ("pack", "--replace"),
    ] {
      expect run_command("{command} --help").stdout.contains(mention)
    }
  })
}

test "only reduce takes --gather and --keep" with scenarios {
  option = each("--gather", "--keep Words")
  with_page(sketch.parse(talk), () => {
    write_file("sketch", talk)
    for command in ["render in.mlp", "pack sketch"] {
      expect run_command("{command} out {option}").exit_code == 2
    }

    expect read_file_bytes("out") is none
    expect run_command("reduce in.mlp notes {option} --replace").exit_code == 0
    expect read_file_bytes("notes") != "Hello".bytes
  })
}

test "each failure has its message and exit code" with scenarios {
  command = each("reduce", "reduce --gather", "render")
  with_page(random_page(1), () => {
    expect run_command("{command} notes out") == refusal(1, "notes: this isn't an .mlp page")
    expect run_command("{command} x out") == refusal(2, "\"x\": no such file or folder")
    expect run_command("{command} in.mlp ./in.mlp")
      == refusal(2, "./in.mlp: the output would replace the input")
    expect run_command("{command} in.mlp x/out").exit_code == 3
    expect read_file_bytes("in.mlp") == page_file.encode(random_page(1))
    expect read_file_bytes("out") is none
  })
}
