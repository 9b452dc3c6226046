// No command reads the hidden file that an interrupted save left behind.
import file_details
import io
import sim
import system
import server/scenarios { CommandResult, main_host, read_file_bytes, run_command, write_file }
import ../main { folder_state, refusal, with_files, with_inputs }
import ../page_file
import ../random_pages { random_page }
import ../sketch

const leftover = ".out.mlp.8cf76d3d18444946.saving~"

fn must_be_renamed(input: Str) -> CommandResult {
  refusal(
    2,
    "{input}: an interrupted save left this file, and the next may remove it, so rename it first",
  )
}

test "what an interrupted save left behind is refused as an input, and is still there"
    with scenarios {
  drawing = "page 8 1\npaint Sky\nblack rect 0 0 8 1\n"
  page_bytes = page_file.encode(sketch.parse(drawing))
  (command, contents) =
    each(("pack", copy drawing.bytes), ("reduce", page_bytes), ("render", page_bytes))
  with_files([(leftover, contents)], () => {
    outcome = run_command("{command} {leftover} out.mlp")
    expect read_file_bytes(leftover) == contents
    expect outcome == must_be_renamed(leftover)
    expect read_file_bytes("out.mlp") is none
  })
}

// Lists the other names that are in the folder at some point of a save, so that a kill could leave
// them behind.
fn passing_names(output: Str, option: Str) -> List<Text> {
  var found = Set<Text>()
  before = folder_state().map(entry => entry.0)
  for operation in 1..=40 {
    (_, seen) = sim.pause_at_file_operation(
      operation,
      1m,
      () => run_command("pack sketch {output}{option}"),
      _ => folder_state().map(entry => entry.0),
    )

    if operation == 40 { expect seen is none }  // So no operation was left out.
    found.extend((seen else []).filter(name => name != output and not before.has(name)))
    main_host().run_function(() => io.remove("./{output}"))
  }

  found.keys()
}

test "any file that a save could leave is refused first, by any link and with any output"
    with scenarios {
  (saved, option) = (each("out.mlp", "ページ.png", "a".repeat(250)), each("", " --replace"))
  with_inputs(() => {
    names = passing_names(saved, option)
    expect not names.is_empty()
    for name in names {
      write_file(name, read_file_bytes(each("in.mlp", "notes")) else panic("it's there"))
      main_host().run_function(() => {
        file_details.make_symlink(system.any_path(name), "link")
        file_details.make_symlink("link", "far")
      })

      before = folder_state()
      for command in ["reduce", "reduce --keep Moon", "render", "pack"] {
        for input in [name, "./{name}", "link", "far"] {
          for output in [saved, "other", "notes", input] {
            expect run_command("{command} {input} {output}{option}") == must_be_renamed(input)
          }
        }
      }

      expect folder_state() == before
      main_host().run_function(() => {
        for path in [name, "link", "far"] { io.remove("./{path}") }
      })
    }
  })
}

test "a name that only looks like a leftover's is read, and is still there" with scenarios {
  name = each("out.mlp.saving~", ".out.mlp.saving~", leftover[1..], ".partial-tree-of-out.mlp")
  bytes = page_file.encode(random_page(1))
  with_files([(name, bytes)], () => {
    expect run_command("reduce {name} out.mlp").exit_code == 0
    expect read_file_bytes(name) == bytes
  })
}
