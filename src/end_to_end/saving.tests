// Which outputs a command refuses, and that a save is whole whatever happens.
import file_details
import io
import sim
import server/scenarios {
  CommandResult, check_all_or_nothing, check_concurrent, main_host, read_file_bytes, run_command,
  write_file,
}
import ../main {
  commands, folder_state, name_is_taken, refusal, with_files, with_inputs, with_page,
}
import ../page_file
import ../random_pages { random_page }

test "a second page that's named as the output is kept" with scenarios {
  command = each("reduce", "reduce --gather", "render")
  second = page_file.encode(random_page(2))
  with_page(random_page(1), () => {
    write_file("p2.mlp", second)
    expect run_command("{command} in.mlp p2.mlp") == name_is_taken("p2.mlp")
    expect read_file_bytes("p2.mlp") == second
  })
}

test "a second sketch that's named as the output is kept" with scenarios {
  files = [("a.sketch", "page 8 8\n".bytes), ("b.sketch", "page 9 9\n".bytes)]
  with_files(files, () => {
    expect run_command("pack a.sketch b.sketch") == name_is_taken("b.sketch")
    expect read_file_bytes("b.sketch") == "page 9 9\n".bytes
  })
}

test "an editor's session in a folder of two pages" with scenarios {
  sky = "Before: 1 layer, 538 bytes\nAfter:  1 layer, 538 bytes\n\nFrom the top down:\n\"Sky\" (artwork)\n"
  merged = """
    Before: 2 layers, 1,064 bytes
    After:  1 layer, 543 bytes

    From the top down:
    "Fill" (artwork)
      merged with "Ink"

    """

  with_files([], () => {
    write_file(
      "a.sketch",
      "page 8 8\npaint Fill\nblack rect 0 0 4 4\npaint Ink\nblack rect 4 4 4 4\n",
    )
    write_file("b.sketch", "page 8 8\npaint Sky\nblack rect 0 0 8 2\n")
    expect run_command("pack a.sketch p1.mlp") == CommandResult {}
    expect run_command("pack b.sketch p2.mlp --replace") == CommandResult {}
    expect run_command("reduce p1.mlp p2.mlp") == name_is_taken("p2.mlp")
    expect run_command("render p1.mlp p2.mlp") == name_is_taken("p2.mlp")
    expect run_command("reduce p2.mlp light.mlp") == CommandResult { stdout: sky }
    expect run_command("reduce p1.mlp light.mlp --replace") == CommandResult { stdout: merged }
    expect run_command("reduce p1.mlp p1.mlp --replace")
      == refusal(2, "p1.mlp: the output would replace the input")
  })
}

// What may have an output's name already.
type Occupant = file | empty_file | read_only_file | hard_link | link_to_file | link_to_nothing

fn Occupant.put(self, path: Path) {
  main_host().run_function(() => {
    match self {
      :file | :read_only_file => io.save_new(path, "Drawn by hand")
      :empty_file => io.save_new(path, "")
      :hard_link => file_details.make_hard_link("notes", path)
      :link_to_file => file_details.make_symlink("notes", path)
      :link_to_nothing => file_details.make_symlink("nothing", path)
    }

    if self == :read_only_file { file_details.chmod(path, 0o444) }
  })
}

test "without --replace, a name that's taken is refused, and nothing changes" with scenarios {
  (command, occupant) = (each(commands), each(Occupant.all))
  with_inputs(() => {
    occupant.put("out")
    main_host().edit_disk(disk => { disk.free_bytes = each(0, 1_000_000) })
    before = folder_state()
    expect run_command("{command} out") == name_is_taken("out")
    expect folder_state() == before
  })
}

test "--replace saves and prints what a free name would get" with scenarios {
  command = each(commands)
  occupant = each(Occupant.all.filter(occupant => occupant != :read_only_file))
  with_inputs(() => {
    plain = run_command("{command} free")
    expect plain.exit_code == 0
    occupant.put("taken")
    for output in ["taken", "new"] {
      expect run_command("{command} {output} --replace") == plain
      expect main_host().run_function(() => io.read("./{output}")) == read_file_bytes("free")
    }
  })
}

test "--replace lifts no other refusal, and each comes before that of a taken name" with scenarios {
  (command, option) = (each(commands), each("", " --replace"))
  (name, some(input)) = command.cut(' ') else panic("each command has an input")
  with_inputs(() => {
    main_host().run_function(() => {
      file_details.make_hard_link("./{input}", "hard")
      file_details.make_symlink("hard", "link")
      io.make_folders("folder")
    })

    before = folder_state()
    for output in [input, "link", "hard"] {
      expect run_command("{command} {output}{option}")
        == refusal(2, "{output}: the output would replace the input")
    }

    expect run_command("{name} notes sketch{option}").exit_code == 1
    expect run_command("{name} x notes{option}") == refusal(2, "\"x\": no such file or folder")
    expect run_command("{command} folder{option}") == refusal(3, "\"folder\": it's a folder")
    expect folder_state() == before
  })
}

test "a file that turns up at any point of a command is kept" with scenarios {
  (command, operation) = (each(commands), each(1..=40))
  with_inputs(() => {
    (outcome, has_turned_up) = sim.pause_at_file_operation(
      operation,
      1m,
      () => run_command("{command} out"),
      _ => {
        is_free = read_file_bytes("out") is none
        if is_free { write_file("out", "Drawn by hand") }
        is_free
      },
    )

    if operation == 40 { expect has_turned_up is none }  // So no operation was left out.
    if has_turned_up == true {
      expect outcome == name_is_taken("out")
      expect read_file_bytes("out") == "Drawn by hand".bytes
    } else {
      expect outcome.exit_code == 0
    }
  })
}

test "a folder that gives way to a file at any point of a command doesn't cost that file"
    with scenarios {
  operation = each(1..=20)
  with_inputs(() => {
    main_host().run_function(() => io.make_folders("out"))
    (outcome, swapped) = sim.pause_at_file_operation(
      operation,
      1m,
      () => run_command("pack sketch out"),
      _ => {
        main_host().run_function(() => io.remove("out"))
        Occupant.file.put("out")
      },
    )

    if operation == 20 { expect swapped is none }  // So no operation was left out.
    expect outcome == name_is_taken("out") or outcome == refusal(3, "\"out\": it's a folder")
    if swapped is not none { expect read_file_bytes("out") == "Drawn by hand".bytes }
  })
}

test "two runs with one output act as if one ran after the other" with scenarios {
  (first, second) = (each("", " --replace"), each("", " --replace"))
  with_page(
    random_page(1),
    () => check_concurrent("reduce in.mlp out{first}", "render in.mlp out{second}"),
  )
}

test "whatever fails, the output is the old file or the new one" with scenarios {
  with_page(random_page(1), () => check_all_or_nothing("reduce in.mlp notes --replace"))
}

test "whatever fails, a new output is whole or isn't there" with scenarios {
  with_page(random_page(1), () => check_all_or_nothing("reduce in.mlp out"))
}
