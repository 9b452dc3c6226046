// These tests run the real main on a simulated machine.
import file_details
import sim
import server/scenarios {
  CommandResult, check_all_or_nothing, check_concurrent, main_host, read_file_bytes, run_command,
  write_file,
}
import ./loose_files { loosely_encoded }
import ./random_pages { Spread, random_page }
import ./sketched_pages { sky_word_and_sea, strip_page }
import ./slow_render { slow_render }

fn with_page(sample: Page, scene: fn()) {
  bytes = page_file.encode(sample)
  scenarios.run(main, autostart: false, files: [("in.mlp", bytes), ("notes", "Hello")], scene)
}

fn refusal(exit_code: Int, message: Str) -> CommandResult {
  CommandResult { exit_code, stderr: "manga-layers: {message}\n" }
}

test "reduce saves a lighter page, and prints its report" with scenarios {
  sample = strip_page("paint a; black rect 0 0 2 1; paint b; black rect 2 0 2 1; paint c lettering")
  expected = """
    Before: 3 layers, 1,066 bytes
    After:  2 layers, 545 bytes

    From the top down:
    "c" (lettering)
      apart from "a": lettering is never merged with artwork
    "a" (artwork)
      merged with "b"

    """

  with_page(sample, () => {
    expect run_command("reduce in.mlp out.mlp") == CommandResult { stdout: expected }
    expect read_file_bytes("out.mlp")?.size == 545
  })
}

test "the saved page looks like the original" (seed: u32) with scenarios {
  (sample, option) = (random_page(seed), each("", " --gather"))
  with_page(sample, () => {
    expect run_command("reduce in.mlp out.mlp{option}").exit_code == 0
    saved = page_file.decode(read_file_bytes("out.mlp") else panic("nothing was saved"))
    for view in View.all { expect slow_render(saved, view) == slow_render(sample, view) }
  })
}

test "the saved file is no heavier than the one that was read, whoever wrote that" (
  seed: u32,
  spread: Spread,
) with scenarios {
  (bytes, option) = (loosely_encoded(spread.page(seed), seed), each("", " --gather"))
  scenarios.run(main, autostart: false, files: [("in.mlp", bytes)], () => {
    printed = run_command("reduce in.mlp out.mlp{option}").stdout.lines().map(line => "{line}")
    saved = read_file_bytes("out.mlp") else panic("nothing was saved")
    expect saved.size <= bytes.size
    expect printed[0].ends_with(", {bytes.size.with_commas()} bytes")
    expect printed[1].ends_with(", {saved.size.with_commas()} bytes")
  })
}

test "bytes that another program wasted pay for a merge" with scenarios {
  tones = sketch.parse("""
    page 128 128
    tone Across black x./..
      area rect 0 0 128 128
    tone Down black ../.x
      area rect 0 0 128 128
    """)

  tight = page_file.encode(tones)
  loose = List.filled_by(9, seed => loosely_encoded(tones, u32(seed))).max_by(file => file.size)
    else panic("there are files")

  scenarios.run(main, autostart: false, files: [("tight", tight), ("loose", loose)], () => {
    expect run_command("reduce tight out").stdout.contains("make the file heavier than it was")
    expect run_command("reduce loose out --replace").stdout.contains("After:  1 layer")
  })
}

test "whatever fails, the output is the old file or the new one" with scenarios {
  with_page(random_page(1), () => check_all_or_nothing("reduce in.mlp notes --replace"))
}

test "whatever fails, a new output is whole or isn't there" with scenarios {
  with_page(random_page(1), () => check_all_or_nothing("reduce in.mlp out"))
}

test "two runs with one output act as if one ran after the other" with scenarios {
  (first, second) = (each("", " --replace"), each("", " --replace"))
  with_page(
    random_page(1),
    () => check_concurrent("reduce in.mlp out{first}", "render in.mlp out{second}"),
  )
}

test "render draws the layers that are asked for" (seed: u32, view: View) with scenarios {
  sample = random_page(seed)
  with_page(sample, () => {
    expect run_command("render in.mlp out.png --show {view.name}") == CommandResult {}
    expect read_file_bytes("out.png") == png.encode(70, 66, sheet.render(sample, view))
  })
}

test "each failure has its message and exit code" with scenarios {
  command = each("reduce", "reduce --gather", "render")
  with_page(random_page(1), () => {
    expect run_command("{command} notes out") == refusal(1, "notes: this isn't an .mlp page")
    expect run_command("{command} x out") == refusal(2, "\"x\": no such file or folder")
    expect run_command("{command} in.mlp ./in.mlp")
      == refusal(2, "./in.mlp: the output would replace the input")
    expect run_command("{command} in.mlp x/out").exit_code == 3
    expect read_file_bytes("in.mlp") == page_file.encode(random_page(1))
    expect read_file_bytes("out") is none
  })
}

test "pack makes a page from a sketch, or says what's wrong with it" with scenarios {
  text = "page 9 9\npaint Lines\nblack oval 1 1 7 7\ntone Sky black x./.x\narea rect 0 0 9 4\n"
  with_page(random_page(1), () => {
    write_file("sketch", text)
    expect run_command("pack sketch out") == CommandResult {}
    expect read_file_bytes("out") == page_file.encode(sketch.parse(text))
    expect run_command("pack sketch sketch")
      == refusal(2, "sketch: the output would replace the input")
    expect run_command("pack notes out")
      == refusal(1, "notes:1: expected `page WIDTH HEIGHT`, each from 1 to 65535")
    expect run_command("pack in.mlp out") == refusal(1, "in.mlp: this isn't UTF-8 text")
  })
}

fn name_is_taken(output: Str) -> CommandResult {
  refusal(2, "{output}: this file exists, and --replace allows replacing it")
}

test "a second page that's named as the output is kept" with scenarios {
  command = each("reduce", "reduce --gather", "render")
  second = page_file.encode(random_page(2))
  with_page(random_page(1), () => {
    write_file("p2.mlp", second)
    expect run_command("{command} in.mlp p2.mlp") == name_is_taken("p2.mlp")
    expect read_file_bytes("p2.mlp") == second
  })
}

test "a second sketch that's named as the output is kept" with scenarios {
  files = [("a.sketch", "page 8 8\n".bytes), ("b.sketch", "page 9 9\n".bytes)]
  scenarios.run(main, autostart: false, files: files, () => {
    expect run_command("pack a.sketch b.sketch") == name_is_taken("b.sketch")
    expect read_file_bytes("b.sketch") == "page 9 9\n".bytes
  })
}

// Each of these lacks only its output.
const commands: List<Text> = ["reduce in.mlp", "render in.mlp", "pack sketch"]

fn with_inputs(scene: fn()) {
  with_page(random_page(1), () => {
    write_file("sketch", "page 8 8")
    scene()
  })
}

// What may have an output's name already.
type Occupant = file | empty_file | read_only_file | hard_link | link_to_file | link_to_nothing

fn Occupant.put(self, path: Path) {
  main_host().run_function(() => {
    match self {
      :file | :read_only_file => io.save_new(path, "Drawn by hand")
      :empty_file => io.save_new(path, "")
      :hard_link => file_details.make_hard_link("notes", path)
      :link_to_file => file_details.make_symlink("notes", path)
      :link_to_nothing => file_details.make_symlink("nothing", path)
    }

    if self == :read_only_file { file_details.chmod(path, 0o444) }
  })
}

// Returns every name in the folder, with what the system says of it, and a file's bytes.
fn folder_state() -> List<(Text, io.Stat?, List<u8>?)> {
  main_host().run_function(() => {
    io.list_names(".").map(name => (name, io.stat_no_follow("./{name}"), read_file_bytes(name)))
  })
}

test "without --replace, a name that's taken is refused, and nothing changes" with scenarios {
  (command, occupant) = (each(commands), each(Occupant.all))
  with_inputs(() => {
    occupant.put("out")
    main_host().edit_disk(disk => { disk.free_bytes = each(0, 1_000_000) })
    before = folder_state()
    expect run_command("{command} out") == name_is_taken("out")
    expect folder_state() == before
  })
}

test "a file that turns up at any point of a command is kept" with scenarios {
  (command, operation) = (each(commands), each(1..=40))
  with_inputs(() => {
    (outcome, has_turned_up) = sim.pause_at_file_operation(
      operation,
      1m,
      () => run_command("{command} out"),
      _ => {
        is_free = read_file_bytes("out") is none
        if is_free { write_file("out", "Drawn by hand") }
        is_free
      },
    )

    if operation == 40 { expect has_turned_up is none }  // So no operation was left out.
    if has_turned_up == true {
      expect outcome == name_is_taken("out")
      expect read_file_bytes("out") == "Drawn by hand".bytes
    } else {
      expect outcome.exit_code == 0
    }
  })
}

test "a folder that gives way to a file at any point of a command doesn't cost that file"
    with scenarios {
  operation = each(1..=20)
  with_inputs(() => {
    main_host().run_function(() => io.make_folders("out"))
    (outcome, swapped) = sim.pause_at_file_operation(
      operation,
      1m,
      () => run_command("pack sketch out"),
      _ => {
        main_host().run_function(() => io.remove("out"))
        Occupant.file.put("out")
      },
    )

    if operation == 20 { expect swapped is none }  // So no operation was left out.
    expect outcome == name_is_taken("out") or outcome == refusal(3, "\"out\": it's a folder")
    if swapped is not none { expect read_file_bytes("out") == "Drawn by hand".bytes }
  })
}

test "--replace saves and prints what a free name would get" with scenarios {
  command = each(commands)
  occupant = each(Occupant.all.filter(occupant => occupant != :read_only_file))
  with_inputs(() => {
    plain = run_command("{command} free")
    expect plain.exit_code == 0
    occupant.put("taken")
    for output in ["taken", "new"] {
      expect run_command("{command} {output} --replace") == plain
      expect main_host().run_function(() => io.read("./{output}")) == read_file_bytes("free")
    }
  })
}

test "--replace lifts no other refusal, and each comes before that of a taken name" with scenarios {
  (command, option) = (each(commands), each("", " --replace"))
  (name, some(input)) = command.cut(' ') else panic("each command has an input")
  with_inputs(() => {
    main_host().run_function(() => {
      file_details.make_hard_link("./{input}", "hard")
      file_details.make_symlink("hard", "link")
      io.make_folders("folder")
    })

    before = folder_state()
    for output in [input, "link", "hard"] {
      expect run_command("{command} {output}{option}")
        == refusal(2, "{output}: the output would replace the input")
    }

    expect run_command("{name} notes sketch{option}").exit_code == 1
    expect run_command("{name} x notes{option}") == refusal(2, "\"x\": no such file or folder")
    expect run_command("{command} folder{option}") == refusal(3, "\"folder\": it's a folder")
    expect folder_state() == before
  })
}

test "an editor's session in a folder of two pages" with scenarios {
  sky = "Before: 1 layer, 538 bytes\nAfter:  1 layer, 538 bytes\n\nFrom the top down:\n\"Sky\" (artwork)\n"
  merged = """
    Before: 2 layers, 1,064 bytes
    After:  1 layer, 543 bytes

    From the top down:
    "Fill" (artwork)
      merged with "Ink"

    """

  scenarios.run(main, autostart: false, () => {
    write_file(
      "a.sketch",
      "page 8 8\npaint Fill\nblack rect 0 0 4 4\npaint Ink\nblack rect 4 4 4 4\n",
    )
    write_file("b.sketch", "page 8 8\npaint Sky\nblack rect 0 0 8 2\n")
    expect run_command("pack a.sketch p1.mlp") == CommandResult {}
    expect run_command("pack b.sketch p2.mlp --replace") == CommandResult {}
    expect run_command("reduce p1.mlp p2.mlp") == name_is_taken("p2.mlp")
    expect run_command("render p1.mlp p2.mlp") == name_is_taken("p2.mlp")
    expect run_command("reduce p2.mlp light.mlp") == CommandResult { stdout: sky }
    expect run_command("reduce p1.mlp light.mlp --replace") == CommandResult { stdout: merged }
    expect run_command("reduce p1.mlp p1.mlp --replace")
      == refusal(2, "p1.mlp: the output would replace the input")
  })
}

test "the help lists each command's options" with scenarios {
  with_inputs(() => {
    for (command, mention) in [
      ("", "--gather"),
      ("", "--keep"),
      ("reduce", "--gather"),
      ("reduce", "--keep NAME"),
      ("reduce", "every inverting layer"),
      ("reduce", "--replace"),
      ("render", "--replace"),
      ("pack", "--replace"),
    ] {
      expect run_command("{command} --help").stdout.contains(mention)
    }
  })
}

test "only reduce takes --gather and --keep" with scenarios {
  option = each("--gather", "--keep Words")
  with_page(sketch.parse(talk), () => {
    write_file("sketch", talk)
    for command in ["render in.mlp", "pack sketch"] {
      expect run_command("{command} out {option}").exit_code == 2
    }

    expect read_file_bytes("out") is none
    expect run_command("reduce in.mlp notes {option} --replace").exit_code == 0
    expect read_file_bytes("notes") != "Hello".bytes
  })
}

fn expect_reduced(drawing: Str, options: Str, expected: Str) {
  scenarios.run(main, autostart: false, files: [("sketch", drawing.bytes)], () => {
    expect run_command("pack sketch in.mlp") == CommandResult {}
    expect run_command("reduce in.mlp out.mlp {options}") == CommandResult { stdout: expected }
  })
}

test "two panels gather, and a hand stays over its balloon" with scenarios {
  drawing = """
    page 16 8
    paint "Sky 1"
    black rect 0 0 8 8
    paint "Balloon 1" lettering
    white rect 1 1 4 4
    paint "Sky 2"
    black rect 8 0 8 8
    paint "Balloon 2" lettering
    white rect 9 1 4 4
    paint Hand
    white rect 11 3 4 4
    white rect 9 4 2 1
    """

  expect_reduced(
    drawing,
    "--gather",
    """
      Before: 5 layers, 2,649 bytes
      After:  3 layers, 1,609 bytes

      From the top down:
      "Hand" (artwork)
        apart from "Balloon 1": lettering is never merged with artwork
        can't pass "Balloon 1": they overlap at (11, 3)
      "Balloon 1" (lettering)
        merged with "Balloon 2"
        apart from "Sky 1": lettering is never merged with artwork
      "Sky 1" (artwork)
        merged with "Sky 2"

      """,
  )
}

test "blank layers, dots and masks leave room to gather" with scenarios {
  drawing = """
    page 16 8
    paint Ground
    black rect 0 0 16 8
    paint Blank lettering
    paint "Ink 1"
    white rect 2 6 1 2
    paint "Ink 2"
    white rect 4 6 1 2
    paint "Ink 3"
    white rect 6 6 1 2
    paint "Ink 4"
    white rect 8 6 1 2
    paint "Ink 5"
    white rect 10 6 1 2
    paint "Word 1" lettering
    white rect 1 0 1 4
    tone Dots white x./..
    area rect 0 0 4 4
    paint "Word 2" lettering
    white rect 8 0 2 2
    paint Hair
    mask rect 10 0 2 4
    white rect 8 0 4 4
    """

  expect_reduced(
    drawing,
    "--gather",
    """
      Before: 11 layers, 5,796 bytes
      After:  2 layers, 1,632 bytes

      From the top down:
      "Blank" (lettering)
        merged with "Word 1", "Word 2"
        apart from "Ground": lettering is never merged with artwork
      "Ground" (artwork)
        merged with "Ink 1", "Ink 2", "Ink 3", "Ink 4", "Ink 5" and 2 more

      """,
  )
}

test "layers gather around a group that stays" with scenarios {
  drawing = """
    page 16 8
    paint Wall
    black rect 0 0 8 8
    paint "Word 1" lettering
    white rect 1 1 2 2
    invert Flash
    area rect 2 2 2 2
    group Inset isolated
    paint Sign lettering
    black rect 12 0 1 1
    invert Glow
    area rect 12 0 1 1
    end
    paint Frame
    black rect 10 0 6 1
    paint "Word 2" lettering
    white rect 0 6 1 1
    paint Spark
    white rect 6 6 1 1
    paint "Word 3" lettering
    white rect 2 6 1 1
    invert Shine
    area rect 5 0 1 1
    """

  expect_reduced(
    drawing,
    "--gather",
    """
      Before: 11 layers, 5,276 bytes
      After:  7 layers, 3,713 bytes

      From the top down:
      "Frame" (artwork)
        apart from "Inset": "Inset" stays a group
        can't pass "Inset": they overlap at (12, 0)
      "Inset" (isolated group)
        apart from "Flash": "Inset" stays a group
        stays a group: without it, an inversion would get out at (12, 0) with the lettering hidden
          "Glow" (artwork, inverts)
            apart from "Sign": lettering is never merged with artwork
          "Sign" (lettering)
      "Flash" (artwork, inverts)
        apart from "Word 1": lettering is never merged with artwork
        can't pass "Word 1": they overlap at (2, 2)
      "Word 1" (lettering)
        merged with "Word 2", "Word 3"
        apart from "Wall": lettering is never merged with artwork
      "Wall" (artwork)
        merged with "Spark", "Shine"

      """,
  )
}

test "tones that would be too heavy together aren't gathered" with scenarios {
  expect_reduced(
    sky_word_and_sea,
    "--gather",
    """
      Before: 3 layers, 585 bytes
      After:  3 layers, 585 bytes

      From the top down:
      "Sea" (artwork, tone)
        apart from "Word": lettering is never merged with artwork
        apart from "Sky": merging them would add 3,587 bytes, and make the file heavier than it was
      "Word" (lettering)
        apart from "Sky": lettering is never merged with artwork
      "Sky" (artwork, tone)

      """,
  )
}

const talk = """
  page 16 8
  paint Sky
  black rect 0 0 16 8
  paint Ink
  white rect 0 7 16 1
  group Speech
  paint Balloon lettering
  white rect 1 1 6 5
  paint Words lettering
  mask rect 2 2 2 2
  black rect 2 2 4 2
  end
  paint Sigh lettering
  white rect 10 1 2 2
  """

test "kept words stay out of their balloon, and their group is dissolved" with scenarios {
  expect_reduced(
    talk,
    "--keep Words",
    """
      Before: 6 layers, 3,165 bytes
      After:  4 layers, 3,147 bytes

      From the top down:
      "Sigh" (lettering)
        apart from "Words": "Words" is kept
      "Words" (lettering)
        apart from "Balloon": "Words" is kept
      "Balloon" (lettering)
        apart from "Sky": lettering is never merged with artwork
      "Sky" (artwork)
        merged with "Ink"

      """,
  )
}

test "a sigh gathers past kept words" with scenarios {
  expect_reduced(
    talk,
    "--keep Words --gather",
    """
      Before: 6 layers, 3,165 bytes
      After:  3 layers, 2,628 bytes

      From the top down:
      "Words" (lettering)
        apart from "Balloon": "Words" is kept
      "Balloon" (lettering)
        merged with "Sigh"
        apart from "Sky": lettering is never merged with artwork
      "Sky" (artwork)
        merged with "Ink"

      """,
  )
}

test "--keep may be given several times, even with the same name" with scenarios {
  expect_reduced(
    talk,
    "--keep Balloon --keep Words --keep Sky --keep Words",
    """
      Before: 6 layers, 3,165 bytes
      After:  5 layers, 3,154 bytes

      From the top down:
      "Sigh" (lettering)
        apart from "Words": "Words" is kept
      "Words" (lettering)
        apart from "Balloon": "Words" is kept
      "Balloon" (lettering)
        apart from "Ink": lettering is never merged with artwork
      "Ink" (artwork)
        apart from "Sky": "Sky" is kept
      "Sky" (artwork)

      """,
  )
}

test "one name keeps two layers, though one is blank" with scenarios {
  drawing = """
    page 16 8
    paint Fix
    black rect 0 0 4 4
    paint Word lettering
    black rect 6 0 2 2
    tone Shade black x./..
    area rect 8 0 4 8
    paint Line
    black rect 12 0 1 8
    paint Fix
    """

  expect_reduced(
    drawing,
    "--gather --keep Fix",
    """
      Before: 5 layers, 2,128 bytes
      After:  4 layers, 1,605 bytes

      From the top down:
      "Fix" (artwork)
        apart from "Shade": "Fix" is kept
        apart from "Fix": "Fix" is kept
      "Shade" (artwork)
        merged with "Line"
        apart from "Word": lettering is never merged with artwork
        apart from "Fix": "Fix" is kept
      "Word" (lettering)
        apart from "Fix": lettering is never merged with artwork
      "Fix" (artwork)

      """,
  )
}

fn no_layer(input: Str, name: Str) -> CommandResult {
  refusal(2, "{input}: no layer is named \"{name}\" (groups and merged names don't count)")
}

test "the first name that matches no layer is refused, and nothing is saved" with scenarios {
  with_page(sketch.parse(talk), () => {
    expect run_command("reduce in.mlp light.mlp --keep Words").exit_code == 0
    before = folder_state()
    expect run_command("reduce in.mlp light.mlp --keep Words --keep Speech")
      == no_layer("in.mlp", "Speech")
    expect run_command("reduce light.mlp again.mlp --keep Ink") == no_layer("light.mlp", "Ink")
    expect run_command("reduce in.mlp light.mlp --replace --gather --keep words --keep Moon")
      == no_layer("in.mlp", "words")
    expect folder_state() == before
  })
}

test "a damaged page is refused before an unknown name, and a taken output after it"
    with scenarios {
  with_page(sketch.parse(talk), () => {
    expect run_command("reduce notes out --keep Moon")
      == refusal(1, "notes: this isn't an .mlp page")
    expect run_command("reduce in.mlp notes --keep Moon") == no_layer("in.mlp", "Moon")
    expect run_command("reduce in.mlp notes --keep Words") == name_is_taken("notes")
  })
}

test "any name that a layer can have can be kept" with scenarios {
  name = each("", "-", "--gather", "Words, 2", " 台詞 ", "\u{10feff}")
  var sample = strip_page("paint a; paint b")
  sample.layers[1].name = name
  with_page(sample, () => {
    argument = system.decode_file_name(name)
    expect run_command("reduce in.mlp out.mlp --keep '{argument}'").exit_code == 0
    expect read_file_bytes("out.mlp") == page_file.encode(sample)

    // A byte that isn't UTF-8 is in no name, though it's escaped as the last of them.
    stray_byte = system.decode_file_name([0xff])
    expect run_command("reduce in.mlp x --keep {stray_byte}") == no_layer("in.mlp", `\x{ff}`)
  })
}

test "a page that's typed with Japanese input keeps its lettering" with scenarios {
  drawing = """
    #A page typed with Japanese input
    page 16 8
    paint "夜\u{3000}空" # the sky
    \u{3000}black rect 0 0 16 8 #all of it
    paint Star#1 #
    white\u{3000}rect 14 0 1 1
    paint 吹き出し\u{3000}lettering
    white rect 1 1 4 4
    paint "Balloon #2"\u{a0}lettering\u{3000}#\u{3000}the reply
    white rect 8 1 4 4
    """

  expect_reduced(
    drawing,
    "",
    """
      Before: 4 layers, 2,132 bytes
      After:  2 layers, 1,606 bytes

      From the top down:
      "吹き出し" (lettering)
        merged with "Balloon #2"
        apart from "夜\u{3000}空": lettering is never merged with artwork
      "夜\u{3000}空" (artwork)
        merged with "Star#1"

      """,
  )
}

test "a name that would start a comment is refused, until it's quoted" with scenarios {
  drawing =
    "page 8 1\npaint Sky\nblack rect 0 0 8 1\npaint Balloon #2 lettering\nwhite rect 2 0 4 1"
  scenarios.run(main, autostart: false, files: [("sketch", drawing.bytes)], () => {
    expect run_command("pack sketch out") == refusal(
      1,
      "sketch:4: quote the name if `#` is part of it, or put a space after a comment's `#`",
    )
    expect read_file_bytes("out") is none
  })
}

const glow = """
  page 16 8
  paint Sky
  black rect 0 0 16 1
  paint Flash
  black rect 0 7 16 1
  group Speech isolated
  invert Glow lettering
  area rect 0 2 8 1
  paint Words lettering
  black cells 0 2 1 x.x.
  end
  invert Flash
  area rect 10 2 3 1
  paint Frame
  black rect 15 2 1 1
  paint Rim
  black rect 15 4 1 1
  """

test "--keep keeps every inversion too, but not paint that shares its name" with scenarios {
  expect_reduced(
    glow,
    "--keep Words",
    """
      Before: 8 layers, 3,702 bytes
      After:  6 layers, 2,660 bytes

      From the top down:
      "Frame" (artwork)
        merged with "Rim"
        apart from "Flash": "Flash" is kept
      "Flash" (artwork, inverts)
        apart from "Speech": "Speech" stays a group
      "Speech" (isolated group)
        apart from "Sky": "Speech" stays a group
        stays a group: without it, an inversion would get out at (1, 2) with only the lettering shown
          "Words" (lettering)
            apart from "Glow": "Words" is kept
          "Glow" (lettering, inverts)
      "Sky" (artwork)
        merged with "Flash"

      """,
  )
}

test "other layers gather past the inversions that --keep keeps" with scenarios {
  expect_reduced(
    glow,
    "--keep Words --gather",
    """
      Before: 8 layers, 3,702 bytes
      After:  5 layers, 2,139 bytes

      From the top down:
      "Flash" (artwork, inverts)
        apart from "Speech": "Speech" stays a group
        apart from "Sky": "Flash" is kept
      "Speech" (isolated group)
        apart from "Sky": "Speech" stays a group
        stays a group: without it, an inversion would get out at (1, 2) with only the lettering shown
          "Words" (lettering)
            apart from "Glow": "Words" is kept
          "Glow" (lettering, inverts)
      "Sky" (artwork)
        merged with "Flash", "Frame", "Rim"

      """,
  )
}

test "without --keep, inversions are cut and merged" with scenarios {
  expect_reduced(
    glow,
    "",
    """
      Before: 8 layers, 3,702 bytes
      After:  3 layers, 1,613 bytes

      From the top down:
      "Flash" (artwork)
        merged with "Frame", "Rim"
        apart from "Glow": lettering is never merged with artwork
      "Glow" (lettering)
        merged with "Words"
        apart from "Sky": lettering is never merged with artwork
      "Sky" (artwork)
        merged with "Flash"

      """,
  )
}

const leftover = ".out.mlp.8cf76d3d18444946.saving~"

fn must_be_renamed(input: Str) -> CommandResult {
  refusal(
    2,
    "{input}: an interrupted save left this file, and the next may remove it, so rename it first",
  )
}

test "what an interrupted save left behind is refused as an input, and is still there"
    with scenarios {
  drawing = "page 8 1\npaint Sky\nblack rect 0 0 8 1\n"
  page_bytes = page_file.encode(sketch.parse(drawing))
  (command, contents) =
    each(("pack", copy drawing.bytes), ("reduce", page_bytes), ("render", page_bytes))
  scenarios.run(main, autostart: false, files: [(leftover, contents)], () => {
    outcome = run_command("{command} {leftover} out.mlp")
    expect read_file_bytes(leftover) == contents
    expect outcome == must_be_renamed(leftover)
    expect read_file_bytes("out.mlp") is none
  })
}

// Lists the other names that are in the folder at some point of a save, so that a kill could leave
// them behind.
fn passing_names(output: Str, option: Str) -> List<Text> {
  var found = Set<Text>()
  before = folder_state().map(entry => entry.0)
  for operation in 1..=40 {
    (_, seen) = sim.pause_at_file_operation(
      operation,
      1m,
      () => run_command("pack sketch {output}{option}"),
      _ => folder_state().map(entry => entry.0),
    )

    if operation == 40 { expect seen is none }  // So no operation was left out.
    found.extend((seen else []).filter(name => name != output and not before.has(name)))
    main_host().run_function(() => io.remove("./{output}"))
  }

  found.keys()
}

test "any file that a save could leave is refused first, by any link and with any output"
    with scenarios {
  (saved, option) = (each("out.mlp", "ページ.png", "a".repeat(250)), each("", " --replace"))
  with_inputs(() => {
    names = passing_names(saved, option)
    expect not names.is_empty()
    for name in names {
      write_file(name, read_file_bytes(each("in.mlp", "notes")) else panic("it's there"))
      main_host().run_function(() => {
        file_details.make_symlink(system.any_path(name), "link")
        file_details.make_symlink("link", "far")
      })

      before = folder_state()
      for command in ["reduce", "reduce --keep Moon", "render", "pack"] {
        for input in [name, "./{name}", "link", "far"] {
          for output in [saved, "other", "notes", input] {
            expect run_command("{command} {input} {output}{option}") == must_be_renamed(input)
          }
        }
      }

      expect folder_state() == before
      main_host().run_function(() => {
        for path in [name, "link", "far"] { io.remove("./{path}") }
      })
    }
  })
}

test "a name that only looks like a leftover's is read, and is still there" with scenarios {
  name = each("out.mlp.saving~", ".out.mlp.saving~", leftover[1..], ".partial-tree-of-out.mlp")
  bytes = page_file.encode(random_page(1))
  scenarios.run(main, autostart: false, files: [(name, bytes)], () => {
    expect run_command("reduce {name} out.mlp").exit_code == 0
    expect read_file_bytes(name) == bytes
  })
}

const face = """
  page 16 8
  paint Face
  black rect 0 0 4 1
  paint "Hair 1"
  black rect 1 4 1 1
  paint "Hair 2"
  black rect 2 4 1 1
  paint "Hair 3"
  black rect 3 4 1 1
  paint "Hair 4"
  black rect 4 4 1 1
  paint "Hair 5"
  black rect 5 4 1 1
  paint "Hair 6"
  black rect 6 4 1 1
  paint Balloon lettering
  white rect 2 0 4 1
  invert Boom lettering
  area rect 0 0 1 1
  paint Line
  black rect 7 0 1 1
  invert Flash
  area rect 3 0 1 1
  """

test "the report names every merged layer, and says why each inversion stays apart" with scenarios {
  expect_reduced(
    face,
    "",
    """
      Before: 11 layers, 5,807 bytes
      After:  5 layers, 2,681 bytes

      From the top down:
      "Flash" (artwork, inverts)
        apart from "Line": "Flash" inverts lettering at (3, 0), and no paint there suits it both shown and hidden
      "Line" (artwork)
        apart from "Boom": lettering is never merged with artwork
      "Boom" (lettering, inverts)
        apart from "Balloon": "Boom" inverts artwork at (0, 0), which would be copied into the lettering
      "Balloon" (lettering)
        apart from "Face": lettering is never merged with artwork
      "Face" (artwork)
        merged with "Hair 1", "Hair 2", "Hair 3", "Hair 4", "Hair 5", "Hair 6"

      """,
  )
}

test "render saves nothing if its output's folder is missing, or its input isn't a page"
    with scenarios {
  scenarios.run(main, autostart: false, files: [("face.sketch", face.bytes)], () => {
    expect run_command("pack face.sketch face.mlp") == CommandResult {}
    expect run_command("reduce face.mlp light.mlp").exit_code == 0
    before = folder_state()
    expect run_command("render light.mlp missing/bare.png --show artwork")
      == refusal(3, "\"missing/bare.png\": no such file or folder")
    expect run_command("render face.sketch light.mlp")
      == refusal(1, "face.sketch: this isn't an .mlp page")
    expect folder_state() == before
  })
}

const words_at_edge = """
  page 16 8
  paint Sky
  black rect 0 0 16 8
  group Panel
  mask rect 0 0 4 8
  paint Balloon lettering
  white rect 0 1 6 3
  paint Rim lettering
  black rect 0 4 6 1
  paint Words lettering
  black rect 2 2 3 1
  end
  """

test "a group stays if its mask hides part of the kept words, and its other layers merge"
    with scenarios {
  expect_reduced(
    words_at_edge,
    "--keep Words",
    """
      Before: 5 layers, 2,642 bytes
      After:  4 layers, 2,635 bytes

      From the top down:
      "Panel" (group)
        apart from "Sky": "Panel" stays a group
        stays a group: "Words" is kept, and the group's mask hides it at (4, 2)
          "Words" (lettering)
            apart from "Balloon": "Words" is kept
          "Balloon" (lettering)
            merged with "Rim"
      "Sky" (artwork)

      """,
  )
}

const heavy_panel = """
  page 256 256
  group Panel
  mask rect 10 10 236 236
  tone Fine black x....../.......
  area rect 0 0 256 256
  tone Coarse black xx.../.....
  area rect 0 0 256 256
  paint Word lettering
  black rect 20 20 1 1
  invert Boom lettering
  area rect 32 31 1 1
  end
  """

test "a group and two tones stay as they are if the file would be heavier" with scenarios {
  expect_reduced(
    heavy_panel,
    "",
    """
      Before: 5 layers, 5,304 bytes
      After:  5 layers, 5,304 bytes

      From the top down:
      "Panel" (group)
        stays a group: ungrouping it would add 4,050 bytes, and make the file heavier than it was
          "Boom" (lettering, inverts)
            apart from "Word": "Boom" inverts what's beneath their group at (32, 31)
          "Word" (lettering)
            apart from "Coarse": lettering is never merged with artwork
          "Coarse" (artwork, tone)
            apart from "Fine": merging them would add 2,035 bytes, and make the file heavier than it was
          "Fine" (artwork, tone)

      """,
  )
}
