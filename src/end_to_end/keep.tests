// What `reduce --keep` reports: for kept words, for inversions, and for names that match no layer.
import system
import server/scenarios { CommandResult, read_file_bytes, run_command }
import ../main { expect_reduced, folder_state, name_is_taken, refusal, with_page }
import ../page_file
import ../sketch
import ../sketched_pages { strip_page, talk }

test "kept words stay out of their balloon, and their group is dissolved" with scenarios {
  expect_reduced(
    talk,
    "--keep Words",
    """
      Before: 6 layers, 3,165 bytes
      After:  4 layers, 3,147 bytes

      From the top down:
      "Sigh" (lettering)
        apart from "Words": "Words" is kept
      "Words" (lettering)
        apart from "Balloon": "Words" is kept
      "Balloon" (lettering)
        apart from "Sky": lettering is never merged with artwork
      "Sky" (artwork)
        merged with "Ink"

      """,
  )
}

test "a sigh gathers past kept words" with scenarios {
  expect_reduced(
    talk,
    "--keep Words --gather",
    """
      Before: 6 layers, 3,165 bytes
      After:  3 layers, 2,628 bytes

      From the top down:
      "Words" (lettering)
        apart from "Balloon": "Words" is kept
      "Balloon" (lettering)
        merged with "Sigh"
        apart from "Sky": lettering is never merged with artwork
      "Sky" (artwork)
        merged with "Ink"

      """,
  )
}

test "--keep may be given several times, even with the same name" with scenarios {
  expect_reduced(
    talk,
    "--keep Balloon --keep Words --keep Sky --keep Words",
    """
      Before: 6 layers, 3,165 bytes
      After:  5 layers, 3,154 bytes

      From the top down:
      "Sigh" (lettering)
        apart from "Words": "Words" is kept
      "Words" (lettering)
        apart from "Balloon": "Words" is kept
      "Balloon" (lettering)
        apart from "Ink": lettering is never merged with artwork
      "Ink" (artwork)
        apart from "Sky": "Sky" is kept
      "Sky" (artwork)

      """,
  )
}

test "one name keeps two layers, though one is blank" with scenarios {
  drawing = """
    page 16 8
    paint Fix
    black rect 0 0 4 4
    paint Word lettering
    black rect 6 0 2 2
    tone Shade black x./..
    area rect 8 0 4 8
    paint Line
    black rect 12 0 1 8
    paint Fix
    """

  expect_reduced(
    drawing,
    "--gather --keep Fix",
    """
      Before: 5 layers, 2,128 bytes
      After:  4 layers, 1,605 bytes

      From the top down:
      "Fix" (artwork)
        apart from "Shade": "Fix" is kept
        apart from "Fix": "Fix" is kept
      "Shade" (artwork)
        merged with "Line"
        apart from "Word": lettering is never merged with artwork
        apart from "Fix": "Fix" is kept
      "Word" (lettering)
        apart from "Fix": lettering is never merged with artwork
      "Fix" (artwork)

      """,
  )
}

const words_at_edge = """
  page 16 8
  paint Sky
  black rect 0 0 16 8
  group Panel
  mask rect 0 0 4 8
  paint Balloon lettering
  white rect 0 1 6 3
  paint Rim lettering
  black rect 0 4 6 1
  paint Words lettering
  black rect 2 2 3 1
  end
  """

test "a group stays if its mask hides part of the kept words, and its other layers merge"
    with scenarios {
  expect_reduced(
    words_at_edge,
    "--keep Words",
    """
      Before: 5 layers, 2,642 bytes
      After:  4 layers, 2,635 bytes

      From the top down:
      "Panel" (group)
        apart from "Sky": "Panel" stays a group
        stays a group: "Words" is kept, and the group's mask hides it at (4, 2)
          "Words" (lettering)
            apart from "Balloon": "Words" is kept
          "Balloon" (lettering)
            merged with "Rim"
      "Sky" (artwork)

      """,
  )
}

const glow = """
  page 16 8
  paint Sky
  black rect 0 0 16 1
  paint Flash
  black rect 0 7 16 1
  group Speech isolated
  invert Glow lettering
  area rect 0 2 8 1
  paint Words lettering
  black cells 0 2 1 x.x.
  end
  invert Flash
  area rect 10 2 3 1
  paint Frame
  black rect 15 2 1 1
  paint Rim
  black rect 15 4 1 1
  """

test "--keep keeps every inversion too, but not paint that shares its name" with scenarios {
  expect_reduced(
    glow,
    "--keep Words",
    """
      Before: 8 layers, 3,702 bytes
      After:  6 layers, 2,660 bytes

      From the top down:
      "Frame" (artwork)
        merged with "Rim"
        apart from "Flash": "Flash" is kept
      "Flash" (artwork, inverts)
        apart from "Speech": "Speech" stays a group
      "Speech" (isolated group)
        apart from "Sky": "Speech" stays a group
        stays a group: without it, an inversion would get out at (1, 2) with only the lettering shown
          "Words" (lettering)
            apart from "Glow": "Words" is kept
          "Glow" (lettering, inverts)
      "Sky" (artwork)
        merged with "Flash"

      """,
  )
}

test "other layers gather past the inversions that --keep keeps" with scenarios {
  expect_reduced(
    glow,
    "--keep Words --gather",
    """
      Before: 8 layers, 3,702 bytes
      After:  5 layers, 2,139 bytes

      From the top down:
      "Flash" (artwork, inverts)
        apart from "Speech": "Speech" stays a group
        apart from "Sky": "Flash" is kept
      "Speech" (isolated group)
        apart from "Sky": "Speech" stays a group
        stays a group: without it, an inversion would get out at (1, 2) with only the lettering shown
          "Words" (lettering)
            apart from "Glow": "Words" is kept
          "Glow" (lettering, inverts)
      "Sky" (artwork)
        merged with "Flash", "Frame", "Rim"

      """,
  )
}

test "without --keep, inversions are cut and merged" with scenarios {
  expect_reduced(
    glow,
    "",
    """
      Before: 8 layers, 3,702 bytes
      After:  3 layers, 1,613 bytes

      From the top down:
      "Flash" (artwork)
        merged with "Frame", "Rim"
        apart from "Glow": lettering is never merged with artwork
      "Glow" (lettering)
        merged with "Words"
        apart from "Sky": lettering is never merged with artwork
      "Sky" (artwork)
        merged with "Flash"

      """,
  )
}

fn no_layer(input: Str, name: Str) -> CommandResult {
  refusal(2, "{input}: no layer is named \"{name}\" (groups and merged names don't count)")
}

test "the first name that matches no layer is refused, and nothing is saved" with scenarios {
  with_page(sketch.parse(talk), () => {
    expect run_command("reduce in.mlp light.mlp --keep Words").exit_code == 0
    before = folder_state()
    expect run_command("reduce in.mlp light.mlp --keep Words --keep Speech")
      == no_layer("in.mlp", "Speech")
    expect run_command("reduce light.mlp again.mlp --keep Ink") == no_layer("light.mlp", "Ink")
    expect run_command("reduce in.mlp light.mlp --replace --gather --keep words --keep Moon")
      == no_layer("in.mlp", "words")
    expect folder_state() == before
  })
}

test "a damaged page is refused before an unknown name, and a taken output after it"
    with scenarios {
  with_page(sketch.parse(talk), () => {
    expect run_command("reduce notes out --keep Moon")
      == refusal(1, "notes: this isn't an .mlp page")
    expect run_command("reduce in.mlp notes --keep Moon") == no_layer("in.mlp", "Moon")
    expect run_command("reduce in.mlp notes --keep Words") == name_is_taken("notes")
  })
}

test "any name that a layer can have can be kept" with scenarios {
  name = each("", "-", "--gather", "Words, 2", " 台詞 ", "\u{10feff}")
  var sample = strip_page("paint a; paint b")
  sample.layers[1].name = name
  with_page(sample, () => {
    argument = system.decode_file_name(name)
    expect run_command("reduce in.mlp out.mlp --keep '{argument}'").exit_code == 0
    expect read_file_bytes("out.mlp") == page_file.encode(sample)

    // A byte that isn't UTF-8 is in no name, though it's escaped as the last of them.
    stray_byte = system.decode_file_name([0xff])
    expect run_command("reduce in.mlp x --keep {stray_byte}") == no_layer("in.mlp", `\x{ff}`)
  })
}
