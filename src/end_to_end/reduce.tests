// What `reduce` saves and reports. gather.tests and keep.tests have its options.
import server/scenarios { CommandResult, read_file_bytes, run_command }
import ../loose_files { loosely_encoded }
import ../main { expect_reduced, with_files, with_page }
import ../page { View }
import ../page_file
import ../random_pages { Spread, random_page }
import ../sketch
import ../sketched_pages { lettered_face, strip_page }
import ../slow_render { slow_render }

test "reduce saves a lighter page, and prints its report" with scenarios {
  sample = strip_page("paint a; black rect 0 0 2 1; paint b; black rect 2 0 2 1; paint c lettering")
  expected = """
    Before: 3 layers, 1,066 bytes
    After:  2 layers, 545 bytes

    From the top down:
    "c" (lettering)
      apart from "a": lettering is never merged with artwork
    "a" (artwork)
      merged with "b"

    """

  with_page(sample, () => {
    expect run_command("reduce in.mlp out.mlp") == CommandResult { stdout: expected }
    expect read_file_bytes("out.mlp")?.size == 545
  })
}

test "the saved page looks like the original" (seed: u32) with scenarios {
  (sample, option) = (random_page(seed), each("", " --gather"))
  with_page(sample, () => {
    expect run_command("reduce in.mlp out.mlp{option}").exit_code == 0
    saved = page_file.decode(read_file_bytes("out.mlp") else panic("nothing was saved"))
    for view in View.all { expect slow_render(saved, view) == slow_render(sample, view) }
  })
}

test "the report names every merged layer, and says why each inversion stays apart" with scenarios {
  expect_reduced(
    lettered_face,
    "",
    """
      Before: 11 layers, 5,807 bytes
      After:  5 layers, 2,681 bytes

      From the top down:
      "Flash" (artwork, inverts)
        apart from "Line": "Flash" inverts lettering at (3, 0), and no paint there suits it both shown and hidden
      "Line" (artwork)
        apart from "Boom": lettering is never merged with artwork
      "Boom" (lettering, inverts)
        apart from "Balloon": "Boom" inverts artwork at (0, 0), which would be copied into the lettering
      "Balloon" (lettering)
        apart from "Face": lettering is never merged with artwork
      "Face" (artwork)
        merged with "Hair 1", "Hair 2", "Hair 3", "Hair 4", "Hair 5", "Hair 6"

      """,
  )
}

test "the saved file is no heavier than the one that was read, whoever wrote that" (
  seed: u32,
  spread: Spread,
) with scenarios {
  (bytes, option) = (loosely_encoded(spread.page(seed), seed), each("", " --gather"))
  with_files([("in.mlp", bytes)], () => {
    printed = run_command("reduce in.mlp out.mlp{option}").stdout.lines().map(line => "{line}")
    saved = read_file_bytes("out.mlp") else panic("nothing was saved")
    expect saved.size <= bytes.size
    expect printed[0].ends_with(", {bytes.size.with_commas()} bytes")
    expect printed[1].ends_with(", {saved.size.with_commas()} bytes")
  })
}

test "bytes that another program wasted pay for a merge" with scenarios {
  tones = sketch.parse("""
    page 128 128
    tone Across black x./..
      area rect 0 0 128 128
    tone Down black ../.x
      area rect 0 0 128 128
    """)

  tight = page_file.encode(tones)
  loose = List.filled_by(9, seed => loosely_encoded(tones, u32(seed))).max_by(file => file.size)
    else panic("there are files")

  with_files([("tight", tight), ("loose", loose)], () => {
    expect run_command("reduce tight out").stdout.contains("make the file heavier than it was")
    expect run_command("reduce loose out --replace").stdout.contains("After:  1 layer")
  })
}

const heavy_panel = """
  page 256 256
  group Panel
  mask rect 10 10 236 236
  tone Fine black x....../.......
  area rect 0 0 256 256
  tone Coarse black xx.../.....
  area rect 0 0 256 256
  paint Word lettering
  black rect 20 20 1 1
  invert Boom lettering
  area rect 32 31 1 1
  end
  """

test "a group and two tones stay as they are if the file would be heavier" with scenarios {
  expect_reduced(
    heavy_panel,
    "",
    """
      Before: 5 layers, 5,304 bytes
      After:  5 layers, 5,304 bytes

      From the top down:
      "Panel" (group)
        stays a group: ungrouping it would add 4,050 bytes, and make the file heavier than it was
          "Boom" (lettering, inverts)
            apart from "Word": "Boom" inverts what's beneath their group at (32, 31)
          "Word" (lettering)
            apart from "Coarse": lettering is never merged with artwork
          "Coarse" (artwork, tone)
            apart from "Fine": merging them would add 2,035 bytes, and make the file heavier than it was
          "Fine" (artwork, tone)

      """,
  )
}
