// What `reduce --gather` reports.
import server/scenarios
import ../main { expect_reduced }
import ../sketched_pages { sky_word_and_sea }

test "two panels gather, and a hand stays over its balloon" with scenarios {
  drawing = """
    page 16 8
    paint "Sky 1"
    black rect 0 0 8 8
    paint "Balloon 1" lettering
    white rect 1 1 4 4
    paint "Sky 2"
    black rect 8 0 8 8
    paint "Balloon 2" lettering
    white rect 9 1 4 4
    paint Hand
    white rect 11 3 4 4
    white rect 9 4 2 1
    """

  expect_reduced(
    drawing,
    "--gather",
    """
      Before: 5 layers, 2,649 bytes
      After:  3 layers, 1,609 bytes

      From the top down:
      "Hand" (artwork)
        apart from "Balloon 1": lettering is never merged with artwork
        can't pass "Balloon 1": they overlap at (11, 3)
      "Balloon 1" (lettering)
        merged with "Balloon 2"
        apart from "Sky 1": lettering is never merged with artwork
      "Sky 1" (artwork)
        merged with "Sky 2"

      """,
  )
}

test "blank layers, dots and masks leave room to gather" with scenarios {
  drawing = """
    page 16 8
    paint Ground
    black rect 0 0 16 8
    paint Blank lettering
    paint "Ink 1"
    white rect 2 6 1 2
    paint "Ink 2"
    white rect 4 6 1 2
    paint "Ink 3"
    white rect 6 6 1 2
    paint "Ink 4"
    white rect 8 6 1 2
    paint "Ink 5"
    white rect 10 6 1 2
    paint "Word 1" lettering
    white rect 1 0 1 4
    tone Dots white x./..
    area rect 0 0 4 4
    paint "Word 2" lettering
    white rect 8 0 2 2
    paint Hair
    mask rect 10 0 2 4
    white rect 8 0 4 4
    """

  expect_reduced(
    drawing,
    "--gather",
    """
      Before: 11 layers, 5,796 bytes
      After:  2 layers, 1,632 bytes

      From the top down:
      "Blank" (lettering)
        merged with "Word 1", "Word 2"
        apart from "Ground": lettering is never merged with artwork
      "Ground" (artwork)
        merged with "Ink 1", "Ink 2", "Ink 3", "Ink 4", "Ink 5" and 2 more

      """,
  )
}

test "layers gather around a group that stays" with scenarios {
  drawing = """
    page 16 8
    paint Wall
    black rect 0 0 8 8
    paint "Word 1" lettering
    white rect 1 1 2 2
    invert Flash
    area rect 2 2 2 2
    group Inset isolated
    paint Sign lettering
    black rect 12 0 1 1
    invert Glow
    area rect 12 0 1 1
    end
    paint Frame
    black rect 10 0 6 1
    paint "Word 2" lettering
    white rect 0 6 1 1
    paint Spark
    white rect 6 6 1 1
    paint "Word 3" lettering
    white rect 2 6 1 1
    invert Shine
    area rect 5 0 1 1
    """

  expect_reduced(
    drawing,
    "--gather",
    """
      Before: 11 layers, 5,276 bytes
      After:  7 layers, 3,713 bytes

      From the top down:
      "Frame" (artwork)
        apart from "Inset": "Inset" stays a group
        can't pass "Inset": they overlap at (12, 0)
      "Inset" (isolated group)
        apart from "Flash": "Inset" stays a group
        stays a group: without it, an inversion would get out at (12, 0) with the lettering hidden
          "Glow" (artwork, inverts)
            apart from "Sign": lettering is never merged with artwork
          "Sign" (lettering)
      "Flash" (artwork, inverts)
        apart from "Word 1": lettering is never merged with artwork
        can't pass "Word 1": they overlap at (2, 2)
      "Word 1" (lettering)
        merged with "Word 2", "Word 3"
        apart from "Wall": lettering is never merged with artwork
      "Wall" (artwork)
        merged with "Spark", "Shine"

      """,
  )
}

test "tones that would be too heavy together aren't gathered" with scenarios {
  expect_reduced(
    sky_word_and_sea,
    "--gather",
    """
      Before: 3 layers, 585 bytes
      After:  3 layers, 585 bytes

      From the top down:
      "Sea" (artwork, tone)
        apart from "Word": lettering is never merged with artwork
        apart from "Sky": merging them would add 3,587 bytes, and make the file heavier than it was
      "Word" (lettering)
        apart from "Sky": lettering is never merged with artwork
      "Sky" (artwork, tone)

      """,
  )
}
