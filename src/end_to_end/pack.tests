// What `pack` makes of a sketch.
import server/scenarios { CommandResult, read_file_bytes, run_command, write_file }
import ../main { expect_reduced, refusal, with_files, with_page }
import ../page_file
import ../random_pages { random_page }
import ../sketch

test "pack makes a page from a sketch, or says what's wrong with it" with scenarios {
  text = "page 9 9\npaint Lines\nblack oval 1 1 7 7\ntone Sky black x./.x\narea rect 0 0 9 4\n"
  with_page(random_page(1), () => {
    write_file("sketch", text)
    expect run_command("pack sketch out") == CommandResult {}
    expect read_file_bytes("out") == page_file.encode(sketch.parse(text))
    expect run_command("pack sketch sketch")
      == refusal(2, "sketch: the output would replace the input")
    expect run_command("pack notes out")
      == refusal(1, "notes:1: expected `page WIDTH HEIGHT`, each from 1 to 65535")
    expect run_command("pack in.mlp out") == refusal(1, "in.mlp: this isn't UTF-8 text")
  })
}

test "a page that's typed with Japanese input keeps its lettering" with scenarios {
  drawing = """
    #A page typed with Japanese input
    page 16 8
    paint "夜\u{3000}空" # the sky
    \u{3000}black rect 0 0 16 8 #all of it
    paint Star#1 #
    white\u{3000}rect 14 0 1 1
    paint 吹き出し\u{3000}lettering
    white rect 1 1 4 4
    paint "Balloon #2"\u{a0}lettering\u{3000}#\u{3000}the reply
    white rect 8 1 4 4
    """

  expect_reduced(
    drawing,
    "",
    """
      Before: 4 layers, 2,132 bytes
      After:  2 layers, 1,606 bytes

      From the top down:
      "吹き出し" (lettering)
        merged with "Balloon #2"
        apart from "夜\u{3000}空": lettering is never merged with artwork
      "夜\u{3000}空" (artwork)
        merged with "Star#1"

      """,
  )
}

test "a name that would start a comment is refused, until it's quoted" with scenarios {
  drawing =
    "page 8 1\npaint Sky\nblack rect 0 0 8 1\npaint Balloon #2 lettering\nwhite rect 2 0 4 1"
  with_files([("sketch", drawing.bytes)], () => {
    expect run_command("pack sketch out") == refusal(
      1,
      "sketch:4: quote the name if `#` is part of it, or put a space after a comment's `#`",
    )
    expect read_file_bytes("out") is none
  })
}
