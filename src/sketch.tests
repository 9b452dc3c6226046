import random { Rng }
import tasks
import ./bitmap_helpers { drawing_of }
import ./page { View }
import ./sheet

const every_part = """
  # A comment, and then a blank line.

  page 6 3
  paint "Two words"
    black rect 0 0 6 1
    white cells 1 0 1 x.x
    clear rect 5 0 1 1
  group Panel isolated
    mask rect 0 1 2 2
    mask rect 3 1 3 2
    tone Sky black x./.x
      area polygon 0 0 6 0 6 3 0 3
    invert Flash
      area rect 0 2 6 1
  end
  paint Word lettering
    black oval 5 2 1 1
  """

fn drawn(text: Str, view: View) -> Text { drawing_of(sheet.render(parse(text), view), 6, 3) }

expect drawn(every_part, :everything) == "x.x.x./.x.x.x/.....x"
expect drawn(every_part, :artwork) == "x.x.x./.x.x.x/......"
expect parse(every_part).layers.map(layer => layer.name) == ["Two words", "Panel", "Word"]

fn mistake_in(text: Str) -> (Int, Problem)? {
  _ = parse(text) catch mistake { return (mistake.line_number, mistake.problem) }
  none
}

test "a mistake is named with its line" {
  expect mistake_in("") == (1, :bad_page)
  expect mistake_in("\npage 0 1") == (2, :bad_page)
  expect mistake_in("page 1 65536") == (1, :bad_page)
  expect mistake_in("page 1 1\npaint 'a") == (2, :open_quote)
  expect mistake_in("page 1 1\npaint") == (2, :bad_layer)
  expect mistake_in("page 1 1\nblur a") == (2, :bad_layer)
  expect mistake_in("page 1 1\npaint a isolated") == (2, :bad_option)
  expect mistake_in("page 1 1\ngroup a lettering\nend") == (2, :bad_option)
  expect mistake_in("page 1 1\ntone a red x") == (2, :bad_pattern)
  expect mistake_in("page 1 1\ntone a black x./x") == (2, :bad_pattern)
  expect mistake_in("page 1 1\ntone a black ''") == (2, :bad_pattern)
  expect mistake_in("page 1 1\ntone a black {"x".repeat(65)}") == (2, :bad_pattern)
  expect mistake_in("page 1 1\npaint a\nblack rect 0 0 1") == (3, :bad_shape)
  expect mistake_in("page 1 1\npaint a\nblack polygon 0 0 1 1 2 2 3") == (3, :bad_shape)
  expect mistake_in("page 1 1\npaint a\narea rect 0 0 1 1") == (3, :wrong_layer)
  expect mistake_in("page 1 1\nend") == (2, :stray_end)
  expect mistake_in("page 1 1\ngroup a\npaint b") == (2, :missing_end)
}

test "a wide or a no-break space before `lettering` isn't part of the name" {
  layer = parse("page 8 1\npaint 吹き出し{each("\u{3000}", "\u{a0}")}lettering").layers[0]
  expect layer.name == "吹き出し" and layer.role() == :lettering
}

test "only on a line that starts a layer or a group does a comment need a space" {
  header = each("paint a", "tone a black x", "invert a lettering", "group a", "paint", "'paint' a")
  expect mistake_in("page 1 1\n{header} {each("#2", "##", "#'")}") == (2, :unquoted_hash)
  expect mistake_in("#a\npage 1 1 #b\ngroup c #\nmask rect 0 0 1 1 #d\nend #e") is none
}

// Unicode's White_Space characters, other than the one that ends a line.
const spaces: List<Char> = (
  "\t\u{b}\u{c}\r \u{85}\u{a0}\u{1680}\u{2000}\u{2001}\u{2002}\u{2003}"
    + "\u{2004}\u{2005}\u{2006}\u{2007}\u{2008}\u{2009}\u{200a}\u{2028}\u{2029}\u{202f}\u{205f}\u{3000}"
).char_list()

fn random_spaces(edit rng: Rng, at_least: Int) -> Text {
  List.filled_by(at_least + rng.below(2), _ => "{spaces[rng.below(spaces.size)]}").join("")
}

test "which white space indents a line or parts its words never changes the page" (seed: u32) {
  var rng = random.new(seed), text = ""
  plain = every_part.replace(`"Two words"`, "Two")
  for line in plain.lines() {
    text.add(random_spaces(edit rng, 0))
    for word in line.words() { text.add(word + random_spaces(edit rng, 1)) }
    text.add(if rng.chance(0.3) { "#{random_spaces(edit rng, 1)}it's a note\n" } else { "\n" })
  }

  expect parse(text) == parse(plain)
}

test "white space that's quoted or escaped is part of the name" {
  space = each(spaces)
  written = each("\"a{space}#b\"", "'a{space}#b'", "$'a{space}#b'", "a\\{space}#b", "a'{space}'#b")
  layer = parse("page 1 1\npaint {written}{space}lettering").layers[0]
  expect layer.name == "a{space}#b" and layer.role() == :lettering
}

// What a name might be typed with. None of them makes a `#` that stands alone.
table Piece  | text: Str {
  letter     | "a"
  kanji      | "吹"
  number     | "#2"
  hashes     | "##"
  space      | " "
  wide_space | "\u{3000}"
}

test "whatever its name, a layer that's marked is refused or has that mark" (name: List<Piece>) {
  (keyword, rest) = each(
    ("paint", "lettering"),
    ("tone", "black x lettering"),
    ("invert", "lettering"),
    ("group", "isolated\nend"),
  )

  typed = name.map(piece => piece.text).join("")
  found = parse("page 1 1\n{keyword} a{typed}{each(" ", "\u{a0}")}{rest}") catch mistake {
    expect mistake.line_number == 2
    return
  }

  expect found.layers[0].content is :drawing(:lettering, _) | :group(:isolated, _)
}

test "groups nest as deep as in a file" {
  expect mistake_in("page 1 1\n" + "group a\n".repeat(255) + "end\n".repeat(255)) is none
  expect mistake_in("page 1 1\n" + "group a\n".repeat(256)) == (257, :too_deep)
}

// Packs a sketch and counts its layers, or stops the test if that allocates more than `megabytes`.
fn layers_packed_within(megabytes: Int, text: Str) -> Int {
  tasks.isolated(limits: tasks.Limits { memory: megabytes << 20 }, () => {
    found = parse(text)
    _ = page_file.encode(found)
    found.layers.size
  })
}

// Each would hold 30 MB if its tiles weren't shared.
test "20 page-sized tones at 1,200 dpi take little memory" {
  set_time_limit(120s)
  tones = List.filled_by(20, n => "tone T{n + 1} black x./.x\narea rect 0 0 12142 17196\n")
  expect layers_packed_within(128, "page 12142 17196\n" + tones.join("")) == 20
}

// Each would hold 1.7 MB or more.
test "every kind of page-sized shape takes little memory, in every kind of layer" {
  set_time_limit(120s)
  layer = each("paint P\nblack", "paint P\nwhite", "paint P\nmask", "invert I\narea")
  shape = each(
    "rect 0 0 4096 4096",
    "oval 0 0 4096 4096",
    "polygon 0 0 4096 0 4096 4096 0 4032",
    "cells 0 0 2048 xx/xx",
  )
  expect layers_packed_within(24, "page 4096 4096\n" + "{layer} {shape}\n".repeat(20)) == 20
}
