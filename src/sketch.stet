// Reads a sketch, which is a page written as text. FORMAT.md describes it.
import ./bitmap { Bitmap }
import ./page { Blend, Content, Extent, Ink, Layer, Page, Paint, Role, Tone }
import ./page_file { max_nesting }
import ./pattern { Pattern, PatternRows, Period }
import ./shape { Coordinate, Corner, Grid, Shape }
import ./words { Split, split }

pub table Problem | message: Str {
  open_quote      | "a quote isn't closed"
  unquoted_hash   | "quote the name if `#` is part of it, or put a space after a comment's `#`"
  bad_page        | "expected `page WIDTH HEIGHT`, each from 1 to 65535"
  bad_layer       | "expected `paint NAME`, `tone NAME INK CELLS`, `invert NAME` or `group NAME`"
  bad_option      | "a drawing can only be marked `lettering`, and a group `isolated`"
  bad_pattern     | "a tone needs black or white, and up to 64 by 64 cells such as x./.x"
  bad_shape       | "expected `rect X Y W H`, `oval X Y W H`, `polygon X Y ...` or `cells X Y SIZE CELLS`"
  wrong_layer     | "black, white and clear belong to a paint layer, and area to a tone or an invert"
  stray_end       | "this `end` has no group"
  missing_end     | "this group has no `end`"
  too_deep        | "groups are nested more than 255 deep"
}

pub data Mistake { line_number: Int, problem: Problem }

// A line that isn't blank.
data Line { number: Int, keyword: Text, rest: List<Text> }

fn Line.mistake(self, problem: Problem) -> Mistake { Mistake { line_number: @number, problem } }

type Parser { lines: Deque<Line>, width: Extent, height: Extent }

pub fn parse(text: Str) -> Page fails Mistake {
  var lines = Deque<Line>()
  for index, line in text.lines() {
    number = index + 1
    Split { words, comment } = split(line)
      else fail Mistake { line_number: number, problem: :open_quote }

    keyword = words.first() else continue
    if is_header(keyword) and comment is some(note) and may_be_name(note) {
      fail Mistake { line_number: number, problem: :unquoted_hash }
    }

    lines.push_back(Line { number, keyword, rest: words[1..] })
  }

  first = lines.pop_front() else fail Mistake { line_number: 1, problem: :bad_page }
  (width, height) = page_size(first) else fail first.mistake(:bad_page)
  var parser = Parser { lines, width, height }
  Page { width, height, layers: parser.layers(none, 0) }
}

fn is_header(keyword: Str) -> Bool { keyword is "paint" | "tone" | "invert" | "group" }

// In `paint Balloon #2 lettering`, a comment would swallow the word that marks the layer.
fn may_be_name(comment: Str) -> Bool { comment.chars.first() is some(c) and not c.is_space() }

fn page_size(line: Line) -> (Extent, Extent)? {
  if line.keyword != "page" { return none }
  [width, height] = line.rest else return none
  (try extent(width), try extent(height))
}

// Reads the layers of the group that this line opened, or else those of the page.
fn Parser.layers(edit self, opener: Line?, depth: Int) -> List<Layer> {
  var layers = List<Layer>()
  while @lines.pop_front() is some(line) {
    if line.keyword == "end" and line.rest.is_empty() {
      if opener is none { fail line.mistake(:stray_end) }
      return layers
    }

    layers.push(@layer(line, depth))
  }

  if opener is some(group) { fail group.mistake(:missing_end) }
  layers
}

fn Parser.layer(edit self, header: Line, depth: Int) -> Layer {
  [name, ..] = header.rest else fail header.mistake(:bad_layer)
  var layer = Layer { name, content: blank_content(header) }
  while @lines.first()?.keyword is some("mask" | "black" | "white" | "clear" | "area") {
    line = @lines.pop_front() else panic("there's a first line")
    found = parse_shape(line.rest) else fail line.mistake(:bad_shape)
    draw(edit layer, line, found.pixels(@width, @height))
  }

  if edit layer.content is :group(_, layers) {
    if depth == max_nesting { fail header.mistake(:too_deep) }
    layers = @layers(header, depth + 1)
  }

  layer
}

fn blank_content(header: Line) -> Content {
  match (header.keyword[..], header.rest[1..]) {
    ("paint", options) => {
      :drawing(role(header, options), :paint(Paint { opaque: Bitmap(), black: Bitmap() }))
    }
    ("tone", [ink, cells, ..]) => {
      tone = parse_tone(ink, cells) else fail header.mistake(:bad_pattern)
      :drawing(role(header, header.rest[3..]), :tone(tone, Bitmap()))
    }
    ("invert", options) => :drawing(role(header, options), :invert(Bitmap()))
    ("group", []) => :group(:pass_through, [])
    ("group", ["isolated"]) => :group(:isolated, [])
    ("group", _) => fail header.mistake(:bad_option)
    else => fail header.mistake(:bad_layer)
  }
}

fn role(header: Line, options: [Text]) -> Role {
  match options {
    [] => :artwork
    ["lettering"] => :lettering
    else => fail header.mistake(:bad_option)
  }
}

fn draw(edit layer: Layer, line: Line, pixels: Bitmap) {
  if line.keyword == "mask" {
    if edit layer.mask is some(mask) { mask.add(pixels) } else { layer.mask = pixels }
    return
  }

  match edit layer.content {
    :drawing(_, :paint(paint)) if line.keyword != "area" => {
      if line.keyword == "clear" { paint.opaque.remove(pixels) } else { paint.opaque.add(pixels) }
      if line.keyword == "black" { paint.black.add(pixels) } else { paint.black.remove(pixels) }
    }
    :drawing(_, :tone(_, area) | :invert(area)) if line.keyword == "area" => area.add(pixels)
    else => fail line.mistake(:wrong_layer)
  }
}

fn parse_tone(ink: Str, cells: Str) -> Tone? {
  grid = try parse_grid(cells)
  width = try Period.of(grid[0].size)
  if grid.any(row => row.size != width) { return none }
  rows = try PatternRows.of(grid.map(row_bits))
  Tone { ink: try Ink.from_name(ink), pattern: Pattern { width, rows } }
}

fn row_bits(cells: List<Bool>) -> u64 {
  var bits: u64 = 0
  for x, is_set in cells { bits |= u64(is_set) << x }
  bits
}

fn parse_grid(text: Str) -> Grid? {
  if not text.bytes.all(byte => byte is 'x' | '.' | '/') { return none }
  text.split('/').map(row => row.bytes.map(cell => cell == 'x'))
}

fn parse_shape(words: [Text]) -> Shape? {
  match words {
    ["rect", x, y, width, height] => :rect(try corner(x, y), try extent(width), try extent(height))
    ["oval", x, y, width, height] => :oval(try corner(x, y), try extent(width), try extent(height))
    ["cells", x, y, size, cells] =>
      :cells(try corner(x, y), try extent(size), try parse_grid(cells))
    ["polygon", _, _, _, _, _, _, ..] if words.size % 2 == 1 => {
      var corners = List<Corner>()
      for pair in words[1..].chunks(2) { corners.push(try corner(pair[0], pair[1])) }
      :polygon(corners)
    }
    else => none
  }
}

fn corner(x: Str, y: Str) -> Corner? {
  Corner { x: try Coordinate.of(try x.to_int()), y: try Coordinate.of(try y.to_int()) }
}

fn extent(word: Str) -> Extent? { Extent.of(try word.to_int()) }
