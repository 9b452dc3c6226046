// Reads and writes .mlp files, which FORMAT.md describes.
import crc
import cursor { Cursor }
import leb128
import ./bitmap { Bitmap, Spot, TileIndex }
import ./page { Blend, Content, Extent, Ink, Layer, Marks, Page, Paint, Role, Tone }
import ./pattern { Pattern, PatternRows, Period }
import ./tile { Rows, Tile }

const magic = "MLP1"
const checksum_size = 4
const spots_per_row = 1024
pub const max_nesting = 255

const end_of_layers: u8 = 0
const paint_kind: u8 = 1
const tone_kind: u8 = 2
const invert_kind: u8 = 3
const group_kind: u8 = 4

const mask_flag: u8 = 1
const lettering_flag: u8 = 2
const isolated_flag: u8 = 2

const new_tile = 0
const solid_tile = 1

// The magic, the width and height, the end of the layers and the checksum.
const empty_page_size = 13

pub fn encode(page: Page) -> List<u8> {
  claim result.size == empty_page_size + weight(page.layers)

  var out = copy magic.bytes
  out.put_le16(page.width)
  out.put_le16(page.height)
  put_layers(edit out, page.layers)
  out.put_le32(crc.crc32(0, out))
  out
}

// Returns the bytes that a layer takes in a file, which don't depend on the other layers.
pub fn size_of(layer: Layer) -> Size {
  claim result == layer_weight(layer)

  var out = List<u8>()
  put_layer(edit out, layer)
  out.size
}

// A layer takes at least this many bytes if its bitmaps list so many tiles, of which so many are
// different and not solid. Each that's listed has a gap and a code, and each new one has its rows.
pub fn least_size(listed_tiles: Int, different_tiles: Int) -> Int {
  2 * listed_tiles + 8 * tile.side * different_tiles
}

pub spec fn weight(layers: [Layer]) -> Int { layers.sum(layer => layer_weight(layer)) }

pub spec fn layer_weight(layer: Layer) -> Int {
  match layer.content {
    :drawing(role, marks) => drawing_size(layer, role, marks) else 0
    :group(blend, layers) => (group_start_size(layer.name, layer.merged_names, layer.mask, blend)
        else 0)
      + weight(layers)
      + 1
  }
}

// These two are optional because a proof doesn't know that writing ends before memory does.
fn drawing_size(layer: Layer, role: Role, marks: Marks) -> Size? {
  drawing_bytes(layer, role, marks).size
}

fn group_start_size(name: Text, merged_names: List<Text>, mask: Bitmap?, blend: Blend) -> Size? {
  group_start(name, merged_names, mask, blend).size
}

fn put_layers(edit out: List<u8>, layers: [Layer]) {
  claim out.size == old out.size + weight(layers) + 1

  for layer in layers { put_layer(edit out, layer) }
  out.push(end_of_layers)
}

fn put_layer(edit out: List<u8>, layer: Layer) {
  claim out.size == old out.size + layer_weight(layer)

  match layer.content {
    :drawing(role, marks) => out.extend(drawing_bytes(layer, role, marks))
    :group(blend, layers) => {
      out.extend(group_start(layer.name, layer.merged_names, layer.mask, blend))
      put_layers(edit out, layers)
    }
  }
}

// Returns all of a group's bytes that come before its layers.
fn group_start(name: Text, merged_names: List<Text>, mask: Bitmap?, blend: Blend) -> List<u8> {
  var out: List<u8> = [
    group_kind,
    flag_byte(mask, if blend == :isolated { isolated_flag } else { 0 }),
  ]
  put_names(edit out, name, merged_names)
  var codes = Map<Rows, Size>()
  if mask is some(area) { put_bitmap(edit out, area, edit codes) }
  out
}

fn drawing_bytes(layer: Layer, role: Role, marks: Marks) -> List<u8> {
  var out: List<u8> = [
    kind_of(marks),
    flag_byte(layer.mask, if role == :lettering { lettering_flag } else { 0 }),
  ]
  put_names(edit out, layer.name, layer.merged_names)
  var codes = Map<Rows, Size>()
  if layer.mask is some(mask) { put_bitmap(edit out, mask, edit codes) }
  match marks {
    :paint(paint) => {
      put_bitmap(edit out, paint.opaque, edit codes)
      put_bitmap(edit out, paint.black, edit codes)
    }
    :tone(tone, area) => {
      out.extend([u8(tone.ink == :black), u8(tone.pattern.width), u8(tone.pattern.rows.size)])
      for row in tone.pattern.rows { leb128.put(edit out, row) }
      put_bitmap(edit out, area, edit codes)
    }
    :invert(area) => put_bitmap(edit out, area, edit codes)
  }

  out
}

table kind_of(marks: Marks) -> u8 {
  :paint(_)   => paint_kind
  :tone(_, _) => tone_kind
  :invert(_)  => invert_kind
}

fn flag_byte(mask: Bitmap?, others: u8) -> u8 {
  if mask is none { others } else { others | mask_flag }
}

fn put_names(edit out: List<u8>, name: Str, merged_names: [Text]) {
  leb128.put(edit out, u64(1 + merged_names.size))
  cursor.put_length_prefixed(edit out, name)
  for merged in merged_names { cursor.put_length_prefixed(edit out, merged) }
}

// `codes` has the tiles that this layer has written so far.
fn put_bitmap(edit out: List<u8>, bitmap: Bitmap, edit codes: Map<Rows, Size>) {
  leb128.put(edit out, u64(bitmap.tiles.size))
  var next = 0
  for spot in bitmap.tiles.keys().sorted() {
    position = spot.row * spots_per_row + spot.column
    leb128.put(edit out, u64(position - next))
    next = position + 1

    rows = bitmap.tiles[spot].value
    if rows == tile.solid_rows {
      out.push(solid_tile)
    } else if codes.get(rows) is some(code) {
      leb128.put(edit out, u64(code))
    } else {
      codes[rows] = solid_tile + 1 + codes.size
      out.push(new_tile)
      for row in rows { out.put_le64(row) }
    }
  }
}

pub table Damage | message: Str {
  not_a_page     | "this isn't an .mlp page"
  bad_checksum   | "the checksum is wrong, so the file is damaged or cut short"
  cut_short      | "the page ends in the middle of a layer"
  huge_number    | "a number is too large"
  extra_bytes    | "there are bytes after the last layer"
  no_size        | "the page has no width or no height"
  unknown_layer  | "a layer has an unknown kind or flag"
  bad_name       | "a layer's name is missing or isn't UTF-8"
  bad_tone       | "a tone has an invalid ink or pattern"
  unknown_tile   | "a tile repeats one that doesn't exist"
  outside_page   | "a layer has pixels outside the page"
  black_on_clear | "a layer has pixels that are both black and clear"
  too_deep       | "groups are nested more than 255 deep"
}

pub fn decode(bytes: [u8]) -> Page fails Damage {
  if not bytes.starts_with(magic) { fail Damage.not_a_page }
  body_size = bytes.size - checksum_size
  if body_size < magic.size or bytes.le32(body_size) != crc.crc32(0, bytes[..body_size]) {
    fail Damage.bad_checksum
  }

  read_page(bytes[magic.size..body_size]) catch cursor.Error(e) {
    fail if e.kind == :truncated { Damage.cut_short } else { Damage.huge_number }
  }
}

type Reader { input: Cursor, width: Extent, height: Extent }

fn read_page(body: [u8]) -> Page {
  var input = cursor.new(body)
  width = Extent.of(input.le16()) else fail Damage.no_size
  height = Extent.of(input.le16()) else fail Damage.no_size
  var reader = Reader { input, width, height }
  layers = reader.layers(0)
  if not reader.input.is_at_end() { fail Damage.extra_bytes }
  Page { width, height, layers }
}

fn Reader.layers(edit self, depth: Int) -> List<Layer> {
  if depth > max_nesting { fail Damage.too_deep }
  var layers = List<Layer>()
  loop {
    kind = @input.u8()
    if kind == end_of_layers { return layers }
    layers.push(@layer(kind, depth))
  }
}

fn Reader.layer(edit self, kind: u8, depth: Int) -> Layer {
  flags = @input.u8()
  if flags > (mask_flag | lettering_flag) { fail Damage.unknown_layer }
  name_count = @input.varint_size()
  if name_count == 0 { fail Damage.bad_name }
  name = @name()
  var merged_names = List<Text>()
  for _ in 1..name_count { merged_names.push(@name()) }

  var seen: List<Tile> = [Frozen.of(tile.solid_rows)]
  mask = if (flags & mask_flag) != 0 { some(@bitmap(edit seen)) } else { none }
  role: Role = if (flags & lettering_flag) != 0 { :lettering } else { :artwork }
  content: Content = match kind {
    page_file.paint_kind => :drawing(role, :paint(@paint(edit seen)))
    page_file.tone_kind => :drawing(role, :tone(@tone(), @bitmap(edit seen)))
    page_file.invert_kind => :drawing(role, :invert(@bitmap(edit seen)))
    page_file.group_kind => {
      :group(
        if (flags & isolated_flag) != 0 { :isolated } else { :pass_through },
        @layers(depth + 1),
      )
    }
    else => fail Damage.unknown_layer
  }

  Layer { name, merged_names, mask, content }
}

fn Reader.name(edit self) -> Text { @input.length_prefixed().utf8() else fail Damage.bad_name }

fn Reader.paint(edit self, edit seen: List<Tile>) -> Paint {
  opaque = @bitmap(edit seen)
  black = @bitmap(edit seen)
  if black.intersection(opaque) != black { fail Damage.black_on_clear }
  Paint { opaque, black }
}

fn Reader.tone(edit self) -> Tone {
  ink: Ink = match @input.u8() {
    0 => :white
    1 => :black
    else => fail Damage.bad_tone
  }

  width = Period.of(@input.u8()) else fail Damage.bad_tone
  var rows = List<u64>()
  for _ in 0..@input.u8() { rows.push(@input.varint()) }
  if rows.any(row => used_width(row) > width) { fail Damage.bad_tone }
  Tone { ink, pattern: Pattern { width, rows: PatternRows.of(rows) else fail Damage.bad_tone } }
}

// `seen` has the tiles that this layer can repeat, in the order of their codes.
fn Reader.bitmap(edit self, edit seen: List<Tile>) -> Bitmap {
  var bitmap = Bitmap(), next = 0
  for _ in 0..@input.varint_size() {
    position = next + @input.varint_size()
    row = TileIndex.of(position / spots_per_row) else fail Damage.outside_page
    spot = Spot { row, column: position % spots_per_row }
    next = position + 1

    var code = @input.varint_size()
    if code == new_tile {
      seen.push(Frozen.of(@rows()))
      code = seen.size
    }

    found = seen.get(code - 1) else fail Damage.unknown_tile
    if not @is_on_page(spot, found.value) { fail Damage.outside_page }
    bitmap.put(spot, found)
  }

  bitmap
}

fn Reader.rows(edit self) -> Rows {
  var rows = tile.blank_rows
  for edit row in rows { row = @input.le64() }
  rows
}

fn Reader.is_on_page(self, spot: Spot, rows: Rows) -> Bool {
  room_across = @width - spot.column * tile.side
  room_down = @height - spot.row * tile.side
  if room_across >= tile.side and room_down >= tile.side { return true }
  every y, row in rows {
    row == 0 or (y < room_down and used_width(row) <= room_across)
  }
}

fn used_width(row: u64) -> Int { tile.side - row.leading_zeros() }
