// Writes pages as another program might: by FORMAT.md, but not in the fewest bytes.
import crc
import random { Rng }
import ./bitmap { Bitmap, Spot }
import ./page { Layer, Page }
import ./tile { Rows }

type Writer {
  rng: Rng,
  waste: F64,  // How often it takes the longer of two ways to write something.
  out: List<u8>,
  new_tiles: List<Rows> = [],
}

// Some seeds waste nothing, and others pad numbers, list blank tiles and spell out repeated ones.
pub fn loosely_encoded(page: Page, seed: u32) -> List<u8> {
  var rng = random.new(seed)
  waste = rng.choice([0.0, 0.02, 0.3, 1.0]) else panic("there are choices")
  var writer = Writer { rng, waste, out: copy "MLP1".bytes }
  writer.out.put_le16(page.width)
  writer.out.put_le16(page.height)
  writer.layers(page.layers)
  writer.out.put_le32(crc.crc32(0, writer.out))
  writer.out
}

fn Writer.is_wasteful(edit self) -> Bool { @rng.chance(@waste) }

fn Writer.number(edit self, number: u64) {
  var left = number
  while left >= 128 {
    @out.push(u8(left % 128) + 128)
    left /= 128
  }

  if @is_wasteful() { @out.extend([u8(left) + 128, 0]) } else { @out.push(u8(left)) }
}

fn Writer.layers(edit self, layers: [Layer]) {
  for layer in layers {
    match layer.content {
      :drawing(role, :paint(paint)) => {
        @header(layer, 1, role == :lettering)
        @bitmap(paint.opaque)
        @bitmap(paint.black)
      }
      :drawing(role, :tone(tone, area)) => {
        @header(layer, 2, role == :lettering)
        @out.extend([u8(tone.ink == :black), u8(tone.pattern.width), u8(tone.pattern.rows.size)])
        for row in tone.pattern.rows { @number(row) }
        @bitmap(area)
      }
      :drawing(role, :invert(area)) => {
        @header(layer, 3, role == :lettering)
        @bitmap(area)
      }
      :group(blend, inner) => {
        @header(layer, 4, blend == :isolated)
        @layers(inner)
      }
    }
  }

  @out.push(0)
}

fn Writer.header(edit self, layer: Layer, kind: u8, is_flagged: Bool) {
  @out.extend([kind, u8(layer.mask is not none) + 2 * u8(is_flagged)])
  @number(u64(1 + layer.merged_names.size))
  for name in [layer.name] + layer.merged_names {
    @number(u64(name.size))
    @out.extend(name)
  }

  @new_tiles.clear()
  if layer.mask is some(mask) { @bitmap(mask) }
}

fn Writer.bitmap(edit self, bitmap: Bitmap) {
  var spots = bitmap.tiles.keys(), next = 0
  if @is_wasteful() { spots.push_unique(Spot { row: 0, column: @rng.below(2) }) }
  @number(u64(spots.size))
  for spot in spots.sorted() {
    number = 1024 * spot.row + spot.column
    @number(u64(number - next))
    next = number + 1
    @tile(if bitmap.tiles.get(spot) is some(found) { found.value } else { [0; 64] })
  }
}

fn Writer.tile(edit self, rows: Rows) {
  if not @is_wasteful() {
    if rows.all(row => row == u64.max_value()) { return @number(1) }
    if @new_tiles.find(rows) is some(at) { return @number(u64(at + 2)) }
  }

  @new_tiles.push(rows)
  @number(0)
  for row in rows { @out.put_le64(row) }
}
