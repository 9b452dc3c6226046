import ./loose_files { loosely_encoded }
import ./random_pages { Spread, random_page }

// Puts the magic before a body, and the right checksum after it.
fn sealed(body: [u8]) -> List<u8> {
  var file = concat(["MLP1", body])
  file.put_le32(crc.crc32(0, file))
  file
}

// A page 3 pixels wide and 2 high.
fn small_page(layers: [u8]) -> List<u8> { sealed(concat([[3, 0, 2, 0], layers, [0]])) }

// A bitmap whose only tile is new, and has the same pixels in its first `height` rows.
fn one_tile(row: u8, height: Int) -> List<u8> {
  var bytes: List<u8> = [1, 0, 0]
  for y in 0..64 {
    bytes.put_le64(if y < height { row } else { 0 })
  }

  bytes
}

test "a page reads back as it was written" (seed: u32, spread: Spread) {
  sample = spread.page(seed)
  expect decode(encode(sample)) == sample
}

test "another program's file is read, and isn't heavier once it's written again" (
  seed: u32,
  spread: Spread,
) {
  sample = spread.page(seed)
  bytes = loosely_encoded(sample, seed)
  expect decode(bytes) == sample
  expect encode(sample).size <= bytes.size
}

test "a layer may have so many tiles that a repeat's code takes two bytes" (seed: u32) {
  var area = Bitmap()
  for column in 0..140 {
    area.add_span(u16(column % 64), u16(column * 64), u16(column * 64 + 1 + column / 64))
  }

  layer = Layer { name: "", mask: area, content: :drawing(:artwork, :invert(area)) }
  sample = Page { width: 9000, height: 64, layers: [layer] }
  bytes = loosely_encoded(sample, seed)
  expect decode(bytes) == sample and decode(encode(sample)) == sample
  expect encode(sample).size <= bytes.size
}

test "the bytes are those of FORMAT.md" {
  var area = Bitmap()
  area.add_span(0, 1, 3)
  layer = Layer {
    name: "a",
    merged_names: ["bc"],
    content: :drawing(:lettering, :paint(Paint { opaque: area, black: area })),
  }

  sample = Page { width: 3, height: 2, layers: [layer] }
  bytes = small_page(concat([[1, 2, 2, 1, 'a', 2, 'b', 'c'], one_tile(6, 1), [1, 0, 2]]))
  expect encode(sample) == bytes
  expect decode(bytes) == sample
}

test "a solid tile takes two bytes" {
  var area = Bitmap()
  for y in 0..64 { area.add_span(u16(y), 64, 128) }
  layer = Layer { name: "", content: :drawing(:artwork, :invert(area)) }
  sample = Page { width: 128, height: 64, layers: [layer] }
  bytes = sealed([128, 0, 64, 0, 3, 0, 1, 0, 1, 1, 1, 0])
  expect encode(sample) == bytes
  expect decode(bytes) == sample
}

test "each kind of damage is named" {
  expect decode("") fails :not_a_page
  expect decode("MLP1") fails :bad_checksum
  expect decode(sealed([0, 0, 2, 0, 0])) fails :no_size
  expect decode(sealed([3, 0, 2, 0])) fails :cut_short
  expect decode(small_page([0])) fails :extra_bytes
  expect decode(small_page([5, 0, 1, 0])) fails :unknown_layer
  expect decode(small_page([3, 4, 1, 0, 0])) fails :unknown_layer
  expect decode(small_page([3, 0, 0, 0])) fails :bad_name
  expect decode(small_page([3, 0, 1, 1, 255, 0])) fails :bad_name
  expect decode(small_page(concat([[3, 0], [255; 11]]))) fails :huge_number
  expect decode(small_page([2, 0, 1, 0, 2, 1, 1, 1, 0])) fails :bad_tone
  expect decode(small_page([2, 0, 1, 0, 1, 65, 1, 1, 0])) fails :bad_tone
  expect decode(small_page([2, 0, 1, 0, 1, 1, 0, 0])) fails :bad_tone
  expect decode(small_page([2, 0, 1, 0, 1, 1, 1, 2, 0])) fails :bad_tone
  expect decode(small_page([3, 0, 1, 0, 1, 0, 2])) fails :unknown_tile
  expect decode(small_page(concat([[1, 0, 1, 0, 0], one_tile(1, 1)]))) fails :black_on_clear
}

test "pixels may reach the page's edges, but not pass them" {
  expect decode(small_page(concat([[3, 0, 1, 0], one_tile(7, 2)]))).layers.size == 1
  expect decode(small_page(concat([[3, 0, 1, 0], one_tile(8, 2)]))) fails :outside_page
  expect decode(small_page(concat([[3, 0, 1, 0], one_tile(7, 3)]))) fails :outside_page
  expect decode(small_page([3, 0, 1, 0, 1, 0, 1])) fails :outside_page
  expect decode(small_page([3, 0, 1, 0, 1, 255, 255, 255, 1, 0])) fails :outside_page
}

fn nested_groups(depth: Size) -> List<u8> {
  var layers = List<u8>()
  for _ in 0..depth { layers.extend([4, 0, 1, 0]) }
  layers.grow_by(depth, 0)
  small_page(layers)
}

test "groups nest 255 deep" {
  expect decode(nested_groups(255)).layers.size == 1
  expect decode(nested_groups(256)) fails :too_deep
}

test "a file that's changed or cut anywhere is refused" (seed: u32, position: u16, change: u8) {
  var bytes = encode(random_page(seed))
  at = Int(position) % bytes.size
  if change == 0 { bytes.truncate(at) } else { bytes[at] ^= change }
  expect decode(bytes) fails _
}

test "a wrong byte under a good checksum is refused, or gives a page that can be saved" (
  seed: u32,
  position: u16,
  byte: u8,
  skips_blank_rows: Bool,  // Most of a file is blank rows, which would take nearly every try.
) {
  good = encode(random_page(seed))
  var body = copy good[4..good.size - 4]
  targets = List.filled_by(body.size, at => at).filter(at => {
    not skips_blank_rows or body[max(at - 2, 0)..at + 1].any(near => near != 0)
  })

  body[targets[Int(position) % targets.size]] = byte
  bytes = sealed(body)
  found = decode(bytes) catch _ { return }
  expect decode(encode(found)) == found
  expect encode(found).size <= bytes.size
}
