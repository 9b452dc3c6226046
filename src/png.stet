// Writes a picture as a one-bit PNG file, with no compression.
import crc
import ./bitmap { Bitmap, Spot }
import ./page { Extent }
import ./tile

const signature: [u8; 8] = [0x89, 'P', 'N', 'G', '\r', '\n', 0x1a, '\n']
const max_block_size = 65_535

pub fn encode(width: Extent, height: Extent, black: Bitmap) -> List<u8> {
  var header = List<u8>()
  header.put_be32(width)
  header.put_be32(height)
  header.extend([1, 0, 0, 0, 0])  // One bit of gray, and no interlacing.

  var out = copy signature[..]
  put_chunk(edit out, "IHDR", header)
  put_chunk(edit out, "IDAT", stored(scanlines(width, height, black)))
  put_chunk(edit out, "IEND", [])
  out
}

fn put_chunk(edit out: List<u8>, kind: Str, body: [u8]) {
  out.put_be32(u32(body.size))
  out.extend(kind)
  out.extend(body)
  out.put_be32(crc.crc32(crc.crc32(0, kind), body))
}

// In PNG a set bit is white, and a byte's highest bit is at the left.
fn scanlines(width: Extent, height: Extent, black: Bitmap) -> List<u8> {
  var lines = List<u8>()
  for y in 0..Int(height) {
    lines.push(0)  // The line isn't filtered.
    end = lines.size + Int(width).ceil_div(8)
    for column in 0..Int(width).ceil_div(tile.side) {
      found = black.tiles.get(Spot { row: y / tile.side, column })
      word = if found is some(rows) { rows.value[y % tile.side] } else { 0 }
      lines.put_be64(~word.reverse_bits())
    }

    lines.truncate(end)
  }

  lines
}

// Wraps bytes in a zlib stream.
fn stored(bytes: [u8]) -> List<u8> {
  var out: List<u8> = [0x78, 0x01], left = bytes.size
  for block in bytes.chunks(max_block_size) {
    left -= block.size
    out.push(u8(left == 0))
    out.put_le16(u16(block.size))
    out.put_le16(~u16(block.size))
    out.extend(block)
  }

  out.put_be32(adler32(bytes))
  out
}

fn adler32(bytes: [u8]) -> u32 {
  var low = 1, high = 0
  for block in bytes.chunks(max_block_size) {
    for byte in block {
      low += byte
      high += low
    }

    low %= 65_521
    high %= 65_521
  }

  u32(high * 65_536 + low)
}

expect adler32("Wikipedia") == 0x11e6_0398

test "a line has a bit for each pixel, across tiles" {
  var black = Bitmap()
  black.add_span(1, 0, 1)
  black.add_span(1, 63, 66)
  white_line = concat([[0], [255; 9]])
  expect scanlines(66, 2, black) == concat([white_line, [0, 127], [255; 6], [254, 63]])
}
