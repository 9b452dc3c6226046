// A square of 64 by 64 bits, which is the unit that bitmaps are stored in.
pub const side = 64

// A word for each row, from the top. A word's lowest bit is at the left.
pub type Rows = [u64; 64]

// Tiles are shared, so a solid area or a copy of a layer takes little memory.
pub type Tile = Frozen<Rows>

pub const blank_rows: Rows = [0; 64]
pub const solid_rows: Rows = [u64.max_value(); 64]

pub type Operation = union | intersection | difference | toggle

pub spec fn Operation.on_bits(self, a: Bool, b: Bool) -> Bool {
  match self {
    :union => a or b
    :intersection => a and b
    :difference => a and not b
    :toggle => a != b
  }
}

inline fn Operation.on_words(self, a: u64, b: u64) -> u64 {
  claim every x in 0..64 { has_bit(result, x) == @on_bits(has_bit(a, x), has_bit(b, x)) }

  match self {
    :union => a | b
    :intersection => a & b
    :difference => a & ~b
    :toggle => a ^ b
  }
}

// Reads a bit of a tile. A missing tile is blank.
pub spec fn is_set(tile: Tile?, x: Int, y: Int) -> Bool {
  tile is some(rows) and 0 <= x < 64 and 0 <= y < 64 and has_bit(rows.value[y], x)
}

// Returns none if the result is blank, and shares one of the two tiles if it can.
pub fn combine(operation: Operation, a: Tile, b: Tile) -> Tile? {
  claim every x in 0..64 {
    every y in 0..64 {
      is_set(result, x, y) == operation.on_bits(is_set(a, x, y), is_set(b, x, y))
    }
  }

  var rows = blank_rows
  for y in 0..side { rows[y] = operation.on_words(a.value[y], b.value[y]) }

  if rows == blank_rows { return none }
  if rows == a.value { return a }
  if rows == b.value { return b }
  Frozen.of(rows)
}
