// A set of a page's pixels. Layers, masks and whole pictures are all made of these.
import ./tile { Operation, Rows, Tile }

// x counts from the left, and y from the top.
pub data Point { x: u16, y: u16 }

Point is Shown {
  fn text(self) -> Text { "({@x}, {@y})" }
}

pub type TileIndex = Int where 0 <= it < 1024

// Where a tile is on the page. Spots sort in reading order.
pub data Spot { row: TileIndex, column: TileIndex }

pub Spot is Ordered

pub fn Point.spot(self) -> Spot {
  Spot { row: Int(@y) / tile.side, column: Int(@x) / tile.side }
}

// Blank tiles are never stored, so two bitmaps with the same pixels are equal.
pub type Bitmap { pub readonly tiles: Map<Spot, Tile> = Map() }

pub Bitmap is Equal

pub spec fn Bitmap.has(self, p: Point) -> Bool {
  tile.is_set(@tiles.get(p.spot()), Int(p.x) % 64, Int(p.y) % 64)
}

pub fn Bitmap.new() -> Bitmap {
  claim every p: Point { not result.has(p) }

  Bitmap {}
}

pub fn Bitmap.is_empty(self) -> Bool {
  claim if result {
    every p: Point { not @has(p) }
  }

  @tiles.is_empty()
}

// Returns the first pixel of the first tile, for a message to point at.
pub fn Bitmap.sample(self) -> Point? {
  claim if result is some(p) { @has(p) }
  claim if result is none {
    every p: Point { not @has(p) }
  }

  spot = try @tiles.keys().min()
  first_pixel(spot, @tiles[spot].value)
}

// Returns the leftmost pixel of the top row, which needn't be in the first tile.
pub fn Bitmap.top_left(self) -> Point? {
  @tiles.map((spot, found) => first_pixel(spot, found.value)).min_by(p => (p.y, p.x))
}

fn first_pixel(spot: Spot, rows: Rows) -> Point {
  y = rows.find_where(row => row != 0) else panic("blank tiles are never stored")
  Point {
    x: u16(spot.column * tile.side + rows[y].trailing_zeros()),
    y: u16(spot.row * tile.side + y),
  }
}

// Sets the tile at a spot, or removes it if it's blank.
pub fn Bitmap.put(edit self, spot: Spot, new_tile: Tile) {
  claim every p: Point {
    @has(p)
      == if p.spot() == spot {
        tile.is_set(new_tile, Int(p.x) % 64, Int(p.y) % 64)
      } else {
        (old self).has(p)
      }
  }

  if new_tile.value == tile.blank_rows { @tiles.swap_remove(spot) } else { @tiles[spot] = new_tile }
}

// Adds the pixels of row y from `left` up to, but not including, `right`.
pub fn Bitmap.add_span(edit self, y: u16, left: u16, right: u16) {
  var x = Int(left)
  while x < right {
    offset = x % tile.side
    length = min(tile.side - offset, right - x)
    bits = (u64.max_value() >> (tile.side - length)) << offset
    spot = Point { x: u16(x), y }.spot()
    edit found = @tiles.get_or_insert_by(spot, () => Frozen.of(tile.blank_rows))
    found.edit_value((edit rows) => rows[Int(y) % tile.side] |= bits)
    x += length
  }
}

// This takes time only for the tiles of `other`, so a small layer is quick to lay on a large one.
fn Bitmap.combine(edit self, operation: Operation, other: Bitmap) {
  require operation != :intersection
  claim every p: Point {
    @has(p) == operation.on_bits((old self).has(p), other.has(p))
  }

  for spot, theirs in other.tiles {
    invariant every p: Point {
      @has(p) == operation.on_bits((old self).has(p), other.has(p) and not _rest.has(p.spot()))
    }

    if @tiles.get(spot) is some(ours) {
      match tile.combine(operation, ours, theirs) {
        some(combined) => @tiles[spot] = combined
        none => @tiles.swap_remove(spot)
      }
    } else if operation != :difference {
      @tiles[spot] = theirs
    }
  }
}

pub fn Bitmap.add(edit self, other: Bitmap) {
  claim every p: Point { @has(p) == ((old self).has(p) or other.has(p)) }

  @combine(:union, other)
}

pub fn Bitmap.remove(edit self, other: Bitmap) {
  claim every p: Point { @has(p) == ((old self).has(p) and not other.has(p)) }

  @combine(:difference, other)
}

pub fn Bitmap.toggle(edit self, other: Bitmap) {
  claim every p: Point { @has(p) == ((old self).has(p) != other.has(p)) }

  @combine(:toggle, other)
}

// Returns the pixels that are in just one of the two.
pub fn Bitmap.mismatch(self, other: Bitmap) -> Bitmap {
  claim every p: Point { result.has(p) == (@has(p) != other.has(p)) }

  var differing = copy self
  differing.toggle(other)
  differing
}

pub fn Bitmap.intersection(self, other: Bitmap) -> Bitmap {
  claim every p: Point { result.has(p) == (@has(p) and other.has(p)) }

  if @tiles.size <= other.tiles.size { overlap(self, other) } else { overlap(other, self) }
}

fn overlap(small: Bitmap, large: Bitmap) -> Bitmap {
  claim every p: Point { result.has(p) == (small.has(p) and large.has(p)) }

  var both = Bitmap {}
  for spot, ours in small.tiles {
    invariant every p: Point {
      both.has(p) == (small.has(p) and large.has(p) and not _rest.has(p.spot()))
    }

    theirs = large.tiles.get(spot) else continue
    if tile.combine(:intersection, ours, theirs) is some(shared_part) {
      both.tiles[spot] = shared_part
    }
  }

  both
}
