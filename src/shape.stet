// The shapes that a sketch draws with. A shape has the pixels whose centers are inside it.
import ./bitmap { Bitmap }
import ./page { Extent }
import ./tile { Rows, Tile }

// A shape may hang over the page's edge.
pub type Coordinate = Int where -65_535 <= it <= 65_535

pub data Corner { x: Coordinate, y: Coordinate }

// Rows of cells, from the top.
pub type Grid = List<List<Bool>>

pub type Shape =
  | rect(Corner, width: Extent, height: Extent)
  | oval(Corner, width: Extent, height: Extent)
  | polygon(List<Corner>)
  | cells(Corner, cell_size: Extent, Grid)

// Returns the part of a shape that's on a page of this size.
pub fn Shape.pixels(self, page_width: Extent, page_height: Extent) -> Bitmap {
  var canvas = Canvas { width: page_width, height: page_height, pixels: Bitmap() }
  match self {
    :rect(corner, width, height) => canvas.rect(corner.x, corner.y, width, height)
    :oval(corner, width, height) => canvas.oval(corner, width, height)
    :polygon(corners) => canvas.polygon(corners)
    :cells(corner, size, grid) => for row, cells in grid {
      for column, is_set in cells {
        if is_set {
          canvas.rect(corner.x + column * size, corner.y + row * size, size, size)
        }
      }
    }
  }

  with_shared_tiles(canvas.pixels)
}

// Most of a large shape's tiles are alike, and a sketch may have hundreds of such shapes.
fn with_shared_tiles(drawn: Bitmap) -> Bitmap {
  var pixels = Bitmap(), seen = Map<Rows, Tile>()
  for spot, found in drawn.tiles { pixels.put(spot, seen.get_or_insert(found.value, found)) }
  pixels
}

type Canvas { width: Extent, height: Extent, pixels: Bitmap }

// Adds the pixels of row y from `left` up to, but not including, `right`.
fn Canvas.span(edit self, y: Int, left: Int, right: Int) {
  @pixels.add_span(u16(y), u16(left.clamp(0, @width)), u16(right.clamp(0, @width)))
}

fn Canvas.rect(edit self, left: Int, top: Int, width: Int, height: Int) {
  for y in max(top, 0)..min(top + height, @height) { @span(y, left, left + width) }
}

// No pixel's center is exactly on an oval, so rounding has no tie to break.
fn Canvas.oval(edit self, corner: Corner, width: Int, height: Int) {
  middle = F64(corner.x) + F64(width) / 2.0
  for y in max(corner.y, 0)..min(corner.y + height, @height) {
    rise = F64(2 * (y - corner.y) + 1 - height) / F64(height)
    reach = F64(width) / 2.0 * (1.0 - rise * rise).sqrt()
    @span(y, @column_from(middle - reach), @column_from(middle + reach))
  }
}

// Returns the first column whose center isn't left of x.
fn Canvas.column_from(self, x: F64) -> Int { (x - 0.5).ceil().to_int_clamped(0, @width) }

// Where the outline crosses itself, the even-odd rule decides.
fn Canvas.polygon(edit self, corners: [Corner]) {
  ys = corners.map(corner => corner.y)
  (some(top), some(bottom)) = (ys.min(), ys.max()) else return
  for y in max(top, 0)..min(bottom, @height) {
    var crossings = List<Int>()
    for at, from in corners {
      to = corners[(at + 1) % corners.size]
      if from.y <= y < to.y { crossings.push(crossing(from, to, y)) }
      if to.y <= y < from.y { crossings.push(crossing(to, from, y)) }
    }

    crossings.sort()
    for pair in crossings.chunks(2) { @span(y, pair[0], pair[1]) }
  }
}

// Returns the first column of row y whose center isn't left of an edge. Centers are often right on
// one, so this is worked out in whole numbers.
fn crossing(top: Corner, bottom: Corner, y: Int) -> Int {
  (across, down) = (bottom.x - top.x, bottom.y - top.y)
  top.x + ((2 * (y - top.y) + 1) * across - down).ceil_div(2 * down)
}
