import random
import ./bitmap { Point }
import ./bitmap_helpers { contains, drawing_of }

fn drawn(shape: Shape) -> Text { drawing_of(shape.pixels(5, 4), 5, 4) }

fn at(x: Coordinate, y: Coordinate) -> Corner { Corner { x, y } }

expect drawn(:rect(at(1, 1), 3, 2)) == "...../.xxx./.xxx./....."
expect drawn(:rect(at(-2, 3), 4, 9)) == "...../...../...../xx..."
expect drawn(:oval(at(0, 0), 5, 4)) == ".xxx./xxxxx/xxxxx/.xxx."
expect drawn(:polygon([at(0, 0), at(2, 4), at(0, 4)])) == "...../x..../x..../xx..."
expect drawn(:cells(at(1, 0), 2, [[true], [false, true]])) == ".xx../.xx../...xx/...xx"

test "no shape leaves the page" (shape: Shape) {
  pixels = shape.pixels(70, 9)
  expect pixels.intersection(Shape.rect(at(0, 0), 70, 9).pixels(70, 9)) == pixels
}

test "two triangles that share a diagonal are straight, and leave no hole between them" {
  lower = Shape.polygon([at(0, 0), at(100, 100), at(0, 100)]).pixels(100, 100)
  upper = Shape.polygon([at(0, 0), at(100, 0), at(100, 100)]).pixels(100, 100)
  expect lower.mismatch(upper) == Shape.rect(at(0, 0), 100, 100).pixels(100, 100)
  expect drawing_of(lower, 100, 100).split('/').map(row => row.count("x"))
    == List.filled_by(100, y => y)
}

// Counts the edges that a ray crosses, going left from a pixel's center. Lengths are doubled, so
// that it's exact.
fn is_in_polygon(corners: [Corner], x: Int, y: Int) -> Bool {
  var is_inside = false
  for index, from in corners {
    to = corners[(index + 1) % corners.size]
    (top, bottom) = if from.y < to.y { (from, to) } else { (to, from) }
    (across, down) = (2 * (x - top.x) + 1, 2 * (y - top.y) + 1)
    if top.y <= y < bottom.y and across * (bottom.y - top.y) >= down * (bottom.x - top.x) {
      is_inside = not is_inside
    }
  }

  is_inside
}

fn has_center(shape: Shape, x: Int, y: Int) -> Bool {
  match shape {
    :rect(corner, width, height) => 0 <= x - corner.x < width and 0 <= y - corner.y < height
    :oval(corner, width, height) => {
      across = (2 * (x - corner.x) + 1 - width) * height
      down = (2 * (y - corner.y) + 1 - height) * width
      across.pow(2) + down.pow(2) < (Int(width) * height).pow(2)
    }
    :polygon(corners) => is_in_polygon(corners, x, y)
    :cells(corner, size, grid) => {
      grid.get((y - corner.y).floor_div(size))?.get((x - corner.x).floor_div(size)) else false
    }
  }
}

test "a shape has exactly the pixels whose centers are inside it" (seed: u32) {
  var rng = random.new(seed)
  corners = List.filled_by(rng.between(3, 6), _ => at(rng.between(-30, 99), rng.between(-30, 99)))
  (width, height) = (u16(rng.between(1, 99)), u16(rng.between(1, 99)))
  grid = List.filled_by(9, _ => List.filled_by(9, _ => rng.chance(0.5)))
  for shape in [
    Shape.rect(corners[0], width, height),
    :oval(corners[0], width, height),
    :polygon(corners),
    :cells(corners[0], width / 9 + 1, grid),
  ] {
    pixels = shape.pixels(70, 70)
    for y in 0..70 {
      for x in 0..70 {
        expect contains(pixels, Point { x: u16(x), y: u16(y) }) == has_center(shape, x, y)
      }
    }
  }
}
