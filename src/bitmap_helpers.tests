// Makes bitmaps for tests, and reads them back.
import ./bitmap { Bitmap, Point }

// Tests draw on a strip that lies across the edges of six tiles.
pub type Column = u16 where it <= 140
pub type Row = u16 where 63 <= it <= 64
pub data Span { y: Row, left: Column, right: Column }

pub fn Span.covers(self, p: Point) -> Bool { p.y == @y and @left <= p.x < @right }

pub fn strip() -> List<Point> {
  List.filled_by(280, i => Point { x: u16(i % 140), y: u16(63 + i / 140) })
}

pub fn spans_bitmap(spans: [Span]) -> Bitmap {
  var bitmap = Bitmap()
  for span in spans { bitmap.add_span(span.y, span.left, span.right) }
  bitmap
}

pub fn contains(bitmap: Bitmap, p: Point) -> Bool {
  found = bitmap.tiles.get(p.spot()) else return false
  ((found.value[p.y % 64] >> Int(p.x % 64)) & 1) == 1
}

// Shows a bitmap as a sketch would write it, such as "x./.x".
pub fn drawing_of(bitmap: Bitmap, width: u16, height: u16) -> Text {
  var drawing = ""
  for y in 0..height {
    if y > 0 { drawing.add("/") }
    for x in 0..width {
      drawing.add(if contains(bitmap, Point { x, y }) { "x" } else { "." })
    }
  }

  drawing
}
