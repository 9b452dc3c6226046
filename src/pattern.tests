import ./bitmap_helpers { Span, contains, spans_bitmap, strip }

test "dots repeat from the page's corner, across the edges of tiles" (
  dots: Pattern,
  area: List<Span>,
) {
  drawn = dots.dots_within(spans_bitmap(area))
  for p in strip() {
    row = dots.rows[Int(p.y) % dots.rows.size]
    is_dot = ((row >> (Int(p.x) % dots.width)) & 1) == 1
    expect contains(drawn, p) == (is_dot and area.any(span => span.covers(p)))
  }
}
