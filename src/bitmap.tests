import ./bitmap_helpers { Span, contains, spans_bitmap, strip }

test "bitmaps act as sets of pixels" (a: List<Span>, b: List<Span>) {
  first = spans_bitmap(a)
  second = spans_bitmap(b)
  var added = copy first, removed = copy first, toggled = copy first
  added.add(second)
  removed.remove(second)
  toggled.toggle(second)
  both = first.intersection(second)

  for p in strip() {
    in_a = a.any(span => span.covers(p))
    in_b = b.any(span => span.covers(p))
    expect contains(first, p) == in_a
    expect contains(added, p) == (in_a or in_b)
    expect contains(removed, p) == (in_a and not in_b)
    expect contains(toggled, p) == (in_a != in_b)
    expect contains(both, p) == (in_a and in_b)
  }

  for bitmap in [added, removed, toggled, both] {
    expect bitmap.is_empty() == not strip().any(p => contains(bitmap, p))
    if bitmap.sample() is some(p) { expect contains(bitmap, p) } else { expect bitmap.is_empty() }
    expect bitmap.top_left() == strip().first_where(p => contains(bitmap, p))
  }
}

test "a span reaches the far corner of the largest page" {
  var bitmap = Bitmap()
  bitmap.add_span(65_534, 65_534, 65_535)
  expect bitmap.sample() == Point { x: 65_534, y: 65_534 }
}

test "the top row's leftmost pixel needn't be in the first tile" {
  var bitmap = Bitmap()
  bitmap.add_span(9, 0, 5)
  bitmap.add_span(3, 130, 140)
  bitmap.add_span(3, 70, 72)
  expect bitmap.top_left() == Point { x: 70, y: 3 }
}

test "a blank tile isn't stored" {
  var bitmap = Bitmap()
  bitmap.add_span(0, 0, 1)
  bitmap.put(Spot { row: 0, column: 0 }, Frozen.of(tile.blank_rows))
  expect bitmap == Bitmap()
}
