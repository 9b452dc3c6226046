import ./samples { drawing_of }

fn drawn(shape: Shape) -> Text { drawing_of(shape.pixels(5, 4), 5, 4) }

fn at(x: Coordinate, y: Coordinate) -> Corner { Corner { x, y } }

expect drawn(:rect(at(1, 1), 3, 2)) == "...../.xxx./.xxx./....."
expect drawn(:rect(at(-2, 3), 4, 9)) == "...../...../...../xx..."
expect drawn(:oval(at(0, 0), 5, 4)) == ".xxx./xxxxx/xxxxx/.xxx."
expect drawn(:polygon([at(0, 0), at(2, 4), at(0, 4)])) == "...../x..../x..../xx..."
expect drawn(:cells(at(1, 0), 2, [[true], [false, true]])) == ".xx../.xx../...xx/...xx"

test "no shape leaves the page" (shape: Shape) {
  pixels = shape.pixels(70, 9)
  expect pixels.intersection(Shape.rect(at(0, 0), 70, 9).pixels(70, 9)) == pixels
}

test "two triangles that share a diagonal are straight, and leave no hole between them" {
  lower = Shape.polygon([at(0, 0), at(100, 100), at(0, 100)]).pixels(100, 100)
  upper = Shape.polygon([at(0, 0), at(100, 0), at(100, 100)]).pixels(100, 100)
  expect lower.mismatch(upper) == Shape.rect(at(0, 0), 100, 100).pixels(100, 100)
  expect drawing_of(lower, 100, 100).split('/').map(row => row.count("x"))
    == List.filled_by(100, y => y)
}
