// Lettering mustn't leave its outline in any layer of artwork, nor artwork in one of lettering,
// even where other layers would hide that today. So if one role's layers and the groups' masks are
// the same at every pixel, that role's reduced layers have to be too.
import ./bitmap { Bitmap, Point }
import ./gather { gather_within }
import ./kept { Kept }
import ./page { Layer, Marks, Page, Paint, Role }
import ./random_pages { busy_points, random_kept, random_page }
import ./reduce { reduce_within }
import ./reduce_helpers { Limit }
import ./sketched_pages { strip_page }
import ./slow_render { Pixel, composed }

fn does_at(layer: Layer, p: Point) -> List<Pixel> {
  Pixel.all.map(beneath => composed([layer], :everything, p, beneath))
}

fn has_outline(layers: [Layer], role: Role, points: [Point]) -> Bool {
  layers.any(layer => match layer.content {
    :drawing(own, _) =>
      own == role and points.any(p => does_at(layer, p) != does_at(layer, points[0]))
    :group(_, inner) => has_outline(inner, role, points)
  })
}

fn expect_no_outline(
  sample: Page,
  role: Role,
  limit: Limit,
  points: [Point],
  kept: Kept = Kept {},
) {
  expect not has_outline(sample.layers, role, points)
  expect not has_outline(reduce_within(limit.budget, sample, kept).page.layers, role, points)
  expect not has_outline(gather_within(limit.budget, sample, kept).page.layers, role, points)
}

// Returns marks that cover every busy point: paint if the drawing paints the first, or else an
// inversion.
fn spread_marks(drawing: Layer) -> Marks {
  var whole = Bitmap()
  for p in busy_points() { whole.add_span(p.y, p.x, p.x + 1) }
  match does_at(drawing, busy_points()[0]) {
    [:black, _, _] => :paint(Paint { opaque: whole, black: whole })
    [:white, _, _] => :paint(Paint { opaque: whole, black: Bitmap() })
    else => :invert(whole)
  }
}

fn without_outlines(layers: [Layer], role: Role) -> List<Layer> {
  layers.map(layer => match layer.content {
    :drawing(own, _) if own != role => layer
    :drawing(_, _) => Layer { name: layer.name, content: :drawing(role, spread_marks(layer)) }
    :group(blend, inner) => {
      Layer { name: layer.name, content: :group(blend, without_outlines(inner, role)) }
    }
  })
}

test "neither role takes on the other's outline" (seed: u32, role: Role, limit: Limit) {
  sample = random_page(seed)
  layers = without_outlines(sample.layers, role)
  for kept in [Kept {}, random_kept(sample, seed)] {
    expect_no_outline(Page { ..sample, layers }, role, limit, busy_points(), kept)
  }
}

test "nor does it in any isolated stack of five layers" {
  (role, own, other) = each((Role.artwork, "", "lettering"), (Role.lettering, "lettering", ""))
  sample = strip_page("""
    paint a {own}; black rect 0 0 2 1
    invert a {own}; area rect 0 0 2 1
    paint a {other}; white rect 0 0 1 1
    invert a {other}; area rect 0 0 1 1
    """)

  points = [Point { x: 0, y: 0 }, Point { x: 1, y: 0 }]
  for stack in 0..4.pow(5) {
    inner = List.filled_by(5, at => sample.layers[stack / 4.pow(at) % 4])
    layers = [sample.layers[0], Layer { name: "", content: :group(:isolated, inner) }]
    expect_no_outline(Page { ..sample, layers }, role, :unlimited, points)
  }
}
