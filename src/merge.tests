import random
import ./bitmap_helpers { contains }
import ./random_pages { busy_points, random_marks, random_mask, random_page }
import ./sketched_pages { strip_page }
import ./slow_render { Pixel, composed, possible_pixels }

// Merges the top two layers of a sketch that's 8 pixels wide.
fn merge_top(layers: Str, base: Base = :paper) -> Layer {
  stack = strip_page(layers).layers
  top = stack.size - 1
  merge(Frame { base }, stack[..top - 1], stack[top - 1], stack[top])
}

const balloon = "paint Balloon lettering; black rect 2 0 2 1;"
const line = "paint Line; black rect 0 0 1 1;"

test "a merged layer has the lower one's name, and remembers the other's" {
  merged = merge_top("paint a; paint b")
  expect merged.name == "a" and merged.merged_names == ["b"]
  expect merge(Frame { base: :paper }, [], merged, merged).merged_names == ["b", "a", "b"]
}

test "lettering only merges with lettering" {
  expect merge_top(line + balloon) fails :different_roles
  expect merge_top(balloon + line) fails :different_roles
  expect merge_top(balloon + balloon).role() == :lettering
}

test "a tone stays a tone when it merges with a blank layer, or with the same dots" {
  sky = "tone Sky black x.; area rect 0 0 4 1;"
  expect merge_top(sky + "paint Blank").content is :drawing(_, :tone(_, _))
  expect merge_top("paint Blank;" + sky).content is :drawing(_, :tone(_, _))
  expect merge_top(sky + "tone b black x.; area rect 4 0 4 1").content is :drawing(_, :tone(_, _))
  expect merge_top(sky + "tone b black .x; area rect 4 0 4 1").content is :drawing(_, :paint(_))
}

test "two inversions merge, even over lettering" {
  flashes = "invert a; area rect 0 0 4 1; invert b; area rect 3 0 4 1"
  expect merge_top(balloon + flashes).content is :drawing(_, :invert(_))
}

test "an inversion merges with paint unless it reaches the other role" {
  expect merge_top(balloon + line + "invert a; area rect 0 0 2 1").content is :drawing(_, :paint(_))
  expect merge_top(balloon + line + "invert a; area rect 0 0 3 1") fails :inverts_other_role(Point {
    x: 2,
    y: 0,
  })

  expect merge_top(
    line + balloon + "invert a lettering; area rect 0 0 8 1"
  ) fails :inverts_other_role(Point { x: 0, y: 0 })
}

test "an inversion that leaves a pass-through group can't be painted" {
  expect merge_top(
    line + "invert a; area rect 0 0 2 1",
    :outer_layers,
  ) fails :inverts_outside_group(Point { x: 1, y: 0 })
}

// Tries every pixel that a paint or an invert layer could have, at each point.
fn one_layer_can_do(
  beneath: [Layer],
  pair: [Layer],
  role: Role,
  starts: [Pixel],
  points: [Point],
) -> Bool {
  can_paint = points.all(p => {
    Pixel.all.any(ink => [View.everything, view_of(role)].all(view => starts.all(start => {
      before = composed(beneath, view, p, start)
      composed(pair, view, p, before) == if ink == :clear { before } else { ink }
    })))
  })

  never_paints = points.all(p => {
    composed(pair, :everything, p, :black) != composed(pair, :everything, p, :white)
  })

  can_paint or never_paints
}

test "a pair merges exactly when one layer can do its work" (seed: u32, role: Role, base: Base) {
  var rng = random.new(Int(seed) + 1)
  beneath = random_page(seed).layers
  pair = List.filled_by(2, _ => {
    Layer { name: "", mask: random_mask(edit rng), content: :drawing(role, random_marks(edit rng)) }
  })

  frame = Frame { base, window: random_mask(edit rng) }
  points =
    busy_points().filter(p => if frame.window is some(open) { contains(open, p) } else { true })
  starts = possible_pixels(base)
  merged = merge(frame, beneath, pair[0], pair[1]) catch _ {
    expect not one_layer_can_do(beneath, pair, role, starts, points)
    return
  }

  for view in View.all {
    for p in points {
      for start in starts {
        before = composed(beneath, view, p, start)
        expect composed([merged], view, p, before) == composed(pair, view, p, before)
      }
    }
  }
}
