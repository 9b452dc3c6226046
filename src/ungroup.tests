import ./bitmap_helpers { contains }
import ./kept { Kept }
import ./page { Blend }
import ./random_pages { busy_points, random_kept, random_page }
import ./sketched_pages { strip_page }
import ./slow_render { Pixel, composed, slow_is_kept, slow_touches }

fn ungrouped(lines: Str) -> List<Layer> {
  ungroup(Frame { base: :paper }, strip_page(lines).layers[0])
}

const flash = "invert Flash; area rect 0 0 8 1;"

test "a group's mask is applied to its layers" {
  expect ungrouped("group g; mask rect 2 0 3 1; {flash} end")
    == strip_page("invert Flash; area rect 2 0 3 1").layers
}

test "an isolated inversion is cut to what it inverted" {
  line = "paint Line; black rect 1 0 2 1;"
  expect ungrouped("group g isolated; {line} {flash} end")
    == strip_page("{line} invert Flash; area rect 1 0 2 1").layers
}

test "a group stays if it's all that keeps an inversion in" {
  expect ungrouped(
    "group g isolated; paint Word lettering; black rect 3 0 1 1; {flash} end"
  ) fails Confines { role: :artwork, point: Point { x: 3, y: 0 } }
}

test "an empty group leaves nothing" { expect ungrouped("group g isolated; end").is_empty() }

const word = "paint Word lettering; black rect 3 0 1 1;"

test "two inversions that cancel are left whole" {
  layers = "{flash} {word} {flash}"
  expect ungrouped("group g isolated; {layers} end") == strip_page(layers).layers
}

test "of three, only the lowest is cut" {
  expect ungrouped("group g isolated; {flash} {flash} {word} {flash} end")
    == strip_page("invert Flash; {flash} {word} {flash}").layers
}

test "an idle inversion is cut inside a pass-through group too" {
  line = "paint Line; black rect 1 0 2 1;"
  expect ungrouped("group g isolated; {line} group inner; {flash} end; end")
    == strip_page("{line} group inner; invert Flash; area rect 1 0 2 1; end").layers
}

// Lists the layers that reach a point, with each pass-through group replaced by its own.
fn layers_at(layers: [Layer], p: Point) -> List<Layer> {
  layers.flat_map(layer => {
    if layer.mask is some(mask) and not contains(mask, p) { return [] }
    if layer.content is :group(:pass_through, inner) { layers_at(inner, p) } else { [layer] }
  })
}

fn reaches_paper(layers: [Layer], view: View, p: Point) -> Bool {
  composed(layers, view, p, :clear) == :clear and composed(layers, view, p, :white) == :black
}

// An inversion gets out here, and any that's shown beneath the lowest paint is kept.
fn needs_its_group(kept: Kept, group: Layer, view: View, p: Point) -> Bool {
  :group(:isolated, inner) = group.content else return false
  layers = layers_at([Layer { ..group, content: :group(:pass_through, inner) }], p)
  lowest_paint =
    layers.find_where(layer => composed([layer], :everything, p, :clear) != :clear) else layers.size

  reaches_paper(layers, view, p) and layers[..lowest_paint].all(layer => {
    slow_is_kept(kept, layer) or not reaches_paper([layer], view, p)
  })
}

// Lists the group's kept layers that only its mask hides at a point.
fn hidden_names(kept: Kept, group: Layer, p: Point) -> List<Text> {
  (:group(_, inner), some(mask)) = (group.content, group.mask) else return []
  inner
    .filter(layer => slow_is_kept(kept, layer) and slow_touches(layer, p) and not contains(mask, p))
    .map(layer => layer.name)
}

fn expect_right_ungrouping(group: Layer, points: [Point], kept: Kept = Kept {}) {
  freed = ungroup(Frame { base: :paper, kept }, group) catch e {
    match e {
      Confines(leak) => expect needs_its_group(kept, group, view_of(leak.role), leak.point)
      HidesKept(part) => expect hidden_names(kept, group, part.point).last() == part.name
    }

    return
  }

  for p in points {
    for view in View.all {
      expect not needs_its_group(kept, group, view, p)
      for beneath in Pixel.all {
        expect composed(freed, view, p, beneath) == composed([group], view, p, beneath)
      }
    }
  }
}

test "the layers do what their group did, or it's needed at the point that's named" (
  seed: u32,
  blend: Blend,
) {
  sample = random_page(seed)
  whole = Layer { name: "", content: :group(blend, sample.layers) }
  for kept in [Kept {}, random_kept(sample, seed)] {
    expect_right_ungrouping(whole, busy_points(), kept)
    for layer in sample.layers {
      if layer.role() is none { expect_right_ungrouping(layer, busy_points(), kept) }
    }
  }
}

const dots: List<Text> = [
  "paint a; black rect 0 0 1 1;",
  "paint a lettering; white rect 0 0 1 1;",
  "invert a; area rect 0 0 1 1;",
  "invert a lettering; area rect 0 0 1 1;",
]

test "the same holds for every isolated stack of five layers on one pixel" {
  choices = strip_page(dots.join("")).layers
  for stack in 0..4.pow(5) {
    layers = List.filled_by(5, at => choices[stack / 4.pow(at) % 4])
    expect_right_ungrouping(Layer { name: "", content: :group(:isolated, layers) }, [
      Point { x: 0, y: 0 },
    ])
  }
}
