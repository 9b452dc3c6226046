// Replaces a group by its layers, so that they can merge with the group's neighbors.
import ./bitmap { Bitmap, Point }
import ./meaning { is_inside, layer_effect, marks_effect, stack_effect }
import ./page { Layer, Marks, Paint, View }
import ./sheet { Sheet, clipped }

// Without its group, an inversion would reach further at this point, in this view.
pub data Confines { view: View, point: Point }

pub fn ungroup(group: Layer) -> List<Layer> fails Confines {
  require group.content is :group(_, _)
  claim if succeeds {
    every view: View {
      every p: Point {
        stack_effect(result, view, p) == layer_effect(group, view, p)
      }
    }
  }

  :group(blend, layers) = group.content else panic("only a group is ungrouped")
  if blend == :pass_through { return cut_all(layers, group.mask) }

  freed = cut_all(without_idle_inversions(layers), group.mask)
  expect_same(group, freed, :everything)
  expect_same(group, freed, :artwork)
  expect_same(group, freed, :lettering)
  freed
}

fn expect_same(group: Layer, freed: [Layer], view: View) fails Confines {
  claim if succeeds {
    every p: Point { stack_effect(freed, view, p) == layer_effect(group, view, p) }
  }

  changed = sheet.of_stack(freed, view).mismatch(sheet.of_layer(group, view))
  if changed.sample() is some(point) { fail Confines { view, point } }
}

// In an isolated group, an inversion does nothing where no layer beneath it is opaque. Cutting that
// part away keeps it from reaching the page once the group is gone.
fn without_idle_inversions(layers: [Layer]) -> List<Layer> {
  var trimmed = List<Layer>(), beneath = Sheet()
  for layer in layers {
    is_inversion = layer.content is :drawing(_, :invert(_))
    trimmed.push(if is_inversion { cut(layer, beneath.paint.opaque) } else { layer })
    beneath.lay(sheet.of_layer(layer, :everything))
  }

  trimmed
}

fn cut_all(layers: [Layer], mask: Bitmap?) -> List<Layer> {
  claim every view: View {
    every p: Point {
      stack_effect(result, view, p)
        == if is_inside(mask, p) { stack_effect(layers, view, p) } else { :clear }
    }
  }

  area = mask else return copy layers
  var pieces = List<Layer>()
  for layer in layers { pieces.push(cut(layer, area)) }

  pieces
}

// Returns the part of a layer that's inside an area.
fn cut(layer: Layer, area: Bitmap) -> Layer {
  claim result.role() == layer.role()
  claim every view: View {
    every p: Point {
      layer_effect(result, view, p)
        == if area.has(p) { layer_effect(layer, view, p) } else { :clear }
    }
  }

  match layer.content {
    :drawing(role, marks) => Layer { ..layer, content: :drawing(role, cut_marks(marks, area)) }
    :group(_, _) => Layer { ..layer, mask: clipped(area, layer.mask) }
  }
}

fn cut_marks(marks: Marks, area: Bitmap) -> Marks {
  claim every p: Point {
    marks_effect(result, p) == if area.has(p) { marks_effect(marks, p) } else { :clear }
  }

  match marks {
    :paint(paint) => {
      :paint(Paint {
        opaque: paint.opaque.intersection(area),
        black: paint.black.intersection(area),
      })
    }
    :tone(tone, toned) => :tone(tone, toned.intersection(area))
    :invert(inverted) => :invert(inverted.intersection(area))
  }
}
