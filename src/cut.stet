// Cuts a group's layers to its mask, so that they can do without it.
import ./bitmap { Bitmap, Point }
import ./frame { Frame }
import ./meaning {
  layer_count, stack_count, is_inside, layer_effect, has_inversion, layer_has_inversion,
  layer_roster, marks_effect, roster, stack_effect, touches,
}
import ./overlap { footprint }
import ./page { Layer, Marks, Paint, View }
import ./sheet { clipped }

// The group's mask is all that hides this point of a kept layer, which can't be cut to fit.
pub data HidesKept { name: Text, point: Point }

pub spec fn is_hidden(part: HidesKept, frame: Frame, layers: [Layer], mask: Bitmap?) -> Bool {
  is_inside(frame.window, part.point) and not is_inside(mask, part.point) and any layer in layers {
    layer.name == part.name and frame.kept.has(layer) and touches(layer, part.point)
  }
}

// A kept layer is left whole, so it has to fit the mask already.
pub fn cut_all(frame: Frame, layers: [Layer], mask: Bitmap?) -> List<Layer> fails HidesKept {
  claim if succeeds {
    roster(result) == roster(layers) and stack_count(result) == stack_count(layers)
  }

  claim if succeeds { frame.kept.are_intact(result, layers) }
  claim if fails HidesKept(part) { is_hidden(part, frame, layers, mask) }

  claim if succeeds {
    every view: View {
      every p: Point {
        if is_inside(frame.window, p) {
          has_inversion(result, view, p) == (is_inside(mask, p) and has_inversion(layers, view, p))
            and stack_effect(result, view, p)
              == if is_inside(mask, p) { stack_effect(layers, view, p) } else { :clear }
        }
      }
    }
  }

  area = mask else return copy layers
  refuse_hiding_kept(frame, layers, area)
  var pieces = List<Layer>()
  for at, layer in layers {
    invariant frame.kept.are_intact(pieces, layers[..at])
    invariant every view: View {
      every p: Point {
        if is_inside(frame.window, p) {
          has_inversion(pieces, view, p) == (area.has(p) and has_inversion(layers[..at], view, p))
            and stack_effect(pieces, view, p)
              == if area.has(p) { stack_effect(layers[..at], view, p) } else { :clear }
        }
      }
    }

    pieces.push(if frame.kept.has(layer) { layer } else { cut(layer, area) })
  }

  pieces
}

fn refuse_hiding_kept(frame: Frame, layers: [Layer], mask: Bitmap) fails HidesKept {
  claim if fails HidesKept(part) { is_hidden(part, frame, layers, mask) }
  claim if succeeds {
    every layer in layers {
      every p: Point {
        if frame.kept.has(layer) and is_inside(frame.window, p) and touches(layer, p) {
          mask.has(p)
        }
      }
    }
  }

  for layer in reverse layers {
    if not frame.kept.has(layer) { continue }
    var hidden = footprint(layer, frame.window)
    hidden.remove(mask)
    if hidden.sample() is some(point) { fail HidesKept { name: layer.name, point } }
  }
}

// Returns the part of a layer that's inside an area.
fn cut(layer: Layer, area: Bitmap) -> Layer {
  claim result.role() == layer.role() and layer_roster(result) == layer_roster(layer)
  claim layer_count(result) == layer_count(layer)
  claim every view: View {
    every p: Point {
      layer_has_inversion(result, view, p) == (area.has(p) and layer_has_inversion(layer, view, p))
    }
  }

  claim every view: View {
    every p: Point {
      layer_effect(result, view, p)
        == if area.has(p) { layer_effect(layer, view, p) } else { :clear }
    }
  }

  match layer.content {
    :drawing(role, marks) => Layer { ..layer, content: :drawing(role, cut_marks(marks, area)) }
    :group(_, _) => Layer { ..layer, mask: clipped(area, layer.mask) }
  }
}

fn cut_marks(marks: Marks, area: Bitmap) -> Marks {
  claim every p: Point {
    marks_effect(result, p) == if area.has(p) { marks_effect(marks, p) } else { :clear }
  }

  match marks {
    :paint(paint) => {
      :paint(Paint {
        opaque: paint.opaque.intersection(area),
        black: paint.black.intersection(area),
      })
    }
    :tone(tone, toned) => :tone(tone, toned.intersection(area))
    :invert(inverted) => :invert(inverted.intersection(area))
  }
}
