// Replaces a group by its layers, so that they can merge with the group's neighbors.
part proofs/ungroup

import ./bitmap { Bitmap, Point }
import ./frame { Frame }
import ./meaning {
  Effect, is_inside, layer_effect, has_inversion, layer_has_inversion, layer_roster, layer_trace,
  marks_effect, roster, stack_effect, stack_trace,
}
import ./page { Layer, Marks, Paint, Role, View, view_of }
import ./sheet { clipped }

// Without its group, an inversion would reach further at this point, with just this role shown.
pub data Confines { role: Role, point: Point }

pub fn ungroup(frame: Frame, group: Layer) -> List<Layer> fails Confines {
  require group.content is :group(_, _)
  claim if succeeds {
    every view: View {
      every p: Point {
        if is_inside(frame.window, p) {
          stack_trace(result, view, p).is_as_good_as(layer_trace(group, view, p))
        }
      }
    }
  }

  claim if succeeds { roster(result) == layer_roster(group) }

  // Only an isolated group stays, and only if an inversion would get out at the point and in the
  // view that are named: both as its layers are, and with the idle inversions cut away.
  claim if fails Confines { role, point } {
    group.content is :group(:isolated, inner)
      and is_inside(frame.window, point)
      and is_inside(group.mask, point)
      and stack_effect(inner, view_of(role), point) == :invert
      and trimmed_effect(inner, false, view_of(role), point) == :invert
  }

  :group(blend, layers) = group.content else panic("only a group is ungrouped")
  if blend == :pass_through { return cut_all(layers, group.mask) }

  // Two inversions cancel, so cutting an idle one can let another out. There it's left whole.
  trimmed = without_idle_inversions(layers, Bitmap())
  window = frame.inside(blend, group.mask).window
  var spared = let_out_by_trimming(layers, trimmed, :artwork, window)
  spared.add(let_out_by_trimming(layers, trimmed, :lettering, window))
  prove every p: Point { trims_safely(layers, p) } by { stack_trims_safely(layers, p) }

  cut_all(
    if spared.is_empty() { trimmed } else { without_idle_inversions(layers, spared) },
    group.mask,
  )
}

// Fails if the layers let an inversion out there before they were trimmed too.
fn let_out_by_trimming(layers: [Layer], trimmed: [Layer], role: Role, window: Bitmap?) -> Bitmap {
  leak = escaping(trimmed, role, window)
  if escaping(layers, role, leak).sample() is some(point) { fail Confines { role, point } }
  leak
}

// Returns the pixels where these layers would invert what's beneath them, with one role shown.
fn escaping(layers: [Layer], role: Role, window: Bitmap?) -> Bitmap {
  claim every p: Point {
    result.has(p) == (is_inside(window, p) and stack_effect(layers, view_of(role), p) == :invert)
  }

  sheet.of_stack(layers, view_of(role), window).inversions()
}

// In an isolated group, an inversion does nothing where no layer beneath it is opaque. Cutting that
// part away keeps it from reaching the page once the group is gone. Nothing is cut in `spared`.
fn without_idle_inversions(layers: [Layer], spared: Bitmap) -> List<Layer> {
  claim roster(result) == roster(layers) and adds_no_inversion(result, layers)
  claim every view: View {
    every p: Point {
      stack_effect(result, view, p) == trimmed_effect(layers, spared.has(p), view, p)
    }
  }

  var trimmed = List<Layer>(), kept = copy spared
  for at, layer in layers {
    invariant roster(trimmed) == roster(layers[..at]) and adds_no_inversion(trimmed, layers[..at])
    invariant every p: Point {
      kept.has(p) == (spared.has(p) or stack_effect(layers[..at], :everything, p).is_opaque())
    }

    invariant every view: View {
      every p: Point {
        stack_effect(trimmed, view, p) == trimmed_effect(layers[..at], spared.has(p), view, p)
      }
    }

    trimmed.push(match layer.content {
      :drawing(_, :invert(_)) => cut(layer, kept)
      :group(:pass_through, inner) => {
        Layer { ..layer, content: :group(:pass_through, without_idle_inversions(inner, kept)) }
      }
      else => layer
    })

    kept.add(sheet.of_layer(layer, :everything).paint.opaque)
  }

  trimmed
}

// What a stack does without the inversions that have no paint beneath them, unless those are
// spared.
spec fn trimmed_effect(layers: [Layer], is_spared: Bool, view: View, p: Point) -> Effect {
  if layers.size == 0 { return :clear }
  top = layers.size - 1
  is_kept = is_spared or stack_effect(layers[..top], :everything, p).is_opaque()
  trimmed_effect(layers[..top], is_spared, view, p)
    .then(trimmed_layer_effect(layers[top], is_kept, view, p))
}

spec fn trimmed_layer_effect(layer: Layer, is_kept: Bool, view: View, p: Point) -> Effect {
  match layer.content {
    :drawing(_, :invert(_)) if not is_kept => :clear
    :group(:pass_through, inner) if is_inside(layer.mask, p) =>
      trimmed_effect(inner, is_kept, view, p)
    else => layer_effect(layer, view, p)
  }
}

spec fn adds_no_inversion(after: [Layer], before: [Layer]) -> Bool {
  every view: View {
    every p: Point {
      has_inversion(before, view, p) or not has_inversion(after, view, p)
    }
  }
}

fn cut_all(layers: [Layer], mask: Bitmap?) -> List<Layer> {
  claim roster(result) == roster(layers)
  claim every view: View {
    every p: Point {
      has_inversion(result, view, p) == (is_inside(mask, p) and has_inversion(layers, view, p))
    }
  }

  claim every view: View {
    every p: Point {
      stack_effect(result, view, p)
        == if is_inside(mask, p) { stack_effect(layers, view, p) } else { :clear }
    }
  }

  area = mask else return copy layers
  var pieces = List<Layer>()
  for layer in layers { pieces.push(cut(layer, area)) }

  pieces
}

// Returns the part of a layer that's inside an area.
fn cut(layer: Layer, area: Bitmap) -> Layer {
  claim result.role() == layer.role() and layer_roster(result) == layer_roster(layer)
  claim every view: View {
    every p: Point {
      layer_has_inversion(result, view, p) == (area.has(p) and layer_has_inversion(layer, view, p))
    }
  }

  claim every view: View {
    every p: Point {
      layer_effect(result, view, p)
        == if area.has(p) { layer_effect(layer, view, p) } else { :clear }
    }
  }

  match layer.content {
    :drawing(role, marks) => Layer { ..layer, content: :drawing(role, cut_marks(marks, area)) }
    :group(_, _) => Layer { ..layer, mask: clipped(area, layer.mask) }
  }
}

fn cut_marks(marks: Marks, area: Bitmap) -> Marks {
  claim every p: Point {
    marks_effect(result, p) == if area.has(p) { marks_effect(marks, p) } else { :clear }
  }

  match marks {
    :paint(paint) => {
      :paint(Paint {
        opaque: paint.opaque.intersection(area),
        black: paint.black.intersection(area),
      })
    }
    :tone(tone, toned) => :tone(tone, toned.intersection(area))
    :invert(inverted) => :invert(inverted.intersection(area))
  }
}
