// Holds inversions in, so that an isolated group's layers can do without it.
part proofs/seal

import ./bitmap { Bitmap, Point }
import ./meaning {
  layer_count, stack_count, Effect, is_inside, is_shown, layer_effect, has_inversion,
  layer_has_inversion, layer_roster, marks_effect, roster, stack_effect,
}
import ./page { Layer, Role, View, view_of }
import ./sheet { clipped }

// Without its group, an inversion would reach further at this point, with just this role shown.
pub data Confines { role: Role, point: Point }

// Says that no inversion gets out of these layers in any view, so they need no isolated group.
spec fn is_sealed(layers: [Layer], window: Bitmap?) -> Bool {
  every view: View {
    every p: Point {
      not (is_inside(window, p) and stack_effect(layers, view, p) == :invert)
    }
  }
}

// Says that an inversion gets out at the point and in the view that are named.
spec fn is_leak(leak: Confines, layers: [Layer], window: Bitmap?) -> Bool {
  is_inside(window, leak.point) and gets_out(layers, leak.role, leak.point)
}

// Fails if any inversion would get out. This is for layers whose inversions can't be cut.
pub fn refuse_leaks(layers: [Layer], window: Bitmap?) fails Confines {
  claim if succeeds { is_sealed(layers, window) }
  claim if fails Confines(leak) { is_leak(leak, layers, window) }

  prove every p: Point { views_agree(layers, p) } by { stack_views_agree(layers, p) }
  refuse_any(leaks(layers, :artwork, window), :artwork)
  refuse_any(leaks(layers, :lettering, window), :lettering)
}

// Cuts the inversions that would get out, and fails if one can't be cut away.
pub fn seal(layers: [Layer], window: Bitmap?) -> List<Layer> fails Confines {
  claim if succeeds {
    every view: View {
      every p: Point {
        if is_inside(window, p) {
          stack_effect(result, view, p) == stack_effect(layers, view, p).isolated()
        }
      }
    }
  }

  claim if succeeds { stack_count(result) == stack_count(layers) }
  claim if succeeds {
    roster(result) == roster(layers) and adds_no_inversion(result, layers)
  }

  claim if fails Confines(leak) {
    is_leak(leak, layers, window) and not has_idle(layers, leak.role, leak.point)
  }

  prove every p: Point { views_agree(layers, p) } by { stack_views_agree(layers, p) }
  seal_role(seal_role(layers, :artwork, window), :lettering, window)
}

// Keeps one role's inversions from getting out of an isolated group's layers. Where they get out
// depends only on that role's layers, so what's cut never has the other role's outline.
fn seal_role(layers: [Layer], role: Role, window: Bitmap?) -> List<Layer> fails Confines {
  claim if succeeds { stack_count(result) == stack_count(layers) }
  claim if succeeds {
    roster(result) == roster(layers) and adds_no_inversion(result, layers)
  }

  claim if succeeds {
    every p: Point {
      is_trimmed(result, layers, role, is_inside(window, p) and gets_out(layers, role, p), p)
    }
  }

  claim if fails Confines(leak) {
    leak.role == role and is_leak(leak, layers, window) and not has_idle(layers, role, leak.point)
  }

  var escaping = leaks(layers, role, window)
  (trimmed, cut_away) = trim_stack(layers, role, escaping)
  escaping.remove(cut_away)
  refuse_any(escaping, role)
  trimmed
}

// Returns the pixels of the window where an inversion gets out, with just one role shown.
fn leaks(layers: [Layer], role: Role, window: Bitmap?) -> Bitmap {
  sheet.of_stack(layers, view_of(role), window).inversions()
}

fn refuse_any(escaping: Bitmap, role: Role) fails Confines {
  if escaping.sample() is some(point) { fail Confines { role, point } }
}

spec fn gets_out(layers: [Layer], role: Role, p: Point) -> Bool {
  stack_effect(layers, view_of(role), p) == :invert
}

// In an isolated group, an inversion is idle where no layer beneath it is opaque.
pub spec fn has_idle(layers: [Layer], role: Role, p: Point) -> Bool {
  if layers.size == 0 { return false }
  top = layers.size - 1
  has_idle(layers[..top], role, p)
    or (not stack_effect(layers[..top], :everything, p).is_opaque()
      and layer_has_idle(layers[top], role, p))
}

spec fn layer_has_idle(layer: Layer, role: Role, p: Point) -> Bool {
  if not is_inside(layer.mask, p) { return false }
  match layer.content {
    :drawing(own, marks) => own == role and marks_effect(marks, p) == :invert
    :group(blend, inner) => blend == :pass_through and has_idle(inner, role, p)
  }
}

// Cutting away an idle inversion is like adding one more beneath all the layers.
spec fn after_trim(effect: Effect, role: Role, is_cut: Bool, view: View) -> Effect {
  if is_cut and is_shown(role, view) { Effect.invert.then(effect) } else { effect }
}

spec fn is_trimmed(after: [Layer], before: [Layer], role: Role, is_cut: Bool, p: Point) -> Bool {
  has_effect = every view: View {
    stack_effect(after, view, p) == after_trim(stack_effect(before, view, p), role, is_cut, view)
  }

  has_effect and every other: Role {
    other == role or has_idle(after, other, p) == has_idle(before, other, p)
  }
}

// Cuts each pixel of an area from the role's lowest inversion there, if that's idle. Returns the
// layers, and the pixels that were cut.
fn trim_stack(layers: [Layer], role: Role, area: Bitmap) -> (List<Layer>, Bitmap) {
  claim stack_count(result.0) == stack_count(layers)
  claim roster(result.0) == roster(layers) and adds_no_inversion(result.0, layers)
  claim every p: Point {
    result.1.has(p) == (area.has(p) and has_idle(layers, role, p))
  }

  claim every p: Point { is_trimmed(result.0, layers, role, result.1.has(p), p) }

  var trimmed = List<Layer>(), cut_away = Bitmap(), bare = copy area
  for at, layer in layers {
    invariant roster(trimmed) == roster(layers[..at]) and adds_no_inversion(trimmed, layers[..at])
    invariant every p: Point {
      cut_away.has(p) == (area.has(p) and has_idle(layers[..at], role, p))
        and bare.has(p)
          == (area.has(p)
            and not cut_away.has(p)
            and not stack_effect(layers[..at], :everything, p).is_opaque())
    }

    invariant every p: Point { is_trimmed(trimmed, layers[..at], role, cut_away.has(p), p) }

    prove every p: Point { views_agree(layers[..at], p) } by { stack_views_agree(layers[..at], p) }
    (piece, gone) = trim_layer(layer, role, bare)
    trimmed.push(piece)
    cut_away.add(gone)
    bare.remove(gone)
    bare.remove(sheet.of_layer(layer, :everything, copy bare).paint.opaque)
  }

  (trimmed, cut_away)
}

fn trim_layer(layer: Layer, role: Role, area: Bitmap) -> (Layer, Bitmap) {
  claim layer_roster(result.0) == layer_roster(layer)
    and layer_count(result.0) == layer_count(layer)
  claim every p: Point {
    result.1.has(p) == (area.has(p) and layer_has_idle(layer, role, p))
  }

  claim every other: Role {
    every p: Point {
      other == role or layer_has_idle(result.0, other, p) == layer_has_idle(layer, other, p)
    }
  }

  claim every view: View {
    every p: Point {
      layer_effect(result.0, view, p)
          == after_trim(layer_effect(layer, view, p), role, result.1.has(p), view)
        and (layer_has_inversion(layer, view, p) or not layer_has_inversion(result.0, view, p))
    }
  }

  match layer.content {
    :drawing(own, :invert(inverted)) if own == role => {
      gone = clipped(inverted.intersection(area), layer.mask)
      (Layer { ..layer, content: :drawing(role, :invert(inverted.mismatch(gone))) }, gone)
    }
    :group(:pass_through, inner) => {
      (trimmed, gone) = trim_stack(inner, role, clipped(area, layer.mask))
      (Layer { ..layer, content: :group(:pass_through, trimmed) }, gone)
    }
    else => (layer, Bitmap())
  }
}

spec fn adds_no_inversion(after: [Layer], before: [Layer]) -> Bool {
  every view: View {
    every p: Point {
      has_inversion(before, view, p) or not has_inversion(after, view, p)
    }
  }
}
