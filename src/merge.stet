// Merges two neighboring layers into one, or says what prevents it.
import ./bitmap { Bitmap, Point }
import ./frame { Frame }
import ./meaning { Effect, is_shown, layer_effect, marks_effect, seen_on, stack_effect }
import ./page { Base, Layer, Marks, Paint, Role, View, view_of }
import ./sheet { Sheet, clipped }

pub type Obstacle =
  | group
  | different_roles
  | inverts_other_role(Point)
  | inverts_outside_group(Point)

// `beneath` has the layers under these two, down to the frame's base.
pub fn merge(frame: Frame, beneath: [Layer], lower: Layer, upper: Layer) -> Layer fails Obstacle {
  // Lettering is never merged with artwork, and a merge never turns one into the other.
  claim if succeeds {
    result.role() is some(role) and lower.role() == role and upper.role() == role
  }

  // The merged layer looks the same as the two did.
  claim if succeeds {
    every view: View {
      every p: Point {
        frame.seen(stack_effect(beneath, view, p).then(layer_effect(result, view, p)), p)
          == frame.seen(stack_effect(beneath, view, p).then(pair_effect(lower, upper, view, p)), p)
      }
    }
  }

  (some(role), some(upper_role)) = (lower.role(), upper.role()) else fail Obstacle.group
  if role != upper_role { fail Obstacle.different_roles }

  name = lower.name
  merged_names = lower.merged_names + [upper.name] + copy upper.merged_names
  if joined_tones(lower, upper) is some(tone) {
    return Layer { name, merged_names, content: :drawing(role, tone) }
  }

  // A blank layer leaves its neighbor as it is, so that a tone isn't turned into pixels for it.
  upper_sheet = sheet.of_layer(upper, :everything)
  if upper_sheet.is_blank() { return Layer { ..lower, merged_names } }
  var both = sheet.of_layer(lower, :everything)
  if both.is_blank() { return Layer { ..copy upper, name, merged_names } }

  both.lay(upper_sheet)
  Layer { name, merged_names, content: :drawing(role, combined(frame, beneath, role, both)) }
}

spec fn pair_effect(lower: Layer, upper: Layer, view: View, p: Point) -> Effect {
  layer_effect(lower, view, p).then(layer_effect(upper, view, p))
}

// Two areas of the same tone stay a tone, which is lighter than its dots would be.
fn joined_tones(lower: Layer, upper: Layer) -> Marks? {
  claim if result is some(marks) {
    every p: Point {
      marks_effect(marks, p) == pair_effect(lower, upper, :everything, p)
    }
  }

  :drawing(_, :tone(tone, lower_area)) = lower.content else return none
  :drawing(_, :tone(upper_tone, upper_area)) = upper.content else return none
  if tone != upper_tone { return none }

  var area = clipped(lower_area, lower.mask)
  area.add(clipped(upper_area, upper.mask))
  Marks.tone(tone, area)
}

// One layer can paint or invert, but not both. A sheet that does both has to paint the pixels that
// it inverts, so they mustn't depend on which layers are shown.
fn combined(frame: Frame, beneath: [Layer], role: Role, both: Sheet) -> Marks fails Obstacle {
  claim if succeeds {
    every view: View {
      every p: Point {
        if is_shown(role, view) {
          frame.seen(stack_effect(beneath, view, p).then(marks_effect(result, p)), p)
            == frame.seen(stack_effect(beneath, view, p).then(both.at(p)), p)
        }
      }
    }
  }

  inverted = clipped(both.inverted, frame.window)
  if inverted.is_empty() { return :paint(both.paint) }
  if clipped(both.paint.opaque, frame.window).is_empty() { return :invert(both.inverted) }

  var painted = backdrop(frame.base, beneath, view_of(role), inverted)
  with_both_roles = backdrop(frame.base, beneath, :everything, inverted)
  if painted.mismatch(with_both_roles).sample() is some(p) { fail Obstacle.inverts_other_role(p) }

  if frame.base == :outer_layers {
    var unknown = copy inverted
    unknown.remove(painted.paint.opaque)
    if unknown.sample() is some(p) { fail Obstacle.inverts_outside_group(p) }
  }

  painted.lay(both)
  :paint(painted.paint)
}

// Returns what's seen of some layers on their base, within an area.
fn backdrop(base: Base, layers: [Layer], view: View, area: Bitmap) -> Sheet {
  claim every p: Point {
    result.at(p) == if area.has(p) { seen_on(base, stack_effect(layers, view, p)) } else { :clear }
  }

  drawn = sheet.of_stack(layers, view, area)
  match base {
    :paper => {
      var paper = Sheet { paint: Paint { opaque: area, black: Bitmap() }, inverted: Bitmap() }
      paper.lay(drawn)
      paper
    }
    :nothing => Sheet { ..drawn, inverted: Bitmap() }
    :outer_layers => drawn
  }
}
