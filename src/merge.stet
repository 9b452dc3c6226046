// Merges two layers into one, as if the upper lay directly on the lower, or says what prevents it.
import ./bitmap { Bitmap, Point }
import ./frame { Frame }
import ./meaning {
  Effect, Trace, is_inside, is_shown, layer_effect, layer_roster, layer_trace, marks_effect,
  seen_on, stack_effect, stack_trace,
}
import ./page { Base, Layer, Marks, Paint, Role, View, view_of }
import ./sheet { Sheet, clipped }

pub type Obstacle =
  | group
  | different_roles
  | kept
  | inverts_other_role(Point)
  | inverts_outside_group(Point)

// `beneath` has the layers under these two, down to the frame's base.
pub fn merge(frame: Frame, beneath: [Layer], lower: Layer, upper: Layer) -> Layer fails Obstacle {
  // Lettering is never merged with artwork, and a merge never turns one into the other.
  claim if succeeds {
    result.role() is some(role) and lower.role() == role and upper.role() == role
  }

  claim if succeeds {
    layer_roster(result) == layer_roster(lower) + layer_roster(upper)
  }

  // A kept layer is never merged, and a merge never makes one.
  claim if succeeds {
    not frame.kept.has(lower) and not frame.kept.has(upper) and not frame.kept.has(result)
  }

  // The merged layer looks the same as the two did.
  claim if succeeds {
    every view: View {
      every p: Point {
        frame.matches_at(
          p,
          stack_trace(beneath, view, p).then(layer_trace(result, view, p)),
          stack_trace(beneath, view, p)
            .then(layer_trace(lower, view, p))
            .then(layer_trace(upper, view, p)),
        )
      }
    }
  }

  // The estimates rely on this, so a new special case below has to be ruled out of
  // `would_merge_as_pixels` too. Otherwise gathering could refuse a merge that fits.
  claim if succeeds
      and would_merge_as_pixels(lower, upper)
      and is_drawn(lower)
      and is_drawn(upper) {
    result.mask is none and result.content is :drawing(_, :paint(paint)) and every p: Point {
      marks_effect(:paint(paint), p) == pair_effect(lower, upper, :everything, p)
    }
  }

  // A merge is only refused for a reason that's true, at the point that it names.
  claim if fails Obstacle(obstacle) { is_in_the_way(obstacle, frame, beneath, lower, upper) }

  (some(role), some(upper_role)) = (lower.role(), upper.role()) else fail Obstacle.group
  if role != upper_role { fail Obstacle.different_roles }
  if frame.kept.has(lower) or frame.kept.has(upper) { fail Obstacle.kept }

  name = lower.name
  merged_names = lower.merged_names + [upper.name] + copy upper.merged_names
  if joined_tones(lower, upper) is some(tone) {
    return Layer { name, merged_names, content: :drawing(role, tone) }
  }

  // A blank layer leaves its neighbor as it is, so that a tone isn't turned into pixels for it.
  upper_sheet = sheet.of_layer(upper, :everything)
  if upper_sheet.is_blank() { return Layer { ..lower, merged_names } }
  var both = sheet.of_layer(lower, :everything)
  if both.is_blank() { return Layer { ..copy upper, name, merged_names } }

  both.lay(upper_sheet)
  Layer { name, merged_names, content: :drawing(role, combined(frame, beneath, role, both)) }
}

// Says that these would merge into just the pixels that they paint, unless one is blank. Two areas
// of one tone stay a tone instead, and what an inversion becomes depends on other layers.
pub fn would_merge_as_pixels(lower: Layer, upper: Layer) -> Bool {
  :drawing(role, marks) = lower.content else return false
  :drawing(upper_role, upper_marks) = upper.content else return false
  if role != upper_role or marks is :invert(_) or upper_marks is :invert(_) { return false }
  not (marks is :tone(tone, _) and upper_marks is :tone(upper_tone, _) and tone == upper_tone)
}

spec fn is_drawn(layer: Layer) -> Bool {
  any p: Point { layer_effect(layer, :everything, p) != :clear }
}

spec fn pair_effect(lower: Layer, upper: Layer, view: View, p: Point) -> Effect {
  layer_effect(lower, view, p).then(layer_effect(upper, view, p))
}

spec fn trace_of(effect: Effect) -> Trace { Trace { effect, has_inversion: effect == :invert } }

pub spec fn has_obstacle(frame: Frame, beneath: [Layer], lower: Layer, upper: Layer) -> Bool {
  any obstacle: Obstacle { is_in_the_way(obstacle, frame, beneath, lower, upper) }
}

spec fn is_in_the_way(
  obstacle: Obstacle,
  frame: Frame,
  beneath: [Layer],
  lower: Layer,
  upper: Layer,
) -> Bool {
  :drawing(role, _) = lower.content else return obstacle == :group
  :drawing(upper_role, _) = upper.content else return obstacle == :group
  if role != upper_role { return obstacle == :different_roles }
  if frame.kept.has(lower) or frame.kept.has(upper) { return obstacle == :kept }
  cannot_be_one_layer(
    obstacle,
    frame,
    beneath,
    role,
    p => pair_effect(lower, upper, :everything, p),
  )
}

// The pair paints somewhere, so one inversion can't replace it. And at the obstacle's point it
// inverts a pixel that isn't always the same, so paint can't either.
spec fn cannot_be_one_layer(
  obstacle: Obstacle,
  frame: Frame,
  beneath: [Layer],
  role: Role,
  pair: fn(Point) -> Effect,
) -> Bool {
  :inverts_other_role(p) | :inverts_outside_group(p) = obstacle else return false
  with_both_roles = seen_on(frame.base, stack_effect(beneath, :everything, p))
  varies = if obstacle is :inverts_other_role(_) {
    with_both_roles != seen_on(frame.base, stack_effect(beneath, view_of(role), p))
  } else {
    frame.base == :outer_layers and not with_both_roles.is_opaque()
  }

  is_inside(frame.window, p) and pair(p) == :invert and varies and any painted: Point {
    is_inside(frame.window, painted) and pair(painted).is_opaque()
  }
}

// Two areas of the same tone stay a tone, which is lighter than its dots would be.
fn joined_tones(lower: Layer, upper: Layer) -> Marks? {
  claim if result is some(marks) {
    every p: Point {
      marks_effect(marks, p) == pair_effect(lower, upper, :everything, p)
    }
  }

  :drawing(_, :tone(tone, lower_area)) = lower.content else return none
  :drawing(_, :tone(upper_tone, upper_area)) = upper.content else return none
  if tone != upper_tone { return none }

  var area = clipped(lower_area, lower.mask)
  area.add(clipped(upper_area, upper.mask))
  Marks.tone(tone, area)
}

// One layer can paint or invert, but not both. A sheet that does both has to paint the pixels that
// it inverts, so they mustn't depend on which layers are shown.
fn combined(frame: Frame, beneath: [Layer], role: Role, both: Sheet) -> Marks fails Obstacle {
  claim if succeeds {
    every view: View {
      every p: Point {
        if is_shown(role, view) {
          frame.matches_at(
            p,
            stack_trace(beneath, view, p).then(trace_of(marks_effect(result, p))),
            stack_trace(beneath, view, p).then(trace_of(both.at(p))),
          )
        }
      }
    }
  }

  claim if succeeds and every p: Point { both.at(p) != :invert } {
    result is :paint(paint) and identical(paint, both.paint)
  }

  claim if succeeds and result is :invert(_) {
    any p: Point { both.at(p) == :invert }
  }

  claim if fails Obstacle(obstacle) {
    cannot_be_one_layer(obstacle, frame, beneath, role, p => both.at(p))
  }

  // These ask for a sample because the claims need a pixel to point at if there is one. `is_empty`
  // would give the same answer, but it isn't proved that a bitmap which has a tile has a pixel.
  inverted = clipped(both.inversions(), frame.window)
  if inverted.sample() is none { return :paint(both.paint) }
  if clipped(both.paint.opaque, frame.window).sample() is none { return :invert(both.inversions()) }

  var painted = backdrop(frame.base, beneath, view_of(role), inverted)
  with_both_roles = backdrop(frame.base, beneath, :everything, inverted)
  if painted.mismatch(with_both_roles).sample() is some(p) { fail Obstacle.inverts_other_role(p) }

  if frame.base == :outer_layers {
    var unknown = copy inverted
    unknown.remove(painted.paint.opaque)
    if unknown.sample() is some(p) { fail Obstacle.inverts_outside_group(p) }
  }

  painted.lay(both)
  :paint(painted.paint)
}

// Returns what's seen of some layers on their base, within an area.
fn backdrop(base: Base, layers: [Layer], view: View, area: Bitmap) -> Sheet {
  claim every p: Point {
    result.at(p) == if area.has(p) { seen_on(base, stack_effect(layers, view, p)) } else { :clear }
  }

  drawn = sheet.of_stack(layers, view, area)
  match base {
    :paper => {
      var paper = Sheet { paint: Paint { opaque: area, black: Bitmap() }, inverted: Bitmap() }
      paper.lay(drawn)
      paper
    }
    :nothing => Sheet { ..drawn, inverted: Bitmap() }
    :outer_layers => drawn
  }
}
