// How a page looks, one pixel at a time. The claims about rendering and merging are in these terms.
import ./bitmap { Bitmap, Point }
import ./page { Base, Content, Layer, Marks, Page, Role, View }

// What some layers do to the pixel beneath them.
pub type Effect = clear | black | white | invert

pub spec fn Effect.then(self, upper: Effect) -> Effect {
  match upper {
    :clear => self
    :black => :black
    :white => :white
    :invert => match self {
      :clear => :invert
      :black => :white
      :white => :black
      :invert => :clear
    }
  }
}

pub spec fn Effect.is_opaque(self) -> Bool { self is :black | :white }

// An inversion that finds nothing beneath it in an isolated group does nothing.
pub spec fn Effect.isolated(self) -> Effect {
  if self == :invert { :clear } else { self }
}

pub spec fn is_inside(mask: Bitmap?, p: Point) -> Bool {
  match mask {
    some(area) => area.has(p)
    none => true
  }
}

pub spec fn marks_effect(marks: Marks, p: Point) -> Effect {
  match marks {
    :paint(paint) if paint.opaque.has(p) => if paint.black.has(p) { :black } else { :white }
    :tone(tone, area) if area.has(p) and tone.pattern.has(p) => {
      if tone.ink == :black { :black } else { :white }
    }
    :invert(area) if area.has(p) => :invert
    else => :clear
  }
}

pub spec fn is_shown(role: Role, view: View) -> Bool {
  match role {
    :artwork => view != :lettering
    :lettering => view != :artwork
  }
}

pub spec fn layer_effect(layer: Layer, view: View, p: Point) -> Effect {
  if is_inside(layer.mask, p) { content_effect(layer.content, view, p) } else { :clear }
}

pub spec fn content_effect(content: Content, view: View, p: Point) -> Effect {
  match content {
    :drawing(role, marks) => if is_shown(role, view) { marks_effect(marks, p) } else { :clear }
    :group(:pass_through, layers) => stack_effect(layers, view, p)
    :group(:isolated, layers) => stack_effect(layers, view, p).isolated()
  }
}

pub spec fn stack_effect(layers: [Layer], view: View, p: Point) -> Effect {
  if layers.size == 0 { return :clear }
  top = layers.size - 1
  stack_effect(layers[..top], view, p).then(layer_effect(layers[top], view, p))
}

// The paper is white.
pub spec fn is_black(page: Page, view: View, p: Point) -> Bool {
  Effect.white.then(stack_effect(page.layers, view, p)) == :black
}

// Says that two pages are black at the same pixels, in every view.
pub spec fn has_same_pixels(after: Page, before: Page) -> Bool {
  every view: View {
    every p: Point { is_black(after, view, p) == is_black(before, view, p) }
  }
}

// Says that they also agree on white and clear, except on bare paper that an inversion reached.
pub spec fn has_same_paint(after: Page, before: Page) -> Bool {
  every view: View {
    every p: Point {
      effect = stack_effect(before.layers, view, p)
      if effect.is_opaque() or not has_inversion(before.layers, view, p) {
        stack_effect(after.layers, view, p) == effect
      }
    }
  }
}

// What can be seen of a stack's effect, given what the stack stands on.
pub spec fn seen_on(base: Base, effect: Effect) -> Effect {
  match base {
    :paper => Effect.white.then(effect)
    :nothing => effect.isolated()
    :outer_layers => effect
  }
}

// Says whether any shown inversion covers a pixel, whatever then becomes of it.
pub spec fn has_inversion(layers: [Layer], view: View, p: Point) -> Bool {
  if layers.size == 0 { return false }
  top = layers.size - 1
  has_inversion(layers[..top], view, p) or layer_has_inversion(layers[top], view, p)
}

pub spec fn layer_has_inversion(layer: Layer, view: View, p: Point) -> Bool {
  if not is_inside(layer.mask, p) { return false }
  match layer.content {
    :drawing(role, marks) => is_shown(role, view) and marks_effect(marks, p) == :invert
    :group(_, layers) => has_inversion(layers, view, p)
  }
}

// Says whether a layer paints or inverts a pixel, or a group has one that does.
pub spec fn touches(layer: Layer, p: Point) -> Bool {
  is_inside(layer.mask, p) and content_touches(layer.content, p)
}

pub spec fn content_touches(content: Content, p: Point) -> Bool {
  match content {
    :drawing(_, marks) => marks_effect(marks, p) != :clear
    :group(_, layers) => stack_touches(layers, p)
  }
}

pub spec fn stack_touches(layers: [Layer], p: Point) -> Bool {
  if layers.size == 0 { return false }
  top = layers.size - 1
  stack_touches(layers[..top], p) or touches(layers[top], p)
}

// `window` is what the masks of the groups around the two layers leave open.
pub spec fn overlap_at(window: Bitmap?, lower: Layer, upper: Layer, p: Point) -> Bool {
  is_inside(window, p) and touches(lower, p) and touches(upper, p)
}

// Says that a layer overlaps none of some others.
pub spec fn can_pass(window: Bitmap?, others: [Layer], layer: Layer) -> Bool {
  every other in others {
    every p: Point { not overlap_at(window, other, layer, p) }
  }
}

// All that the reducer has to keep of one pixel of some layers.
pub data Trace { effect: Effect, has_inversion: Bool }

pub spec fn Trace.then(self, upper: Trace) -> Trace {
  Trace { effect: @effect.then(upper.effect), has_inversion: @has_inversion or upper.has_inversion }
}

// It has the same effect, and no new inversion.
pub spec fn Trace.is_as_good_as(self, before: Trace) -> Bool {
  @effect == before.effect and (before.has_inversion or not @has_inversion)
}

pub spec fn stack_trace(layers: [Layer], view: View, p: Point) -> Trace {
  Trace { effect: stack_effect(layers, view, p), has_inversion: has_inversion(layers, view, p) }
}

// Splitting a stack in two doesn't change how it looks.
pub proof fn traces_join(lower: [Layer], upper: [Layer], view: View, p: Point) {
  about stack_trace(lower + upper, view, p)
  claim stack_trace(lower + upper, view, p)
    == stack_trace(lower, view, p).then(stack_trace(upper, view, p))

  if upper.size > 0 {
    top = upper.size - 1
    traces_join(lower, upper[..top], view, p)
  }
}

pub spec fn layer_trace(layer: Layer, view: View, p: Point) -> Trace {
  Trace { effect: layer_effect(layer, view, p), has_inversion: layer_has_inversion(layer, view, p) }
}

// Lists the drawings that have gone into a stack, from the bottom up, each with the role that it
// has there.
pub spec fn roster(layers: [Layer]) -> [(Text, Role)] {
  layers.flat_map(layer => layer_roster(layer))
}

pub spec fn layer_roster(layer: Layer) -> [(Text, Role)] {
  match layer.content {
    :drawing(role, _) => [(layer.name, role)] + layer.merged_names.map(name => (name, role))
    :group(_, layers) => roster(layers)
  }
}

// A group counts as a layer too.
pub spec fn stack_count(layers: [Layer]) -> Int { layers.sum(layer => layer_count(layer)) }

pub spec fn layer_count(layer: Layer) -> Int {
  if layer.content is :group(_, layers) { 1 + stack_count(layers) } else { 1 }
}
