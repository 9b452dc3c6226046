// Why a layer can merge into one further down, past those that it doesn't overlap.
part of gather

spec fn does_nothing(trace: meaning.Trace) -> Bool {
  trace.effect == :clear and not trace.has_inversion
}

proof fn untouched_by_stack(layers: [Layer], view: View, p: Point) {
  claim stack_touches(layers, p) or does_nothing(stack_trace(layers, view, p))

  if layers.size > 0 {
    top = layers.size - 1
    untouched_by_stack(layers[..top], view, p)

    // The top layer may be a group, so these two lemmas rest on each other.
    untouched_by_layer(layers[top], view, p)
  }
}

proof fn untouched_by_layer(layer: Layer, view: View, p: Point) {
  claim touches(layer, p) or does_nothing(layer_trace(layer, view, p))

  if layer.content is :group(_, inner) { untouched_by_stack(inner, view, p) }
}

proof fn passing_can_replace(frame: Frame, stack: [Layer], at: Int, merged: Layer, layer: Layer) {
  require 0 <= at < stack.size
  require can_pass(frame.window, stack[at + 1..], layer)
  require frame.kept.in_layer(stack[at]).size == 0 and frame.kept.in_layer(layer).size == 0
  require frame.kept.in_layer(merged).size == 0
  require frame.can_replace(stack[..at] + [merged], stack[..at] + [stack[at]] + [layer])
  claim frame.can_replace(stack.with_item_at(at, merged), stack + [layer])

  prove every view: View {
    every p: Point {
      frame.matches_at(
        p,
        stack_trace(stack.with_item_at(at, merged), view, p),
        stack_trace(stack, view, p).then(layer_trace(layer, view, p)),
      )
    }
  } by {
    passing_matches_at(frame, stack, at, merged, layer, view, p)
  }
}

// At each pixel, the layer or the one that it passes does nothing, so their order doesn't matter.
proof fn passing_matches_at(
  frame: Frame,
  stack: [Layer],
  at: Int,
  merged: Layer,
  layer: Layer,
  view: View,
  p: Point,
) {
  require 0 <= at < stack.size
  require every k in at + 1..stack.size { not overlap_at(frame.window, stack[k], layer, p) }
  require frame.matches_at(
    p,
    stack_trace(stack[..at], view, p).then(layer_trace(merged, view, p)),
    stack_trace(stack[..at], view, p)
      .then(layer_trace(stack[at], view, p))
      .then(layer_trace(layer, view, p)),
  )
  claim frame.matches_at(
    p,
    stack_trace(stack.with_item_at(at, merged), view, p),
    stack_trace(stack, view, p).then(layer_trace(layer, view, p)),
  )

  top = stack.size - 1
  if at < top {
    passing_matches_at(frame, stack[..top], at, merged, layer, view, p)
    untouched_by_layer(stack[top], view, p)
    untouched_by_layer(layer, view, p)
    prove identical(stack.with_item_at(at, merged)[..top], stack[..top].with_item_at(at, merged))
  } else {
    prove identical(stack.with_item_at(at, merged)[..top], stack[..top])
  }
}

proof fn no_name_is_lost(stack: [Layer], at: Int, merged: Layer, layer: Layer) {
  require 0 <= at < stack.size
  require layer_roster(merged) == layer_roster(stack[at]) + layer_roster(layer)
  claim is_permutation(roster(stack.with_item_at(at, merged)), roster(stack) + layer_roster(layer))

  prove roster(stack) == roster(stack[..at]) + layer_roster(stack[at]) + roster(stack[at + 1..])
  prove roster(stack.with_item_at(at, merged))
    == roster(stack[..at]) + layer_roster(merged) + roster(stack[at + 1..])
}
