// The layers that are to be saved just as they were drawn.
import ./page { Layer }

pub data Kept { names: Set<Text> = Set() }

// Any name keeps every inversion, since merging or cutting one could give it the shape of the kept
// words.
pub fn Kept.includes_inversions(self) -> Bool { not @names.is_empty() }

// A group is never kept, and the names that were merged into a layer don't count.
pub fn Kept.has(self, layer: Layer) -> Bool {
  :drawing(_, marks) = layer.content else return false
  if marks is :invert(_) { @includes_inversions() } else { @names.has(layer.name) }
}

// Lists the drawings that have one of the names, and if there are names, those that invert. They're
// from any depth, and from the bottom up. Each is whole, so the list changes if one is cut, takes
// in another layer or is merged into one.
pub spec fn Kept.in_stack(self, layers: [Layer]) -> [Layer] {
  layers.flat_map(layer => @in_layer(layer))
}

pub spec fn Kept.in_layer(self, layer: Layer) -> [Layer] {
  match layer.content {
    :drawing(_, :invert(_)) => if @names.is_empty() { [] } else { [layer] }
    :drawing(_, _) => if @names.has(layer.name) { [layer] } else { [] }
    :group(_, inner) => @in_stack(inner)
  }
}

// Says that some layers have just the kept ones that others had, unchanged and in the same order.
pub spec fn Kept.are_intact(self, after: [Layer], before: [Layer]) -> Bool {
  identical(@in_stack(after), @in_stack(before))
}

// If inversions aren't kept, nor is any other layer.
pub proof fn nothing_is_kept(kept: Kept, layers: [Layer]) {
  require not kept.includes_inversions()
  claim kept.in_stack(layers).size == 0

  if layers.size > 0 {
    top = layers.size - 1
    nothing_is_kept(kept, layers[..top])
    if layers[top].content is :group(_, inner) { nothing_is_kept(kept, inner) }
  }
}

// Says whether the name would keep any of these layers, or any inside them.
pub fn has_drawing(layers: [Layer], name: Str) -> Bool {
  layers.any(layer => match layer.content {
    :drawing(_, _) => layer.name == name
    :group(_, inner) => has_drawing(inner, name)
  })
}
