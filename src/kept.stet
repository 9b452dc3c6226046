// The layers that are to be saved just as they were drawn.
import ./page { Layer }

pub data Kept { names: Set<Text> = Set() }

// A group is never kept, and the names that were merged into a layer don't count.
pub fn Kept.has(self, layer: Layer) -> Bool { layer.role() is not none and @names.has(layer.name) }

// Says whether the name would keep any of these layers, or any inside them.
pub fn has_drawing(layers: [Layer], name: Str) -> Bool {
  layers.any(layer => match layer.content {
    :drawing(_, _) => layer.name == name
    :group(_, inner) => has_drawing(inner, name)
  })
}
