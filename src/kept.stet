// The layers that are to be saved just as they were drawn.
import ./page { Layer }

pub data Kept { names: Set<Text> = Set() }

// A group is never kept, and the names that were merged into a layer don't count.
pub fn Kept.has(self, layer: Layer) -> Bool { layer.role() is not none and @names.has(layer.name) }
