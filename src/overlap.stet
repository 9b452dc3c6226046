// Where layers overlap, which decides how far down its stack a layer can reach.
import ./bitmap { Bitmap }
import ./page { Content, Layer }
import ./sheet { clipped }

// Returns the pixels of the window that a layer paints or inverts. A group has those of all its
// layers, whatever they add up to.
fn footprint(layer: Layer, window: Bitmap?) -> Bitmap {
  match layer.mask {
    some(mask) => content_footprint(layer.content, clipped(mask, window))
    none => content_footprint(layer.content, window)
  }
}

fn content_footprint(content: Content, window: Bitmap?) -> Bitmap {
  match content {
    :drawing(_, :paint(paint)) => clipped(paint.opaque, window)
    :drawing(_, :tone(tone, area)) => tone.pattern.dots_within(clipped(area, window))
    :drawing(_, :invert(area)) => clipped(area, window)
    :group(_, layers) => {
      var touched = Bitmap()
      for layer in layers { touched.add(footprint(layer, window)) }

      touched
    }
  }
}

// A layer that's in another's way: its place in the stack, and the pixels where the two overlap.
pub data Overlap { at: Size, area: Bitmap }

// Finds the first layer that one overlaps as it looks down at those beneath it. `window` is what
// the masks of the groups around them leave open.
pub fn first_overlap(window: Bitmap?, beneath: [Layer], layer: Layer) -> Overlap? {
  own: Bitmap? = footprint(layer, window)
  for at in reverse 0..beneath.size {
    area = footprint(beneath[at], own)
    if not area.is_empty() { return Overlap { at, area } }
  }

  none
}

// A layer can reach down to and including the first that it overlaps, or else to the bottom.
pub fn lowest_in_reach(first: Overlap?) -> Size { first?.at else 0 }
