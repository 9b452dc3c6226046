// Where layers overlap, which decides how far down its stack a layer can reach.
import ./bitmap { Bitmap, Point }
import ./meaning { can_pass, content_touches, is_inside, overlap_at, stack_touches, touches }
import ./page { Content, Layer }
import ./sheet { clipped }

// Returns the pixels of the window that a layer paints or inverts. A group has those of all its
// layers, whatever they add up to.
pub fn footprint(layer: Layer, window: Bitmap?) -> Bitmap {
  claim every p: Point {
    result.has(p) == (is_inside(window, p) and touches(layer, p))
  }

  match layer.mask {
    some(mask) => content_footprint(layer.content, clipped(mask, window))
    none => content_footprint(layer.content, window)
  }
}

fn content_footprint(content: Content, window: Bitmap?) -> Bitmap {
  claim every p: Point {
    result.has(p) == (is_inside(window, p) and content_touches(content, p))
  }

  match content {
    :drawing(_, :paint(paint)) => clipped(paint.opaque, window)
    :drawing(_, :tone(tone, area)) => tone.pattern.dots_within(clipped(area, window))
    :drawing(_, :invert(area)) => clipped(area, window)
    :group(_, layers) => {
      var touched = Bitmap()
      for at, layer in layers {
        invariant every p: Point {
          touched.has(p) == (is_inside(window, p) and stack_touches(layers[..at], p))
        }

        touched.add(footprint(layer, window))
      }

      touched
    }
  }
}

// A layer that's in another's way: its place in the stack, and the pixels where the two overlap.
pub data Overlap { at: Size, area: Bitmap }

// Finds the first layer that one overlaps as it looks down at those beneath it. `window` is what
// the masks of the groups around them leave open.
pub fn first_overlap(window: Bitmap?, beneath: [Layer], layer: Layer) -> Overlap? {
  claim if result is none { can_pass(window, beneath, layer) }
  claim if result is some(first) {
    first.at < beneath.size
      and can_pass(window, beneath[first.at + 1..], layer)
      and (any p: Point { first.area.has(p) })
      and every p: Point {
        first.area.has(p) == overlap_at(window, beneath[first.at], layer, p)
      }
  }

  own: Bitmap? = footprint(layer, window)
  for at in reverse 0..beneath.size {
    area = footprint(beneath[at], own)
    if area.sample() is not none { return Overlap { at, area } }
  }

  none
}

// A layer can reach down to and including the first that it overlaps, or else to the bottom.
pub fn lowest_in_reach(first: Overlap?) -> Size { first?.at else 0 }
