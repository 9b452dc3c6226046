// Where a stack of layers is in its page, which decides how much of it can be seen.
import ./bitmap { Bitmap, Point }
import ./meaning { Effect, is_inside, seen_on }
import ./page { Base, Blend, base_of }
import ./sheet { clipped }

pub data Frame {
  base: Base,
  window: Bitmap? = none,  // The masks of the groups around the stack hide all that's outside this.
}

pub spec fn Frame.seen(self, effect: Effect, p: Point) -> Effect {
  if is_inside(@window, p) { seen_on(@base, effect) } else { :clear }
}

// Returns the frame of the layers in a group that stands in this one.
pub fn Frame.inside(self, blend: Blend, mask: Bitmap?) -> Frame {
  claim result.base == base_of(blend)
  claim every p: Point {
    is_inside(result.window, p) == (is_inside(@window, p) and is_inside(mask, p))
  }

  window = if mask is some(area) { some(clipped(area, @window)) } else { @window }
  Frame { base: base_of(blend), window }
}
