// Where a stack of layers is in its page, which decides how much of it can be seen, and which of
// its layers mustn't change.
import ./bitmap { Bitmap, Point }
import ./kept { Kept }
import ./meaning { Trace, is_inside, layer_trace, seen_on, stack_count, stack_trace }
import ./page { Base, Blend, Layer, View, base_of }
import ./sheet { clipped }

pub data Frame {
  base: Base,
  window: Bitmap? = none,  // The masks of the groups around the stack hide all that's outside this.
  kept: Kept = Kept {},
}

// What reducing and gathering promise of any stack that they rework: it looks the same, its kept
// layers are as they were, and it has no more layers than it had.
pub spec fn Frame.can_replace(self, after: [Layer], before: [Layer]) -> Bool {
  @matches(after, before)
    and @kept.are_intact(after, before)
    and stack_count(after) <= stack_count(before)
}

// What can replace a replacement can replace the original.
pub proof fn replacements_add_up(frame: Frame, last: [Layer], middle: [Layer], first: [Layer]) {
  about frame.can_replace(last, middle), frame.can_replace(middle, first)

  require frame.can_replace(last, middle) and frame.can_replace(middle, first)

  claim frame.can_replace(last, first)
}

// Says that some new layers look like the old ones, at every pixel and in every view.
pub spec fn Frame.matches(self, after: [Layer], before: [Layer]) -> Bool {
  every view: View {
    every p: Point {
      @matches_at(p, stack_trace(after, view, p), stack_trace(before, view, p))
    }
  }
}

// Says whether a pixel of some new layers can stand for the old ones'. White isn't clear, even on
// paper, which only becomes paint where an inversion was.
pub spec fn Frame.matches_at(self, p: Point, after: Trace, before: Trace) -> Bool {
  if not is_inside(@window, p) { return true }
  if after.has_inversion and not before.has_inversion { return false }
  if @base != :paper {
    return seen_on(@base, after.effect) == seen_on(@base, before.effect)
  }

  after.effect == before.effect
    or (before.has_inversion and after.effect == seen_on(:paper, before.effect))
}

// Returns the frame of the layers in a group that stands in this one.
pub fn Frame.inside(self, blend: Blend, mask: Bitmap?) -> Frame {
  claim result.base == base_of(blend) and identical(result.kept, @kept)
  claim every p: Point {
    is_inside(result.window, p) == (is_inside(@window, p) and is_inside(mask, p))
  }

  window = if mask is some(area) { some(clipped(area, @window)) } else { @window }
  Frame { base: base_of(blend), window, kept: @kept }
}

// Returns a group that stands in this frame, with other layers in place of its own.
pub fn Frame.refill(self, group: Layer, take layers: List<Layer>) -> Layer {
  require group.content is :group(_, _)

  // If they look the same inside the group, it does the same to whatever is beneath it.
  claim if group.content is :group(blend, inner)
      and @inside(blend, group.mask).matches(old layers, inner) {
    every view: View {
      every p: Point {
        if is_inside(@window, p) {
          layer_trace(result, view, p).is_as_good_as(layer_trace(group, view, p))
        }
      }
    }
  }

  :group(blend, _) = group.content else panic("only a group has layers inside")
  Layer {
    name: group.name,
    merged_names: group.merged_names,
    mask: group.mask,
    content: :group(blend, layers),
  }
}
