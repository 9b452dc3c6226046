// Gathers a page by looking at each pixel, and compares the real code with that. Only the merging
// of two layers and of neighbors is shared, which has its own tests.
import random
import ./bitmap { Bitmap }
import ./budget { Budget }
import ./frame { Frame }
import ./gather { gather_within }
import ./kept { Kept }
import ./page { Layer, Page }
import ./random_pages { random_kept, random_page, scattered_page }
import ./reduce { Reduction, reduce_within }
import ./reduce_helpers { Limit }
import ./sketch
import ./slow_render { slow_is_kept, slow_overlap }

// `masks` are those of the groups around the stack.
fn slow_round(edit budget: Budget, frame: Frame, masks: List<Bitmap>, edit stack: List<Layer>) {
  var at = 0
  while at < stack.size {
    layer = copy stack[at]
    if layer.content is :group(blend, inner) {
      var members = copy inner, inner_masks = copy masks
      if layer.mask is some(mask) { inner_masks.push(mask) }
      slow_round(edit budget, frame.inside(blend, layer.mask), inner_masks, edit members)
      stack[at].content = :group(blend, members)
      at += 1
      continue
    }

    var target: Int? = none
    for lower in reverse 0..at {
      if can_merge(budget, frame, stack[..=lower], layer) { target = lower }
      if slow_overlap(masks, stack[lower], layer) is not none { break }
    }

    if target is some(lower) {
      stack[lower] = budget.merge(frame, stack[..lower], stack[lower], layer)
      stack.remove(at)
    } else {
      at += 1
    }
  }
}

// Says whether a layer could merge if it lay directly on a stack.
fn can_merge(budget: Budget, frame: Frame, stack: [Layer], layer: Layer) -> Bool {
  var trial = copy budget
  top = stack.size - 1
  if slow_is_kept(frame.kept, stack[top]) or slow_is_kept(frame.kept, layer) { return false }
  _ = trial.merge(frame, stack[..top], stack[top], layer) catch _ { return false }
  true
}

fn slow_gather(budget: Budget, sample: Page, kept: Kept) -> Reduction {
  var done = reduce_within(budget, sample, kept)
  slow_round(edit done.budget, Frame { base: :paper, kept }, [], edit done.page.layers)
  if done.page != sample { return slow_gather(done.budget, done.page, kept) }
  Reduction { ..done, is_gathered: true }
}

// Tones of a few kinds in whole tiles, so that some join, and those that don't are heavy together.
// Their cells divide 6 by 10 pixels, so any overlap is at one of the telling points.
fn toned_page(seed: u32) -> Page {
  var rng = random.new(seed), text = "page 320 66\n"
  for at in 0..10 {
    cells = ["x", ".", "x./..", "x../.x.", "xx..../......"][rng.below(5)]
    text.add("tone {at} {["black", "white"][rng.below(2)]} {cells}\n")
    text.add("area rect {128 + 64 * rng.below(3)} 0 {64 * rng.between(1, 2)} 64\n")
  }

  sketch.parse(text)
}

test "no merge of tones that fits is passed over" (seed: u32, spare_bytes: u16) {
  (budget, sample) = (Budget { spare_bytes: Int(spare_bytes) % 4096 }, toned_page(seed))
  expect gather_within(budget, sample) == slow_gather(budget, sample, Kept {})
}

test "gathering gives what the slow way does" (seed: u32, limit: Limit) {
  for sample in [random_page(seed), scattered_page(seed)] {
    for kept in [Kept {}, random_kept(sample, seed)] {
      expect gather_within(limit.budget, sample, kept) == slow_gather(limit.budget, sample, kept)
    }
  }
}
