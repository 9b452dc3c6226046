// Merges layers across those that they don't overlap, once their neighbors have merged.
part proofs/gather

import ./bitmap { Point }
import ./budget { Budget, Heavier }
import ./estimate { Estimates }
import ./frame { Frame }
import ./kept { Kept }
import ./meaning {
  can_pass, has_same_paint, has_same_pixels, layer_roster, layer_trace, overlap_at, roster,
  stack_count, stack_touches, stack_trace, touches,
}
import ./merge { has_obstacle }
import ./overlap { first_overlap, lowest_in_reach }
import ./page { Layer, Page, View, count_layers }
import ./page_file { layer_weight, weight }
import ./reduce { Reduction, reduce, reduce_within }

// This goes on from the page that `reduce` gives, so it can't end with more layers. Like `reduce`,
// it only counts the bytes of each step if taking them all makes the file heavier than `max_bytes`.
pub fn gather(page: Page, max_bytes: Size, kept: Kept = Kept {}) -> Reduction {
  // Every pixel stays the same: with all lettering shown, with it hidden, and with only it shown.
  claim has_same_pixels(result.page, page)

  // White and clear stay apart too, except on bare paper that an inversion reaches.
  claim has_same_paint(result.page, page)

  // Every kept layer is just as it was drawn, and has merged with nothing.
  claim kept.are_intact(result.page.layers, page.layers)

  // Every drawing is still named, in a layer of its own role, though maybe in another order.
  claim is_permutation(roster(result.page.layers), roster(page.layers))

  // It never leaves more layers than `reduce` alone would.
  claim stack_count(result.page.layers) <= stack_count(reduce(page, max_bytes, kept).page.layers)

  claim result.page.width == page.width and result.page.height == page.height
  claim page_file.encode(result.page).size <= max_bytes

  reduced = reduce(page, max_bytes, kept).page
  fullest = gather_within(Budget { spare_bytes: none }, reduced, kept)
  if page_file.encode(fullest.page).size <= max_bytes { return fullest }
  gather_within(Budget { spare_bytes: max_bytes - page_file.encode(reduced).size }, reduced, kept)
}

pub fn gather_within(budget: Budget, page: Page, kept: Kept = Kept {}) -> Reduction {
  claim result.budget.has_paid(budget, weight(result.page.layers) - weight(page.layers))
  claim is_permutation(roster(result.page.layers), roster(page.layers))
  claim Frame { base: :paper, kept }.can_replace(result.page.layers, page.layers)
  claim result.page.width == page.width and result.page.height == page.height

  paper = Frame { base: :paper, kept }
  var done = Reduction { page, budget, kept }
  loop {
    invariant done.budget.has_paid(budget, weight(done.page.layers) - weight(page.layers))
    invariant is_permutation(roster(done.page.layers), roster(page.layers))
    invariant paper.can_replace(done.page.layers, page.layers)

    // Every step takes a layer away, so a round that leaves as many has changed nothing.
    count = count_layers(done.page.layers)
    done = reduce_within(done.budget, done.page, kept)
    done.page.layers = gather_stack(edit done.budget, paper, done.page.layers)
    if count_layers(done.page.layers) == count { return Reduction { ..done, is_gathered: true } }
  }
}

fn gather_stack(edit budget: Budget, frame: Frame, layers: [Layer]) -> List<Layer> {
  claim budget.has_paid(old budget, weight(result) - weight(layers))
  claim is_permutation(roster(result), roster(layers))
  claim frame.can_replace(result, layers)

  var stack = List<Layer>(), estimates = Estimates()
  for at, layer in layers {
    invariant budget.has_paid(old budget, weight(stack) - weight(layers[..at]))
    invariant is_permutation(roster(stack), roster(layers[..at]))
    invariant frame.can_replace(stack, layers[..at])

    if layer.content is :group(blend, inner) {
      gathered = gather_stack(edit budget, frame.inside(blend, layer.mask), inner)
      stack.push(frame.refill(layer, gathered))
    } else {
      gather_down(edit budget, edit estimates, frame, edit stack, layer)
    }
  }

  stack
}

// Merges a layer into the lowest in its reach that will have it, or else puts it on the stack.
fn gather_down(
  edit budget: Budget,
  edit estimates: Estimates,
  frame: Frame,
  edit stack: List<Layer>,
  layer: Layer,
) {
  // It either stays on top or joins one layer of its own role, and it passes none that it overlaps.
  claim identical(stack[..], (old stack) + [layer]) or any at in 0..stack.size {
    identical(stack[..], (old stack).with_item_at(at, stack[at]))
      and stack[at].role() == layer.role()
      and layer_roster(stack[at]) == layer_roster((old stack)[at]) + layer_roster(layer)
      and can_pass(frame.window, (old stack)[at + 1..], layer)
  }

  // Unless bytes are short, it only stays above a layer in its reach if there's a real obstacle.
  claim every at in 0..(old stack).size {
    if budget.spare_bytes is none
        and can_pass(frame.window, (old stack)[at + 1..], layer)
        and every lower in 0..=at {
          layer_roster(stack[lower]) == layer_roster((old stack)[lower])
        } {
      has_obstacle(frame, (old stack)[..at], (old stack)[at], layer)
    }
  }

  claim budget.has_paid(old budget, weight(stack) - weight(old stack) - layer_weight(layer))
  claim is_permutation(roster(stack), roster(old stack) + layer_roster(layer))
  claim frame.can_replace(stack, (old stack) + [layer])

  lowest = lowest_in_reach(first_overlap(frame.window, stack, layer))
  prove every at in 0..lowest { not can_pass(frame.window, stack[at + 1..], layer) }
  for at in lowest..stack.size {
    // Unless bytes are short, each layer that was tried had a real obstacle.
    invariant every tried in lowest..at {
      budget.spare_bytes is not none or has_obstacle(frame, stack[..tried], stack[tried], layer)
    }

    if estimates.rule_out(budget, stack, at, layer) { continue }
    merged = budget.merge(frame, stack[..at], stack[at], layer) catch e {
      // One that's weighed from further up than its neighbor is likely to be weighed again.
      if e is Heavier(_) and at < stack.size - 1 { estimates.learn(at, stack[at]) }
      continue
    }

    prove can_pass(frame.window, stack[at + 1..], layer)
    proof no_name_is_lost(stack, at, merged, layer)
    proof passing_can_replace(frame, stack, at, merged, layer)

    stack[at] = merged
    estimates.forget(at)
    estimates.forget(stack.size)
    return
  }

  stack.push(layer)
}
