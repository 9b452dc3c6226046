// Merges layers across those that they don't overlap, once their neighbors have merged.
part proofs/gather

import ./bitmap { Point }
import ./budget { Budget }
import ./estimate { Incoming, Pile }
import ./frame { Frame }
import ./kept { Kept }
import ./meaning {
  can_pass, has_same_paint, has_same_pixels, layer_roster, layer_trace, overlap_at, roster,
  stack_count, stack_touches, stack_trace, touches,
}
import ./merge { has_obstacle }
import ./overlap { first_overlap, lowest_in_reach }
import ./page { Layer, Page, View, count_layers }
import ./page_file { layer_weight, weight }
import ./reduce { Reduction, reduce, reduce_within }

// This goes on from the page that `reduce` gives, so it can't end with more layers. Like `reduce`,
// it only counts the bytes of each step if taking them all makes the file heavier than `max_bytes`.
pub fn gather(page: Page, max_bytes: Size, kept: Kept = Kept {}) -> Reduction {
  // Every pixel stays the same: with all lettering shown, with it hidden, and with only it shown.
  claim has_same_pixels(result.page, page)

  // White and clear stay apart too, except on bare paper that an inversion reaches.
  claim has_same_paint(result.page, page)

  // Every kept layer is just as it was drawn, and has merged with nothing.
  claim kept.are_intact(result.page.layers, page.layers)

  // Every drawing is still named, in a layer of its own role, though maybe in another order.
  claim is_permutation(roster(result.page.layers), roster(page.layers))

  // It never leaves more layers than `reduce` alone would.
  claim stack_count(result.page.layers) <= stack_count(reduce(page, max_bytes, kept).page.layers)

  claim result.page.width == page.width and result.page.height == page.height
  claim page_file.encode(result.page).size <= max_bytes

  reduced = reduce(page, max_bytes, kept).page
  fullest = gather_within(Budget { spare_bytes: none }, reduced, kept)
  if page_file.encode(fullest.page).size <= max_bytes { return fullest }
  gather_within(Budget { spare_bytes: max_bytes - page_file.encode(reduced).size }, reduced, kept)
}

pub fn gather_within(budget: Budget, page: Page, kept: Kept = Kept {}) -> Reduction {
  claim result.budget.has_paid(budget, weight(result.page.layers) - weight(page.layers))
  claim is_permutation(roster(result.page.layers), roster(page.layers))
  claim Frame { base: :paper, kept }.can_replace(result.page.layers, page.layers)
  claim result.page.width == page.width and result.page.height == page.height

  paper = Frame { base: :paper, kept }
  var done = Reduction { page, budget, kept }
  loop {
    // Every step takes a layer away, so a round that leaves as many has changed nothing.
    count = count_layers(done.page.layers)
    done = reduce_within(done.budget, done.page, kept)
    done.page.layers = gather_stack(edit done.budget, paper, done.page.layers)
    if count_layers(done.page.layers) == count { return Reduction { ..done, is_gathered: true } }
  }
}

fn gather_stack(edit budget: Budget, frame: Frame, layers: [Layer]) -> List<Layer> {
  claim budget.has_paid(old budget, weight(result) - weight(layers))
  claim is_permutation(roster(result), roster(layers))
  claim frame.can_replace(result, layers)

  var pile = Pile()
  for at, layer in layers {
    invariant budget.has_paid(old budget, weight(pile.layers) - weight(layers[..at]))
    invariant is_permutation(roster(pile.layers), roster(layers[..at]))
    invariant frame.can_replace(pile.layers, layers[..at])

    if layer.content is :group(blend, inner) {
      gathered = gather_stack(edit budget, frame.inside(blend, layer.mask), inner)
      group = frame.refill(layer, gathered)
      prove frame.can_replace(pile.layers + [group], layers[..at + 1])
      pile.push(group)
    } else {
      prove frame.can_replace(pile.layers + [layer], layers[..at + 1])
      gather_down(edit budget, frame, edit pile, layer)
    }
  }

  pile.layers
}

// Merges a layer into the lowest in its reach that will have it, or else puts it on top.
fn gather_down(edit budget: Budget, frame: Frame, edit pile: Pile, layer: Layer) {
  spec before = old pile.layers

  // It either stays on top or joins one layer of its own role, and it passes none that it overlaps.
  claim identical(pile.layers[..], before + [layer]) or any at in 0..pile.layers.size {
    identical(pile.layers[..], before.with_item_at(at, pile.layers[at]))
      and pile.layers[at].role() == layer.role()
      and layer_roster(pile.layers[at]) == layer_roster(before[at]) + layer_roster(layer)
      and can_pass(frame.window, before[at + 1..], layer)
  }

  // Unless bytes are short, it only stays above a layer in its reach if there's a real obstacle.
  claim every at in 0..before.size {
    if budget.spare_bytes is none
        and can_pass(frame.window, before[at + 1..], layer)
        and every lower in 0..=at {
          layer_roster(pile.layers[lower]) == layer_roster(before[lower])
        } {
      has_obstacle(frame, before[..at], before[at], layer)
    }
  }

  claim budget.has_paid(old budget, weight(pile.layers) - weight(before) - layer_weight(layer))
  claim is_permutation(roster(pile.layers), roster(before) + layer_roster(layer))
  claim frame.can_replace(pile.layers, before + [layer])

  var incoming = Incoming(layer)
  lowest = lowest_in_reach(first_overlap(frame.window, pile.layers, layer))
  prove every at in 0..lowest { not can_pass(frame.window, pile.layers[at + 1..], layer) }
  for at in lowest..pile.layers.size {
    invariant identical(pile.layers, before) and identical(incoming.layer, layer)
    invariant budget == old budget

    // Unless bytes are short, each layer that was tried had a real obstacle.
    invariant every tried in lowest..at {
      budget.spare_bytes is not none or has_obstacle(frame, before[..tried], before[tried], layer)
    }

    if not pile.merge_into(edit budget, frame, at, edit incoming) { continue }

    prove can_pass(frame.window, before[at + 1..], layer)
    proof no_name_is_lost(before, at, pile.layers[at], layer)
    proof passing_can_replace(frame, before, at, pile.layers[at], layer)
    return
  }

  pile.settle(incoming)
}
