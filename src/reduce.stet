// Makes every merge that it can in a page, from the bottom up.
import ./budget { Budget }
import ./frame { Frame }
import ./kept { Kept }
import ./meaning { has_same_paint, has_same_pixels, layer_roster, roster }
import ./page { Layer, Page, count_layers }
import ./page_file { layer_weight, weight }

// A reduced page, with all that its report needs in order to try each step again.
pub data Reduction { page: Page, budget: Budget, kept: Kept, is_gathered: Bool = false }

// `max_bytes` is the size of the file that the page came from. Another program may have written
// that less tightly than this one would, and the difference can pay for merges.
//
// A step that adds bytes is often paid for by those that it leads to, so this first takes every
// step, and only counts the bytes of each if the file as a whole got heavier.
pub fn reduce(page: Page, max_bytes: Size, kept: Kept = Kept {}) -> Reduction {
  // Every pixel stays the same: with all lettering shown, with it hidden, and with only it shown.
  claim has_same_pixels(result.page, page)

  // White and clear stay apart too, so a balloon keeps its fill and a word its outline, and neither
  // gains any. The exception is bare paper that an inversion reaches.
  claim has_same_paint(result.page, page)

  // Every kept layer is just as it was drawn, and has merged with nothing.
  claim kept.are_intact(result.page.layers, page.layers)

  // Every drawing is still named, in its order, and in a layer of its own role.
  claim roster(result.page.layers) == roster(page.layers)

  // No inversion reaches a pixel that had none, so paint never becomes one. And bare paper that was
  // inverted either stays so, or becomes the paint that it showed.
  claim Frame { base: :paper }.matches(result.page.layers, page.layers)

  claim result.page.width == page.width and result.page.height == page.height
  claim page_file.encode(result.page).size <= max_bytes

  fullest = reduce_within(Budget { spare_bytes: none }, page, kept)
  if page_file.encode(fullest.page).size <= max_bytes { return fullest }
  spare_bytes = Size.of(max_bytes - page_file.encode(page).size)
    else panic("no file holds a page in fewer bytes than `encode` takes")

  reduce_within(Budget { spare_bytes }, page, kept)
}

pub fn reduce_within(take budget: Budget, page: Page, kept: Kept = Kept {}) -> Reduction {
  claim result.budget.has_paid(old budget, weight(result.page.layers) - weight(page.layers))
  claim roster(result.page.layers) == roster(page.layers)
  claim Frame { base: :paper, kept }.can_replace(result.page.layers, page.layers)
  claim result.page.width == page.width and result.page.height == page.height

  paper = Frame { base: :paper, kept }
  var layers = copy page.layers
  loop {
    // Bytes that are saved higher up can pay for a step that was refused, so that takes another
    // pass.
    count = count_layers(layers)
    layers = reduce_stack(edit budget, paper, layers)
    if budget.spare_bytes is none or count_layers(layers) == count { break }
  }

  Reduction { page: Page { width: page.width, height: page.height, layers }, budget, kept }
}

fn reduce_stack(edit budget: Budget, frame: Frame, layers: [Layer]) -> List<Layer> {
  claim budget.has_paid(old budget, weight(result) - weight(layers))
  claim roster(result) == roster(layers)
  claim frame.can_replace(result, layers)

  var stack = List<Layer>()
  for at, layer in layers {
    invariant budget.has_paid(old budget, weight(stack) - weight(layers[..at]))
    invariant roster(stack) == roster(layers[..at])
    invariant frame.can_replace(stack, layers[..at])

    if layer.content is :group(blend, inner) {
      group = frame.refill(layer, reduce_stack(edit budget, frame.inside(blend, layer.mask), inner))
      prove frame.can_replace(stack + [group], layers[..at + 1])
      place(edit budget, frame, edit stack, group)
    } else {
      prove frame.can_replace(stack + [layer], layers[..at + 1])
      merge_down(edit budget, frame, edit stack, layer)
    }
  }

  stack
}

// Puts a layer on the stack, or if it's a group that can go, each of its layers.
fn place(edit budget: Budget, frame: Frame, edit stack: List<Layer>, layer: Layer) {
  claim budget.has_paid(old budget, weight(stack) - weight(old stack) - layer_weight(layer))
  claim roster(stack) == roster(old stack) + layer_roster(layer)
  claim frame.can_replace(stack, (old stack) + [layer])

  if layer.content is not :group(_, _) { return merge_down(edit budget, frame, edit stack, layer) }
  freed = budget.ungroup(frame, layer) catch _ { return stack.push(layer) }

  // The freed layers can stand for their group, so the loop only has to stand for them.
  prove frame.can_replace(stack + freed, stack + [layer])
  for at, inner in freed {
    invariant budget.has_paid(
      old budget,
      weight(stack) + weight(freed[at..]) - weight(old stack) - layer_weight(layer),
    )
    invariant roster(stack) == roster(old stack) + roster(freed[..at])
    invariant frame.can_replace(stack, (old stack) + freed[..at])

    place(edit budget, frame, edit stack, inner)
  }
}

// A merge can clear the way for one below it, as when paint covers an inversion, so this goes on
// down until something prevents one.
fn merge_down(edit budget: Budget, frame: Frame, edit stack: List<Layer>, layer: Layer) {
  claim budget.has_paid(old budget, weight(stack) - weight(old stack) - layer_weight(layer))
  claim roster(stack) == roster(old stack) + layer_roster(layer)
  claim frame.can_replace(stack, (old stack) + [layer])

  var top = copy layer
  while not stack.is_empty() {
    invariant frame.can_replace(stack + [top], (old stack) + [layer])

    last = stack.size - 1
    prove identical(stack[..last] + [stack[last]], stack[..])
    top = budget.merge(frame, stack[..last], stack[last], top) catch _ { break }
    stack.truncate(last)
  }

  stack.push(top)
}
