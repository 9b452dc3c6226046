// Merges layers across those that they don't overlap, once their neighbors have merged.
import ./budget { Budget }
import ./frame { Frame }
import ./overlap { first_overlap, lowest_in_reach }
import ./page { Layer, Page, count_layers }
import ./page_file
import ./reduce { Reduction, reduce, reduce_within }

// This goes on from the page that `reduce` gives, so it can't end with more layers. Like `reduce`,
// it only counts the bytes of each step if taking them all makes the file heavier than `max_bytes`.
pub fn gather(page: Page, max_bytes: Size) -> Reduction {
  reduced = reduce(page, max_bytes).page
  fullest = gather_within(Budget { spare_bytes: none }, reduced)
  if page_file.encode(fullest.page).size <= max_bytes { return fullest }
  gather_within(Budget { spare_bytes: max_bytes - page_file.encode(reduced).size }, reduced)
}

pub fn gather_within(budget: Budget, page: Page) -> Reduction {
  var done = Reduction { page, budget }
  loop {
    // Every step takes a layer away, so a round that leaves as many has changed nothing.
    count = count_layers(done.page.layers)
    done = reduce_within(done.budget, done.page)
    done.page.layers = gather_stack(edit done.budget, Frame { base: :paper }, done.page.layers)
    if count_layers(done.page.layers) == count { return done }
  }
}

fn gather_stack(edit budget: Budget, frame: Frame, layers: [Layer]) -> List<Layer> {
  var stack = List<Layer>()
  for layer in layers {
    if layer.content is :group(_, _) {
      stack.push(gather_inside(edit budget, frame, layer))
    } else {
      gather_down(edit budget, frame, edit stack, layer)
    }
  }

  stack
}

fn gather_inside(edit budget: Budget, frame: Frame, group: Layer) -> Layer {
  :group(blend, layers) = group.content else panic("only a group has layers inside")
  Layer {
    name: group.name,
    merged_names: group.merged_names,
    mask: group.mask,
    content: :group(blend, gather_stack(edit budget, frame.inside(blend, group.mask), layers)),
  }
}

// Merges a layer into the lowest in its reach that will have it, or else puts it on the stack.
fn gather_down(edit budget: Budget, frame: Frame, edit stack: List<Layer>, layer: Layer) {
  for at in lowest_in_reach(first_overlap(frame.window, stack, layer))..stack.size {
    merged = budget.merge(frame, stack[..at], stack[at], layer) catch _ { continue }
    stack[at] = merged
    return
  }

  stack.push(layer)
}
