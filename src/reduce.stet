// Makes every merge that it can in a page, from the bottom up.
import ./bitmap { Point }
import ./meaning { is_black, layer_effect, seen_on, stack_effect }
import ./merge { merge }
import ./page { Base, Layer, Page, View, base_of }
import ./ungroup { ungroup }

pub fn reduce(page: Page) -> Page {
  // Every pixel stays the same: with all lettering shown, with it hidden, and with only it shown.
  claim every view: View {
    every p: Point { is_black(result, view, p) == is_black(page, view, p) }
  }

  claim result.width == page.width and result.height == page.height

  Page { width: page.width, height: page.height, layers: reduce_stack(:paper, page.layers) }
}

fn reduce_stack(base: Base, layers: [Layer]) -> List<Layer> {
  claim every view: View {
    every p: Point {
      seen_on(base, stack_effect(result, view, p)) == seen_on(base, stack_effect(layers, view, p))
    }
  }

  var stack = List<Layer>()
  for at, layer in layers {
    invariant every view: View {
      every p: Point {
        seen_on(base, stack_effect(stack, view, p))
          == seen_on(base, stack_effect(layers[..at], view, p))
      }
    }

    place(base, edit stack, reduce_inside(layer))
  }

  stack
}

fn reduce_inside(layer: Layer) -> Layer {
  claim every view: View {
    every p: Point {
      layer_effect(result, view, p) == layer_effect(layer, view, p)
    }
  }

  :group(blend, layers) = layer.content else return layer
  Layer {
    name: layer.name,
    merged_names: layer.merged_names,
    mask: layer.mask,
    content: :group(blend, reduce_stack(base_of(blend), layers)),
  }
}

// Puts a layer on the stack, or if it's a group that can go, each of its layers.
fn place(base: Base, edit stack: List<Layer>, layer: Layer) {
  claim every view: View {
    every p: Point {
      seen_on(base, stack_effect(stack, view, p))
        == seen_on(base, stack_effect(old stack, view, p).then(layer_effect(layer, view, p)))
    }
  }

  if layer.content is not :group(_, _) { return merge_down(base, edit stack, layer) }
  freed = ungroup(layer) catch _ { return stack.push(layer) }
  for at, inner in freed {
    invariant every view: View {
      every p: Point {
        seen_on(base, stack_effect(stack, view, p)) == seen_on(
          base,
          stack_effect(old stack, view, p).then(stack_effect(freed[..at], view, p)),
        )
      }
    }

    place(base, edit stack, inner)
  }
}

// A merge can clear the way for one below it, as when paint covers an inversion, so this goes on
// down until something prevents one.
fn merge_down(base: Base, edit stack: List<Layer>, layer: Layer) {
  claim every view: View {
    every p: Point {
      seen_on(base, stack_effect(stack, view, p))
        == seen_on(base, stack_effect(old stack, view, p).then(layer_effect(layer, view, p)))
    }
  }

  var top = copy layer
  while not stack.is_empty() {
    invariant every view: View {
      every p: Point {
        seen_on(base, stack_effect(stack, view, p).then(layer_effect(top, view, p)))
          == seen_on(base, stack_effect(old stack, view, p).then(layer_effect(layer, view, p)))
      }
    }

    last = stack.size - 1
    top = merge(base, stack[..last], stack[last], top) catch _ { break }
    stack.truncate(last)
  }

  stack.push(top)
}
