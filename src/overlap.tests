import random
import ./bitmap_helpers { contains, drawing_of }
import ./random_pages { busy_points, random_mask, random_page }
import ./sketched_pages { strip_page }
import ./slow_render { slow_touches }

// Shows where the top layer of a sketch overlaps the first that's in its way.
fn top_overlap(lines: Str) -> Text {
  stack = strip_page(lines).layers
  top = stack.size - 1
  found = first_overlap(none, stack[..top], stack[top]) else return "nothing"
  "{stack[found.at].name} {drawing_of(found.area, 8, 1)}"
}

const hand = "paint Hand; white rect 2 0 4 1"
const flash = "invert Flash; area rect 0 0 4 1;"

test "layers overlap wherever both paint or invert, whatever the colors" {
  expect top_overlap("paint Balloon lettering; white rect 0 0 4 1; {hand}") == "Balloon ..xx...."
  expect top_overlap("{flash} {hand}") == "Flash ..xx...."
  expect top_overlap("{flash} paint Line; black rect 5 0 3 1; {hand}") == "Line .....x.."
  expect top_overlap("{flash} paint Line; black rect 6 0 2 1; {hand}") == "Flash ..xx...."
}

test "a tone counts only at its dots" {
  expect top_overlap("tone Sky white x.; area rect 0 0 8 1; {hand}") == "Sky ..x.x..."
  expect top_overlap("tone a black x.; area rect 0 0 8 1; tone b black .x; area rect 0 0 8 1")
    == "nothing"
}

test "a group counts wherever one of its layers does, even if that can't be seen" {
  expect top_overlap("group Twice; {flash} {flash} end; {hand}") == "Twice ..xx...."
  expect top_overlap("group Inset isolated; {flash} end; {hand}") == "Inset ..xx...."
}

test "what a mask hides doesn't count, and a blank layer overlaps nothing" {
  expect top_overlap("{flash} mask rect 0 0 3 1; {hand}") == "Flash ..x....."
  expect top_overlap("{flash} {hand}; mask rect 4 0 4 1") == "nothing"
  expect top_overlap("group Panel; mask rect 0 0 2 1; {flash} end; {hand}") == "nothing"
  expect top_overlap("{flash} paint Blank") == "nothing"
}

test "the first overlap is the one that a look at each pixel finds" (seed: u32) {
  var rng = random.new(Int(seed) + 1)
  window = random_mask(edit rng)
  points = busy_points().filter(p => if window is some(open) { contains(open, p) } else { true })
  stack = random_page(seed).layers
  for top, layer in stack {
    own = points.filter(p => slow_touches(layer, p))
    found = first_overlap(window, stack[..top], layer)
    expect found?.at == stack[..top].find_last_where(lower => own.any(p => slow_touches(lower, p)))
    if found is some(first) {
      expect busy_points().filter(p => contains(first.area, p))
        == own.filter(p => slow_touches(stack[first.at], p))
    }
  }
}
