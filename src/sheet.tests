import ./bitmap_helpers { contains }
import ./random_pages { busy_points, random_page }
import ./slow_render { slow_render }

test "a page renders as it does one pixel at a time" (seed: u32, view: View) {
  sample = random_page(seed)
  black = render(sample, view)
  expect busy_points().map(p => contains(black, p)) == slow_render(sample, view)
}
