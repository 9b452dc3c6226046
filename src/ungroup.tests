import ./sample_pages { Pixel, busy_points, composed, random_page, strip_page }

fn ungrouped(lines: Str) -> List<Layer> { ungroup(strip_page(lines).layers[0]) }

const flash = "invert Flash; area rect 0 0 8 1;"

test "a group's mask is applied to its layers" {
  expect ungrouped("group g; mask rect 2 0 3 1; {flash} end")
    == strip_page("invert Flash; area rect 2 0 3 1").layers
}

test "an isolated inversion is cut to what it inverted" {
  line = "paint Line; black rect 1 0 2 1;"
  expect ungrouped("group g isolated; {line} {flash} end")
    == strip_page("{line} invert Flash; area rect 1 0 2 1").layers
}

test "a group stays if it's all that keeps an inversion in" {
  expect ungrouped(
    "group g isolated; paint Word lettering; black rect 3 0 1 1; {flash} end"
  ) fails Confines { view: :artwork, point: Point { x: 3, y: 0 } }
}

test "an empty group leaves nothing" { expect ungrouped("group g isolated; end").is_empty() }

test "the layers do what their group did, over any pixel" (seed: u32, view: View, beneath: Pixel) {
  for group in random_page(seed).layers {
    :group(blend, _) = group.content else continue
    freed = ungroup(group) catch _ {
      expect blend == :isolated
      continue
    }

    for p in busy_points() {
      expect composed(freed, view, p, beneath) == composed([group], view, p, beneath)
    }
  }
}
