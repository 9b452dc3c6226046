import ./gather { gather_within }
import ./random_pages { random_page }
import ./reduce { reduce_within }
import ./reduce_helpers { Limit, report_on }
import ./sketch
import ./sketched_pages { strip_page }

test "each layer is listed with what keeps it apart" {
  sample = strip_page("""
    paint Face; black rect 0 0 4 1; paint Hair
    paint Balloon lettering; white rect 2 0 4 1
    invert Boom lettering; area rect 0 0 1 1
    paint Line; black rect 7 0 1 1
    invert Flash; area rect 3 0 1 1
    group Inset isolated
      paint Word lettering; black rect 5 0 1 1
      invert Night; area rect 0 0 8 1
    end
    """)

  (before, after) = (Totals { layers: 1200, bytes: 9 }, Totals { layers: 1, bytes: 1 })
  expect report(before, after, reduce_within(Limit.unlimited.budget, sample)) == """
    Before: 1,200 layers, 9 bytes
    After:  1 layer, 1 byte

    From the top down:
    "Inset" (isolated group)
      apart from "Flash": "Inset" stays a group
      stays a group: without it, an inversion would get out at (5, 0) with the lettering hidden
        "Night" (artwork, inverts)
          apart from "Word": lettering is never merged with artwork
        "Word" (lettering)
    "Flash" (artwork, inverts)
      apart from "Line": "Flash" inverts lettering at (3, 0), and no paint there suits it both shown and hidden
    "Line" (artwork)
      apart from "Boom": lettering is never merged with artwork
    "Boom" (lettering, inverts)
      apart from "Balloon": "Boom" inverts artwork at (0, 0), which would be copied into the lettering
    "Balloon" (lettering)
      apart from "Face": lettering is never merged with artwork
    "Face" (artwork)
      merged with "Hair"

    """
}

test "a step that was too heavy says by how much" {
  sample = sketch.parse("""
    page 256 256
    group Panel
      mask oval 0 0 256 256
      tone Fine black x....../.......
        area rect 0 0 256 256
      tone Coarse black xx.../.....
        area rect 0 0 256 256
      paint Word lettering
        black rect 0 0 1 1
      invert Boom lettering
        area rect 0 0 256 256
    end
    """)

  text = report_on(reduce_within(Limit.tight.budget, sample))
  expect text.contains(" bytes, and make the file heavier than it was")
  expect text.contains("stays a group: ungrouping it would add ")
  expect text.contains(`apart from "Fine": merging them would add `)
}

test "an inversion that leaves a kept group is named" {
  stack = strip_page("paint Line; black rect 0 0 1 1; invert Flash; area rect 0 0 2 1").layers
  expect why_apart(Limit.tight.budget, Frame { base: :outer_layers }, [], stack[0], stack[1])
    == `"Flash" inverts what's beneath their group at (1, 0)`
}

expect quoted("a\nb") == "\"a\u{fffd}b\""

fn count_neighbors(layers: [Layer]) -> Int {
  inside =
    layers.sum(layer => if layer.content is :group(_, inner) { count_neighbors(inner) } else { 0 })
  max(layers.size - 1, 0) + inside
}

test "every remaining pair has a reason" (seed: u32, limit: Limit) {
  reduction = reduce_within(limit.budget, random_page(seed))
  expect report_on(reduction).count("apart from") == count_neighbors(reduction.page.layers)
}

test "a gathered layer is told the nearest of its role in reach, and then what's in its way" {
  sample = strip_page("""
    paint Sky; black rect 7 0 1 1
    paint Word lettering; black rect 0 0 1 1; black rect 7 0 1 1
    paint Line; black rect 1 0 1 1; black rect 7 0 1 1
    paint Dot lettering; black rect 1 0 1 1
    invert Flash; area rect 0 0 1 1
    """)

  expect report_on(gather_within(Limit.unlimited.budget, sample)).ends_with("""
    From the top down:
    "Flash" (artwork, inverts)
      apart from "Dot": lettering is never merged with artwork
      apart from "Line": "Flash" inverts lettering at (0, 0), and no paint there suits it both shown and hidden
      can't pass "Word": they overlap at (0, 0)
    "Dot" (lettering)
      apart from "Line": lettering is never merged with artwork
      can't pass "Line": they overlap at (1, 0)
    "Line" (artwork)
      apart from "Word": lettering is never merged with artwork
      can't pass "Word": they overlap at (7, 0)
    "Word" (lettering)
      apart from "Sky": lettering is never merged with artwork
    "Sky" (artwork)

    """)
}

test "only a gathered page's report cuts a list of names short, after five" {
  (count, rest) = each((5, ""), (6, " and 1 more"), (1209, " and 1,204 more"))
  sample = strip_page(List.filled_by(count + 1, at => "paint {at};").join(""))
  gathered = gather_within(Limit.unlimited.budget, sample)
  expect report_on(gathered).ends_with(`  merged with "1", "2", "3", "4", "5"` + rest + "\n")
  expect report_on(reduce_within(Limit.unlimited.budget, sample))
    .ends_with("\"{count - 1}\", \"{count}\"\n")
  expect gathered.page.layers[0].merged_names.size == count
}
