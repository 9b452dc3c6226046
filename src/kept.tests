import random
import ./bitmap_helpers { drawing_of }
import ./page { Page, View, count_layers }
import ./page_file
import ./random_pages {
  Spread, all_layers, busy_points, random_kept, random_marks, random_page, telling_points,
}
import ./reduce_helpers { listing, reduce_own, report_on }
import ./sheet
import ./sketch
import ./sketched_pages { sky_and_sea, strip_page }
import ./slow_render { composed, slow_is_kept }

const balloon = "paint Balloon lettering; white rect 0 0 6 1;"
const words = "paint Words lettering; black rect 2 0 3 1;"

test "a kept layer merges with nothing, even if it or its neighbor is blank" {
  own = each("paint Words lettering;", words, words + "mask rect 2 0 1 1;")
  other = each("paint Blank lettering;", balloon)
  sample = strip_page(each(other + own, own + other))
  expect reduce_own(sample, keep: ["Words"], gathers: each(false, true)).page == sample
}

test "nor does a kept tone join one with the same dots" {
  sample = strip_page("tone Sky black x.; area rect 0 0 4 1; tone Sea black x.; area rect 4 0 4 1")
  expect reduce_own(sample, keep: [each("Sky", "Sea")], gathers: each(false, true)).page == sample
}

test "only a drawing's own name counts, letter for letter" {
  var sample = strip_page("paint a; group Words; paint words; paint \"Words \"; end; paint b")
  sample.layers[2].merged_names = ["Words"]
  expect listing(reduce_own(sample, keep: ["Words"]).page.layers) == "a+words+Words +b+Words"
}

test "every layer with the name is kept, at any depth, and the others merge" {
  sample = strip_page("paint a; paint b; {words} group g; group h isolated; {words} end; end")
  expect listing(reduce_own(sample, keep: ["Words"]).page.layers) == "a+b Words Words"
}

test "a layer gathers past a kept one, unless they overlap" {
  (x, expected) = each((1, "Balloon+Sigh Words"), (2, "Balloon Words Sigh"))
  sample = strip_page("{balloon} {words} paint Sigh lettering; black rect {x} 0 1 1")
  expect listing(reduce_own(sample, keep: ["Words"], gathers: true).page.layers) == expected
}

test "being kept is the reason before an inversion, and the upper layer is named if both are" {
  sample = strip_page("{words} paint Line; black rect 0 0 1 1; invert Flash; area rect 2 0 1 1")
  expect report_on(reduce_own(sample)).contains(`apart from "Line": "Flash" inverts lettering`)
  for name in ["Words", "Line", "Flash"] {
    expect report_on(reduce_own(sample, keep: [name]))
      .contains(`apart from "Line": "Flash" is kept`)
  }

  flash_first =
    strip_page("{words} invert Flash; area rect 2 0 1 1; paint Line; black rect 0 0 1 1")
  expect report_on(reduce_own(flash_first, keep: ["Words"]))
    .contains(`apart from "Flash": "Flash" is kept`)
  expect report_on(reduce_own(flash_first, keep: ["Line"]))
    .contains(`apart from "Flash": "Line" is kept`)
}

test "it's the reason before weight too" {
  sample = sketch.parse(sky_and_sea(sea_top: 0))
  expect report_on(reduce_own(sample)).contains(`apart from "Sky": merging them would add`)
  expect report_on(reduce_own(sample, keep: ["Sea"])).contains(`apart from "Sky": "Sea" is kept`)
}

test "but not between lettering and artwork, or beside a group" {
  inset =
    "group Inset isolated; paint Sign; black rect 7 0 1 1; invert Glow lettering; area rect 7 0 1 1"
  text = report_on(reduce_own(strip_page("paint Sky; {words} {inset}; end"), keep: ["Words"]))
  expect text.contains(`apart from "Sky": lettering is never merged with artwork`)
  expect text.contains(`apart from "Words": "Inset" stays a group`)
}

// A group whose mask shows the left half of the strip, with each blend in turn.
fn panel() -> Text { "group Panel {each("", "isolated")}; mask rect 0 0 4 1;" }

test "a group stays if its mask is all that hides part of a kept layer" {
  sample = strip_page("{panel()} {balloon} {words} end")
  reduction = reduce_own(sample, keep: ["Words"], gathers: each(false, true))
  expect reduction.page == sample
  expect report_on(reduction)
    .contains(`stays a group: "Words" is kept, and the group's mask hides it at (4, 0)`)
}

test "the highest such layer is named" {
  expect report_on(reduce_own(strip_page("{panel()} {balloon} {words} end"), keep: [
    "Words", "Balloon",
  ])).contains(`stays a group: "Words" is kept`)
}

test "otherwise the group is dissolved, and only its other layers are cut" {
  own = each(
    "paint Words lettering;",
    "paint Words lettering; black rect 2 0 2 1;",
    words + "mask rect 0 0 4 1;",
    "tone Words black xx...... lettering; area rect 0 0 8 1;",
  )

  expect reduce_own(strip_page("{panel()} {balloon} {own} end"), keep: ["Words"]).page
    == strip_page("paint Balloon lettering; white rect 0 0 4 1; {own}")
}

test "of two masks that hide the same part, only the outer one's group stays" {
  sample = strip_page("{panel()} group Speech; mask rect 1 0 3 1; {words} end; end")
  expect reduce_own(sample, keep: ["Words"]).page.layers[0].content is :group(_, inner)
    and inner == strip_page(words).layers
}

test "a group that stays takes on the mask of one that's dissolved around it" {
  inside = "paint Words lettering; black rect 0 0 8 1; end;"
  sample = strip_page("{panel()} group Speech; mask rect 2 0 4 1; {inside} end")
  expect reduce_own(sample, keep: ["Words"]).page
    == strip_page("group Speech; mask rect 2 0 2 1; {inside}")
}

const flash = "invert Flash; area rect 0 0 8 1;"

test "an isolated group stays if a kept inversion would get out" {
  sample = strip_page("group Inset isolated; paint Line; black rect 0 0 2 1; {flash} end")
  reduction = reduce_own(sample, keep: ["Flash"], gathers: each(false, true))
  expect reduction.page == sample
  expect report_on(reduction)
    .contains("stays a group: without it, an inversion would get out at (2, 0)")
}

test "it's dissolved if the inversion has paint beneath it, but no other is cut instead" {
  line = "paint Line; black rect 0 0 8 1;"
  expect reduce_own(strip_page("group Inset isolated; {line} {flash} end"), keep: ["Flash"]).page
    == strip_page(line + flash)

  glow = "invert Glow; area rect 0 0 8 1;"
  sample = strip_page("group Inset isolated; {flash} {glow} {flash} end")
  expect reduce_own(sample, keep: ["Flash"]).page == sample
}

test "nor is an inversion cut inside a group that stays" {
  inside = "{words} paint Line; black rect 0 0 1 1; invert Flash; area rect 0 0 2 1;"
  sample = strip_page("group Inset isolated; group Panel; mask rect 0 0 4 1; {inside} end; end")
  expect reduce_own(sample, keep: ["Words"]).page == sample
}

test "a group stays if its mask hides part of an inversion that wasn't named" {
  sample = strip_page("{words} group Panel; mask rect 0 0 4 1; {flash} end")
  reduction = reduce_own(sample, keep: ["Words"], gathers: each(false, true))
  expect reduction.page == sample
  expect report_on(reduction)
    .contains(`stays a group: "Flash" is kept, and the group's mask hides it at (4, 0)`)
}

// Puts each of these drawings in the place of those that have its name.
fn replaced(layers: [Layer], drawings: [Layer]) -> List<Layer> {
  layers.map(layer => match layer.content {
    :drawing(_, _) => drawings.first_where(drawing => drawing.name == layer.name) else layer
    :group(blend, inner) => Layer { ..layer, content: :group(blend, replaced(inner, drawings)) }
  })
}

fn with_new_words(sample: Page, new_words: Str) -> Text {
  layers = replaced(sample.layers, strip_page(new_words).layers)
  drawing_of(sheet.render(Page { ..sample, layers }, :everything), 8, 1)
}

test "replaced words don't show the old ones through an inversion" {
  old_words = "paint Words lettering; black cells 0 0 1 x.x.;"
  new_words = "paint Words lettering; black cells 0 0 1 .x.x"
  glow = "invert Glow lettering; area rect 0 0 8 1;"
  rim = "paint Rim lettering; black rect 7 0 1 1;"
  (lines, expected) = each(
    ("group Speech isolated; {old_words} {glow} end", "........"),
    ("group Speech isolated; {glow} {old_words} end", ".x.x...."),
    ("paint Balloon lettering; white rect 0 0 8 1; {old_words} {glow} {rim}", "x.x.xxxx"),
  )

  sample = strip_page(lines)
  expect with_new_words(sample, new_words) == expected
  expect with_new_words(
    reduce_own(sample, keep: ["Words"], gathers: each(false, true)).page,
    new_words,
  ) == expected
}

fn without_group_masks(layers: [Layer]) -> List<Layer> {
  layers.map(layer => {
    :group(blend, inner) = layer.content else return layer
    Layer { name: layer.name, content: :group(blend, without_group_masks(inner)) }
  })
}

// Takes the isolation away from each group that isn't among those that stayed.
fn opened(layers: [Layer], stayed: [Layer]) -> List<Layer> {
  layers.map(layer => {
    :group(blend, inner) = layer.content else return layer
    has_stayed = stayed.any(group => group.name == layer.name)
    Layer {
      ..layer,
      content: :group(if has_stayed { blend } else { :pass_through }, opened(inner, stayed)),
    }
  })
}

// A dissolved group's mask and isolation no longer hold the new words in, so the artist's page is
// judged without them.
test "whatever replaces the kept layers, the page looks as the artist's would" (seed: u32) {
  var sample = random_page(seed), rng = random.new(Int(seed) + 3)
  sample.layers = without_group_masks(sample.layers)
  names = random_kept(sample, seed).names.keys()
  if names.is_empty() { return }
  drawings =
    names.map(name => Layer { name, content: :drawing(:lettering, random_marks(edit rng)) })
  saved = reduce_own(sample, keep: names).page.layers
  edition = replaced(saved, drawings)
  expected = replaced(opened(sample.layers, all_layers(saved)), drawings)
  for view in View.all {
    for p in busy_points() {
      expect composed(edition, view, p, :white) == composed(expected, view, p, :white)
    }
  }
}

test "on any page, kept layers are as they were drawn, and so is every pixel" (
  seed: u32,
  spread: Spread,
  gathers: Bool,
) {
  sample = spread.page(seed)
  kept = random_kept(sample, seed)
  saved = reduce_own(sample, keep: kept.names.keys(), gathers).page
  expect all_layers(saved.layers).filter(layer => slow_is_kept(kept, layer))
    == all_layers(sample.layers).filter(layer => slow_is_kept(kept, layer))
  for view in View.all {
    for p in telling_points {
      expect composed(saved.layers, view, p, :white) == composed(sample.layers, view, p, :white)
    }
  }
}

test "the file is still no heavier, and gathering leaves no more layers" (
  seed: u32,
  spread: Spread,
) {
  sample = spread.page(seed)
  names = random_kept(sample, seed).names.keys()
  (plain, gathered) =
    (reduce_own(sample, keep: names).page, reduce_own(sample, keep: names, gathers: true).page)
  expect page_file.encode(plain).size <= page_file.encode(sample).size
  expect page_file.encode(gathered).size <= page_file.encode(sample).size
  expect count_layers(gathered.layers) <= count_layers(plain.layers)
}
