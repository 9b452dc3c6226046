import ./page { View }
import ./random_pages { Spread, scattered_page, telling_points }
import ./reduce_helpers { Limit, listing, reduce_own }
import ./sketch
import ./sketched_pages { sky_word_and_sea, strip_page }
import ./slow_render { composed, roles_by_name }

fn gathered(lines: Str) -> Text {
  listing(reduce_own(strip_page(lines), gathers: true).page.layers)
}

fn art(name: Str, x: Int) -> Text { "paint {name}; black rect {x} 0 1 1;" }
fn word(name: Str, x: Int) -> Text { "paint {name} lettering; white rect {x} 0 1 1;" }
fn flash(name: Str, x: Int) -> Text { "invert {name}; area rect {x} 0 1 1;" }

expect gathered("") == ""

test "a layer passes those that it doesn't overlap, and merges into the lowest" {
  expect gathered(art("a", 0) + word("W", 0) + art("b", 0) + word("X", 1) + art("c", 2))
    == "a+c W+X b"
}

test "it can merge into the first that it overlaps, but can't pass it" {
  start = art("a", 0) + word("W", 0) + art("b", 0) + word("X", 0)
  expect gathered(start + "paint c; black rect 1 0 1 1") == "a+c W b X"
  expect gathered(start.replace("b;", "b; black rect 1 0 1 1;") + art("c", 1)) == "a W b+c X"
}

test "a white hand stays over a white balloon" {
  expect gathered(art("Sky", 0) + word("Balloon", 1) + "paint Hand; white rect 1 0 1 1")
    == "Sky Balloon Hand"
}

test "neighbors merge first, even if one of them could have gone lower" {
  expect gathered(art("a", 0) + word("W", 0) + art("b", 1) + art("c", 0)) == "a W b+c"
}

test "a layer that can't merge with the lowest tries the next" {
  blocked = word("W", 0).replace("white", "black") + flash("f", 0) + art("a", 1) + word("X", 1)
  expect gathered(blocked + art("b", 2)) == "W f a+b X"
}

// This begins a group that has to stay.
fn inset(x: Int) -> Text { "group Inset isolated;" + word("Sign", x) + flash("Glow", x) }

test "a layer may pass a group, but none enters or leaves it" {
  inside = word("W", 1) + flash("b", 2)
  expect gathered(art("a", 0) + word("V", 0) + inset(7) + inside + "end;" + art("c", 3))
    == "a+c V Inset[Sign+W Glow+b]"
  expect gathered(art("a", 0) + inset(7) + "end;" + art("c", 7)) == "a Inset[Sign Glow] c"
}

test "an overlap that a group's mask hides doesn't stop a layer inside it" {
  panel = inset(0).replace("isolated;", "isolated; mask rect 0 0 4 1;")
  expect gathered(panel + art("a", 6) + word("W", 6) + "end") == "Inset[Sign+W Glow+a]"
}

test "gathering goes on once it has cleared the way for another merge" {
  // The flash inverts a word, so it only merges with paint after the cover has been laid over it.
  stuck = word("W", 0).replace("white", "black") + art("a", 1) + flash("f", 0) + word("X", 1)
  expect gathered(stuck) == "W a f X"
  expect gathered(stuck + art("cover", 0)) == "W a+f+cover X"
}

test "every pixel stays the same" (seed: u32, spread: Spread, limit: Limit) {
  sample = spread.page(seed)
  layers = gather_within(limit.budget, sample).page.layers
  for view in View.all {
    for p in telling_points {
      expect composed(layers, view, p, :white) == composed(sample.layers, view, p, :white)
    }
  }
}

test "every drawing is accounted for, in its role" (seed: u32, spread: Spread) {
  sample = spread.page(seed)
  expect roles_by_name(reduce_own(sample, gathers: true).page.layers).sorted_by(entry => entry.0)
    == roles_by_name(sample.layers).sorted_by(entry => entry.0)
}

test "the file is no heavier, and has no more layers than without gathering" (
  seed: u32,
  spread: Spread,
) {
  sample = spread.page(seed)
  saved = reduce_own(sample, gathers: true).page
  expect page_file.encode(saved).size <= page_file.encode(sample).size
  expect count_layers(saved.layers) <= count_layers(reduce_own(sample).page.layers)
}

test "a heavy merge is made if the file that was read has room for it, to the byte" {
  sample = sketch.parse(sky_word_and_sea)
  merged_size = page_file.encode(gather_within(Limit.unlimited.budget, sample).page).size
  expect listing(gather(sample, merged_size).page.layers) == "Sky+Sea Word"
  expect listing(gather(sample, merged_size - 1).page.layers) == "Sky Word Sea"
}

test "a heavy merge is made if later ones pay for it" {
  cover = "paint Dot lettering\nblack rect 8 200 1 1\npaint Cover\nwhite rect 0 0 256 128\n"
  expect listing(reduce_own(sketch.parse(sky_word_and_sea + cover), gathers: true).page.layers)
    == "Sky+Sea+Cover Word+Dot"
}

test "a layer that's too heavy for the lowest merges into the next" {
  more =
    "paint Dot lettering\nblack rect 8 200 1 1\ntone Wave black xx.../.....\narea rect 0 128 64 64"
  expect listing(reduce_own(sketch.parse(sky_word_and_sea + more), gathers: true).page.layers)
    == "Sky Word+Dot Sea+Wave"
}

// Adds these layers to the two tones, each after lettering that keeps it from its neighbor.
fn gathered_over_tones(layers: [Text]) -> Text {
  more = layers.map(layer => "paint Gap lettering;{layer};".replace(";", "\n")).join("")
  listing(gather_within(Limit.tight.budget, sketch.parse(sky_word_and_sea + more)).page.layers)
}

test "a tone isn't taken for the heavy one that merged just before it" {
  wave = "tone Wave black xx.../.....; area rect 0 128 64 64"
  expect gathered_over_tones([wave, "tone Blank black x"]) == "Sky+Blank Word+Gap+Gap Sea+Wave"
}

test "a tone is weighed as the last merge has left it" {
  // The foam is weighed against the sea from above the sign, before the wave joins the sea.
  sign = "paint Sign lettering; white rect 250 64 1 1"
  foam = "tone Foam black x....../.......; area rect 0 128 64 64"
  wave = "tone Wave black xx.../.....; area oval 64 128 192 128"
  cover = "tone Cover black x; area rect 64 128 192 128"
  ripple = "tone Ripple black xx.../.....; area rect 0 64 64 64"
  expect gathered_over_tones([sign, foam, wave, cover, ripple])
    == "Sky Word+Gap+Gap+Gap Sea+Wave+Cover+Ripple+Foam Gap+Sign+Gap"
}

test "many scattered pages gather, and many would be too heavy, so these tests have work to do" {
  samples = List.filled_by(30, seed => scattered_page(u32(seed)))
  expect samples.count(sample => reduce_own(sample, gathers: true).budget.spare_bytes is not none)
    >= 5
  expect samples.count(sample => reduce_own(sample, gathers: true).page != reduce_own(sample).page)
    >= 15
}
