import ./bitmap { Point }
import ./page { View }
import ./random_pages { Spread, broad_page, busy_points, random_page }
import ./reduce_helpers { Limit, listing, reduce_own }
import ./sketch
import ./sketched_pages { strip_page }
import ./slow_render { composed, roles_by_name, slow_render }

// Makes every merge in a sketch that's 8 pixels wide, and lists what's left.
fn merged(lines: Str) -> Text {
  listing(reduce_within(Limit.unlimited.budget, strip_page(lines)).page.layers)
}

const balloon = "paint Balloon lettering; white rect 2 0 4 1;"
const face = "paint Face; black rect 3 0 2 1;"

test "drawing behind a balloon is kept" {
  reduced = reduce_own(strip_page("paint Paper; {face} {balloon}")).page
  expect reduced.layers.size == 2
  expect reduced.layers[0].content == strip_page(face).layers[0].content
}

test "artwork merges across the edges of groups" {
  expect merged("{face} group a; {face} group b isolated; {face} {balloon} end; end; {balloon}")
    == "Face+Face+Face Balloon+Balloon"
}

test "paint that covers an inversion lets it merge with the paint below" {
  blocked = "{face} {balloon} paint Line; black rect 0 0 1 1; invert Flash; area rect 3 0 2 1;"
  expect merged(blocked) == "Face Balloon Line Flash"
  expect merged("{blocked} paint a; white rect 3 0 1 1; paint b; white rect 4 0 1 1")
    == "Face Balloon Line+Flash+a+b"
}

test "a white balloon on bare paper doesn't prevent a merge, since hiding it changes nothing" {
  expect merged("{balloon} paint Line; black rect 0 0 1 1; invert Flash; area rect 3 0 2 1")
    == "Balloon Line+Flash"
}

expect merged("") == ""

test "every pixel stays the same" (seed: u32, view: View, limit: Limit) {
  sample = random_page(seed)
  expect slow_render(reduce_within(limit.budget, sample).page, view) == slow_render(sample, view)
}

fn meets_inversion(layers: [Layer], view: View, p: Point) -> Bool {
  layers.any(layer => match layer.content {
    :drawing(_, :invert(_)) => composed([layer], view, p, :white) == :black
    :drawing(_, _) => false
    :group(_, inner) => meets_inversion(inner, view, p)
  })
}

test "white stays white and clear stays clear, unless an inversion reaches bare paper" (
  seed: u32,
  view: View,
  limit: Limit,
) {
  sample = random_page(seed)
  reduced = reduce_within(limit.budget, sample).page
  for p in busy_points() {
    before = composed(sample.layers, view, p, :clear)
    if before != :clear or not meets_inversion(sample.layers, view, p) {
      expect composed(reduced.layers, view, p, :clear) == before
    }
  }
}

test "a balloon on bare paper keeps its fill, and gains none around it" {
  word = "paint Word lettering; white rect 5 0 2 1; black rect 3 0 1 1;"
  boom = "invert Boom lettering; area rect 0 0 1 1"
  expected = "paint a lettering; white rect 2 0 5 1; black rect 3 0 1 1; black rect 0 0 1 1"
  expect reduce_own(strip_page(balloon + word + boom)).page.layers.map(layer => layer.content)
    == [strip_page(expected).layers[0].content]
}

test "a word between two inversions isn't painted into the artwork beneath its group" {
  flash = "invert Flash; area rect 0 0 8 1;"
  word = "paint Word lettering; black cells 1 0 1 x.xx;"
  sky = "paint Sky; white rect 0 0 8 1;"
  reduced = reduce_own(strip_page("{sky} group Panel isolated; {flash} {word} {flash} end")).page
  expect reduced.layers.map(layer => layer.content)
    == strip_page("paint a; black rect 0 0 8 1; {word} {flash}").layers.map(layer => layer.content)
}

test "every drawing is accounted for, in its order and its role" (seed: u32, limit: Limit) {
  sample = random_page(seed)
  expect roles_by_name(reduce_within(limit.budget, sample).page.layers)
    == roles_by_name(sample.layers)
}

test "a second run finds nothing more to merge" (seed: u32, limit: Limit) {
  reduced = reduce_within(limit.budget, random_page(seed))
  expect reduce_within(reduced.budget, reduced.page) == reduced
}

test "the file never gets heavier" (seed: u32, spread: Spread) {
  sample = spread.page(seed)
  for reduced in [reduce_own(sample), reduce_within(Limit.tight.budget, sample)] {
    expect page_file.encode(reduced.page).size <= page_file.encode(sample).size
  }
}

test "many broad pages would be heavier with every merge, so the tests of weight have work to do" {
  heavier = List.filled_by(20, seed => broad_page(u32(seed))).count(sample => {
    fullest = reduce_within(Limit.unlimited.budget, sample).page
    page_file.encode(fullest).size > page_file.encode(sample).size
  })

  expect heavier >= 5
}

const two_tones = """
  page 640 640
  tone Fine black x....../......./...x...
    area rect 0 0 640 640
  tone Coarse black xx.../xx.../...../...../.....
    area rect 0 0 640 640
  tone More black xx.../xx.../...../...../.....
    area rect 0 0 64 64

  """

test "tones that would be heavier as pixels stay apart, and the rest is merged" {
  reduced = reduce_own(sketch.parse(two_tones))
  expect listing(reduced.page.layers) == "Fine Coarse+More"
}

test "a heavy merge is made if the file that was read has room for it, to the byte" {
  sample = sketch.parse(two_tones)
  merged_size = page_file.encode(reduce_within(Limit.unlimited.budget, sample).page).size
  expect reduce(sample, merged_size).page.layers.size == 1
  expect reduce(sample, merged_size - 1).page.layers.size > 1
}

test "a heavy merge is made if later ones pay for it" {
  cover = "paint Top\nwhite rect 0 0 640 320\npaint Bottom\nwhite rect 0 320 640 320"
  reduced = reduce_own(sketch.parse(two_tones + cover))
  expect reduced.page.layers.size == 1
}

test "bytes that are saved higher up pay for a merge below, but never for too much" {
  small_tone = "tone Small black x./.x\narea rect 0 0 128 64\npaint Dot\nblack rect 1 0 1 1\n"
  strokes = List.filled_by(4, x => "paint Word lettering\nblack rect {x} 0 1 1\n").join("")
  start = two_tones + "paint Gap lettering\n" + small_tone
  expect listing(reduce_own(sketch.parse(start)).page.layers) == "Fine Coarse+More Gap Small Dot"
  expect listing(reduce_own(sketch.parse(start + strokes)).page.layers)
    == "Fine Coarse+More Gap Small+Dot Word+Word+Word+Word"
}

test "the spare bytes are exactly those that were saved" (seed: u32, spread: Spread) {
  sample = spread.page(seed)
  reduced = reduce_within(Limit.tight.budget, sample)
  expect reduced.budget.spare_bytes
    == page_file.encode(sample).size - page_file.encode(reduced.page).size
}
