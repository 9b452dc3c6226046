// Tells that a merge would be too heavy, without making it. Gathering weighs a layer against each
// that it can reach, and drawing and writing the pixels of both every time is slow.
import splitmix
import ./bitmap { Bitmap, Spot }
import ./budget { Budget }
import ./page { Layer }
import ./page_file { least_size, size_of }
import ./sheet
import ./tile { Rows }

// What's known of a layer: the bytes that it takes, and a fingerprint of each tile that it paints.
data Summary { size: Size, opaque: Map<Spot, u64>, black: Map<Spot, u64> }

// Summaries of one stack's layers, by their places in it. They take time to make, so there are none
// until a merge has turned out to be too heavy.
pub type Estimates { known: Map<Size, Summary> = Map() }

pub fn Estimates.new() -> Estimates { Estimates {} }

pub fn Estimates.learn(edit self, at: Size, layer: Layer) {
  if not @known.has(at) { @known[at] = summary_of(layer) }
}

// Call this for a place whose layer has changed or gone.
pub fn Estimates.forget(edit self, at: Size) { @known.swap_remove(at) }

// Says that a layer which is about to go on top of the stack can't afford to merge into the one at
// this place. If it says false, the merge still has to be tried.
pub fn Estimates.rule_out(
  edit self,
  budget: Budget,
  stack: [Layer],
  at: Size,
  layer: Layer,
) -> Bool {
  claim if result { budget.spare_bytes is not none }

  spare = budget.spare_bytes else return false
  if not @known.has(at) or not would_merge_as_pixels(stack[at], layer) { return false }
  @learn(stack.size, layer)
  least_growth(@known[at], @known[stack.size]) is some(extra_bytes) and extra_bytes > spare
}

// Two areas of one tone stay a tone, and what an inversion becomes depends on other layers.
fn would_merge_as_pixels(lower: Layer, upper: Layer) -> Bool {
  :drawing(role, marks) = lower.content else return false
  :drawing(upper_role, upper_marks) = upper.content else return false
  if role != upper_role or marks is :invert(_) or upper_marks is :invert(_) { return false }
  not (marks is :tone(tone, _) and upper_marks is :tone(upper_tone, _) and tone == upper_tone)
}

fn summary_of(layer: Layer) -> Summary {
  paint = sheet.of_layer(layer, :everything).paint
  Summary {
    size: size_of(layer),
    opaque: fingerprints(paint.opaque),
    black: fingerprints(paint.black),
  }
}

fn fingerprints(bitmap: Bitmap) -> Map<Spot, u64> {
  var found = Map<Spot, u64>()
  for spot, rows in bitmap.tiles { found[spot] = fingerprint(rows.value) }
  found
}

// Two different tiles may have the same one, which only makes an estimate lower.
fn fingerprint(rows: Rows) -> u64 {
  var hash: u64 = 0
  for row in rows { hash = splitmix.mix(hash ^ row) }
  hash
}

const solid_fingerprint: u64 = fingerprint(tile.solid_rows)

// Merging two layers as pixels adds at least this many bytes, since a tile where only one of them
// paints is in the merged layer as it is. Returns none if either is blank, which leaves the other
// as it was.
fn least_growth(lower: Summary, upper: Summary) -> Int? {
  if lower.opaque.is_empty() or upper.opaque.is_empty() { return none }
  var unchanged = List<u64>()
  add_unshared(edit unchanged, lower, upper)
  add_unshared(edit unchanged, upper, lower)
  var different = Set.of(unchanged)
  different.swap_remove(solid_fingerprint)
  least_size(unchanged.size, different.size) - lower.size - upper.size
}

fn add_unshared(edit found: List<u64>, own: Summary, other: Summary) {
  for spot, opaque in own.opaque {
    if other.opaque.has(spot) { continue }
    found.push(opaque)
    if own.black.get(spot) is some(black) { found.push(black) }
  }
}
