// Tells that a merge would be too heavy, without making it. Gathering weighs a layer against each
// that it can reach, and drawing and writing the pixels of both every time is slow.
import splitmix
import ./bitmap { Bitmap, Spot }
import ./budget { Budget, Heavier }
import ./frame { Frame }
import ./merge { would_merge_as_pixels }
import ./page { Layer }
import ./page_file { least_size, size_of }
import ./sheet
import ./tile { Rows }

// What's known of a layer: the bytes that it takes, and a fingerprint of each tile that it paints.
data Summary { size: Size, opaque: Map<Spot, u64>, black: Map<Spot, u64> }

// A stack that's being gathered, with summaries of some of its layers, by their places in it. They
// take time to make, so there are none until a merge has turned out to be too heavy. Only this
// module can change the layers, so it can see that no summary outlives its layer.
pub type Pile { pub readonly layers: List<Layer> = [], summaries: Map<Size, Summary> = Map() }

pub fn Pile.new() -> Pile { Pile {} }

// A layer that's on its way into a pile, with its summary once that has been needed.
pub type Incoming { pub readonly layer: read Layer, summary: Summary? = none }

pub fn Incoming.new(layer: Layer) -> Incoming { Incoming { layer } }

pub fn Pile.push(edit self, take layer: Layer) { @layers.push(layer) }

// Puts a layer on top, where its summary may be needed again.
pub fn Pile.settle(edit self, take incoming: Incoming) {
  if take incoming.summary is some(summary) { @summaries[@layers.size] = summary }
  @layers.push(incoming.layer)
}

// Merges a layer into the one at this place. Returns false if there's an obstacle, or if that would
// be too heavy.
pub fn Pile.merge_into(
  edit self,
  edit budget: Budget,
  frame: Frame,
  at: Size,
  edit incoming: Incoming,
) -> Bool {
  if @rules_out(budget, at, edit incoming) { return false }
  merged = budget.merge(frame, @layers[..at], @layers[at], incoming.layer) catch e {
    // One that's weighed from further up than its neighbor is likely to be weighed again.
    if e is Heavier(_) and at < @layers.size - 1 and not @summaries.has(at) {
      @summaries[at] = summary_of(@layers[at])
    }

    return false
  }

  @layers[at] = merged
  @summaries.swap_remove(at)
  true
}

// Says that a layer can't afford to merge into the one at this place. If it says false, the merge
// still has to be tried.
fn Pile.rules_out(self, budget: Budget, at: Size, edit incoming: Incoming) -> Bool {
  claim if result { budget.spare_bytes is not none }
  claim identical(incoming.layer, old incoming.layer)

  spare = budget.spare_bytes else return false
  lower = @summaries.get(at) else return false
  if not would_merge_as_pixels(@layers[at], incoming.layer) { return false }
  if incoming.summary is none { incoming.summary = summary_of(incoming.layer) }
  incoming.summary is some(upper)
    and least_growth(lower, upper) is some(extra_bytes)
    and extra_bytes > spare
}

fn summary_of(layer: Layer) -> Summary {
  paint = sheet.of_layer(layer, :everything).paint
  Summary {
    size: size_of(layer),
    opaque: fingerprints(paint.opaque),
    black: fingerprints(paint.black),
  }
}

fn fingerprints(bitmap: Bitmap) -> Map<Spot, u64> {
  var found = Map<Spot, u64>()
  for spot, rows in bitmap.tiles { found[spot] = fingerprint(rows.value) }
  found
}

// Two different tiles may have the same one, which only makes an estimate lower.
fn fingerprint(rows: Rows) -> u64 {
  var hash: u64 = 0
  for row in rows { hash = splitmix.mix(hash ^ row) }
  hash
}

const solid_fingerprint: u64 = fingerprint(tile.solid_rows)

// Merging two layers as pixels adds at least this many bytes, since a tile where only one of them
// paints is in the merged layer as it is. Returns none if either is blank, since `merge` doesn't
// promise pixels then.
fn least_growth(lower: Summary, upper: Summary) -> Int? {
  if lower.opaque.is_empty() or upper.opaque.is_empty() { return none }
  var unchanged = List<u64>()
  add_unshared(edit unchanged, lower, upper)
  add_unshared(edit unchanged, upper, lower)
  var different = Set.of(unchanged)
  different.swap_remove(solid_fingerprint)
  least_size(unchanged.size, different.size) - lower.size - upper.size
}

fn add_unshared(edit found: List<u64>, own: Summary, other: Summary) {
  for spot, opaque in own.opaque {
    if other.opaque.has(spot) { continue }
    found.push(opaque)
    if own.black.get(spot) is some(black) { found.push(black) }
  }
}
