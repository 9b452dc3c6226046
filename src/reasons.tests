// Judges the printed report of a drawn page. The slow renderer says whether each reason is true of
// the layer, the point and the view that it names.
import ./bitmap { Bitmap, Point }
import ./bitmap_helpers { contains }
import ./frame { Frame }
import ./gather { gather_within }
import ./kept { Kept }
import ./merge { merge }
import ./page { Base, Layer, Page, View }
import ./page_file
import ./random_pages { Spread, random_kept }
import ./reduce { reduce_within }
import ./reduce_helpers { Limit, report_on }
import ./sketched_pages { strip_page }
import ./slow_render { composed, possible_pixels, slow_is_kept, slow_overlap, slow_touches }
import ./ungroup { ungroup }

// What a report says, by the name of the layer that it says it under.
type Reasons {
  apart: Map<Text, Text> = Map(),
  also_apart: Map<Text, Text> = Map(),  // A second line, which only gathering adds.
  blocked: Map<Text, Text> = Map(),
  grouped: Map<Text, Text> = Map(),
}

fn reasons_in(text: Str) -> Reasons {
  var reasons = Reasons {}, name = ""
  for line in text.lines() {
    words = line.trim()
    if words.starts_with("\"") { name = first_quoted(words) }
    if words.strip_prefix("apart from ") is some(rest) {
      expect not reasons.also_apart.has(name)
      if reasons.apart.has(name) {
        reasons.also_apart[name] = rest
      } else {
        reasons.apart[name] = rest
      }
    }

    if words.strip_prefix("can't pass ") is some(rest) { reasons.blocked[name] = rest }
    if words.strip_prefix("stays a group: ") is some(rest) { reasons.grouped[name] = rest }
  }

  reasons
}

fn first_quoted(text: Str) -> Str { text.split('"').get(1) else panic("no name is quoted") }

fn named_point(reason: Str) -> Point {
  inside = reason.split_in(parentheses).get(1) else panic("no point is named")
  [x, y] = inside.split(',').filter_map(number => number.trim().to_int()) else panic("not a point")
  Point { x: u16(x), y: u16(y) }
}

const parentheses = ascii_set("()")

// Where a stack of layers is in its page.
type Surroundings {
  base: Base,
  masks: List<Bitmap>,  // Those of the groups around it.
  spare_bytes: Int,     // How much lighter the saved file is than the one that was read.
  is_gathered: Bool,
  kept: Kept,
}

fn Surroundings.shows(self, p: Point) -> Bool { @masks.all(mask => contains(mask, p)) }

fn Surroundings.frame(self) -> Frame {
  var window = @masks.first()
  for mask in @masks { window = window?.intersection(mask) }
  Frame { base: @base, window, kept: @kept }
}

fn inverts(layers: [Layer], view: View, p: Point) -> Bool {
  composed(layers, view, p, :white) == :black and composed(layers, view, p, :black) == :white
}

fn file_size(layers: [Layer]) -> Int { page_file.encode(Page { width: 1, height: 1, layers }).size }

fn expect_too_heavy(reason: Str, step: Str, extra_bytes: Int, around: Surroundings) {
  expect extra_bytes > around.spare_bytes
  expect reason
    == "{step} would add {extra_bytes.with_noun("byte")}, and make the file heavier than it was"
}

fn expect_inversion(reason: Str, beneath: [Layer], pair: [Layer], around: Surroundings) {
  (name, p) = (first_quoted(reason), named_point(reason))
  expect pair.any(layer => layer.name == name and inverts([layer], :everything, p))
  expect inverts(pair, :everything, p) and around.shows(p)

  if reason == "\"{name}\" inverts what's beneath their group at {p}" {
    expect around.base == :outer_layers and composed(beneath, :everything, p, :clear) == :clear
    return
  }

  own_view: View = if pair[0].role() == :artwork { :artwork } else { :lettering }
  expect reason
    == if own_view == :artwork {
      "\"{name}\" inverts lettering at {p}, and no paint there suits it both shown and hidden"
    } else {
      "\"{name}\" inverts artwork at {p}, which would be copied into the lettering"
    }

  expect possible_pixels(around.base).any(start => {
    composed(beneath, own_view, p, start) != composed(beneath, :everything, p, start)
  })
}

fn expect_apart(line: Str, beneath: [Layer], pair: [Layer], around: Surroundings) {
  reason = line.strip_prefix("\"{pair[0].name}\": ") else panic("the wrong neighbor is named")
  groups = pair.filter(layer => layer.content is :group(_, _))
  if not groups.is_empty() {
    expect groups.any(group => reason == "\"{group.name}\" stays a group")
  } else if pair[0].role() != pair[1].role() {
    expect reason == "lettering is never merged with artwork"
  } else if pair.last_where(layer => slow_is_kept(around.kept, layer)) is some(kept) {
    expect reason == "\"{kept.name}\" is kept"
  } else if reason.starts_with("merging") {
    merged = merge(around.frame(), beneath, pair[0], pair[1])
    expect_too_heavy(reason, "merging them", file_size([merged]) - file_size(pair), around)
  } else {
    expect_inversion(reason, beneath, pair, around)
  }
}

fn expect_grouped(reason: Str, group: Layer, around: Surroundings) {
  if reason.starts_with("ungrouping") {
    extra_bytes = file_size(ungroup(around.frame(), group)) - file_size([group])
    return expect_too_heavy(reason, "ungrouping it", extra_bytes, around)
  }

  p = named_point(reason)
  :group(_, inner) = group.content else panic("only a group has this reason")
  if inner.first_where(layer => reason.starts_with("\"{layer.name}\"")) is some(hidden) {
    expect reason == "\"{hidden.name}\" is kept, and the group's mask hides it at {p}"
    expect slow_is_kept(around.kept, hidden) and slow_touches(hidden, p) and around.shows(p)
    expect group.mask is some(mask) and not contains(mask, p)
    return
  }

  start = "without it, an inversion would get out at {p}"
  view: View = if reason == "{start} with the lettering hidden" { :artwork } else { :lettering }
  expect view == :artwork or reason == "{start} with only the lettering shown"
  opened = Layer { ..group, content: :group(:pass_through, inner) }
  expect inverts([opened], view, p) and not inverts([group], view, p) and around.shows(p)
}

// Judges the lines that gathering adds under a layer, and that there are no others.
fn expect_gathered(reasons: Reasons, beneath: [Layer], layer: Layer, around: Surroundings) {
  var nearest: Int? = none, blocked: Text? = none
  if around.is_gathered and layer.content is :drawing(role, _) {
    for at, lower in reverse beneath {
      if nearest is none and at < beneath.size - 1 and lower.role() == role { nearest = at }
      p = slow_overlap(around.masks, lower, layer) else continue
      if beneath[..at].any(other => other.role() == role) {
        blocked = "\"{lower.name}\": they overlap at {p}"
      }

      break
    }
  }

  expect reasons.blocked.get(layer.name) == blocked
  expect reasons.also_apart.has(layer.name) == (nearest is not none)
  if nearest is some(at) {
    expect_apart(reasons.also_apart[layer.name], beneath[..at], [beneath[at], layer], around)
  }
}

fn expect_stack(reasons: Reasons, layers: [Layer], around: Surroundings) {
  for at, layer in layers {
    expect reasons.apart.has(layer.name) == (at > 0)
    expect reasons.grouped.has(layer.name) == (layer.content is :group(_, _))
    if at > 0 {
      expect_apart(reasons.apart[layer.name], layers[..at - 1], layers[at - 1..at + 1], around)
    }

    expect_gathered(reasons, layers[..at], layer, around)
    :group(blend, inner) = layer.content else continue
    expect_grouped(reasons.grouped[layer.name], layer, around)
    var inside = copy around
    inside.base = if blend == :isolated { :nothing } else { :outer_layers }
    if layer.mask is some(mask) { inside.masks.push(mask) }
    expect_stack(reasons, inner, inside)
  }
}

// Returns the report. No two of the page's layers may have the same name.
fn judged_report(
  sample: Page,
  limit: Limit,
  is_gathered: Bool = false,
  kept: Kept = Kept {},
) -> Text {
  reduction = if is_gathered {
    gather_within(limit.budget, sample, kept)
  } else {
    reduce_within(limit.budget, sample, kept)
  }

  text = report_on(reduction)
  spare_bytes = file_size(sample.layers) - file_size(reduction.page.layers)
  around = Surroundings { base: :paper, masks: [], spare_bytes, is_gathered, kept }
  expect_stack(reasons_in(text), reduction.page.layers, around)
  text
}

test "every reason is true" (seed: u32, spread: Spread, limit: Limit) {
  _ = judged_report(spread.page(seed), limit)
}

test "every reason is true of a gathered page, and none is missing" (seed: u32, limit: Limit) {
  for spread in [Spread.busy, :scattered] {
    _ = judged_report(spread.page(seed), limit, is_gathered: true)
  }
}

test "every reason is true of a page with kept layers" (seed: u32, spread: Spread, limit: Limit) {
  sample = spread.page(seed)
  kept = random_kept(sample, seed)
  _ = judged_report(sample, limit, is_gathered: false, kept)
  if spread is :busy | :scattered { _ = judged_report(sample, limit, is_gathered: true, kept) }
}

test "the drawn pages give both reasons that name a kept layer" {
  var all = ""
  for seed in 0..20 {
    sample = Spread.busy.page(u32(seed))
    all.add(judged_report(sample, :unlimited, kept: random_kept(sample, u32(seed))))
  }

  expect all.contains("is kept\n") and all.contains("is kept, and the group's mask")
}

test "the drawn pages give each kind of line that gathering adds" {
  var all = ""
  for seed in 0..100 {
    reasons = reasons_in(judged_report(Spread.scattered.page(u32(seed)), :tight, is_gathered: true))
    all.add((reasons.also_apart.values() + reasons.blocked.values()).join("\n"))
  }

  for kind in [
    "inverts lettering",
    "inverts artwork",
    "beneath their group",
    "merging them",
    "overlap",
  ] {
    expect all.contains(kind)
  }
}

test "the drawn pages give every kind of reason" {
  var all = ""
  for (spread, count) in [(Spread.busy, 200), (:broad, 10), (:panel, 20)] {
    for seed in 0..count { all.add(judged_report(spread.page(u32(seed)), :tight)) }
  }

  for kind in [
    "\" stays a group",
    "never merged",
    "inverts lettering",
    "inverts artwork",
    "beneath their group",
    "lettering hidden",
    "only the lettering",
    "merging them",
    "ungrouping it",
  ] {
    expect all.contains(kind)
  }
}

// This group has to stay, and shows its layers only at the left.
const panel = """
  group Panel isolated; mask rect 0 0 4 1
  paint Word lettering; black rect 0 0 1 1; black rect 6 0 1 1
  invert Night; area rect 0 0 1 1
  paint Gap lettering

  """

test "an inversion doesn't keep two layers apart where their group's mask hides it" {
  layers = "paint Line; black rect 2 0 1 1; invert Flash; area rect 6 0 1 1; end"
  expect judged_report(strip_page(panel + layers), :unlimited).contains(`merged with "Flash"`)
}

test "nor does it keep a group there" {
  inset = "group Inset isolated; paint a lettering; black rect 6 0 1 1; invert b; area rect 6 0 1 1"
  expect not judged_report(strip_page("{panel}{inset}; end; end"), :unlimited).contains("Inset")
}
