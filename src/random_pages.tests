// Makes random pages, of several kinds.
import random { Rng }
import ./bitmap { Bitmap, Point }
import ./kept { Kept }
import ./page { Blend, Ink, Layer, Marks, Page, Paint, Role, Tone }
import ./pattern { Pattern }
import ./shape { Corner, Shape }

// Layers only touch these pixels, so they often overlap. They lie in four tiles.
pub fn busy_points() -> List<Point> {
  List.filled_by(12, i => Point { x: u16(61 + i % 6), y: u16(63 + i / 6) })
}

fn random_area(edit rng: Rng) -> Bitmap {
  density = rng.choice([0.0, 0.15, 0.15, 0.5, 0.5, 0.85, 1.0]) else panic("there are choices")
  var area = Bitmap()
  for p in busy_points() {
    if rng.chance(density) { area.add_span(p.y, p.x, p.x + 1) }
  }

  area
}

pub fn random_mask(edit rng: Rng) -> Bitmap? {
  if rng.chance(0.3) { random_area(edit rng) } else { none }
}

pub fn random_marks(edit rng: Rng) -> Marks {
  area = random_area(edit rng)
  match rng.below(5) {
    0 | 1 => :paint(Paint { opaque: area, black: random_area(edit rng).intersection(area) })
    2 => {
      ink: Ink = if rng.chance(0.8) { :black } else { :white }
      rows: List<u64> = if rng.chance(0.7) { [1, 6] } else { [3, 0, 4, 5, 2] }
      :tone(Tone { ink, pattern: Pattern { width: 3, rows } }, area)
    }
    else => :invert(area)
  }
}

// How many layers a stack has, and the chance that a layer is or has each of these.
data Odds {
  fewest: Int,
  most: Int,
  group: F64,
  isolated: F64,
  group_mask: F64,
  lettering: F64,
  drawing_mask: F64,
}

// Groups nest up to `depth` deep, and each layer's name is `prefix` and then its place.
fn random_layers(
  edit rng: Rng,
  odds: Odds,
  prefix: Str,
  depth: Int,
  new_mask: fn(edit Rng) -> Bitmap,
  new_marks: fn(edit Rng) -> Marks,
) -> List<Layer> {
  List.filled_by(rng.between(odds.fewest, odds.most), index => {
    name = "{prefix}{index}"
    is_group = depth > 0 and rng.chance(odds.group)
    has_mask = rng.chance(if is_group { odds.group_mask } else { odds.drawing_mask })
    mask = if has_mask { some(new_mask(edit rng)) } else { none }
    if is_group {
      blend: Blend = if rng.chance(odds.isolated) { :isolated } else { :pass_through }
      inner = random_layers(edit rng, odds, "{name}.", depth - 1, new_mask, new_marks)
      Layer { name, mask, content: :group(blend, inner) }
    } else {
      role: Role = if rng.chance(odds.lettering) { :lettering } else { :artwork }
      Layer { name, mask, content: :drawing(role, new_marks(edit rng)) }
    }
  })
}

const busy_odds = Odds {
  fewest: 0,
  most: 6,
  group: 0.3,
  isolated: 0.5,
  group_mask: 0.3,
  lettering: 0.3,
  drawing_mask: 0.3,
}

// No two of its layers have the same name.
pub fn random_page(seed: u32) -> Page {
  var rng = random.new(seed)
  layers = random_layers(edit rng, busy_odds, "", 3, random_area, random_marks)
  Page { width: 70, height: 66, layers }
}

const broad_width = 260
const broad_height = 130

// Often the whole page, since solid tiles weigh next to nothing until a merge turns them into dots.
fn broad_area(edit rng: Rng) -> Bitmap {
  corner = Corner { x: rng.between(-60, 150), y: rng.between(-60, 70) }
  (width, height) = (u16(rng.between(1, broad_width)), u16(rng.between(1, broad_height)))
  shape: Shape = match rng.below(10) {
    0 => :oval(corner, width, height)
    1 => :rect(corner, width, height)
    else => :rect(Corner { x: 0, y: 0 }, broad_width, broad_height)
  }

  shape.pixels(broad_width, broad_height)
}

fn broad_marks(edit rng: Rng) -> Marks {
  area = broad_area(edit rng)
  match rng.below(6) {
    0 => :paint(Paint { opaque: area, black: broad_area(edit rng).intersection(area) })
    1 => :invert(area)
    else => {
      width = rng.between(3, 7)
      rows = List.filled_by(rng.between(1, 5), _ => u64(rng.below(1 << width)))
      :tone(Tone { ink: :black, pattern: Pattern { width, rows } }, area)
    }
  }
}

const broad_odds = Odds {
  fewest: 2,
  most: 4,
  group: 0.25,
  isolated: 0.4,
  group_mask: 0.7,
  lettering: 0.25,
  drawing_mask: 0.1,
}

// Its layers cover many tiles, and are mostly tones, so that merging them often adds bytes.
pub fn broad_page(seed: u32) -> Page {
  var rng = random.new(seed)
  layers = random_layers(edit rng, broad_odds, "", 2, broad_area, broad_marks)
  Page { width: broad_width, height: broad_height, layers }
}

// A few busy layers in a group that's too heavy to dissolve, since each of the tones above them
// would take on the outline of its mask.
fn panel_page(seed: u32) -> Page {
  var rng = random.new(seed)
  var layers = random_layers(edit rng, busy_odds, "0.", 1, random_area, random_marks)
  whole =
    Shape.rect(Corner { x: 0, y: 0 }, broad_width, broad_height).pixels(broad_width, broad_height)
  tone = Tone { ink: :black, pattern: Pattern { width: 2, rows: [1] } }
  for at in 0..12 {
    layers.push(Layer {
      name: "tone {at}",
      content: :drawing(Role.all[at % 2], :tone(tone, whole)),
    })
  }

  var mask =
    Shape.oval(Corner { x: 0, y: 0 }, broad_width, broad_height).pixels(broad_width, broad_height)
  mask.remove(random_area(edit rng))
  blend: Blend = if rng.chance(0.3) { :isolated } else { :pass_through }
  panel = Layer { name: "0", mask, content: :group(blend, layers) }
  Page { width: broad_width, height: broad_height, layers: [panel] }
}

// A scattered page has these whole tiles in its top row, to the right of the busy points.
const cell_columns = [2, 3, 4]

// Any overlap in a busy or a scattered page has its first pixel among these, since the dots in a
// cell repeat. They're in reading order.
pub const telling_points: List<Point> = list_telling_points()

fn list_telling_points() -> List<Point> {
  corners = cell_columns.flat_map(column => {
    List.filled_by(60, i => Point { x: u16(column * 64 + i % 6), y: u16(i / 6) })
  })

  (corners + busy_points()).sorted_by(p => (p.y, p.x))
}

fn cell(column: Int) -> Bitmap {
  Shape.rect(Corner { x: column * 64, y: 0 }, 64, 64).pixels(320, 66)
}

// A whole cell weighs next to nothing until it merges, so `cell_share` says how heavy merges are.
fn scattered_marks(edit rng: Rng, cell_share: F64) -> Marks {
  var area = Bitmap()
  if rng.chance(cell_share) {
    area = cell(cell_columns[rng.below(cell_columns.size)])
    if rng.chance(0.6) {
      rows = List.filled_by(5, _ => u64(rng.below(8)))
      return :tone(Tone { ink: :black, pattern: Pattern { width: 3, rows } }, area)
    }
  } else {
    for p in busy_points() {
      if rng.chance(0.15) { area.add_span(p.y, p.x, p.x + 1) }
    }
  }

  match random_marks(edit rng) {
    :paint(_) =>
      :paint(Paint { opaque: area, black: if rng.chance(0.5) { area } else { Bitmap() } })
    :tone(tone, _) => :tone(tone, area)
    :invert(_) => :invert(area)
  }
}

// It's ragged, so a group that has it is often too heavy to dissolve.
fn scattered_mask(edit rng: Rng) -> Bitmap {
  var mask = random_area(edit rng), corners = Bitmap()
  for column in cell_columns {
    if rng.chance(0.8) { mask.add(cell(column)) }
    corners.add_span(0, u16(column * 64), u16(column * 64 + 1))
  }

  mask.remove(corners)
  mask
}

const scattered_odds = Odds {
  fewest: 2,
  most: 12,
  group: 0.15,
  isolated: 0.6,
  group_mask: 0.6,
  lettering: 0.45,
  drawing_mask: 0.05,
}

// Its layers seldom overlap, so there's much to gather.
pub fn scattered_page(seed: u32) -> Page {
  var rng = random.new(seed)
  cell_share = [0.0, 0.5, 1.0][rng.below(3)]
  layers = random_layers(
    edit rng,
    scattered_odds,
    "",
    2,
    scattered_mask,
    (edit own) => scattered_marks(edit own, cell_share),
  )
  Page { width: 320, height: 66, layers }
}

pub type Spread = busy | broad | panel | scattered

pub fn Spread.page(self, seed: u32) -> Page {
  match self {
    :busy => random_page(seed)
    :broad => broad_page(seed)
    :panel => panel_page(seed)
    :scattered => scattered_page(seed)
  }
}

// Lists these layers and those inside them, from the bottom up.
pub fn all_layers(layers: [Layer]) -> List<Layer> {
  layers.flat_map(layer => {
    if layer.content is :group(_, inner) { all_layers(inner) + [layer] } else { [layer] }
  })
}

// Some of these names are those of groups, which keep nothing.
pub fn random_kept(sample: Page, seed: u32) -> Kept {
  var rng = random.new(Int(seed) + 2), names = Set<Text>()
  share = [0.1, 0.25, 0.5][rng.below(3)]
  for layer in all_layers(sample.layers) {
    if rng.chance(share) { names.add(layer.name) }
  }

  Kept { names }
}
