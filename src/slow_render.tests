// A slow renderer to judge pages by, which follows FORMAT.md, and other slow ways to read a page.
// They repeat the real code on purpose, so they mustn't call it.
import ./bitmap { Bitmap, Point }
import ./bitmap_helpers { contains }
import ./kept { Kept }
import ./page { Base, Layer, Marks, Page, Role, View }
import ./random_pages { busy_points, telling_points }

pub fn slow_is_kept(kept: Kept, layer: Layer) -> Bool {
  :drawing(_, marks) = layer.content else return false
  kept.names.any(name => name == layer.name or marks is :invert(_))
}

pub type Pixel = clear | black | white

// What a stack may find beneath it.
pub fn possible_pixels(base: Base) -> List<Pixel> {
  match base {
    :paper => [:white]
    :nothing => [:clear]
    :outer_layers => [:clear, :black, :white]
  }
}

fn drawn(marks: Marks, p: Point, beneath: Pixel) -> Pixel {
  match marks {
    :paint(paint) => {
      if not contains(paint.opaque, p) { return beneath }
      if contains(paint.black, p) { :black } else { :white }
    }
    :tone(tone, area) => {
      row = tone.pattern.rows[Int(p.y) % tone.pattern.rows.size]
      is_dot = ((row >> (Int(p.x) % tone.pattern.width)) & 1) == 1
      if not (is_dot and contains(area, p)) { return beneath }
      if tone.ink == :black { :black } else { :white }
    }
    :invert(area) => {
      if beneath == :clear or not contains(area, p) { return beneath }
      if beneath == :black { :white } else { :black }
    }
  }
}

pub fn composed(layers: [Layer], view: View, p: Point, beneath: Pixel) -> Pixel {
  var pixel = beneath
  for layer in layers {
    if layer.mask is some(mask) and not contains(mask, p) { continue }
    match layer.content {
      :drawing(role, marks) => {
        if view == :everything or view.name == role.name { pixel = drawn(marks, p, pixel) }
      }
      :group(:pass_through, inner) => pixel = composed(inner, view, p, pixel)
      :group(:isolated, inner) => {
        own = composed(inner, view, p, :clear)
        if own != :clear { pixel = own }
      }
    }
  }

  pixel
}

// Says whether a layer paints or inverts a pixel, or a group has one that does.
pub fn slow_touches(layer: Layer, p: Point) -> Bool {
  if layer.mask is some(mask) and not contains(mask, p) { return false }
  match layer.content {
    :drawing(_, marks) => Pixel.all.any(beneath => drawn(marks, p, beneath) != beneath)
    :group(_, inner) => inner.any(member => slow_touches(member, p))
  }
}

// Returns the first pixel in reading order where two layers of a busy or a scattered page overlap.
// `masks` are those of the groups around them.
pub fn slow_overlap(masks: [Bitmap], lower: Layer, upper: Layer) -> Point? {
  telling_points.first_where(p => {
    slow_touches(upper, p) and slow_touches(lower, p) and masks.all(mask => contains(mask, p))
  })
}

// Says which of the busy points are black.
pub fn slow_render(page: Page, view: View) -> List<Bool> {
  busy_points().map(p => composed(page.layers, view, p, :white) == :black)
}

// Lists each drawing that has gone into these layers, with the role that it has there.
pub fn roles_by_name(layers: [Layer]) -> List<(Text, Role)> {
  layers.flat_map(layer => match layer.content {
    :drawing(role, _) => ([layer.name] + layer.merged_names).map(name => (name, role))
    :group(_, inner) => roles_by_name(inner)
  })
}
