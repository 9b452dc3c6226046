// Rendering: the combined effect of some layers, worked out a tile at a time.
import ./bitmap { Bitmap, Point }
import ./meaning {
  Effect, content_effect, is_black, is_inside, layer_effect, marks_effect, stack_effect,
}
import ./page { Content, Layer, Marks, Page, Paint, View, shows }

// A sheet can both paint and invert, which no single layer can.
pub data Sheet { paint: Paint, inverted: Bitmap }

pub spec fn Sheet.at(self, p: Point) -> Effect {
  if @paint.opaque.has(p) {
    if @paint.black.has(p) { :black } else { :white }
  } else {
    if @inverted.has(p) { :invert } else { :clear }
  }
}

pub fn Sheet.new() -> Sheet {
  claim every p: Point { result.at(p) == :clear }

  Sheet { paint: Paint { opaque: Bitmap(), black: Bitmap() }, inverted: Bitmap() }
}

pub fn Sheet.is_blank(self) -> Bool { @paint.opaque.is_empty() and @inverted.is_empty() }

pub fn Sheet.inversions(self) -> Bitmap {
  claim every p: Point { result.has(p) == (@at(p) == :invert) }

  var area = copy @inverted
  area.remove(@paint.opaque)
  area
}

// Lays another sheet on top of this one.
pub fn Sheet.lay(edit self, upper: Sheet) {
  claim every p: Point { @at(p) == (old self).at(p).then(upper.at(p)) }

  over_paint = upper.inverted.intersection(@paint.opaque)
  @paint.black.toggle(over_paint)
  @inverted.toggle(upper.inverted)
  @inverted.remove(over_paint)

  @inverted.remove(upper.paint.opaque)
  @paint.opaque.add(upper.paint.opaque)
  @paint.black.remove(upper.paint.opaque)
  @paint.black.add(upper.paint.black.intersection(upper.paint.opaque))
}

// Returns the pixels where two sheets differ.
pub fn Sheet.mismatch(self, other: Sheet) -> Bitmap {
  claim every p: Point { result.has(p) == (@at(p) != other.at(p)) }

  var differing = @paint.opaque.mismatch(other.paint.opaque)
  differing.add(@paint.black.mismatch(other.paint.black).intersection(@paint.opaque))
  differing.add(@inversions().mismatch(other.inversions()))
  differing
}

// Returns the part of an area that's in the window. Without a window, that's all of it.
pub fn clipped(area: Bitmap, window: Bitmap?) -> Bitmap {
  claim every p: Point { result.has(p) == (area.has(p) and is_inside(window, p)) }

  if window is some(open) { area.intersection(open) } else { area }
}

fn of_marks(marks: Marks, window: Bitmap?) -> Sheet {
  claim every p: Point {
    result.at(p) == if is_inside(window, p) { marks_effect(marks, p) } else { :clear }
  }

  match marks {
    :paint(paint) => Sheet {
      paint: Paint { opaque: clipped(paint.opaque, window), black: clipped(paint.black, window) },
      inverted: Bitmap(),
    }
    :tone(tone, area) => {
      dots = tone.pattern.dots_within(clipped(area, window))
      black = if tone.ink == :black { dots } else { Bitmap() }
      Sheet { paint: Paint { opaque: dots, black }, inverted: Bitmap() }
    }
    :invert(area) => Sheet { ..Sheet(), inverted: clipped(area, window) }
  }
}

// A window leaves the rest of the sheet clear, and saves the work of rendering it.
pub fn of_layer(layer: Layer, view: View, window: Bitmap? = none) -> Sheet {
  claim every p: Point {
    result.at(p) == if is_inside(window, p) { layer_effect(layer, view, p) } else { :clear }
  }

  match layer.mask {
    some(mask) => of_content(layer.content, view, clipped(mask, window))
    none => of_content(layer.content, view, window)
  }
}

fn of_content(content: Content, view: View, window: Bitmap?) -> Sheet {
  claim every p: Point {
    result.at(p) == if is_inside(window, p) { content_effect(content, view, p) } else { :clear }
  }

  match content {
    :drawing(role, marks) => if shows(view, role) { of_marks(marks, window) } else { Sheet() }
    :group(:pass_through, layers) => of_stack(layers, view, window)
    :group(:isolated, layers) => Sheet { ..of_stack(layers, view, window), inverted: Bitmap() }
  }
}

pub fn of_stack(layers: [Layer], view: View, window: Bitmap? = none) -> Sheet {
  claim every p: Point {
    result.at(p) == if is_inside(window, p) { stack_effect(layers, view, p) } else { :clear }
  }

  var sheet = Sheet()
  for layer in layers { sheet.lay(of_layer(layer, view, window)) }

  sheet
}

// Returns the page's black pixels.
pub fn render(page: Page, view: View) -> Bitmap {
  claim every p: Point { result.has(p) == is_black(page, view, p) }

  sheet = of_stack(page.layers, view)
  var black = sheet.inversions()
  black.add(sheet.paint.black.intersection(sheet.paint.opaque))
  black
}
