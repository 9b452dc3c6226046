// What a page is made of. meaning.stet says how it looks.
import ./bitmap { Bitmap }
import ./pattern { Pattern }

pub type Extent = u16 where it >= 1

// Every list of layers runs from the bottom to the top.
pub data Page { width: Extent, height: Extent, layers: List<Layer> }

pub data Layer {
  name: Text,
  merged_names: List<Text> = [],  // The layers that have been merged into this one.
  mask: Bitmap? = none,           // The layer has no effect outside this.
  content: Content,
}

pub type Content = drawing(Role, Marks) | group(Blend, List<Layer>)

pub type Role = artwork | lettering

// Inversions in a pass-through group reach what's beneath it. In an isolated group they don't.
pub type Blend = pass_through | isolated

pub type Marks = paint(Paint) | tone(Tone, Bitmap) | invert(Bitmap)

// An opaque pixel is black or white, and any other is clear.
pub data Paint { opaque: Bitmap, black: Bitmap }

// Dots of one ink, with clear pixels between them.
pub data Tone { ink: Ink, pattern: Pattern }

pub type Ink = black | white

// Which layers are shown.
pub type View = everything | artwork | lettering

pub table shows(view: View, role: Role) -> Bool {
  :everything | _          => true
  :artwork    | :artwork   => true
  :lettering  | :lettering => true
  _           | _          => false
}

pub table view_of(role: Role) -> View {
  :artwork   => :artwork
  :lettering => :lettering
}

// What a stack of layers stands on.
pub type Base =
  | paper         // The stack is the page's own.
  | nothing       // It's in an isolated group.
  | outer_layers  // It's in a pass-through group.

pub table base_of(blend: Blend) -> Base {
  :isolated     => :nothing
  :pass_through => :outer_layers
}

// Returns none for a group.
pub fn Layer.role(self) -> Role? {
  if @content is :drawing(role, _) { role } else { none }
}

// A group counts as a layer too.
pub fn count_layers(layers: [Layer]) -> Int {
  layers.sum(layer => if layer.content is :group(_, inner) { 1 + count_layers(inner) } else { 1 })
}
