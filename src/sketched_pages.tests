// Pages that several modules' tests draw by hand.
import ./page { Page }
import ./sketch

// Makes a page that's 8 pixels wide and 1 high from a sketch, with `;` between its lines.
pub fn strip_page(lines: Str) -> Page { sketch.parse("page 8 1\n" + lines.replace(";", "\n")) }

// A sketch of two tones that weigh next to nothing apart, and thousands of bytes once they merge.
// The sea starts where the sky ends, unless it's moved.
pub fn sky_and_sea(between: Str = "", sea_top: Int = 64) -> Text {
  """
    page 256 256
    tone Sky black x../.x./..x
      area rect 0 0 256 64
    {between}
    tone Sea black xx.../.....
      area rect 0 {sea_top} 256 64

    """
}

// A word that overlaps neither tone keeps them from being neighbors.
pub const sky_word_and_sea: Text = sky_and_sea("paint Word lettering\nblack rect 8 200 20 20")
