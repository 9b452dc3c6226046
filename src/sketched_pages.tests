// Pages that several modules' tests draw by hand.
import ./page { Page }
import ./sketch

// Makes a page that's 8 pixels wide and 1 high from a sketch, with `;` between its lines.
pub fn strip_page(lines: Str) -> Page { sketch.parse("page 8 1\n" + lines.replace(";", "\n")) }

// A sketch of two tones that weigh next to nothing apart, and thousands of bytes once they merge.
// The sea starts where the sky ends, unless it's moved.
pub fn sky_and_sea(between: Str = "", sea_top: Int = 64) -> Text {
  """
    page 256 256
    tone Sky black x../.x./..x
      area rect 0 0 256 64
    {between}
    tone Sea black xx.../.....
      area rect 0 {sea_top} 256 64

    """
}

// A word that overlaps neither tone keeps them from being neighbors.
pub const sky_word_and_sea: Text = sky_and_sea("paint Word lettering\nblack rect 8 200 20 20")

// Words in a balloon, for tests of --keep.
pub const talk = """
  page 16 8
  paint Sky
  black rect 0 0 16 8
  paint Ink
  white rect 0 7 16 1
  group Speech
  paint Balloon lettering
  white rect 1 1 6 5
  paint Words lettering
  mask rect 2 2 2 2
  black rect 2 2 4 2
  end
  paint Sigh lettering
  white rect 10 1 2 2
  """

// A balloon and two inversions over a face, so that little but the hair can merge.
pub const lettered_face = """
  page 16 8
  paint Face
  black rect 0 0 4 1
  paint "Hair 1"
  black rect 1 4 1 1
  paint "Hair 2"
  black rect 2 4 1 1
  paint "Hair 3"
  black rect 3 4 1 1
  paint "Hair 4"
  black rect 4 4 1 1
  paint "Hair 5"
  black rect 5 4 1 1
  paint "Hair 6"
  black rect 6 4 1 1
  paint Balloon lettering
  white rect 2 0 4 1
  invert Boom lettering
  area rect 0 0 1 1
  paint Line
  black rect 7 0 1 1
  invert Flash
  area rect 3 0 1 1
  """
