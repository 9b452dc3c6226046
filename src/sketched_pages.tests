// Pages that several modules' tests draw by hand.
import ./page { Page }
import ./sketch

// Makes a page that's 8 pixels wide and 1 high from a sketch, with `;` between its lines.
pub fn strip_page(lines: Str) -> Page { sketch.parse("page 8 1\n" + lines.replace(";", "\n")) }
