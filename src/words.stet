// Splits a line of a sketch into words. Quotes and backslashes work as in a shell, but any Unicode
// white space parts words.
import shlex
import unicode

// `comment` is what follows the `#` that starts one.
pub data Split { words: List<Text>, comment: Text? = none }

// Where a character is in its line.
type Place = between_words | in_word | after_dollar | in_quotes(Quotes)

data Quotes { closer: Char, has_escapes: Bool }

// Returns none if a quote is left open, or the line ends with a backslash.
pub fn split(line: Str) -> Split? {
  var respaced = "", place = Place.between_words, is_escaped = false
  for (at, c) in unicode.char_indices(line) {
    if is_escaped {
      is_escaped = false
    } else if place == :between_words and c == '#' {
      return Split { words: try shlex.split(respaced), comment: line[at + 1..] }
    } else {
      is_escaped = c == '\\' and place is not :in_quotes(Quotes { has_escapes: false, .. })
      place = place.after(c)
    }

    respaced.push_char(if place == :between_words { ' ' } else { c })
  }

  Split { words: try shlex.split(respaced) }
}

fn Place.after(self, c: Char) -> Place {
  if self is :in_quotes(quotes) {
    return if c == quotes.closer { :in_word } else { self }
  }

  match c {
    '"' => :in_quotes(Quotes { closer: c, has_escapes: true })
    '\'' => :in_quotes(Quotes { closer: c, has_escapes: self == :after_dollar })
    '$' => :after_dollar
    else => if c.is_space() { :between_words } else { :in_word }
  }
}
