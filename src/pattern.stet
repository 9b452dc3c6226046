// The repeating dots of a screen tone.
import ./bitmap { Bitmap, Point, Spot }
import ./tile { Tile }

pub type Period = Int where 1 <= it <= 64
pub type PatternRows = List<u64> where 1 <= it.size <= 64

// One cell, which repeats from the page's top left corner. A row's lowest bit is at the left.
pub data Pattern { width: Period, rows: PatternRows }

pub spec fn Pattern.has(self, p: Point) -> Bool {
  has_bit(@rows[Int(p.y) % @rows.size], Int(p.x) % @width)
}

// Returns the pixels of the area that fall on a dot.
pub fn Pattern.dots_within(self, area: Bitmap) -> Bitmap {
  claim every p: Point { result.has(p) == (area.has(p) and @has(p)) }

  // Tiles that start at the same place in the cell are alike, so each is only made once. Those
  // that start at the same x in it have the same words, in another order.
  var by_phase = Map<Phase, Tile>(), words_by_x = Map<u8, List<u64>>(), dots = Bitmap()
  for spot, _ in area.tiles {
    invariant every start, made in by_phase { @is_tile_at(start, made) }
    invariant every x, words in words_by_x { @are_words_at(x, words) }
    invariant every p: Point {
      if area.has(p) and not _rest.has(p.spot()) { dots.has(p) == @has(p) }
    }

    phase = @phase_at(spot)
    if not words_by_x.has(phase.x) { words_by_x[phase.x] = @words_at(phase.x) }
    if not by_phase.has(phase) { by_phase[phase] = @tile_at(phase, words_by_x[phase.x]) }
    dots.put(spot, by_phase[phase])
  }

  dots.intersection(area)
}

// Where in the cell a tile's top left corner falls.
data Phase { x: u8, y: u8 }

fn Pattern.phase_at(self, spot: Spot) -> Phase {
  claim every p: Point {
    if p.spot() == spot {
      (result.x + Int(p.x) % 64) % @width == Int(p.x) % @width
        and (result.y + Int(p.y) % 64) % @rows.size == Int(p.y) % @rows.size
    }
  }

  Phase { x: u8(spot.column * tile.side % @width), y: u8(spot.row * tile.side % @rows.size) }
}

spec fn Pattern.is_tile_at(self, phase: Phase, made: Tile) -> Bool {
  every x in 0..64 {
    every y in 0..64 {
      tile.is_set(made, x, y) == has_bit(@rows[(phase.y + y) % @rows.size], (phase.x + x) % @width)
    }
  }
}

spec fn Pattern.are_words_at(self, start: u8, words: [u64]) -> Bool {
  words.size == @rows.size and every y, word in words {
    every x in 0..64 { has_bit(word, x) == has_bit(@rows[y], (start + x) % @width) }
  }
}

fn Pattern.tile_at(self, phase: Phase, words: [u64]) -> Tile {
  proved require @are_words_at(phase.x, words)
  claim @is_tile_at(phase, result)

  var rows = tile.blank_rows
  for y in 0..tile.side { rows[y] = words[(phase.y + y) % @rows.size] }

  Frozen.of(rows)
}

fn Pattern.words_at(self, start: u8) -> List<u64> {
  claim @are_words_at(start, result)

  @rows.map(row => @word_at(start, row))
}

// Repeats one row of the cell across a word.
fn Pattern.word_at(self, start: u8, row: u64) -> u64 {
  claim every x in 0..64 { has_bit(result, x) == has_bit(row, (start + x) % @width) }

  var word: u64 = 0
  for x in 0..tile.side {
    invariant every k in 0..64 {
      has_bit(word, k) == (k < x and has_bit(row, (start + k) % @width))
    }

    is_dot = ((row >> ((start + x) % @width)) & 1) == 1
    word |= if is_dot { u64(1) <<% x } else { 0 }
  }

  word
}
