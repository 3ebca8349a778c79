// Random games and drawings, for the tests that search them.
import random
import ./batch { Batch }
import ./generator
import ./model
import ./transcripts { Outcome, Transcripts }

pub fn batch_of(played: Transcripts) -> Batch {
  batch.pack(played) else panic("the games are legal")
}

pub fn generated_game(edit rng: random.Rng) -> List<u8> {
  copy generator.generate(rng.below(1000), 0, 1).moves_of(0)
}

// Returns the games, and then each again in a random orientation, up to `count` in all. Some begin
// with an extra move in a corner, which swaps their colors, and some stop early.
pub fn with_echoes(edit rng: random.Rng, originals: [List<u8>], count: Size) -> Transcripts {
  var played = Transcripts {}
  for game in 0..count {
    var moves = copy originals[game % originals.size]
    if game >= originals.size {
      corner = [u8(0), 15, 240, 255].list().first_where(cell => not moves.has(cell))
      if corner is some(cell) and rng.chance(0.4) { moves.insert(0, cell) }
      if rng.chance(0.5) { moves.truncate(rng.below(moves.size + 1)) }
      orientation = rng.below(8)
      moves = model.legal_part(moves)
        .map(cell => u8(model.turned_cell(cell / 16, cell % 16, orientation)))
    }

    played.add(Outcome.all[rng.below(3)], moves)
  }

  played
}

// Games that keep to a few cells, so that framed go on through captures, and perhaps a long one.
fn fighting_games(edit rng: random.Rng) -> Transcripts {
  var originals = List.filled_by(3, _ => if rng.chance(0.6) {
    model.crowded_game(rng.bytes(rng.below(60)), u8(rng.below(4)))
  } else {
    model.any_game(edit rng, 0)
  })

  if rng.chance(0.1) { return with_echoes(edit rng, originals, 70) }
  if rng.chance(0.2) { originals[0] = model.long_game(edit rng) }
  with_echoes(edit rng, originals, 6)
}

// Cuts a drawing out of a position in the game, so that it has a match, and then blurs it.
pub fn cut_drawing(
  edit rng: random.Rng,
  moves: [u8],
  most: (Int, Int) = (3, 4),
) -> (List<List<u8>>, Text) {
  position = model.position_after(moves[..rng.below(moves.size + 1)])
  height = rng.between(1, most.0)
  width = rng.between(1, most.1)
  near = Int(rng.choice(moves) else 0)
  top = (near / 16 - rng.below(height)).clamp(0, 16 - height)
  left = (near % 16 - rng.below(width)).clamp(0, 16 - width)
  kept = rng.below(height * width)
  rows = List.filled_by(height, row => List.filled_by(width, column => {
    symbols = match model.stone_at(position, top + row, left + column) {
      'B' => "XXXXx*??"
      'W' => "OOOOo*??"
      else => "....xo??"
    }

    symbols[rng.below(if row * width + column == kept { 6 } else { 8 })]
  }))

  sides = [("t", top == 0), ("l", left == 0), ("b", top + height == 16), ("r", left + width == 16)]
  (rows, sides.filter(((_, touches)) => touches and rng.chance(0.6)).map(it => it.0).join(""))
}

// Blurs the cells that differ from their images in a mirror or a half turn, so that what's left is
// symmetric, perhaps with its colors swapped. A margin may then spoil the outline's symmetry.
fn made_symmetric(edit rng: random.Rng, rows: [List<u8>]) -> List<List<u8>> {
  (height, width) = (rows.size - rng.below(min(rows.size, 2)), rows[0].size)
  (kind, swapped) = (rng.below(4), if rng.chance(0.3) { "OXox*.?" } else { "XOxo*.?" })
  blurred = List.filled_by(rows.size, row => List.filled_by(width, column => {
    (image_row, image_column) = match kind {
      0 => (row, width - 1 - column)
      1 => (height - 1 - row, column)
      2 => (height - 1 - row, width - 1 - column)
      else => (column, row)
    }

    image = rows.get(image_row)?.get(image_column) else '?'
    is_kept = rows[row][column] == swapped["XOxo*.?".find(image) else panic("it's a symbol")]
    if is_kept { rows[row][column] } else { '?' }
  }))

  if blurred.flatten().all(symbol => symbol == '?') { copy rows } else { blurred }
}

// Cuts a drawing out of the first game, and sometimes makes it symmetric.
pub fn any_drawing(
  edit rng: random.Rng,
  played: Transcripts,
  most: (Int, Int),
  symmetry_chance: F64,
) -> (List<List<u8>>, Text) {
  (rows, edges) = cut_drawing(edit rng, played.moves_of(0), most)
  (if rng.chance(symmetry_chance) { made_symmetric(edit rng, rows) } else { rows }, edges)
}

pub fn drawing_text(rows: [List<u8>], edges: Str) -> Text {
  left = if edges.has('l') { "#" } else { "" }
  right = if edges.has('r') { "#" } else { "" }
  var framed = rows.map(row => "{left}{row.utf8_lossy()}{right}")
  if edges.has('t') { framed.insert(0, "#".repeat(framed[0].size)) }
  if edges.has('b') { framed.push("#".repeat(framed[0].size)) }
  framed.join("/")
}

// Some games, and a drawing from them that has framed to follow.
pub data Fight { played: Transcripts, rows: List<List<u8>>, edges: Text }

// Its drawing is at most 4 by 4, unless it may be large.
pub fn any_fight(edit rng: random.Rng, may_be_large: Bool) -> Fight {
  played = fighting_games(edit rng)
  most = if may_be_large and rng.chance(0.3) { 16 } else { 4 }
  (rows, edges) = any_drawing(edit rng, played, (most, most), symmetry_chance: 0.5)
  Fight { played, rows, edges }
}
