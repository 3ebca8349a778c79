// A slow and plain version of the rules, written from README.md's words, for tests to compare with.
// It calls none of the program's code.
import random

// A position has a byte for each cell, in reading order: B, W or a period.
pub fn empty_position() -> List<u8> { List.filled(256, '.') }

// Whatever is off the board reads as #.
pub fn stone_at(position: [u8], row: Int, column: Int) -> u8 {
  if 0 <= row < 16 and 0 <= column < 16 { position[16 * row + column] } else { '#' }
}

pub fn play(edit position: [u8], stone: u8, cell: u8) {
  enemy: u8 = if stone == 'B' { 'W' } else { 'B' }
  row = Int(cell) / 16
  column = Int(cell) % 16
  position[cell] = stone
  for (down, right) in [(0, 1), (0, -1), (1, 0), (-1, 0)] {
    var end = 1
    while stone_at(position, row + end * down, column + end * right) == enemy { end += 1 }
    if stone_at(position, row + end * down, column + end * right) != stone { continue }
    for step in 1..end {
      position[16 * (row + step * down) + column + step * right] = '.'
    }
  }
}

pub fn position_after(moves: [u8]) -> List<u8> {
  var position = empty_position()
  for made, cell in moves {
    play(edit position, if made % 2 == 0 { 'B' } else { 'W' }, cell)
  }

  position
}

// Counts the moves and the stones that they captured.
pub fn event_count(moves: [u8]) -> Int {
  2 * moves.size - position_after(moves).count(stone => stone != '.')
}

// Returns the moves up to the first that's on top of a stone.
pub fn legal_part(moves: [u8]) -> [u8] {
  var position = empty_position()
  for made, cell in moves {
    if position[cell] != '.' { return moves[..made] }
    play(edit position, if made % 2 == 0 { 'B' } else { 'W' }, cell)
  }

  moves
}

// Makes a legal game of any bytes. It stays in one corner's 4 by 4 cells, so that captures are
// common.
pub fn crowded_game(choices: [u8], corner: u8) -> List<u8> {
  var position = empty_position(), moves = List<u8>()
  for choice in choices {
    cell = (choice / 4 % 4 * 16 + choice % 4) ^ (corner % 2 * 0x0f) ^ (corner / 2 % 2 * 0xf0)
    if position[cell] != '.' { continue }
    play(edit position, if moves.size % 2 == 0 { 'B' } else { 'W' }, cell)
    moves.push(cell)
  }

  moves
}

// `origin` is the top left of the cells that the drawing asks about, and the winner is X, O or D. A
// reply has the player, the drawing's row and column, and the move's number.
pub data PlainMatch { move: Int, origin: Int, x_stone: u8, next: PlainNext, winner: u8 }
pub type PlainNext = reply(u8, Int, Int, Int) | broken(Int) | nothing

// A drawing laid on a board that has been turned. `cells` has the real cell under each symbol, or
// -1 where a wildcard hangs off the board.
data Placement { cells: List<Int>, x_stone: u8, orientation: Int }

// A place is what's asked of which cells: the two things that each may hold.
type Asked = List<(Int, u8, u8)>

// Every place where a drawing could be, with the ways to lay it there. `to_play` is X or O.
pub type PlainSearch {
  width: Int,
  places: Map<Asked, List<Placement>>,
  line: List<PlainMove> = [],
  pub to_play: u8? = none,
}

// A move of a line. It names the symbol `at`, which is always counted together with those `alike`.
data PlainMove { player: u8, at: Int, alike: List<Int> }

// Tries the drawing at every offset, on the board in each of its orientations. `edges` has the
// first letters of the sides that lie on an edge.
pub fn PlainSearch.new(rows: [List<u8>], edges: Str, may_swap: Bool) -> PlainSearch {
  var places = Map<Asked, List<Placement>>()
  symbols = rows.flatten()
  for placement in placements(rows, edges, may_swap) {
    var asked: Asked = []
    for at, symbol in symbols {
      if symbol == '?' { continue }
      (one, other) = allowed(symbol, placement.x_stone)
      asked.push((placement.cells[at], one, other))
    }

    places.get_or_insert(asked.sorted(), []).push(placement)
  }

  PlainSearch { width: rows[0].size, places }
}

// Two symbols are alike if, however the drawing is laid, it can also be
// laid with one where the other was, and with the line's earlier moves left where they are.
pub fn PlainSearch.alike(self, at: Int) -> List<Int> {
  all_ways = @places.values()
  var alike = List<Int>()
  for other in 0..all_ways[0][0].cells.size {
    is_alike = all_ways.all(ways => ways.all(way => ways.any(image => {
      image.x_stone == way.x_stone
        and image.cells[other] == way.cells[at]
        and @line.all(move => image.cells[move.at] == way.cells[move.at])
    })))

    if is_alike { alike.push(other) }
  }

  alike
}

// Adds a move to the line.
pub fn PlainSearch.then(edit self, player: u8, at: Int) {
  @line.push(PlainMove { player, at, alike: @alike(at) })
}

// Looks at every place after every move. Each match comes with the orientations that it may be
// listed in, since a symmetric drawing has several. `result` is B, W or D.
pub fn PlainSearch.matches(self, result: u8, moves: [u8]) -> List<(PlainMatch, List<Text>)> {
  var positions = [empty_position()].list()
  for made, cell in moves {
    var next = copy positions[made]
    play(edit next, if made % 2 == 0 { 'B' } else { 'W' }, cell)
    positions.push(next)
  }

  var found = List<(PlainMatch, List<Text>)>()
  for asked, all_ways in @places {
    seen = positions.find_where(position => shows(position, asked)) else continue
    x_stone: u8 = if all_ways.any(way => way.x_stone == 'B') { 'B' } else { 'W' }
    stone_to_play: u8 = if seen % 2 == 0 { 'B' } else { 'W' }
    if @to_play is some(player) and (player == 'X') != (stone_to_play == x_stone) { continue }
    var ways = all_ways.filter(way => way.x_stone == x_stone)
    var stones = asked.filter(it => it.2 != '.').map(it => it.0)
    var move = seen, next = next_after(seen, stones, ways, @width, moves, positions), followed = 0
    for step in @line {
      :reply(player, row, column, number) = next else break
      if player != step.player or not step.alike.has(row * @width + column) { break }
      ways.retain(way => way.cells[step.at] == moves[number - 1])
      stones.push(moves[number - 1])
      (move, followed) = (number, followed + 1)
      next = next_after(move, stones, ways, @width, moves, positions)
    }

    if followed < @line.size { continue }
    if next is :reply(_, row, column, number) {
      ways.retain(way => way.cells[row * @width + column] == moves[number - 1])
    }

    left = asked.map(it => it.0 % 16).min() else panic("nothing is asked")
    winner: u8 = if result == 'D' { 'D' } else if result == x_stone { 'X' } else { 'O' }
    found.push(
      (
        PlainMatch { move, origin: asked[0].0 / 16 * 16 + left, x_stone, next, winner },
        ways.map(way => orientation_names[way.orientation]),
      )
    )
  }

  found
}

fn shows(position: [u8], asked: Asked) -> Bool {
  for (cell, one, other) in asked {
    if position[cell] != one and position[cell] != other { return false }
  }

  true
}

fn next_after(
  start: Int,
  stones: [Int],
  ways: [Placement],
  width: Int,
  moves: [u8],
  positions: [List<u8>],
) -> PlainNext {
  for made in start..moves.size {
    if ways.filter_map(way => way.cells.find(Int(moves[made]))).min() is some(at) {
      is_x = (made % 2 == 0) == (ways[0].x_stone == 'B')
      return :reply(if is_x { 'X' } else { 'O' }, at / width, at % width, made + 1)
    }

    if stones.any(cell => positions[made + 1][cell] != positions[made][cell]) {
      return :broken(made + 1)
    }
  }

  :nothing
}

fn allowed(symbol: u8, x: u8) -> (u8, u8) {
  o: u8 = if x == 'B' { 'W' } else { 'B' }
  match symbol {
    'X' => (x, x)
    'O' => (o, o)
    'x' => (x, '.')
    'o' => (o, '.')
    '*' => ('B', 'W')
    else => ('.', '.')
  }
}

fn placements(rows: [List<u8>], edges: Str, may_swap: Bool) -> List<Placement> {
  height = rows.size
  width = rows[0].size
  var all = List<Placement>()
  for top in 1 - height..16 {
    if (edges.has('t') and top != 0) or (edges.has('b') and top + height != 16) { continue }
    for left in 1 - width..16 {
      if (edges.has('l') and left != 0) or (edges.has('r') and left + width != 16) { continue }
      if hangs_off(rows, top, left) { continue }
      for orientation in 0..8 {
        cells = List.filled_by(height * width, at => {
          turned_cell(top + at / width, left + at % width, orientation)
        })

        all.push(Placement { cells, x_stone: 'B', orientation })
        if may_swap { all.push(Placement { cells, x_stone: 'W', orientation }) }
      }
    }
  }

  all
}

// Only wildcards may.
fn hangs_off(rows: [List<u8>], top: Int, left: Int) -> Bool {
  for row, symbols in rows {
    for column, symbol in symbols {
      if symbol != '?' and turned_cell(top + row, left + column, 0) < 0 { return true }
    }
  }

  false
}

const orientation_names: List<Text> = [
  "as drawn",
  "turned right",
  "turned halfway",
  "turned left",
  "mirrored left-right",
  "mirrored on /",
  "mirrored top-bottom",
  "mirrored on \\",
]

// The orientations are zero to three quarter turns, and then the same of a mirror image.
pub fn turned_cell(row: Int, column: Int, orientation: Int) -> Int {
  if not (0 <= row < 16 and 0 <= column < 16) { return -1 }
  var at = (row, if orientation >= 4 { 15 - column } else { column })
  for _ in 0..orientation % 4 { at = (at.1, 15 - at.0) }
  16 * at.0 + at.1
}

// Makes a legal game in any rectangle of the board. `long_percent` of them are tried for hundreds
// of moves.
pub fn any_game(edit rng: random.Rng, long_percent: Int) -> List<u8> {
  is_long = rng.below(100) < long_percent
  height = rng.between(if is_long { 12 } else { 1 }, 16)
  width = rng.between(if is_long { 12 } else { 1 }, if is_long or height < 5 { 16 } else { 6 })
  corner = 16 * rng.below(17 - height) + rng.below(17 - width)
  var position = empty_position(), moves = List<u8>()
  for _ in 0..if is_long { rng.between(200, 700) } else { rng.below(100) } {
    cell = u8(corner + 16 * rng.below(height) + rng.below(width))
    if position[cell] != '.' { continue }
    play(edit position, if moves.size % 2 == 0 { 'B' } else { 'W' }, cell)
    moves.push(cell)
  }

  moves
}

// Makes a game with far too many moves and captures for a lane.
pub fn long_game(edit rng: random.Rng) -> List<u8> {
  loop {
    moves = any_game(edit rng, 100)
    if event_count(moves) > 260 { return moves }
  }
}
