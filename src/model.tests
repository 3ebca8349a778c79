// A slow and plain version of the rules, written from README.md's words, for tests to compare with.
// It calls none of the program's code.

// A position has a byte for each cell, in reading order: B, W or a period.
pub fn empty_position() -> List<u8> { List.filled(256, '.') }

// Whatever is off the board reads as #.
pub fn stone_at(position: [u8], row: Int, column: Int) -> u8 {
  if 0 <= row < 16 and 0 <= column < 16 { position[16 * row + column] } else { '#' }
}

pub fn play(edit position: [u8], stone: u8, cell: u8) {
  enemy: u8 = if stone == 'B' { 'W' } else { 'B' }
  row = Int(cell) / 16
  column = Int(cell) % 16
  position[cell] = stone
  for (down, right) in [(0, 1), (0, -1), (1, 0), (-1, 0)] {
    var end = 1
    while stone_at(position, row + end * down, column + end * right) == enemy { end += 1 }
    if stone_at(position, row + end * down, column + end * right) != stone { continue }
    for step in 1..end {
      position[16 * (row + step * down) + column + step * right] = '.'
    }
  }
}

// Makes a legal game of any bytes. It stays in one corner's 4 by 4 cells, so that captures are
// common.
pub fn crowded_game(choices: [u8], corner: u8) -> List<u8> {
  var position = empty_position(), moves = List<u8>()
  for choice in choices {
    cell = (choice / 4 % 4 * 16 + choice % 4) ^ (corner % 2 * 0x0f) ^ (corner / 2 % 2 * 0xf0)
    if position[cell] != '.' { continue }
    play(edit position, if moves.size % 2 == 0 { 'B' } else { 'W' }, cell)
    moves.push(cell)
  }

  moves
}
