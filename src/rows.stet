// Vectors of bytes, with a lane for each of 64 games.

pub const lanes = 64

pub type Lane = Int where 0 <= it < lanes
pub type Row = [u8; lanes]

pub const zeros: Row = [0; lanes]

pub inline fn load(bytes: [u8], at: Size) -> Row {
  claim at + lanes <= bytes.size and every k in 0..lanes { result[k] == bytes[at + k] }

  part = bytes[at..at + lanes]
  var row = zeros
  for k in 0..lanes { row[k] = part[k] }
  row
}

pub inline fn store(edit bytes: [u8], at: Size, row: Row) {
  claim every k in 0..bytes.size {
    bytes[k] == if at <= k < at + lanes { row[k - at] } else { (old bytes)[k] }
  }

  edit part = bytes[at..at + lanes]
  for k in 0..lanes { part[k] = row[k] }
}

// Each lane takes the byte that its index names. That's one instruction with AVX-512.
pub inline fn look_up(table: Row, indexes: Row) -> Row {
  var found = zeros
  for k in 0..lanes { found[k] = table[Int(indexes[k] & 63)] }
  found
}

// Takes eight bytes from each lane's game, and writes eight rows: the first bytes, the second bytes
// and so on.
pub inline fn transpose(bytes_of: fn(Lane) -> u64, edit out: [u8]) {
  require out.size == 8 * lanes
  claim every row in 0..8 {
    every lane in 0..lanes { out[lanes * row + lane] == byte_of(bytes_of(lane), row) }
  }

  // Each column of `words` is a square of eight games' eight bytes.
  var words = [[u64(0); 8]; 8]
  for game in 0..8 {
    for square in 0..8 { words[game][square] = bytes_of(8 * square + game) }
  }

  transpose_squares(edit words)
  store_squares(words, edit out)
}

type Squares = [[u64; 8]; 8]

inline fn transpose_squares(edit words: Squares) {
  claim every row in 0..8 {
    every square in 0..8 {
      every at in 0..8 {
        byte_of(words[row][square], at) == byte_of((old words)[at][square], row)
      }
    }
  }

  exchange(edit words, 4, 0x0000_0000_ffff_ffff)
  exchange(edit words, 2, 0x0000_ffff_0000_ffff)
  exchange(edit words, 1, 0x00ff_00ff_00ff_00ff)
}

inline fn store_squares(words: Squares, edit out: [u8]) {
  require out.size == 8 * lanes
  claim every row in 0..8 {
    every lane in 0..lanes {
      out[lanes * row + lane] == byte_of(words[row][lane / 8], lane % 8)
    }
  }

  for row in 0..8 {
    for square in 0..8 { out.store_le64(lanes * row + 8 * square, words[row][square]) }
  }
}

// Swaps the corners of each block of `2 * size` by `2 * size` bytes across its diagonal.
inline fn exchange(edit words: Squares, size: Int, low_bytes: u64) {
  for row in 0..8 {
    if row & size != 0 { continue }
    for square in 0..8 {
      (upper, lower) = (words[row][square], words[row | size][square])
      words[row][square] = (upper & low_bytes) | ((lower <<% (8 * size)) & ~low_bytes)
      words[row | size][square] = ((upper >> (8 * size)) & low_bytes) | (lower & ~low_bytes)
    }
  }
}

test "transposing turns each game's bytes into a lane" (games: [u64; lanes]) {
  var out = [u8(0); 8 * lanes]
  transpose(lane => games[lane], edit out)
  for lane in 0..lanes {
    for row in 0..8 {
      expect out[lanes * row + lane] == games[lane].le_bytes()[row]
    }
  }
}
