// Checks games by playing them side by side, and writes down all that happened in each.
//
// A game's history is a list of events, which are cells. Each move is an event, and so is each
// stone that it captures, just after it. So a later replay doesn't need to know the rules.
import masks
import ./board { Board, mover }
import ./boards { Boards, Moves }
import ./grid { Cell, cell_at, column_of, row_of }
import ./order
import ./rows { Lane, lanes }
import ./transcripts { Transcripts }

// A history's events have to be counted in a byte. A game that has more is a long one.
pub const most_events = 248
pub const long: u8 = 255

// A bit for each event, which is set if its move goes on to capture another stone.
pub const flag_bytes = 32

// A game's history is at its `start` in `bytes`: first the flags, and then `size` events. A long
// game has none. There's room to read `most_events` from any start.
pub data Histories { starts: List<u32>, sizes: List<u8>, bytes: List<u8> }

// Returns none if a move is at a cell that already has a stone.
pub fn histories_of(games: Transcripts) -> Histories? {
  move_counts = List.filled_by(games.size(), game => size_of(games.moves_of(game).size))
  var found = Histories {
    starts: List.filled(games.size(), 0),
    sizes: List.filled(games.size(), long),
    bytes: [],
  }

  by_size = order.by_size(move_counts)
  short_count = by_size.partition_point(game => move_counts[game] != long)
  if not by_size[short_count..].all(game => is_legal(games.moves_of(game))) { return none }
  found.bytes.reserve(games.moves.size * 5 / 4 + flag_bytes * games.size() + most_events)
  if not play_all(games, by_size[..short_count], edit found) { return none }
  found.bytes.grow_by(most_events, 0)
  found
}

inline fn size_of(events: Size) -> u8 {
  if events <= most_events { u8(events) } else { long }
}

fn is_legal(moves: [Cell]) -> Bool {
  var position = Board.new()
  for made, cell in moves {
    if not position.is_free(cell) { return false }
    _ = position.play(mover(made), cell)
  }

  true
}

// Bytes are copied a whole row at a time, so each game has a row to spare.
const room = most_events + 8 + lanes

// The games that are being played. A draft is a history, with the moves that are still to come.
type Desk {
  sizes: [u8; lanes] = [0; lanes],
  moves: [[Cell; room]; lanes] = [[0; room]; lanes],
  by_move: [Cell; most_events * lanes] = [0; most_events * lanes],
  captured: [u8; lanes] = [0; lanes],
  drafts: [[u8; flag_bytes + room]; lanes] = [[0; flag_bytes + room]; lanes],
}

// The games have to be short ones, in order of size.
simd fn play_all(games: Transcripts, by_size: [u32], edit found: Histories) -> Bool {
  var desk = Desk {}
  for group in by_size.chunks(lanes) {
    desk.lay_out(games, group)
    for first in 0..group.size by boards.lanes {
      if not desk.play(first, desk.sizes[min(group.size, first + boards.lanes) - 1]) {
        return false
      }
    }

    for lane, game in group {
      size = size_of(Int(desk.sizes[lane]) + desk.captured[lane])
      found.sizes[game] = size
      if size == long { continue }
      found.starts[game] = u32(found.bytes.size)
      found.bytes.extend(desk.drafts[lane][..flag_bytes + Int(size)])
    }
  }

  true
}

inline fn Desk.lay_out(edit self, games: Transcripts, group: [u32]) {
  @sizes = rows.zeros
  @captured = rows.zeros
  for lane, game in group {
    moves = games.moves_of(game)
    @sizes[lane] = u8(moves.size)
    @moves[lane][..moves.size].copy_from(moves)
    @drafts[lane][..flag_bytes].fill(0)
    @drafts[lane][flag_bytes..flag_bytes + moves.size].copy_from(moves)
  }

  for made in 0..Int(@sizes[group.size - 1]) by 8 {
    rows.transpose(lane => @moves[lane].load_le64(made), edit @by_move[lanes * made..][..8 * lanes])
  }
}

// Plays the games in the 32 lanes from `first`. Returns false if a move is illegal.
inline fn Desk.play(edit self, first: Lane, longest: u8) -> Bool {
  var positions = Boards.new(), clashes = boards.zeros, sizes = boards.zeros
  for k in 0..boards.lanes { sizes[k] = @sizes[first + k] }
  for made in 0..Int(longest) {
    cells = @by_move[lanes * made + first..][..boards.lanes]
    var moves = Moves { row: boards.zeros, column: boards.zeros, white: boards.zeros }
    var is_played = boards.zeros
    for k in 0..boards.lanes {
      moves.row[k] = u16(cells[k]) >> 4
      moves.column[k] = u16(cells[k]) & 15
      moves.white[k] = 0 -% u16(made % 2)
      is_played[k] = if u16(made) < sizes[k] { 1 } else { 0 }
    }

    effects = positions.make_moves(moves, is_played)
    var taken = [u32(0); boards.lanes]
    for k in 0..boards.lanes {
      clashes[k] |= effects.stone[k] & is_played[k]
      taken[k] = u32(effects.in_row[k]) | (u32(effects.in_column[k]) << 16)
    }

    var capturing = masks.bitmask_x32(k => {
      (effects.in_row[k] | effects.in_column[k]) & (0 -% is_played[k]) != 0
    })

    // This takes one stone in each pass, since a loop for each move would often be mispredicted.
    while capturing != 0 {
      k = capturing.trailing_zeros()
      at = taken[k].trailing_zeros() & 31
      taken[k] &= taken[k] -% 1
      capturing &= capturing - u32(taken[k] == 0)
      move = @by_move[lanes * made + first + k]
      (in_row, in_column) = (cell_at(row_of(move), at & 15), cell_at(at & 15, column_of(move)))
      @add_capture(first + k, made, if at < 16 { in_row } else { in_column })
    }
  }

  masks.bitmask_x32(k => clashes[k] != 0) == 0
}

// Puts a capture into a draft, and moves the later moves along.
inline fn Desk.add_capture(edit self, lane: Lane, made: Size, cell: Cell) {
  last = made + @captured[lane]
  @captured[lane] += 1
  if Int(@sizes[lane]) + @captured[lane] > most_events { return }
  edit draft = @drafts[lane]
  draft[last / 8] |= u8(1) << (last % 8)
  draft[flag_bytes + last + 1] = cell
  for later in 0..Int(@sizes[lane]) - made - 1 by lanes {
    rows.store(edit draft, flag_bytes + last + 2 + later, rows.load(@moves[lane], made + 1 + later))
  }
}
