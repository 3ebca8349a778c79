// Checks games by playing them side by side, and writes down all that happened in each.
//
// A game's history is a list of events, which are cells. Each move is an event, and so is each
// stone that it captures, just after it. So a later replay doesn't need to know the rules.
part history_proofs

import masks
import ./board { Board, mover }
import ./boards { Boards, Effects, Moves, Words }
import ./grid { Cell, cell_at, column_of, row_of }
import ./order
import ./rules
import ./rows { Lane, lanes }
import ./transcripts { Transcripts, moves_in }

// A history's events have to be counted in a byte. A game that has more is a long one.
pub const most_events = 248
pub const long: u8 = 255

// A bit for each event, which is set if its move goes on to capture another stone.
pub const flag_bytes = 32

// A game's history is at its `start` in `bytes`: first the flags, and then `size` events. A long
// game has none. There's room to read `most_events` from any start.
pub data Histories { starts: List<u32>, sizes: List<u8>, bytes: List<u8> }

pub spec data Event { cell: Int, is_move: Bool }

// What the rules say happens in a game's first `made` moves.
pub spec fn events_of(moves: [Cell], made: Int) -> [Event] {
  decreases max(made, 0)

  if not (0 < made <= moves.size) { return [] }
  events_of(moves, made - 1)
    + [Event { cell: moves[made - 1], is_move: true }]
    + captures_of(moves, made - 1, 32)
}

pub spec fn is_legal_game(games: Transcripts, game: Int) -> Bool {
  opaque

  rules.is_legal(moves_in(games, game), moves_in(games, game).size)
}

// Each game has just the events that the rules give it, unless it's marked as long.
pub spec fn Histories.are_of(self, games: Transcripts) -> Bool {
  @sizes.size == games.size()
    and @starts.size == games.size()
    and every game in 0..@sizes.size { @has_game(game, moves_in(games, game)) }
}

pub spec fn Histories.has_game(self, game: Int, moves: [Cell]) -> Bool {
  0 <= game < min(@sizes.size, @starts.size)
    and (@sizes[game] == long
      or (@sizes[game] == events_of(moves, moves.size).size <= most_events
        and is_written(@bytes, @starts[game], events_of(moves, moves.size))))
}

// Returns none if a move is at a cell that already has a stone.
pub fn histories_of(games: Transcripts) -> Histories? {
  claim if result is some(found) { found.are_of(games) }
  claim if result is not none {
    every game in 0..games.size() { is_legal_game(games, game) }
  }

  move_counts = List.filled_by(games.size(), game => size_of(games.moves_of(game).size))
  var found = Histories {
    starts: List.filled(games.size(), 0),
    sizes: List.filled(games.size(), long),
    bytes: [],
  }

  by_size = order.by_size(move_counts)
  short_count = by_size.partition_point(game => move_counts[game] != long)
  if not by_size[short_count..].all(game => is_legal(games.moves_of(game))) { return none }
  found.bytes.reserve(games.moves.size * 5 / 4 + flag_bytes * games.size() + most_events)
  if not play_all(games, by_size[..short_count], edit found) { return none }
  found.bytes.grow_by(most_events, 0)
  found
}

inline fn size_of(events: Size) -> u8 {
  if events <= most_events { u8(events) } else { long }
}

fn is_legal(moves: [Cell]) -> Bool {
  claim result == rules.is_legal(moves, moves.size)

  var position = Board.new()
  for made, cell in moves {
    invariant position.shows(rules.position_at(moves, made)) and rules.is_legal(moves, made)

    prove position.is_free(cell) == rules.is_free(rules.position_at(moves, made), cell)
    if not position.is_free(cell) { return false }
    _ = position.play(mover(made), cell)
  }

  true
}

// Bytes are copied a whole row at a time, so each game has a row to spare.
const room = most_events + 8 + lanes

// The games that are being played. A draft is a history, with the moves that are still to come.
type Desk {
  sizes: [u8; lanes] = [0; lanes],
  moves: [[Cell; room]; lanes] = [[0; room]; lanes],
  by_move: [Cell; most_events * lanes] = [0; most_events * lanes],
  captured: [u8; lanes] = [0; lanes],
  drafts: [Draft; lanes] = [[0; flag_bytes + room]; lanes],
}

type Draft = [u8; flag_bytes + room]

// The games have to be short ones, in order of size.
simd fn play_all(games: Transcripts, by_size: [u32], edit found: Histories) -> Bool {
  proved require are_in_order(games, by_size) and found.are_of(games)
  claim found.are_of(games)
  claim if result {
    every game in by_size { is_legal_game(games, game) }
  }

  var desk = Desk {}
  for start in 0..by_size.size by lanes {
    group = by_size[start..min(start + lanes, by_size.size)]
    desk.lay_out(games, group)
    if not desk.play_group(group.size) { return false }
    for lane, game in group {
      found.add(proof_only(games), game, desk.drafts[lane], desk.sizes[lane], desk.captured[lane])
    }
  }

  true
}

inline fn Histories.add(
  edit self,
  games: ProofOnly<Transcripts>,
  game: u32,
  draft: Draft,
  moves: u8,
  captured: u8,
) {
  proved require @are_of(games) and moves_in(games, game).size == moves
  proved require is_draft(
    draft,
    captured,
    moves_in(games, game),
    moves,
    events_of(moves_in(games, game), moves),
  )
  claim @are_of(games)

  size = size_of(Int(moves) + captured)
  @sizes[game] = size
  if size == long { return }
  @starts[game] = u32(@bytes.size)
  @bytes.extend(draft[..flag_bytes + Int(size)])
}

inline fn Desk.play_group(edit self, count: Size) -> Bool {
  require count <= lanes
  proved require @is_laid_out(count)
  claim @sizes == old @sizes and @moves == old @moves
  claim if result {
    every lane in 0..count { @has_finished(lane) }
  }

  for first in 0..count by boards.lanes {
    if not @play(first, @sizes[min(count, first + boards.lanes) - 1]) { return false }
  }

  true
}

inline fn Desk.lay_out(edit self, games: Transcripts, group: [u32]) {
  require 1 <= group.size <= lanes
  proved require are_in_order(games, group)
  claim @is_laid_out(group.size)
  claim every lane, game in group { @game(lane) == moves_in(games, game) }

  @sizes = rows.zeros
  @captured = rows.zeros
  for lane, game in group {
    invariant every other in 0..lanes {
      @captured[other] == 0
        and @has_played(other, 0)
        and if other < lane {
          @game(other) == moves_in(games, group[other])
        } else {
          @sizes[other] == 0
        }
    }

    moves = games.moves_of(game)
    @sizes[lane] = u8(moves.size)
    @moves[lane][..moves.size].copy_from(moves)
    start_draft(edit @drafts[lane], moves)
    prove @game(lane) == moves
  }

  turn_moves(@moves, @sizes[group.size - 1], edit @by_move)
}

inline fn start_draft(edit draft: Draft, moves: [Cell]) {
  claim is_draft(draft, 0, moves, 0, [])

  draft[..flag_bytes].fill(0)
  draft[flag_bytes..flag_bytes + moves.size].copy_from(moves)
}

// Makes a row of each of the games' first `count` moves.
inline fn turn_moves(
  moves: [[Cell; room]; lanes],
  count: u8,
  edit by_move: [Cell; most_events * lanes],
) {
  claim count <= most_events and every made in 0..Int(count) {
    every lane in 0..lanes { by_move[lanes * made + lane] == moves[lane][made] }
  }

  for made in 0..Int(count) by 8 {
    rows.transpose(lane => moves[lane].load_le64(made), edit by_move[lanes * made..][..8 * lanes])
    prove every done in made..made + 8 {
      every lane in 0..lanes { by_move[lanes * done + lane] == moves[lane][done] }
    } by {
      loaded_word_has_bytes(moves[lane], made)
    }
  }
}

// Plays the games in the 32 lanes from `first`. Returns false if a move is illegal.
inline fn Desk.play(edit self, first: Lane, longest: u8) -> Bool {
  require first + boards.lanes <= lanes
  proved require @has_rows()
  proved require every lane in first..first + boards.lanes {
    @has_played(lane, 0) and @sizes[lane] <= longest
  }

  claim @differs_within(old self, first)
  claim if result {
    every lane in first..first + boards.lanes { @has_finished(lane) }
  }

  var positions = Boards.new(), clashes = boards.zeros, sizes = boards.zeros
  for k in 0..boards.lanes { sizes[k] = @sizes[first + k] }
  prove every k in 0..boards.lanes { sizes[k] == @sizes[first + k] }
  for made in 0..Int(longest) {
    invariant every k in 0..boards.lanes {
      clashes[k] != 0 or @is_at(first + k, made, positions, k)
    }

    (moves, is_played) = moves_at(@by_move[lanes * made + first..][..boards.lanes], made, sizes)
    effects = positions.make_moves(moves, is_played)
    note_clashes(edit clashes, effects.stone, is_played)
    @add_captures(first, made, effects, is_played)
  }

  masks.bitmask_x32(k => clashes[k] != 0) == 0
}

// Returns each game's move from a row of cells, and a 1 for each game that hasn't ended.
inline fn moves_at(cells: [Cell], made: Size, sizes: Words) -> (Moves, Words) {
  require cells.size == boards.lanes
  claim every k in 0..boards.lanes {
    result.0.is_valid(k)
      and result.0.cell(k) == cells[k]
      and result.0.color(k) == rules.color_of(made)
      and result.1[k] == Int(made < sizes[k])
  }

  var moves = Moves { row: boards.zeros, column: boards.zeros, white: boards.zeros }
  var is_played = boards.zeros
  for k in 0..boards.lanes {
    moves.row[k] = u16(cells[k]) >> 4
    moves.column[k] = u16(cells[k]) & 15
    moves.white[k] = 0 -% u16(made % 2)
    is_played[k] = if u16(made) < sizes[k] { 1 } else { 0 }
  }

  (moves, is_played)
}

inline fn note_clashes(edit clashes: Words, stone: Words, is_played: Words) {
  claim every k in 0..boards.lanes {
    (clashes[k] == 0) == ((old clashes)[k] == 0 and stone[k] & is_played[k] == 0)
  }

  for k in 0..boards.lanes { clashes[k] |= stone[k] & is_played[k] }
}

// Writes down what each game's move has captured.
inline fn Desk.add_captures(
  edit self,
  first: Lane,
  made: Size,
  effects: Effects,
  is_played: Words,
) {
  require first + boards.lanes <= lanes
  proved require @has_rows()
  claim @differs_within(old self, first)
  claim every k in 0..boards.lanes { is_played[k] != 0 or @has_same_draft(old self, first + k) }
  claim every k in 0..boards.lanes {
    if is_played[k] == 1 and (old self).is_ready(first, k, made, effects) {
      @has_played(first + k, made + 1)
    }
  } by {
    has_all_captures(@drafts[first + k], @captured[first + k], @game(first + k), made)
  }

  var (taken, capturing) = captures_in(effects, is_played)
  prove every k in 0..boards.lanes {
    if @is_ready(first, k, made, effects) { @is_capturing(first + k, made, taken[k]) }
  } by {
    starts_capturing(
      @drafts[first + k],
      @captured[first + k],
      @game(first + k),
      made,
      effects,
      k,
      taken[k],
    )
  }

  // This takes one stone in each pass, since a loop for each move would often be mispredicted.
  while capturing != 0 {
    invariant every k in 0..boards.lanes {
      (is_played[k] != 0 or (not has_bit(capturing, k) and @has_same_draft(old self, first + k)))
        and (is_played[k] != 1 or has_bit(capturing, k) == (taken[k] != 0))
    }

    invariant every k in 0..boards.lanes {
      if is_played[k] == 1 and (old self).is_ready(first, k, made, effects) {
        @is_capturing(first + k, made, taken[k])
      }
    }

    spec (before, was_taken) = (self, taken)
    k = lowest_of(capturing)
    at = take_lowest(edit taken[k])
    capturing = without_lowest_if(capturing, taken[k] == 0)
    move = @by_move[lanes * made + first + k]
    (in_row, in_column) = (cell_at(row_of(move), at & 15), cell_at(at & 15, column_of(move)))
    cell = if at < 16 { in_row } else { in_column }
    @add_capture(first + k, made, cell)
    prove every other in 0..boards.lanes {
      if is_played[other] == 1 and (old self).is_ready(first, other, made, effects) {
        @is_capturing(first + other, made, taken[other])
      }
    } by {
      if other == k {
        goes_on_capturing(
          @drafts[first + k],
          before.drafts[first + k],
          before.captured[first + k],
          @game(first + k),
          made,
          was_taken[k],
          taken[k],
          at,
        )
      }
    }
  }
}

// Returns the stones that each move takes, with its column's in the upper half, and a bit for each
// move that takes any.
inline fn captures_in(effects: Effects, is_played: Words) -> ([u32; boards.lanes], u32) {
  claim every k in 0..boards.lanes {
    result.0[k] == joined(effects.in_row[k], effects.in_column[k])
      and (is_played[k] != 0 or not has_bit(result.1, k))
      and (is_played[k] != 1 or has_bit(result.1, k) == (result.0[k] != 0))
  }

  var taken = [u32(0); boards.lanes]
  for k in 0..boards.lanes { taken[k] = joined(effects.in_row[k], effects.in_column[k]) }
  capturing = masks.bitmask_x32(k => {
    (effects.in_row[k] | effects.in_column[k]) & (0 -% is_played[k]) != 0
  })

  (taken, capturing)
}

inline fn joined(low: u16, high: u16) -> u32 { u32(low) | (u32(high) << 16) }

inline fn lowest_of(word: u32) -> boards.Lane {
  require word != 0
  claim is_lowest(word, result) by bits

  word.trailing_zeros()
}

inline fn take_lowest(edit word: u32) -> boards.Lane {
  claim if old word != 0 { is_lowest(old word, result) } by bits
  claim every at in 0..32 {
    has_bit(word, at) == (has_bit(old word, at) and at != result)
  } by bits

  lowest = word.trailing_zeros() & 31
  word &= word -% 1
  lowest
}

inline fn without_lowest_if(word: u32, is_dropped: Bool) -> u32 {
  require word != 0
  claim every at in 0..32 {
    has_bit(result, at) == (has_bit(word, at) and not (is_dropped and is_lowest(word, at)))
  } by bits

  word & (word - u32(is_dropped))
}

// Puts a capture into a draft, and moves the later moves along.
inline fn Desk.add_capture(edit self, lane: Lane, made: Size, cell: Cell) {
  claim @sizes == old @sizes and @moves == old @moves and @by_move == old @by_move
  claim every other in 0..lanes { other == lane or @has_same_draft(old self, other) }
  claim @captured[lane] == (old @captured)[lane] + 1
  claim is_inserted(
    @drafts[lane],
    (old @drafts)[lane],
    (old @captured)[lane],
    @game(lane),
    made,
    cell,
  )

  last = made + @captured[lane]
  @captured[lane] += 1
  if Int(@sizes[lane]) + @captured[lane] > most_events { return }
  edit draft = @drafts[lane]
  set_flag(edit draft, last)
  draft[flag_bytes + last + 1] = cell
  copy_rows(@moves[lane], made + 1, @sizes[lane], edit draft, flag_bytes + last + 2)
}

inline fn set_flag(edit draft: Draft, event: Size) {
  claim every at in flag_bytes..draft.size { event >= 256 or draft[at] == (old draft)[at] }
  claim every other in 0..256 {
    has_flag(draft, 0, other) == (other == event or has_flag(old draft, 0, other))
  }

  draft[event / 8] |= u8(1) << (event % 8)
}

// Copies the moves from `start` to `end` a whole row at a time, and so some bytes after them too.
inline fn copy_rows(moves: [Cell; room], start: Size, end: Size, edit draft: Draft, to: Size) {
  claim every at in 0..min(to, draft.size) { draft[at] == (old draft)[at] }
  claim every at in start..end {
    at < room and to + at - start < draft.size and draft[to + at - start] == moves[at]
  }

  for later in 0..end - start by lanes {
    invariant every at in start..start + later {
      at < room and to + at - start < draft.size and draft[to + at - start] == moves[at]
    }

    rows.store(edit draft, to + later, rows.load(moves, start + later))
  }
}
