// Why a game's history has just the events that the rules give it.
part of history

// The cells that a move may capture are numbered along its row, and then down its column.
spec fn taken_cell(move: Cell, at: Int) -> Int {
  if at < 16 { move / 16 * 16 + at } else { (at - 16) * 16 + move % 16 }
}

spec fn is_taken(moves: [Cell], made: Int, at: Int) -> Bool {
  move = moves.get(made) else return false
  (position, color) = (rules.position_at(moves, made), rules.color_of(made))
  if at < 16 {
    rules.is_trapped(position, color, true, move / 16, move % 16, at)
  } else {
    rules.is_trapped(position, color, false, move % 16, move / 16, at - 16)
  }
}

// The stones that a move captures, among the first `count` of those cells.
spec fn captures_of(moves: [Cell], made: Int, count: Int) -> [Event] {
  decreases max(count, 0)

  if count <= 0 or not (0 <= made < moves.size) { return [] }
  earlier = captures_of(moves, made, count - 1)
  if not is_taken(moves, made, count - 1) { return earlier }
  earlier + [Event { cell: taken_cell(moves[made], count - 1), is_move: false }]
}

pub spec fn has_flag(bytes: [u8], start: Int, event: Int) -> Bool {
  event >= 0 and bytes.get(start + event / 8) is some(byte) and (byte >> (event % 8)) & 1 == 1
}

pub spec fn goes_on(events: [Event], at: Int) -> Bool {
  events.get(at + 1) is some(next) and not next.is_move
}

pub spec fn is_written(bytes: [u8], start: Int, events: [Event]) -> Bool {
  opaque

  0 <= start
    and start + flag_bytes + events.size <= bytes.size
    and events.size <= most_events
    and every at, event in events {
      bytes[start + flag_bytes + at] == event.cell
        and has_flag(bytes, start, at) == goes_on(events, at)
    }
}

// The draft has the events that are `told` of the first `made` moves, and then the other moves.
// Once the game has turned out to be long, only its captures are counted.
spec fn is_draft(draft: Draft, captured: Int, moves: [Cell], made: Int, told: [Event]) -> Bool {
  opaque

  if not (0 <= made <= moves.size and captured >= 0 and told.size == made + captured) {
    return false
  }

  if moves.size == 0 { return captured == 0 }
  moves.size + captured > most_events
    or ((every at, event in told { draft[flag_bytes + at] == event.cell })
      and (every later in made..moves.size { draft[flag_bytes + captured + later] == moves[later] })
      and every at in 0..256 { has_flag(draft, 0, at) == goes_on(told, at) })
}

spec fn are_in_order(games: Transcripts, listed: [u32]) -> Bool {
  every later, game in listed {
    every earlier in 0..later {
      moves_in(games, listed[earlier]).size <= moves_in(games, game).size
    }
  }
}

spec fn Desk.game(self, lane: Lane) -> [Cell] { @moves[lane][..@sizes[lane]] }

spec fn Desk.has_played(self, lane: Lane, made: Int) -> Bool {
  is_draft(@drafts[lane], @captured[lane], @game(lane), made, events_of(@game(lane), made))
}

spec fn Desk.has_finished(self, lane: Lane) -> Bool {
  @has_played(lane, @sizes[lane]) and rules.is_legal(@game(lane), @sizes[lane])
}

spec fn Desk.has_rows(self) -> Bool {
  every lane in 0..lanes {
    @sizes[lane] <= most_events
      and every made in 0..Int(@sizes[lane]) { @by_move[lanes * made + lane] == @moves[lane][made] }
  }
}

// The first `count` lanes have games in order of size, and none has begun.
spec fn Desk.is_laid_out(self, count: Int) -> Bool {
  @has_rows() and every lane in 0..lanes {
    @has_played(lane, 0)
      and if lane < count {
        every earlier in 0..lane { @sizes[earlier] <= @sizes[lane] }
      } else {
        @sizes[lane] == 0
      }
  }
}

// A game has had `made` legal moves, or has ended. Until it ends, its board is in lane `k`.
spec fn Desk.is_at(self, lane: Lane, made: Int, positions: Boards, k: Int) -> Bool {
  @has_played(lane, min(made, @sizes[lane]))
    and rules.is_legal(@game(lane), made)
    and (made >= @sizes[lane] or positions.show(k, rules.position_at(@game(lane), made)))
}

spec fn Desk.has_same_draft(self, before: Desk, lane: Lane) -> Bool {
  @drafts[lane] == before.drafts[lane] and @captured[lane] == before.captured[lane]
}

// Only the drafts in the 32 lanes from `first` have changed.
spec fn Desk.differs_within(self, before: Desk, first: Int) -> Bool {
  @sizes == before.sizes
    and @moves == before.moves
    and @by_move == before.by_move
    and every lane in 0..lanes {
      first <= lane < first + boards.lanes or @has_same_draft(before, lane)
    }
}

// A game's draft is up to date, and the effects are those of its next move.
spec fn Desk.is_ready(self, first: Int, k: boards.Lane, made: Int, effects: Effects) -> Bool {
  0 <= first + k < lanes
    and 0 <= made < @sizes[first + k]
    and @has_played(first + k, made)
    and are_effects(effects, k, @game(first + k), made)
}

spec fn are_effects(effects: Effects, k: boards.Lane, moves: [Cell], made: Int) -> Bool {
  opaque

  0 <= made < moves.size
    and effects.are_right(k, rules.position_at(moves, made), rules.color_of(made), moves[made])
}

spec fn has_bit(word: u32, at: boards.Lane) -> Bool { (word >> at) & 1 == 1 }

spec fn is_lowest(word: u32, at: boards.Lane) -> Bool {
  has_bit(word, at) and every lower in 0..32 { lower >= at or not has_bit(word, lower) }
}

spec fn Desk.is_capturing(self, lane: Lane, made: Int, taken: u32) -> Bool {
  is_capturing(@drafts[lane], @captured[lane], @game(lane), made, taken)
}

// The draft has a move and the first of its captures, and `taken` has the others.
spec fn is_capturing(draft: Draft, captured: Int, moves: [Cell], made: Int, taken: u32) -> Bool {
  opaque

  any next in 0..33 { is_capturing_from(draft, captured, moves, made, taken, next) }
}

spec fn is_capturing_from(
  draft: Draft,
  captured: Int,
  moves: [Cell],
  made: Int,
  taken: u32,
  next: Int,
) -> Bool {
  opaque

  is_draft(draft, captured, moves, made + 1, told_before(moves, made, next))
    and 0 <= made < moves.size
    and every at in 0..32 {
      has_bit(taken, at) == (at >= next and is_taken(moves, made, at))
    }
}

spec fn told_before(moves: [Cell], made: Int, next: Int) -> [Event] {
  events_of(moves, made)
    + [Event { cell: moves.get(made) else 0, is_move: true }]
    + captures_of(moves, made, next)
}

proof fn starts_capturing(
  draft: Draft,
  captured: u8,
  moves: [Cell],
  made: Size,
  effects: Effects,
  k: boards.Lane,
  taken: u32,
) {
  claim if is_draft(draft, captured, moves, made, events_of(moves, made))
      and are_effects(effects, k, moves, made)
      and taken == joined(effects.in_row[k], effects.in_column[k]) {
    is_capturing(draft, captured, moves, made, taken)
  }

  (low, high) = (effects.in_row[k], effects.in_column[k])
  if is_draft(draft, captured, moves, made, events_of(moves, made))
      and are_effects(effects, k, moves, made)
      and taken == joined(low, high) {
    told = events_of(moves, made)
    prove told_before(moves, made, 0) == told + [Event { cell: moves[made], is_move: true }]
  }
}

proof fn none_are_taken(moves: [Cell], made: Size, from: Size, to: Size) {
  require from <= to, every at in from..to { not is_taken(moves, made, at) }
  claim captures_of(moves, made, to) == captures_of(moves, made, from)

  if from < to { none_are_taken(moves, made, from, to - 1) }
}

proof fn has_all_captures(draft: Draft, captured: u8, moves: [Cell], made: Size) {
  claim if is_capturing(draft, captured, moves, made, 0) {
    is_draft(draft, captured, moves, made + 1, events_of(moves, made + 1))
  }

  prove every next in 0..33 {
    if is_capturing_from(draft, captured, moves, made, 0, next) {
      is_draft(draft, captured, moves, made + 1, events_of(moves, made + 1))
    }
  } by {
    if is_capturing_from(draft, captured, moves, made, 0, next) {
      none_are_taken(moves, made, next, 32)
    }
  }
}

// A cell has been put after the move and its captures so far, if the game isn't long.
spec fn is_inserted(
  draft: Draft,
  before: Draft,
  captured: u8,
  moves: [Cell],
  made: Size,
  cell: Int,
) -> Bool {
  last = made + captured
  made >= moves.size
    or moves.size + captured >= most_events
    or (draft[flag_bytes + last + 1] == cell
      and (every at in 0..last + 1 { draft[flag_bytes + at] == before[flag_bytes + at] })
      and (every later in made + 1..moves.size {
        draft[flag_bytes + captured + 1 + later] == moves[later]
      })
      and every at in 0..256 {
        has_flag(draft, 0, at) == (at == last or has_flag(before, 0, at))
      })
}

proof fn goes_on_capturing(
  draft: Draft,
  before: Draft,
  captured: u8,
  moves: [Cell],
  made: Size,
  was_taken: u32,
  taken: u32,
  lowest: boards.Lane,
) {
  require made < moves.size,
    is_capturing(before, captured, moves, made, was_taken),
    is_lowest(was_taken, lowest)
  require every at in 0..32 {
    has_bit(taken, at) == (has_bit(was_taken, at) and at != lowest)
  }

  require is_inserted(draft, before, captured, moves, made, taken_cell(moves[made], lowest))
  claim is_capturing(draft, captured + 1, moves, made, taken)

  prove every next in 0..33 {
    not is_capturing_from(before, captured, moves, made, was_taken, next)
      or is_capturing_from(draft, captured + 1, moves, made, taken, lowest + 1)
  } by {
    if is_capturing_from(before, captured, moves, made, was_taken, next) {
      none_are_taken(moves, made, next, lowest)
      told = told_before(moves, made, next)
      capture = Event { cell: taken_cell(moves[made], lowest), is_move: false }
      draft_grows(draft, before, captured, moves, made, told, capture)
    }
  }
}

proof fn draft_grows(
  draft: Draft,
  before: Draft,
  captured: u8,
  moves: [Cell],
  made: Size,
  told: [Event],
  capture: Event,
) {
  require is_draft(before, captured, moves, made + 1, told), not capture.is_move
  require is_inserted(draft, before, captured, moves, made, capture.cell)
  claim is_draft(draft, captured + 1, moves, made + 1, told + [capture])
}

// A cell has a stone after some events if the last of them there was a move.
pub spec fn is_filled(events: [Event], cell: Int) -> Bool {
  any at, event in events {
    event.cell == cell
      and event.is_move
      and every later in at + 1..events.size { events[later].cell != cell }
  }
}

proof fn captures_empty_cells(
  moves: [Cell],
  made: Size,
  count: Size,
  row: grid.Coordinate,
  column: grid.Coordinate,
) {
  require made < moves.size, count <= 32

  spec (move, cell) = (moves[made], 16 * row + column)
  spec is_in_row = row == move / 16 and column < count and is_taken(moves, made, column)
  spec is_in_column = column == move % 16 and 16 + row < count and is_taken(moves, made, 16 + row)
  claim is_filled(told_before(moves, made, count), cell)
    == (not is_in_row
      and not is_in_column
      and (cell == move or is_filled(events_of(moves, made), cell)))

  if count == 0 {} else { captures_empty_cells(moves, made, count - 1, row, column) }
}

// A game's events leave stones on just the cells that the rules do.
pub proof fn events_give_position(
  moves: [Cell],
  made: Size,
  row: grid.Coordinate,
  column: grid.Coordinate,
) {
  require made <= moves.size
  claim is_filled(events_of(moves, made), 16 * row + column)
    == (rules.stone_at(rules.position_at(moves, made), row, column) is not none)

  if made > 0 {
    events_give_position(moves, made - 1, row, column)
    captures_empty_cells(moves, made - 1, 32, row, column)
  }
}

pub proof fn earlier_events_come_first(moves: [Cell], made: Size, later: Size) {
  require made <= later <= moves.size
  claim events_of(moves, made).is_prefix_of(events_of(moves, later))
  claim later == 0 or (events_of(moves, later).first() is some(first) and first.is_move)

  if later > 0 {
    earlier_events_come_first(moves, min(made, later - 1), later - 1)
  }
}

pub spec fn move_count(events: [Event]) -> Int { events.count(event => event.is_move) }

proof fn captures_are_not_moves(moves: [Cell], made: Int, count: Size) {
  claim every event in captures_of(moves, made, count) { not event.is_move }

  if count > 0 { captures_are_not_moves(moves, made, count - 1) }
}

// The nth of the events that are moves is the game's nth move.
pub proof fn moves_are_in_order(moves: [Cell], made: Size, at: Size) {
  require made <= moves.size

  spec events = events_of(moves, made)
  claim move_count(events) == made
  claim if at < events.size and events[at].is_move {
    number = move_count(events[..at + 1])
    1 <= number <= made and moves[number - 1] == events[at].cell
  }

  if made > 0 {
    moves_are_in_order(moves, made - 1, at)
    captures_are_not_moves(moves, made - 1, 32)
  }
}
