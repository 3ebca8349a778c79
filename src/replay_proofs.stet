// Why a group's unpacked events, and the hits that are read from them, are its games' own.
part of replay

// Counts the moves among a lane's first events.
spec fn moves_before(group: Group, lane: Lane, count: Int) -> Int {
  claim 0 <= result <= max(count, 0)
  decreases max(count, 0)

  if count <= 0 { return 0 }
  moves_before(group, lane, count - 1) + Int(count == 1 or not group.goes_on_in(count - 2, lane))
}

// The first `count` rows have the group's cells, and say which of them are moves.
pub spec fn Events.are_unpacked(self, group: Group, count: Int) -> Bool {
  count <= 255 and every event in 0..count {
    every k in 0..lanes { @is_unpacked(group, event, k) }
  }
}

spec fn Events.is_unpacked(self, group: Group, event: Int, k: Lane) -> Bool {
  if not (0 <= event < 256 and @cells[event][k] == group.cell_in(event, k)) { return false }
  if event >= group.size_in(k) { return @kinds[event][k] == past_the_end }
  kind = if event > 0 and group.goes_on_in(event - 1, k) { a_capture } else { a_move }
  @kinds[event][k] == kind and @moves[event][k] == moves_before(group, k, event + 1)
}

// After the events of a game's first `made` moves, its lane has stones just where the rules do.
pub proof fn lane_gives_position(
  events: Events,
  group: Group,
  lane: Lane,
  moves: [Cell],
  made: Size,
  row: grid.Coordinate,
  column: grid.Coordinate,
) {
  require events.count == group.steps,
    events.are_unpacked(group, group.steps),
    group.has_moves(lane, moves),
    made <= moves.size

  spec told = history.events_of(moves, made)
  claim told.size <= events.count
  claim events.is_filled(lane, told.size, 16 * row + column)
    == (rules.stone_at(rules.position_at(moves, made), row, column) is not none)

  history.earlier_events_come_first(moves, made, moves.size)
  history.events_give_position(moves, made, row, column)
  prove every at, event in told {
    events.cells[at][lane] == event.cell and (events.kinds[at][lane] == a_move) == event.is_move
  }

  prove events.is_filled(lane, told.size, 16 * row + column)
    == history.is_filled(told, 16 * row + column)
}

// A reply is the move that its game has under that number, so the number tells its player.
pub proof fn reply_is_that_move(hit: Hit, events: Events, group: Group, moves: [Cell]) {
  require events.count == group.steps, events.are_unpacked(group, group.steps)
  require group.has_moves(hit.lane, moves), hit.is_among(events), hit.is_answered()
  claim 1 <= hit.next_move <= moves.size and moves[hit.next_move - 1] == hit.next_cell

  prove every event in 0..Int(events.count) {
    number = events.moves[event][hit.lane]
    events.kinds[event][hit.lane] != a_move
      or (1 <= number <= moves.size and moves[number - 1] == events.cells[event][hit.lane])
  } by {
    if events.kinds[event][hit.lane] == a_move {
      moves_are_counted(group, hit.lane, moves, event + 1)
      history.moves_are_in_order(moves, moves.size, event)
    }
  }
}

proof fn moves_are_counted(group: Group, lane: Lane, moves: [Cell], count: Size) {
  spec all = history.events_of(moves, moves.size)

  require group.has_moves(lane, moves), count <= all.size

  claim moves_before(group, lane, count) == history.move_count(all[..count])
  claim count == 0
    or all[count - 1].is_move == (count == 1 or not group.goes_on_in(count - 2, lane))

  history.earlier_events_come_first(moves, 0, moves.size)
  if count > 0 { moves_are_counted(group, lane, moves, count - 1) }
}

spec fn is_candidate(wanted: Shape, candidate: u32) -> Bool {
  candidate >> 8 < most_places and is_searched(wanted, u16(candidate >> 8))
}

proof fn kept_place_is_searched(wanted: Shape, band: Band, games: Kept, at: Lane) {
  require band.is_of(wanted), band.variant < 16, games[at] != 0
  require every lane in 0..lanes {
    if has_lane(games[at], lane) { has_lane(band.origins, at) }
  }

  claim is_searched(wanted, u16(cell_count * band.variant + band_size * band.quarter + at))
}
