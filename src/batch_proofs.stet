// Why each game in a batch stays with its own masks, history and result.
part of batch

spec fn count_in(group: Int, short_count: Int) -> Int {
  if group == 0 { (max(short_count, 1) - 1) % lanes + 1 } else { lanes }
}

// How many games are in the groups before this one.
spec fn first_in(group: Int, short_count: Int) -> Int {
  if group <= 0 { 0 } else { count_in(0, short_count) + lanes * (group - 1) }
}

spec fn position_in(bytes: [u8], lane: Lane) -> Int {
  if bytes.size < cells_at { -1 } else { bytes.load_le32(positions_at + 4 * lane) }
}

spec fn padded(steps: Int) -> Int { (steps + 7) / 8 * 8 }

// The bytes begin with a group of `count` games, and this game is in this lane.
spec fn has_game(bytes: [u8], count: Int, lane: Lane, game: Int, played: Transcripts) -> Bool {
  opaque

  if not (lane < count <= lanes and bytes.size >= cells_at) { return false }
  moves = moves_in(played, game)
  events = history.events_of(moves, moves.size)
  steps = bytes[sizes_at + count - 1]
  flags_at = cells_at + lanes * padded(steps)
  bytes.size >= flags_at + 8 * padded(steps)
    and position_in(bytes, lane) == game
    and played.outcomes.get(game) is some(outcome)
    and bytes[outcomes_at + lane] == Int(outcome)
    and screen.has_moves(bytes[..positions_at], lane, moves)
    and bytes[sizes_at + lane] == events.size <= steps <= most_events
    and every at, event in events {
      bytes[cells_at + lanes * at + lane] == event.cell
        and screen.has_lane(bytes.load_le64(flags_at + 8 * at), lane) == history.goes_on(events, at)
    }
}

spec fn is_group(bytes: [u8], played: Transcripts, members: [u32]) -> Bool {
  members.size <= lanes
    and every lane, game in members { has_game(bytes, members.size, lane, game, played) }
}

spec fn has_groups(bytes: [u8], starts: [Size], played: Transcripts, members: [u32]) -> Bool {
  every number, start in starts {
    (first, count) = (first_in(number, members.size), count_in(number, members.size))
    start <= bytes.size
      and first + count <= members.size
      and is_group(bytes[start..], played, members[first..first + count])
  }
}

spec fn has_long_games(long_games: MaskedGames, positions: [u32], played: Transcripts) -> Bool {
  long_games.size() == positions.size and every at, game in positions {
    played.outcomes.get(game) is some(outcome)
      and long_games.has_game(at, outcome, moves_in(played, game))
  }
}

pub spec fn Batch.is_in_lane(self, game: Int, number: Int, lane: Lane) -> Bool {
  opaque

  @group_starts.get(number) is some(start)
    and start <= @bytes.size
    and @short_count > 0
    and lane < count_in(number, @short_count)
    and position_in(@bytes[start..], lane) == game
}

spec fn Batch.has_in_lane(self, number: Int, lane: Lane, played: Transcripts) -> Bool {
  @group_starts.get(number) is some(start)
    and start <= @bytes.size
    and has_game(
      @bytes[start..],
      count_in(number, @short_count),
      lane,
      position_in(@bytes[start..], lane),
      played,
    )
}

spec fn are_short_and_in_order(histories: Histories, members: [u32]) -> Bool {
  (every game in members {
    histories.sizes.get(game) is some(size) and size != history.long
  })
    and every later, game in members {
      every earlier in 0..later { histories.sizes[members[earlier]] <= histories.sizes[game] }
    }
}

spec fn has_lane_of(
  bytes: [u8],
  lane: Lane,
  game: u32,
  played: Transcripts,
  histories: Histories,
) -> Bool {
  bytes.size == 6 * lanes
    and bytes.load_le32(4 * lane) == game
    and histories.sizes.get(game) == bytes[4 * lanes + lane]
    and played.outcomes.get(game) is some(outcome)
    and bytes[5 * lanes + lane] == Int(outcome)
}

spec fn are_turned(turned: [u8], from: [u8], starts: [u32; lanes], count: Int) -> Bool {
  lanes * count <= turned.size and every row in 0..count {
    every lane in 0..lanes { from.get(starts[lane] + row) == turned[lanes * row + lane] }
  }
}

spec fn have_flags(words: [u8], from: [u8], starts: [u32; lanes], count: Int) -> Bool {
  8 * count <= words.size and every event in 0..count {
    every lane in 0..lanes {
      screen.has_lane(words.load_le64(8 * event), lane)
        == history.has_flag(from, starts[lane], event)
    }
  }
}

proof fn game_is_written(
  bytes: [u8],
  count: Size,
  lane: Lane,
  game: u32,
  played: Transcripts,
  histories: Histories,
  starts: [u32; lanes],
) {
  require lane < count <= lanes, bytes.size >= cells_at, histories.bytes.size >= flag_bytes

  spec steps = padded(bytes[sizes_at + count - 1])
  spec flags_at = cells_at + lanes * steps

  require bytes.size >= flags_at + 8 * steps, histories.has_game(game, moves_in(played, game))
  require histories.sizes[game] <= bytes[sizes_at + count - 1] <= most_events,
    histories.starts[game] == starts[lane]
  require screen.has_moves(bytes[..positions_at], lane, moves_in(played, game))
  require has_lane_of(bytes[positions_at..cells_at], lane, game, played, histories)
  require are_turned(bytes[cells_at..flags_at], histories.bytes[flag_bytes..], starts, steps)
  require have_flags(bytes[flags_at..flags_at + 8 * steps], histories.bytes, starts, steps)

  claim has_game(bytes, count, lane, game, played)
}

proof fn game_stays(
  bytes: [u8],
  longer: [u8],
  count: Int,
  lane: Lane,
  game: Int,
  played: Transcripts,
) {
  require bytes.is_prefix_of(longer), has_game(bytes, count, lane, game, played)
  claim has_game(longer, count, lane, game, played)
}

proof fn groups_stay(
  bytes: [u8],
  longer: [u8],
  starts: [Size],
  played: Transcripts,
  members: [u32],
) {
  require bytes.is_prefix_of(longer), has_groups(bytes, starts, played, members)
  claim has_groups(longer, starts, played, members)

  prove every number, start in starts {
    is_group(
      longer[start..],
      played,
      members[
        first_in(number, members.size)
          ..first_in(number, members.size) + count_in(number, members.size)
      ],
    )
  } by {
    first = first_in(number, members.size)
    group = members[first..first + count_in(number, members.size)]
    prove every lane, game in group {
      has_game(longer[start..], group.size, lane, game, played)
    } by {
      game_stays(bytes[start..], longer[start..], group.size, lane, game, played)
    }
  }
}

proof fn batch_holds(batch: Batch, played: Transcripts, by_size: [u32]) {
  require batch.short_count <= by_size.size == played.size(),
    batch.long_positions == by_size[batch.short_count..]
  require every game in 0..played.size() {
    any listed in by_size { listed == game }
  }

  require has_groups(batch.bytes, batch.group_starts, played, by_size[..batch.short_count])
  require first_in(batch.group_starts.size, batch.short_count) == batch.short_count
  require has_long_games(batch.long_games, batch.long_positions, played)
  claim batch.holds(played)

  count = batch.short_count

  prove every at, game in by_size {
    (any position in batch.long_positions { position == game })
      or any number in 0..batch.group_starts.size {
        any lane in 0..lanes { batch.is_in_lane(game, number, lane) }
      }
  } by {
    if at < count {
      number = (at + lanes - count_in(0, count)) / lanes
      lane = at - first_in(number, count)
      prove 0 <= number < batch.group_starts.size and 0 <= lane < count_in(number, count)
    }
  }
}

pub spec fn Batch.has_group(self, number: Int, group: Group) -> Bool {
  @group_starts.get(number) is some(start)
    and start <= @bytes.size
    and group.bytes == @bytes[start..]
    and (@short_count == 0 or group.count == count_in(number, @short_count))
    and group.bytes.get(sizes_at + group.count - 1) is some(steps)
    and steps == group.steps
}

// These are `masks`, `sizes`, `cells` and `goes_on` for claims, since they can't panic.
pub spec fn Group.masks_part(self) -> [u8] { @bytes[..min(positions_at, @bytes.size)] }
pub spec fn Group.size_in(self, lane: Lane) -> u8 { @bytes.get(sizes_at + lane) else 0 }

pub spec fn Group.cell_in(self, event: Int, lane: Lane) -> u8 {
  @bytes.get(cells_at + lanes * event + lane) else 0
}

pub spec fn Group.goes_on_in(self, event: Int, lane: Lane) -> Bool {
  at = cells_at + lanes * padded(@steps) + 8 * event
  0 <= at <= @bytes.size - 8 and screen.has_lane(@bytes.load_le64(at), lane)
}

// The lane has this game's masks and history.
pub spec fn Group.has_moves(self, lane: Lane, moves: [Cell]) -> Bool {
  events = history.events_of(moves, moves.size)
  lane < @count <= lanes
    and screen.has_moves(@masks_part(), lane, moves)
    and @size_in(lane) == events.size <= @steps
    and every at, event in events {
      @cell_in(at, lane) == event.cell and @goes_on_in(at, lane) == history.goes_on(events, at)
    }
}
