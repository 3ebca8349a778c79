// Makes the same games as `plain_generate`, 32 at a time. Games of a similar length are played
// together, so that few lanes are idle.
part of generator

// A game after its first four moves.
type Opening { die: Die, length: u8, moves: [Cell; 4] }

inline fn open_game(seed: Int, number: Size) -> Opening {
  var die = Die(seed, number), moves = corner_cells
  for last in reverse 1..4 { moves.swap(last, die.below(u8(last + 1))) }
  length = shortest_game + die.below(longest_game - shortest_game + 1)
  for edit cell in moves {
    row = 2 + die.below(2)
    cell ^= cell_at(row, 2 + die.below(2))
  }

  Opening { die, length, moves }
}

// A game depends only on the seed and its number, so batches can be made in any order.
pub fn generate(seed: Int, first: Size, count: Size) -> Transcripts {
  openings = List.filled_by(count, game => open_game(seed, first + game))
  var made = Transcripts { outcomes: List.filled(count, Outcome.drawn) }, end: Size = 0
  for opening in openings {
    end += opening.length
    made.ends.push(end)
  }

  made.moves = List.filled(end, 0)
  for group in order.by_size(openings.map(opening => opening.length)).chunks(lanes) {
    if not play_group(openings, group, edit made) { return plain_generate(seed, first, count) }
  }

  made
}

// The games that are being played. `latest` is each one's last move.
type Table {
  boards: Boards = Boards.new(),
  dice: Dice = Dice.new(),
  moves: [[Cell; 128]; lanes] = [[0; 128]; lanes],
  length: Words = zeros,
  made: Words = zeros,
  latest: Words = zeros,
  black_lead: Words = zeros,  // It wraps below zero.
}

// Returns false if a game is doubtful, as dice.stet explains.
simd fn play_group(openings: [Opening], group: [u32], edit made: Transcripts) -> Bool {
  var games = Table {}, throw = Throw {}, stuck: u32 = 0, is_doubtful = false
  for lane, game in group {
    opening = openings[game]
    games.dice.set(lane, opening.die)
    games.length[lane] = opening.length
    games.moves[lane][..4].copy_from(opening.moves)
    is_doubtful = is_doubtful or opening.die.is_doubtful
  }

  // A lane with no game still has to draw numbers that aren't doubtful.
  for lane in group.size..lanes { games.dice.set(lane, openings[group[0]].die) }
  for move in 0..4 {
    var moves = Moves { row: zeros, column: zeros, white: games.movers() }
    for lane in 0..lanes { games.latest[lane] = games.moves[lane][move] }
    for k in 0..lanes {
      (moves.row[k], moves.column[k]) = (games.latest[k] >> 4, games.latest[k] & 15)
    }

    games.boards.play(moves, Effects { stone: zeros, in_row: zeros, in_column: zeros }, [1; lanes])
    for k in 0..lanes { games.made[k] += 1 }
  }

  loop {
    playing = masks.bitmask_x32(k => games.made[k] < games.length[k])
    if playing == 0 { break }
    games.dice.throw(stuck, moves_per_switch, edit throw)
    is_doubtful = is_doubtful or throw.is_doubtful
    var wandering = throw.wander & playing
    while wandering != 0 {
      lane = wandering.trailing_zeros()
      wandering &= wandering - 1
      drawn = dice.drawn_from(throw.choice[lane])
      count = u8(games.made[lane])
      if dice.may_be_thrown_away(drawn, count) { is_doubtful = true }
      games.latest[lane] = games.moves[lane][dice.scale(drawn, count)]
    }

    stuck = games.reply(throw.steps)
  }

  for lane, game in group {
    made.moves[made.start_of(game)..made.ends[game]].copy_from(
      games.moves[lane][..games.length[lane]]
    )
    made.outcomes[game] = outcome_of(i16.wrap(games.black_lead[lane]))
  }

  not is_doubtful
}

inline fn Table.movers(self) -> Words {
  var white = zeros
  for k in 0..lanes { white[k] = 0 -% (@made[k] & 1) }
  white
}

const steps_down: Words = step_table(true)
const steps_right: Words = step_table(false)

fn step_table(is_down: Bool) -> Words {
  var steps = zeros
  for at, (down, right) in reply_steps {
    steps[at] = u16.wrap(if is_down { down } else { right })
  }

  steps
}

// Plays each game's best reply near `latest`, and returns the lanes that found no free cell.
inline fn Table.reply(edit self, steps: [u32; lanes]) -> u32 {
  var row = zeros, column = zeros
  for k in 0..lanes { (row[k], column[k]) = (@latest[k] >> 4, @latest[k] & 15) }
  near = @boards.around(row, column)
  var best = Moves { row: zeros, column: zeros, white: @movers() }
  var taken = Effects { stone: zeros, in_row: zeros, in_column: zeros }

  // A score is one more than the stones captured, or 0 if the move can't be made.
  var best_score = zeros
  for attempt in 0..cells_considered {
    var tried = copy best, step = zeros
    for k in 0..lanes { step[k] = u16.wrap(steps[k] >> (5 * attempt)) }
    for k in 0..lanes {
      tried.row[k] = row[k] +% steps_down[Int(step[k] & 31)]
      tried.column[k] = column[k] +% steps_right[Int(step[k] & 31)]
    }

    effects = near.effects_of(tried)
    for k in 0..lanes {
      captured =
        u16.wrap(effects.in_row[k].count_ones()) +% u16.wrap(effects.in_column[k].count_ones())
      obstacles = ((tried.row[k] | tried.column[k]) >> 4) | effects.stone[k]
      score = if obstacles == 0 { captured +% 1 } else { 0 }
      is_better = score > best_score[k]
      best.row[k] = if is_better { tried.row[k] } else { best.row[k] }
      best.column[k] = if is_better { tried.column[k] } else { best.column[k] }
      taken.in_row[k] = if is_better { effects.in_row[k] } else { taken.in_row[k] }
      taken.in_column[k] = if is_better { effects.in_column[k] } else { taken.in_column[k] }
      best_score[k] = max(score, best_score[k])
    }
  }

  var is_played = zeros
  for k in 0..lanes {
    score = if @made[k] < @length[k] { best_score[k] } else { 0 }
    is_played[k] = min(score, 1)
    @latest[k] = (best.row[k] <<% 4) | best.column[k]
    @black_lead[k] +%= ((score -% is_played[k]) ^ best.white[k]) -% best.white[k]
  }

  // A lane that didn't play writes past its last move, where it does no harm.
  for lane in 0..lanes {
    @moves[lane][Int(@made[lane] & 127)] = u8.wrap(@latest[lane])
  }

  for k in 0..lanes { @made[k] +%= is_played[k] }
  @boards.play(best, taken, is_played)
  masks.bitmask_x32(k => best_score[k] == 0)
}
