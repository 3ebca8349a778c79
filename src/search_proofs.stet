// The first rule, from a drawing and a game's moves to the places that are replayed. Then which
// of their matches a turn keeps, and how they're counted.
part of search

// After `made` moves, the game has the drawing in it, laid in a way that the search permits.
spec fn has_match(wanted: Shape, laid: Placement, moves: [Cell], made: Int) -> Bool {
  made <= moves.size
    and wanted.permits(laid)
    and laid.is_shown(wanted.drawing, rules.position_at(moves, made))
}

// The screening never discards a game that contains the pattern, and nor does the sieve. They keep
// it at the pattern's place, whatever an earlier group left in their working space.
//
// `batch.no_game_is_lost` says that every game is in some lane, or else is one of the long ones
// below.
pub fn game_in_lane_is_kept(
  query: Query,
  played: Transcripts,
  game: Size,
  made: Size,
  laid: ProofOnly<Placement>,
  number: Size,
  lane: Lane,
  edit layers: screen.Layers,
  edit times: Times,
  edit events: replay.Events,
  edit kept: [Kept],
) -> ProofOnly<Bool> {
  claim result

  packed = batch.pack(played) else return proof_only(true)
  group = packed.group(number)
  passed = query.sift(group, edit layers, edit times, edit events, edit kept)
  spec moves = moves_in(played, game)
  spec is_match =
    packed.is_in_lane(game, number, lane) and has_match(query.wanted, laid, moves, made)
  prove if is_match { has_lane(passed, lane) and query.replays(kept, lane, laid) } by {
    batch.lane_has_own_game(packed, played, game, number, lane, group)
    found = shape.located(query.wanted, laid)
    shape.is_located(query.wanted, laid)
    shape.shown_drawing_meets_pattern(
      query.wanted,
      laid,
      found.number,
      found.row,
      found.column,
      rules.position_at(moves, made),
    )
    (quarter, at) = (found.row / 4, 16 * (found.row % 4) + found.column)
    screen.origin_is_in_a_band(query.bands, query.wanted, found.number, quarter, at)
    if query.bands.find_where(
      band => band.variant == found.number
        and band.quarter == quarter
        and has_lane(band.origins, at)
    ) is some(index) {
      band = query.bands[index]
      screen.masks_have_pattern(
        query.wanted.variants[found.number].pattern,
        band,
        at,
        group.masks_part(),
        lane,
        moves,
        made,
      )
      prove has_lane(passed, lane)
      history_has_pattern(query.wanted, band, at, events, group, lane, moves, made)
      prove has_lane(kept[index][at], lane)
    }
  }

  proof_only(if is_match { has_lane(passed, lane) and query.replays(kept, lane, laid) })
}

// The game in this lane is still to be replayed at the placement's place.
spec fn Query.replays(self, kept: [Kept], lane: Lane, laid: Placement) -> Bool {
  any number, band in @bands {
    any at in 0..band_size {
      kept.get(number) is some(games)
        and has_lane(games[at], lane)
        and @wanted.looks_for(laid, band.variant, 4 * band.quarter + at / 16, at % 16)
    }
  }
}

proof fn history_has_pattern(
  wanted: Shape,
  band: Band,
  at: Lane,
  events: replay.Events,
  group: Group,
  lane: Lane,
  moves: [Cell],
  made: Size,
) {
  spec (row, column) = (4 * band.quarter + at / 16, at % 16)

  require events.count == group.steps,
    events.are_unpacked(group, group.steps),
    group.has_moves(lane, moves),
    made <= moves.size
  require band.variant < wanted.variants.size, has_lane(band.origins, at)
  require wanted.variants[band.variant].pattern.is_met(rules.position_at(moves, made), row, column)

  claim sieve.ever_appears(wanted, band, at, events, lane)

  pattern = wanted.variants[band.variant].pattern
  replay.lane_gives_position(events, group, lane, moves, made, 0, 0)
  done = u8(history.events_of(moves, made).size)
  origin = band_size * band.quarter + at
  prove every probe in pattern.required + pattern.forbidden {
    events.is_filled(lane, done, origin + 16 * probe.row + probe.column)
      == (rules.stone_at(rules.position_at(moves, made), row + probe.row, column + probe.column)
        is not none)
  } by {
    replay.lane_gives_position(
      events,
      group,
      lane,
      moves,
      made,
      row + probe.row,
      column + probe.column,
    )
  }
}

// The same holds for a long game, which is screened by itself and isn't sieved.
pub fn long_game_is_kept(
  wanted: Shape,
  played: Transcripts,
  game: Size,
  made: Size,
  laid: ProofOnly<Placement>,
  at: Size,
  edit candidates: List<Candidate>,
) -> ProofOnly<Bool> {
  claim result

  packed = batch.pack(played) else return proof_only(true)
  masks = packed.long_games.masks[at]
  long_game.screen(wanted, masks, edit candidates)
  spec moves = moves_in(played, game)
  spec is_match = packed.long_positions.get(at) is some(position)
    and position == game
    and has_match(wanted, laid, moves, made)
  spec found = shape.located(wanted, laid)
  spec is_kept = wanted.looks_for(laid, found.number, found.row, found.column)
    and long_game.is_listed(candidates, found.number, found.row, found.column)
  prove if is_match { is_kept } by {
    prove masked_games.has_moves(masks, moves)
    shape.is_located(wanted, laid)
    shape.shown_drawing_meets_pattern(
      wanted,
      laid,
      found.number,
      found.row,
      found.column,
      rules.position_at(moves, made),
    )
    prove every probe in wanted.variants[found.number].pattern.required {
      long_game.finds(masks, probe, found.row, found.column)
    } by {
      rules.stone_was_played(moves, made, found.row + probe.row, found.column + probe.column)
    }
  }

  proof_only(if is_match { is_kept })
}

// Any player who was asked for would make the move after the one at which the shape appeared.
spec fn Query.asks_for(self, found: Match) -> Bool {
  if @to_play is some(player) {
    follow.is_player(player, found.sighting.move + 1, found.x_color)
  }
}

// A hit is kept exactly when it's the turn that was asked for, going by the move and the color that
// the list gives it. Nobody is shown an immediate reply by the player who wasn't to move.
pub proof fn hit_is_kept_on_its_turn(query: Query, hit: Hit, outcome: Outcome) {
  require hit.is_read_from(query.places), follow.is_searched(query.wanted, hit.place)

  claim if query.places.match_for(hit.sighting(), hit.sequel(), outcome) returns found {
    found.move == found.sighting.move and query.keeps(hit.to_play()) == query.asks_for(found)
  }

  claim if query.places.match_for(hit.sighting(), hit.sequel(), outcome) returns found {
    if query.to_play is some(player) and query.keeps(hit.to_play()) and found.next is :reply(it) {
      it.move != found.move + 1 or it.player == player
    }
  }

  // So the lemma below also covers a hit that a line is followed from.
  claim query.places.to_play(hit.sighting()) == hit.to_play()

  follow.colors_agree(query.wanted, query.places, hit.place, hit.next_cell)
}

// In a long game, and with a line, a match is also kept by the turn when its shape appeared.
pub proof fn sighting_is_kept_on_its_turn(
  query: Query,
  sighting: Sighting,
  sequel: follow.Sequel,
  game: Played,
) {
  claim if query.places.to_play(sighting) returns player {
    if query.places.match_for(sighting, sequel, game.outcome) returns found {
      query.keeps(player) == query.asks_for(found)
    }
  }

  claim if query.places.to_play(sighting) returns player {
    if query.places.match_after(query.wanted, query.stages, sighting, game) returns some(found) {
      query.keeps(player) == query.asks_for(found)
    }
  }
}

// Whoever is to move, a match is kept without a turn, and by exactly one of the two turns.
pub proof fn one_turn_keeps_it(for_both: Query, for_x: Query, for_o: Query, player: Player) {
  require for_both.to_play is none, for_x.to_play == :x, for_o.to_play == :o
  claim for_both.keeps(player) and for_x.keeps(player) != for_o.keeps(player)
}

// The statistics count a hit under the same reply, player and winner that the list gives it.
pub fn hit_is_counted_as_listed(
  query: Query,
  totals: Totals,
  hit: Hit,
  outcome: u8,
) -> ProofOnly<Bool> {
  proved require hit.is_read_from(query.places) and follow.is_searched(query.wanted, hit.place)
  claim result

  found = hit.as_match(query.places, outcome)
  var counted = copy totals
  counted.count_hit(hit, outcome)
  proof follow.colors_agree(query.wanted, query.places, hit.place, hit.next_cell)
  proof_only(counted.has_counted(totals, found))
}
