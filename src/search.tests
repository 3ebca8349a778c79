import random
import ./drawing
import ./findings { GameMatch }
import ./generator
import ./model { PlainMatch, PlainSearch }
import ./records
import ./samples { any_drawing, batch_of, cut_drawing, drawing_text, generated_game, with_echoes }
import ./statistics { Tally }
import ./transcripts { Transcripts }

// Every search here is also made with the sieve on for all groups, and with it off.
pub fn search_for(
  drawn: Str,
  played: Transcripts,
  may_swap: Bool = true,
  line: [Move] = [],
  to_play: Player? = none,
) -> Findings {
  packed = batch_of(played)
  wanted = Shape(drawing.parse(drawn), may_swap)
  findings = Query(wanted, line: line, to_play: to_play).search(packed, Int.max_value())
  for sieving in [sieve.Policy.always, :off] {
    expect Query(wanted, sieving, line, to_play).search(packed, Int.max_value()) == findings
  }

  findings
}

fn plain_order(listed: GameMatch) -> (Int, Int, Int, Int, Int) {
  Match { move, sighting, .. } = listed.found
  (listed.game, move, sighting.move, sighting.variant, sighting.origin)
}

// Searches each game by itself, as a long one is.
pub fn search_singly(query: Query, played: Transcripts) -> Findings {
  var collector = Collector(played.size(), Int.max_value()), masked = MaskedGames.new()
  for game, outcome in played.outcomes {
    masked.add(outcome, played.moves_of(game))
    query.search_long_game(masked, game, u32(game), edit collector)
  }

  // Both searches order their lists with the same code, so this checks it by the plain rule.
  findings = collector.finish(query.places)
  expect findings.listed.map(plain_order).is_sorted()
  findings
}

pub fn reply_in(found: Match) -> Move? {
  :reply(it) = found.next else return none
  Move { player: it.player, cell: grid.cell_at(it.row, it.column) }
}

fn as_plain(found: Match) -> PlainMatch {
  PlainMatch {
    move: found.move,
    origin: found.sighting.origin,
    x_stone: if found.x_color is :black { 'B' } else { 'W' },
    next: match found.next {
      :reply(it) => :reply(it.player.symbol[0], it.row, it.column, it.move)
      :broken(move) => :broken(move)
      :nothing => :nothing
    },
    winner: (found.winner?.symbol else "D")[0],
  }
}

fn plain_tally(matches: [PlainMatch]) -> Tally {
  Tally {
    x_wins: matches.count(it => it.winner == 'X'),
    o_wins: matches.count(it => it.winner == 'O'),
    draws: matches.count(it => it.winner == 'D'),
    at_once: matches.count(
      it => it.next is :reply(_, _, _, move) | :broken(move) and move == it.move + 1
    ),
  }
}

fn counts_of(matches: [PlainMatch]) -> Map<PlainMatch, Int> {
  var counts = Map<PlainMatch, Int>()
  for it in matches { counts.increment(it) }
  counts
}

pub fn expect_agreement(plain: PlainSearch, findings: Findings, played: Transcripts) {
  Findings { totals, listed } = findings
  var all = List<PlainMatch>(), games_matched = 0
  for game, outcome in played.outcomes {
    expected = plain.matches(outcome.letter[0], played.moves_of(game))
    found =
      listed.filter(it => it.game == game).map(it => (as_plain(it.found), it.found.turn.label))
    expect counts_of(found.map(it => it.0)) == counts_of(expected.map(it => it.0))
    ways = Set.of(expected.flat_map(((it, names)) => names.map(name => (it, name))))
    for (it, name) in found { expect ways.has((it, copy name)) }
    all.extend(expected.map(it => it.0))
    games_matched += Int(not expected.is_empty())
  }

  expect listed.size == all.size
  expect listed.map(it => (it.game, it.found.move)).is_sorted()
  expect totals.games == played.size()
  expect totals.games_matched - totals.games_dropped == games_matched
  expect totals.overall() == plain_tally(all)
  expect totals.broken() == plain_tally(all.filter(it => it.next is :broken(_)))
  expect totals.unanswered() == plain_tally(all.filter(it => it.next is :nothing))
  by_reply = all.group_by(it => if it.next is :reply(who, row, column, _) {
    (who, row, column)
  } else {
    none
  })

  for reply, matches in by_reply {
    (who, row, column) = reply else continue
    expect totals.after(if who == 'X' { :x } else { :o }, row, column) == plain_tally(matches)
  }
}

// Compares each game's matches, and every row of the statistics, with the plain search's.
fn expect_plain_findings(rows: [List<u8>], edges: Str, may_swap: Bool, played: Transcripts) {
  findings = search_for(drawing_text(rows, edges), played, may_swap)
  expect findings.listed.size > 0
  expect findings.totals.matches_dropped == 0 and findings.totals.games_dropped == 0
  expect_agreement(PlainSearch(rows, edges, may_swap), findings, played)
}

fn compare_with_plain(edit rng: random.Rng, played: Transcripts, most: (Int, Int), may_swap: Bool) {
  (rows, edges) = any_drawing(edit rng, played, most, symmetry_chance: 0.3)
  expect_plain_findings(rows, edges, may_swap, played)
}

// Lists each match's reply, at the drawing's cell, and its winner.
fn replies(drawn: Str, record: Str) -> Text {
  search_for(drawn, records.parse(record)).listed
    .map((GameMatch { found, .. }) => {
      next = match found.next {
        :reply(it) => "{it.player.symbol} {grid.name(grid.cell_at(it.row, it.column))}"
        :broken(move) => "broken by {move}"
        :nothing => "nothing"
      }

      "{next}, {found.winner?.symbol else "nobody"} won"
    })
    .join("; ")
}

test replies {
  "####/#.../#.XO", "B b2 c2 c1"       => "X c1, X won"
  "####/#.../#.XO", "B o2 o3 p3"       => "X c1, X won"  // It's turned right.
  "####/#.../#.XO", "B c15 b15 h8 c16" => "X c1, O won"  // It's flipped, and X is White.
  "####/#.../#.XO", "D b2 c2 h8 h9"    => "nothing, nobody won"
  "?XX?", "W h8 a1 i8 j8"              => "O a1, O won"
  "?XX?", "W h8 a1 i8 g8"              => "O a1, O won"  // This mirrors the last one.
  "XX?", "W h8 a1 i8 g8"               => "O c1, O won"
  "?XO?", "W h8 i8 a1 g8"              => "O a1, O won"  // X is Black, since it can be.
  "###/#XO", "B a1 b1 c1 b1"           => "broken by 3, X won"
  "####/#XO.", "B a1 b1 c1 b1"         => "X c1, X won"  // A capture from inside is a reply.
  "####/#X.X", "B a1 b1 c1 b1"         => "O b1, X won"  // The gap was full, and will be again.
  "###/#X?/#??", "B h8 b1 a1 h9 c1 a2" => "O b1, X won"  // Losing a wildcard's stone doesn't break it.
}

test "it finds just what the plain search does" (seed: u64, is_crowded: Bool, may_swap: Bool) {
  set_time_limit(120s)
  var rng = random.new(seed)
  moves = if is_crowded {
    model.crowded_game(rng.bytes(rng.below(50)), u8(rng.below(4)))
  } else {
    generated_game(edit rng)
  }

  compare_with_plain(edit rng, with_echoes(edit rng, [moves], 1), (3, 4), may_swap)
}

test "it agrees with the plain search on drawings of any size" (seed: u64, may_swap: Bool) {
  set_time_limit(120s)
  var rng = random.new(seed)
  moves = if rng.chance(0.5) { generated_game(edit rng) } else { model.any_game(edit rng, 0) }
  compare_with_plain(edit rng, with_echoes(edit rng, [moves], 4), (16, 16), may_swap)
}

test "it agrees with the plain search on full groups of games" (seed: u64, may_swap: Bool) {
  set_time_limit(120s)
  var rng = random.new(seed)
  originals = List.filled_by(8, _ => copy model.any_game(edit rng, 0).first_items(24))
  played = with_echoes(edit rng, originals, [64, 65, 128, 140][rng.below(4)])
  compare_with_plain(edit rng, played, (4, 4), may_swap)
}

test "it agrees with the plain search on long games" (seed: u64, may_swap: Bool) {
  set_time_limit(120s)
  var rng = random.new(seed)
  played = with_echoes(edit rng, [model.long_game(edit rng), generated_game(edit rng)], 4)
  most = if rng.chance(0.3) { 16 } else { 4 }
  compare_with_plain(edit rng, played, (most, most), may_swap)
}

test "it agrees with the plain search on games that only just fit in a lane, or don't" {
  var rng = random.new(1), played = Transcripts {}
  moves = model.long_game(edit rng)
  for made in 0..=moves.size {
    if 244 <= model.event_count(moves[..made]) <= 257 { played.add(:white_won, moves[..made]) }
  }

  counts = List.filled_by(played.size(), game => model.event_count(played.moves_of(game)))
  expect counts.has(248) and counts.has(249)
  rows = each("*.", "?XO?", "x.o", "*??????????*").split('/').map(row => copy row.bytes)
  expect_plain_findings(rows, "", true, played)
}

test "it agrees with the plain search on a drawing of the whole board" {
  var rng = random.new(2)
  moves = generated_game(edit rng)
  position = model.position_after(moves[..25]).map(stone => "XO."["BW.".find(stone) else 2])
  rows = position.chunks(16).map(row => copy row)
  expect_plain_findings(rows, each("", "tlbr"), true, with_echoes(edit rng, [moves], 20))
}

test "turning the games doesn't change the statistics" (seed: u64) {
  var rng = random.new(seed), turned = Transcripts {}
  played = generator.generate(rng.below(1000), 0, 4)
  for game, outcome in played.outcomes {
    orientation = rng.below(8)
    turned.add(outcome, played.moves_of(game)
      .map(cell => { u8(model.turned_cell(cell / 16, cell % 16, orientation)) }))
  }

  (rows, edges) = cut_drawing(edit rng, played.moves_of(0))
  drawn = drawing_text(rows, edges)
  expect search_for(drawn, turned).totals == search_for(drawn, played).totals
}

test "no move is reported on top of one of the drawing's stones" (seed: u64) {
  var rng = random.new(seed)
  played = generator.generate(rng.below(1000), 0, 4)
  (rows, edges) = cut_drawing(edit rng, played.moves_of(0))
  for GameMatch { found, .. } in search_for(drawing_text(rows, edges), played).listed {
    expect not (found.next is :reply(it) and "XO*".bytes.has(rows[it.row][it.column]))
  }
}

test "searching in lanes finds the same as searching each game" (seed: u64, may_swap: Bool) {
  set_time_limit(120s)
  var rng = random.new(seed)
  var played = generator.generate(rng.below(1000), 0, rng.between(1, 8))
  for _ in 0..rng.below(if rng.chance(0.2) { 100 } else { 8 }) {
    played.add(Outcome.all[rng.below(3)], model.any_game(edit rng, 5))
  }

  most = if rng.chance(0.3) { 16 } else { 5 }
  (rows, edges) = cut_drawing(edit rng, played.moves_of(rng.below(played.size())), (most, most))
  wanted = Shape(drawing.parse(drawing_text(rows, edges)), may_swap)
  query = Query(wanted)
  packed = batch_of(played)
  expected = search_singly(query, played)
  expect query.search(packed, Int.max_value()) == expected
  expect Query(wanted, :always).search(packed, Int.max_value()) == expected
  expect query.search(packed, 3)
    == Findings { ..expected, listed: copy expected.listed.first_items(3) }
}

test "a short list of a very common shape has the first matches" {
  played = generator.generate(1, 0, 70)
  query = Query(Shape(drawing.parse("*"), true))
  packed = batch_of(played)
  most = each(1, 100, 1500)
  expect query.search(packed, most).listed == search_singly(query, played).listed[..most]
}

test "a short list has the first matches, wherever the long games are" {
  var rng = random.new(3), played = Transcripts {}
  for is_long in [each(false, true), each(false, true), true, false] {
    played.add(:drawn, if is_long { model.long_game(edit rng) } else { generated_game(edit rng) })
  }

  query = Query(Shape(drawing.parse("XO/X."), true))
  packed = batch_of(played)
  all = search_singly(query, played).listed
  for most in [0, 1, 2, all.size / 2, all.size - 1, all.size + 1] {
    expect query.search(packed, most).listed == all.first_items(most)
  }
}
