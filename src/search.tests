import random
import ./drawing
import ./generator
import ./model { PlainMatch }
import ./records
import ./transcripts { Transcripts }

fn search_for(drawn: Str, played: Transcripts, may_swap: Bool = true) -> Findings {
  packed = batch.pack(played) else panic("the games are legal")
  Query(Shape(drawing.parse(drawn), may_swap)).search(packed, Int.max_value())
}

// Lists each match's reply, at the drawing's cell, and its winner.
fn replies(drawn: Str, record: Str) -> Text {
  search_for(drawn, records.parse(record)).listed
    .map(((_, found)) => {
      next = match found.next {
        :reply(it) => "{it.player.symbol} {grid.name(grid.cell_at(it.row, it.column))}"
        :broken(move) => "broken by {move}"
        :nothing => "nothing"
      }

      "{next}, {found.winner?.symbol else "nobody"} won"
    })
    .join("; ")
}

test replies {
  "####/#.../#.XO", "B b2 c2 c1"       => "X c1, X won"
  "####/#.../#.XO", "B o2 o3 p3"       => "X c1, X won"  // It's turned right.
  "####/#.../#.XO", "B c15 b15 h8 c16" => "X c1, O won"  // It's flipped, and X is White.
  "####/#.../#.XO", "D b2 c2 h8 h9"    => "nothing, nobody won"
  "?XX?", "W h8 a1 i8 j8"              => "O a1, O won"
  "?XX?", "W h8 a1 i8 g8"              => "O a1, O won"  // This mirrors the last one.
  "XX?", "W h8 a1 i8 g8"               => "O c1, O won"
  "?XO?", "W h8 i8 a1 g8"              => "O a1, O won"  // X is Black, since it can be.
  "###/#XO", "B a1 b1 c1 b1"           => "broken by 3, X won"
  "####/#XO.", "B a1 b1 c1 b1"         => "X c1, X won"  // A capture from inside is a reply.
  "###/#X?/#??", "B h8 b1 a1 h9 c1 a2" => "O b1, X won"  // Losing a wildcard's stone doesn't break it.
}

// Cuts a drawing out of a position in the game, so that it has a match, and then blurs it.
fn cut_drawing(
  edit rng: random.Rng,
  moves: [u8],
  most: (Int, Int) = (3, 4),
) -> (List<List<u8>>, Text) {
  var position = model.empty_position()
  for made, cell in moves[..rng.below(moves.size + 1)] {
    model.play(edit position, if made % 2 == 0 { 'B' } else { 'W' }, cell)
  }

  height = rng.between(1, most.0)
  width = rng.between(1, most.1)
  near = Int(rng.choice(moves) else 0)
  top = (near / 16 - rng.below(height)).clamp(0, 16 - height)
  left = (near % 16 - rng.below(width)).clamp(0, 16 - width)
  kept = rng.below(height * width)
  rows = List.filled_by(height, row => List.filled_by(width, column => {
    symbols = match model.stone_at(position, top + row, left + column) {
      'B' => "XXXXx*??"
      'W' => "OOOOo*??"
      else => "....xo??"
    }

    symbols[rng.below(if row * width + column == kept { 6 } else { 8 })]
  }))

  sides = [("t", top == 0), ("l", left == 0), ("b", top + height == 16), ("r", left + width == 16)]
  (rows, sides.filter(((_, touches)) => touches and rng.chance(0.6)).map(it => it.0).join(""))
}

fn drawing_text(rows: [List<u8>], edges: Str) -> Text {
  left = if edges.has('l') { "#" } else { "" }
  right = if edges.has('r') { "#" } else { "" }
  var lines = rows.map(row => "{left}{row.utf8_lossy()}{right}")
  if edges.has('t') { lines.insert(0, "#".repeat(lines[0].size)) }
  if edges.has('b') { lines.push("#".repeat(lines[0].size)) }
  lines.join("/")
}

fn as_plain(found: Match) -> PlainMatch {
  PlainMatch {
    move: found.sighting.move,
    origin: found.sighting.origin,
    x_stone: if found.x_color is :black { 'B' } else { 'W' },
    next: match found.next {
      :reply(it) => :reply(it.player.symbol[0], it.row, it.column, it.move)
      :broken(move) => :broken(move)
      :nothing => :nothing
    },
  }
}

test "it finds just what the plain search does" (seed: u64, is_crowded: Bool, may_swap: Bool) {
  set_time_limit(120s)
  var rng = random.new(seed), played = Transcripts {}
  moves = if is_crowded {
    model.crowded_game(rng.bytes(rng.below(50)), u8(rng.below(4)))
  } else {
    copy generator.generate(rng.below(1000), 0, 1).moves_of(0)
  }

  played.add(:black_won, moves)
  (rows, edges) = cut_drawing(edit rng, moves)
  findings = search_for(drawing_text(rows, edges), played, may_swap)
  found = findings.listed.map(((_, each_one)) => as_plain(each_one))
  expected = model.plain_search(rows, edges, may_swap, moves)
  expect expected.size > 0
  expect found.size == expected.size
  for each_one in expected {
    expect found.count(it => it == each_one) == expected.count(it => it == each_one)
  }

  expect findings.totals.overall() == Tally {
    x_wins: expected.count(it => it.x_stone == 'B'),
    o_wins: expected.count(it => it.x_stone == 'W'),
    at_once: expected.count(
      it => it.next is :reply(_, _, _, move) | :broken(move) and move == it.move + 1
    ),
  }
}

test "turning the games doesn't change the statistics" (seed: u64) {
  var rng = random.new(seed), turned = Transcripts {}
  played = generator.generate(rng.below(1000), 0, 4)
  for game, outcome in played.outcomes {
    orientation = rng.below(8)
    turned.add(outcome, played.moves_of(game)
      .map(cell => { u8(model.turned_cell(cell / 16, cell % 16, orientation)) }))
  }

  (rows, edges) = cut_drawing(edit rng, played.moves_of(0))
  drawn = drawing_text(rows, edges)
  expect search_for(drawn, turned).totals == search_for(drawn, played).totals
}

test "no move is reported on top of one of the drawing's stones" (seed: u64) {
  var rng = random.new(seed)
  played = generator.generate(rng.below(1000), 0, 4)
  (rows, edges) = cut_drawing(edit rng, played.moves_of(0))
  for (_, found) in search_for(drawing_text(rows, edges), played).listed {
    expect not (found.next is :reply(it) and "XO*".bytes.has(rows[it.row][it.column]))
  }
}

// Searches each game by itself, as a long one is.
fn Query.search_singly(self, played: Transcripts) -> Findings {
  var findings = Findings { totals: Totals { games: played.size() }, listed: [] }
  masked = played.with_masks()
  for game in 0..played.size() { @search_game(masked, game, game, true, edit findings) }
  findings
}

test "searching in lanes finds the same as searching each game" (seed: u64, may_swap: Bool) {
  set_time_limit(120s)
  var rng = random.new(seed)
  var played = generator.generate(rng.below(1000), 0, rng.between(1, 8))
  for _ in 0..rng.below(if rng.chance(0.2) { 100 } else { 8 }) {
    played.add(Outcome.all[rng.below(3)], model.any_game(edit rng, 5))
  }

  most = if rng.chance(0.3) { 16 } else { 5 }
  (rows, edges) = cut_drawing(edit rng, played.moves_of(rng.below(played.size())), (most, most))
  query = Query(Shape(drawing.parse(drawing_text(rows, edges)), may_swap))
  packed = batch.pack(played) else panic("the games are legal")
  expected = query.search_singly(played)
  expect query.search(packed, Int.max_value()) == expected
  expect query.search(packed, 3)
    == Findings { ..expected, listed: copy expected.listed.first_items(3) }
}

test "a short list of a very common shape has the first matches" {
  played = generator.generate(1, 0, 70)
  query = Query(Shape(drawing.parse("*"), true))
  packed = batch.pack(played) else panic("the games are legal")
  most = each(1, 100, 1500)
  expect query.search(packed, most).listed == query.search_singly(played).listed[..most]
}
