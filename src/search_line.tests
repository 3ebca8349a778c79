// Searches that follow a line of play.
import random
import ./drawing
import ./findings { Findings }
import ./follow { Player }
import ./generator
import ./grid
import ./line_of_play { Move }
import ./model { PlainSearch }
import ./samples { Fight, any_fight, batch_of, drawing_text, with_echoes }
import ./search { Query, expect_agreement, reply_in, search_singly }
import ./shape { Shape }
import ./sieve
import ./statistics { Tally }
import ./transcripts { Transcripts }

fn add_rows_to_line(seed: u64, may_swap: Bool, to_play: Player?) {
  var rng = random.new(seed), line = List<Move>()
  Fight { played, rows, edges } = any_fight(edit rng, may_be_large: true)
  wanted = Shape(drawing.parse(drawing_text(rows, edges)), may_swap)
  packed = batch_of(played)
  var before = Query(wanted, to_play: to_play).search(packed, Int.max_value())
  all_found = before.listed.size
  for _ in 0..4 {
    move = rng.choice(before.listed.filter_map(it => reply_in(it.found))) else break
    line.push(move)
    query = Query(wanted, line: line, to_play: to_play)
    after = query.search(packed, Int.max_value())
    in_row = before.listed.filter(it => reply_in(it.found) == move)
    expect after.listed.size == in_row.size
    expect Set.of(after.listed.map(it => (it.game, it.found.sighting, it.found.move)))
      == Set.of(in_row.map(it => (it.game, it.found.sighting, it.found.last_move())))
    expect after.totals.matches_dropped == all_found - in_row.size

    // Only `at once` differs, since it now counts from the new move.
    row = before.totals.after(move.player, grid.row_of(move.cell), grid.column_of(move.cell))
    expect Tally { ..after.totals.overall(), at_once: row.at_once } == row

    // The order is the same in lanes as game by game, and in a short list.
    expect after == search_singly(query, played)
    expect query.search(packed, 3) == Findings { ..after, listed: copy after.listed.first_items(3) }
    before = after
  }
}

// Follows replies that were played, and often names another cell for them, which may mirror theirs.
fn follow_with_plain(
  edit rng: random.Rng,
  rows: [List<u8>],
  edges: Str,
  may_swap: Bool,
  played: Transcripts,
) {
  wanted = Shape(drawing.parse(drawing_text(rows, edges)), may_swap)
  packed = batch_of(played)
  without_line = Query(wanted).search(packed, Int.max_value())
  var plain = PlainSearch(rows, edges, may_swap), line = List<Move>(), findings = copy without_line
  for _ in 0..4 {
    reply = rng.choice(findings.listed.filter_map(it => reply_in(it.found))) else break
    width = rows[0].size
    alike = plain.alike(grid.row_of(reply.cell) * width + grid.column_of(reply.cell))
    at = if rng.chance(0.1) { rng.below(rows.size * width) } else { alike[rng.below(alike.size)] }
    plain.then(reply.player.symbol[0], at)
    line.push(Move { player: reply.player, cell: grid.cell_at(at / width, at % width) })
    findings = Query(wanted, sieve.Policy.all[rng.below(3)], line).search(packed, Int.max_value())
    expect_agreement(plain, findings, played)
    expect findings.totals.games_replayed == without_line.totals.games_replayed
    expect findings.totals.games_matched == without_line.totals.games_matched
    expect findings.totals.matches_dropped + findings.listed.size == without_line.listed.size
  }
}

test "adding a row's move to a line keeps exactly that row's matches" (seed: u64, may_swap: Bool) {
  set_time_limit(120s)
  add_rows_to_line(seed, may_swap, none)
}

test "a line keeps its row's matches with a turn too" (seed: u64, may_swap: Bool, to_play: Player) {
  set_time_limit(120s)
  add_rows_to_line(seed, may_swap, to_play)
}

test "a line's matches are listed by its last move, and then as they are without it" {
  var rng = random.new(3), played = generator.generate(1, 0, 100)
  played.add(:drawn, model.long_game(edit rng))
  packed = batch_of(played)
  wanted = Shape(drawing.parse("x.o/ox*"), true)
  line = line_of_play.parse("X b1")
  expected = Query(wanted)
    .search(packed, Int.max_value()).listed
    .filter(it => reply_in(it.found) == line[0])
    .sorted_by(it => (it.game, it.found.last_move()))
    .map(it => (it.game, it.found.sighting))
  expect expected.size > 2500

  most = each(1, 1100, expected.size - 1, expected.size + 1)
  listed = Query(wanted, line: line).search(packed, most).listed
  expect listed.map(it => (it.game, it.found.sighting)) == expected.first_items(most)
}

test "it follows a line just as the plain search does" (seed: u64, may_swap: Bool) {
  set_time_limit(120s)
  var rng = random.new(seed)
  Fight { played, rows, edges } = any_fight(edit rng, may_be_large: false)
  follow_with_plain(edit rng, rows, edges, may_swap, played)
}

test "it follows lines from very symmetric drawings just as the plain search does" {
  set_time_limit(120s)
  var rng = random.new(each(1..4))
  rows = each("???/?X?/???", "X?/??", "?X?/???", "*??/???", "?XO?", "XO?/OX?/???", "../..")
    .split('/')
    .map(row => copy row.bytes)
  originals = List.filled_by(12, _ => model.crowded_game(rng.bytes(40), u8(rng.below(4))))
  played = with_echoes(edit rng, originals, 20)
  follow_with_plain(edit rng, rows, each("", "t", "b", "tl"), true, played)
}
