// Searches that choose whose turn it is.
import random
import ./drawing
import ./findings { Findings }
import ./follow { Player }
import ./generator
import ./grid
import ./line_of_play { Move }
import ./model { PlainSearch }
import ./samples { Fight, any_fight, batch_of, drawing_text }
import ./search { Query, expect_agreement, reply_in, search_for, search_singly }
import ./shape { Shape }
import ./statistics { tallies_of }

test "it keeps a turn's matches just as the plain search does" (seed: u64, may_swap: Bool) {
  set_time_limit(120s)
  var rng = random.new(seed), line = List<Move>()
  Fight { played, rows, edges } = any_fight(edit rng, may_be_large: false)
  to_play = Player.all[rng.below(2)]
  var plain = PlainSearch(rows, edges, may_swap)
  plain.to_play = to_play.symbol[0]
  for _ in 0..2 {
    findings = search_for(drawing_text(rows, edges), played, may_swap, line, to_play)
    expect_agreement(plain, findings, played)
    reply = rng.choice(findings.listed.filter_map(it => reply_in(it.found))) else break
    at = grid.row_of(reply.cell) * rows[0].size + grid.column_of(reply.cell)
    plain.then(reply.player.symbol[0], at)
    line.push(reply)
  }
}

test "each match is kept by exactly one turn, as it is and in order" (seed: u64, may_swap: Bool) {
  set_time_limit(120s)
  var rng = random.new(seed), line = List<Move>()
  Fight { played, rows, edges } = any_fight(edit rng, may_be_large: true)
  wanted = Shape(drawing.parse(drawing_text(rows, edges)), may_swap)
  packed = batch_of(played)
  for _ in 0..2 {
    all = Query(wanted, line: line).search(packed, Int.max_value())
    (for_x, for_o) =
      (Query(wanted, line: line, to_play: :x), Query(wanted, line: line, to_play: :o))
    (x, o) = (for_x.search(packed, Int.max_value()), for_o.search(packed, Int.max_value()))
    kept_by_x = Set.of(x.listed)
    expect x.listed == all.listed.filter(it => kept_by_x.has(it))
    expect o.listed == all.listed.filter(it => not kept_by_x.has(it))
    expect for_x.search(packed, 3) == Findings { ..x, listed: copy x.listed.first_items(3) }

    var both = copy x.totals
    both.add(o.totals)
    expect tallies_of(both) == tallies_of(all.totals)
    expect both.matches_dropped == all.totals.matches_dropped
    expect [x, o].all(it => it.totals.games_replayed == all.totals.games_replayed)
    line.push(rng.choice(all.listed.filter_map(it => reply_in(it.found))) else break)
  }
}

test "a short list of a very common shape has the first matches of its turn" {
  var rng = random.new(3), played = generator.generate(1, 0, 70)
  played.add(:drawn, model.long_game(edit rng))
  query = Query(Shape(drawing.parse("*"), true), to_play: each(Player.all))
  packed = batch_of(played)
  all = search_singly(query, played).listed
  most = each(1, 100, all.size - 1)
  expect query.search(packed, most).listed == all[..most]
}
