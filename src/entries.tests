import random
import ./drawing
import ./model
import ./samples { batch_of }
import ./search { Query }
import ./transcripts { Outcome, Transcripts }

test "a game's number is padded with spaces" (drawn: u32, shift: u8) {
  number = max(1, (drawn % 100_000_000) >> (shift % 27))
  expect padded_digits(number).le_bytes()[..] == "{number}".pad_start(8).bytes
}

test "the entries are the plain ones" (seed: u64) {
  var rng = random.new(seed), played = Transcripts {}
  for _ in 0..3 {
    played.add(Outcome.all[rng.below(3)], model.any_game(edit rng, 10))
  }

  wanted = Shape(drawing.parse(["XO?/.??", "*", "X??????????/???????????"][rng.below(3)]), true)
  packed = batch_of(played)
  listed = Query(wanted).search(packed, Int.max_value()).listed
  first_game = [1, 99_999_997, 99_999_999, 1 << 40][rng.below(4)]
  count = if rng.chance(0.5) { listed.size } else { rng.below(listed.size + 1) }
  expected = listed[..count].map(it => report.match_entry(wanted, first_game + it.game, it.found))
  expect Entries(wanted, far_corners(wanted), listed).numbered(first_game, count)
    == expected.join("").bytes
}
