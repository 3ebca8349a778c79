import random
import ./model

fn any_games(seed: u64, count: Size) -> Transcripts {
  var rng = random.new(seed), played = Transcripts {}
  for _ in 0..count {
    played.add(Outcome.all[rng.below(3)], model.any_game(edit rng, 3))
  }

  played
}

test "a batch keeps its games, in order, when it's saved and read" (seed: u64, count: u8) {
  played = any_games(seed, count % 140)
  packed = pack(played) else panic("the games are legal")
  batch = from_bytes(packed.bytes) else panic("it's sound")
  expect batch == packed
  expect batch.size() == played.size()
  for game in 0..played.size() { expect batch.moves_of(game) == played.moves_of(game) }
  expect batch.unpack()
    == List.filled_by(played.size(), game => (played.outcomes[game], copy played.moves_of(game)))
}

test "a group's masks are those of its games" (seed: u64) {
  played = any_games(seed, 5)
  batch = pack(played) else panic("the games are legal")
  for number in 0..batch.group_count() {
    group = batch.group(number)
    for lane in 0..group.count {
      expected = masked_games.masks_of(played.moves_of(group.position(lane)))
      for at in 0..512 {
        is_set = (group.masks().load_le64(8 * at) >> lane) & 1 == 1
        expect is_set == ((expected[at / 256][at / 16 % 16] >> (at % 16)) & 1 == 1)
      }
    }
  }
}

test "bytes that aren't laid out as a batch are refused" {
  saved = (pack(any_games(1, 2)) else panic("the games are legal")).into_bytes()
  for size in [0, 15, 63, 64, saved.size - 1] { expect from_bytes(copy saved[..size]) is none }
  expect from_bytes(saved + [0]) is none
  var changed = copy saved
  changed[each(0, 7, 8, 64 + positions_at, 64 + sizes_at, 64 + outcomes_at)] = 250
  expect from_bytes(changed) is none
}

test "long games that are miscounted or out of place are refused" {
  var rng = random.new(1), played = Transcripts {}
  played.add(:drawn, [0])
  for _ in 0..2 { played.add(:drawn, model.long_game(edit rng)) }
  packed = pack(played) else panic("the games are legal")
  expect from_bytes(packed.bytes) == packed

  long_at = packed.bytes.size - packed.long_games.encode().size
  expect from_bytes(copy packed.bytes[..long_at]) is none
  for position in [u32(0), 2, 3] {
    var changed = copy packed.bytes
    changed.store_le32(long_at - 8, position)
    expect from_bytes(changed) is none
  }
}
