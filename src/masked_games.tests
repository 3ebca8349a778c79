import ./records

const first_index: [u8] = embed "../test/first_version.index"

test "games are saved as the bytes that the first version wrote" {
  played = records.parse("B b2 c2 c1\nW o2 o3 p3")
  var masked = MaskedGames.new()
  for game, outcome in played.outcomes { masked.add(outcome, played.moves_of(game)) }

  // The one block is between a signature and its header, and the header that ends the index.
  saved = first_index[8 + 16..first_index.size - 16]
  expect masked.encode() == saved
  expect MaskedGames.decode(saved) == masked
}

test "a game's masks keep the stones that were captured" {
  [black, white] = masks_of(records.parse("B a1 b1 c1 p16 b1").moves_of(0))
  expect black[0] == 0b111 and white[0] == 0b010 and white[15] == 0x8000
}
