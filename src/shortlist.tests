// A match, with few enough values that ties are common. Its moves are on both sides of the limit.
data Item { game: Size, move: Size, sighting: Sighting }

Item is Ranked {
  fn rank(self) -> Int { rank_of(@game, @move, @sighting) }
}

fn item_of(choices: [u8; 5]) -> Item {
  appeared = [0, 1, 255, 256, 70_000][choices[0] % 5]
  Item {
    game: [0, 1, 2, 0xffff_ffff][choices[1] % 4],
    move: appeared + choices[2] % 3,
    sighting: Sighting { move: appeared, variant: choices[3] % 16, origin: choices[4] },
  }
}

fn Item.plain_order(self) -> (Int, Int, Int, Int, Int) {
  (@game, @move, @sighting.move, @sighting.variant, @sighting.origin)
}

test "it keeps the first matches, as a plain sort would" (drawn: List<[u8; 5]>, most: u8) {
  items = drawn.map(item_of)
  in_order = items.sorted_by(item => item.plain_order())
  var shortlist = Shortlist<Item>(most)

  // Only the matches past the limit have to be offered in order.
  for item in items.filter(it => it.move < 256) + in_order.filter(it => it.move >= 256) {
    shortlist.offer(item.game, item)
    shortlist.trim()
  }

  expect shortlist.into_list() == in_order.first_items(most)
}
