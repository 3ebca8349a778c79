// Keeps the first few of a batch's matches, which are found in no useful order.
import ./follow { Sighting, most_places }

// A match, in any of its forms, that knows where it comes in the list.
pub trait Ranked { rank(self) -> Int }

// A game in a lane has fewer moves than this.
const move_limit = 256
const ranks_per_game = move_limit * move_limit * most_places

// The list is in order of game, and then of move. Matches that finish a line at the same move are
// as they would be without it, in order of the move at which they appeared, and then of place.
//
// A rank has those four as the digits of one number, since that's much quicker to sort by. A long
// game's later moves don't fit in a digit, so their matches all get the game's last rank.
pub inline fn rank_of(game: Size, move: Size, sighting: Sighting) -> Int {
  if move >= move_limit { return (game + 1) * ranks_per_game - 1 }
  place = follow.place_of(sighting.variant, sighting.origin)
  game * ranks_per_game + (move * move_limit + sighting.move) * most_places + place
}

// None of the first `most` items can be from the game `closed_from`, or a later one.
pub type Shortlist<T: Ranked> { pub readonly most: Int, items: List<T>, closed_from: Int }

pub fn Shortlist.new(most: Int) -> Shortlist<T> {
  Shortlist { most, items: [], closed_from: if most > 0 { Int.max_value() } else { 0 } }
}

pub fn Shortlist.is_empty(self) -> Bool { @items.is_empty() }

// Items of the same rank stay in the order that they were offered.
pub inline fn Shortlist.offer(edit self, game: Size, take item: T) {
  if game < @closed_from { @items.push(item) }
}

// Drops the items that won't be listed, once they're over half of all, so that sorts stay few.
pub inline fn Shortlist.trim(edit self) {
  if @items.size / 2 <= @most { return }
  @keep_first()
  if @items.last() is some(item) { @closed_from = item.rank() / ranks_per_game + 1 }
}

fn Shortlist.keep_first(edit self) {
  claim @items.size <= @most

  @items.sort_by_int(item => item.rank())
  @items.truncate(@most)
}

pub fn Shortlist.into_list(take self) -> List<T> {
  claim result.size <= old @most

  @keep_first()
  take @items
}
