// Replays the games that pass the screening, with a place in a game in each lane of a vector.
// Each lane has a bitboard of the cells at its place, which plan.stet describes.
part replay_proofs

import masks
import ./batch { Group }
import ./follow {
  Capture, Match, Place, Places, Player, Sequel, Sighting, Spot, is_searched, most_places,
}
import ./grid { Cell, cell_count }
import ./history
import ./plan { Plan, Plane, elsewhere, transposed }
import ./rows { Lane, Row, lanes, look_up, zeros }
import ./rules
import ./screen { Band, Kept, band_size, has_lane }
import ./shape { Shape }
import ./transcripts { Outcome }

// A row for each event, and one for after the last. Any byte can be an index.
type ByEvent = [Row; 256]

// An event settles what came after a match if its cell's Role is at least its kind.
const past_the_end: u8 = 0
pub const a_move: u8 = 1
const a_capture: u8 = 2

// A group's events, with a lane for each game. `moves` has the number of each event's move. A shape
// can't appear midway through a move, or past the end. The flags have all their bits set or none.
pub type Events {
  pub readonly count: u8 = 0,
  pub readonly cells: ByEvent = [[0; lanes]; 256],
  pub readonly kinds: ByEvent = [[0; lanes]; 256],
  moves: ByEvent = [[0; lanes]; 256],
  is_white: ByEvent = [[0; lanes]; 256],
  is_midway: ByEvent = [[0; lanes]; 256],
}
  claim every k in 0..lanes { @kinds[@count][k] == past_the_end }
  claim every event in 0..256 {
    every k in 0..lanes { @kinds[event][k] is 1 | 2 or @moves[event][k] == 0 }
  }

pub inline fn Events.new() -> Events { Events {} }

// After a game's first `done` events, a cell has a stone if the last of them there was a move.
pub spec fn Events.is_filled(self, lane: Lane, done: Int, cell: Int) -> Bool {
  any event in 0..min(done, @count) {
    @cells[event][lane] == cell
      and @kinds[event][lane] == a_move
      and every later in event + 1..min(done, @count) { @cells[later][lane] != cell }
  }
}

pub inline fn Events.unpack(edit self, group: Group) {
  claim @count == group.steps and @are_unpacked(group, group.steps)

  sizes = group.sizes()
  var made = zeros, is_capture = zeros
  @count = u8(group.steps)
  for event in 0..group.steps {
    invariant @count == group.steps and @are_unpacked(group, event)
    invariant every k in 0..lanes { made[k] == moves_before(group, k, event) }
    invariant every row in 0..256 {
      every k in 0..lanes { @kinds[row][k] is 1 | 2 or @moves[row][k] == 0 }
    }

    invariant every k in 0..lanes {
      is_capture[k] == if event > 0 and group.goes_on_in(event - 1, k) { 0xff } else { 0 }
    }

    spec (before, was_capture, had_made) = (self, is_capture, made)
    cells = group.cells(event)
    goes_on = group.goes_on(event)
    for k in 0..lanes {
      is_over = u8.wrap(event) >= sizes[k]
      made[k] +%= 1 +% is_capture[k]
      @cells[event][k] = cells[k]
      @kinds[event][k] = if is_over { past_the_end } else { a_move -% is_capture[k] }
      @moves[event][k] = if is_over { 0 } else { made[k] }
      @is_white[event][k] = ((made[k] & 1) -% 1) ^ is_capture[k]
      is_capture[k] = if (goes_on >> k) & 1 != 0 { 0xff } else { 0 }
      @is_midway[event][k] = if is_over { 0xff } else { is_capture[k] }
    }

    prove every k in 0..lanes { made[k] == had_made[k] +% (1 +% was_capture[k]) }
    prove every k in 0..lanes { made[k] == moves_before(group, k, event + 1) }
    prove every k in 0..lanes {
      @kinds[event][k] == if event >= sizes[k] { past_the_end } else { a_move -% was_capture[k] }
    }

    prove every k in 0..lanes {
      @moves[event][k] == if event >= sizes[k] { 0 } else { had_made[k] +% (1 +% was_capture[k]) }
    }

    prove every k in 0..lanes { @is_unpacked(group, event, k) }
  }

  @kinds[group.steps] = [past_the_end; lanes]
  @moves[group.steps] = zeros
}

// Replaces what's in the lists with one game's moves and captures.
pub fn Events.copy_game(self, lane: Lane, edit moves: List<Cell>, edit captures: List<Capture>) {
  moves.clear()
  captures.clear()
  var event = 0
  while @kinds[event][lane] != past_the_end {
    cell = @cells[event][lane]
    if @kinds[event][lane] == a_move {
      moves.push(cell)
    } else {
      captures.push(Capture { move: moves.size, cell })
    }

    event += 1
  }
}

// A match, and the event that came after it. `spot` is that event's cell in the drawing.
pub data Hit {
  lane: u8 where it < lanes,
  place: Place,
  move: u8,
  kind: u8,
  next_move: u8,
  next_cell: Cell,
  spot: Spot,
}

pub inline fn Hit.is_answered(self) -> Bool { @kind == a_move }
pub inline fn Hit.is_broken(self) -> Bool { @kind == a_capture }
pub inline fn Hit.to_play(self) -> Player { follow.player_after(@move, @spot.x_color) }

// Its spot is the table's. A reply is inside the drawing, and a hit with no sequel has no next
// move.
pub spec fn Hit.is_read_from(self, places: Places) -> Bool {
  @spot == places.spot(@place, @next_cell)
    and (if @kind == a_move {
      @spot.role is not :outside
    } else {
      @kind == a_capture or @next_move == 0
    })
}

// What came after it is one of its game's events, or the end.
pub spec fn Hit.is_among(self, events: Events) -> Bool {
  any event in 0..Int(events.count) + 1 {
    @kind == events.kinds[event][@lane]
      and @next_move == events.moves[event][@lane]
      and @next_cell == events.cells[event][@lane]
  }
}

pub inline fn Hit.sighting(self) -> Sighting {
  Sighting { move: @move, variant: follow.variant_of(@place), origin: follow.origin_of(@place) }
}

pub fn Hit.sequel(self) -> Sequel {
  if @is_answered() { return :played(@next_move, @next_cell) }
  if @is_broken() { :captured(@next_move) } else { :nothing }
}

pub inline fn Hit.as_match(self, places: Places, outcome: u8) -> Match {
  places.match_for(@sighting(), @sequel(), Outcome.all[outcome])
}

// Space to work in. Each pending place has its pending games, until they've become `candidates`.
// A candidate is a place in one game, with the game's lane as its low byte.
pub type Replayer {
  pending_places: [Place; most_places] = [0; most_places],
  pending_games: [u64; most_places] = [0; most_places],
  candidates: [u32; most_places + lanes] = [0; most_places + lanes],
  offsets: ByEvent = [[0; lanes]; 256],
  is_o: ByEvent = [[0; lanes]; 256],
  unmet: ByEvent = [[0; lanes]; 256],
}

pub inline fn Replayer.new() -> Replayer { Replayer {} }

// Visits each first appearance at the places that were kept, in no useful order.
pub inline fn Replayer.run(
  edit self,
  wanted: ProofOnly<Shape>,
  plan: Plan,
  places: Places,
  events: Events,
  bands: [Band],
  kept: [Kept],
  visit: fn(Hit),
) {
  proved require screen.is_within(kept, bands, lanes) and every band in bands { band.is_of(wanted) }

  var count: Size = 0, waiting: Size = 0
  for number, band in bands {
    games = kept[number]
    first = u16(cell_count * band.variant + band_size * band.quarter)
    var origins = masks.bitmask_x64(at => games[at] != 0)
    while origins != 0 {
      invariant every at in 0..band_size {
        if has_lane(origins, at) { games[at] != 0 }
      }

      at = take_lowest(edit origins)
      (@pending_places[count], @pending_games[count]) = (first + u16(at), games[at])
      proof kept_place_is_searched(wanted, band, games, at)
      count += 1
    }
  }

  while count > 0 {
    invariant every done in 0..waiting { is_candidate(wanted, @candidates.get(done) else 0) }

    // This takes one game from each place, since a loop for each would often be mispredicted.
    var left: Size = 0
    for at in 0..count {
      invariant left <= at
        and every done in 0..count { is_searched(wanted, @pending_places.get(done) else 0) }
      invariant every done in 0..waiting + at { is_candidate(wanted, @candidates.get(done) else 0) }

      (place, games) = (@pending_places[at], @pending_games[at])
      @candidates[waiting + at] = (u32(place) << 8) | u32(games.trailing_zeros())
      others = games & (games -% 1)
      (@pending_places[left], @pending_games[left]) = (place, others)
      left += Int(others != 0)
    }

    waiting += count
    count = left
    while waiting >= lanes or (count == 0 and waiting > 0) {
      used = min(waiting, lanes)
      waiting -= used
      @run_lanes(wanted, plan, places, events, waiting, used, visit)
    }
  }
}

const never_seen: u8 = 255

inline fn Replayer.run_lanes(
  edit self,
  wanted: ProofOnly<Shape>,
  plan: Plan,
  places: Places,
  events: Events,
  first: Size,
  count: Size,
  visit: fn(Hit),
) {
  require 1 <= count <= lanes
  proved require every done in 0..first + count {
    is_candidate(wanted, @candidates.get(done) else 0)
  }

  claim @pending_places == old @pending_places and @candidates == old @candidates

  (games, origins, variants) = split(@candidates[first..first + lanes])
  bases = @turn_back(plan, events, games, variants, origins)
  if plan.needs_stones {
    for plane in plan.planes { @replay_plane(plane, events.count) }
  }

  (seen_at, stop_at) = @find_matches(plan, events.count, bases)
  var found = masks.bitmask_x64(k => seen_at[k] != never_seen) & screen.first_lanes(count)
  while found != 0 {
    invariant every k in 0..lanes { k < count or not has_lane(found, k) }

    k = take_lowest(edit found)
    lane = games[k] & 63
    place = follow.place_of(variants[k], origins[k])

    prove is_searched(wanted, place) by {
      prove k < count
      prove is_candidate(wanted, @candidates.get(first + k) else 0)
    }

    pass_on(
      wanted,
      places,
      events,
      hit_at(places, events, lane, place, seen_at[k], stop_at[k]),
      visit,
    )
  }
}

// Returns the candidates' games, origins and variants.
inline fn split(chosen: [u32]) -> (Row, Row, Row) {
  require chosen.size == lanes
  claim every k in 0..lanes {
    chosen[k] >> 8 >= most_places or cell_count * result.2[k] + result.1[k] == chosen[k] >> 8
  }

  var games = zeros, origins = zeros, variants = zeros
  for k in 0..lanes {
    games[k] = u8.wrap(chosen[k])
    origins[k] = u8.wrap(chosen[k] >> 8)
    variants[k] = u8.wrap(chosen[k] >> 16)
  }

  (games, origins, variants)
}

// Every hit goes through here, so each has what the claims about hits start from.
inline fn pass_on(
  wanted: ProofOnly<Shape>,
  places: Places,
  events: Events,
  hit: Hit,
  visit: fn(Hit),
) {
  proved require hit.is_read_from(places)
    and hit.is_among(events)
    and is_searched(wanted, hit.place)

  visit(hit)
}

inline fn take_lowest(edit word: u64) -> Lane {
  require word != 0
  claim every k in 0..lanes {
    has_lane(old word, k) == (k == result or has_lane(word, k))
      and not (k == result and has_lane(word, k))
  } by bits

  lowest = word.trailing_zeros()
  word &= word - 1
  lowest
}

// The lanes only stopped at an event near the drawing, which usually settles it.
inline fn hit_at(
  places: Places,
  events: Events,
  lane: u8,
  place: Place,
  seen_at: u8,
  stop_at: u8,
) -> Hit {
  proved require stop_at <= events.count
  claim result.place == place and result.is_read_from(places) and result.is_among(events)

  var next = stop_at, spot = places.spot_at(place, events.cells[next][lane])
  while Int(spot.role) < events.kinds[next][lane] {
    invariant next <= events.count

    next += 1
    spot = places.spot_at(place, events.cells[next][lane])
  }

  Hit {
    lane,
    place,
    move: events.moves[seen_at][lane],
    kind: events.kinds[next][lane],
    next_move: events.moves[next][lane],
    next_cell: events.cells[next][lane],
    spot,
  }
}

// Gives each lane its game's events, as offsets from the drawing's origin and in its colors.
// Returns where that origin is, on the board that has been turned back.
inline fn Replayer.turn_back(
  edit self,
  plan: Plan,
  events: Events,
  games: Row,
  variants: Row,
  origins: Row,
) -> Row {
  transposes = look_up(plan.transposes, variants)
  swaps_colors = look_up(plan.swaps_colors, variants)
  flips = look_up(plan.flips, variants)
  corners = look_up(plan.corners, variants)
  var bases = zeros
  for k in 0..lanes {
    bases[k] = turned(origins[k] +% corners[k], transposes[k], flips[k])
  }

  for event in 0..Int(events.count) {
    cells = look_up(events.cells[event], games)
    is_white = look_up(events.is_white[event], games)
    for k in 0..lanes {
      @offsets[event][k] = turned(cells[k], transposes[k], flips[k]) -% bases[k]
      @is_o[event][k] = is_white[k] ^ swaps_colors[k]
    }

    @unmet[event] = look_up(events.is_midway[event], games)
  }

  bases
}

inline fn turned(cell: Cell, transposes: u8, flips: u8) -> Cell {
  (if transposes != 0 { transposed(cell) } else { cell }) ^ flips
}

// Plays the events on one byte of each lane's bitboard, and notes when it has a bit set.
inline fn Replayer.replay_plane(edit self, plane: Plane, event_count: u8) {
  (bits, first, for_x, for_o) = (plane.bits, plane.first, plane.for_x, plane.for_o)
  var unmet = [plane.at_start; lanes]
  for event in 0..Int(event_count) {
    var cells = zeros
    for k in 0..lanes { cells[k] = min(@offsets[event][k] -% first, elsewhere) }
    touched = look_up(bits, cells)
    for k in 0..lanes {
      is_o = @is_o[event][k]
      unmet[k] ^= touched[k] & ((for_o & is_o) | (for_x & ~is_o))
      @unmet[event][k] |= unmet[k]
    }
  }
}

// Returns the event at which each lane's shape first appears, and the next event within the
// drawing's reach. A shape with no stones is there from the start.
inline fn Replayer.find_matches(self, plan: Plan, event_count: u8, bases: Row) -> (Row, Row) {
  claim every k in 0..lanes { result.1[k] <= event_count }

  // The reach is cut to the board. Its cells are then those up to `last`, in columns up to `width`.
  var to_corner = zeros, last = zeros, width = zeros
  for k in 0..lanes {
    (row, column) = (bases[k] >> 4, bases[k] & 15)
    (up, left) = (min(row, plan.reach.up), min(column, plan.reach.left))
    to_corner[k] = (up <<% 4) | left
    width[k] = left +% min(column ^ 15, plan.reach.right)
    last[k] = ((up +% min(row ^ 15, plan.reach.down)) <<% 4) | width[k]
  }

  var seen_at = [never_seen; lanes], stop_at = zeros
  var next_stop = [event_count; lanes], now = [event_count; lanes]
  for event in reverse 0..Int(event_count) {
    invariant every k in 0..lanes {
      now[k] == event and next_stop[k] <= event_count and stop_at[k] <= event_count
    }

    for k in 0..lanes {
      now[k] -%= 1
      is_there = @unmet[event][k] == 0
      seen_at[k] = if is_there { now[k] } else { seen_at[k] }
      stop_at[k] = if is_there { next_stop[k] } else { stop_at[k] }
      cell = @offsets[event][k] +% to_corner[k]
      is_near = (cell <= last[k]) & (cell & 15 <= width[k])
      next_stop[k] = if is_near { now[k] } else { next_stop[k] }
    }
  }

  if plan.needs_stones { (seen_at, stop_at) } else { ([event_count; lanes], next_stop) }
}
