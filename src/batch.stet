// A batch of checked games, laid out for a search that works on 64 games at once. It's kept as the
// bytes that an index saves, so that there's nothing to decode.
//
// The games are sorted by the size of their histories and cut into groups, with a lane for each
// game. A group has its masks, each lane's position in the batch, size and outcome, a row of cells
// for each event, and a word of flags for each event. The rare long games follow the groups.
part batch_proofs

import masks
import ./grid { Cell }
import ./history { Histories, flag_bytes, most_events }
import ./masked_games { MaskedGames }
import ./order
import ./rows { Lane, Row, lanes }
import ./screen
import ./transcripts { Outcome, Transcripts, moves_in }

// The header has the numbers of short and long games. It's a row long, to keep the rest in line.
const header_size = lanes

const positions_at = screen.masks_size
const sizes_at = positions_at + 4 * lanes
const outcomes_at = sizes_at + lanes
const cells_at = outcomes_at + lanes

// The rows and flags are padded to a multiple of 8 events.
fn group_size(steps: Size) -> Size { cells_at + (lanes + 8) * steps.round_up(8) }

pub type Batch {
  pub readonly bytes: List<u8>,
  short_count: Size,
  group_starts: List<Size>,
  pub readonly long_games: MaskedGames,
  pub readonly long_positions: List<u32>,
}

pub fn Batch.size(self) -> Size { @short_count + @long_games.size() }
pub fn Batch.group_count(self) -> Size { @group_starts.size }
pub fn Batch.into_bytes(take self) -> List<u8> { take @bytes }

// Only the first group may have empty lanes, since its games are the shortest.
fn games_in(group: Size, short_count: Size) -> Size {
  if group == 0 { (short_count - 1) % lanes + 1 } else { lanes }
}

// Its games are in the first `count` lanes, and the longest has `steps` events.
pub type Group { bytes: [u8], pub readonly count: Size, pub readonly steps: Size }

pub inline fn Batch.group(self, number: Size) -> Group {
  claim @has_group(number, result)

  group_at(@bytes[@group_starts[number]..], games_in(number, @short_count))
}

inline fn group_at(bytes: [u8], count: Size) -> Group {
  Group { bytes, count, steps: bytes[sizes_at + count - 1] }
}

pub inline fn Group.masks(self) -> [u8] { @bytes[..positions_at] }

pub inline fn Group.position(self, lane: Lane) -> u32 {
  claim @bytes.size < cells_at or result == position_in(@bytes, lane)

  @bytes.load_le32(positions_at + 4 * lane)
}

pub inline fn Group.sizes(self) -> Row { rows.load(@bytes, sizes_at) }

pub inline fn Group.outcomes(self) -> Row {
  claim every lane in 0..lanes { result[lane] == @bytes[outcomes_at + lane] }

  rows.load(@bytes, outcomes_at)
}

pub inline fn Group.cells(self, event: Size) -> Row { rows.load(@bytes, cells_at + lanes * event) }

// Returns a bit for each game whose move goes on to capture a stone after this event.
pub inline fn Group.goes_on(self, event: Size) -> u64 {
  @bytes.load_le64(cells_at + lanes * @steps.round_up(8) + 8 * event)
}

// Every game is in a lane or among the long ones, and each of those has its own game's masks, moves
// and result.
pub spec fn Batch.holds(self, played: Transcripts) -> Bool {
  opaque

  has_own_games = every number in 0..@group_starts.size {
    every lane in 0..count_in(number, @short_count) { @has_in_lane(number, lane, played) }
  }

  has_all_games = every game in 0..played.size() {
    (any position in @long_positions { position == game }) or any number in 0..@group_starts.size {
      any lane in 0..lanes { @is_in_lane(game, number, lane) }
    }
  }

  @size() == played.size()
    and has_own_games
    and has_all_games
    and has_long_games(@long_games, @long_positions, played)
}

// The lane that a game is in has its position, its result, its masks and its history.
pub proof fn lane_has_own_game(
  batch: Batch,
  played: Transcripts,
  game: Size,
  number: Size,
  lane: Lane,
  group: Group,
) {
  require batch.holds(played), batch.is_in_lane(game, number, lane), batch.has_group(number, group)
  claim position_in(group.bytes, lane) == game and group.has_moves(lane, moves_in(played, game))
  claim played.outcomes.get(game) is some(outcome)
    and group.bytes[outcomes_at + lane] == Int(outcome)
}

pub proof fn no_game_is_lost(batch: Batch, played: Transcripts, game: Size) {
  require batch.holds(played), game < played.size()

  spec is_long = any at, position in batch.long_positions {
    position == game
      and batch.long_games.has_game(at, played.outcomes[game], moves_in(played, game))
  }

  claim is_long or any number in 0..batch.group_count() {
    any lane in 0..lanes { batch.is_in_lane(game, number, lane) }
  }
}

// Returns none if a move is at a cell that already has a stone.
pub fn pack(played: Transcripts) -> Batch? {
  claim if result is some(batch) { batch.holds(played) }
  claim if result is not none {
    every game in 0..played.size() { history.is_legal_game(played, game) }
  }

  histories = try history.histories_of(played)
  by_size = order.by_size(histories.sizes)
  short_count = by_size.partition_point(game => histories.sizes[game] != history.long)
  (short_ones, long_positions) = (by_size[..short_count], by_size[short_count..])
  var packed = List.filled(header_size, u8(0))
  packed.store_le64(0, u64(short_count))
  packed.store_le64(8, u64(long_positions.size))
  packed.reserve(size_of_groups(histories, short_ones))
  group_starts = add_groups(played, histories, short_ones, edit packed)

  spec with_groups = packed
  long_games = games_at(played, long_positions)
  for game in long_positions { packed.put_le32(game) }

  if long_games.size() > 0 { packed.append(long_games.encode()) }
  proof groups_stay(with_groups, packed, group_starts, played, short_ones)
  batch = Batch {
    bytes: packed,
    short_count,
    group_starts,
    long_games,
    long_positions: copy long_positions,
  }

  proof batch_holds(batch, played, by_size)
  batch
}

fn size_of_groups(histories: Histories, members: [u32]) -> Size {
  var size: Size = 0
  for last in max(members.size - 1, 0) % lanes..members.size by lanes {
    size += group_size(histories.sizes[members[last]])
  }

  size
}

// Returns where each group starts.
fn add_groups(
  played: Transcripts,
  histories: Histories,
  members: [u32],
  edit packed: List<u8>,
) -> List<Size> {
  proved require histories.are_of(played) and are_short_and_in_order(histories, members)
  claim has_groups(packed, result, played, members)
    and first_in(result.size, members.size) == members.size

  var starts = List<Size>(), done: Size = 0
  while done < members.size {
    invariant has_groups(packed, starts, played, members)
      and done == first_in(starts.size, members.size)

    spec before = packed
    group = members[done..done + games_in(starts.size, members.size)]
    start = packed.size
    packed.grow_by(group_size(histories.sizes[group[group.size - 1]]), 0)
    write_group(played, histories, group, edit packed[start..])
    proof groups_stay(before, packed, starts, played, members)
    starts.push(start)
    done += group.size
  }

  starts
}

fn games_at(played: Transcripts, positions: [u32]) -> MaskedGames {
  claim has_long_games(result, positions, played)

  var chosen = MaskedGames.new()
  for game in positions { chosen.add(played.outcomes[game], played.moves_of(game)) }

  chosen
}

simd fn write_group(played: Transcripts, histories: Histories, members: [u32], edit out: [u8]) {
  require 1 <= members.size <= lanes
  proved require histories.are_of(played) and are_short_and_in_order(histories, members)
  claim is_group(out, played, members)

  // What comes after the end of a game means nothing.
  steps = Int(histories.sizes[members[members.size - 1]]).round_up(8)
  flags_at = cells_at + lanes * steps
  screen.write_masks(played, members, edit out[..positions_at])
  starts = write_lanes(played, histories, members, edit out[positions_at..cells_at])
  turn_bytes(histories.bytes[flag_bytes..], starts, steps, edit out[cells_at..flags_at])
  write_flags(histories.bytes, starts, steps, edit out[flags_at..flags_at + 8 * steps])
  prove every lane, game in members { has_game(out, members.size, lane, game, played) } by {
    game_is_written(out, members.size, lane, game, played, histories, starts)
  }
}

// Writes each lane's position, size and outcome, and returns where its history starts.
inline fn write_lanes(
  played: Transcripts,
  histories: Histories,
  members: [u32],
  edit out: [u8],
) -> [u32; lanes] {
  require members.size <= lanes, out.size == 6 * lanes
  claim every lane, game in members {
    has_lane_of(out, lane, game, played, histories) and histories.starts.get(game) == result[lane]
  }

  var starts = [u32(0); lanes]
  for lane, game in members {
    starts[lane] = histories.starts[game]
    out.store_le32(4 * lane, game)
    out[4 * lanes + lane] = histories.sizes[game]
    out[5 * lanes + lane] = u8(Int(played.outcomes[game]))
  }

  starts
}

// Makes a row of each lane's first byte, a row of its second and so on, eight rows at a time.
inline fn turn_bytes(from: [u8], starts: [u32; lanes], count: Size, edit out: [u8]) {
  claim are_turned(out, from, starts, count)

  for first in 0..count by 8 {
    rest = from[first..]
    rows.transpose(lane => rest.load_le64(starts[lane]), edit out[lanes * first..][..8 * lanes])
    prove every row in 0..first + 8 {
      every lane in 0..lanes { from.get(starts[lane] + row) == out[lanes * row + lane] }
    } by {
      if row >= first {
        loaded_word_has_bytes(rest, starts[lane])
        prove out[lanes * first..][..8 * lanes][lanes * (row - first) + lane]
          == byte_of(rest.load_le64(starts[lane]), row - first)
      }
    }
  }
}

// Writes a word for each event, with each lane's flag.
inline fn write_flags(from: [u8], starts: [u32; lanes], steps: Size, edit out: [u8]) {
  require steps % 8 == 0, out.size == 8 * steps
  claim have_flags(out, from, starts, steps)

  var flags = [u8(0); flag_bytes * lanes]
  turn_bytes(from, starts, steps / 8, edit flags)
  for event in 0..steps {
    invariant have_flags(out, from, starts, event)

    word = flags_in(rows.load(flags, lanes * (event / 8)), event % 8)
    prove every lane in 0..lanes {
      screen.has_lane(word, lane) == history.has_flag(from, starts[lane], event)
    }

    out.store_le64(8 * event, word)
  }
}

inline fn flags_in(row: Row, at: Size) -> u64 {
  require at < 8
  claim every lane in 0..lanes {
    screen.has_lane(result, lane) == ((row[lane] >> at) & 1 == 1)
  }

  bit = u8(1) << at
  masks.bitmask_x64(k => row[k] & bit != 0)
}

// Returns none unless the bytes have a batch's layout. The masks and moves are trusted.
pub fn from_bytes(take packed: List<u8>) -> Batch? {
  short_count = try Size.of(try packed.le64(0))
  long_count = try Size.of(try packed.le64(8))
  if packed.size < header_size or short_count + long_count > packed.size { return none }
  var group_starts = List<Size>(), at: Size = header_size, done: Size = 0
  var is_taken = List.filled(short_count + long_count, false)
  while done < short_count {
    if packed.size - at < cells_at { return none }
    group = group_at(packed[at..], games_in(group_starts.size, short_count))
    if packed.size - at < group_size(group.steps) or not group.is_sound() { return none }
    for lane in 0..group.count { try take_position(edit is_taken, group.position(lane)) }
    group_starts.push(at)
    at += group_size(group.steps)
    done += group.count
  }

  long_positions = (try packed.slice(at, at + 4 * long_count)).load_le32s(position => position)
  for position in long_positions { try take_position(edit is_taken, position) }
  rest = packed[at + 4 * long_count..]
  long_games = if rest.is_empty() { MaskedGames.new() } else { try MaskedGames.decode(rest) }

  if long_games.size() != long_count { return none }
  Batch { bytes: packed, short_count, group_starts, long_games, long_positions }
}

inline fn take_position(edit is_taken: [Bool], position: u32) -> ()? {
  if position >= is_taken.size or is_taken[position] { return none }
  is_taken[position] = true
  some(())
}

inline fn Group.is_sound(self) -> Bool {
  (sizes, outcomes) = (@sizes(), @outcomes())
  var longest: u8 = 0, last_outcome: u8 = 0
  for k in 0..lanes {
    longest = max(longest, sizes[k])
    last_outcome = max(last_outcome, outcomes[k])
  }

  longest == @steps and longest <= most_events and last_outcome < Outcome.all.size
}

// Games are counted from 0, in the order that they were written.
pub fn Batch.moves_of(self, game: Size) -> List<Cell> {
  require game < @size()

  if @long_positions.find(u32(game)) is some(at) { return copy @long_games.played.moves_of(at) }
  for number in 0..@group_count() {
    group = @group(number)
    for lane in 0..group.count {
      if group.position(lane) == game { return group.moves_of(lane) }
    }
  }

  panic("every game has a position")
}

// Returns each game's result and moves, in the order that they were written.
pub fn Batch.unpack(self) -> List<(Outcome, List<Cell>)> {
  var all = List.filled(@size(), (Outcome.drawn, List<Cell>()))
  for number in 0..@group_count() {
    group = @group(number)
    outcomes = group.outcomes()
    for lane in 0..group.count {
      all[group.position(lane)] = (Outcome.all[outcomes[lane]], group.moves_of(lane))
    }
  }

  for at, game in @long_positions {
    all[game] = (@long_games.played.outcomes[at], copy @long_games.played.moves_of(at))
  }

  all
}

fn Group.moves_of(self, lane: Lane) -> List<Cell> {
  var moves = List<Cell>()
  for event in 0..Int(@sizes()[lane]) {
    is_capture = event > 0 and (@goes_on(event - 1) >> lane) & 1 == 1
    if not is_capture { moves.push(@cells(event)[lane]) }
  }

  moves
}
