// A batch of checked games, laid out for a search that works on 64 games at once. It's kept as the
// bytes that an index saves, so that there's nothing to decode.
//
// The games are sorted by the size of their histories and cut into groups, with a lane for each
// game. A group has its masks, each lane's position in the batch, size and outcome, a row of cells
// for each event, and a word of flags for each event. The rare long games follow the groups.
import bytes
import masks
import ./games { Games, Outcome }
import ./grid { Cell }
import ./history { Histories, flag_bytes, most_events }
import ./order
import ./rows { Lane, Row, lanes }
import ./screen
import ./transcripts { Transcripts }

// The header has the numbers of short and long games. It's a row long, to keep the rest in line.
const header_size = lanes

const positions_at = screen.masks_size
const sizes_at = positions_at + 4 * lanes
const outcomes_at = sizes_at + lanes
const cells_at = outcomes_at + lanes

// The rows and flags are padded to a multiple of 8 events.
fn group_size(steps: Size) -> Size { cells_at + (lanes + 8) * steps.round_up(8) }

pub type Batch {
  pub readonly bytes: List<u8>,
  short_count: Size,
  group_starts: List<Size>,
  pub readonly long_games: Games,
  pub readonly long_positions: List<u32>,
}

pub fn Batch.size(self) -> Size { @short_count + @long_games.size() }
pub fn Batch.group_count(self) -> Size { @group_starts.size }
pub fn Batch.into_bytes(take self) -> List<u8> { take @bytes }

// Only the first group may have empty lanes, since its games are the shortest.
fn games_in(group: Size, short_count: Size) -> Size {
  if group == 0 { (short_count - 1) % lanes + 1 } else { lanes }
}

// Its games are in the first `count` lanes, and the longest has `steps` events.
pub type Group { bytes: [u8], pub readonly count: Size, pub readonly steps: Size }

pub inline fn Batch.group(self, number: Size) -> Group {
  group_at(@bytes[@group_starts[number]..], games_in(number, @short_count))
}

inline fn group_at(bytes: [u8], count: Size) -> Group {
  Group { bytes, count, steps: bytes[sizes_at + count - 1] }
}

pub inline fn Group.masks(self) -> [u8] { @bytes[..positions_at] }

pub inline fn Group.position(self, lane: Lane) -> u32 { @bytes.load_le32(positions_at + 4 * lane) }
pub inline fn Group.sizes(self) -> Row { rows.load(@bytes, sizes_at) }
pub inline fn Group.outcomes(self) -> Row { rows.load(@bytes, outcomes_at) }
pub inline fn Group.cells(self, event: Size) -> Row { rows.load(@bytes, cells_at + lanes * event) }

// Returns a bit for each game whose move goes on to capture a stone after this event.
pub inline fn Group.goes_on(self, event: Size) -> u64 {
  @bytes.load_le64(cells_at + lanes * @steps.round_up(8) + 8 * event)
}

// Returns none if a move is at a cell that already has a stone.
pub fn pack(played: Transcripts) -> Batch? {
  histories = try history.histories_of(played)
  by_size = order.by_size(histories.sizes)
  short_count = by_size.partition_point(game => histories.sizes[game] != history.long)
  var group_starts = List<Size>(), size: Size = header_size, done: Size = 0
  while done < short_count {
    done += games_in(group_starts.size, short_count)
    group_starts.push(size)
    size += group_size(histories.sizes[by_size[done - 1]])
  }

  var packed = List.filled(size, u8(0))
  packed.store_le64(0, u64(short_count))
  packed.store_le64(8, u64(by_size.size - short_count))
  done = 0
  for number, start in group_starts {
    count = games_in(number, short_count)
    write_group(played, histories, by_size[done..done + count], edit packed[start..])
    done += count
  }

  var long_ones = Transcripts {}
  for game in by_size[short_count..] {
    long_ones.add(played.outcomes[game], played.moves_of(game))
    packed.put_le32(game)
  }

  long_games = long_ones.with_masks()
  if long_games.size() > 0 { packed.append(bytes.encode(long_games)) }
  Batch {
    bytes: packed,
    short_count,
    group_starts,
    long_games,
    long_positions: copy by_size[short_count..],
  }
}

simd fn write_group(played: Transcripts, histories: Histories, members: [u32], edit out: [u8]) {
  screen.write_masks(played, members, edit out[..positions_at])
  var starts = [u32(0); lanes]
  for lane, game in members {
    starts[lane] = histories.starts[game]
    out.store_le32(positions_at + 4 * lane, game)
    out[sizes_at + lane] = histories.sizes[game]
    out[outcomes_at + lane] = u8(Int(played.outcomes[game]))
  }

  // What comes after the end of a game means nothing.
  steps = Int(out[sizes_at + members.size - 1]).round_up(8)
  for event in 0..steps by 8 {
    from = histories.bytes[flag_bytes + event..]
    rows.transpose(
      lane => from.load_le64(starts[lane]),
      edit out[cells_at + lanes * event..][..8 * lanes],
    )
  }

  var flags = [u8(0); flag_bytes * lanes]
  for byte in 0..steps / 8 by 8 {
    from = histories.bytes[byte..]
    rows.transpose(lane => from.load_le64(starts[lane]), edit flags[lanes * byte..][..8 * lanes])
  }

  for event in 0..steps {
    row = rows.load(flags, lanes * (event / 8))
    bit = u8(1) << (event % 8)
    out.store_le64(cells_at + lanes * steps + 8 * event, masks.bitmask_x64(k => row[k] & bit != 0))
  }
}

// Returns none unless the bytes have a batch's layout. The masks and moves are trusted.
pub fn from_bytes(take packed: List<u8>) -> Batch? {
  short_count = try Size.of(try packed.le64(0))
  long_count = try Size.of(try packed.le64(8))
  if packed.size < header_size or short_count + long_count > packed.size { return none }
  var group_starts = List<Size>(), at: Size = header_size, done: Size = 0
  var is_taken = List.filled(short_count + long_count, false)
  while done < short_count {
    if packed.size - at < cells_at { return none }
    group = group_at(packed[at..], games_in(group_starts.size, short_count))
    if packed.size - at < group_size(group.steps) or not group.is_sound() { return none }
    for lane in 0..group.count { try take_position(edit is_taken, group.position(lane)) }
    group_starts.push(at)
    at += group_size(group.steps)
    done += group.count
  }

  long_positions = (try packed.slice(at, at + 4 * long_count)).load_le32s(position => position)
  for position in long_positions { try take_position(edit is_taken, position) }
  rest = packed[at + 4 * long_count..]
  long_games = if rest.is_empty() { Games.new() } else { try bytes.try_decode<Games>(rest) }
  if long_games.size() != long_count { return none }
  Batch { bytes: packed, short_count, group_starts, long_games, long_positions }
}

inline fn take_position(edit is_taken: [Bool], position: u32) -> ()? {
  if position >= is_taken.size or is_taken[position] { return none }
  is_taken[position] = true
  some(())
}

inline fn Group.is_sound(self) -> Bool {
  (sizes, outcomes) = (@sizes(), @outcomes())
  var longest: u8 = 0, last_outcome: u8 = 0
  for k in 0..lanes {
    longest = max(longest, sizes[k])
    last_outcome = max(last_outcome, outcomes[k])
  }

  longest == @steps and longest <= most_events and last_outcome < Outcome.all.size
}

// Games are counted from 0, in the order that they were written.
pub fn Batch.moves_of(self, game: Size) -> List<Cell> {
  require game < @size()

  if @long_positions.find(u32(game)) is some(at) { return copy @long_games.moves_of(at) }
  for number in 0..@group_count() {
    group = @group(number)
    for lane in 0..group.count {
      if group.position(lane) == game { return group.moves_of(lane) }
    }
  }

  panic("every game has a position")
}

fn Group.moves_of(self, lane: Lane) -> List<Cell> {
  var moves = List<Cell>()
  for event in 0..Int(@sizes()[lane]) {
    is_capture = event > 0 and (@goes_on(event - 1) >> lane) & 1 == 1
    if not is_capture { moves.push(@cells(event)[lane]) }
  }

  moves
}
