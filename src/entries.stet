// The printed list of a batch's matches, with an entry for each. They're what `report.match_entry`
// gives, but put together from tables, since there may be millions.
//
// A core writes them before it's known how many games came earlier, so they're numbered later.
import ./findings { GameMatch }
import ./follow { Match }
import ./grid { Cell, cell_at }
import ./report
import ./shape { Shape }
import ./turn { Turn }

// Up to eight bytes of text, with the first one lowest and spaces after the last.
data Word { bytes: u64, size: u8 }

fn word(text: Str) -> Word {
  Word { bytes: text.pad_end(8).bytes.load_le64(0), size: u8(text.size) }
}

const cell_names: List<Word> = List.filled_by(256, cell => word(grid.name(u8(cell))))
const move_numbers: List<Word> = List.filled_by(256, move => word("{move}".pad_start(4)))
const closing_moves: List<Word> = List.filled_by(256, move => word("{move})"))
const dash = word("-")
const opening = word(" (")
const move_label = word(", move ")
const players = [word("X "), word("O ")]
const broken = [word("broken ("), word("move ")]
const no_next = word("none")
const x_colors = [word("Black"), word("White")]
const winners = [word("X\n"), word("O\n"), word("draw\n")]

const label_width = 20
const turn_labels: Text = Turn.all.map(turn => turn.label.pad_end(label_width)).join("")

// Where the columns start.
const number_width = 8
const move_at = 10
const place_at = 16
const turn_at = 25
const color_at = 46
const next_at = 53
const winner_at = 81
const entry_room = 96

// Each core has a few batches' entries waiting to be printed, so this is what limits a list's
// memory.
pub const most_entries = 1 << 17

// `starts` has where each entry begins, and then where the last one ends.
pub type Entries { text: List<u8>, starts: List<Size>, games: List<Size> }

pub fn Entries.size(self) -> Size { @games.size }

// For each variant, the offset from its origin to the last cell of its place.
pub fn far_corners(wanted: Shape) -> List<Cell> {
  wanted.variants.map(variant => {
    far = variant.pattern.far_corner()
    cell_at(far.row, far.column)
  })
}

pub fn Entries.new(wanted: Shape, corners: [Cell], listed: [GameMatch]) -> Entries {
  proved require listed.size <= most_entries

  var text = List.filled(entry_room * listed.size, u8(' ')), starts = List<Size>(), end: Size = 0
  starts.reserve(listed.size + 1)
  for GameMatch { found, .. } in listed {
    starts.push(end)
    if found.last_move() < move_numbers.size {
      end += write_entry(found, corners[found.sighting.variant], edit text[end..end + entry_room])
    } else {
      entry = report.match_entry(wanted, 0, found)
      text.grow_by(entry.size, ' ')
      text[end..end + entry.size].copy_from(entry)
      end += entry.size
    }
  }

  starts.push(end)
  Entries { text, starts, games: listed.map(it => it.game) }
}

inline fn put(edit entry: [u8], at: Size, text: Word) -> Size {
  entry.store_le64(at, text.bytes)
  at + text.size
}

// The entry has to be all spaces. Returns its size.
inline fn write_entry(found: Match, corner: Cell, edit entry: [u8]) -> Size {
  origin = found.sighting.origin
  _ = put(edit entry, move_at, move_numbers[found.move])
  var at = put(edit entry, place_at, cell_names[origin])
  at = put(edit entry, at, dash)
  _ = put(edit entry, at, cell_names[origin + corner])
  entry[turn_at..turn_at + label_width].copy_from(
    turn_labels.bytes.chunk(Int(found.turn), label_width)
  )
  _ = put(edit entry, color_at, x_colors[Int(found.x_color)])
  match found.next {
    :reply(reply) => {
      at = put(edit entry, next_at, players[Int(reply.player)])
      at = put(edit entry, at, cell_names[cell_at(reply.row, reply.column)])
      at = put(edit entry, at, opening)
      at = put(edit entry, at, cell_names[reply.cell])
      at = put(edit entry, at, move_label)
      _ = put(edit entry, at, closing_moves[reply.move])
    }
    :broken(move) => {
      at = put(edit entry, next_at, broken[0])
      at = put(edit entry, at, broken[1])
      _ = put(edit entry, at, closing_moves[move])
    }
    :nothing => _ = put(edit entry, next_at, no_next)
  }

  winner = winners[if found.winner is some(player) { Int(player) } else { 2 }]
  put(edit entry, winner_at, winner)
}

// Returns the first `count` entries. The batch's first game has the number `first_game`.
pub fn Entries.numbered(take self, first_game: Int, count: Size) -> List<u8> {
  var text = take @text
  if count > 0 and first_game + @games[count - 1] >= 100_000_000 {
    var wider = List<u8>()
    for entry in 0..count {
      wider.extend("{first_game + @games[entry]}".pad_start(number_width))
      wider.extend(text[@starts[entry] + number_width..@starts[entry + 1]])
    }

    return wider
  }

  for entry in 0..count {
    text.store_le64(@starts[entry], padded_digits(u64(first_game + @games[entry])))
  }

  text.truncate(@starts[count])
  text
}

// Splits a number into halves, quarters and then digits, all at once. Leading zeros become spaces.
inline fn padded_digits(number: u64) -> u64 {
  require 1 <= number < 100_000_000

  fours = (number / 10_000) | ((number % 10_000) << 32)
  hundreds = ((fours * 5243) >> 19) & 0x0000_007f_0000_007f
  twos = hundreds | ((fours - 100 * hundreds) << 16)
  tens = ((twos * 103) >> 10) & 0x000f_000f_000f_000f
  digits = tens | ((twos - 10 * tens) << 8)
  digits | 0x2020_2020_2020_2020 | (0x1010_1010_1010_1010 <<% (digits.trailing_zeros() & 56))
}
