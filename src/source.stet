// Where games come from. A source is read a piece at a time, so that memory doesn't grow with the
// number of games, and the pieces are decoded and worked on by all cores.
import io
import parallel
import streams
import system
import ./games { Games }
import ./generator
import ./grid { Cell }
import ./index
import ./records

const games_per_piece = 4096
const pieces_at_once = 16

pub unique type Source =
  | generated(seed: Int, made: Size, count: Size)
  | text(io.Reader, streams.LineReader)
  | indexed(index.Reader)

pub fn generated(seed: Int, count: Size) -> Source { :generated(seed, 0, count) }

// Opens records or an index, whichever the file has. It reads standard input if there's no path.
pub fn open(path: Path?) -> Source {
  var input = io.reader_or_stdin(path)
  if index.skip_signature(edit input) { return :indexed(index.Reader(input)) }
  :text(input, streams.LineReader.new_batching(system.no_limit))
}

// A batch of games that hasn't been decoded yet.
type Piece =
  | to_generate(seed: Int, first: Size, count: Size)
  | lines(List<u8>, first_line: Int)
  | block(index.Block)

fn Source.next_piece(edit self) -> Piece? {
  match edit self {
    :generated(seed, made, count) => {
      if made == count { return none }
      first = made
      made = min(count, first + games_per_piece)
      :to_generate(seed, first, made - first)
    }
    :text(reader, lines) => {
      first_line = lines.number + 1
      has_more = lines.next(() => reader.next()) catch streams.LineTooLong(_) {
        panic("lines have no limit")
      }

      if not has_more { return none }
      :lines(lines.take_line_with_ending(), first_line)
    }
    :indexed(reader) => :block(try reader.next_block())
  }
}

fn Piece.decode(self) -> Games {
  match self {
    :to_generate(seed, first, count) => generator.generate(seed, first, count)
    :lines(text, first_line) => records.parse(text, first_line)
    :block(block) => block.decode()
  }
}

// Returns the results of `work` on the next few batches, in order. There are none at the end.
pub fn Source.next_results<T: Owned>(edit self, work: pure fn(Games) -> T) -> List<T> {
  var pieces = List<Piece>()
  while pieces.size < pieces_at_once and @next_piece() is some(piece) { pieces.push(piece) }
  parallel.map(pieces, piece => work(piece.decode()))
}

// Reads on as far as one game. Games are numbered from 1.
pub fn Source.moves_of(edit self, number: Size) -> List<Cell>? {
  var to_skip = try Size.of(number - 1)
  while @next_piece() is some(piece) {
    batch = piece.decode()
    if to_skip < batch.size() { return copy batch.moves_of(to_skip) }
    to_skip -= batch.size()
  }

  none
}
