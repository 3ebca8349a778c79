// Where games come from. A source is cut into pieces, so that memory doesn't grow with the number
// of games, and all the cores read, decode and work on pieces at once.
import cores
import io
import ./batch { Batch }
import ./generator
import ./grid { Cell }
import ./index
import ./input { Cursor, Input, Span }
import ./records { BadRecord }
import ./transcripts { Transcripts }

const games_per_piece = 1024
const text_per_piece = 1 << 19

// The numbers of the games to generate.
pub data Numbers { count: Size, handed_out: Size = 0 }

// Returns the first number of the next piece, and how many it has.
pub fn Numbers.next_range(edit self) -> (Size, Size)? {
  first = @handed_out
  @handed_out = min(@count, first + games_per_piece)
  if @handed_out == first { none } else { (first, @handed_out - first) }
}

pub unique type Source { file: io.File?, feed: Feed }

unique type Feed = generated(seed: Int, Numbers) | text(Cursor) | indexed(Cursor, index.Reader)

pub fn generated(seed: Int, count: Size) -> Source {
  Source { file: none, feed: :generated(seed, Numbers { count }) }
}

// Opens records or an index, whichever the file has. It reads standard input if there's no path.
pub fn open(path: Path?) -> Source {
  var opened = input.open(path)
  reader = index.Reader.open(edit opened.cursor, opened.file)
  Input { file, cursor } = take opened
  Source { file, feed: if reader is some(it) { :indexed(cursor, it) } else { :text(cursor) } }
}

// A batch of games that hasn't been read or decoded yet.
type Piece = to_generate(seed: Int, first: Size, count: Size) | lines(Span) | block(index.Block)

fn Feed.next_piece(edit self, file: io.File?) -> Piece? {
  match edit self {
    :generated(seed, numbers) => {
      (first, count) = try numbers.next_range()
      :to_generate(seed, first, count)
    }
    :text(cursor) => :lines(try cursor.cut_lines(file, text_per_piece))
    :indexed(cursor, reader) => if reader.next_block(edit cursor, file) is some(block) {
      :block(block)
    } else {
      none
    }
  }
}

// A piece of records doesn't know how many lines came before it, so it counts from its own start.
data Extent { newlines: Int, ends_mid_line: Bool }

// What the work gave for a piece. Only records have an extent, or a bad record.
type Decoded<T> = games(T) | records(T, Extent) | bad(BadRecord)

fn Piece.decode<T: Owned>(take self, file: io.File?, work: fn(take Batch) -> T) -> Decoded<T> {
  match take self {
    :to_generate(seed, first, count) => :games(work(packed(generator.generate(seed, first, count))))
    :lines(span) => {
      text = span.bytes(file)
      (games, newlines) = records.read_batch(text) catch bad { return :bad(bad) }
      :records(work(games), Extent { newlines, ends_mid_line: text.last() != '\n' })
    }
    :block(block) => :games(work(block.decode(file)))
  }
}

fn packed(played: Transcripts) -> Batch { batch.pack(played) else panic("the games are legal") }

fn Decoded.checked<T: Owned>(take self, edit lines_read: Int) -> T {
  match take self {
    :games(value) => value
    :records(value, extent) => {
      lines_read += extent.newlines
      value
    }
    :bad(bad) => fail BadRecord { ..bad, line: lines_read + bad.line }
  }
}

fn warn_of_cut() {
  Log.line("shapes: warning: the records don't end in a newline, so they may have been cut short")
}

// Runs `work` on each batch of games, on all cores, and passes its results to `add` in order. If
// records end in the middle of a line, it warns before it passes on their last batch, since the
// program may be stopped while it prints that.
pub fn Source.fold<R: Copy + Owned, S: Owned, E: Copy>(
  take self,
  take initial: S,
  work: concurrent fn(take Batch) -> R,
  add: concurrent fn(edit S, take R) fails E,
) -> S {
  Source { file, feed } = take self
  ((total, _), _) = cores.fold_stream(
    feed,
    (edit rest) => rest.next_piece(file),
    :in_order,
    (initial, 0),
    (take piece) => piece.decode(file, work),
    (edit so_far, take decoded) => {
      if decoded is :records(_, extent) and extent.ends_mid_line { warn_of_cut() }
      result = decoded.checked(edit so_far.1)
      add(edit so_far.0, result)
    },
  )

  total
}

// Reads on as far as one game. Games are numbered from 1.
pub fn Source.moves_of(edit self, number: Size) -> List<Cell>? {
  var to_skip = try Size.of(number - 1), lines_read = 0
  while @feed.next_piece(@file) is some(piece) {
    games = piece.decode(@file, (take it) => it).checked(edit lines_read)
    if to_skip < games.size() { return games.moves_of(to_skip) }
    to_skip -= games.size()
  }

  none
}
