// The pattern that a student draws.
import ./grid { Coordinate, side }

pub table Mark | symbol: u8 | swapped: Mark {
  x_stone      | 'X'        | :o_stone
  o_stone      | 'O'        | :x_stone
  x_or_empty   | 'x'        | :o_or_empty
  o_or_empty   | 'o'        | :x_or_empty
  any_stone    | '*'        | :any_stone
  empty        | '.'        | :empty
  anything     | '?'        | :anything
}

// The sides of a drawing that lie along an edge of the board.
pub data Edges { top: Bool, bottom: Bool, left: Bool, right: Bool }

type Extent = Int where 1 <= it <= side

// The marks are in reading order, without the edges. At least one of them isn't a wildcard.
pub type Drawing {
  pub readonly height: Extent,
  pub readonly width: Extent,
  pub readonly marks: List<Mark>,
  pub readonly edges: Edges,
}

pub table Problem | message: Str {
  blank           | "there's nothing in the drawing"
  ragged          | "the drawing's rows aren't all the same length"
  unknown_symbol  | "a drawing may only have the symbols X O x o * . ? and #"
  stray_edge      | "an edge has to be a whole row or column of #, on the outside of the drawing"
  too_large       | "the drawing is larger than the board, which is 16 by 16"
  too_narrow      | "opposite edges of the board have to be 16 cells apart"
  only_wildcards  | "the drawing needs a cell that isn't ?"
}

// Rows end at an LF, a CR or a slash. Spaces, blank lines and a byte-order mark are ignored.
pub fn parse(text: [u8]) -> Drawing {
  unmarked = text.strip_prefix("\u{feff}") else text
  rows = unmarked.split_in(ascii_set("\n\r/"))
    .map(row => row.filter(symbol => not symbol.is_space()))
    .filter(row => not row.is_empty())
  if not rows.all(row => row.all(symbol => symbol == '#' or mark_for(symbol) is not none)) {
    fail Problem.unknown_symbol
  }

  if rows.all(row => row.all(symbol => symbol == '#')) { fail Problem.blank }
  if rows.any(row => row.size != rows[0].size) { fail Problem.ragged }

  edges = Edges {
    top: rows[0].all(symbol => symbol == '#'),
    bottom: rows[rows.size - 1].all(symbol => symbol == '#'),
    left: rows.all(row => row[0] == '#'),
    right: rows.all(row => row[row.size - 1] == '#'),
  }

  inside = rows[Int(edges.top)..rows.size - Int(edges.bottom)].map(
    row => copy row[Int(edges.left)..row.size - Int(edges.right)]
  )
  marks = inside.flatten().map(symbol => mark_for(symbol) else fail Problem.stray_edge)
  height = Extent.of(inside.size) else fail Problem.too_large
  width = Extent.of(inside[0].size) else fail Problem.too_large
  if edges.top and edges.bottom and height < side { fail Problem.too_narrow }
  if edges.left and edges.right and width < side { fail Problem.too_narrow }
  if marks.all(mark => mark is :anything) { fail Problem.only_wildcards }
  Drawing { height, width, marks, edges }
}

fn mark_for(symbol: u8) -> Mark? { Mark.all.first_where(mark => mark.symbol == symbol) }

pub fn Drawing.mark_at(self, row: Coordinate, column: Coordinate) -> Mark {
  @marks[row * @width + column]
}
