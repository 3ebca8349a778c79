// The eight ways to rotate and mirror a square.

// A point is no farther from its origin than a drawing that hangs off the board can reach.
pub type Offset = Int where -64 <= it <= 64
pub data Point { row: Offset, column: Offset }

// Rows and columns are exchanged first, and then reversed.
pub table Turn   | transposes: Bool | reverses_rows: Bool | reverses_columns: Bool | label: Str {
  as_drawn       | false            | false               | false                  | "as drawn"
  left_right     | false            | false               | true                   | "mirrored left-right"
  top_bottom     | false            | true                | false                  | "mirrored top-bottom"
  half_turn      | false            | true                | true                   | "turned halfway"
  quarter_right  | true             | false               | true                   | "turned right"
  quarter_left   | true             | true                | false                  | "turned left"
  diagonal       | true             | false               | false                  | "mirrored on \\"
  other_diagonal | true             | true                | true                   | "mirrored on /"
}

pub inline fn Turn.apply(self, point: Point) -> Point {
  (row, column) = if @transposes { (point.column, point.row) } else { (point.row, point.column) }
  Point {
    row: if @reverses_rows { -row } else { row },
    column: if @reverses_columns { -column } else { column },
  }
}

pub inline fn Turn.undo(self, point: Point) -> Point {
  claim @apply(result) == point

  row = if @reverses_rows { -point.row } else { point.row }
  column = if @reverses_columns { -point.column } else { point.column }
  if @transposes { Point { row: column, column: row } } else { Point { row, column } }
}

test "a turn to the right takes up to right, and right to down" {
  expect Turn.quarter_right.apply(Point { row: -1, column: 0 }) == Point { row: 0, column: 1 }
  expect Turn.quarter_right.apply(Point { row: 0, column: 1 }) == Point { row: 1, column: 0 }
}

test "the eight turns all differ" {
  expect Set.of(Turn.all.map(turn => turn.apply(Point { row: 1, column: 2 }))).size == 8
}
