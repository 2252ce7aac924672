// The sketch map is a grid of squares, and each block stands on one.

pub const columns = 24
pub const rows = 24

pub type Column = Int where 0 <= it < columns, "That's off the edge of the map."
pub type Row = Int where 0 <= it < rows, "That's off the edge of the map."

pub data Square { column: Column, row: Row }

// This orders squares by how far apart they are, with no need for a square root.
pub fn distance_squared(a: Square, b: Square) -> Int {
  (across, down) = (Int(a.column) - b.column, Int(a.row) - b.row)
  across * across + down * down
}
