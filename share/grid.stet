// The sketch map is a grid of squares, and each block stands on one.

pub const columns = 24
pub const rows = 24

pub type Column = Int where 0 <= it < columns, "That's off the edge of the map."
pub type Row = Int where 0 <= it < rows, "That's off the edge of the map."

pub data Square { column: Column, row: Row }
